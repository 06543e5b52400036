import system { FakeLog, FakeStdout }

test "the monitor sees every short job, and its total matches even after it starts over" {
  var stdout = FakeStdout.new()
  code = with Console = edit stdout, Log = FakeLog.new() { main() }
  expect code == 0
  expect stdout.out.utf8_lossy().lines() == [
    "snapshot",
    "  task 1 of 0: listed, +0 ns",
    "  task 2 of 1: listed, +0 ns",
    "  task 3 of 1: listed, +50 ns",
    "poll",
    "  task 3 of 1: exited, +5 ns",
    "  task 2 of 1: changed, +20 ns",
    "  task 4 of 2: born_and_exited, +300 ns",
    "  task 5 of 2: born_and_exited, +300 ns",
    "the monitor has counted 675 ns, and the kernel 675 ns",
    "poll",
    "fell behind, so here's a new snapshot",
    "  task 1 of 0: listed, +0 ns",
    "  task 2 of 1: listed, +1020 ns",
    "the monitor has counted 31675 ns, and the kernel 31675 ns",
  ]
}
