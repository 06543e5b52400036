import system { FakeLog, FakeStdout }

test "the monitor sees every short job, and the totals and bills match even after it starts over" {
  var stdout = FakeStdout.new()
  code = with Console = edit stdout, Log = FakeLog.new() { main() }
  expect code == 0
  expect stdout.out.utf8_lossy().lines() == [
    "snapshot",
    "  task 1 of 0: listed, +0 ns",
    "  task 2 of 1: listed, +0 ns",
    "  task 3 of 1: listed, +50 ns",
    "poll",
    "  task 3 of 1: exited, +5 ns",
    "  task 2 of 1: changed, +20 ns",
    "  task 4 of 2: born_and_exited, +300 ns",
    "  task 5 of 2: born_and_exited, +300 ns",
    "the monitor has counted 675 ns, and the kernel 675 ns",
    "bills",
    "  system: 0 ns due, exits so far: 0",
    "  builder: 620 ns due, exits so far: 2",
    "  writer: 55 ns due, exits so far: 1",
    "the accountant has billed 675 ns in all",
    "poll",
    "fell behind, so here's a new snapshot",
    "  task 1 of 0: listed, +0 ns",
    "  task 2 of 1: listed, +1020 ns",
    "the monitor has counted 31675 ns, and the kernel 31675 ns",
    "bills",
    "  builder: 31000 ns due, exits so far: 102",
    "  writer: 0 ns due, exits so far: 1",
    "the accountant has billed 31675 ns in all",
  ]
}

test "an accountant that starts over bills nothing twice" {
  var stdout = FakeStdout.new(), table = TaskTable.new(1, 1, group_count: 3, group_history_size: 1)
  task = table.spawn(group: 1)
  var accountant = Accountant.open(edit table)
  with Console = edit stdout {
    table.charge(task, 5)
    accountant.send_bills(edit table)
    table.charge(task, 2)
    table.set_group(task, 2)
    table.charge(task, 3)
    accountant.send_bills(edit table)
  }

  expect stdout.out.utf8_lossy().lines().last_items(3) == [
    "  builder: 2 ns due, exits so far: 0",
    "  writer: 3 ns due, exits so far: 0",
    "the accountant has billed 10 ns in all",
  ]
}
