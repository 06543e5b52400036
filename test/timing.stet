// How the scripts beside this file print their times.

// Prints the average time of `count` operations that took `time` in all.
pub fn print_time(label: Str, time: Duration, count: Int) {
  Console.print("{label}: {(time.float_seconds() * 1e9 / F64(count)).to_fixed(1)} ns ({count})")
}

pub fn timed<E>(label: Str, count: Int, work: fn() fails E) fails E {
  start = Clock.monotonic()
  work()
  print_time(label, Clock.monotonic() - start, count)
}
