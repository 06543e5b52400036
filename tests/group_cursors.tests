import taskwatch { TaskTable, Totals, record_size }
import ./helpers {
  Line, caught_up, caught_up_on_groups, lines, poll_all, poll_lines, read_rest, read_some,
}

fn snapshot(edit table: TaskTable) -> List<Line> {
  var cursor = table.open_groups()
  lines(read_rest(table, edit cursor))
}

test "a snapshot lists the groups that aren't all zero, in order of number" {
  var table = TaskTable.new(8, 8, group_count: 4)
  init = table.spawn()
  make = table.spawn(init, group: 2)
  table.set_parent(table.spawn(make), init)
  table.set_group(make, 1)
  expect snapshot(edit table) == [(0, 1, 0, 0, 0, 0), (1, 1, 0, 0, 0, 0), (2, 1, 0, 0, 0, 0)]
}

test "time stays where it was charged, and a move there and back isn't reported" {
  var table = TaskTable.new(8, 8, group_count: 4)
  task = table.spawn(memory_bytes: 100, group: 1)
  var tasks = caught_up(edit table), groups = caught_up_on_groups(edit table)
  table.charge(task, 30)
  table.set_group(task, 2)
  table.charge(task, 12)
  table.set_group(task, 1)
  expect poll_all(edit table, edit tasks).map(it => (it.event, it.status.group, it.cpu_delta_ns))
    == [(:changed, 1, 42)]
  expect poll_lines(edit table, edit groups) == [(1, 1, 0, 100, 30, 30), (2, 0, 0, 0, 12, 12)]

  table.set_group(task, 3)
  table.set_group(task, 1)
  expect poll_all(edit table, edit tasks).is_empty()
  expect poll_lines(edit table, edit groups).is_empty()
}

test "a snapshot shows one moment, and its poll has what happened while it was read" {
  var table = TaskTable.new(8, 8, group_count: 4)
  table.charge(table.spawn(group: 1), 10)
  task = table.spawn(group: 3)
  table.charge(task, 20)
  var cursor = table.open_groups()
  expect lines(read_some(table, edit cursor, 1)) == [(1, 1, 0, 0, 10, 10)]

  table.charge(task, 5)
  table.exit(task)
  _ = table.spawn(group: 2)
  var retry = copy cursor
  expect lines(read_rest(table, edit cursor)) == [(3, 1, 0, 0, 20, 20)]
    and cursor.totals.cpu_ns == 30
  expect lines(read_rest(table, edit retry)) == [(3, 1, 0, 0, 20, 20)]
  expect poll_lines(edit table, edit cursor) == [(2, 1, 0, 0, 0, 0), (3, 0, 1, 0, 25, 5)]
  expect cursor.totals == Totals { alive: 2, cpu_ns: 35, exited_cpu_ns: 25 }
}

test "a group is billed for the exits that a task cursor missed" {
  var table = TaskTable.new(8, 8, group_count: 4)
  var tasks = caught_up(edit table), groups = caught_up_on_groups(edit table)
  for _ in 0..100 {
    job = table.spawn(group: 2)
    table.charge(job, 300)
    table.exit(job)
  }

  expect table.poll(edit tasks) fails :start_over
  expect poll_lines(edit table, edit groups) == [(2, 0, 100, 0, 30_000, 30_000)]
}

test "group readers use up the groups' history, and not the tasks'" {
  var table = TaskTable.new(8, 1, group_count: 4, group_history_size: 2)
  task = table.spawn(group: 1)
  var tasks = caught_up(edit table), groups = caught_up_on_groups(edit table)
  rounds = each(2, 3)
  for _ in 0..rounds {
    table.charge(task, 1)
    _ = table.open_groups()
  }

  if rounds == 2 {
    expect poll_lines(edit table, edit groups) == [(1, 1, 0, 0, 2, 2)]
  } else {
    expect table.poll(edit groups) fails :start_over
    expect read_some(table, edit groups, 1) fails :start_over
    expect snapshot(edit table) == [(1, 1, 0, 0, 3, 3)]
  }

  expect poll_all(edit table, edit tasks).map(it => (it.event, Int(it.cpu_delta_ns)))
    == [(:changed, rounds)]
}

test "task readers don't use up the groups' history" {
  var table = TaskTable.new(8, 8, group_count: 4, group_history_size: 1)
  task = table.spawn(group: 1)
  var tasks = caught_up(edit table), groups = caught_up_on_groups(edit table)
  for _ in 0..100 {
    table.charge(task, 1)
    _ = poll_all(edit table, edit tasks)
    _ = table.open()
  }

  expect poll_lines(edit table, edit groups) == [(1, 1, 0, 0, 100, 100)]
}

test "a call that changes no figure uses none of the groups' history" {
  var table = TaskTable.new(8, 8, group_count: 4, group_history_size: 1)
  init = table.spawn(memory_bytes: u64.max_value(), group: 1)
  task = table.spawn(memory_bytes: 7, group: 1)
  var cursor = caught_up_on_groups(edit table)

  // This fills the history, so one more entry would lose the cursor.
  _ = table.spawn(group: 2)
  _ = table.open_groups()
  table.charge(task, 0)
  table.set_state(task, :sleeping)
  table.set_parent(task, init)
  table.set_group(task, 1)
  table.set_memory(task, 7)
  table.set_memory(task, 0)
  expect poll_lines(edit table, edit cursor) == [(2, 1, 0, 0, 0, 0)]
}

test "a group that goes back to all zero is in the poll, and not in a new snapshot" {
  var table = TaskTable.new(8, 8, group_count: 4)
  task = table.spawn(memory_bytes: 9)
  var cursor = caught_up_on_groups(edit table)
  table.set_group(task, 3)
  expect poll_lines(edit table, edit cursor) == [(0, 0, 0, 0, 0, 0), (3, 1, 0, 9, 0, 0)]
  expect snapshot(edit table) == [(3, 1, 0, 9, 0, 0)]
}

test "a move out of a group whose memory is past 2^64 - 1 leaves the true sum behind" {
  var table = TaskTable.new(16, 16, group_count: 4)
  _ = table.spawn(memory_bytes: 1 << 63, group: 1)
  large = table.spawn(memory_bytes: 1 << 63, group: 1)
  small = table.spawn(memory_bytes: 5, group: 1)
  var cursor = caught_up_on_groups(edit table)
  table.set_group(small, 2)
  expect poll_lines(edit table, edit cursor)
    == [(1, 2, 0, u64.max_value(), 0, 0), (2, 1, 0, 5, 0, 0)]

  table.set_group(large, 2)
  expect poll_lines(edit table, edit cursor)
    == [(1, 1, 0, 1 << 63, 0, 0), (2, 2, 0, (1 << 63) + 5, 0, 0)]
}

test "by default, the history is the smallest power of two that's at least twice the groups" {
  (group_count, size) = each((1, 2), (2, 4), (3, 8), (4, 8), (5, 16), (65_536, 131_072))
  var table = TaskTable.new(1, 1, group_count)
  task = table.spawn()
  var cursor = table.open_groups()
  for _ in 0..size {
    table.charge(task, 1)
    _ = table.open_groups()
  }

  _ = read_some(table, edit cursor, 1)
  table.charge(task, 1)
  expect read_some(table, edit cursor, 1) fails :start_over
}

test "a group cursor is refused as a task cursor is, and can still be used" {
  var table = TaskTable.new(8, 8, group_count: 4)
  _ = table.spawn(group: 3)
  var cursor = table.open_groups(), buffer = [u8(0); record_size - 1]
  expect table.poll(edit cursor) fails :unfinished
  expect table.read(edit cursor, edit buffer) fails :buffer_too_small
  expect lines(read_rest(table, edit cursor)) == [(3, 1, 0, 0, 0, 0)]
}

test "a group cursor's refusals come in the same order as a task cursor's" {
  var table = TaskTable.new(16, 16, group_count: 4, group_history_size: 2)
  _ = table.spawn(group: 0)
  var cursor = table.open_groups(), buffer = [u8(0); record_size]
  for group in 1..=3 { _ = table.spawn(group: group) }
  expect table.poll(edit cursor) fails :start_over
  expect table.read(edit cursor, edit buffer[..47]) fails :buffer_too_small
  expect table.read(edit cursor, edit buffer[..48]) fails :start_over
}

test "a run of groups that are all zero takes a step for each" {
  var table = TaskTable.new(8, 8, group_count: 101)
  _ = table.spawn(group: 100)
  var cursor = table.open_groups()
  for _ in 0..10 {
    expect read_some(table, edit cursor, 8, max_steps: 10).is_empty()
  }

  expect read_some(table, edit cursor, 8, max_steps: 1).size == 1 and cursor.is_done()
}
