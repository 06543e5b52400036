import sim
import tasks { isolated }
import taskwatch { AboveCeiling, Event, Task, TaskTable }
import ./helpers {
  caught_up, caught_up_on_groups, ids, lines, poll_all, poll_lines, read_rest, read_some, summary,
}

fn new_table(history_size: Int, group_history_size: Int? = none) -> TaskTable {
  TaskTable.new(16, history_size, group_count: 4, group_history_size: group_history_size)
}

fn run_jobs(edit table: TaskTable, count: Int) {
  for _ in 0..count {
    job = table.spawn()
    table.charge(job, 10)
    table.exit(job)
  }
}

test "an open cursor can fall as far behind as a grown history's size, and no further" {
  var table = new_table(4)
  var cursor = caught_up(edit table), late = copy cursor
  run_jobs(edit table, 4)
  table.resize_history(16)
  run_jobs(edit table, 12)
  var busier = copy table
  records = poll_all(edit table, edit cursor)
  expect summary(records) == List.filled_by(16, i => (Event.born_and_exited, u64(i + 1), u64(10)))
  expect cursor.totals.cpu_ns == 160

  run_jobs(edit busier, 1)
  expect busier.poll(edit late) fails :start_over
}

test "a snapshot goes on through a resize" {
  var table = new_table(4)
  tasks = List.filled_by(3, _ => table.spawn())
  for index, task in tasks { table.charge(task, u64(10 * (index + 1))) }
  var cursor = table.open()
  first = read_some(table, edit cursor, 1)
  for task in tasks { table.charge(task, 5) }
  table.exit(tasks[2])
  table.resize_history(8)
  records = (first + read_rest(table, edit cursor)).sorted_by(record => record.status.id)
  expect summary(records) == [(:listed, 1, 10), (:listed, 2, 20), (:listed, 3, 30)]
  expect records.all(it => it.status.is_alive() and it.status.cpu_ns == it.cpu_delta_ns)
  expect summary(poll_all(edit table, edit cursor))
    == [(:changed, 1, 5), (:changed, 2, 5), (:exited, 3, 5)]
}

test "shrinking sets back just the cursors that are further behind than the new size" {
  var table = new_table(16)
  var a = caught_up(edit table)
  run_jobs(edit table, 6)
  var b = caught_up(edit table)
  run_jobs(edit table, 4)
  table.resize_history(4)
  expect table.poll(edit a) fails :start_over
  expect ids(poll_all(edit table, edit b)) == [7, 8, 9, 10]
  expect b.totals.cpu_ns == 100
}

test "a poll goes on through a resize, even partway through one task's versions" {
  var table = new_table(8)
  task = table.spawn()
  var cursor = caught_up(edit table)
  for _ in 0..3 {
    table.charge(task, 1)
    _ = table.open()
  }

  _ = table.spawn()
  table.poll(edit cursor)
  first = read_some(table, edit cursor, 8, max_steps: 1)
  table.resize_history(4)
  expect summary(first + read_rest(table, edit cursor)) == [(:changed, 1, 3), (:born, 2, 0)]
}

test "a resize uses no entry, and doesn't count as an opening or a poll" {
  var table = new_table(2)
  task = table.spawn()
  var cursor = caught_up(edit table)
  for _ in 0..2 {
    table.charge(task, 1)
    table.resize_history(1)
  }

  table.charge(task, 1)
  expect summary(poll_all(edit table, edit cursor)) == [(:changed, 1, 3)]
}

test "resizing to the present size changes nothing" {
  var table = new_table(4)
  run_jobs(edit table, each(0, 3, 9))
  before = table
  table.resize_history(4)
  table.resize_group_history(8)
  expect table == before
}

test "growing doesn't bring back a cursor whose entries were overwritten" {
  var table = new_table(4)
  var lost = caught_up(edit table)
  run_jobs(edit table, 1)
  var kept = caught_up(edit table)
  run_jobs(edit table, 4)
  if each(false, true) { expect table.poll(edit lost) fails :start_over }
  table.resize_history(16)
  if each(false, true) { table.resize_history(each(8, 32)) }
  expect table.poll(edit lost) fails :start_over
  expect read_some(table, edit lost, 1) fails :start_over
  expect ids(poll_all(edit table, edit kept)) == [2, 3, 4, 5]
}

test "growing again doesn't bring back a cursor that a shrink left behind" {
  var table = new_table(8)
  tasks = List.filled_by(3, _ => table.spawn())
  var cursor = table.open()
  for task in tasks { table.charge(task, 1) }
  table.resize_history(2)
  table.resize_history(8)
  expect read_some(table, edit cursor, 1) fails :start_over
}

test "a group snapshot goes on through a shrink and a growth, unless the shrink left it behind" {
  var table = new_table(16)
  tasks = List.filled_by(3, index => table.spawn(group: index + 1))
  for task in tasks { table.charge(task, 10 * task.id) }
  var cursor = table.open_groups()
  expect lines(read_some(table, edit cursor, 1)) == [(1, 1, 0, 0, 10, 10)]

  table.set_group(tasks[2], 2)
  table.charge(tasks[2], 5)
  smallest = each(2, 1)
  table.resize_group_history(smallest)
  table.resize_group_history(8)
  if smallest == 2 {
    expect lines(read_rest(table, edit cursor)) == [(2, 1, 0, 0, 20, 20), (3, 1, 0, 0, 30, 30)]
    expect poll_lines(edit table, edit cursor) == [(2, 2, 0, 0, 25, 5), (3, 0, 0, 0, 30, 0)]
  } else {
    expect read_some(table, edit cursor, 1) fails :start_over
  }
}

fn charge_and_open_twice(edit table: TaskTable, task: Task) {
  for _ in 0..2 {
    table.charge(task, 1)
    _ = table.open_groups()
  }
}

test "resizing the groups' history helps their readers, and leaves the tasks' history alone" {
  var table = TaskTable.new(16, 1, group_count: 4, group_history_size: 2)
  task = table.spawn(group: 1)
  var tasks = caught_up(edit table), groups = caught_up_on_groups(edit table)
  charge_and_open_twice(edit table, task)
  table.resize_group_history(4)
  charge_and_open_twice(edit table, task)
  expect poll_lines(edit table, edit groups) == [(1, 1, 0, 0, 4, 4)]
  _ = table.spawn()
  expect table.poll(edit tasks) fails :start_over
}

test "resizing the tasks' history leaves the groups' alone" {
  var table = TaskTable.new(16, 4, group_count: 4, group_history_size: 2)
  task = table.spawn(group: 1)
  var groups = caught_up_on_groups(edit table), late = copy groups
  table.resize_history(each(1, 16))
  charge_and_open_twice(edit table, task)
  expect poll_lines(edit table, edit groups) == [(1, 1, 0, 0, 2, 2)]
  table.charge(task, 1)
  expect table.poll(edit late) fails :start_over
}

fn panics(work: concurrent fn()) -> Bool {
  isolated(() => work()) catch report { return report.reason is :panic }
  false
}

test "a size that isn't a power of two panics, as it does when a table is made" {
  sim.allow_panics(5)
  size = each(0, 12, -4, 16)
  is_bad = size != 16
  expect panics(() => { _ = new_table(size) }) == is_bad
  expect panics(() => { _ = new_table(4, size) }) == is_bad
  expect panics(() => { _ = TaskTable.new(16, 4, history_ceiling: size) }) == is_bad
  expect is_bad == panics(() => {
    var table = new_table(4)
    table.resize_history(size)
  })

  expect is_bad == panics(() => {
    var table = new_table(4)
    table.resize_group_history(size)
  })
}

test "a resize that's far too large is refused, and the kernel and its readers carry on" {
  var table = new_table(16)
  var cursor = caught_up(edit table)
  run_jobs(edit table, 5)
  for size in [1 << 40, 1 << 25] {
    expect table.resize_history(size) fails AboveCeiling { ceiling: 16_777_216 }
    expect table.resize_group_history(size) fails AboveCeiling { ceiling: 16_777_216 }
  }

  records = poll_all(edit table, edit cursor)
  expect summary(records) == List.filled_by(5, i => (Event.born_and_exited, u64(i + 1), u64(10)))
  expect cursor.totals.cpu_ns == 50
  expect table.resize_history(1 << 24) succeeds
}

test "a history can grow to the ceiling, and keeps that size when more is refused" {
  var table = TaskTable.new(16, 4, group_count: 4, history_ceiling: 8)
  table.resize_history(8)
  expect table.resize_history(16) fails AboveCeiling { ceiling: 8 }
  var cursor = caught_up(edit table), late = copy cursor
  run_jobs(edit table, 8)
  var busier = copy table
  expect ids(poll_all(edit table, edit cursor)) == [1, 2, 3, 4, 5, 6, 7, 8]

  run_jobs(edit busier, 1)
  expect busier.poll(edit late) fails :start_over
}

test "a history that's above the ceiling may stay or shrink, and each history counts by itself" {
  var table = TaskTable.new(16, 64, group_count: 4, history_ceiling: 8)
  expect table.resize_history(64) succeeds
  expect table.resize_history(128) fails AboveCeiling { ceiling: 8 }
  expect table.resize_history(32) succeeds
  expect table.resize_history(64) fails AboveCeiling { ceiling: 8 }
  expect table.resize_group_history(16) fails AboveCeiling { ceiling: 8 }
  expect table.resize_group_history(4) succeeds
  expect table.resize_group_history(8) succeeds
}

test "the groups' default history may be above the ceiling too" {
  var table = TaskTable.new(16, 16, group_count: 65_536, history_ceiling: 8)
  expect table.resize_group_history(131_072) succeeds
  expect table.resize_group_history(262_144) fails AboveCeiling { ceiling: 8 }
  expect table.resize_group_history(65_536) succeeds
  expect table.resize_group_history(131_072) fails AboveCeiling { ceiling: 8 }
}

test "a refused resize changes nothing and allocates nothing" {
  var table = TaskTable.new(16, 4, group_count: 4, history_ceiling: 8)
  run_jobs(edit table, 5)
  before = table
  size = 1 << each(4..63)

  // An `expect` allocates, so the refusals are counted instead.
  var refusals = 0
  allocated = sim.bytes_allocated(() => {
    table.resize_history(size) catch _ { refusals += 1 }
    table.resize_group_history(size) catch _ { refusals += 1 }
  })

  expect refusals == 2 and allocated == 0 and table == before
}

test "a refusal names the option that set the limit" {
  expect "{AboveCeiling { ceiling: 8 }}"
    == "a history can't grow past history_ceiling, which is 8 entries"
}
