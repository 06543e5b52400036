import taskwatch { TaskTable, record_size }
import ./helpers { caught_up, ids, poll_all, read_rest, read_some, summary }

test "a poll has one record for each task that differs, in the order of their first changes" {
  var table = TaskTable.new(8, 8)
  tasks = List.filled_by(3, _ => table.spawn())
  for task in tasks { table.charge(task, 100) }
  var cursor = caught_up(edit table)
  table.charge(tasks[2], 1)
  table.charge(tasks[0], 2)
  table.charge(table.spawn(), 3)
  table.charge(tasks[2], 4)
  table.exit(tasks[0])
  expect summary(poll_all(edit table, edit cursor))
    == [(:changed, 3, 5), (:exited, 1, 2), (:born, 4, 3)]

  expect poll_all(edit table, edit cursor).is_empty()
}

test "tasks that were born and died in one slot between polls each have an exit record" {
  var table = TaskTable.new(2, 4)
  shell = table.spawn()
  var cursor = caught_up(edit table)
  for n in 1..=4 {
    job = table.spawn(shell)
    table.charge(job, u64(n))
    table.exit(job, i32(-n))
  }

  records = poll_all(edit table, edit cursor)
  expect ids(records) == [2, 3, 4, 5]
  for index, record in records {
    expect record.event == :born_and_exited and record.status.parent == shell.id
    expect Int(record.cpu_delta_ns) == index + 1 and record.status.state == :exited(i32(-1 - index))
  }
}

test "what happens while a poll is being read is left for the next one" {
  var table = TaskTable.new(2, 8)
  tasks = List.filled_by(2, _ => table.spawn())
  var cursor = caught_up(edit table)
  for task in tasks { table.charge(task, 1) }
  table.poll(edit cursor)
  expect summary(read_some(table, edit cursor, 1)) == [(:changed, 1, 1)]
  table.charge(tasks[1], 10)
  table.exit(tasks[1])
  _ = table.spawn()
  expect summary(read_rest(table, edit cursor)) == [(:changed, 2, 1)]
  expect summary(poll_all(edit table, edit cursor)) == [(:exited, 2, 10), (:born, 3, 0)]
}

test "a slow reader gets one record for changes that a fast reader saw one by one" {
  var table = TaskTable.new(1, 8)
  task = table.spawn()
  var slow = caught_up(edit table), fast = caught_up(edit table)
  for _ in 0..8 {
    table.charge(task, 1)
    expect summary(poll_all(edit table, edit fast)) == [(:changed, 1, 1)]
  }

  expect summary(poll_all(edit table, edit slow)) == [(:changed, 1, 8)]
}

test "a task that changed and changed back isn't reported" {
  var table = TaskTable.new(1, 8)
  task = table.spawn()
  var cursor = caught_up(edit table)
  table.set_state(task, :sleeping)
  table.set_state(task, :runnable)
  expect poll_all(edit table, edit cursor).is_empty()
}

test "a poll is refused while there are records to read, so that none is lost" {
  var table = TaskTable.new(1, 8)
  task = table.spawn()
  var cursor = table.open()
  expect table.poll(edit cursor) fails :unfinished
  expect ids(read_rest(table, edit cursor)) == [task.id]
  table.exit(task)
  table.poll(edit cursor)
  expect table.poll(edit cursor) fails :unfinished
  expect ids(read_rest(table, edit cursor)) == [task.id]
}

test "a reader that missed exits has to start over, and its new totals include them" {
  var table = TaskTable.new(1, 4)
  var cursor = caught_up(edit table)
  for _ in 0..5 {
    job = table.spawn()
    table.charge(job, 2)
    table.exit(job)
  }

  expect table.poll(edit cursor) fails :start_over
  expect read_some(table, edit cursor, 1) fails :start_over
  expect table.open().totals.exited_cpu_ns == 10
}

test "start_over comes before unfinished, but after buffer_too_small" {
  var table = TaskTable.new(16, 2, group_count: 4)
  _ = table.spawn()
  var cursor = table.open(), buffer = [u8(0); record_size]
  for _ in 0..3 { _ = table.spawn() }
  expect table.poll(edit cursor) fails :start_over
  expect table.read(edit cursor, edit buffer[..47]) fails :buffer_too_small
  expect table.read(edit cursor, edit buffer[..48]) fails :start_over
}

test "a poll doesn't need the history that it has already read" {
  var table = TaskTable.new(1, 4)
  var cursor = caught_up(edit table)
  for _ in 0..4 { table.exit(table.spawn()) }
  table.poll(edit cursor)
  expect ids(read_some(table, edit cursor, 2)) == [1, 2]
  for _ in 0..2 { table.exit(table.spawn()) }
  var late = copy cursor
  expect ids(read_rest(table, edit cursor)) == [3, 4]

  table.exit(table.spawn())
  expect read_rest(table, edit late) fails :start_over
  expect ids(poll_all(edit table, edit cursor)) == [5, 6, 7]
}

test "a poll's read stops after its steps, even partway through one task's versions" {
  var table = TaskTable.new(1, 128)
  task = table.spawn()
  var cursor = caught_up(edit table)
  for _ in 0..101 {
    _ = table.open()
    table.charge(task, 1)
  }

  table.poll(edit cursor)
  for _ in 0..10 {
    expect read_some(table, edit cursor, 8, max_steps: 10).is_empty()
  }

  expect summary(read_some(table, edit cursor, 8, max_steps: 1)) == [(:changed, 1, 101)]
}

test "a run of entries that were already reported takes a step for each" {
  var table = TaskTable.new(2, 128)
  task = table.spawn()
  var cursor = caught_up(edit table)
  for _ in 0..101 {
    _ = table.open()
    table.charge(task, 1)
  }

  _ = table.spawn()
  table.poll(edit cursor)
  expect summary(read_some(table, edit cursor, 1)) == [(:changed, 1, 101)]
  for _ in 0..10 {
    expect read_some(table, edit cursor, 8, max_steps: 10).is_empty()
  }

  expect summary(read_some(table, edit cursor, 8, max_steps: 1)) == [(:born, 2, 0)]
}

test "a refused poll keeps its cursor's totals, and uses up nobody's history" {
  var table = TaskTable.new(1, 2)
  task = table.spawn()
  var lost = caught_up(edit table)
  for _ in 0..3 {
    table.charge(task, 1)
    _ = table.open()
  }

  var unfinished = table.open()
  for _ in 0..10 {
    table.charge(task, 1)
    expect table.poll(edit lost) fails :start_over
    expect table.poll(edit unfinished) fails :unfinished
  }

  expect lost.totals.cpu_ns == 0 and unfinished.totals.cpu_ns == 3
  expect summary(read_rest(table, edit unfinished)) == [(:listed, 1, 3)]
}
