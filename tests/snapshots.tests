import taskwatch { TaskTable, Totals, record_size }
import ./helpers { ids, read_rest, read_some }

test "a snapshot of an empty table is done at once" {
  var table = TaskTable.new(4, 8)
  var cursor = table.open()
  _ = table.spawn()
  expect cursor.is_done() and read_some(table, edit cursor, 1).is_empty()
}

test "a snapshot shows the table as it stood, whatever changes between reads" {
  var table = TaskTable.new(4, 8)
  tasks = List.filled_by(3, _ => table.spawn())
  table.charge(tasks[2], 10)
  expected = tasks.filter_map(task => table.status(task))
  var cursor = table.open()
  var records = read_some(table, edit cursor, 1)

  // One slot that has been read and one that hasn't get new tasks.
  table.exit(tasks[0])
  table.exit(tasks[1])
  for _ in 0..3 { _ = table.spawn() }
  table.charge(tasks[2], 5)

  records.append(read_rest(table, edit cursor))
  expect records.map(record => record.status) == expected
  expect records.all(record => record.event == :listed)
}

test "a snapshot leaves out tasks that had exited, and its totals have their time" {
  var table = TaskTable.new(4, 8)
  job = table.spawn()
  init = table.spawn()
  table.charge(job, 4)
  table.charge(init, 3)
  table.exit(job)
  var cursor = table.open()
  table.charge(init, 100)
  records = read_rest(table, edit cursor)
  expect ids(records) == [init.id] and records[0].cpu_delta_ns == 3
  expect cursor.totals == Totals { alive: 1, cpu_ns: 7, exited_cpu_ns: 4 }
}

test "each of several cursors sees its own moment" {
  var table = TaskTable.new(1, 8)
  task = table.spawn()
  var cursors = List.filled_by(5, _ => {
    table.charge(task, 1)
    table.open()
  })

  table.exit(task)
  for index in 0..5 {
    expect read_rest(table, edit cursors[index]).map(it => Int(it.status.cpu_ns)) == [index + 1]
  }
}

test "a copy of a cursor reads the same records again" {
  var table = TaskTable.new(4, 8)
  tasks = List.filled_by(4, _ => table.spawn())
  var cursor = table.open()
  _ = read_some(table, edit cursor, 1)
  var retry = copy cursor
  records = read_rest(table, edit cursor)
  table.exit(tasks[3])
  expect read_rest(table, edit retry) == records
}

test "only a task's first real change after a view uses history" {
  var table = TaskTable.new(2, 1)
  busy = table.spawn()
  idle = table.spawn()
  var cursor = table.open()
  for _ in 0..1000 {
    table.charge(busy, 1)
    table.charge(idle, 0)
    table.set_state(idle, :runnable)
  }

  expect read_rest(table, edit cursor).map(record => record.status.cpu_ns) == [0, 0]
}

test "when the history fills, only the oldest reader has to start over" {
  var table = TaskTable.new(4, 2)
  tasks = List.filled_by(3, _ => table.spawn())
  var oldest = table.open()
  table.charge(tasks[0], 1)
  var newer = table.open()
  table.charge(tasks[1], 1)
  expect ids(read_some(table, edit oldest, 1)) == [1]

  table.charge(tasks[2], 1)
  expect read_rest(table, edit oldest) fails :start_over
  expect read_rest(table, edit newer).map(record => record.status.cpu_ns) == [1, 0, 0]

  oldest = table.open()
  expect read_rest(table, edit oldest).map(record => record.status.cpu_ns) == [1, 1, 1]
}

test "a read stops after its steps, even partway through one task's versions" {
  var table = TaskTable.new(1, 128)
  task = table.spawn()
  var cursor = table.open()
  for _ in 0..100 {
    table.charge(task, 1)
    _ = table.open()
  }

  for _ in 0..10 {
    expect read_some(table, edit cursor, 8, max_steps: 10).is_empty()
  }

  expect not cursor.is_done()
  expect read_some(table, edit cursor, 8, max_steps: 1).map(record => record.status.cpu_ns) == [0]
}

test "a read fills only whole records, and needs room for one" {
  var table = TaskTable.new(2, 8)
  for _ in 0..2 { _ = table.spawn() }
  var cursor = table.open(), buffer = List.filled(2 * record_size - 1, u8(0xaa))
  expect table.read(edit cursor, edit buffer[..record_size - 1]) fails :buffer_too_small
  expect table.read(edit cursor, edit buffer) == record_size
  expect buffer[record_size..].all(byte => byte == 0xaa)
  expect ids(read_rest(table, edit cursor)) == [2]
}

test "a run of vacant slots takes a step for each" {
  var table = TaskTable.new(101, 1)
  tasks = List.filled_by(101, _ => table.spawn())
  for task in tasks[..100] { table.exit(task) }
  var cursor = table.open()
  for _ in 0..10 {
    expect read_some(table, edit cursor, 8, max_steps: 10).is_empty()
  }

  expect ids(read_some(table, edit cursor, 8, max_steps: 1)) == [101] and cursor.is_done()
}

test "a read goes on until its buffer is full, its steps are used or its cursor is done" {
  var table = TaskTable.new(3000, 1)
  for _ in 0..3000 { _ = table.spawn() }
  var cursor = table.open()
  (room, max_steps, count) = each((2000, 5000, 2000), (5000, 2000, 2000), (5000, 5000, 3000))
  expect read_some(table, edit cursor, room, max_steps).size == count
}

test "a read takes 1024 steps unless it's told otherwise" {
  var table = TaskTable.new(1025, 1)
  for _ in 0..1025 { _ = table.spawn() }
  var cursor = table.open(), buffer = List.filled(1025 * record_size, u8(0))
  expect table.read(edit cursor, edit buffer) == 1024 * record_size
}
