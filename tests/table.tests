import taskwatch { Status, TaskTable, Totals, no_parent }

test "a task's status has each change that was made to it" {
  var table = TaskTable.new(4, 8)
  init = table.spawn()
  shell = table.spawn(init, memory_bytes: 100)
  expect table.status(init)
    == Status { id: 1, parent: no_parent, state: :runnable, cpu_ns: 0, memory_bytes: 0 }

  expect table.status(shell)?.memory_bytes == 100
  table.charge(shell, 5)
  table.charge(shell, 2)
  table.set_state(shell, :sleeping)
  table.set_memory(shell, 300)
  expect table.status(shell)
    == Status { id: 2, parent: 1, state: :sleeping, cpu_ns: 7, memory_bytes: 300 }
}

test "a task's time stays in the totals after it exits" {
  var table = TaskTable.new(2, 8)
  init = table.spawn()
  job = table.spawn(init)
  table.charge(init, 3)
  table.charge(job, 4)
  table.exit(job)
  expect table.totals == Totals { alive: 1, cpu_ns: 7, exited_cpu_ns: 4 }
}

test "a full table has room again as soon as a task exits" {
  var table = TaskTable.new(1, 8)
  first = table.spawn()
  expect table.spawn() fails :table_full
  table.exit(first)
  expect table.spawn().id == 2
}

test "a dead task's handle does nothing, even to the task that has its slot" {
  var table = TaskTable.new(2, 8)
  init = table.spawn()
  dead = table.spawn()
  table.exit(dead)
  if each(false, true) { _ = table.spawn() }
  before = table
  expect table.status(dead) is none
  expect table.charge(dead, 1) fails :no_such_task
  expect table.set_state(dead, :running) fails :no_such_task
  expect table.set_memory(dead, 1) fails :no_such_task
  expect table.set_parent(dead, init) fails :no_such_task
  expect table.exit(dead) fails :no_such_task
  expect table.spawn(dead) fails :no_such_parent
  expect table == before
}

test "an orphan can be adopted, but only by an older task that's alive" {
  var table = TaskTable.new(4, 8)
  init = table.spawn()
  shell = table.spawn(init)
  orphan = table.spawn(shell)
  child = table.spawn(orphan)
  table.exit(shell)
  expect table.set_parent(orphan, shell) fails :no_such_parent
  expect table.set_parent(orphan, orphan) fails :parent_not_older
  expect table.set_parent(orphan, child) fails :parent_not_older
  expect table.status(orphan)?.parent == shell.id
  table.set_parent(orphan, init)
  expect table.status(orphan)?.parent == init.id
}

test "the total processor time never wraps" {
  var table = TaskTable.new(2, 8)
  hog = table.spawn()
  other = table.spawn()
  table.charge(hog, u64.max_value())
  expect table.charge(other, 1) fails :cpu_overflow
  expect table.totals.cpu_ns == u64.max_value() and table.status(other)?.cpu_ns == 0
}

test "when several refusals apply, a dead task comes first, and then a dead parent" {
  var table = TaskTable.new(3, 16, group_count: 4)
  tasks = List.filled_by(3, _ => table.spawn())
  table.charge(tasks[0], u64.max_value())
  for task in tasks[1..] { table.exit(task) }
  for _ in 0..2 { _ = table.spawn() }
  expect table.spawn(tasks[1]) fails :no_such_parent
  expect table.set_parent(tasks[0], tasks[1]) fails :no_such_parent
  expect table.set_parent(tasks[1], tasks[2]) fails :no_such_task
  expect table.charge(tasks[1], 1) fails :no_such_task
}
