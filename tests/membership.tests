import taskwatch { TaskTable }
import ./helpers { caught_up, packed, poll_all, read_rest }

test "a task takes its parent's group, and stays there when it's adopted or its parent moves" {
  var table = TaskTable.new(8, 8, group_count: 4)
  init = table.spawn()
  make = table.spawn(init, group: 2)
  job = table.spawn(make)
  if each(true, false) { table.set_parent(job, init) }
  table.set_group(make, 1)
  var cursor = table.open()
  records = read_rest(table, edit cursor)
  expect records.map(record => record.status.group) == [0, 1, 2]
  expect packed(records[2]).last_items(2) == [2, 0]
}

test "a spawn that names group 0 doesn't take its parent's" {
  var table = TaskTable.new(8, 8, group_count: 4)
  parent = table.spawn(group: 3)
  expect table.status(table.spawn(parent, group: 0))?.group == 0
}

test "a move is a change like any other" {
  var table = TaskTable.new(8, 1, group_count: 4)
  mover = table.spawn(group: 1)
  stayer = table.spawn(group: 1)
  var cursor = caught_up(edit table)
  table.set_group(stayer, 1)
  table.set_group(mover, 2)
  expect poll_all(edit table, edit cursor).map(it => (it.event, it.status.id, it.status.group))
    == [(:changed, mover.id, 2)]

  table.set_group(mover, 3)
  table.set_group(stayer, 3)
  expect table.poll(edit cursor) fails :start_over
}

test "a group that the table lacks is refused, and nothing changes" {
  var table = TaskTable.new(8, 8, group_count: 4)
  task = table.spawn()
  before = table
  group = each(4, -1, 65_536, Int.min_value(), Int.max_value())
  expect table.spawn(group: group) fails :no_such_group
  expect table.set_group(task, group) fails :no_such_group
  expect table == before and table.spawn().id == 2
}

test "any other refusal comes before no_such_group" {
  var table = TaskTable.new(1, 8, group_count: 4)
  task = table.spawn()
  expect table.spawn(group: 4) fails :table_full
  table.exit(task)
  expect table.set_group(task, 4) fails :no_such_task
  expect table.spawn(task, group: 4) fails :no_such_parent
}

test "a table has one group unless it's told otherwise" {
  var table = TaskTable.new(8, 8)
  expect table.status(table.spawn(group: 0))?.group == 0
  expect table.spawn(group: 1) fails :no_such_group
}

test "the last of 65,536 groups fits in a record" {
  var table = TaskTable.new(8, 8, group_count: 65_536)
  _ = table.spawn(group: 65_535)
  var cursor = table.open()
  expect packed(read_rest(table, edit cursor)[0]).last_items(2) == [255, 255]
}
