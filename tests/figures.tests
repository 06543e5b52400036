import taskwatch { Figures, TaskTable }

test "a group's figures follow its tasks, and are all zero at the start" {
  var table = TaskTable.new(8, 8, group_count: 4)
  make = table.spawn(memory_bytes: 100, group: 2)
  job = table.spawn(make, memory_bytes: 20)
  table.charge(make, 3)
  table.charge(job, 4)
  table.set_memory(job, 50)
  expect table.figures(2) == Figures { group: 2, alive: 2, memory_bytes: 150, cpu_ns: 7 }
  table.exit(job)
  expect table.figures(2) == Figures { group: 2, alive: 1, exits: 1, memory_bytes: 100, cpu_ns: 7 }
  expect table.figures(3) == Figures { group: 3 }
}

test "a task that moves takes its memory along, and leaves its time behind" {
  var table = TaskTable.new(8, 8, group_count: 4)
  task = table.spawn(memory_bytes: 100, group: 1)
  table.charge(task, 30)
  table.set_group(task, 2)
  table.charge(task, 12)
  expect table.figures(2) == Figures { group: 2, alive: 1, memory_bytes: 100, cpu_ns: 12 }
  table.exit(task)
  expect table.figures(1) == Figures { group: 1, cpu_ns: 30 }
  expect table.figures(2) == Figures { group: 2, exits: 1, cpu_ns: 12 }
}

test "memory is shown as 2^64 - 1 only while its true sum is larger" {
  var table = TaskTable.new(8, 8, group_count: 4)
  first = table.spawn(memory_bytes: 1 << 63, group: 1)
  second = table.spawn(memory_bytes: 1 << 63, group: 1)
  expect table.figures(1)?.memory_bytes == u64.max_value()
  table.set_memory(first, 5)
  expect table.figures(1)?.memory_bytes == u64((1 << 63) + 5)
  table.exit(second)
  expect table.figures(1)?.memory_bytes == 5
}

test "a charge that's refused isn't billed" {
  var table = TaskTable.new(8, 8, group_count: 4)
  table.charge(table.spawn(group: 1), u64.max_value())
  expect table.charge(table.spawn(group: 2), 1) fails :cpu_overflow
  expect table.figures(1)?.cpu_ns == u64.max_value() and table.figures(2)?.cpu_ns == 0
}

test "a group that the table lacks has no figures" {
  table = TaskTable.new(8, 8, group_count: 4)
  expect table.figures(each(-1, 4, 65_536)) is none
}
