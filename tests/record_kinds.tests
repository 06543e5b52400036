// Both kinds of record are read as plain bytes, so neither may pass for the other.
import codec
import taskwatch {
  BadGroupRecord, BadRecord, Figures, GroupRecord, Record, TaskTable, record_size, unpack_all,
  unpack_all_groups,
}
import ./helpers { packed, read_bytes, read_some }

fn new_table() -> TaskTable { TaskTable.new(16, 16, group_count: 4) }

fn task_snapshot() -> List<u8> {
  var table = new_table()
  table.charge(table.spawn(memory_bytes: 4096), 10)
  var cursor = table.open()
  read_bytes(table, edit cursor, 4)
}

fn group_snapshot() -> List<u8> {
  var table = new_table()
  table.charge(table.spawn(memory_bytes: 4096, group: 1), 1_104_000_000_000)
  var cursor = table.open_groups()
  bytes = read_bytes(table, edit cursor, 4)
  expect cursor.is_done()
  bytes
}

test "a task's record is refused as a group's" {
  bytes = task_snapshot()
  expect bytes.chunks(8).map(word => codec.hex(word)) == [
    "0100000000000000",
    "0000000000000000",
    "0a00000000000000",
    "0a00000000000000",
    "0010000000000000",
    "0000000001010000",
  ]

  expect Record.unpack(bytes).status.cpu_ns == 10
  expect GroupRecord.unpack(bytes) fails BadGroupRecord {}
  expect unpack_all_groups(bytes) fails BadGroupRecord {}
}

test "a group's record is refused as a task's" {
  bytes = group_snapshot()
  expect bytes[..40].load_le64s(it => it) == [1, 0, 4096, 1_104_000_000_000, 1_104_000_000_000]
  expect bytes[40..] == [255, 255, 255, 255, 255, 255, 1, 0]
  expect GroupRecord.unpack(bytes) == GroupRecord {
    figures: Figures { group: 1, alive: 1, memory_bytes: 4096, cpu_ns: 1_104_000_000_000 },
    cpu_delta_ns: 1_104_000_000_000,
  }

  expect Record.unpack(bytes) fails BadRecord {}
  expect unpack_all(bytes) fails BadRecord {}
}

test "a run that has both kinds is refused as either" {
  bytes = group_snapshot() + task_snapshot()
  expect unpack_all(bytes) fails BadRecord {}
  expect unpack_all_groups(bytes) fails BadGroupRecord {}
}

test "a group that's all zero has a record, but a buffer that was never filled has none" {
  var table = new_table()
  task = table.spawn()
  var cursor = table.open_groups()
  _ = read_bytes(table, edit cursor, 4)
  table.set_group(task, 1)
  table.poll(edit cursor)
  records = read_some(table, edit cursor, 4).sorted_by(it => it.figures.group)
  expect cursor.is_done()
  expect records == [
    GroupRecord { figures: Figures { group: 0 }, cpu_delta_ns: 0 },
    GroupRecord { figures: Figures { group: 1, alive: 1 }, cpu_delta_ns: 0 },
  ]

  unfilled = [u8(0); record_size]
  expect Record.unpack(unfilled) fails BadRecord {}
  expect GroupRecord.unpack(unfilled) fails BadGroupRecord {}
}

test "a task's record with 255 in all the last bytes that can have it is still a task's" {
  var table = TaskTable.new(16, 16, group_count: 65_536)
  var cursor = table.open()
  table.exit(table.spawn(group: 65_535), -1)
  table.poll(edit cursor)
  var bytes = read_bytes(table, edit cursor, 4)
  expect bytes[40..] == [255, 255, 255, 255, 6, 5, 255, 255]
  expect Record.unpack(bytes).status.state == :exited(-1)
  expect GroupRecord.unpack(bytes) fails BadGroupRecord {}

  // A live task's exit code is ignored.
  bytes[44] = 1
  bytes[45] = 2
  record = Record.unpack(bytes)
  expect record.status.state == :runnable and record.event == :born
  expect packed(record)[40..44] == [0, 0, 0, 0]
}

test "an empty list of bytes is an empty run of either kind, but not a record" {
  bytes = List<u8>()
  expect unpack_all(bytes).is_empty() and unpack_all_groups(bytes).is_empty()
  expect Record.unpack(bytes) fails BadRecord {}
  expect GroupRecord.unpack(bytes) fails BadGroupRecord {}
}
