import taskwatch {
  Cursor, GroupCursor, GroupRecord, Record, TaskTable, record_size, unpack_all, unpack_all_groups,
}

// Makes one read, with room for this many records.
pub fn read_some(
  table: TaskTable,
  edit cursor: Cursor,
  room: Size,
  max_steps: Int = 1024,
) -> List<Record> {
  var buffer = List.filled(room * record_size, u8(0))
  size = table.read(edit cursor, edit buffer, max_steps)
  unpack_all(buffer[..size])
}

pub fn read_rest(table: TaskTable, edit cursor: Cursor) -> List<Record> {
  var records = List<Record>()
  while not cursor.is_done() { records.append(read_some(table, edit cursor, 3)) }
  records
}

// Returns a cursor whose snapshot has been read.
pub fn caught_up(edit table: TaskTable) -> Cursor {
  var cursor = table.open()
  _ = read_rest(table, edit cursor)
  cursor
}

pub fn poll_all(edit table: TaskTable, edit cursor: Cursor) -> List<Record> {
  table.poll(edit cursor)
  read_rest(table, edit cursor)
}

pub fn ids(records: [Record]) -> List<u64> { records.map(record => record.status.id) }

pub fn read_some_groups(
  table: TaskTable,
  edit cursor: GroupCursor,
  room: Size,
  max_steps: Int = 1024,
) -> List<GroupRecord> {
  var buffer = List.filled(room * record_size, u8(0))
  size = table.read(edit cursor, edit buffer, max_steps)
  unpack_all_groups(buffer[..size])
}
