import taskwatch { Cursor, Record, TaskTable, record_size, unpack_all }

// Makes one read, with room for this many records.
pub fn read_some(
  table: TaskTable,
  edit cursor: Cursor,
  room: Size,
  max_steps: Int = 1024,
) -> List<Record> {
  var buffer = List.filled(room * record_size, u8(0))
  size = table.read(edit cursor, edit buffer, max_steps)
  unpack_all(buffer[..size])
}

pub fn read_rest(table: TaskTable, edit cursor: Cursor) -> List<Record> {
  var records = List<Record>()
  while not cursor.is_done() { records.append(read_some(table, edit cursor, 3)) }
  records
}

pub fn ids(records: [Record]) -> List<u64> { records.map(record => record.status.id) }
