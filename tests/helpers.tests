// The traits `Report` and `Row` are internal, so this imports the package by its path.
import ../taskwatch {
  BadGroupRecord, BadRecord, Cursor, CursorOn, Event, Figures, GroupCursor, GroupRecord, Record,
  Report, Row, Status, TaskTable, record_size, unpack_all, unpack_all_groups,
}

// Lets one helper read either kind of cursor.
pub trait Readable: Row {
  type Failure
  unpack_all(bytes: [u8]) -> List<Self.Record> fails Self.Failure
}

pub Status is Readable {
  fn unpack_all(bytes: [u8]) -> List<Record> fails BadRecord { unpack_all(bytes) }
}

pub Figures is Readable {
  fn unpack_all(bytes: [u8]) -> List<GroupRecord> fails BadGroupRecord { unpack_all_groups(bytes) }
}

// Makes one read, with room for this many records.
pub fn read_bytes<R: Row>(
  table: TaskTable,
  edit cursor: CursorOn<R>,
  room: Size,
  max_steps: Int = 1024,
) -> List<u8> {
  var buffer = List.filled(room * record_size, u8(0))
  size = table.read(edit cursor, edit buffer, max_steps)
  copy buffer[..size]
}

pub fn read_some<R: Readable>(
  table: TaskTable,
  edit cursor: CursorOn<R>,
  room: Size,
  max_steps: Int = 1024,
) -> List<R.Record> {
  R.unpack_all(read_bytes(table, edit cursor, room, max_steps))
}

pub fn read_rest<R: Readable>(table: TaskTable, edit cursor: CursorOn<R>) -> List<R.Record> {
  var records = List<R.Record>()
  while not cursor.is_done() { records.append(read_some(table, edit cursor, 3)) }
  records
}

pub fn poll_all<R: Readable>(edit table: TaskTable, edit cursor: CursorOn<R>) -> List<R.Record> {
  table.poll(edit cursor)
  read_rest(table, edit cursor)
}

// Returns a cursor whose snapshot has been read.
pub fn caught_up(edit table: TaskTable) -> Cursor {
  var cursor = table.open()
  _ = read_rest(table, edit cursor)
  cursor
}

pub fn caught_up_on_groups(edit table: TaskTable) -> GroupCursor {
  var cursor = table.open_groups()
  _ = read_rest(table, edit cursor)
  cursor
}

// The buffer starts out dirty, so that a byte that `pack` skips will show.
pub fn packed<P: Report>(record: P) -> List<u8> {
  var bytes = List.filled(record_size, u8(0xaa))
  record.pack(edit bytes)
  bytes
}

pub fn ids(records: [Record]) -> List<u64> { records.map(record => record.status.id) }

pub fn summary(records: [Record]) -> List<(Event, u64, u64)> {
  records.map(record => (record.event, record.status.id, record.cpu_delta_ns))
}

// A group's number, live tasks, exits, memory, time and unreported time.
pub type Line = (u16, u64, u64, u64, u64, u64)

pub fn lines(records: [GroupRecord]) -> List<Line> {
  records.map(record => {
    it = record.figures
    (it.group, it.alive, it.exits, it.memory_bytes, it.cpu_ns, record.cpu_delta_ns)
  })
}

// A group poll's records may come in any order, so these are sorted.
pub fn poll_lines(edit table: TaskTable, edit cursor: GroupCursor) -> List<Line> {
  lines(poll_all(edit table, edit cursor)).sorted()
}
