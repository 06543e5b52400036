// A reader of one kind never sets back a reader of the other.
//
// These can't move to proved.stet. `poll` and `read` are only proved for the kinds of row that this
// module uses them with, and `stet add` and `stet release` fail if there are none.

part of taskwatch

fn follow_tasks(edit table: TaskTable, edit cursor: Cursor, edit buffer: [u8]) fails ReadError {
  claim every other: GroupCursor { table.lag(other) == (old table).lag(other) }
  claim table.groups.rows.history.newest_view == (old table).groups.rows.history.newest_view

  _ = table.open()
  table.poll(edit cursor)
  _ = table.read(edit cursor, edit buffer)
}

fn follow_groups(edit table: TaskTable, edit cursor: GroupCursor, edit buffer: [u8])
    fails ReadError {
  claim every other: Cursor { table.lag(other) == (old table).lag(other) }
  claim table.task_rows.history.newest_view == (old table).task_rows.history.newest_view

  _ = table.open_groups()
  table.poll(edit cursor)
  _ = table.read(edit cursor, edit buffer)
}
