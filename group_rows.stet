// A group as a row of the table, and which record a cursor gives for it.

part of taskwatch

// Groups are numbered from 0.
pub type GroupId = u16

// What a group has now, and what it has used since the table was made.
pub data Figures {
  group: GroupId,
  alive: u64 = 0,
  // How many tasks exited while they were in the group.
  exits: u64 = 0,
  // Its live tasks' memory, or 2^64 - 1 while that's larger.
  memory_bytes: u64 = 0,
  // All that was charged to tasks while they were in the group, wherever they are now.
  cpu_ns: u64 = 0,
}

pub Figures is Row {
  Record = GroupRecord

  fn rows_in(table: TaskTable) -> read Rows<Figures> { table.groups.rows }
  fn take_view(edit table: TaskTable) -> Position { table.groups.rows.history.take_view() }

  // A group is there from the start, and never ends.
  fn is_alive(self) -> Bool { true }

  fn snapshot_record(self) -> GroupRecord? {
    if self == (Figures { group: @group }) { return none }
    GroupRecord { figures: self, cpu_delta_ns: @cpu_ns }
  }

  fn poll_record(self, before: Figures) -> GroupRecord? {
    if self == before { return none }
    cpu_delta_ns = @cpu_ns.checked_sub(before.cpu_ns) else not_this_tables_cursor()
    GroupRecord { figures: self, cpu_delta_ns }
  }

  spec fn number(self) -> Int { @group + 1 }
  spec fn charged_ns(self) -> Int { @cpu_ns }
  spec fn is_permanent() -> Bool { true }
  spec fn is_first_in(self, slot: Int) -> Bool { @group == slot and is_all_zero(self) }

  spec fn spares_others(before: TaskTable, after: TaskTable) -> Bool {
    identical(after.task_rows, before.task_rows)
  }

  spec fn listing(self) -> GroupRecord? { group_listing(self) }
  spec fn difference(self, before: Figures?) -> GroupRecord? { group_difference(before, self) }
}
