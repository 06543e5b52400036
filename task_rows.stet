// A task as a row of the table, and which record a cursor gives for it.

part of taskwatch

// Ids count up from 1, and are never used again.
pub type TaskId = u64

// The parent of a task that has none.
pub const no_parent: TaskId = 0

pub type State = runnable | running | sleeping | blocked | stopped | exited(i32)

// `cpu_ns` is all of the task's time, even what it was charged while it was in other groups.
pub data Status {
  id: TaskId,
  parent: TaskId,
  state: State,
  cpu_ns: u64,
  memory_bytes: u64,
  group: GroupId = 0,
}

pub fn Status.is_alive(self) -> Bool { @state is not :exited(_) }

pub Status is Row {
  Record = Record

  fn rows_in(table: TaskTable) -> read Rows<Status> { table.task_rows }
  fn take_view(edit table: TaskTable) -> Position { table.task_rows.history.take_view() }
  fn is_alive(self) -> Bool { Status.is_alive(self) }

  fn snapshot_record(self) -> Record? {
    if not @is_alive() { return none }
    Record { event: :listed, status: self, cpu_delta_ns: @cpu_ns }
  }

  fn poll_record(self, before: Status) -> Record? {
    if before.is_alive() { change_record(before, self) } else { birth_record(self) }
  }

  spec fn number(self) -> Int { @id }
  spec fn charged_ns(self) -> Int { @cpu_ns }
  spec fn is_permanent() -> Bool { false }
  spec fn is_first_in(self, _slot: Int) -> Bool { not @is_alive() }

  spec fn spares_others(before: TaskTable, after: TaskTable) -> Bool {
    identical(after.groups, before.groups)
  }

  spec fn listing(self) -> Record? { task_listing(self) }
  spec fn difference(self, before: Status?) -> Record? { task_difference(before, self) }
}

fn birth_record(status: Status) -> Record {
  event: Event = if status.is_alive() { :born } else { :born_and_exited }
  Record { event, status, cpu_delta_ns: status.cpu_ns }
}

// Returns none for a task that changed and then changed back.
fn change_record(before: Status, after: Status) -> Record? {
  if after == before { return none }
  Record {
    event: if after.is_alive() { :changed } else { :exited },
    status: after,
    cpu_delta_ns: after.cpu_ns.checked_sub(before.cpu_ns) else not_this_tables_cursor(),
  }
}
