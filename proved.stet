// Laws about several calls. This file is only here for its proofs, and users can't import it.
import ./taskwatch {
  BadGroupRecord, BadRecord, Cursor, CursorOn, Figures, GroupCursor, GroupRecord, LiveState,
  MaxSteps, Record, RequestedSize, Row, Status, Task, TaskTable, are_by_number, billed_ns, is_poll,
  is_snapshot, poll_bills_each_group, record_size, reported_ns, snapshot_bills_each_group,
  unpack_all, unpack_all_groups,
}

// A packed record reads back as exactly what was packed, whatever was in the buffer before.
pub fn pack_then_unpack(record: Record, edit buffer: [u8]) -> Record {
  require buffer.size == record_size
  claim succeeds and result == record

  record.pack(edit buffer)
  Record.unpack(buffer)
}

pub fn pack_then_unpack_group(record: GroupRecord, edit buffer: [u8]) -> GroupRecord {
  require buffer.size == record_size
  claim succeeds and result == record

  record.pack(edit buffer)
  GroupRecord.unpack(buffer)
}

// No bytes unpack as both a task's record and a group's, whoever wrote them.
pub proof fn no_record_is_of_both_kinds(bytes: [u8]) {
  claim not (Record.unpack(bytes) returns _ and GroupRecord.unpack(bytes) returns _)
}

// Nor as a run of each, unless there are no records in it.
pub proof fn no_run_is_of_both_kinds(bytes: [u8]) {
  claim if unpack_all(bytes) returns _ and unpack_all_groups(bytes) returns _ { bytes.is_empty() }
}

// Anything that the kernel, the operator or another reader can do to a table.
pub type Call =
  | spawn(Task?, u64, Int?)
  | charge(Task, u64)
  | set_state(Task, LiveState)
  | set_memory(Task, u64)
  | set_parent(Task, Task)
  | set_group(Task, Int)
  | exit(Task, i32)
  | open
  | poll(Cursor)
  | open_groups
  | poll_groups(GroupCursor)
  | resize_history(RequestedSize)
  | resize_group_history(RequestedSize)

// One read by our monitor, and all that happens before it.
pub data Turn { calls: List<Call>, room: Room, max_steps: MaxSteps }

pub type Room = Int where record_size <= it < 1 << 32

spec fn call_count(turns: [Turn]) -> Int { turns.sum(turn => turn.calls.size) }

// The history of this kind of row has room for this many entries, and no resize leaves it less.
spec fn keeps_room<R: Monitored>(table: TaskTable, turns: [Turn], entries: Int) -> Bool {
  entries <= R.history_size(table) and every turn in turns {
    every call in turn.calls { entries <= (R.new_size(call) else entries) }
  }
}

// A snapshot lists each task that was alive at its opening exactly once, as it was then, and no
// others, whatever happens while it's read. With the earlier exits, its times are the kernel's
// total.
pub fn take_snapshot(edit table: TaskTable, turns: [Turn]) -> (Cursor, List<Record>) {
  claim terminates
  claim succeeds or fails :start_over
  claim if keeps_room<Status>(old table, turns, call_count(turns)) { succeeds }
  claim if succeeds {
    (cursor, records) = result
    is_snapshot(records, (old table).tasks())
      and cursor.totals.exited_cpu_ns + reported_ns(records) == (old table).totals.cpu_ns
      and is_caught_up_with(old table, cursor)
      and table.owns(cursor)
  }

  var cursor = table.open()
  records = read_to_end(edit table, edit cursor, turns)
  (cursor, records)
}

// The cursor presents the table as it stood then, and has been read to its end.
spec fn is_caught_up_with(then: TaskTable, cursor: Cursor) -> Bool {
  cursor.is_done() and cursor.rows() == then.tasks() and cursor.totals == then.totals
}

// A poll tells of each task that differs from the last view exactly once, and of no others. Its
// times take the monitor's total to the kernel's. It leaves the cursor fit for the next poll.
pub fn take_poll(edit table: TaskTable, edit cursor: Cursor, turns: [Turn]) -> List<Record> {
  proved require table.owns(cursor) and cursor.is_done()

  claim terminates
  claim succeeds or fails :start_over
  claim if not (old table).has_lost(old cursor)
      and keeps_room<Status>(old table, turns, (old table).lag(old cursor) + call_count(turns)) {
    succeeds
  }

  claim if succeeds {
    is_poll(result, (old cursor).rows(), (old table).tasks())
      and (old cursor).totals.cpu_ns + reported_ns(result) == (old table).totals.cpu_ns
      and is_caught_up_with(old table, cursor)
      and table.owns(cursor)
  }

  table.poll(edit cursor)
  read_to_end(edit table, edit cursor, turns)
}

// A group snapshot shows the groups at one moment, in order, whatever happens while it's read. Its
// times are each group's, and add up to the kernel's total.
pub fn take_group_snapshot(
  edit table: TaskTable,
  turns: [Turn],
) -> (GroupCursor, List<GroupRecord>) {
  claim terminates
  claim succeeds or fails :start_over
  claim if keeps_room<Figures>(old table, turns, 2 * call_count(turns)) { succeeds }
  claim if succeeds {
    (cursor, records) = result
    is_snapshot(records, (old table).all_figures())
      and are_by_number(records)
      and reported_ns(records) == (old table).totals.cpu_ns
      and is_caught_up_with_groups(old table, cursor)
      and table.owns(cursor)
  }

  claim if succeeds {
    every group, figures in (old table).all_figures() {
      billed_ns(result.1, group) == figures.cpu_ns
    }
  }

  var cursor = table.open_groups()
  proof snapshot_bills_each_group(cursor.owed(), table.all_figures())
  records = read_to_end(edit table, edit cursor, turns)
  (cursor, records)
}

spec fn is_caught_up_with_groups(then: TaskTable, cursor: GroupCursor) -> Bool {
  cursor.is_done() and cursor.rows() == then.all_figures() and cursor.totals == then.totals
}

// A group poll tells of each group that differs from the last view exactly once, and of no others.
// Its times take each group's bill to the group's time, and their sum to the kernel's total.
pub fn take_group_poll(
  edit table: TaskTable,
  edit cursor: GroupCursor,
  turns: [Turn],
) -> List<GroupRecord> {
  proved require table.owns(cursor) and cursor.is_done()

  claim terminates
  claim succeeds or fails :start_over
  claim if not (old table).has_lost(old cursor)
      and keeps_room<Figures>(
        old table,
        turns,
        (old table).lag(old cursor) + 2 * call_count(turns),
      ) {
    succeeds
  }

  claim if succeeds {
    is_poll(result, (old cursor).rows(), (old table).all_figures())
      and (old cursor).totals.cpu_ns + reported_ns(result) == (old table).totals.cpu_ns
      and is_caught_up_with_groups(old table, cursor)
      and table.owns(cursor)
  }

  claim if succeeds {
    every group, figures in (old table).all_figures() {
      (old cursor).rows().get(group) is some(was)
        and was.cpu_ns + billed_ns(result, group) == figures.cpu_ns
    }
  }

  table.poll(edit cursor)
  proof poll_bills_each_group(old cursor, cursor)
  read_to_end(edit table, edit cursor, turns)
}

// What a monitor of either kind of row needs to know.
trait Monitored: Row {
  unpack_all(bytes: [u8]) -> List<Self.Record> fails BadRecord | BadGroupRecord

  spec history_size(table: TaskTable) -> Int
  spec entries_per_call() -> Int

  // The size that the call asks for, if it's a resize of this kind's history.
  spec new_size(call: Call) -> Int?
}

Status is Monitored {
  fn unpack_all(bytes: [u8]) -> List<Record> fails BadRecord { unpack_all(bytes) }

  spec fn history_size(table: TaskTable) -> Int { table.history_size() }
  spec fn entries_per_call() -> Int { 1 }
  spec fn new_size(call: Call) -> Int? {
    if call is :resize_history(size) { size } else { none }
  }
}

Figures is Monitored {
  fn unpack_all(bytes: [u8]) -> List<GroupRecord> fails BadGroupRecord { unpack_all_groups(bytes) }

  spec fn history_size(table: TaskTable) -> Int { table.group_history_size() }
  spec fn entries_per_call() -> Int { 2 }
  spec fn new_size(call: Call) -> Int? {
    if call is :resize_group_history(size) { size } else { none }
  }
}

// Takes the turns, and then reads whatever is left while the table rests.
fn read_to_end<R: Monitored>(
  edit table: TaskTable,
  edit cursor: CursorOn<R>,
  turns: [Turn],
) -> List<R.Record> {
  spec most_lag = (old table).lag(old cursor) + R.entries_per_call() * call_count(turns)
  spec is_safe = not (old table).has_lost(old cursor) and keeps_room<R>(old table, turns, most_lag)

  proved require table.owns(cursor)

  claim terminates
  claim succeeds or fails :start_over
  claim if is_safe { succeeds }
  claim table.owns(cursor)
    and cursor.rows() == (old cursor).rows()
    and cursor.totals == (old cursor).totals
  claim if succeeds { cursor.is_done() and result == (old cursor).owed() }

  var records = List<R.Record>()
  spec lag = table.lag(cursor)
  for done, turn in turns {
    invariant table.lag(cursor) <= lag + R.entries_per_call() * call_count(turns[..done])
    invariant table.owns(cursor) and records + cursor.owed() == (old cursor).owed()
    invariant if is_safe {
      not table.has_lost(cursor) and most_lag <= R.history_size(table)
    }

    for made, call in turn.calls {
      invariant table.owns(cursor)
        and table.lag(cursor) <= lag + R.entries_per_call() * (call_count(turns[..done]) + made)
      invariant if is_safe {
        not table.has_lost(cursor) and most_lag <= R.history_size(table)
      }

      make_call(edit table, call)
    }

    records.append(read_once(table, edit cursor, turn.room, turn.max_steps))
  }

  while not cursor.is_done() {
    invariant table.owns(cursor) and records + cursor.owed() == (old cursor).owed()
    invariant if is_safe { not table.has_lost(cursor) }
    decreases table.steps_left(cursor)

    records.append(read_once(table, edit cursor, record_size, 1))
  }

  records
}

fn read_once<R: Monitored>(
  table: TaskTable,
  edit cursor: CursorOn<R>,
  room: Room,
  max_steps: MaxSteps,
) -> List<R.Record> {
  proved require table.owns(cursor)

  claim succeeds or fails :start_over
  claim fails == table.has_lost(old cursor)
  claim table.lag(cursor) <= table.lag(old cursor)
  claim table.owns(cursor)
    and cursor.rows() == (old cursor).rows()
    and cursor.totals == (old cursor).totals
  claim if succeeds { result + cursor.owed() == (old cursor).owed() }
  claim if succeeds {
    (old cursor).is_done() or table.steps_left(cursor) < table.steps_left(old cursor)
  }

  var buffer = List.filled(room, u8(0))
  size = table.read(edit cursor, edit buffer, max_steps)
  R.unpack_all(buffer[..size])
}

// The size that this kind's history has once the call has been made, or refused.
spec fn size_after<R: Monitored>(table: TaskTable, call: Call) -> Int {
  present = R.history_size(table)
  size = R.new_size(call) else present
  if size <= max(present, table.history_ceiling) { size } else { present }
}

// What the call does to this kind's history, and to each of its cursors.
spec fn follows_call<R: Monitored>(before: TaskTable, after: TaskTable, call: Call) -> Bool {
  R.history_size(after) == size_after<R>(before, call) and every cursor: CursorOn<R> {
    if before.owns(cursor) {
      after.owns(cursor)
        and after.lag(cursor) <= before.lag(cursor) + R.entries_per_call()
        and after.has_lost(cursor)
          == (before.has_lost(cursor) or after.lag(cursor) > R.history_size(after))
    }
  }
}

fn make_call(edit table: TaskTable, call: Call) {
  claim follows_call<Status>(old table, table, call)
  claim follows_call<Figures>(old table, table, call)

  {
    match call {
      :spawn(parent, memory_bytes, group) => _ = table.spawn(parent, memory_bytes, group)
      :charge(task, cpu_ns) => table.charge(task, cpu_ns)
      :set_state(task, state) => table.set_state(task, state)
      :set_memory(task, bytes) => table.set_memory(task, bytes)
      :set_parent(task, parent) => table.set_parent(task, parent)
      :set_group(task, group) => table.set_group(task, group)
      :exit(task, code) => table.exit(task, code)
      :open => _ = table.open()
      :poll(other) => {
        var cursor = copy other
        table.poll(edit cursor)
      }
      :open_groups => _ = table.open_groups()
      :poll_groups(other) => {
        var cursor = copy other
        table.poll(edit cursor)
      }
      :resize_history(size) => table.resize_history(size)
      :resize_group_history(size) => table.resize_group_history(size)
    }
  } catch _ {}
}
