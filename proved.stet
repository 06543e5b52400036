// Laws about several calls. This file is only here for its proofs, and users can't import it.
import ./taskwatch {
  Cursor, LiveState, MaxSteps, Record, Task, TaskTable, is_poll, is_snapshot, record_size,
  reported_ns, unpack_all,
}

// A packed record reads back as exactly what was packed, whatever was in the buffer before.
pub fn pack_then_unpack(record: Record, edit buffer: [u8]) -> Record {
  require buffer.size == record_size
  claim succeeds and result == record

  record.pack(edit buffer)
  Record.unpack(buffer)
}

// Anything that the kernel or another reader can do to a table.
pub type Call =
  | spawn(Task?, u64)
  | charge(Task, u64)
  | set_state(Task, LiveState)
  | set_memory(Task, u64)
  | set_parent(Task, Task)
  | exit(Task, i32)
  | open
  | poll(Cursor)

// One read by our monitor, and all that happens before it.
pub data Turn { calls: List<Call>, room: Room, max_steps: MaxSteps }

pub type Room = Int where record_size <= it < 1 << 32

spec fn call_count(turns: [Turn]) -> Int { turns.sum(turn => turn.calls.size) }

// A snapshot lists each task that was alive at its opening exactly once, as it was then, and no
// others, whatever happens while it's read. With the earlier exits, its times are the kernel's
// total.
pub fn take_snapshot(edit table: TaskTable, turns: [Turn]) -> (Cursor, List<Record>) {
  claim terminates
  claim succeeds or fails :start_over
  claim if call_count(turns) <= (old table).history_size() { succeeds }
  claim if succeeds {
    (cursor, records) = result
    is_snapshot(records, (old table).tasks())
      and cursor.totals.exited_cpu_ns + reported_ns(records) == (old table).totals.cpu_ns
      and is_caught_up_with(old table, cursor)
      and table.owns(cursor)
  }

  var cursor = table.open()
  records = read_to_end(edit table, edit cursor, turns)
  (cursor, records)
}

// The cursor presents the table as it stood then, and has been read to its end.
spec fn is_caught_up_with(then: TaskTable, cursor: Cursor) -> Bool {
  cursor.is_done() and cursor.tasks() == then.tasks() and cursor.totals == then.totals
}

// A poll tells of each task that differs from the last view exactly once, and of no others. Its
// times take the monitor's total to the kernel's. It leaves the cursor fit for the next poll.
pub fn take_poll(edit table: TaskTable, edit cursor: Cursor, turns: [Turn]) -> List<Record> {
  proved require table.owns(cursor) and cursor.is_done()

  claim terminates
  claim succeeds or fails :start_over
  claim if (old table).lag(old cursor) + call_count(turns) <= (old table).history_size() {
    succeeds
  }

  claim if succeeds {
    is_poll(result, (old cursor).tasks(), (old table).tasks())
      and (old cursor).totals.cpu_ns + reported_ns(result) == (old table).totals.cpu_ns
      and is_caught_up_with(old table, cursor)
      and table.owns(cursor)
  }

  table.poll(edit cursor)
  read_to_end(edit table, edit cursor, turns)
}

// Takes the turns, and then reads whatever is left while the table rests.
fn read_to_end(edit table: TaskTable, edit cursor: Cursor, turns: [Turn]) -> List<Record> {
  proved require table.owns(cursor)

  claim terminates
  claim succeeds or fails :start_over
  claim if (old table).lag(old cursor) + call_count(turns) <= (old table).history_size() {
    succeeds
  }

  claim table.owns(cursor)
    and cursor.tasks() == (old cursor).tasks()
    and cursor.totals == (old cursor).totals
  claim if succeeds { cursor.is_done() and result == (old cursor).owed() }

  var records = List<Record>()
  spec lag = table.lag(cursor)
  for done, turn in turns {
    invariant table.lag(cursor) <= lag + call_count(turns[..done])
    invariant table.owns(cursor) and records + cursor.owed() == (old cursor).owed()

    for made, call in turn.calls {
      invariant table.owns(cursor) and table.lag(cursor) <= lag + call_count(turns[..done]) + made

      make_call(edit table, call)
    }

    records.append(read_once(table, edit cursor, turn.room, turn.max_steps))
  }

  while not cursor.is_done() {
    invariant table.owns(cursor) and records + cursor.owed() == (old cursor).owed()
    invariant table.lag(cursor) <= lag + call_count(turns)
    decreases table.steps_left(cursor)

    records.append(read_once(table, edit cursor, record_size, 1))
  }

  records
}

fn read_once(
  table: TaskTable,
  edit cursor: Cursor,
  room: Room,
  max_steps: MaxSteps,
) -> List<Record> {
  proved require table.owns(cursor)

  claim succeeds or fails :start_over
  claim fails == (table.lag(old cursor) > table.history_size())
  claim table.lag(cursor) <= table.lag(old cursor)
  claim table.owns(cursor)
    and cursor.tasks() == (old cursor).tasks()
    and cursor.totals == (old cursor).totals
  claim if succeeds { result + cursor.owed() == (old cursor).owed() }
  claim if succeeds {
    (old cursor).is_done() or table.steps_left(cursor) < table.steps_left(old cursor)
  }

  var buffer = List.filled(room, u8(0))
  size = table.read(edit cursor, edit buffer, max_steps)
  unpack_all(buffer[..size])
}

fn make_call(edit table: TaskTable, call: Call) {
  claim every cursor: Cursor {
    if (old table).owns(cursor) {
      table.owns(cursor) and table.lag(cursor) <= (old table).lag(cursor) + 1
    }
  }

  claim table.history_size() == (old table).history_size()

  {
    match call {
      :spawn(parent, memory_bytes) => _ = table.spawn(parent, memory_bytes)
      :charge(task, cpu_ns) => table.charge(task, cpu_ns)
      :set_state(task, state) => table.set_state(task, state)
      :set_memory(task, bytes) => table.set_memory(task, bytes)
      :set_parent(task, parent) => table.set_parent(task, parent)
      :exit(task, code) => table.exit(task, code)
      :open => _ = table.open()
      :poll(other) => {
        var cursor = copy other
        table.poll(edit cursor)
      }
    }
  } catch _ {}
}
