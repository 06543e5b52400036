// What a monitor is told about a task, and how that's packed into bytes.

part of taskwatch

// Why a task is being reported. A snapshot has only `listed`, and a poll has only the others.
pub type Event = listed | born | changed | exited | born_and_exited

// `cpu_delta_ns` is the part of the task's processor time that its cursor hadn't reported yet.
pub data Record { event: Event, status: Status, cpu_delta_ns: u64 }

pub Record is Report {
  fn pack(self, edit out: [u8]) { Record.pack(self, edit out) }

  spec fn row_number(self) -> Int { @status.id }
  spec fn reported_ns(self) -> Int { @cpu_delta_ns }
  spec fn tells_of_birth(self) -> Bool { @event is :born | :born_and_exited }
  spec fn is_packed_in(self, bytes: [u8]) -> Bool { is_packed(self, bytes) }
}

// Where each field starts in a packed record. Numbers are little-endian.
const id_at = 0
const parent_at = 8
const cpu_at = 16
const cpu_delta_at = 24
const memory_at = 32
const exit_code_at = 40
const state_at = 44
const event_at = 45
const group_at = 46

// The bytes weren't written by `pack`.
pub data BadRecord {}

BadRecord is Shown {
  fn text(self) -> Text { "the bytes aren't a packed task record" }
}

// Writes every byte of `out`, so nothing that was in the buffer before can leak to a monitor.
pub fn Record.pack(self, edit out: [u8]) {
  require out.size == record_size
  claim is_packed(self, out)

  exit_code: i32 = if @status.state is :exited(code) { code } else { 0 }
  out.store_le64(id_at, @status.id)
  out.store_le64(parent_at, @status.parent)
  out.store_le64(cpu_at, @status.cpu_ns)
  out.store_le64(cpu_delta_at, @cpu_delta_ns)
  out.store_le64(memory_at, @status.memory_bytes)
  out.store_le32(exit_code_at, u32.wrap(exit_code))
  out[state_at] = state_code(@status.state)
  out[event_at] = event_code(@event)
  out.store_le16(group_at, @status.group)
}

// Reads one record, which has to be all of `bytes`.
pub fn Record.unpack(bytes: [u8]) -> Record fails BadRecord {
  claim never panics
  claim every record: Record {
    if is_packed(record, bytes) { succeeds and result == record }
  }

  // It refuses bytes of any other size, and never guesses at a state or an event.
  claim if succeeds {
    bytes.size == record_size
      and bytes[state_at] == state_code(result.status.state)
      and bytes[event_at] == event_code(result.event)
  }

  if bytes.size != record_size { fail BadRecord {} }
  exit_code = i32.wrap(bytes.load_le32(exit_code_at))
  Record {
    event: event_of(bytes[event_at]) else fail BadRecord {},
    status: Status {
      id: bytes.load_le64(id_at),
      parent: bytes.load_le64(parent_at),
      state: state_of(bytes[state_at], exit_code) else fail BadRecord {},
      cpu_ns: bytes.load_le64(cpu_at),
      memory_bytes: bytes.load_le64(memory_at),
      group: bytes.load_le16(group_at),
    },
    cpu_delta_ns: bytes.load_le64(cpu_delta_at),
  }
}

// This is the README's layout.
spec fn is_packed(record: Record, bytes: [u8]) -> Bool {
  opaque
  status = record.status
  bytes.size == 48
    and little_endian(bytes[0..8]) == status.id
    and little_endian(bytes[8..16]) == status.parent
    and little_endian(bytes[16..24]) == status.cpu_ns
    and little_endian(bytes[24..32]) == record.cpu_delta_ns
    and little_endian(bytes[32..40]) == status.memory_bytes
    and little_endian(bytes[40..44])
      == if status.state is :exited(code) { u32.wrap(code) } else { 0 }
    and bytes[44] == state_code(status.state)
    and bytes[45] == event_code(record.event)
    and little_endian(bytes[46..48]) == status.group
}

// Reads records that lie end to end. It fails if the last one is cut off.
pub fn unpack_all(bytes: [u8]) -> List<Record> fails BadRecord {
  claim every records: List<Record> {
    if are_packed(records, bytes) { succeeds and result == records }
  }

  // It skips nothing that `unpack` would refuse.
  claim if succeeds {
    bytes.size == result.size * record_size and every i, record in result {
      Record.unpack(bytes[i * record_size..(i + 1) * record_size]) returns one and one == record
    }
  }

  unpack_run(bytes, Record.unpack)
}

// No code is 0, so a part of a buffer that was never filled isn't mistaken for a record. Nor is
// any 255, which marks a group's.
table state_code(state: State) -> u8 {
  :runnable  => 1
  :running   => 2
  :sleeping  => 3
  :blocked   => 4
  :stopped   => 5
  :exited(_) => 6
}

table state_of(code: u8, exit_code: i32) -> State? {
  1 | _ => :runnable
  2 | _ => :running
  3 | _ => :sleeping
  4 | _ => :blocked
  5 | _ => :stopped
  6 | _ => :exited(exit_code)
  _ | _ => none
}

table event_code(event: Event) -> u8 {
  :listed          => 1
  :born            => 2
  :changed         => 3
  :exited          => 4
  :born_and_exited => 5
}

table event_of(code: u8) -> Event? {
  1    => :listed
  2    => :born
  3    => :changed
  4    => :exited
  5    => :born_and_exited
  else => none
}
