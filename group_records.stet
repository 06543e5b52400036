// What a monitor is told about a group, and how that's packed into bytes.

part of taskwatch

// `cpu_delta_ns` is the part of the group's processor time that its cursor hadn't reported yet.
pub data GroupRecord { figures: Figures, cpu_delta_ns: u64 }

pub GroupRecord is Report {
  fn pack(self, edit out: [u8]) { GroupRecord.pack(self, edit out) }

  spec fn row_number(self) -> Int { @figures.group + 1 }
  spec fn reported_ns(self) -> Int { @cpu_delta_ns }
  spec fn tells_of_birth(self) -> Bool { false }
  spec fn is_packed_in(self, bytes: [u8]) -> Bool { is_packed_group(self, bytes) }
}

// Where each field starts in a packed group record. Numbers are little-endian.
const figures_alive_at = 0
const figures_exits_at = 8
const figures_memory_at = 16
const figures_cpu_at = 24
const figures_cpu_delta_at = 32
const marked_group_at = 40

// Six bytes of 255, which come before the group's number and are read and written with it as one
// word. They cover a task record's state and event, so one kind can't pass for the other.
const group_mark: u64 = (1 << 48) - 1

// The bytes weren't written by `GroupRecord.pack`.
pub data BadGroupRecord {}

BadGroupRecord is Shown {
  fn text(self) -> Text { "the bytes aren't a packed group record" }
}

// Writes every byte of `out`, so nothing that was in the buffer before can leak to a monitor.
pub fn GroupRecord.pack(self, edit out: [u8]) {
  require out.size == record_size
  claim is_packed_group(self, out)

  out.store_le64(figures_alive_at, @figures.alive)
  out.store_le64(figures_exits_at, @figures.exits)
  out.store_le64(figures_memory_at, @figures.memory_bytes)
  out.store_le64(figures_cpu_at, @figures.cpu_ns)
  out.store_le64(figures_cpu_delta_at, @cpu_delta_ns)
  out.store_le64(marked_group_at, (u64(@figures.group) << 48) | group_mark)
}

// Reads one record, which has to be all of `bytes`.
pub fn GroupRecord.unpack(bytes: [u8]) -> GroupRecord fails BadGroupRecord {
  claim never panics
  claim every record: GroupRecord {
    if is_packed_group(record, bytes) { succeeds and result == record }
  }

  // It refuses any bytes that `pack` couldn't have written.
  claim if succeeds { is_packed_group(result, bytes) }

  if bytes.size != record_size { fail BadGroupRecord {} }
  marked_group = bytes.load_le64(marked_group_at)
  if (marked_group & group_mark) != group_mark { fail BadGroupRecord {} }
  GroupRecord {
    figures: Figures {
      group: u16(marked_group >> 48),
      alive: bytes.load_le64(figures_alive_at),
      exits: bytes.load_le64(figures_exits_at),
      memory_bytes: bytes.load_le64(figures_memory_at),
      cpu_ns: bytes.load_le64(figures_cpu_at),
    },
    cpu_delta_ns: bytes.load_le64(figures_cpu_delta_at),
  }
}

// This is the README's layout.
spec fn is_packed_group(record: GroupRecord, bytes: [u8]) -> Bool {
  opaque
  figures = record.figures
  bytes.size == 48
    and little_endian(bytes[0..8]) == figures.alive
    and little_endian(bytes[8..16]) == figures.exits
    and little_endian(bytes[16..24]) == figures.memory_bytes
    and little_endian(bytes[24..32]) == figures.cpu_ns
    and little_endian(bytes[32..40]) == record.cpu_delta_ns
    and every at in 40..46 { bytes[at] == 255 }
    and little_endian(bytes[46..48]) == figures.group
}

// Reads group records that lie end to end. It fails if the last one is cut off.
pub fn unpack_all_groups(bytes: [u8]) -> List<GroupRecord> fails BadGroupRecord {
  claim every records: List<GroupRecord> {
    if are_packed(records, bytes) { succeeds and result == records }
  }

  // It refuses any bytes that `pack` couldn't have written.
  claim if succeeds { are_packed(result, bytes) }

  unpack_run(bytes, GroupRecord.unpack)
}
