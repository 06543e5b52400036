// What a task's record and a group's have in common.

part of taskwatch

// The size in bytes of a packed record of either kind.
pub const record_size = 48

// What a monitor is told about a row.
internal trait Report: Plain + Equal {
  pack(self, edit out: [u8])
    require out.size == record_size

  spec row_number(self) -> Int
  spec reported_ns(self) -> Int
  spec tells_of_birth(self) -> Bool
  spec is_packed_in(self, bytes: [u8]) -> Bool
}

// The bytes are these records, end to end.
pub spec fn are_packed<P: Report>(records: [P], bytes: [u8]) -> Bool {
  bytes.size == records.size * record_size and every i, record in records {
    record.is_packed_in(bytes[i * record_size..(i + 1) * record_size])
  }
}

// Reads records of one kind that lie end to end. `unpack` refuses the last if it's cut off.
fn unpack_run<P: Report, E>(bytes: [u8], unpack: pure fn([u8]) -> P fails E) -> List<P> fails E {
  claim every records: List<P> {
    if are_packed(records, bytes) { succeeds and result == records }
  }

  claim if succeeds {
    bytes.size == result.size * record_size and every i, record in result {
      unpack(bytes[i * record_size..(i + 1) * record_size]) returns one and one == record
    }
  }

  spec chunks = bytes.chunks(record_size).remaining()
  prove every records: List<P> {
    if are_packed(records, bytes) {
      chunks.size == records.size and every i, chunk in chunks { records[i].is_packed_in(chunk) }
    }
  }

  unpacked = bytes.chunks(record_size).map(chunk => unpack(chunk))
  prove unpacked.size == chunks.size
  prove every i, chunk in chunks { unpack(chunk) returns record and record == unpacked[i] }

  unpacked
}
