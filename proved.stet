// Laws about several calls. This file is only here for its proofs, and users can't import it.
import ./taskwatch { Record, record_size }

// A packed record reads back as exactly what was packed, whatever was in the buffer before.
pub fn pack_then_unpack(record: Record, edit buffer: [u8]) -> Record {
  require buffer.size == record_size
  claim succeeds and result == record

  record.pack(edit buffer)
  Record.unpack(buffer)
}
