import codec
import taskwatch { BadGroupRecord, Figures, GroupRecord, record_size, unpack_all_groups }
import ./helpers { packed }

const sample = GroupRecord {
  figures: Figures { group: 0xff01, alive: 2, exits: 3, memory_bytes: 1 << 56, cpu_ns: 5 },
  cpu_delta_ns: 4,
}

test "each of a group's fields is where the README says" {
  expect packed(sample).chunks(8).map(word => codec.hex(word)) == [
    "0200000000000000",
    "0300000000000000",
    "0000000000000001",
    "0500000000000000",
    "0400000000000000",
    "ffffffffffff01ff",
  ]
}

test "group records that lie end to end read back in order" (records: List<GroupRecord>) {
  expect unpack_all_groups(records.flat_map(record => packed(record))) == records
}

test "a group record that's cut off is refused, and two aren't taken for one" {
  bytes = packed(sample) + packed(sample)
  expect unpack_all_groups(bytes[..record_size + each(1..record_size)]) fails BadGroupRecord {}
  expect GroupRecord.unpack(bytes) fails BadGroupRecord {}
}

const most = u64.max_value()

const largest = GroupRecord {
  figures: Figures { group: 65_535, alive: most, exits: most, memory_bytes: most, cpu_ns: most },
  cpu_delta_ns: most,
}

test "the largest group record is all 255, and reads back exactly" {
  expect packed(largest) == List.filled(record_size, u8(255))
  expect GroupRecord.unpack(packed(largest)) == largest
}

test "a group record with any other value in bytes 40 to 45 is refused" {
  var bytes = packed(each(sample, largest))
  bytes[each(40..46)] = u8(each(0, 1, 254))
  expect GroupRecord.unpack(bytes) fails BadGroupRecord {}
  expect unpack_all_groups(packed(sample) + bytes + packed(sample)) fails BadGroupRecord {}
}
