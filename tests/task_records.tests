import codec
import taskwatch { BadRecord, Event, Record, State, Status, record_size, unpack_all }
import ./helpers { packed }

const sample = Record {
  event: :born_and_exited,
  status: Status { id: 0x0102, parent: 3, state: :exited(-9), cpu_ns: 5, memory_bytes: 1 << 56 },
  cpu_delta_ns: 4,
}

test "each field is where the README says" {
  expect packed(sample).chunks(8).map(word => codec.hex(word)) == [
    "0201000000000000",
    "0300000000000000",
    "0500000000000000",
    "0400000000000000",
    "0000000000000001",
    "f7ffffff06050000",
  ]
}

test "states and events have the README's codes" {
  states: List<State> = [:runnable, :running, :sleeping, :blocked, :stopped, :exited(0)]
  for index, state in states {
    bytes = packed(Record { ..sample, status: Status { ..sample.status, state } })
    expect bytes.load_le32(40) == 0 and Int(bytes[44]) == index + 1
  }

  events: List<Event> = [:listed, :born, :changed, :exited, :born_and_exited]
  for index, event in events {
    expect Int(packed(Record { ..sample, event })[45]) == index + 1
  }
}

test "records that lie end to end read back in order" (records: List<Record>) {
  expect unpack_all(records.flat_map(record => packed(record))) == records
}

test "a record that's cut off is refused" {
  bytes = packed(sample) + packed(sample)
  expect unpack_all(bytes[..record_size + each(1..record_size)]) fails BadRecord {}
}

test "two records aren't taken for one" {
  expect Record.unpack(packed(sample) + packed(sample)) fails BadRecord {}
}

test "an unknown state or event is refused" {
  var bytes = packed(sample)
  (at, code) = each((44, 0), (44, 7), (45, 0), (45, 6))
  bytes[at] = u8(code)
  expect Record.unpack(bytes) fails BadRecord {}
  expect unpack_all(packed(sample) + bytes + packed(sample)) fails BadRecord {}
}
