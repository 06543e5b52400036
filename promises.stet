// The words in which the claims about cursors are written.

part of taskwatch

// The cursor came from this table, or from an earlier state of it.
pub spec fn TaskTable.owns(self, cursor: Cursor) -> Bool {
  is_in_step(cursor, @history.ledger, @history.newest_view)
}

// Every task that had ever lived at the moment that the cursor presents, as it was then.
pub spec fn Cursor.tasks(self) -> [Status] { @now.tasks }

// The records that the cursor has yet to give, in order. Only the cursor decides them, so nothing
// that the kernel or another reader does can change them.
pub spec fn Cursor.owed(self) -> [Record] {
  claim if @is_done() and @view == @now.changes.size { result == [] }

  match @pass {
    :snapshot(listing) => records_from(snapshot_plan(@now, listing.slot_count), listing.slot)
    :poll(changes) => records_from(poll_plan(changes.before, @now), changes.at)
  }
}

// How many entries have been saved, counting from the oldest one that the cursor may still need.
pub spec fn TaskTable.lag(self, cursor: Cursor) -> Int {
  @history.end - if cursor.pass is :poll(changes) { changes.at } else { cursor.view }
}

pub spec fn TaskTable.history_size(self) -> Int { @history.ring.size }

spec fn TaskTable.has_lost(self, cursor: Cursor) -> Bool { @lag(cursor) > @history_size() }

// The bytes are the first of the records that `earlier` owed, and this cursor owes the rest.
pub spec fn Cursor.has_given(self, earlier: Cursor, bytes: [u8]) -> Bool {
  owed = earlier.owed()
  count = bytes.size / record_size
  count <= owed.size and are_packed(owed[..count], bytes) and @owed() == owed[count..]
}

// How many more steps the cursor needs if the table stays as it is. That's one for each slot or
// entry that it has yet to visit, and one for each link that it has yet to follow.
pub spec fn TaskTable.steps_left(self, cursor: Cursor) -> Int {
  claim result >= 0 and (result == 0) == cursor.is_done()

  if cursor.is_done() { return 0 }
  match cursor.pass {
    :snapshot(listing) =>
      listing.slot_count - listing.slot + links_back(listing, cursor.view, @history.ledger)
    :poll(changes) => cursor.view - changes.at + links_forward(changes, cursor.now)
  }
}

// The records list each of these tasks that's alive exactly once, and nothing else.
pub spec fn is_snapshot(records: [Record], tasks: [Status]) -> Bool {
  are_just(records, tasks.map(listing_of))
}

spec fn listing_of(task: Status) -> Record? {
  if task.state is :exited(_) { return none }
  Record { event: :listed, status: task, cpu_delta_ns: task.cpu_ns }
}

// The records tell of each task that differs between these two moments exactly once, and nothing
// else.
pub spec fn is_poll(records: [Record], before: [Status], after: [Status]) -> Bool {
  are_just(records, differences(before, after))
}

// The births are told of oldest first, so a parent's comes before its child's.
pub spec fn are_births_in_order(records: [Record]) -> Bool {
  every j, later in records {
    every i in 0..j {
      if tells_of_birth(records[i]) and tells_of_birth(later) {
        records[i].status.id < later.status.id
      }
    }
  }
}

spec fn tells_of_birth(record: Record) -> Bool { record.event is :born | :born_and_exited }

spec fn differences(before: [Status], after: [Status]) -> [Record?] {
  range_list(0, after.size).map(i => difference(before.get(i), after[i]))
}

// `before` is none if the task hadn't been born yet.
spec fn difference(before: Status?, after: Status) -> Record? {
  if before == after { return none }
  event: Event = match (before, after.state) {
    (none, :exited(_)) => :born_and_exited
    (none, _) => :born
    (some(_), :exited(_)) => :exited
    (some(_), _) => :changed
  }

  Record { event, status: after, cpu_delta_ns: u64(max(0, after.cpu_ns - (before?.cpu_ns else 0))) }
}

// `wanted` has a record or none for each task, in the order of their ids. Each of those records is
// given once, and no other is.
spec fn are_just(records: [Record], wanted: [Record?]) -> Bool {
  opaque
  records.all_distinct(record => record.status.id)
    and every record in records {
      1 <= record.status.id <= wanted.size and wanted[record.status.id - 1] == record
    }
    and every i, item in wanted {
      if item is some(record) { record.status.id == i + 1 and records.has(record) }
    }
}

// The processor time that these records tell a monitor to add to its total.
pub spec fn reported_ns(records: [Record]) -> Int { records.sum(record => record.cpu_delta_ns) }

// The processor time of all these tasks, whether or not they have exited.
pub spec fn charged_ns(tasks: [Status]) -> Int { tasks.sum(task => task.cpu_ns) }
