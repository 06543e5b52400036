// The words in which the claims about the table and its cursors are written.

part of taskwatch

// The latest status of every task that ever lived, in the order of their ids.
pub spec fn TaskTable.tasks(self) -> [Status] { @task_rows.all() }

// Each group's figures, in the order of their numbers.
pub spec fn TaskTable.all_figures(self) -> [Figures] { @groups.rows.all() }

// The cursor came from this table, or from an earlier state of it.
pub spec fn TaskTable.owns<R: Row>(self, cursor: CursorOn<R>) -> Bool {
  R.rows_in(self).owns(cursor)
}

spec fn Rows.owns(self, cursor: CursorOn<R>) -> Bool {
  is_in_step(cursor, @history.ledger, @history.newest_view)
}

// Every row that had ever lived at the moment that the cursor presents, as it was then.
pub spec fn CursorOn.rows(self) -> [R] { @now.rows }

// Another name for `rows`, which callers' claims may use. The package's own don't.
pub spec fn CursorOn.tasks(self) -> [R] { @rows() }

// The records that the cursor has yet to give, in order. Only the cursor decides them, so nothing
// that the kernel or another reader does can change them.
pub spec fn CursorOn.owed(self) -> [R.Record] {
  claim if @is_done() and @view == @now.changes.size { result == [] }

  match @pass {
    :snapshot(listing) => records_from(snapshot_plan(@now, listing.slot_count), listing.slot)
    :poll(polling) => records_from(poll_plan(polling.before, @now), polling.at)
  }
}

// How many entries have been saved, counting from the oldest one that the cursor may still need.
pub spec fn TaskTable.lag<R: Row>(self, cursor: CursorOn<R>) -> Int { R.rows_in(self).lag(cursor) }

spec fn Rows.lag(self, cursor: CursorOn<R>) -> Int {
  @history.end - if cursor.pass is :poll(polling) { polling.at } else { cursor.view }
}

pub spec fn TaskTable.history_size(self) -> Int { @task_rows.history.ring.size }

pub spec fn TaskTable.group_history_size(self) -> Int { @groups.rows.history.ring.size }

// An entry that the cursor may still need is gone. It is, or once was, further behind than the size
// that its history had at that moment.
pub spec fn TaskTable.has_lost<R: Row>(self, cursor: CursorOn<R>) -> Bool {
  R.rows_in(self).has_lost(cursor)
}

spec fn Rows.has_lost(self, cursor: CursorOn<R>) -> Bool {
  @lag(cursor) > min(@history.ring.size, @history.end - @history.kept_from)
}

// The bytes are the first of the records that `earlier` owed, and this cursor owes the rest.
pub spec fn CursorOn.has_given(self, earlier: CursorOn<R>, bytes: [u8]) -> Bool {
  owed = earlier.owed()
  count = bytes.size / record_size
  count <= owed.size and are_packed(owed[..count], bytes) and @owed() == owed[count..]
}

// How many more steps the cursor needs if the table stays as it is. That's one for each slot or
// entry that it has yet to visit, and one for each link that it has yet to follow.
pub spec fn TaskTable.steps_left<R: Row>(self, cursor: CursorOn<R>) -> Int {
  R.rows_in(self).steps_left(cursor)
}

spec fn Rows.steps_left(self, cursor: CursorOn<R>) -> Int {
  claim result >= 0 and (result == 0) == cursor.is_done()

  if cursor.is_done() { return 0 }
  match cursor.pass {
    :snapshot(listing) =>
      listing.slot_count - listing.slot + links_back(listing, cursor.view, @history.ledger)
    :poll(polling) => cursor.view - polling.at + links_forward(polling, cursor.now)
  }
}

// The records list each of these rows that has a listing exactly once, and nothing else. A task has
// one if it's alive, and a group if its figures aren't all zero.
pub spec fn is_snapshot<R: Row>(records: [R.Record], rows: [R]) -> Bool {
  are_just(records, rows.map(row => row.listing()))
}

spec fn task_listing(task: Status) -> Record? {
  if task.state is :exited(_) { return none }
  Record { event: :listed, status: task, cpu_delta_ns: task.cpu_ns }
}

spec fn group_listing(figures: Figures) -> GroupRecord? {
  if is_all_zero(figures) { return none }
  GroupRecord { figures, cpu_delta_ns: figures.cpu_ns }
}

spec fn is_all_zero(figures: Figures) -> Bool {
  figures.alive == 0 and figures.exits == 0 and figures.memory_bytes == 0 and figures.cpu_ns == 0
}

// The records tell of each row that differs between these two moments exactly once, and nothing
// else.
pub spec fn is_poll<R: Row>(records: [R.Record], before: [R], after: [R]) -> Bool {
  are_just(records, differences(before, after))
}

pub spec fn are_by_number(records: [GroupRecord]) -> Bool {
  every j, later in records {
    every i in 0..j { records[i].figures.group < later.figures.group }
  }
}

// The births are told of oldest first, so a parent's comes before its child's.
pub spec fn are_births_in_order<P: Report>(records: [P]) -> Bool {
  every j, later in records {
    every i in 0..j {
      if records[i].tells_of_birth() and later.tells_of_birth() {
        records[i].row_number() < later.row_number()
      }
    }
  }
}

spec fn differences<R: Row>(before: [R], after: [R]) -> [R.Record?] {
  range_list(0, after.size).map(i => after[i].difference(before.get(i)))
}

// `before` is none if the task hadn't been born yet.
spec fn task_difference(before: Status?, after: Status) -> Record? {
  if before == after { return none }
  event: Event = match (before, after.state) {
    (none, :exited(_)) => :born_and_exited
    (none, _) => :born
    (some(_), :exited(_)) => :exited
    (some(_), _) => :changed
  }

  Record { event, status: after, cpu_delta_ns: u64(max(0, after.cpu_ns - (before?.cpu_ns else 0))) }
}

spec fn group_difference(before: Figures?, after: Figures) -> GroupRecord? {
  if before == after { return none }
  GroupRecord { figures: after, cpu_delta_ns: u64(max(0, after.cpu_ns - (before?.cpu_ns else 0))) }
}

// `wanted` has a record or none for each row, in the order of their numbers. Each of those records
// is given once, and no other is.
spec fn are_just<P: Report>(records: [P], wanted: [P?]) -> Bool {
  opaque
  records.all_distinct(record => record.row_number())
    and every record in records {
      1 <= record.row_number() <= wanted.size and wanted[record.row_number() - 1] == record
    }
    and every i, item in wanted {
      if item is some(record) { record.row_number() == i + 1 and records.has(record) }
    }
}

// The processor time that these records tell a monitor to add to its total.
pub spec fn reported_ns<P: Report>(records: [P]) -> Int {
  records.sum(record => record.reported_ns())
}

// The part of that time that's for this group.
pub spec fn billed_ns(records: [GroupRecord], group: Int) -> Int {
  records.sum(record => if record.figures.group == group { record.cpu_delta_ns } else { 0 })
}

// The processor time of all these rows, whether or not they have exited.
pub spec fn charged_ns<R: Row>(rows: [R]) -> Int { rows.sum(row => row.charged_ns()) }
