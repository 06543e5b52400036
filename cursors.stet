// How a monitor reads the table, a piece at a time.

part of taskwatch

// A step visits one slot or follows one link in the history, and gives at most one record.
pub type MaxSteps = Int where it >= 1

pub const default_max_steps: MaxSteps = 1024

// Links lead anywhere, so in a large table each would be a cache miss unless it was fetched early.
const prefetch_distance = 16

pub type ReadError = start_over | buffer_too_small | unfinished

ReadError is Shown {
  fn text(self) -> Text {
    match self {
      :start_over => "the cursor fell more than history_size behind, so open a new one"
      :buffer_too_small => "the buffer has no room for a record of {record_size} bytes"
      :unfinished => "the cursor has to be read to its end before it's polled"
    }
  }
}

pub type Cursor = CursorOn<Status>
pub type GroupCursor = CursorOn<Figures>

// A reader's place. The table keeps nothing for it, so it needn't be closed, and a copy reads the
// same records again. Use it only with the table that it came from.
pub type CursorOn<R: Row> {
  // The table's totals at the moment that the cursor presents.
  pub readonly totals: Totals,
  view: Position,
  pass: Pass<R>,
  // The table's ledger at that moment.
  now: ProofOnly<Ledger<R>>,
}

type Pass<R: Row> = snapshot(Listing) | poll(Polling<R>)

// A snapshot's place. It visits the slots in order, and `walk` is how far back it has followed this
// one's versions.
type Listing { slot: Size = 0, slot_count: Size, walk: Position? = none }

// A poll's place. It visits the entries that were saved between the last view, `since`, and the new
// one. `walk` is how far forward it has followed the versions of the row whose first entry is `at`.
type Polling<R: Row> {
  since: Position,
  at: Position,
  walk: Position? = none,
  before: ProofOnly<Ledger<R>>,
}

// Whether the snapshot, or the latest poll, has been read to its end.
pub fn CursorOn.is_done(self) -> Bool {
  match @pass {
    :snapshot(listing) => listing.slot >= listing.slot_count
    :poll(polling) => polling.at >= @view
  }
}

// The cursor will never need an entry from before this position.
fn CursorOn.oldest_needed(self) -> Position {
  match @pass {
    :snapshot(_) => @view
    :poll(polling) => polling.at
  }
}

// Starts a snapshot of the tasks as they stand now. Nothing is copied.
pub fn TaskTable.open(edit self) -> Cursor {
  claim terminates
  claim never allocates
  claim never panics
  claim result.totals == @totals and @lag(result) == 0 and not @has_lost(result)
  claim @owns(result) and result.rows() == @tasks()
  claim is_snapshot(result.owed(), @tasks())
  claim @steps_left(result) <= @task_rows.slots.size
  claim @totals.exited_cpu_ns + reported_ns(result.owed()) == @totals.cpu_ns
  claim Status.spares_others(old self, self)

  @task_rows.open(@totals)
}

// Starts a snapshot of the groups as they stand now. It lists each one whose figures aren't all
// zero, in order of number.
pub fn TaskTable.open_groups(edit self) -> GroupCursor {
  claim terminates
  claim never allocates
  claim never panics
  claim result.totals == @totals and @lag(result) == 0 and not @has_lost(result)
  claim @owns(result) and result.rows() == @all_figures()
  claim is_snapshot(result.owed(), @all_figures()) and are_by_number(result.owed())
  claim @steps_left(result) <= @all_figures().size
  claim reported_ns(result.owed()) == @totals.cpu_ns
  claim Figures.spares_others(old self, self)

  @groups.rows.open(@totals)
}

fn Rows.open(edit self, totals: Totals) -> CursorOn<R> {
  claim are_in_order(result.owed(), @history.ledger.homes)

  proof snapshot_plan_is_right(@history.ledger, @slots_used)
  pass: Pass<R> = :snapshot(Listing { slot_count: @slots_used })
  CursorOn { totals, view: @history.take_view(), pass, now: @history.ledger }
}

// Moves a cursor that's done on to the table as it stands now. Reading it then gives one record for
// each row that differs from its last view, in the order of their first changes.
pub fn TaskTable.poll<R: Row>(edit self, edit cursor: CursorOn<R>) fails ReadError {
  claim terminates
  claim never allocates
  claim never panics
  claim (fails :start_over) == (old self).has_lost(old cursor)
  claim succeeds == ((old cursor).is_done() and not (old self).has_lost(old cursor))
  claim never fails :buffer_too_small
  claim if succeeds {
    cursor.totals == @totals and cursor.rows() == R.rows_in(self).all()
  }

  claim if succeeds {
    @lag(cursor) == R.rows_in(self).history.end - (old cursor).view
  }

  claim if succeeds and (old self).owns(old cursor) {
    @owns(cursor)
      and not @has_lost(cursor)
      and is_poll(cursor.owed(), (old cursor).rows(), cursor.rows())
      and are_in_order(cursor.owed(), first_changes((old cursor).now, cursor.now))
      and are_births_in_order(cursor.owed())
      and (old cursor).totals.cpu_ns + reported_ns(cursor.owed()) == @totals.cpu_ns
      and @steps_left(cursor) <= 2 * R.rows_in(self).history.ring.size
  }

  // It uses up none of the other kind of reader's history.
  claim R.spares_others(old self, self)

  // A refused poll loses nothing for this reader, and uses up no history for the others.
  claim if fails { identical(cursor, old cursor) and identical(self, old self) }

  if not R.rows_in(self).history.reaches(cursor.oldest_needed()) { fail :start_over }
  if not cursor.is_done() { fail :unfinished }
  now = R.rows_in(self).history.ledger
  proof if @owns(cursor) { poll_plan_is_right(cursor.now, now) }
  pass: Pass<R> = :poll(Polling { since: cursor.view, at: cursor.view, before: cursor.now })
  cursor = CursorOn { totals: @totals, view: R.take_view(edit self), pass, now }
}

// Packs the cursor's next records into the start of `buffer`, and returns their size in bytes. It
// stops after `max_steps` steps, so a size of 0 doesn't mean the end. Only `is_done` does.
pub fn TaskTable.read<R: Row>(
  self,
  edit cursor: CursorOn<R>,
  edit buffer: [u8],
  max_steps: MaxSteps = default_max_steps,
) -> Size fails ReadError {
  spec is_owned = @owns(old cursor)
  spec steps_before = @steps_left(old cursor)

  claim terminates
  claim never allocates
  claim never panics except [not_this_tables_cursor]
  claim if is_owned { not_this_tables_cursor never called }
  claim (fails :buffer_too_small) == (buffer.size < record_size)
  claim (fails :start_over) == (buffer.size >= record_size and @has_lost(old cursor))
  claim never fails :unfinished
  claim if fails { identical(cursor, old cursor) and buffer == old buffer }
  claim cursor.totals == (old cursor).totals and cursor.rows() == (old cursor).rows()
  claim @lag(cursor) <= @lag(old cursor)
  claim @has_lost(cursor) == @has_lost(old cursor)

  // It gives the next of the records that are owed, and leaves the rest of the buffer alone.
  claim if succeeds { result % record_size == 0 and result <= buffer.size }
  claim if succeeds { buffer[result..] == (old buffer)[result..] }
  claim if succeeds and is_owned {
    @owns(cursor) and cursor.has_given(old cursor, buffer[..result])
  }

  // It takes at most `max_steps` steps, and only stops when it has to.
  claim Rows.step.calls.size <= max_steps
  claim if succeeds {
    cursor.is_done() or buffer.size - result < record_size or Rows.step.calls.size == max_steps
  }

  // Each step takes the cursor exactly one step nearer its end, even if it gives no record.
  claim if is_owned { @steps_left(cursor) == steps_before - Rows.step.calls.size }

  claim if succeeds and is_owned { cursor.is_done() or @steps_left(cursor) < steps_before }

  rows = R.rows_in(self)
  if buffer.size < record_size { fail :buffer_too_small }
  if not rows.history.reaches(cursor.oldest_needed()) { fail :start_over }

  var size = 0
  for steps in 0..max_steps {
    invariant size % record_size == 0 and 0 <= size <= min(buffer.size, steps * record_size)
    invariant if is_owned { @steps_left(cursor) == steps_before - steps }
    invariant if is_owned {
      @owns(cursor) and cursor.has_given(old cursor, buffer[..size])
    }

    if cursor.is_done() or buffer.size - size < record_size { break }
    record = rows.step(edit cursor) else continue
    record.pack(edit buffer[size..size + record_size])
    size += record_size
  }

  size
}

fn Rows.step(self, edit cursor: CursorOn<R>) -> R.Record? {
  require not cursor.is_done()
  proved require not @has_lost(cursor)

  claim @lag(cursor) <= @lag(old cursor)
  claim if @owns(old cursor) { @steps_left(cursor) == @steps_left(old cursor) - 1 }
  claim identical(cursor, CursorOn { ..old cursor, pass: cursor.pass })
  claim if @owns(old cursor) {
    @owns(cursor)
      and (old cursor).owed()
        == if result is some(record) { [record] + cursor.owed() } else { cursor.owed() }
  }

  match edit cursor.pass {
    :snapshot(listing) => @list_step(edit listing, cursor.view, cursor.now)
    :poll(polling) => @poll_step(edit polling, cursor.view, cursor.now)
  }
}

// Goes back one version in the listing's slot, or reports the slot if this is the view's version.
fn Rows.list_step(
  self,
  edit listing: Listing,
  view: Position,
  now: ProofOnly<Ledger<R>>,
) -> R.Record? {
  spec was = old listing
  spec is_owned = @has_view(view, now) and is_listing_in_step(was, view, @history.ledger)

  require listing.slot < listing.slot_count
  proved require @history.reaches(view)

  claim listing.slot_count == was.slot_count
  claim if is_owned { is_list_step(was, listing, result, now, @history.ledger) }

  // With the table's own cursor, it doesn't panic.
  claim if is_owned { not_this_tables_cursor never called }

  proof if is_owned {
    walk_back_finds_view(listing, now, @history.ledger)
    if listing.walk is some(at) { ring_has_change(@history, at) }
  }

  if @slots.get(listing.slot + prefetch_distance) is some(ahead) and ahead.previous >= view {
    @history.prefetch(ahead.previous)
  }

  version = if listing.walk is some(at) { @history.at(at).version } else { @current(listing.slot) }
  if version.previous >= view {
    listing.walk = version.previous
    return none
  }

  listing.walk = none
  listing.slot += 1
  version.status.snapshot_record()
}

// Goes forward one version of a row, or reports the row if that reaches the view's version.
fn Rows.poll_step(
  self,
  edit polling: Polling<R>,
  view: Position,
  now: ProofOnly<Ledger<R>>,
) -> R.Record? {
  spec was = old polling
  spec is_owned = @has_view(view, now) and is_poll_in_step(was, now)

  require polling.at < view
  proved require @history.reaches(polling.at)

  claim polling.since == was.since
    and identical(polling.before, was.before)
    and polling.at >= was.at
  claim if is_owned { is_poll_step(was, polling, result, now) }

  // With the table's own cursor, it doesn't panic.
  claim if is_owned { not_this_tables_cursor never called }

  proof if is_owned {
    at = polling.walk else polling.at
    ring_has_change(@history, polling.at)
    ring_has_change(@history, at)
    next_at = @history.at(at).next
    if next_at != not_saved { ring_has_change(@history, next_at) }
    prove @history.ledger.changes[polling.at] == now.changes[polling.at]
    prove @history.ledger.changes[at] == now.changes[at]
    first_entry_has_last_view(polling.before, now, polling.at)
    walk_forward_finds_view(now, @history.ledger, at, next_at)
  }

  if polling.at < view - prefetch_distance {
    ahead = @history.at(polling.at + prefetch_distance)
    if ahead.next == not_saved {
      @slots.prefetch(ahead.slot)
    } else {
      @history.prefetch(ahead.next)
    }
  }

  first = @history.at(polling.at)
  before = first.version.status

  // A row that already has an entry in this poll was reported from that one. An entry that holds
  // a dead row is the birth of the slot's next row, so it's always that row's first.
  if before.is_alive() and first.version.previous >= polling.since {
    polling.at += 1
    return none
  }

  next = @history.at(polling.walk else polling.at).next
  after = if next == not_saved {
    @current(first.slot).status
  } else {
    @history.at(next).version.status
  }

  if next != not_saved and next < view and after.is_alive() {
    polling.walk = next
    return none
  }

  polling.walk = none
  polling.at += 1
  after.poll_record(before)
}

fn Rows.current(self, slot: Int) -> Version<R> { @slots.get(slot) else not_this_tables_cursor() }

// With the table's own cursor, every slot is in range and no row's time falls.
fn not_this_tables_cursor() -> never {
  panic("a cursor is only used with the table that it came from")
}
