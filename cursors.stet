// How a monitor reads the table, a piece at a time.

part of taskwatch

// A step looks at one version of one slot, and gives at most one record.
pub type MaxSteps = Int where it >= 1

pub const default_max_steps: MaxSteps = 1024

pub type ReadError = start_over | buffer_too_small

ReadError is Shown {
  fn text(self) -> Text {
    match self {
      :start_over => "the cursor fell more than history_size behind, so open a new one"
      :buffer_too_small => "the buffer has no room for a record of {record_size} bytes"
    }
  }
}

// A reader's place. The table keeps nothing for it, so it needn't be closed, and a copy reads the
// same records again. Use it only with the table that it came from.
pub type Cursor {
  // The table's totals at the moment that the cursor presents.
  pub readonly totals: Totals,
  view: Position,
  listing: Listing,
}

// A snapshot visits the slots in order. `walk` is how far back it has followed this one's versions.
type Listing { slot: Size = 0, slot_count: Size, walk: Position? = none }

// Whether there's nothing left to read.
pub fn Cursor.is_done(self) -> Bool { @listing.slot >= @listing.slot_count }

// Starts a snapshot of the table as it stands now. Nothing is copied.
pub fn TaskTable.open(edit self) -> Cursor {
  Cursor {
    totals: @totals,
    view: @history.take_view(),
    listing: Listing { slot_count: @slots_used },
  }
}

// Packs the cursor's next records into the start of `buffer`, and returns their size in bytes. It
// stops after `max_steps` steps, so a size of 0 doesn't mean the end. Only `is_done` does.
pub fn TaskTable.read(
  self,
  edit cursor: Cursor,
  edit buffer: [u8],
  max_steps: MaxSteps = default_max_steps,
) -> Size fails ReadError {
  if buffer.size < record_size { fail :buffer_too_small }
  if not @history.reaches(cursor.view) { fail :start_over }

  var size = 0
  for _ in 0..max_steps {
    if cursor.is_done() or buffer.size - size < record_size { break }
    record = @list_step(edit cursor.listing, cursor.view) else continue
    record.pack(edit buffer[size..size + record_size])
    size += record_size
  }

  size
}

// Goes back one version in the listing's slot, or reports the slot if this is the view's version.
fn TaskTable.list_step(self, edit listing: Listing, view: Position) -> Record? {
  require listing.slot < listing.slot_count

  version = if listing.walk is some(at) { @history.at(at).version } else { @current(listing.slot) }
  if version.previous >= view {
    listing.walk = version.previous
    return none
  }

  listing.walk = none
  listing.slot += 1
  if not version.status.is_alive() { return none }
  Record { event: :listed, status: version.status, cpu_delta_ns: version.status.cpu_ns }
}

fn TaskTable.current(self, slot: Int) -> Version {
  @slots.get(slot) else panic("a cursor is only used with the table that it came from")
}
