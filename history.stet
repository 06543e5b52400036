// The old versions of the table's slots, which are saved in a ring just before they're overwritten.
//
// The ring knows nothing about who is reading it, apart from where the newest view was taken. It
// always overwrites its oldest entry, and a reader finds that out for itself. That's why no change
// ever has to wait for a reader, or visit one.

part of taskwatch

// How many old versions the ring holds. A power of two keeps a division out of every change.
pub type HistorySize = Size where it.is_power_of_two()

// What a resize may ask for. One that's too large even for a HistorySize is refused like any other
// that's past the ceiling, and doesn't panic.
pub type RequestedSize = Int where it.is_power_of_two()

// A ring of this many entries takes 1 GiB.
pub const default_history_ceiling: HistorySize = 1 << 24

// A resize would have grown a history past the table's ceiling, so it changed nothing.
pub data AboveCeiling { ceiling: HistorySize }

AboveCeiling is Shown {
  fn text(self) -> Text {
    "a history can't grow past history_ceiling, which is {@ceiling} entries"
  }
}

// Counts the versions that were saved before some moment. A position names the entry that was saved
// next, and also a view, which is the table as it stood at that moment. A view's version of a slot
// is the first that was saved at or after its position, or the current one if there's no such
// entry.
type Position = Int where it >= not_saved

// Stands for no entry, and comes before every real position.
const not_saved = -1

// `previous` is where the slot's version before this one was saved.
type Version<R: Row> { status: R, previous: Position = not_saved }

// A saved version of a task's slot or a group's. `next` is where the slot's version after this one
// was saved, if it has been. Snapshots follow a slot's versions back by `previous`, and polls
// follow a row's forward by `next`.
type Entry<R: Row> { version: Version<R>, slot: u32, next: Position = not_saved }

type History<R: Row> {
  ring: List<Entry<R>>,
  end: Position = 0,
  newest_view: Position = 0,
  // The entries before this were gone by the end of the last resize, even if there's room for them.
  kept_from: Position = 0,
  ledger: ProofOnly<Ledger<R>>,
} where ring.size.is_power_of_two()

// Code can't compare ledgers, which only proofs keep, so this lists every other field by hand. Add
// any new field here too, or `==` on tables will silently ignore it.
History<R: Row> is Equal {
  fn equals(self, other: History<R>) -> Bool {
    @ring == other.ring
      and @end == other.end
      and @newest_view == other.newest_view
      and @kept_from == other.kept_from
  }
}

fn History.new(size: HistorySize, slots: [Version<R>]) -> History<R> {
  require slots.size > 0
  proved require are_fresh(slots)

  // An entry is never read until it has been saved, so any version will do to fill the ring.
  History {
    ring: List.filled(size, Entry { version: slots[0], slot: 0 }),
    ledger: proof_only(Ledger.new(slots)),
  }
}

// Moves the newest entries that fit to a new ring. They keep their positions, so every link and
// cursor still means what it did.
fn History.resize(edit self, size: RequestedSize, ceiling: HistorySize) fails AboveCeiling {
  proved require @matches_ledger()

  claim fails == (size > old @ring.size and size > ceiling)
  claim @matches_ledger()
  claim if succeeds { @ring.size == size }
  claim identical(self, History { ..old self, ring: @ring, kept_from: @kept_from })
  claim every position: Position {
    @reaches(position) == ((old self).reaches(position) and @end - position <= @ring.size)
  }

  claim if fails or size == old @ring.size { identical(self, old self) }

  if size > max(@ring.size, ceiling) { fail AboveCeiling { ceiling } }
  if size == @ring.size { return }
  kept_from = max(@kept_from, @end - min(@ring.size, size))
  var ring = List.filled(size, @ring[0])
  for position in kept_from..@end {
    invariant every at in kept_from..position {
      ring[place(at, size)] == @ring[place(at, @ring.size)]
    }

    ring[position & (size - 1)] = @at(position)
  }

  @ring = ring
  @kept_from = kept_from
}

// Whether everything that was saved from this position on is still in the ring. It's false of
// `not_saved`.
fn History.reaches(self, position: Position) -> Bool {
  position >= @kept_from and position >= @end - @ring.size
}

fn History.at(self, position: Position) -> edit Entry<R> { @ring[position & (@ring.size - 1)] }

fn History.prefetch(self, position: Position) { @ring.prefetch(position & (@ring.size - 1)) }

// From now on, each slot's version is saved before it's first overwritten.
fn History.take_view(edit self) -> Position {
  @newest_view = @end
  @end
}

// Gives a slot a new status, and saves the old one if a view can see it.
//
// A birth always saves what was in the slot. That one entry tells polls of the new task, and keeps
// the exit record of the task before it, which no view may ever have seen alive.
fn History.overwrite(edit self, edit slots: [Version<R>], slot: u32, status: R) {
  require slot < slots.size
  proved require @matches_ledger() and @ledger.slots == slots and @ledger.allows(slot, status)

  claim slots == (old slots).with_item_at(slot, Version { status, previous: slots[slot].previous })
  claim @matches_ledger() and @ledger.slots == slots
  claim @ledger.rows == put((old @ledger).rows, status.number(), status)
  claim @ledger.homes == put((old @ledger).homes, status.number(), Int(slot))
  claim continues(@ledger, old @ledger, @newest_view)
  claim @ring.size == old @ring.size and @newest_view == old @newest_view
  claim @kept_from == old @kept_from
  claim old @end <= @end <= old @end + 1
  claim if @ledger.rows == (old @ledger).rows { @end == old @end }

  // Writing before saving lets the compiler store only the fields that change.
  edit current = slots[slot]
  was = copy current
  current.status = status
  is_birth = not was.status.is_alive()
  if is_birth or (was.previous < @newest_view and status != was.status) {
    current.previous = @save(was, slot)
    @ledger = proof_only(@ledger.with_saved_change(slot, status))

    // Taking the two parts one at a time keeps the search short.
    prove has_no_row_twice(@ledger.changes, @newest_view)
    prove ring_holds(@ring, @ledger.changes, @kept_from)
  } else {
    @ledger = proof_only(@ledger.with_unsaved_change(slot, status))
  }
}

fn History.save(edit self, version: Version<R>, slot: u32) -> Position {
  position = @end

  // If the slot's last entry has left the ring, its place may belong to another.
  if @reaches(version.previous) { @at(version.previous).next = position }

  @at(position) = Entry { version, slot }
  @end = position.checked_add(1) else out_of_positions()
  position
}

fn out_of_positions() -> never { panic("2^63 changes would take centuries") }
