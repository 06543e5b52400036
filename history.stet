// The old versions of the table's slots, which are saved in a ring just before they're overwritten.
//
// The ring knows nothing about who is reading it, apart from where the newest view was taken. It
// always overwrites its oldest entry, and a reader finds that out for itself. That's why no change
// ever has to wait for a reader, or visit one.

part of taskwatch

// How many old versions the ring holds. A power of two keeps a division out of every change.
pub type HistorySize = Size where it.is_power_of_two()

// Counts the versions that were saved before some moment. A position names the entry that was saved
// next, and also a view, which is the table as it stood at that moment. A view's version of a slot
// is the first that was saved at or after its position, or the current one if there's no such
// entry.
type Position = Int where it >= not_saved

// Stands for no entry, and comes before every real position.
const not_saved = -1

// `previous` is where the slot's version before this one was saved.
type Version { status: Status, previous: Position }

// A slot keeps its task's last status until another task moves in, so every vacant one looks
// exited.
const never_used = Version {
  status: Status { id: 0, parent: no_parent, state: :exited(0), cpu_ns: 0, memory_bytes: 0 },
  previous: not_saved,
}

type Entry { version: Version }

type History { ring: List<Entry>, end: Position = 0, newest_view: Position = 0 }
  where ring.size.is_power_of_two()

fn History.new(size: HistorySize) -> History {
  History { ring: List.filled(size, Entry { version: never_used }) }
}

// Whether everything that was saved from this position on is still in the ring.
fn History.reaches(self, position: Position) -> Bool { position >= @end - @ring.size }

fn History.at(self, position: Position) -> edit Entry { @ring[position & (@ring.size - 1)] }

// From now on, each slot's version is saved before it's first overwritten.
fn History.take_view(edit self) -> Position {
  @newest_view = @end
  @end
}

// Gives a slot a new status, and saves the old one if a view can see it.
fn History.overwrite(edit self, edit current: Version, status: Status) {
  if current.previous < @newest_view and status != current.status {
    @at(@end) = Entry { version: current }
    current.previous = @end
    @end = @end.checked_add(1) else panic("2^63 changes would take centuries")
  }

  current.status = status
}
