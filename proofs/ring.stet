// How the ring stands for the end of the ledger.

part of taskwatch

// The ring has the ledger's latest changes, and no row has had two entries since the newest view.
spec fn History.matches_ledger(self) -> Bool {
  @ledger.changes.size == @end
    and 0 <= @newest_view <= @end
    and 0 <= @kept_from <= @end
    and ring_holds(@ring, @ledger.changes, @kept_from)
    and has_no_row_twice(@ledger.changes, @newest_view)
}

spec fn ring_holds<R: Row>(ring: [Entry<R>], changes: [Change<R>], kept_from: Int) -> Bool {
  opaque
  ring.size > 0 and every at, change in changes {
    if at >= kept_from and at >= changes.size - ring.size {
      entry = ring[place(at, ring.size)]
      entry.slot == change.slot
        and entry.version == change.saved
        and is_next(changes, at, entry.next)
    }
  }
}

spec fn is_next<R: Row>(changes: [Change<R>], at: Int, next: Int) -> Bool {
  require 0 <= at < changes.size

  if next == not_saved {
    every later in at + 1..changes.size { changes[later].slot != changes[at].slot }
  } else {
    at < next < changes.size and changes[next].saved.previous == at
  }
}

spec fn has_no_row_twice<R: Row>(changes: [Change<R>], from: Int) -> Bool {
  opaque
  every j, change in changes {
    every i in max(from, 0)..j { changes[i].status.number() != change.status.number() }
  }
}

spec fn place(position: Int, ring_size: Int) -> Int {
  opaque

  require ring_size > 0
  claim 0 <= result < ring_size

  position.floor_mod(ring_size)
}

proof fn near_positions_have_different_places(a: Int, b: Int, ring_size: Int) {
  about place(a, ring_size), place(b, ring_size)

  require a < b < a + ring_size

  claim place(a, ring_size) != place(b, ring_size)
}

proof fn ring_has_change<R: Row>(history: History<R>, at: Int) {
  require history.matches_ledger(), 0 <= at < history.end, history.reaches(at)

  spec changes = history.ledger.changes
  claim history.at(at).slot == changes[at].slot and history.at(at).version == changes[at].saved
  claim is_next(changes, at, history.at(at).next)

  prove history.at(at) == history.ring[place(at, history.ring.size)]
}
