// All that has ever happened in a table. Only proofs keep a ledger, and a build leaves it out.

part of taskwatch

// An entry of the history, as it would be in a ring that never filled. `status` is what the slot
// held from then until its next entry, once any changes that weren't saved had been made.
type Change<R: Row> { slot: u32, saved: Version<R>, status: R }

spec type Ledger<R: Row> {
  // The latest status of every row that ever lived. The one whose number is n is at n - 1.
  rows: List<R> = [],
  // The slot that each of those rows had, and where its latest change is, if it has had one.
  homes: List<Int> = [],
  latest: List<Int> = [],
  slots: List<Version<R>>,
  changes: List<Change<R>> = [],
}
  claim @homes.size == @rows.size and @latest.size == @rows.size
  claim slots_hold_live_rows(@slots, @rows, @homes)
  claim changes_lead_to_slots(@changes, @slots)
  claim changes_lead_to_rows(@changes, @rows, @homes, @latest)
  claim if R.is_permanent() {
    @rows.size == @slots.size and every i, home in @homes { home == i }
  }

spec fn are_fresh<R: Row>(slots: [Version<R>]) -> Bool {
  every slot, version in slots {
    version.previous == not_saved and version.status.is_first_in(slot)
  }
}

spec fn Ledger.new(slots: [Version<R>]) -> Ledger<R> {
  require are_fresh(slots)

  if not R.is_permanent() { return Ledger { slots } }
  Ledger {
    rows: slots.map(version => version.status),
    homes: range_list(0, slots.size),
    latest: slots.map(_ => not_saved),
    slots,
  }
}

spec fn slots_hold_live_rows<R: Row>(slots: [Version<R>], rows: [R], homes: [Int]) -> Bool {
  opaque
  homes.size == rows.size
    and every i, row in rows {
      row.number() == i + 1
        and 0 <= homes[i] < slots.size
        and (not row.is_alive() or slots[homes[i]].status == row)
    }
    and every slot, version in slots {
      status = version.status
      if status.is_alive() {
        1 <= status.number() <= rows.size
          and rows[status.number() - 1] == status
          and homes[status.number() - 1] == slot
      }
    }
}

spec fn changes_lead_to_slots<R: Row>(changes: [Change<R>], slots: [Version<R>]) -> Bool {
  opaque
  every at, change in changes {
    change.slot < slots.size and was_in_slot(changes, at, change.slot, change.saved)
  } and every slot, version in slots { was_in_slot(changes, changes.size, slot, version) }
}

// The slot held this version once the changes before `end` had been made.
spec fn was_in_slot<R: Row>(
  changes: [Change<R>],
  end: Int,
  slot: Int,
  version: Version<R>,
) -> Bool {
  previous = version.previous
  previous < end <= changes.size
    and every at in previous + 1..end { changes[at].slot != slot }
    and if previous == not_saved {
      version.status.is_first_in(slot)
    } else {
      changes[previous].slot == slot and changes[previous].status == version.status
    }
}

spec fn changes_lead_to_rows<R: Row>(
  changes: [Change<R>],
  rows: [R],
  homes: [Int],
  latest: [Int],
) -> Bool {
  opaque
  homes.size == rows.size
    and latest.size == rows.size
    and every i, at in latest {
      if at == not_saved {
        R.is_permanent() and rows[i].is_first_in(i)
      } else {
        0 <= at < changes.size and changes[at].status == rows[i]
      }
    }
    and every at, change in changes {
      i = change.status.number() - 1
      was = change.saved.status
      0 <= i < rows.size
        and change.slot == homes[i]
        and at <= latest[i]
        and (at == latest[i] or change.status.is_alive())
        and change.status.charged_ns() <= rows[i].charged_ns()
        and if was.is_alive() {
          was.number() == change.status.number()
        } else {
          every earlier in 0..at { changes[earlier].status.number() < change.status.number() }
        }
    }
}

// A live row keeps its number, and its time never falls. A vacant slot takes a row with the next
// number.
spec fn Ledger.allows(self, slot: Int, status: R) -> Bool {
  version = @slots.get(slot) else return false
  was = version.status
  if was.is_alive() {
    status.number() == was.number() and status.charged_ns() >= was.charged_ns()
  } else {
    status.number() == @rows.size + 1
  }
}

// A change that saves the slot's version in a new entry.
spec fn Ledger.with_saved_change(self, slot: u32, status: R) -> Ledger<R> {
  require @allows(slot, status) and @changes.size <= Int.max_value()

  Ledger {
    rows: put(@rows, status.number(), status),
    homes: put(@homes, status.number(), Int(slot)),
    latest: put(@latest, status.number(), @changes.size),
    slots: @slots.with_item_at(slot, Version { status, previous: @changes.size }),
    changes: @changes + [Change { slot, saved: @slots[slot], status }],
  }
}

// A change that's merged into its row's latest entry.
spec fn Ledger.with_unsaved_change(self, slot: u32, status: R) -> Ledger<R> {
  require @allows(slot, status)
    and @slots[slot].status.is_alive()
    and (@slots[slot].previous != not_saved or status == @slots[slot].status)

  previous = @slots[slot].previous
  if previous == not_saved { return self }
  Ledger {
    ..self,
    rows: put(@rows, status.number(), status),
    slots: @slots.with_item_at(slot, Version { status, previous }),
    changes: @changes.with_item_at(previous, Change { ..@changes[previous], status }),
  }
}

// Sets a row's item in a list that's ordered by number, or adds it if the row is new.
spec fn put<T: Exact>(items: [T], number: Int, item: T) -> [T] {
  if 1 <= number <= items.size { items.with_item_at(number - 1, item) } else { items + [item] }
}
