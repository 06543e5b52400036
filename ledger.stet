// All that has ever happened in a table. Only proofs keep a ledger, and a build leaves it out.

part of taskwatch

// An entry of the history, as it would be in a ring that never filled. `status` is what the slot
// held from then until its next entry, once any changes that weren't saved had been made.
type Change { slot: u32, saved: Version, status: Status }

spec type Ledger {
  // The latest status of every task that ever lived. The one whose id is n is at n - 1.
  tasks: List<Status> = [],
  // The slot that each of those tasks had, and where its latest change is.
  homes: List<Int> = [],
  latest: List<Int> = [],
  slots: List<Version>,
  changes: List<Change> = [],
}
  claim @homes.size == @tasks.size and @latest.size == @tasks.size
  claim slots_hold_live_tasks(@slots, @tasks, @homes)
  claim changes_lead_to_slots(@changes, @slots)
  claim changes_lead_to_tasks(@changes, @tasks, @homes, @latest)

spec fn slots_hold_live_tasks(slots: [Version], tasks: [Status], homes: [Int]) -> Bool {
  opaque
  homes.size == tasks.size
    and every i, task in tasks {
      task.id == i + 1
        and 0 <= homes[i] < slots.size
        and (not task.is_alive() or slots[homes[i]].status == task)
    }
    and every slot, version in slots {
      status = version.status
      if status.is_alive() {
        1 <= status.id <= tasks.size
          and tasks[status.id - 1] == status
          and homes[status.id - 1] == slot
      }
    }
}

spec fn changes_lead_to_slots(changes: [Change], slots: [Version]) -> Bool {
  opaque
  every at, change in changes {
    change.slot < slots.size and was_in_slot(changes, at, change.slot, change.saved)
  } and every slot, version in slots { was_in_slot(changes, changes.size, slot, version) }
}

// The slot held this version once the changes before `end` had been made.
spec fn was_in_slot(changes: [Change], end: Int, slot: Int, version: Version) -> Bool {
  previous = version.previous
  previous < end <= changes.size
    and every at in previous + 1..end { changes[at].slot != slot }
    and if previous == not_saved {
      not version.status.is_alive()
    } else {
      changes[previous].slot == slot and changes[previous].status == version.status
    }
}

spec fn changes_lead_to_tasks(
  changes: [Change],
  tasks: [Status],
  homes: [Int],
  latest: [Int],
) -> Bool {
  opaque
  homes.size == tasks.size
    and latest.size == tasks.size
    and every i, at in latest { 0 <= at < changes.size and changes[at].status == tasks[i] }
    and every at, change in changes {
      i = change.status.id - 1
      was = change.saved.status
      0 <= i < tasks.size
        and change.slot == homes[i]
        and at <= latest[i]
        and (at == latest[i] or change.status.is_alive())
        and change.status.cpu_ns <= tasks[i].cpu_ns
        and if was.is_alive() {
          was.id == change.status.id
        } else {
          every earlier in 0..at { changes[earlier].status.id < change.status.id }
        }
    }
}

// A live task keeps its id, and its time never falls. A vacant slot takes a task with the next id.
spec fn Ledger.allows(self, slot: Int, status: Status) -> Bool {
  version = @slots.get(slot) else return false
  was = version.status
  if was.is_alive() {
    status.id == was.id and status.cpu_ns >= was.cpu_ns
  } else {
    status.id == @tasks.size + 1
  }
}

// A change that saves the slot's version in a new entry.
spec fn Ledger.with_saved_change(self, slot: u32, status: Status) -> Ledger {
  require @allows(slot, status) and @changes.size <= Int.max_value()

  Ledger {
    tasks: put(@tasks, status.id, status),
    homes: put(@homes, status.id, Int(slot)),
    latest: put(@latest, status.id, @changes.size),
    slots: @slots.with_item_at(slot, Version { status, previous: @changes.size }),
    changes: @changes + [Change { slot, saved: @slots[slot], status }],
  }
}

// A change that's merged into its task's latest entry.
spec fn Ledger.with_unsaved_change(self, slot: u32, status: Status) -> Ledger {
  require @allows(slot, status) and @slots[slot].status.is_alive()

  previous = @slots[slot].previous
  Ledger {
    ..self,
    tasks: put(@tasks, status.id, status),
    slots: @slots.with_item_at(slot, Version { status, previous }),
    changes: @changes.with_item_at(previous, Change { ..@changes[previous], status }),
  }
}

// Sets a task's item in a list that's ordered by id, or adds it if the task is new.
spec fn put<T: Exact>(items: [T], id: Int, item: T) -> [T] {
  if 1 <= id <= items.size { items.with_item_at(id - 1, item) } else { items + [item] }
}
