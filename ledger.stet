// All that has ever happened in a table. Only proofs keep a ledger, so it takes no time or memory.

part of taskwatch

spec type Ledger {
  // The latest status of every task that ever lived. The one whose id is n is at n - 1.
  tasks: List<Status> = [],
  // The slot that each of those tasks had.
  homes: List<Int> = [],
  slots: List<Version>,
}
  claim @homes.size == @tasks.size
  claim every i, task in @tasks { task.id == i + 1 and 0 <= @homes[i] < @slots.size }

  // The live tasks are just those in the slots.
  claim every i, task in @tasks { not task.is_alive() or @slots[@homes[i]].status == task }
  claim every slot, version in @slots {
    status = version.status
    if status.is_alive() {
      1 <= status.id <= @tasks.size
        and @tasks[status.id - 1] == status
        and @homes[status.id - 1] == slot
    }
  }

// A live task keeps its id, and its time never falls. A vacant slot takes a task with the next id.
spec fn Ledger.allows(self, slot: Int, status: Status) -> Bool {
  version = @slots.get(slot) else return false
  was = version.status
  if was.is_alive() {
    status.id == was.id and status.cpu_ns >= was.cpu_ns
  } else {
    status.id == @tasks.size + 1
  }
}

spec fn Ledger.with_version(self, slot: u32, version: Version) -> Ledger {
  require @allows(slot, version.status)

  Ledger {
    tasks: put(@tasks, version.status.id, version.status),
    homes: put(@homes, version.status.id, Int(slot)),
    slots: @slots.with_item_at(slot, version),
  }
}

// Sets a task's item in a list that's ordered by id, or adds it if the task is new.
spec fn put<T: Exact>(items: [T], id: Int, item: T) -> [T] {
  if 1 <= id <= items.size { items.with_item_at(id - 1, item) } else { items + [item] }
}
