// Why a poll gives the differences between two views.

part of taskwatch

// Where a task's first change at or after `since` is, or the end if it has none.
spec fn first_change(changes: [Change], since: Int, id: Int) -> Int {
  opaque

  require 0 <= since <= changes.size
  decreases changes.size - since
  claim since <= result <= changes.size
  claim result == changes.size or changes[result].status.id == id
  claim every at in since..result { changes[at].status.id != id }

  if since == changes.size or changes[since].status.id == id { return since }
  first_change(changes, since + 1, id)
}

spec fn first_changes(before: Ledger, now: Ledger) -> [Int] {
  since = min(before.changes.size, now.changes.size)
  range_list(0, now.tasks.size).map(i => first_change(now.changes, since, i + 1))
}

// A task is reported from its first entry since the last view.
spec fn poll_item(before: Ledger, now: Ledger, at: Int) -> Record? {
  require 0 <= at < now.changes.size

  id = now.changes[at].status.id
  if before.changes.size > at or first_change(now.changes, before.changes.size, id) != at {
    return none
  }

  task = now.tasks.get(id - 1) else return none
  difference(before.tasks.get(id - 1), task)
}

spec fn poll_plan(before: Ledger, now: Ledger) -> [Record?] {
  opaque

  claim result.size == now.changes.size
  claim every at, item in result { item == poll_item(before, now, at) }

  range_list(0, now.changes.size).map(at => poll_item(before, now, at))
}

spec fn is_poll_in_step(changes: Changes, now: Ledger) -> Bool {
  begins_with(now, changes.before)
    and changes.since == changes.before.changes.size
    and changes.since <= changes.at <= now.changes.size
    and if changes.walk is some(at) {
      changes.at < at < now.changes.size
        and first_change(now.changes, changes.since, now.changes[at].status.id) == changes.at
    } else {
      true
    }
}

// A step follows one link forward, or else gives the entry's item of the plan and moves on by one.
spec fn is_poll_step(was: Changes, changes: Changes, record: Record?, now: Ledger) -> Bool {
  require is_poll_in_step(was, now), was.at < now.changes.size

  is_poll_in_step(changes, now)
    and if changes.walk is some(at) {
      changes.at == was.at
        and now.changes[at].saved.previous == (was.walk else was.at)
        and record is none
    } else {
      changes.at == was.at + 1
        and is_walk_over(was, now)
        and record == poll_item(was.before, now, was.at)
    }
}

// The entry isn't its task's first, or the walk has reached that task's last.
spec fn is_walk_over(changes: Changes, now: Ledger) -> Bool {
  require is_poll_in_step(changes, now), changes.at < now.changes.size

  id = now.changes[changes.at].status.id
  first_change(now.changes, changes.since, id) != changes.at
    or now.latest.get(id - 1) == (changes.walk else changes.at)
}

proof fn poll_plan_is_right(before: Ledger, now: Ledger) {
  require begins_with(now, before)

  spec records = records_from(poll_plan(before, now), before.changes.size)
  claim is_poll(records, before.tasks, now.tasks)
  claim are_in_order(records, first_changes(before, now))
  claim are_births_in_order(records)
  claim charged_ns(before.tasks) + reported_ns(records) == charged_ns(now.tasks)

  wanted = differences(before.tasks, now.tasks)
  places = first_changes(before, now)

  // A task that has no entry since the last view is as it was then.
  prove every i in 0..now.tasks.size {
    if places[i] == now.changes.size { wanted[i] is none }
  }

  plan_gives_wanted(poll_plan(before, now), wanted, places, before.changes.size)
  poll_adds_up(records, before, now)

  // A birth is reported from an entry whose id is higher than any before it.
  prove every record in records {
    if tells_of_birth(record) {
      at = places[record.status.id - 1]
      0 <= at < now.changes.size
        and now.changes[at].status.id == record.status.id
        and every earlier in 0..at { now.changes[earlier].status.id < record.status.id }
    }
  } by {
    if places[record.status.id - 1] < now.changes.size {
      first_entry_has_last_view(before, now, places[record.status.id - 1])
    }
  }
}

// An entry tells whether it's its task's first since the last view, and if so what that view saw.
proof fn first_entry_has_last_view(before: Ledger, now: Ledger, at: Int) {
  require begins_with(now, before), before.changes.size <= at < now.changes.size

  spec since = before.changes.size
  spec id = now.changes[at].status.id
  spec saved = now.changes[at].saved
  spec is_first = first_change(now.changes, since, id) == at
  claim 1 <= id <= now.tasks.size
    and (not saved.status.is_alive() or saved.status.cpu_ns <= now.tasks[id - 1].cpu_ns)
  claim is_first == (not saved.status.is_alive() or saved.previous < since)
  claim if is_first {
    before.tasks.get(id - 1) == if saved.status.is_alive() { some(saved.status) } else { none }
  }
}

// Going forward through a task's entries, the last before the view has the view's status.
proof fn walk_forward_finds_view(now: Ledger, ledger: Ledger, at: Int, next: Int) {
  require begins_with(ledger, now), 0 <= at < now.changes.size, is_next(ledger.changes, at, next)

  spec change = now.changes[at]
  claim change.slot < ledger.slots.size
  claim change.status
    == if next == not_saved {
      ledger.slots[change.slot].status
    } else {
      ledger.changes[next].saved.status
    }

  claim if at < next < now.changes.size and change.status.is_alive() {
    now.changes[next].status.id == change.status.id
  } else {
    now.latest.get(change.status.id - 1) == at
      and now.tasks.get(change.status.id - 1) == change.status
  }
}
