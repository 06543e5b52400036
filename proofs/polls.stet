// Why a poll gives the differences between two views.

part of taskwatch

// Where a row's first change at or after `since` is, or the end if it has none.
spec fn first_change<R: Row>(changes: [Change<R>], since: Int, number: Int) -> Int {
  opaque

  require 0 <= since <= changes.size
  decreases changes.size - since
  claim since <= result <= changes.size
  claim result == changes.size or changes[result].status.number() == number
  claim every at in since..result { changes[at].status.number() != number }

  if since == changes.size or changes[since].status.number() == number { return since }
  first_change(changes, since + 1, number)
}

spec fn first_changes<R: Row>(before: Ledger<R>, now: Ledger<R>) -> [Int] {
  since = min(before.changes.size, now.changes.size)
  range_list(0, now.rows.size).map(i => first_change(now.changes, since, i + 1))
}

// A row is reported from its first entry since the last view.
spec fn poll_item<R: Row>(before: Ledger<R>, now: Ledger<R>, at: Int) -> R.Record? {
  require 0 <= at < now.changes.size

  number = now.changes[at].status.number()
  if before.changes.size > at or first_change(now.changes, before.changes.size, number) != at {
    return none
  }

  row = now.rows.get(number - 1) else return none
  row.difference(before.rows.get(number - 1))
}

spec fn poll_plan<R: Row>(before: Ledger<R>, now: Ledger<R>) -> [R.Record?] {
  opaque

  claim result.size == now.changes.size
  claim every at, item in result { item == poll_item(before, now, at) }

  range_list(0, now.changes.size).map(at => poll_item(before, now, at))
}

spec fn is_poll_in_step<R: Row>(polling: Polling<R>, now: Ledger<R>) -> Bool {
  begins_with(now, polling.before)
    and polling.since == polling.before.changes.size
    and polling.since <= polling.at <= now.changes.size
    and if polling.walk is some(at) {
      polling.at < at < now.changes.size
        and first_change(now.changes, polling.since, now.changes[at].status.number()) == polling.at
    } else {
      true
    }
}

// A step follows one link forward, or else gives the entry's item of the plan and moves on by one.
spec fn is_poll_step<R: Row>(
  was: Polling<R>,
  polling: Polling<R>,
  record: R.Record?,
  now: Ledger<R>,
) -> Bool {
  require is_poll_in_step(was, now), was.at < now.changes.size

  is_poll_in_step(polling, now)
    and if polling.walk is some(at) {
      polling.at == was.at
        and now.changes[at].saved.previous == (was.walk else was.at)
        and record is none
    } else {
      polling.at == was.at + 1
        and is_walk_over(was, now)
        and record == poll_item(was.before, now, was.at)
    }
}

// The entry isn't its row's first, or the walk has reached that row's last.
spec fn is_walk_over<R: Row>(polling: Polling<R>, now: Ledger<R>) -> Bool {
  require is_poll_in_step(polling, now), polling.at < now.changes.size

  number = now.changes[polling.at].status.number()
  first_change(now.changes, polling.since, number) != polling.at
    or now.latest.get(number - 1) == (polling.walk else polling.at)
}

proof fn poll_plan_is_right<R: Row>(before: Ledger<R>, now: Ledger<R>) {
  require begins_with(now, before)

  spec records = records_from(poll_plan(before, now), before.changes.size)
  claim is_poll(records, before.rows, now.rows)
  claim are_in_order(records, first_changes(before, now))
  claim are_births_in_order(records)
  claim charged_ns(before.rows) + reported_ns(records) == charged_ns(now.rows)

  wanted = differences(before.rows, now.rows)
  places = first_changes(before, now)

  // A row that has no entry since the last view is as it was then.
  prove every i in 0..now.rows.size {
    if places[i] == now.changes.size { wanted[i] is none }
  }

  plan_gives_wanted(poll_plan(before, now), wanted, places, before.changes.size)
  poll_adds_up(records, before, now)

  // A birth is reported from an entry whose number is higher than any before it.
  prove every record in records {
    if record.tells_of_birth() {
      at = places[record.row_number() - 1]
      0 <= at < now.changes.size
        and now.changes[at].status.number() == record.row_number()
        and every earlier in 0..at { now.changes[earlier].status.number() < record.row_number() }
    }
  } by {
    if places[record.row_number() - 1] < now.changes.size {
      first_entry_has_last_view(before, now, places[record.row_number() - 1])
    }
  }
}

// An entry tells whether it's its row's first since the last view, and if so what that view saw.
proof fn first_entry_has_last_view<R: Row>(before: Ledger<R>, now: Ledger<R>, at: Int) {
  require begins_with(now, before), before.changes.size <= at < now.changes.size

  spec since = before.changes.size
  spec number = now.changes[at].status.number()
  spec saved = now.changes[at].saved
  spec is_first = first_change(now.changes, since, number) == at
  claim 1 <= number <= now.rows.size
    and (not saved.status.is_alive()
      or saved.status.charged_ns() <= now.rows[number - 1].charged_ns())
  claim is_first == (not saved.status.is_alive() or saved.previous < since)
  claim if is_first {
    before.rows.get(number - 1) == if saved.status.is_alive() { some(saved.status) } else { none }
  }
}

// Going forward through a row's entries, the last before the view has the view's status.
proof fn walk_forward_finds_view<R: Row>(now: Ledger<R>, ledger: Ledger<R>, at: Int, next: Int) {
  require begins_with(ledger, now), 0 <= at < now.changes.size, is_next(ledger.changes, at, next)

  spec change = now.changes[at]
  claim change.slot < ledger.slots.size
  claim change.status
    == if next == not_saved {
      ledger.slots[change.slot].status
    } else {
      ledger.changes[next].saved.status
    }

  claim if at < next < now.changes.size and change.status.is_alive() {
    now.changes[next].status.number() == change.status.number()
  } else {
    now.latest.get(change.status.number() - 1) == at
      and now.rows.get(change.status.number() - 1) == change.status
  }
}
