// A pass's plan has an item for each slot or entry that it visits, which is the record that the
// visit should give, if any. Reading is proved to follow the plan, and the plan to be right.

part of taskwatch

spec fn records_from<P: Report>(plan: [P?], from: Int) -> [P] {
  decreases plan.size - from

  if not 0 <= from < plan.size { return [] }
  rest = records_from(plan, from + 1)
  if plan[from] is some(record) { [record] + rest } else { rest }
}

// The plan has just the wanted records, each at the index that `places` has for its row.
spec fn lays_out<P: Report>(plan: [P?], wanted: [P?], places: [Int]) -> Bool {
  places.size == wanted.size
    and every at, item in plan {
      if item is some(record) {
        i = record.row_number() - 1
        0 <= i < wanted.size and wanted[i] == record and places[i] == at
      }
    }
    and every i, item in wanted {
      if item is some(record) {
        record.row_number() == i + 1 and 0 <= places[i] < plan.size and plan[places[i]] == record
      }
    }
}

spec fn are_in_order<P: Report>(records: [P], places: [Int]) -> Bool {
  every record in records { 1 <= record.row_number() <= places.size }
    and every j in 0..records.size {
      every i in 0..j {
        places[records[i].row_number() - 1] < places[records[j].row_number() - 1]
      }
    }
}

proof fn plan_gives_wanted<P: Report>(plan: [P?], wanted: [P?], places: [Int], from: Int) {
  require lays_out(plan, wanted, places)
  require 0 <= from <= plan.size, every at in 0..from { plan[at] is none }
  claim are_just(records_from(plan, from), wanted)
    and are_in_order(records_from(plan, from), places)

  rest_gives_wanted(plan, wanted, places, from)
}

proof fn rest_gives_wanted<P: Report>(plan: [P?], wanted: [P?], places: [Int], from: Int) {
  require lays_out(plan, wanted, places), from >= 0
  decreases plan.size - from

  spec records = records_from(plan, from)
  claim every record in records {
    i = record.row_number() - 1
    0 <= i < wanted.size and wanted[i] == record and places[i] >= from
  }

  claim every at in from..plan.size {
    if plan[at] is some(record) { records.has(record) }
  }

  claim are_in_order(records, places)

  if from < plan.size { rest_gives_wanted(plan, wanted, places, from + 1) }
}

// The cursor's ledger is how the table's began, and its walk is on the right slot or row.
spec fn is_in_step<R: Row>(cursor: CursorOn<R>, ledger: Ledger<R>, newest_view: Int) -> Bool {
  cursor.view == cursor.now.changes.size
    and cursor.view <= newest_view
    and cursor.totals.cpu_ns == charged_ns(cursor.now.rows)
    and begins_with(ledger, cursor.now)
    and match cursor.pass {
      :snapshot(listing) => is_listing_in_step(listing, cursor.view, ledger)
      :poll(polling) => is_poll_in_step(polling, cursor.now)
    }
}

spec fn Rows.has_view(self, view: Int, now: Ledger<R>) -> Bool {
  view == now.changes.size and begins_with(@history.ledger, now)
}

spec fn begins_with<R: Row>(ledger: Ledger<R>, earlier: Ledger<R>) -> Bool {
  opaque
  ledger.slots.size == earlier.slots.size
    and earlier.changes.size <= ledger.changes.size
    and every at, change in earlier.changes { ledger.changes[at] == change }
}

// No change has moved to another slot, and none before the view has been touched.
spec fn continues<R: Row>(ledger: Ledger<R>, earlier: Ledger<R>, view: Int) -> Bool {
  opaque
  ledger.slots.size == earlier.slots.size
    and earlier.changes.size <= ledger.changes.size
    and every at, change in earlier.changes {
      ledger.changes[at].slot == change.slot and (at >= view or ledger.changes[at] == change)
    }
}

proof fn cursors_stay_in_step<R: Row>(
  cursor: CursorOn<R>,
  earlier: Ledger<R>,
  ledger: Ledger<R>,
  view: Int,
) {
  about is_in_step(cursor, earlier, view), continues(ledger, earlier, view)

  require is_in_step(cursor, earlier, view), continues(ledger, earlier, view)

  claim is_in_step(cursor, ledger, view)
}
