// Why each step does exactly one step's worth of a pass, so that none skips ahead or stands still.

part of taskwatch

// A snapshot follows a link to each entry that was saved for one of its slots after it was opened.
spec fn is_link_back<R: Row>(listing: Listing, ledger: Ledger<R>, at: Int) -> Bool {
  change = ledger.changes.get(at) else return false
  change.slot < listing.slot_count
    and (change.slot > listing.slot
      or (change.slot == listing.slot and at < (listing.walk else ledger.changes.size)))
}

spec fn links_back<R: Row>(listing: Listing, view: Int, ledger: Ledger<R>) -> Int {
  opaque

  claim 0 <= result <= max(0, ledger.changes.size - view)
  claim if listing.slot >= listing.slot_count { result == 0 }

  range_list(view, ledger.changes.size).sum(at => one_if(is_link_back(listing, ledger, at)))
}

// A poll follows a link to each entry but its row's first.
spec fn is_link_forward<R: Row>(polling: Polling<R>, now: Ledger<R>, at: Int) -> Bool {
  if not 0 <= polling.since <= at < now.changes.size { return false }
  first = first_change(now.changes, polling.since, now.changes[at].status.number())
  first < at and (first > polling.at or (first == polling.at and at > (polling.walk else first)))
}

spec fn links_forward<R: Row>(polling: Polling<R>, now: Ledger<R>) -> Int {
  opaque

  claim 0 <= result <= max(0, now.changes.size - polling.since)
  claim if polling.at >= now.changes.size { result == 0 }

  range_list(polling.since, now.changes.size).sum(at => one_if(is_link_forward(polling, now, at)))
}

spec fn one_if(is_true: Bool) -> Int {
  if is_true { 1 } else { 0 }
}

proof fn list_step_is_one_step<R: Row>(
  was: Listing,
  listing: Listing,
  record: R.Record?,
  now: Ledger<R>,
  ledger: Ledger<R>,
) {
  spec view = now.changes.size
  about is_list_step(was, listing, record, now, ledger)

  require was.slot < was.slot_count, begins_with(ledger, now), is_listing_in_step(was, view, ledger)
  require is_list_step(was, listing, record, now, ledger), listing.slot_count == was.slot_count

  claim links_back(was, view, ledger)
    == links_back(listing, view, ledger) + one_if(listing.walk is not none)

  positions = range_list(view, ledger.changes.size)
  prove was_in_slot(
    ledger.changes,
    was.walk else ledger.changes.size,
    was.slot,
    visited(was, ledger),
  )
  if listing.walk is some(to) {
    sum_differs_at(
      positions,
      to - view,
      at => one_if(is_link_back(was, ledger, at)),
      at => one_if(is_link_back(listing, ledger, at)),
    )
  }
}

proof fn poll_step_is_one_step<R: Row>(
  was: Polling<R>,
  polling: Polling<R>,
  record: R.Record?,
  now: Ledger<R>,
) {
  about is_poll_step(was, polling, record, now)

  require is_poll_in_step(was, now), was.at < now.changes.size
  require is_poll_step(was, polling, record, now), polling.since == was.since

  claim links_forward(was, now) == links_forward(polling, now) + one_if(polling.walk is not none)

  positions = range_list(was.since, now.changes.size)
  if polling.walk is some(to) {
    sum_differs_at(
      positions,
      to - was.since,
      at => one_if(is_link_forward(was, now, at)),
      at => one_if(is_link_forward(polling, now, at)),
    )
  }
}

proof fn new_entries_add_a_link_each<R: Row>(
  listing: Listing,
  view: Int,
  earlier: Ledger<R>,
  ledger: Ledger<R>,
  newest_view: Int,
) {
  about links_back(listing, view, ledger), continues(ledger, earlier, newest_view)

  require continues(ledger, earlier, newest_view),
    is_listing_in_step(listing, view, earlier),
    0 <= view <= earlier.changes.size

  claim links_back(listing, view, ledger)
    <= links_back(listing, view, earlier) + ledger.changes.size - earlier.changes.size

  end = earlier.changes.size
  sum_bounds(
    range_list(end, ledger.changes.size),
    at => one_if(is_link_back(listing, ledger, at)),
    0,
    1,
  )
}
