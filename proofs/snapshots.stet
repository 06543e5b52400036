// Why a snapshot gives the table as it stood.

part of taskwatch

spec fn snapshot_plan<R: Row>(now: Ledger<R>, slot_count: Int) -> [R.Record?] {
  opaque

  claim result.size == max(0, min(slot_count, now.slots.size))
  claim every slot, item in result { item == now.slots[slot].status.listing() }

  now.slots[..max(0, min(slot_count, now.slots.size))].map(version => version.status.listing())
}

spec fn is_listing_in_step<R: Row>(listing: Listing, view: Int, ledger: Ledger<R>) -> Bool {
  listing.slot_count <= ledger.slots.size
    and if listing.walk is some(at) {
      0 <= view <= at < ledger.changes.size and ledger.changes[at].slot == listing.slot
    } else {
      true
    }
}

proof fn snapshot_plan_is_right<R: Row>(now: Ledger<R>, slot_count: Int) {
  spec records = records_from(snapshot_plan(now, slot_count), 0)

  require slot_count <= now.slots.size, every home in now.homes { home < slot_count }

  claim is_snapshot(records, now.rows) and reported_ns(records) == now.rows.sum(live_cpu_ns)
  claim are_in_order(records, now.homes)

  plan_gives_wanted(
    snapshot_plan(now, slot_count),
    now.rows.map(row => row.listing()),
    now.homes,
    0,
  )
  snapshot_adds_up(records, now.rows)
}

// The version that a listing is at.
spec fn visited<R: Row>(listing: Listing, ledger: Ledger<R>) -> Version<R> {
  require listing.slot < ledger.slots.size
  require if listing.walk is some(at) { 0 <= at < ledger.changes.size }

  if listing.walk is some(at) { ledger.changes[at].saved } else { ledger.slots[listing.slot] }
}

// A step follows one link back, or else gives the slot's item of the plan and moves on by one.
spec fn is_list_step<R: Row>(
  was: Listing,
  listing: Listing,
  record: R.Record?,
  now: Ledger<R>,
  ledger: Ledger<R>,
) -> Bool {
  require was.slot < was.slot_count,
    begins_with(ledger, now),
    is_listing_in_step(was, now.changes.size, ledger)

  is_listing_in_step(listing, now.changes.size, ledger)
    and if listing.walk is some(at) {
      listing.slot == was.slot and at == visited(was, ledger).previous and record is none
    } else {
      listing.slot == was.slot + 1
        and visited(was, ledger).previous < now.changes.size
        and record == now.slots[was.slot].status.listing()
    }
}

// Going back through a slot's versions, the first that was in place before the view is the view's.
proof fn walk_back_finds_view<R: Row>(listing: Listing, now: Ledger<R>, ledger: Ledger<R>) {
  require begins_with(ledger, now), is_listing_in_step(listing, now.changes.size, ledger)
  require listing.slot < listing.slot_count

  spec version = visited(listing, ledger)
  claim listing.slot < now.slots.size
  claim if version.previous >= now.changes.size {
    version.previous < (listing.walk else ledger.changes.size)
      and ledger.changes[version.previous].slot == listing.slot
  } else {
    version.status.listing() == now.slots[listing.slot].status.listing()
  }
}
