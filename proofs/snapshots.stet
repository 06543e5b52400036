// Why a snapshot gives the table as it stood.

part of taskwatch

spec fn snapshot_plan(now: Ledger, slot_count: Int) -> [Record?] {
  opaque

  claim result.size == max(0, min(slot_count, now.slots.size))
  claim every slot, item in result { item == listing_of(now.slots[slot].status) }

  now.slots[..max(0, min(slot_count, now.slots.size))].map(version => listing_of(version.status))
}

spec fn is_listing_in_step(listing: Listing, view: Int, ledger: Ledger) -> Bool {
  listing.slot_count <= ledger.slots.size
    and if listing.walk is some(at) {
      0 <= view <= at < ledger.changes.size and ledger.changes[at].slot == listing.slot
    } else {
      true
    }
}

proof fn snapshot_plan_is_right(now: Ledger, slot_count: Int) {
  spec records = records_from(snapshot_plan(now, slot_count), 0)

  require slot_count <= now.slots.size, every home in now.homes { home < slot_count }

  claim is_snapshot(records, now.tasks) and reported_ns(records) == now.tasks.sum(live_cpu_ns)

  plan_gives_wanted(snapshot_plan(now, slot_count), now.tasks.map(listing_of), now.homes, 0)
  snapshot_adds_up(records, now.tasks)
}

// The version that a listing is at.
spec fn visited(listing: Listing, ledger: Ledger) -> Version {
  require listing.slot < ledger.slots.size
  require if listing.walk is some(at) { 0 <= at < ledger.changes.size }

  if listing.walk is some(at) { ledger.changes[at].saved } else { ledger.slots[listing.slot] }
}

// A step follows one link back, or else gives the slot's item of the plan and moves on by one.
spec fn is_list_step(
  was: Listing,
  listing: Listing,
  record: Record?,
  now: Ledger,
  ledger: Ledger,
) -> Bool {
  require was.slot < was.slot_count,
    begins_with(ledger, now),
    is_listing_in_step(was, now.changes.size, ledger)

  is_listing_in_step(listing, now.changes.size, ledger)
    and if listing.walk is some(at) {
      listing.slot == was.slot and at == visited(was, ledger).previous and record is none
    } else {
      listing.slot == was.slot + 1
        and visited(was, ledger).previous < now.changes.size
        and record == listing_of(now.slots[was.slot].status)
    }
}

// Going back through a slot's versions, the first that was in place before the view is the view's.
proof fn walk_back_finds_view(listing: Listing, now: Ledger, ledger: Ledger) {
  require begins_with(ledger, now), is_listing_in_step(listing, now.changes.size, ledger)
  require listing.slot < listing.slot_count

  spec version = visited(listing, ledger)
  claim listing.slot < now.slots.size
  claim if version.previous >= now.changes.size {
    version.previous < (listing.walk else ledger.changes.size)
      and ledger.changes[version.previous].slot == listing.slot
  } else {
    listing_of(version.status) == listing_of(now.slots[listing.slot].status)
  }
}
