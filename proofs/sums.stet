// Why the reported times add up. It follows from which records are given, whatever their order.

part of taskwatch

spec fn delta_of<P: Report>(item: P?) -> Int { item?.reported_ns() else 0 }

proof fn wanted_time_is_reported<P: Report>(records: [P], wanted: [P?]) {
  require are_just(records, wanted)
  decreases records.size
  claim reported_ns(records) == wanted.sum(delta_of)

  if records.last() is some(last) {
    earlier = records[..records.size - 1]
    others = wanted.with_item_at(last.row_number() - 1, none)

    // No row has two records, so the earlier ones are just those of the other rows.
    prove are_just(earlier, others)
    wanted_time_is_reported(earlier, others)
  }
}

proof fn snapshot_adds_up<R: Row>(records: [R.Record], rows: [R]) {
  require is_snapshot(records, rows)
  claim reported_ns(records) == rows.sum(live_cpu_ns)

  wanted_time_is_reported(records, rows.map(row => row.listing()))
}

proof fn poll_adds_up<R: Row>(records: [R.Record], before: Ledger<R>, now: Ledger<R>) {
  require begins_with(now, before), is_poll(records, before.rows, now.rows)
  claim charged_ns(before.rows) + reported_ns(records) == charged_ns(now.rows)

  wanted_time_is_reported(records, differences(before.rows, now.rows))
  differences_add_up(before.rows, now.rows, now.rows.size)
}

proof fn differences_add_up<R: Row>(before: [R], after: [R], count: Int) {
  require before.size <= after.size, 0 <= count <= after.size
  require every i, row in before { row.charged_ns() <= after[i].charged_ns() }
  decreases count
  claim charged_ns(before[..min(count, before.size)])
      + differences(before, after)[..count].sum(delta_of)
    == charged_ns(after[..count])

  if count > 0 { differences_add_up(before, after, count - 1) }
}
