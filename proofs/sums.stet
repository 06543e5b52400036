// Why the reported times add up. It follows from which records are given, whatever their order.

part of taskwatch

spec fn delta_of(item: Record?) -> Int { item?.cpu_delta_ns else 0 }

proof fn wanted_time_is_reported(records: [Record], wanted: [Record?]) {
  require are_just(records, wanted)
  decreases records.size
  claim reported_ns(records) == wanted.sum(delta_of)

  if records.last() is some(last) {
    earlier = records[..records.size - 1]
    others = wanted.with_item_at(last.status.id - 1, none)

    // No task has two records, so the earlier ones are just those of the other tasks.
    prove are_just(earlier, others)
    wanted_time_is_reported(earlier, others)
  }
}

proof fn snapshot_adds_up(records: [Record], tasks: [Status]) {
  require is_snapshot(records, tasks)
  claim reported_ns(records) == tasks.sum(live_cpu_ns)

  wanted_time_is_reported(records, tasks.map(listing_of))
}

proof fn poll_adds_up(records: [Record], before: Ledger, now: Ledger) {
  require begins_with(now, before), is_poll(records, before.tasks, now.tasks)
  claim charged_ns(before.tasks) + reported_ns(records) == charged_ns(now.tasks)

  wanted_time_is_reported(records, differences(before.tasks, now.tasks))
  differences_add_up(before.tasks, now.tasks, now.tasks.size)
}

proof fn differences_add_up(before: [Status], after: [Status], count: Int) {
  require before.size <= after.size, 0 <= count <= after.size
  require every i, task in before { task.cpu_ns <= after[i].cpu_ns }
  decreases count
  claim charged_ns(before[..min(count, before.size)])
      + differences(before, after)[..count].sum(delta_of)
    == charged_ns(after[..count])

  if count > 0 { differences_add_up(before, after, count - 1) }
}
