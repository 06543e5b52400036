// Why no group's figure overflows, and why each group's reported times add up.

part of taskwatch

proof fn figures_are_bounded(tasks: [Status], group: Int) {
  about memory_in(tasks, group)

  decreases tasks.size

  claim alive_in(tasks, group) <= tasks.count(task => task.is_alive())
  claim alive_in(tasks, group) + exits_in(tasks, group) <= tasks.size
  claim 0 <= memory_in(tasks, group) <= alive_in(tasks, group) * ((1 << 64) - 1)

  if tasks.size > 0 { figures_are_bounded(tasks[..tasks.size - 1], group) }
}

// A group has at most one record, so its bill is just what that one says.
proof fn wanted_time_is_billed(records: [GroupRecord], wanted: [GroupRecord?], group: Int) {
  require are_just(records, wanted), 0 <= group < wanted.size
  decreases records.size
  claim billed_ns(records, group) == delta_of(wanted[group])

  if records.last() is some(last) {
    earlier = records[..records.size - 1]
    others = wanted.with_item_at(last.row_number() - 1, none)

    // No group has two records, so the earlier ones are just those of the other groups.
    prove are_just(earlier, others)
    wanted_time_is_billed(earlier, others, group)
  }
}

internal proof fn snapshot_bills_each_group(records: [GroupRecord], groups: [Figures]) {
  require is_snapshot(records, groups)
  claim every group, figures in groups { billed_ns(records, group) == figures.cpu_ns }
}

internal proof fn poll_bills_each_group(before: GroupCursor, after: GroupCursor) {
  require begins_with(after.now, before.now), is_poll(after.owed(), before.rows(), after.rows())
  claim every group, figures in after.rows() {
    before.rows().get(group) is some(was)
      and was.cpu_ns + billed_ns(after.owed(), group) == figures.cpu_ns
  } by {
    wanted_time_is_billed(after.owed(), differences(before.rows(), after.rows()), group)
  }
}
