// The rules that the claims on TaskTable name. Those that take `before` compare the table with how
// it was before a call.
//
// Each rule about the totals or the figures has a claim of its own, since they take a much longer
// search to prove as one.

part of taskwatch

// Totals

spec fn TaskTable.total_is_every_tasks_time(self) -> Bool { @totals.cpu_ns == charged_ns(@tasks()) }

spec fn TaskTable.total_is_live_and_exited_time(self) -> Bool {
  @totals.cpu_ns == @totals.exited_cpu_ns + @tasks().sum(live_cpu_ns)
}

spec fn TaskTable.counts_live_tasks(self) -> Bool {
  @totals.alive == @tasks().count(task => task.is_alive())
}

spec fn TaskTable.totals_agree_with_slots(self) -> Bool {
  slots = @task_rows.slots
  @totals.alive == slots.count(slot => slot.status.is_alive())
    and @totals.cpu_ns == @totals.exited_cpu_ns + slots.sum(slot => live_cpu_ns(slot.status))
}

spec fn live_cpu_ns<R: Row>(status: R) -> Int {
  if status.is_alive() { status.charged_ns() } else { 0 }
}

// No processor time appears or vanishes, and it stays in the group that it was charged in, whoever
// moves or exits.
spec fn TaskTable.keeps_times(self, before: TaskTable) -> Bool {
  @totals.cpu_ns == before.totals.cpu_ns
    and every group, was in before.all_figures() { @all_figures().get(group)?.cpu_ns == was.cpu_ns }
}

// Figures

spec fn TaskTable.tasks_are_in_groups(self) -> Bool {
  every task in @tasks() { task.group < @all_figures().size }
}

spec fn TaskTable.figures_agree_with_tasks(self) -> Bool {
  every group, figures in @all_figures() {
    figures.alive == alive_in(@tasks(), group)
      and figures.exits == exits_in(@tasks(), group)
      and figures.memory_bytes == min(memory_in(@tasks(), group), (1 << 64) - 1)
      and @groups.memory_sums[group] == memory_in(@tasks(), group)
  }
}

spec fn TaskTable.total_is_every_groups_time(self) -> Bool {
  @totals.cpu_ns == charged_ns(@all_figures())
}

spec fn alive_in(tasks: [Status], group: Int) -> Int {
  tasks.count(task => task.group == group and task.is_alive())
}

spec fn exits_in(tasks: [Status], group: Int) -> Int {
  tasks.count(task => task.group == group and not task.is_alive())
}

spec fn memory_in(tasks: [Status], group: Int) -> Int {
  tasks.sum(task => if task.group == group and task.is_alive() { task.memory_bytes } else { 0 })
}

// Tasks and their slots

// So a walk up the tree always ends.
spec fn TaskTable.parents_are_older(self) -> Bool {
  every task in @tasks() { task.parent < task.id }
}

// So a new task never takes a live task's slot.
spec fn TaskTable.vacant_slots_are_free(self) -> Bool {
  @vacant.size == @task_rows.slots.size
    and every i in @totals.alive..@vacant.size {
      @vacant[i] < @task_rows.slots.size and not @task_rows.slots[@vacant[i]].status.is_alive()
    }
    and every i in @totals.alive..@vacant.size {
      every j in @totals.alive..i { @vacant[i] != @vacant[j] }
    }
}

// No task or group has changed, and nor has what the kernel finds through a handle.
spec fn TaskTable.keeps_rows(self, before: TaskTable) -> Bool {
  identical(@task_rows.slots, before.task_rows.slots)
    and @tasks() == before.tasks()
    and @all_figures() == before.all_figures()
    and every task: Task { @status(task) == before.status(task) }
}

// This task has this status now, and every other is as it was in `before`.
spec fn TaskTable.differs_by(self, before: TaskTable, task: Task, status: Status) -> Bool {
  @tasks() == put(before.tasks(), task.id, status)
    and @status(task) == (if status.is_alive() { some(status) } else { none })
    and every other: Task { other == task or @status(other) == before.status(other) }
}

// Cursors

spec fn TaskTable.keeps_cursors_going(self, before: TaskTable) -> Bool {
  @task_rows.keeps_cursors_going(before.task_rows)
    and @groups.rows.keeps_cursors_going(before.groups.rows)
}

spec fn Rows.keeps_cursors_going(self, before: Rows<R>) -> Bool {
  @spoils_no_cursor(before) and @loses_just_late_cursors(before) and @adds_few_steps(before)
}

spec fn Rows.spoils_no_cursor(self, before: Rows<R>) -> Bool {
  every cursor: CursorOn<R> {
    if before.owns(cursor) { @owns(cursor) }
  }
}

// A cursor has to start over just when it has fallen further behind than the size that its history
// has now, and then for good.
spec fn Rows.loses_just_late_cursors(self, before: Rows<R>) -> Bool {
  every cursor: CursorOn<R> {
    @has_lost(cursor) == (before.has_lost(cursor) or @lag(cursor) > @history.ring.size)
  }
}

// A call adds a step to a cursor's work only by using an entry, so a snapshot can't go on forever.
spec fn Rows.adds_few_steps(self, before: Rows<R>) -> Bool {
  every cursor: CursorOn<R> {
    if before.owns(cursor) {
      @steps_left(cursor) - before.steps_left(cursor)
        <= if cursor.pass is :snapshot(_) { @entries_since(before) } else { 0 }
    }
  }
}

// History

spec fn Rows.entries_since(self, before: Rows<R>) -> Int { @history.end - before.history.end }

spec fn TaskTable.uses_entries(
  self,
  before: TaskTable,
  most_for_tasks: Int,
  most_for_groups: Int,
) -> Bool {
  0 <= @task_rows.entries_since(before.task_rows) <= most_for_tasks
    and 0 <= @groups.rows.entries_since(before.groups.rows) <= most_for_groups
}

spec fn TaskTable.saves_only_changes(self, before: TaskTable) -> Bool {
  @task_rows.saves_only_changes(before.task_rows)
    and @groups.rows.saves_only_changes(before.groups.rows)
}

// A call that changes none of these rows uses none of their history.
spec fn Rows.saves_only_changes(self, before: Rows<R>) -> Bool {
  @all() != before.all() or @entries_since(before) == 0
}

// A row uses only one entry for each view, as `matches_ledger` says, so it matters who takes one.
spec fn TaskTable.takes_no_view(self, before: TaskTable) -> Bool {
  @task_rows.history.newest_view == before.task_rows.history.newest_view
    and @groups.rows.history.newest_view == before.groups.rows.history.newest_view
}

spec fn TaskTable.keeps_history_sizes(self, before: TaskTable) -> Bool {
  @history_size() == before.history_size() and @group_history_size() == before.group_history_size()
}

spec fn TaskTable.keeps_to_limits(self, before: TaskTable) -> Bool {
  @history_ceiling == before.history_ceiling
    and @task_rows.keeps_to_limits(before.task_rows, @history_ceiling)
    and @groups.rows.keeps_to_limits(before.groups.rows, @history_ceiling)
}

// There are as many slots as before, and the history hasn't grown past the ceiling.
spec fn Rows.keeps_to_limits(self, before: Rows<R>, ceiling: Int) -> Bool {
  @slots.size == before.slots.size and @history.ring.size <= max(before.history.ring.size, ceiling)
}
