// A task table for a simulated kernel, which monitors can read in small pieces while it changes.
//
// This file has the table, the kernel's calls and then the operator's resizes. A monitor's calls
// are in cursors.stet.

pub module

part cursors, groups, history, ledger, promises, records, rows, table_rules
part task_rows, task_records
part group_rows, group_records
part proofs/figures
part proofs/kinds
part proofs/plans
part proofs/polls
part proofs/ring
part proofs/snapshots
part proofs/steps
part proofs/sums

// This is kernel code, so a release has to prove each index and sum.
must only panic explicitly

// A slot's number has to fit in a u32.
pub type MaxTasks = Int where 1 <= it < 1 << 32

// Only `exit` can end a task.
pub type LiveState = State where it is not :exited(_)

// The kernel's handle on a task. Use it only with the table that it came from.
pub type Task { pub readonly id: TaskId, slot: u32 }

Task is Equal

// `cpu_ns` is all the processor time that was ever charged, and `exited_cpu_ns` is the part of it
// that went to tasks that have exited.
pub data Totals { alive: Size = 0, cpu_ns: u64 = 0, exited_cpu_ns: u64 = 0 }

// Why the table refused a change. A refusal changes nothing, and no reader can cause one.
pub type Refusal =
  | table_full
  | no_such_task
  | no_such_parent
  | parent_not_older
  | cpu_overflow
  | no_such_group

Refusal is Shown {
  fn text(self) -> Text {
    match self {
      :table_full => "max_tasks tasks are already alive"
      :no_such_task => "the task isn't alive"
      :no_such_parent => "the parent isn't alive"
      :parent_not_older => "a parent has to be older than its child"
      :cpu_overflow => "the total processor time would pass 2^64 - 1 ns"
      :no_such_group => "the table has no group with that number"
    }
  }
}

pub type TaskTable {
  task_rows: Rows<Status>,
  groups: Groups,
  // The items from `totals.alive` on are a stack of the slots that have no live task.
  vacant: List<u32>,
  last_id: TaskId = 0,
  pub readonly totals: Totals = Totals {},
  // The most entries that either history may grow to.
  pub readonly history_ceiling: HistorySize,
}
  // table_rules.stet spells out each of the rules that are named here.
  claim @tasks().size == @last_id and @task_rows.slots.size < 1 << 32

  claim @total_is_every_tasks_time()
  claim @total_is_live_and_exited_time()
  claim @counts_live_tasks()
  claim @totals_agree_with_slots()

  claim @tasks_are_in_groups()
  claim @figures_agree_with_tasks()
  claim @total_is_every_groups_time()

  claim @parents_are_older()
  claim @vacant_slots_are_free()

  // Only the kernel changes a row, and only a charge changes a time.
  claim every pub method except [
    spawn,
    charge,
    set_state,
    set_memory,
    set_parent,
    set_group,
    exit,
  ] { @keeps_rows(old self) }

  claim every pub method except [charge] { @keeps_times(old self) }

  // Each of these holds of both histories, and of both kinds of cursor.
  claim every pub method { @keeps_cursors_going(old self) }
  claim every pub method { @saves_only_changes(old self) }
  claim every pub method { @keeps_to_limits(old self) }
  claim every pub method except [open, open_groups, poll] { @takes_no_view(old self) }
  claim every pub method except [resize_history, resize_group_history] {
    @keeps_history_sizes(old self)
  }

  // Here the two differ. A move changes two groups, so it may use two of their entries.
  claim every pub method {
    @uses_entries(old self, most_for_tasks: 1, most_for_groups: 2)
  }
  claim every pub method except [set_group] {
    @uses_entries(old self, most_for_tasks: 1, most_for_groups: 1)
  }

// A slot keeps its task's last status until another task moves in, so every vacant one looks
// exited.
const never_used = Status {
  id: 0,
  parent: no_parent,
  state: :exited(0),
  cpu_ns: 0,
  memory_bytes: 0,
}

// Allocates all the memory that the table will use until a history is resized. Unless it's given a
// size, the groups' history is the smallest power of two that's at least twice `group_count`.
// `history_ceiling` only limits resizing, so either history may start out larger.
pub fn TaskTable.new(
  max_tasks: MaxTasks,
  history_size: HistorySize,
  group_count: GroupCount = 1,
  group_history_size: HistorySize? = none,
  history_ceiling: HistorySize = default_history_ceiling,
) -> TaskTable {
  claim result.task_rows.slots.size == max_tasks
    and result.task_rows.history.ring.size == history_size
  claim result.totals == Totals {} and result.tasks() == []
  claim result.history_ceiling == history_ceiling
  claim result.all_figures().size == group_count
  claim every figures in result.all_figures() { is_all_zero(figures) }
  claim if group_history_size is some(size) {
    result.group_history_size() == size
  } else {
    2 * group_count <= result.group_history_size() < 4 * group_count
  }

  TaskTable {
    task_rows: Rows.new(List.filled(max_tasks, Version { status: never_used }), history_size),
    groups: Groups.new(
      group_count,
      group_history_size else default_group_history_size(group_count),
    ),
    vacant: List.filled_by(max_tasks, slot => u32(slot)),
    history_ceiling,
  }
}

// Adds a runnable task that has used no processor time yet. Unless it's given a group, it takes its
// parent's, or 0 if it has no parent.
pub fn TaskTable.spawn(
  edit self,
  parent: Task? = none,
  memory_bytes: u64 = 0,
  group: Int? = none,
) -> Task fails Refusal {
  spec has_dead_parent = parent is some(task) and not (old self).is_alive(task)
  spec has_bad_group = group is some(number) and not 0 <= number < (old self).all_figures().size

  claim terminates
  claim never allocates
  claim never panics except [out_of_ids, out_of_positions]
  claim fails == (old @totals.alive == @task_rows.slots.size or has_dead_parent or has_bad_group)
  claim (fails :no_such_group)
    == (has_bad_group and not has_dead_parent and old @totals.alive < @task_rows.slots.size)
  claim if succeeds { @is_alive(result) } else { identical(self, old self) }
  claim if succeeds {
    id = result.id
    parents_group = if parent is some(task) and (old self).status(task) is some(was) {
      was.group
    } else {
      0
    }

    born = Status {
      id,
      parent: parent?.id else 0,
      state: :runnable,
      cpu_ns: 0,
      memory_bytes,
      group: u16(group else parents_group),
    }

    id == old @last_id + 1 and @last_id == id and @differs_by(old self, result, born)
  }

  inherited: GroupId = if parent is some(task) {
    @status(task)?.group else fail :no_such_parent
  } else {
    0
  }

  slot = @vacant.get(@totals.alive) else fail :table_full
  if group is some(number) and not @groups.has(number) { fail :no_such_group }
  id = @last_id.checked_add(1) else out_of_ids()
  parent_id = parent?.id else no_parent
  status = Status {
    id,
    parent: parent_id,
    state: :runnable,
    cpu_ns: 0,
    memory_bytes,
    group: u16(group else inherited),
  }

  @task_rows.add(slot, status)
  @groups.join(status.group, memory_bytes)
  @last_id = id
  @totals.alive += 1
  Task { id, slot }
}

fn out_of_ids() -> never { panic("2^64 tasks would take centuries to spawn") }

// Adds to the processor time that a task has used.
pub fn TaskTable.charge(edit self, task: Task, cpu_ns: u64) fails Refusal {
  claim terminates
  claim never allocates
  claim never panics except [out_of_positions]
  claim succeeds == ((old self).is_alive(task) and old @totals.cpu_ns + cpu_ns < 1 << 64)
  claim if succeeds {
    @totals.cpu_ns == old @totals.cpu_ns + cpu_ns
  } else {
    identical(self, old self)
  }

  claim if succeeds and (old self).status(task) is some(was) {
    @differs_by(old self, task, Status { ..was, cpu_ns: u64(was.cpu_ns + cpu_ns) })
  }

  // It's all billed to the group that the task is in now.
  claim if succeeds and (old self).status(task) is some(was) {
    every group, before in (old self).all_figures() {
      @all_figures().get(group) is some(after)
        and after.cpu_ns == before.cpu_ns + if group == was.group { cpu_ns } else { 0 }
    }
  }

  status = @status(task) else fail :no_such_task
  @totals.cpu_ns = @totals.cpu_ns.checked_add(cpu_ns) else fail :cpu_overflow
  @task_rows.set(task.slot, Status { ..status, cpu_ns: status.cpu_ns + cpu_ns })
  @groups.charge(status.group, cpu_ns)
}

pub fn TaskTable.set_state(edit self, task: Task, state: LiveState) fails Refusal {
  claim terminates
  claim never allocates
  claim never panics except [out_of_positions]
  claim succeeds == (old self).is_alive(task)
  claim if fails { identical(self, old self) }
  claim if succeeds and (old self).status(task) is some(was) {
    @differs_by(old self, task, Status { ..was, state })
  }

  status = @status(task) else fail :no_such_task
  @task_rows.set(task.slot, Status { ..status, state })
}

pub fn TaskTable.set_memory(edit self, task: Task, memory_bytes: u64) fails Refusal {
  claim terminates
  claim never allocates
  claim never panics except [out_of_positions]
  claim succeeds == (old self).is_alive(task)
  claim if fails { identical(self, old self) }
  claim if succeeds and (old self).status(task) is some(was) {
    @differs_by(old self, task, Status { ..was, memory_bytes })
  }

  status = @status(task) else fail :no_such_task
  @task_rows.set(task.slot, Status { ..status, memory_bytes })
  @groups.change_memory(status.group, status.memory_bytes, memory_bytes)
}

// Has an older task adopt this one, as init adopts an orphan.
pub fn TaskTable.set_parent(edit self, task: Task, parent: Task) fails Refusal {
  claim terminates
  claim never allocates
  claim never panics except [out_of_positions]
  claim succeeds
    == ((old self).is_alive(task) and (old self).is_alive(parent) and parent.id < task.id)
  claim if fails { identical(self, old self) }
  claim if succeeds and (old self).status(task) is some(was) {
    @differs_by(old self, task, Status { ..was, parent: parent.id })
  }

  status = @status(task) else fail :no_such_task
  if not @is_alive(parent) { fail :no_such_parent }

  // Otherwise a task could become its own ancestor, and a monitor's walk up the tree wouldn't end.
  if parent.id >= task.id { fail :parent_not_older }
  @task_rows.set(task.slot, Status { ..status, parent: parent.id })
}

// Moves a task to another group. Its children stay where they are, and so does the time that it
// has been charged so far.
pub fn TaskTable.set_group(edit self, task: Task, group: Int) fails Refusal {
  claim terminates
  claim never allocates
  claim never panics except [out_of_positions]
  claim succeeds == ((old self).is_alive(task) and 0 <= group < @all_figures().size)
  claim (fails :no_such_task) == not (old self).is_alive(task)
  claim if fails { identical(self, old self) }
  claim if succeeds and (old self).status(task) is some(was) {
    @differs_by(old self, task, Status { ..was, group: u16(group) })
  }

  status = @status(task) else fail :no_such_task
  if not @groups.has(group) { fail :no_such_group }

  // Leaving and joining one group would use an entry of history for no change.
  if group == Int(status.group) { return }
  @task_rows.set(task.slot, Status { ..status, group: u16(group) })
  @groups.leave(status.group, status.memory_bytes, has_exited: false)
  @groups.join(u16(group), status.memory_bytes)
}

// Ends a task, and frees its slot at once. Its children are left as they are.
pub fn TaskTable.exit(edit self, task: Task, code: i32 = 0) fails Refusal {
  claim terminates
  claim never allocates
  claim never panics except [out_of_positions]
  claim succeeds == (old self).is_alive(task)
  claim if succeeds { not @is_alive(task) } else { identical(self, old self) }
  claim if succeeds and (old self).status(task) is some(was) {
    @differs_by(old self, task, Status { ..was, state: :exited(code) })
  }

  status = @status(task) else fail :no_such_task
  @task_rows.set(task.slot, Status { ..status, state: :exited(code) })
  @groups.leave(status.group, status.memory_bytes, has_exited: true)
  @totals.exited_cpu_ns += status.cpu_ns
  @totals.alive -= 1
  @vacant[@totals.alive] = task.slot
}

pub fn TaskTable.is_alive(self, task: Task) -> Bool {
  @task_rows.slots.get(task.slot) is some(slot)
    and slot.status.id == task.id
    and slot.status.is_alive()
}

// Returns a task's status as it is now, or none if it has exited.
pub fn TaskTable.status(self, task: Task) -> Status? {
  claim (result is not none) == @is_alive(task)
  claim if result is some(status) { status.is_alive() and @tasks().get(task.id - 1) == status }

  if @is_alive(task) { @task_rows.slots[task.slot].status } else { none }
}

// Returns a group's figures as they are now, or none if the table has no such group.
pub fn TaskTable.figures(self, group: Int) -> Figures? {
  claim result == @all_figures().get(group)

  @groups.rows.slots.get(group)?.status
}

// Gives the tasks' history a new size. An open cursor carries on unless it's further behind than
// that, or already had to start over. It allocates a new ring, and frees the old one. It refuses
// to grow the history past `history_ceiling`.
pub fn TaskTable.resize_history(edit self, size: RequestedSize) fails AboveCeiling {
  claim terminates
  claim never panics
  claim succeeds == (size <= (old self).history_size() or size <= @history_ceiling)
  claim if succeeds { @history_size() == size }
  claim identical(self, TaskTable { ..old self, task_rows: @task_rows })
  claim if fails or size == (old self).history_size() { identical(self, old self) }

  @task_rows.history.resize(size, @history_ceiling)
}

// Does the same for the groups' history.
pub fn TaskTable.resize_group_history(edit self, size: RequestedSize) fails AboveCeiling {
  claim terminates
  claim never panics
  claim succeeds == (size <= (old self).group_history_size() or size <= @history_ceiling)
  claim if succeeds { @group_history_size() == size }
  claim identical(self, TaskTable { ..old self, groups: @groups })
  claim if fails or size == (old self).group_history_size() { identical(self, old self) }

  @groups.rows.history.resize(size, @history_ceiling)
}
