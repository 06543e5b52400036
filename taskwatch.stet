// A task table for a simulated kernel, which monitors can read in small pieces while it changes.

pub module

part cursors, groups, history, ledger, promises, records, rows
part task_rows, task_records
part group_rows, group_records
part proofs/figures
part proofs/kinds
part proofs/plans
part proofs/polls
part proofs/ring
part proofs/snapshots
part proofs/steps
part proofs/sums

// This is kernel code, so a release has to prove each index and sum.
must only panic explicitly

// A slot's number has to fit in a u32.
pub type MaxTasks = Int where 1 <= it < 1 << 32

// Only `exit` can end a task.
pub type LiveState = State where it is not :exited(_)

// The kernel's handle on a task. Use it only with the table that it came from.
pub type Task { pub readonly id: TaskId, slot: u32 }

Task is Equal

// `cpu_ns` is all the processor time that was ever charged, and `exited_cpu_ns` is the part of it
// that went to tasks that have exited.
pub data Totals { alive: Size = 0, cpu_ns: u64 = 0, exited_cpu_ns: u64 = 0 }

// Why the table refused a change. A refusal changes nothing, and no reader can cause one.
pub type Refusal =
  | table_full
  | no_such_task
  | no_such_parent
  | parent_not_older
  | cpu_overflow
  | no_such_group

Refusal is Shown {
  fn text(self) -> Text {
    match self {
      :table_full => "max_tasks tasks are already alive"
      :no_such_task => "the task isn't alive"
      :no_such_parent => "the parent isn't alive"
      :parent_not_older => "a parent has to be older than its child"
      :cpu_overflow => "the total processor time would pass 2^64 - 1 ns"
      :no_such_group => "the table has no group with that number"
    }
  }
}

pub type TaskTable {
  task_rows: Rows<Status>,
  groups: Groups,
  // The items from `totals.alive` on are a stack of the slots that have no live task.
  vacant: List<u32>,
  last_id: TaskId = 0,
  pub readonly totals: Totals = Totals {},
  // The most entries that either history may grow to.
  pub readonly history_ceiling: HistorySize,
}
  claim @tasks().size == @last_id and @task_rows.slots.size < 1 << 32

  // The totals agree with the tasks.
  claim @totals.cpu_ns == charged_ns(@tasks())
  claim @totals.cpu_ns == @totals.exited_cpu_ns + @tasks().sum(live_cpu_ns)
  claim @totals.alive == @tasks().count(task => task.is_alive())
  claim @totals.alive == @task_rows.slots.count(slot => slot.status.is_alive())
  claim @totals.cpu_ns
    == @totals.exited_cpu_ns + @task_rows.slots.sum(slot => live_cpu_ns(slot.status))

  // The groups' figures agree with the tasks, and their times add up to the total.
  claim every task in @tasks() { task.group < @all_figures().size }
  claim every group, figures in @all_figures() {
    figures.alive == alive_in(@tasks(), group)
      and figures.exits == exits_in(@tasks(), group)
      and figures.memory_bytes == min(memory_in(@tasks(), group), (1 << 64) - 1)
      and @groups.memory_sums[group] == memory_in(@tasks(), group)
  }

  claim @totals.cpu_ns == charged_ns(@all_figures())

  // A parent is older than its child, so a walk up the tree always ends.
  claim every task in @tasks() { task.parent < task.id }

  // A new task never takes a live task's slot.
  claim @vacant.size == @task_rows.slots.size
  claim every i in @totals.alive..@vacant.size {
    @vacant[i] < @task_rows.slots.size and not @task_rows.slots[@vacant[i]].status.is_alive()
  }

  claim every i in @totals.alive..@vacant.size {
    every j in @totals.alive..i { @vacant[i] != @vacant[j] }
  }

  // No processor time appears or vanishes, even when a task exits.
  claim every pub method except [charge] { @totals.cpu_ns == old @totals.cpu_ns }

  // Time stays in the group that it was charged in, whoever moves or exits.
  claim every pub method except [charge] {
    every group, was in (old self).all_figures() { @all_figures().get(group)?.cpu_ns == was.cpu_ns }
  }

  // No monitor or resize changes a task or a group, or what the kernel finds through its handle.
  claim every pub method except [
    spawn,
    charge,
    set_state,
    set_memory,
    set_parent,
    set_group,
    exit,
  ] {
    identical(@task_rows.slots, old @task_rows.slots)
      and @tasks() == (old self).tasks()
      and @all_figures() == (old self).all_figures()
      and every task: Task { @status(task) == (old self).status(task) }
  }

  // No call spoils a cursor, however many there are.
  claim every pub method {
    every cursor: Cursor {
      if (old self).owns(cursor) { @owns(cursor) }
    }
  }

  claim every pub method {
    every cursor: GroupCursor {
      if (old self).owns(cursor) { @owns(cursor) }
    }
  }

  // A cursor has to start over just when it has fallen further behind than the size that its
  // history has now, and then for good.
  claim every pub method {
    every cursor: Cursor {
      @has_lost(cursor) == ((old self).has_lost(cursor) or @lag(cursor) > @history_size())
    }
  }

  claim every pub method {
    every cursor: GroupCursor {
      @has_lost(cursor) == ((old self).has_lost(cursor) or @lag(cursor) > @group_history_size())
    }
  }

  // A call adds a step to a cursor's work only by using an entry, so a snapshot can't go on
  // forever.
  claim every pub method {
    every cursor: Cursor {
      if (old self).owns(cursor) {
        @steps_left(cursor) - (old self).steps_left(cursor)
          <= if cursor.pass is :snapshot(_) {
            @task_rows.history.end - old @task_rows.history.end
          } else {
            0
          }
      }
    }
  }

  claim every pub method {
    every cursor: GroupCursor {
      if (old self).owns(cursor) {
        @steps_left(cursor) - (old self).steps_left(cursor)
          <= if cursor.pass is :snapshot(_) {
            @groups.rows.history.end - old @groups.rows.history.end
          } else {
            0
          }
      }
    }
  }

  // A call that changes no task uses no history. A task uses only one entry for each view, as
  // `matches_ledger` says, and only a reader takes a view.
  claim every pub method except [open, poll] {
    @task_rows.history.newest_view == old @task_rows.history.newest_view
  }
  claim every pub method {
    @tasks() != (old self).tasks() or @task_rows.history.end == old @task_rows.history.end
  }

  // The same goes for the groups, and only a reader of groups takes a view of them.
  claim every pub method except [open_groups, poll] {
    @groups.rows.history.newest_view == old @groups.rows.history.newest_view
  }

  claim every pub method {
    @all_figures() != (old self).all_figures()
      or @groups.rows.history.end == old @groups.rows.history.end
  }

  // A history keeps its size until it's resized.
  claim every pub method except [resize_history] { @history_size() == (old self).history_size() }
  claim every pub method except [resize_group_history] {
    @group_history_size() == (old self).group_history_size()
  }

  // No call grows a history past the ceiling, or moves the ceiling.
  claim every pub method {
    @history_ceiling == old @history_ceiling
      and @history_size() <= max((old self).history_size(), @history_ceiling)
      and @group_history_size() <= max((old self).group_history_size(), @history_ceiling)
  }

  // The table keeps its size, and no call uses more than one entry.
  claim every pub method {
    @task_rows.slots.size == old @task_rows.slots.size
      and old @task_rows.history.end <= @task_rows.history.end <= old @task_rows.history.end + 1
  }

  // The same goes for the groups, but a move changes two groups.
  claim every pub method {
    @all_figures().size == (old self).all_figures().size
      and old @groups.rows.history.end
        <= @groups.rows.history.end
        <= old @groups.rows.history.end + 2
  }

  claim every pub method except [set_group] {
    @groups.rows.history.end <= old @groups.rows.history.end + 1
  }

spec fn alive_in(tasks: [Status], group: Int) -> Int {
  tasks.count(task => task.group == group and task.is_alive())
}

spec fn exits_in(tasks: [Status], group: Int) -> Int {
  tasks.count(task => task.group == group and not task.is_alive())
}

spec fn memory_in(tasks: [Status], group: Int) -> Int {
  tasks.sum(task => if task.group == group and task.is_alive() { task.memory_bytes } else { 0 })
}

spec fn live_cpu_ns<R: Row>(status: R) -> Int {
  if status.is_alive() { status.charged_ns() } else { 0 }
}

// The latest status of every task that ever lived, in the order of their ids.
pub spec fn TaskTable.tasks(self) -> [Status] { @task_rows.all() }

// Each group's figures, in the order of their numbers.
pub spec fn TaskTable.all_figures(self) -> [Figures] { @groups.rows.all() }

// This task has this status now, and every other is as it was in `before`.
spec fn TaskTable.differs_by(self, before: TaskTable, task: Task, status: Status) -> Bool {
  @tasks() == put(before.tasks(), task.id, status)
    and @status(task) == (if status.is_alive() { some(status) } else { none })
    and every other: Task { other == task or @status(other) == before.status(other) }
}

// A slot keeps its task's last status until another task moves in, so every vacant one looks
// exited.
const never_used = Status {
  id: 0,
  parent: no_parent,
  state: :exited(0),
  cpu_ns: 0,
  memory_bytes: 0,
}

// Allocates all the memory that the table will use until a history is resized. Unless it's given a
// size, the groups' history is the smallest power of two that's at least twice `group_count`.
// `history_ceiling` only limits resizing, so either history may start out larger.
pub fn TaskTable.new(
  max_tasks: MaxTasks,
  history_size: HistorySize,
  group_count: GroupCount = 1,
  group_history_size: HistorySize? = none,
  history_ceiling: HistorySize = default_history_ceiling,
) -> TaskTable {
  claim result.task_rows.slots.size == max_tasks
    and result.task_rows.history.ring.size == history_size
  claim result.totals == Totals {} and result.tasks() == []
  claim result.history_ceiling == history_ceiling
  claim result.all_figures().size == group_count
  claim every figures in result.all_figures() { is_all_zero(figures) }
  claim if group_history_size is some(size) {
    result.group_history_size() == size
  } else {
    2 * group_count <= result.group_history_size() < 4 * group_count
  }

  TaskTable {
    task_rows: Rows.new(List.filled(max_tasks, Version { status: never_used }), history_size),
    groups: Groups.new(
      group_count,
      group_history_size else default_group_history_size(group_count),
    ),
    vacant: List.filled_by(max_tasks, slot => u32(slot)),
    history_ceiling,
  }
}

// Gives the tasks' history a new size. An open cursor carries on unless it's further behind than
// that, or already had to start over. It allocates a new ring, and frees the old one. It refuses
// to grow the history past `history_ceiling`.
pub fn TaskTable.resize_history(edit self, size: RequestedSize) fails AboveCeiling {
  claim terminates
  claim never panics
  claim succeeds == (size <= (old self).history_size() or size <= @history_ceiling)
  claim if succeeds { @history_size() == size }
  claim identical(self, TaskTable { ..old self, task_rows: @task_rows })
  claim if fails or size == (old self).history_size() { identical(self, old self) }

  @task_rows.history.resize(size, @history_ceiling)
}

// Does the same for the groups' history.
pub fn TaskTable.resize_group_history(edit self, size: RequestedSize) fails AboveCeiling {
  claim terminates
  claim never panics
  claim succeeds == (size <= (old self).group_history_size() or size <= @history_ceiling)
  claim if succeeds { @group_history_size() == size }
  claim identical(self, TaskTable { ..old self, groups: @groups })
  claim if fails or size == (old self).group_history_size() { identical(self, old self) }

  @groups.rows.history.resize(size, @history_ceiling)
}

pub fn TaskTable.is_alive(self, task: Task) -> Bool {
  @task_rows.slots.get(task.slot) is some(slot)
    and slot.status.id == task.id
    and slot.status.is_alive()
}

// Returns a task's status as it is now, or none if it has exited.
pub fn TaskTable.status(self, task: Task) -> Status? {
  claim (result is not none) == @is_alive(task)
  claim if result is some(status) { status.is_alive() and @tasks().get(task.id - 1) == status }

  if @is_alive(task) { @task_rows.slots[task.slot].status } else { none }
}

// Returns a group's figures as they are now, or none if the table has no such group.
pub fn TaskTable.figures(self, group: Int) -> Figures? {
  claim result == @all_figures().get(group)

  @groups.rows.slots.get(group)?.status
}

// Adds a runnable task that has used no processor time yet. Unless it's given a group, it takes its
// parent's, or 0 if it has no parent.
pub fn TaskTable.spawn(
  edit self,
  parent: Task? = none,
  memory_bytes: u64 = 0,
  group: Int? = none,
) -> Task fails Refusal {
  spec has_dead_parent = parent is some(task) and not (old self).is_alive(task)
  spec has_bad_group = group is some(number) and not 0 <= number < (old self).all_figures().size

  claim terminates
  claim never allocates
  claim never panics except [out_of_ids, out_of_positions]
  claim fails == (old @totals.alive == @task_rows.slots.size or has_dead_parent or has_bad_group)
  claim (fails :no_such_group)
    == (has_bad_group and not has_dead_parent and old @totals.alive < @task_rows.slots.size)
  claim if succeeds { @is_alive(result) } else { identical(self, old self) }
  claim if succeeds {
    id = result.id
    parents_group = if parent is some(task) and (old self).status(task) is some(was) {
      was.group
    } else {
      0
    }

    born = Status {
      id,
      parent: parent?.id else 0,
      state: :runnable,
      cpu_ns: 0,
      memory_bytes,
      group: u16(group else parents_group),
    }

    id == old @last_id + 1 and @last_id == id and @differs_by(old self, result, born)
  }

  inherited: GroupId = if parent is some(task) {
    @status(task)?.group else fail :no_such_parent
  } else {
    0
  }

  slot = @vacant.get(@totals.alive) else fail :table_full
  if group is some(number) and not @groups.has(number) { fail :no_such_group }
  id = @last_id.checked_add(1) else out_of_ids()
  parent_id = parent?.id else no_parent
  status = Status {
    id,
    parent: parent_id,
    state: :runnable,
    cpu_ns: 0,
    memory_bytes,
    group: u16(group else inherited),
  }

  @task_rows.add(slot, status)
  @groups.join(status.group, memory_bytes)
  @last_id = id
  @totals.alive += 1
  Task { id, slot }
}

fn out_of_ids() -> never { panic("2^64 tasks would take centuries to spawn") }

// Adds to the processor time that a task has used.
pub fn TaskTable.charge(edit self, task: Task, cpu_ns: u64) fails Refusal {
  claim terminates
  claim never allocates
  claim never panics except [out_of_positions]
  claim succeeds == ((old self).is_alive(task) and old @totals.cpu_ns + cpu_ns < 1 << 64)
  claim if succeeds {
    @totals.cpu_ns == old @totals.cpu_ns + cpu_ns
  } else {
    identical(self, old self)
  }

  claim if succeeds and (old self).status(task) is some(was) {
    @differs_by(old self, task, Status { ..was, cpu_ns: u64(was.cpu_ns + cpu_ns) })
  }

  // It's all billed to the group that the task is in now.
  claim if succeeds and (old self).status(task) is some(was) {
    every group, before in (old self).all_figures() {
      @all_figures().get(group) is some(after)
        and after.cpu_ns == before.cpu_ns + if group == was.group { cpu_ns } else { 0 }
    }
  }

  status = @status(task) else fail :no_such_task
  @totals.cpu_ns = @totals.cpu_ns.checked_add(cpu_ns) else fail :cpu_overflow
  @task_rows.set(task.slot, Status { ..status, cpu_ns: status.cpu_ns + cpu_ns })
  @groups.charge(status.group, cpu_ns)
}

pub fn TaskTable.set_state(edit self, task: Task, state: LiveState) fails Refusal {
  claim terminates
  claim never allocates
  claim never panics except [out_of_positions]
  claim succeeds == (old self).is_alive(task)
  claim if fails { identical(self, old self) }
  claim if succeeds and (old self).status(task) is some(was) {
    @differs_by(old self, task, Status { ..was, state })
  }

  status = @status(task) else fail :no_such_task
  @task_rows.set(task.slot, Status { ..status, state })
}

pub fn TaskTable.set_memory(edit self, task: Task, memory_bytes: u64) fails Refusal {
  claim terminates
  claim never allocates
  claim never panics except [out_of_positions]
  claim succeeds == (old self).is_alive(task)
  claim if fails { identical(self, old self) }
  claim if succeeds and (old self).status(task) is some(was) {
    @differs_by(old self, task, Status { ..was, memory_bytes })
  }

  status = @status(task) else fail :no_such_task
  @task_rows.set(task.slot, Status { ..status, memory_bytes })
  @groups.change_memory(status.group, status.memory_bytes, memory_bytes)
}

// Has an older task adopt this one, as init adopts an orphan.
pub fn TaskTable.set_parent(edit self, task: Task, parent: Task) fails Refusal {
  claim terminates
  claim never allocates
  claim never panics except [out_of_positions]
  claim succeeds
    == ((old self).is_alive(task) and (old self).is_alive(parent) and parent.id < task.id)
  claim if fails { identical(self, old self) }
  claim if succeeds and (old self).status(task) is some(was) {
    @differs_by(old self, task, Status { ..was, parent: parent.id })
  }

  status = @status(task) else fail :no_such_task
  if not @is_alive(parent) { fail :no_such_parent }

  // Otherwise a task could become its own ancestor, and a monitor's walk up the tree wouldn't end.
  if parent.id >= task.id { fail :parent_not_older }
  @task_rows.set(task.slot, Status { ..status, parent: parent.id })
}

// Moves a task to another group. Its children stay where they are, and so does the time that it
// has been charged so far.
pub fn TaskTable.set_group(edit self, task: Task, group: Int) fails Refusal {
  claim terminates
  claim never allocates
  claim never panics except [out_of_positions]
  claim succeeds == ((old self).is_alive(task) and 0 <= group < @all_figures().size)
  claim (fails :no_such_task) == not (old self).is_alive(task)
  claim if fails { identical(self, old self) }
  claim if succeeds and (old self).status(task) is some(was) {
    @differs_by(old self, task, Status { ..was, group: u16(group) })
  }

  status = @status(task) else fail :no_such_task
  if not @groups.has(group) { fail :no_such_group }

  // Leaving and joining one group would use an entry of history for no change.
  if group == Int(status.group) { return }
  @task_rows.set(task.slot, Status { ..status, group: u16(group) })
  @groups.leave(status.group, status.memory_bytes, has_exited: false)
  @groups.join(u16(group), status.memory_bytes)
}

// Ends a task, and frees its slot at once. Its children are left as they are.
pub fn TaskTable.exit(edit self, task: Task, code: i32 = 0) fails Refusal {
  claim terminates
  claim never allocates
  claim never panics except [out_of_positions]
  claim succeeds == (old self).is_alive(task)
  claim if succeeds { not @is_alive(task) } else { identical(self, old self) }
  claim if succeeds and (old self).status(task) is some(was) {
    @differs_by(old self, task, Status { ..was, state: :exited(code) })
  }

  status = @status(task) else fail :no_such_task
  @task_rows.set(task.slot, Status { ..status, state: :exited(code) })
  @groups.leave(status.group, status.memory_bytes, has_exited: true)
  @totals.exited_cpu_ns += status.cpu_ns
  @totals.alive -= 1
  @vacant[@totals.alive] = task.slot
}
