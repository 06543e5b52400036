// The groups' figures, which each of the kernel's calls brings up to date as it changes a task.

part of taskwatch

// A group's number has to fit in a task record's last two bytes.
pub type GroupCount = Int where 1 <= it <= 1 << 16

// Each call below writes its group's row just once, so it uses history only if a figure ends up
// different.
type Groups {
  rows: Rows<Figures>,
  // The true sum of each group's memory. It's kept out of the rows, since a change to it that the
  // figure doesn't show is no change to a monitor.
  memory_sums: List<i128>,
}
  claim 1 <= @rows.slots.size <= 1 << 16
  claim @memory_sums.size == @rows.slots.size and @rows.all().size == @rows.slots.size
  claim every group, figures in @rows.all() {
    figures == @rows.slots[group].status and figures.group == group
  }

// A poll may have an entry for each group to visit, and each may get one more while it's read. So
// with this much history, a monitor that has the groups to itself never has to start over.
fn default_group_history_size(count: GroupCount) -> HistorySize {
  claim 2 * count <= result < 4 * count

  1 << (2 * count - 1).bit_width()
}

fn Groups.new(count: GroupCount, history_size: HistorySize) -> Groups {
  slots = List.filled_by(count, group => Version { status: Figures { group: u16(group) } })
  Groups { rows: Rows.new(slots, history_size), memory_sums: List.filled(count, i128(0)) }
}

fn Groups.has(self, group: Int) -> Bool { 0 <= group < @rows.slots.size }

fn Groups.charge(edit self, group: GroupId, cpu_ns: u64) {
  proved require @has(group) and @rows.all()[group].cpu_ns + cpu_ns < 1 << 64

  figures = @rows.slots[group].status
  @rows.set(group, Figures { ..figures, cpu_ns: figures.cpu_ns + cpu_ns })
}

// Counts a task that was born in the group, or has moved in.
fn Groups.join(edit self, group: GroupId, task_bytes: u64) {
  proved require @has(group) and @rows.all()[group].alive < u64.max_value()
  proved require 0 <= @memory_sums[group] <= 1 << 100

  figures = @rows.slots[group].status
  memory_bytes = adjust_memory(edit @memory_sums[group], 0, task_bytes)
  @rows.set(group, Figures { ..figures, alive: figures.alive + 1, memory_bytes })
}

// Stops counting a task that has exited or moved out. The time that it was charged stays.
fn Groups.leave(edit self, group: GroupId, task_bytes: u64, has_exited: Bool) {
  proved require @has(group)
    and @rows.all()[group].alive > 0
    and @rows.all()[group].exits < u64.max_value()
  proved require task_bytes <= @memory_sums[group]

  figures = @rows.slots[group].status
  memory_bytes = adjust_memory(edit @memory_sums[group], task_bytes, 0)
  exits = if has_exited { figures.exits + 1 } else { figures.exits }
  @rows.set(group, Figures { ..figures, alive: figures.alive - 1, exits, memory_bytes })
}

// Counts a change in the memory of one of the group's tasks.
fn Groups.change_memory(edit self, group: GroupId, old_bytes: u64, new_bytes: u64) {
  proved require @has(group) and old_bytes <= @memory_sums[group] <= 1 << 100

  figures = @rows.slots[group].status
  memory_bytes = adjust_memory(edit @memory_sums[group], old_bytes, new_bytes)
  @rows.set(group, Figures { ..figures, memory_bytes })
}

// Returns the figure that shows the new sum.
fn adjust_memory(edit sum: i128, removed: u64, added: u64) -> u64 {
  proved require removed <= sum and sum - removed + added <= i128.max_value()

  sum += i128(added) - i128(removed)
  u64(min(sum, i128(u64.max_value())))
}
