// A plain version of the table, which keeps every task that ever lived and copies them all for each
// view. It's written from the README's rules, and shares no code with the package.
import taskwatch { Event, Figures, GroupRecord, Record, Status, Totals }

pub const group_count = 3

// A history that only counts its entries.
pub data PlainHistory {
  size: Int,
  ceiling: Int,
  used: Int = 0,
  // The entries before this didn't fit at some moment, so they're gone for good.
  gone: Int = 0,
  // The ids of tasks, or the numbers of groups.
  touched_since_view: Set<u64> = Set(),
}

// A row uses an entry when it's born, and when it first changes after a view.
fn PlainHistory.note_change(edit self, row: u64) {
  if not @touched_since_view.has(row) { @used += 1 }
  @touched_since_view.add(row)
  @drop_oldest()
}

pub fn PlainHistory.take_view(edit self) { @touched_since_view.clear() }

// Returns false if it's refused.
pub fn PlainHistory.resize(edit self, size: Int) -> Bool {
  if size > @size and size > @ceiling { return false }
  @size = size
  @drop_oldest()
  true
}

fn PlainHistory.drop_oldest(edit self) { @gone = max(@gone, @used - @size) }

pub data Model {
  task_history: PlainHistory,
  group_history: PlainHistory,
  // The task whose id is n is at n - 1.
  tasks: List<Status> = [],
  // The task's id, for each birth and each real change, in order.
  journal: List<u64> = [],
  charged_ns: u64 = 0,
  // The time that was charged in each group. Its other figures are worked out from the tasks.
  group_ns: [u64; group_count] = [0; group_count],
  figures: List<Figures> = zero_figures(),
}

pub fn Model.new(history_size: Int, group_history_size: Int?, ceiling: Int) -> Model {
  var default_size = 1
  while default_size < 2 * group_count { default_size *= 2 }
  Model {
    task_history: PlainHistory { size: history_size, ceiling },
    group_history: PlainHistory { size: group_history_size else default_size, ceiling },
  }
}

pub type Kind = tasks | groups

pub fn Model.history(self, kind: Kind) -> edit PlainHistory {
  match kind {
    :tasks => @task_history
    :groups => @group_history
  }
}

fn zero_figures() -> List<Figures> {
  List.filled_by(group_count, group => Figures { group: u16(group) })
}

fn is_live(status: Status) -> Bool { status.state is not :exited(_) }

// Adds a task, or gives one a new status.
pub fn Model.put(edit self, status: Status) {
  index = Int(status.id) - 1
  if @tasks.get(index) == status { return }
  if index == @tasks.size { @tasks.push(status) } else { @tasks[index] = status }
  @journal.push(status.id)
  @task_history.note_change(status.id)

  figures = @work_out_figures()
  for group in 0..group_count {
    if figures[group] != @figures[group] { @group_history.note_change(u64(group)) }
  }

  @figures = figures
}

pub fn Model.totals(self) -> Totals {
  exited = @tasks.filter(task => not is_live(task))
  Totals {
    alive: @tasks.count(is_live),
    cpu_ns: @charged_ns,
    exited_cpu_ns: exited.sum(task => task.cpu_ns),
  }
}

fn Model.work_out_figures(self) -> List<Figures> {
  List.filled_by(group_count, group => {
    members = @tasks.filter(task => Int(task.group) == group)
    live = members.filter(is_live)
    Figures {
      group: u16(group),
      alive: u64(live.size),
      exits: u64(members.size - live.size),
      memory_bytes: u64.of(live.sum(task => i128(task.memory_bytes))) else u64.max_value(),
      cpu_ns: @group_ns[group],
    }
  })
}

pub fn plain_group_snapshot(figures: [Figures]) -> List<GroupRecord> {
  plain_group_changes(zero_figures(), figures)
}

pub fn plain_group_changes(before: [Figures], after: [Figures]) -> List<GroupRecord> {
  after.filter(figures => figures != before[figures.group]).map(figures => GroupRecord {
    figures,
    cpu_delta_ns: figures.cpu_ns - before[figures.group].cpu_ns,
  })
}

pub fn plain_snapshot(tasks: [Status]) -> List<Record> {
  tasks.filter(is_live)
    .map(status => Record { event: :listed, status, cpu_delta_ns: status.cpu_ns })
}

fn plain_changes(before: [Status], after: [Status]) -> List<Record> {
  var records = List<Record>()
  for index, status in after {
    if index >= before.size {
      event: Event = if is_live(status) { :born } else { :born_and_exited }
      records.push(Record { event, status, cpu_delta_ns: status.cpu_ns })
    } else if status != before[index] {
      event: Event = if is_live(status) { :changed } else { :exited }
      records.push(Record { event, status, cpu_delta_ns: status.cpu_ns - before[index].cpu_ns })
    }
  }

  records
}

pub fn plain_poll(before: Model, after: Model) -> List<Record> {
  journal = after.journal[before.journal.size..]
  plain_changes(before.tasks, after.tasks)
    .sorted_by(record => journal.find(record.status.id) else panic("{record} never changed"))
}
