// A plain version of the table, which keeps every task that ever lived and copies them all for each
// view. It's written from the README's rules, and shares no code with the package.
import taskwatch { Event, Figures, GroupRecord, Record, Status, Totals }

pub const group_count = 3

pub data Model {
  // The task whose id is n is at n - 1.
  tasks: List<Status> = [],
  // The task's id, for each birth and each real change, in order.
  journal: List<u64> = [],
  charged_ns: u64 = 0,
  // By the README's rule, each birth uses an entry, and so does a task's first change after a view.
  entries_used: Int = 0,
  touched_since_view: Set<u64> = Set(),
  // The time that was charged in each group. Its other figures are worked out from the tasks.
  group_ns: [u64; group_count] = [0; group_count],
  // A group uses an entry when its figures first change after a group cursor's view.
  group_entries_used: Int = 0,
  groups_touched_since_view: Set<u16> = Set(),
}

fn is_live(status: Status) -> Bool { status.state is not :exited(_) }

pub fn Model.put(edit self, status: Status) {
  index = Int(status.id) - 1
  if @tasks.get(index) == status { return }
  if index == @tasks.size { @tasks.push(status) } else { @tasks[index] = status }
  @journal.push(status.id)
  if not @touched_since_view.has(status.id) { @entries_used += 1 }
  @touched_since_view.add(status.id)
}

pub fn Model.totals(self) -> Totals {
  exited = @tasks.filter(task => not is_live(task))
  Totals {
    alive: @tasks.count(is_live),
    cpu_ns: @charged_ns,
    exited_cpu_ns: exited.sum(task => task.cpu_ns),
  }
}

pub fn Model.figures(self) -> List<Figures> {
  List.filled_by(group_count, group => {
    members = @tasks.filter(task => Int(task.group) == group)
    live = members.filter(is_live)
    Figures {
      group: u16(group),
      alive: u64(live.size),
      exits: u64(members.size - live.size),
      memory_bytes: u64.of(live.sum(task => i128(task.memory_bytes))) else u64.max_value(),
      cpu_ns: @group_ns[group],
    }
  })
}

pub fn Model.use_group_entries(edit self, changed: [GroupRecord]) {
  for record in changed {
    if not @groups_touched_since_view.has(record.figures.group) { @group_entries_used += 1 }
    @groups_touched_since_view.add(record.figures.group)
  }
}

// A snapshot is the changes since all the figures were zero.
pub fn plain_group_changes(before: [Figures], after: [Figures]) -> List<GroupRecord> {
  after.filter(figures => figures != before[figures.group]).map(figures => GroupRecord {
    figures,
    cpu_delta_ns: figures.cpu_ns - before[figures.group].cpu_ns,
  })
}

pub fn plain_snapshot(tasks: [Status]) -> List<Record> {
  tasks.filter(is_live)
    .map(status => Record { event: :listed, status, cpu_delta_ns: status.cpu_ns })
}

fn plain_changes(before: [Status], after: [Status]) -> List<Record> {
  var records = List<Record>()
  for index, status in after {
    if index >= before.size {
      event: Event = if is_live(status) { :born } else { :born_and_exited }
      records.push(Record { event, status, cpu_delta_ns: status.cpu_ns })
    } else if status != before[index] {
      event: Event = if is_live(status) { :changed } else { :exited }
      records.push(Record { event, status, cpu_delta_ns: status.cpu_ns - before[index].cpu_ns })
    }
  }

  records
}

pub fn plain_poll(before: Model, after: Model) -> List<Record> {
  journal = after.journal[before.journal.size..]
  plain_changes(before.tasks, after.tasks)
    .sorted_by(record => journal.find(record.status.id) else panic("{record} never changed"))
}
