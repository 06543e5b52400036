// A kernel and its monitors on several cores, which share the table under a lock.
import cores
import taskwatch {
  AboveCeiling, BadGroupRecord, BadRecord, Cursor, GroupCursor, GroupRecord, HistorySize, ReadError,
  Record, Refusal, Task, TaskTable,
}
import ./helpers { read_some }

locked port Kernel = SharedTable {
  spawn,
  charge,
  set_group,
  exit,
  open,
  poll,
  read,
  open_groups,
  poll_groups,
  read_groups,
  resize,
  cpu_ns,
}

type SharedTable { table: TaskTable }

fn SharedTable.spawn(edit self) -> Task fails Refusal { @table.spawn() }
fn SharedTable.charge(edit self, task: Task, ns: u64) fails Refusal { @table.charge(task, ns) }
fn SharedTable.exit(edit self, task: Task) fails Refusal { @table.exit(task) }
fn SharedTable.open(edit self) -> Cursor { @table.open() }
fn SharedTable.poll(edit self, edit cursor: Cursor) fails ReadError { @table.poll(edit cursor) }

fn SharedTable.read(self, edit cursor: Cursor) -> List<Record> fails ReadError | BadRecord {
  read_some(@table, edit cursor, 1)
}

fn SharedTable.set_group(edit self, task: Task, group: Int) fails Refusal {
  @table.set_group(task, group)
}

fn SharedTable.open_groups(edit self) -> GroupCursor { @table.open_groups() }

fn SharedTable.poll_groups(edit self, edit cursor: GroupCursor) fails ReadError {
  @table.poll(edit cursor)
}

fn SharedTable.read_groups(self, edit cursor: GroupCursor) -> List<GroupRecord>
    fails ReadError | BadGroupRecord {
  read_some(@table, edit cursor, 1)
}

fn SharedTable.resize(edit self, size: HistorySize) fails AboveCeiling {
  @table.resize_history(size)
  @table.resize_group_history(size)
}

fn SharedTable.cpu_ns(self) -> u64 { @table.totals.cpu_ns }

fn run_jobs() {
  for _ in 0..3 {
    job = Kernel.spawn()
    Kernel.charge(job, 3)
    Kernel.charge(job, 4)
    Kernel.exit(job)
  }
}

// Takes a snapshot and three polls, and checks that each one accounts for every task and all time.
fn watch() {
  var cursor = Kernel.open()
  var reported_ns = cursor.totals.exited_cpu_ns, alive = Set<u64>()
  for round in 0..4 {
    if round > 0 { Kernel.poll(edit cursor) }
    while not cursor.is_done() {
      for record in Kernel.read(edit cursor) {
        expect alive.has(record.status.id) == (record.event is :changed | :exited)
        reported_ns += record.cpu_delta_ns
        if record.status.is_alive() {
          alive.add(record.status.id)
        } else {
          expect record.status.cpu_ns == 7
          _ = alive.swap_remove(record.status.id)
        }
      }
    }

    expect reported_ns == cursor.totals.cpu_ns and alive.size == cursor.totals.alive
  }
}

test "monitors' totals add up while other cores run jobs" {
  // These jobs make 24 changes, so only the smaller history can fill.
  history_size = each(2, 32)
  with Kernel = SharedTable { table: TaskTable.new(2, history_size) } {
    simulate(only: [], () => {
      _ = cores.map([0, 1, 2, 3], core => {
        if core < 2 { return run_jobs() }
        watch() catch :start_over { expect history_size == 2 }
      })
    })

    expect Kernel.cpu_ns() == 42
  }
}

fn run_moving_jobs() {
  for _ in 0..3 {
    job = Kernel.spawn()
    Kernel.charge(job, 3)
    Kernel.set_group(job, 1)
    Kernel.charge(job, 4)
    Kernel.exit(job)
  }
}

// A view that mixed two moments would count a moving job in both groups, or in neither.
fn watch_groups() {
  var cursor = Kernel.open_groups()
  var billed_ns = [u64(0); 2], alive = [u64(0); 2]
  for round in 0..4 {
    if round > 0 { Kernel.poll_groups(edit cursor) }
    while not cursor.is_done() {
      for record in Kernel.read_groups(edit cursor) {
        billed_ns[record.figures.group] += record.cpu_delta_ns
        alive[record.figures.group] = record.figures.alive
      }
    }

    expect billed_ns.sum() == cursor.totals.cpu_ns and Int(alive.sum()) == cursor.totals.alive
    expect billed_ns[0] % 3 == 0 and billed_ns[1] % 4 == 0
  }
}

test "accountants' bills add up while other cores move jobs between groups" {
  // Two readers take 8 views, so with two groups only the smaller history can fill.
  history_size = each(2, 16)
  with Kernel = SharedTable { table: TaskTable.new(2, 1, 2, history_size) } {
    simulate(only: [], () => {
      _ = cores.map([0, 1, 2, 3], core => {
        if core < 2 { return run_moving_jobs() }
        watch_groups() catch :start_over { expect history_size == 2 }
      })
    })

    expect Kernel.cpu_ns() == 42
  }
}

test "readers of both kinds carry on while another core resizes the histories" {
  // These jobs make 15 changes to tasks, and 18 to groups, so only the smallest history can fill.
  smallest = each(1, 32)
  with Kernel = SharedTable { table: TaskTable.new(2, 64, 2, 64) } {
    simulate(only: [], () => {
      _ = cores.map([0, 1, 2, 3], core => match core {
        0 => run_moving_jobs()
        1 => for size in [128, smallest, 64, smallest, 128] { Kernel.resize(size) }
        2 => watch() catch :start_over { expect smallest == 1 }
        else => watch_groups() catch :start_over { expect smallest == 1 }
      })
    })

    expect Kernel.cpu_ns() == 21
  }
}
