// A kernel runs a build whose jobs are all too short to be seen alive, and a monitor still accounts
// for every nanosecond. An accountant bills each group for its share, even of jobs that the monitor
// missed.
import taskwatch {
  Cursor, GroupCursor, ReadError, Task, TaskTable, record_size, unpack_all, unpack_all_groups,
}

// Each case's position is its group's number.
type Customer = system | builder | writer

type Monitor { cursor: Cursor, cpu_ns: u64 }

// The time of tasks that exited before the snapshot has no records, so the sum starts from it.
fn Monitor.open(edit table: TaskTable) -> Monitor {
  cursor = table.open()
  Monitor { cursor, cpu_ns: cursor.totals.exited_cpu_ns }
}

// Reads and prints at most two records. The kernel can run between any two calls.
fn Monitor.read_piece(edit self, table: TaskTable) {
  var buffer = [u8(0); 2 * record_size]
  size = table.read(edit @cursor, edit buffer)
  for record in unpack_all(buffer[..size]) {
    task = record.status
    @cpu_ns += record.cpu_delta_ns
    Console.print("  task {task.id} of {task.parent}: {record.event}, +{record.cpu_delta_ns} ns")
  }
}

fn Monitor.read_rest(edit self, table: TaskTable) {
  while not @cursor.is_done() { @read_piece(table) }
}

fn Monitor.catch_up(edit self, edit table: TaskTable) {
  {
    @read_rest(table)
    Console.print("poll")
    table.poll(edit @cursor)
    @read_rest(table)
  } catch ReadError.start_over {
    Console.print("fell behind, so here's a new snapshot")
    self = Monitor.open(edit table)
    @read_rest(table)
  }

  Console.print("the monitor has counted {@cpu_ns} ns, and the kernel {table.totals.cpu_ns} ns")
}

type Accountant { cursor: GroupCursor, billed_ns: List<u64> }

fn Accountant.open(edit table: TaskTable) -> Accountant {
  Accountant { cursor: table.open_groups(), billed_ns: Customer.all.map(_ => u64(0)) }
}

// A new snapshot reports all of a group's time again, so a bill is for the time that has yet to be
// billed, and not for `cpu_delta_ns`.
fn Accountant.bill_rest(edit self, table: TaskTable) {
  var buffer = [u8(0); 2 * record_size]
  while not @cursor.is_done() {
    size = table.read(edit @cursor, edit buffer)
    for record in unpack_all_groups(buffer[..size]) {
      figures = record.figures
      due_ns = figures.cpu_ns - @billed_ns[figures.group]
      @billed_ns[figures.group] = figures.cpu_ns
      Console.print(
        "  {Customer.all[figures.group]}: {due_ns} ns due, exits so far: {figures.exits}"
      )
    }
  }
}

fn Accountant.send_bills(edit self, edit table: TaskTable) {
  Console.print("bills")
  {
    @bill_rest(table)
    table.poll(edit @cursor)
    @bill_rest(table)
  } catch ReadError.start_over {
    @cursor = table.open_groups()
    @bill_rest(table)
  }

  Console.print("the accountant has billed {@billed_ns.sum()} ns in all")
}

fn run_jobs(edit table: TaskTable, make: Task, count: Int) {
  for _ in 0..count {
    table.charge(make, 10)
    job = table.spawn(make)
    table.charge(job, 300)
    table.exit(job)
  }
}

fn main() {
  var table = TaskTable.new(max_tasks: 16, history_size: 8, group_count: Customer.all.size)
  var accountant = Accountant.open(edit table)
  init = table.spawn()
  make = table.spawn(init, group: Int(Customer.builder))
  editor = table.spawn(init, group: Int(Customer.writer))
  table.charge(editor, 50)

  // The editor exits halfway through the snapshot, which lists it all the same.
  Console.print("snapshot")
  var monitor = Monitor.open(edit table)
  monitor.read_piece(table)
  table.charge(editor, 5)
  table.exit(editor)
  run_jobs(edit table, make, 2)
  monitor.catch_up(edit table)
  accountant.send_bills(edit table)

  // These are more births than the history holds.
  run_jobs(edit table, make, 100)
  monitor.catch_up(edit table)

  // What make has used so far stays on the builder's bill.
  table.set_group(make, Int(Customer.writer))
  accountant.send_bills(edit table)
}
