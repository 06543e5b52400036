// A kernel runs a build whose jobs are all too short to be seen alive, and a monitor still accounts
// for every nanosecond.
import taskwatch { Cursor, ReadError, Task, TaskTable, record_size, unpack_all }

type Monitor { cursor: Cursor, cpu_ns: u64 }

// The time of tasks that exited before the snapshot has no records, so the sum starts from it.
fn Monitor.open(edit table: TaskTable) -> Monitor {
  cursor = table.open()
  Monitor { cursor, cpu_ns: cursor.totals.exited_cpu_ns }
}

// Reads and prints at most two records. The kernel can run between any two calls.
fn Monitor.read_piece(edit self, table: TaskTable) {
  var buffer = [u8(0); 2 * record_size]
  size = table.read(edit @cursor, edit buffer)
  for record in unpack_all(buffer[..size]) {
    task = record.status
    @cpu_ns += record.cpu_delta_ns
    Console.print("  task {task.id} of {task.parent}: {record.event}, +{record.cpu_delta_ns} ns")
  }
}

fn Monitor.read_rest(edit self, table: TaskTable) {
  while not @cursor.is_done() { @read_piece(table) }
}

fn Monitor.catch_up(edit self, edit table: TaskTable) {
  {
    @read_rest(table)
    Console.print("poll")
    table.poll(edit @cursor)
    @read_rest(table)
  } catch ReadError.start_over {
    Console.print("fell behind, so here's a new snapshot")
    self = Monitor.open(edit table)
    @read_rest(table)
  }

  Console.print("the monitor has counted {@cpu_ns} ns, and the kernel {table.totals.cpu_ns} ns")
}

fn run_jobs(edit table: TaskTable, make: Task, count: Int) {
  for _ in 0..count {
    table.charge(make, 10)
    job = table.spawn(make)
    table.charge(job, 300)
    table.exit(job)
  }
}

fn main() {
  var table = TaskTable.new(max_tasks: 16, history_size: 8)
  init = table.spawn()
  make = table.spawn(init)
  editor = table.spawn(init)
  table.charge(editor, 50)

  // The editor exits halfway through the snapshot, which lists it all the same.
  Console.print("snapshot")
  var monitor = Monitor.open(edit table)
  monitor.read_piece(table)
  table.charge(editor, 5)
  table.exit(editor)
  run_jobs(edit table, make, 2)
  monitor.catch_up(edit table)

  // These are more births than the history holds.
  run_jobs(edit table, make, 100)
  monitor.catch_up(edit table)
}
