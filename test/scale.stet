// Runs a table of four million tasks, which is as many as Linux allows, while it's being read. It
// checks what's reported, and prints how long each part took. Build it to get useful times.
import random
import taskwatch { Cursor, Record, Task, TaskTable, record_size }
import ./timing { print_time, timed }

const task_count = 1 << 22
const history_size = 1 << 23
const records_per_read = 256

type Kernel { table: TaskTable, tasks: List<Task> = [], rng: random.Rng }

// One event in eight is an exit and a birth, and the rest are charges.
fn Kernel.run(edit self, events: Int) {
  for n in 0..events {
    edit task = @tasks[@rng.below(@tasks.size)]
    if n % 8 == 0 {
      @table.exit(task)
      task = @table.spawn()
    } else {
      @table.charge(task, 1000)
    }
  }
}

type Monitor { cursor: Cursor, alive: Int = 0, cpu_ns: u64 = 0, id_sum: Int = 0, records: Int = 0 }

fn Monitor.read_piece(edit self, table: TaskTable) {
  var buffer = [u8(0); records_per_read * record_size]
  size = table.read(edit @cursor, edit buffer)
  for bytes in buffer[..size].chunks(record_size) {
    record = Record.unpack(bytes)
    gain = match record.event {
      :listed | :born => 1
      :changed | :born_and_exited => 0
      :exited => -1
    }

    @alive += gain
    @id_sum += gain * Int(record.status.id)
    @cpu_ns += record.cpu_delta_ns
    @records += 1
  }
}

// Reads to the end, with this many of the kernel's events between reads. The cursor's view has to
// be of the table as it is now.
fn Monitor.read_all(edit self, edit kernel: Kernel, label: Str, events_between: Int) {
  totals = kernel.table.totals
  id_sum = kernel.tasks.sum(task => Int(task.id))
  var reading = 0s
  @records = 0
  while not @cursor.is_done() {
    start = Clock.monotonic()
    @read_piece(kernel.table)
    reading += Clock.monotonic() - start
    kernel.run(events_between)
  }

  if @alive != totals.alive or @id_sum != id_sum { panic("{label}: the tasks are wrong") }
  if @cpu_ns != totals.cpu_ns { panic("{label}: the time doesn't add up") }
  print_time("{label}, per record", reading, @records)
}

fn main() {
  var kernel = Kernel { table: TaskTable.new(task_count, history_size), rng: random.new(1) }
  timed("spawn", task_count, () => {
    for _ in 0..task_count { kernel.tasks.push(kernel.table.spawn()) }
  })

  var monitor = Monitor { cursor: kernel.table.open() }
  monitor.read_all(edit kernel, "snapshot of a still table", 0)

  timed("charge, saving the old record", task_count, () => {
    for task in kernel.tasks { kernel.table.charge(task, 1) }
  })

  timed("charge, already saved", task_count, () => {
    for task in kernel.tasks { kernel.table.charge(task, 1) }
  })

  kernel.table.poll(edit monitor.cursor)
  monitor.read_all(edit kernel, "poll after every task ran", 0)

  monitor = Monitor { cursor: kernel.table.open() }
  monitor.read_all(edit kernel, "snapshot of a changing table", 128)
  timed("event on a random task", task_count, () => kernel.run(task_count))
  kernel.table.poll(edit monitor.cursor)
  monitor.read_all(edit kernel, "poll after random events", 128)
}
