// Runs four million tasks in 65,536 groups, which is the most that a table can have, while an
// accountant reads them. It checks the bills, and prints how long each part took. Build it to get
// useful times.
import random
import taskwatch { GroupCursor, GroupRecord, Task, TaskTable, record_size }
import ./timing { print_time, timed }

const task_count = 1 << 22
const group_count = 1 << 16

type Kernel {
  table: TaskTable,
  tasks: List<Task> = [],
  rng: random.Rng,
  // What the kernel itself knows that it charged in each group.
  charged_ns: List<u64> = List.filled(group_count, u64(0)),
}

// Moves a random task to a random group and charges it. One time in eight, it then replaces it.
fn Kernel.run(edit self, events: Int) {
  for n in 0..events {
    edit task = @tasks[@rng.below(@tasks.size)]
    group = @rng.below(group_count)
    @table.set_group(task, group)
    @table.charge(task, 1000)
    @charged_ns[group] += 1000
    if n % 8 == 0 {
      @table.exit(task)
      task = @table.spawn(memory_bytes: 1 << 60, group: group)
    }
  }
}

type Accountant { cursor: GroupCursor, billed_ns: List<u64> = List.filled(group_count, u64(0)) }

// Reads to the end while the kernel runs. The cursor's view has to be of the table as it is now.
fn Accountant.read_all(edit self, edit kernel: Kernel, label: Str) {
  charged_ns = kernel.charged_ns
  var buffer = [u8(0); 256 * record_size], reading = 0s, records = 0
  while not @cursor.is_done() {
    start = Clock.monotonic()
    size = kernel.table.read(edit @cursor, edit buffer)
    for bytes in buffer[..size].chunks(record_size) {
      record = GroupRecord.unpack(bytes)
      @billed_ns[record.figures.group] += record.cpu_delta_ns
      records += 1
    }

    reading += Clock.monotonic() - start
    kernel.run(128)
  }

  if @billed_ns != charged_ns { panic("{label}: a group's bill is wrong") }
  if @billed_ns.sum() != @cursor.totals.cpu_ns { panic("{label}: the time doesn't add up") }
  print_time("{label}, per record", reading, records)
}

fn main() {
  var kernel = Kernel { table: TaskTable.new(task_count, 1 << 16, group_count), rng: random.new(1) }
  timed("spawn into a random group", task_count, () => {
    for _ in 0..task_count {
      kernel.tasks.push(kernel.table.spawn(group: kernel.rng.below(group_count)))
    }
  })

  timed("charge, in table order", task_count, () => {
    for task in kernel.tasks { kernel.table.charge(task, 1) }
  })

  for task in kernel.tasks {
    status = kernel.table.status(task) else panic("no task has exited yet")
    kernel.charged_ns[status.group] += 1
  }

  var accountant = Accountant { cursor: kernel.table.open_groups() }
  accountant.read_all(edit kernel, "snapshot of changing groups")

  // That's 64 changes to each group, and far more exits than the tasks' history holds.
  timed("move and charge a random task", task_count, () => kernel.run(task_count))
  kernel.table.poll(edit accountant.cursor)
  accountant.read_all(edit kernel, "poll after every group changed")
}
