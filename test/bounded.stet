// The claims count a read's steps, but can't see a loop that's hidden in a step or in another call.
// So this times each call at its worst spot, in a small table and in a large one.
import taskwatch { Cursor, GroupCursor, Task, TaskTable, record_size }

const small = 1 << 4
const large = 1 << 18

// A loop over the large table would be thousands of times slower, and noise is far less than this.
const max_slowdown = 50

// What comes just after the cursor's place, in a run that's as long as the table is large.
type Run = vacant_slots | links_back | links_forward | reported_entries | undone_changes

type Call =
  | read
  | open
  | poll
  | read_groups
  | open_groups
  | poll_groups
  | change
  | move
  | spawn_and_exit

// `cursor` is about to enter the run, and `done` has been read to its end. `groups` and
// `groups_done` are the same for a run of groups that are all zero, and the large table has as many
// as it can.
type Scene {
  table: TaskTable,
  task: Task,
  cursor: Cursor,
  done: Cursor,
  groups: GroupCursor,
  groups_done: GroupCursor,
}

fn Scene.new(run: Run, size: Int) -> Scene {
  var table = TaskTable.new(size + 2, 4 * size, group_count: size / 4)
  task = table.spawn()
  others = List.filled_by(size, _ => table.spawn())
  if run is :vacant_slots {
    for other in others { table.exit(other) }
  }

  var cursor = table.open()
  if run is :links_forward | :reported_entries | :undone_changes { finish(table, edit cursor) }
  for other in others {
    match run {
      :vacant_slots => {}
      :undone_changes => {
        table.set_state(other, :sleeping)
        table.set_state(other, :runnable)
      }
      :links_back | :links_forward | :reported_entries => {
        _ = table.open()
        table.charge(task, 1)
      }
    }
  }

  if cursor.is_done() { table.poll(edit cursor) }
  if run is :vacant_slots | :reported_entries {
    while read_step(table, edit cursor) == 0 {}
  }

  var done = copy cursor
  finish(table, edit done)
  var groups = table.open_groups(), buffer = [u8(0); record_size]
  _ = table.read(edit groups, edit buffer)
  var groups_done = copy groups
  while not groups_done.is_done() { _ = table.read(edit groups_done, edit buffer) }
  Scene { table, task, cursor, done, groups, groups_done }
}

fn read_step(table: TaskTable, edit cursor: Cursor) -> Int {
  var buffer = [u8(0); record_size]
  table.read(edit cursor, edit buffer, max_steps: 1)
}

fn finish(table: TaskTable, edit cursor: Cursor) {
  while not cursor.is_done() { _ = read_step(table, edit cursor) }
}

fn Scene.make(edit self, call: Call) {
  match call {
    :read => {
      var cursor = copy @cursor
      if read_step(@table, edit cursor) > 0 or cursor.is_done() { panic("a step left the run") }
    }
    :open => if @table.open().is_done() { panic("the table is empty") }
    :poll => {
      var cursor = copy @done
      @table.poll(edit cursor)
    }
    :read_groups => {
      var cursor = copy @groups, buffer = [u8(0); record_size]
      size = @table.read(edit cursor, edit buffer, max_steps: 1)
      if size > 0 or cursor.is_done() { panic("a step left the run") }
    }
    :open_groups => if @table.open_groups().is_done() { panic("the table has no groups") }
    :poll_groups => {
      var cursor = copy @groups_done
      @table.poll(edit cursor)
    }
    :change => {
      _ = @table.open()
      _ = @table.open_groups()
      @table.charge(@task, 1)
      @table.set_memory(@task, @table.totals.cpu_ns)
      @table.set_state(@task, :running)
    }
    :move => {
      _ = @table.open_groups()
      @table.set_group(@task, 1)
      @table.set_group(@task, 0)
    }
    :spawn_and_exit => {
      job = @table.spawn()
      @table.set_parent(job, @task)
      @table.exit(job)
    }
  }
}

// The best of several tries leaves out the times when the machine was busy with something else.
fn Scene.time(edit self, call: Call) -> Duration {
  var best = 1h
  for _ in 0..10 {
    start = Clock.monotonic()
    for _ in 0..200 { @make(call) }
    best = min(best, Clock.monotonic() - start)
  }

  best
}

fn main() {
  for run in Run.all {
    var small_scene = Scene.new(run, small), large_scene = Scene.new(run, large)

    // The kernel's calls come last, since they use up the cursors' history.
    for call in Call.all {
      small_time = small_scene.time(call)
      large_time = large_scene.time(call)
      Console.print("{call} with {run}: {small_time} when small, {large_time} when large")
      if large_time > max(small_time, 1us) * max_slowdown { panic("{call} slows down with {run}") }
    }
  }
}
