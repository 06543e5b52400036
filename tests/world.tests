// Takes each step on both the table and its plain version, and checks that they agree.
import taskwatch { AboveCeiling, Cursor, GroupCursor, GroupRecord, Record, Status, Task, TaskTable }
import ./helpers { read_some }
import ./plain {
  Model, group_count, plain_group_changes, plain_group_snapshot, plain_poll, plain_snapshot,
}
import ./steps { Change, Step }

pub data Reader {
  cursor: Cursor,
  // The model at the cursor's view, and the records that the cursor has yet to give.
  view: Model,
  owed: List<Record>,
  // How many entries had been used at the oldest view that the cursor still needs.
  needs_from: Int,
  reported_ns: u64,
}

pub data GroupReader {
  cursor: GroupCursor,
  view: Model,
  owed: List<GroupRecord>,
  is_snapshot: Bool = true,
  needs_from: Int,
  reported_ns: [u64; group_count] = [0; group_count],
}

pub data World {
  table: TaskTable,
  max_tasks: Int,
  model: Model,
  live: List<Task> = [],
  readers: Map<Int, Reader> = Map(),
  restarts: Int = 0,
  records_read: Int = 0,
  group_readers: Map<Int, GroupReader> = Map(),
  group_restarts: Int = 0,
  group_records_read: Int = 0,
  resizes_refused: Int = 0,
}

pub fn World.new(
  max_tasks: Int,
  history_size: Int,
  group_history_size: Int? = none,
  ceiling: Int = 64,
) -> World {
  table = TaskTable.new(max_tasks, history_size, group_count, group_history_size, ceiling)
  World { table, max_tasks, model: Model.new(history_size, group_history_size, ceiling) }
}

pub fn World.take_step(edit self, step: Step) {
  match step {
    :spawn(pick) => @spawn(pick, none)
    :spawn_into(pick, group) => @spawn(pick, group)
    :change(pick, change) => @change(pick, change)
    :open(id) => @open(id)
    :advance(id, room, max_steps) => @advance(id, room, max_steps)
    :open_groups(id) => @open_groups(id)
    :advance_groups(id, room, max_steps) => @advance_groups(id, room, max_steps)
    :resize(bits) => @resize(1 << bits)
    :resize_groups(bits) => @resize_groups(1 << bits)
  }

  expect @table.totals == @model.totals()
  for group in 0..group_count { expect @table.figures(group) == @model.figures[group] }
}

fn World.resize(edit self, size: Int) {
  if @model.task_history.resize(size) { return @table.resize_history(size) }
  expect @table.resize_history(size) fails AboveCeiling { .. }
  @resizes_refused += 1
}

fn World.resize_groups(edit self, size: Int) {
  if @model.group_history.resize(size) { return @table.resize_group_history(size) }
  expect @table.resize_group_history(size) fails AboveCeiling { .. }
  @resizes_refused += 1
}

// Any refusal that isn't expected here fails the test, however far behind the readers are.
fn World.change(edit self, pick: u8, change: Change) {
  if @live.is_empty() { return }
  index = Int(pick) % @live.size
  task = @live[index]
  var status = copy @model.tasks[Int(task.id) - 1]
  match change {
    :charge(ns) => {
      @table.charge(task, ns)
      status.cpu_ns += ns
      @model.charged_ns += ns
      @model.group_ns[status.group] += ns
    }
    :set_state(state) => {
      @table.set_state(task, state)
      status.state = state
    }
    :set_memory(bytes) => {
      @table.set_memory(task, bytes)
      status.memory_bytes = bytes
    }
    :hog_memory(spare_bytes) => {
      status.memory_bytes = u64.max_value() - spare_bytes
      @table.set_memory(task, status.memory_bytes)
    }
    :move(group) => {
      @table.set_group(task, group)
      status.group = u16(group)
    }
    :adopt => if index > 0 {
      @table.set_parent(task, @live[0])
      status.parent = @live[0].id
    }
    :exit(code) => {
      @table.exit(task, code)
      status.state = :exited(code)
      _ = @live.remove(index)
    }
  }

  @model.put(status)
}

fn World.spawn(edit self, pick: u8, group: Int?) {
  parent = @live.get(Int(pick) % (@live.size + 1)).map(task => task)
  if @live.size == @max_tasks {
    expect @table.spawn(parent, group: group) fails :table_full
    return
  }

  @live.push(@table.spawn(parent, pick, group))
  inherited = parent.map(task => @model.tasks[Int(task.id) - 1].group) else 0
  id = u64(@model.tasks.size + 1)
  @model.put(Status {
    id,
    parent: parent?.id else 0,
    state: :runnable,
    cpu_ns: 0,
    memory_bytes: pick,
    group: u16(group else Int(inherited)),
  })
}

fn World.open(edit self, id: Int) {
  cursor = @table.open()
  @model.task_history.take_view()
  @readers[id] = Reader {
    cursor,
    view: @model,
    owed: plain_snapshot(@model.tasks),
    needs_from: @model.task_history.used,
    reported_ns: cursor.totals.exited_cpu_ns,
  }
}

fn World.advance(edit self, id: Int, room: Int, max_steps: Int) {
  var reader = @readers.get(id) else return @open(id)
  view_at = reader.view.task_history.used
  {
    if reader.cursor.is_done() { @poll(edit reader) } else { @read(edit reader, room, max_steps) }
  } catch :start_over {
    expect reader.needs_from < @model.task_history.gone
    @restarts += 1
    return @open(id)
  }

  expect view_at >= @model.task_history.gone
  expect reader.cursor.totals == reader.view.totals()
  if reader.cursor.is_done() {
    expect reader.owed == [] and reader.reported_ns == reader.view.charged_ns
    reader.needs_from = reader.view.task_history.used
  }

  @readers[id] = reader
}

fn World.poll(edit self, edit reader: Reader) {
  // A cursor can be done without ever having been read.
  expect reader.owed == []
  @table.poll(edit reader.cursor)
  @model.task_history.take_view()
  reader.owed = plain_poll(reader.view, @model)
  reader.view = @model
}

fn World.read(edit self, edit reader: Reader, room: Int, max_steps: Int) {
  var stepper = copy reader.cursor
  records = read_some(@table, edit reader.cursor, room, max_steps)
  expect records.size <= max_steps
  expect records == read_step_by_step(@table, edit stepper, room, max_steps)
  expect reader.cursor.is_done() == stepper.is_done()
  for record in records {
    index = reader.owed.find(record) else panic("{record} isn't owed, or came twice")

    // Only a snapshot's records may come in any order.
    expect index == 0 or record.event == :listed
    _ = reader.owed.remove(index)
    reader.reported_ns += record.cpu_delta_ns
    @records_read += 1
  }
}

// A read has to get as far as this does, and no further.
fn read_step_by_step(
  table: TaskTable,
  edit cursor: Cursor,
  room: Int,
  max_steps: Int,
) -> List<Record> {
  var records = List<Record>()
  for _ in 0..max_steps {
    if records.size < room {
      records.append(read_some(table, edit cursor, 1, max_steps: 1))
    }
  }

  records
}

fn World.open_groups(edit self, id: Int) {
  cursor = @table.open_groups()
  @model.group_history.take_view()
  owed = plain_group_snapshot(@model.figures)
  @group_readers[id] = GroupReader {
    cursor,
    view: @model,
    owed,
    needs_from: @model.group_history.used,
  }
}

fn World.advance_groups(edit self, id: Int, room: Int, max_steps: Int) {
  var reader = @group_readers.get(id) else return @open_groups(id)
  view_at = reader.view.group_history.used
  {
    if reader.cursor.is_done() {
      @poll_groups(edit reader)
    } else {
      @read_groups(edit reader, room, max_steps)
    }
  } catch :start_over {
    expect reader.needs_from < @model.group_history.gone
    @group_restarts += 1
    return @open_groups(id)
  }

  expect view_at >= @model.group_history.gone
  expect reader.cursor.totals == reader.view.totals()
  if reader.cursor.is_done() {
    expect reader.owed == [] and reader.reported_ns == reader.view.group_ns
    reader.needs_from = reader.view.group_history.used
  }

  @group_readers[id] = reader
}

fn World.poll_groups(edit self, edit reader: GroupReader) {
  @table.poll(edit reader.cursor)
  @model.group_history.take_view()
  reader.owed = plain_group_changes(reader.view.figures, @model.figures)
  reader.is_snapshot = false
  reader.view = @model
}

fn World.read_groups(edit self, edit reader: GroupReader, room: Int, max_steps: Int) {
  for record in read_some(@table, edit reader.cursor, room, max_steps) {
    index = reader.owed.find(record) else panic("{record} isn't owed, or came twice")

    // Only a poll's records may come in any order.
    expect index == 0 or not reader.is_snapshot
    _ = reader.owed.remove(index)
    reader.reported_ns[record.figures.group] += record.cpu_delta_ns
    @group_records_read += 1
  }
}

// Lets the table rest until every reader has seen all that happened.
pub fn World.settle(edit self) {
  for id in @readers.keys() {
    while @readers[id].view.tasks != @model.tasks or not @readers[id].cursor.is_done() {
      @advance(id, 4, 16)
    }

    expect @readers[id].reported_ns == @table.totals.cpu_ns
  }

  for id in @group_readers.keys() {
    while @group_readers[id].view.figures != @model.figures
        or not @group_readers[id].cursor.is_done() {
      @advance_groups(id, 4, 16)
    }

    expect @group_readers[id].reported_ns.sum() == @table.totals.cpu_ns
  }
}
