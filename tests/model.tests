// Runs the table beside a plain version, which keeps every task that ever lived and copies them all
// for each view.
import random
import taskwatch {
  AboveCeiling, Cursor, Event, Figures, GroupCursor, GroupRecord, LiveState, Record, Status, Task,
  TaskTable, Totals,
}
import ./helpers { read_some }

const group_count = 3

data Model {
  // The task whose id is n is at n - 1.
  tasks: List<Status> = [],
  // The task's id, for each birth and each real change, in order.
  journal: List<u64> = [],
  charged_ns: u64 = 0,
  // By the README's rule, each birth uses an entry, and so does a task's first change after a view.
  entries_used: Int = 0,
  touched_since_view: Set<u64> = Set(),
  // The time that was charged in each group. Its other figures are worked out from the tasks.
  group_ns: [u64; group_count] = [0; group_count],
  // A group uses an entry when its figures first change after a group cursor's view.
  group_entries_used: Int = 0,
  groups_touched_since_view: Set<u16> = Set(),
}

fn is_live(status: Status) -> Bool { status.state is not :exited(_) }

fn Model.put(edit self, status: Status) {
  index = Int(status.id) - 1
  if @tasks.get(index) == status { return }
  if index == @tasks.size { @tasks.push(status) } else { @tasks[index] = status }
  @journal.push(status.id)
  if not @touched_since_view.has(status.id) { @entries_used += 1 }
  @touched_since_view.add(status.id)
}

fn Model.totals(self) -> Totals {
  exited = @tasks.filter(task => not is_live(task))
  Totals {
    alive: @tasks.count(is_live),
    cpu_ns: @charged_ns,
    exited_cpu_ns: exited.sum(task => task.cpu_ns),
  }
}

fn Model.figures(self) -> List<Figures> {
  List.filled_by(group_count, group => {
    members = @tasks.filter(task => Int(task.group) == group)
    live = members.filter(is_live)
    Figures {
      group: u16(group),
      alive: u64(live.size),
      exits: u64(members.size - live.size),
      memory_bytes: u64.of(live.sum(task => i128(task.memory_bytes))) else u64.max_value(),
      cpu_ns: @group_ns[group],
    }
  })
}

fn Model.use_group_entries(edit self, changed: [GroupRecord]) {
  for record in changed {
    if not @groups_touched_since_view.has(record.figures.group) { @group_entries_used += 1 }
    @groups_touched_since_view.add(record.figures.group)
  }
}

// A snapshot is the changes since all the figures were zero.
fn plain_group_changes(before: [Figures], after: [Figures]) -> List<GroupRecord> {
  after.filter(figures => figures != before[figures.group]).map(figures => GroupRecord {
    figures,
    cpu_delta_ns: figures.cpu_ns - before[figures.group].cpu_ns,
  })
}

fn plain_snapshot(tasks: [Status]) -> List<Record> {
  tasks.filter(is_live)
    .map(status => Record { event: :listed, status, cpu_delta_ns: status.cpu_ns })
}

fn plain_changes(before: [Status], after: [Status]) -> List<Record> {
  var records = List<Record>()
  for index, status in after {
    if index >= before.size {
      event: Event = if is_live(status) { :born } else { :born_and_exited }
      records.push(Record { event, status, cpu_delta_ns: status.cpu_ns })
    } else if status != before[index] {
      event: Event = if is_live(status) { :changed } else { :exited }
      records.push(Record { event, status, cpu_delta_ns: status.cpu_ns - before[index].cpu_ns })
    }
  }

  records
}

fn plain_poll(before: Model, after: Model) -> List<Record> {
  journal = after.journal[before.journal.size..]
  plain_changes(before.tasks, after.tasks)
    .sorted_by(record => journal.find(record.status.id) else panic("{record} never changed"))
}

data Reader {
  cursor: Cursor,
  // The model at the cursor's view, and the records that the cursor has yet to give.
  view: Model,
  owed: List<Record>,
  // How many entries had been used at the oldest view that the cursor still needs.
  needs_from: Int,
  reported_ns: u64,
}

data GroupReader {
  cursor: GroupCursor,
  view: Model,
  owed: List<GroupRecord>,
  is_snapshot: Bool = true,
  needs_from: Int,
  reported_ns: [u64; group_count] = [0; group_count],
}

data World {
  table: TaskTable,
  max_tasks: Int,
  history_size: Int,
  group_history_size: Int,
  ceiling: Int,
  model: Model = Model {},
  figures: List<Figures> = Model {}.figures(),
  live: List<Task> = [],
  readers: Map<Int, Reader> = Map(),
  restarts: Int = 0,
  records_read: Int = 0,
  group_readers: Map<Int, GroupReader> = Map(),
  group_restarts: Int = 0,
  group_records_read: Int = 0,
  resizes_refused: Int = 0,
  // The entries before these didn't fit in their history at some moment, so they're gone for good.
  entries_gone: Int = 0,
  group_entries_gone: Int = 0,
}

fn World.new(
  max_tasks: Int,
  history_size: Int,
  group_history_size: Int = 8,
  ceiling: Int = 64,
) -> World {
  table = TaskTable.new(max_tasks, history_size, group_count, group_history_size, ceiling)
  World { table, max_tasks, history_size, group_history_size, ceiling }
}

type Change =
  | charge(u8)
  | set_state(LiveState)
  | set_memory(u8)
  | hog_memory(u8)
  | adopt
  | move(Group)
  | exit(i32)

type Group = Int where 0 <= it < group_count
type ReaderId = Int where 0 <= it <= 2
type Amount = Int where 1 <= it <= 6
type Bits = Int where 0 <= it <= 6

// A u8 picks a live task. To advance is to open a cursor, read it or poll it, whichever comes next.
type Step =
  | spawn(u8)
  | spawn_into(u8, Group)
  | change(u8, Change)
  | open(ReaderId)
  | advance(ReaderId, Amount, Amount)
  | open_groups(ReaderId)
  | advance_groups(ReaderId, Amount, Amount)
  | resize(Bits)
  | resize_groups(Bits)

fn World.take_step(edit self, step: Step) {
  match step {
    :spawn(pick) => @spawn(pick, none)
    :spawn_into(pick, group) => @spawn(pick, group)
    :change(pick, change) => @change(pick, change)
    :open(id) => @open(id)
    :advance(id, room, max_steps) => @advance(id, room, max_steps)
    :open_groups(id) => @open_groups(id)
    :advance_groups(id, room, max_steps) => @advance_groups(id, room, max_steps)
    :resize(bits) => @resize(1 << bits)
    :resize_groups(bits) => @resize_groups(1 << bits)
  }

  expect @table.totals == @model.totals()
  figures = @model.figures()
  for group in 0..group_count { expect @table.figures(group) == figures[group] }
  @model.use_group_entries(plain_group_changes(@figures, figures))
  @figures = figures
  @entries_gone = max(@entries_gone, @model.entries_used - @history_size)
  @group_entries_gone = max(@group_entries_gone, @model.group_entries_used - @group_history_size)
}

fn World.resize(edit self, size: Int) {
  if size > @history_size and size > @ceiling {
    expect @table.resize_history(size) fails AboveCeiling { .. }
    @resizes_refused += 1
  } else {
    @table.resize_history(size)
    @history_size = size
  }
}

fn World.resize_groups(edit self, size: Int) {
  if size > @group_history_size and size > @ceiling {
    expect @table.resize_group_history(size) fails AboveCeiling { .. }
    @resizes_refused += 1
  } else {
    @table.resize_group_history(size)
    @group_history_size = size
  }
}

// Any refusal that isn't expected here fails the test, however far behind the readers are.
fn World.change(edit self, pick: u8, change: Change) {
  if @live.is_empty() { return }
  index = Int(pick) % @live.size
  task = @live[index]
  var status = copy @model.tasks[Int(task.id) - 1]
  match change {
    :charge(ns) => {
      @table.charge(task, ns)
      status.cpu_ns += ns
      @model.charged_ns += ns
      @model.group_ns[status.group] += ns
    }
    :set_state(state) => {
      @table.set_state(task, state)
      status.state = state
    }
    :set_memory(bytes) => {
      @table.set_memory(task, bytes)
      status.memory_bytes = bytes
    }
    :hog_memory(spare_bytes) => {
      status.memory_bytes = u64.max_value() - spare_bytes
      @table.set_memory(task, status.memory_bytes)
    }
    :move(group) => {
      @table.set_group(task, group)
      status.group = u16(group)
    }
    :adopt => if index > 0 {
      @table.set_parent(task, @live[0])
      status.parent = @live[0].id
    }
    :exit(code) => {
      @table.exit(task, code)
      status.state = :exited(code)
      _ = @live.remove(index)
    }
  }

  @model.put(status)
}

fn World.spawn(edit self, pick: u8, group: Int?) {
  parent = @live.get(Int(pick) % (@live.size + 1)).map(task => task)
  if @live.size == @max_tasks {
    expect @table.spawn(parent, group: group) fails :table_full
    return
  }

  @live.push(@table.spawn(parent, pick, group))
  inherited = parent.map(task => @model.tasks[Int(task.id) - 1].group) else 0
  id = u64(@model.tasks.size + 1)
  @model.put(Status {
    id,
    parent: parent?.id else 0,
    state: :runnable,
    cpu_ns: 0,
    memory_bytes: pick,
    group: u16(group else Int(inherited)),
  })
}

fn World.open(edit self, id: Int) {
  cursor = @table.open()
  @model.touched_since_view.clear()
  @readers[id] = Reader {
    cursor,
    view: @model,
    owed: plain_snapshot(@model.tasks),
    needs_from: @model.entries_used,
    reported_ns: cursor.totals.exited_cpu_ns,
  }
}

fn World.advance(edit self, id: Int, room: Int, max_steps: Int) {
  var reader = @readers.get(id) else return @open(id)
  view_at = reader.view.entries_used
  {
    if reader.cursor.is_done() { @poll(edit reader) } else { @read(edit reader, room, max_steps) }
  } catch :start_over {
    expect reader.needs_from < @entries_gone
    @restarts += 1
    return @open(id)
  }

  expect view_at >= @entries_gone
  expect reader.cursor.totals == reader.view.totals()
  if reader.cursor.is_done() {
    expect reader.owed == [] and reader.reported_ns == reader.view.charged_ns
    reader.needs_from = reader.view.entries_used
  }

  @readers[id] = reader
}

fn World.poll(edit self, edit reader: Reader) {
  // A cursor can be done without ever having been read.
  expect reader.owed == []
  @table.poll(edit reader.cursor)
  @model.touched_since_view.clear()
  reader.owed = plain_poll(reader.view, @model)
  reader.view = @model
}

fn World.read(edit self, edit reader: Reader, room: Int, max_steps: Int) {
  var stepper = copy reader.cursor
  records = read_some(@table, edit reader.cursor, room, max_steps)
  expect records.size <= max_steps
  expect records == read_step_by_step(@table, edit stepper, room, max_steps)
  expect reader.cursor.is_done() == stepper.is_done()
  for record in records {
    index = reader.owed.find(record) else panic("{record} isn't owed, or came twice")

    // Only a snapshot's records may come in any order.
    expect index == 0 or record.event == :listed
    _ = reader.owed.remove(index)
    reader.reported_ns += record.cpu_delta_ns
    @records_read += 1
  }
}

// A read has to get as far as this does, and no further.
fn read_step_by_step(
  table: TaskTable,
  edit cursor: Cursor,
  room: Int,
  max_steps: Int,
) -> List<Record> {
  var records = List<Record>()
  for _ in 0..max_steps {
    if records.size < room {
      records.append(read_some(table, edit cursor, 1, max_steps: 1))
    }
  }

  records
}

fn World.open_groups(edit self, id: Int) {
  cursor = @table.open_groups()
  @model.groups_touched_since_view.clear()
  owed = plain_group_changes(Model {}.figures(), @figures)
  @group_readers[id] = GroupReader {
    cursor,
    view: @model,
    owed,
    needs_from: @model.group_entries_used,
  }
}

fn World.advance_groups(edit self, id: Int, room: Int, max_steps: Int) {
  var reader = @group_readers.get(id) else return @open_groups(id)
  view_at = reader.view.group_entries_used
  {
    if reader.cursor.is_done() {
      @poll_groups(edit reader)
    } else {
      @read_groups(edit reader, room, max_steps)
    }
  } catch :start_over {
    expect reader.needs_from < @group_entries_gone
    @group_restarts += 1
    return @open_groups(id)
  }

  expect view_at >= @group_entries_gone
  expect reader.cursor.totals == reader.view.totals()
  if reader.cursor.is_done() {
    expect reader.owed == [] and reader.reported_ns == reader.view.group_ns
    reader.needs_from = reader.view.group_entries_used
  }

  @group_readers[id] = reader
}

fn World.poll_groups(edit self, edit reader: GroupReader) {
  @table.poll(edit reader.cursor)
  @model.groups_touched_since_view.clear()
  reader.owed = plain_group_changes(reader.view.figures(), @figures)
  reader.is_snapshot = false
  reader.view = @model
}

fn World.read_groups(edit self, edit reader: GroupReader, room: Int, max_steps: Int) {
  for record in read_some(@table, edit reader.cursor, room, max_steps) {
    index = reader.owed.find(record) else panic("{record} isn't owed, or came twice")

    // Only a poll's records may come in any order.
    expect index == 0 or not reader.is_snapshot
    _ = reader.owed.remove(index)
    reader.reported_ns[record.figures.group] += record.cpu_delta_ns
    @group_records_read += 1
  }
}

// Lets the table rest until every reader has seen all that happened.
fn World.settle(edit self) {
  for id in @readers.keys() {
    while @readers[id].view.tasks != @model.tasks or not @readers[id].cursor.is_done() {
      @advance(id, 4, 16)
    }

    expect @readers[id].reported_ns == @table.totals.cpu_ns
  }

  for id in @group_readers.keys() {
    while @group_readers[id].view.figures() != @figures or not @group_readers[id].cursor.is_done() {
      @advance_groups(id, 4, 16)
    }

    expect @group_readers[id].reported_ns.sum() == @table.totals.cpu_ns
  }
}

test "the table agrees with the plain version" (
  steps: List<Step>,
  max_tasks: Amount,
  bits: Amount,
  group_bits: Amount,
  ceiling_bits: Bits,
) {
  var world = World.new(max_tasks, 1 << (bits - 1), 1 << (group_bits - 1), 1 << ceiling_bits)
  for step in steps { world.take_step(step) }
  world.settle()
}

const small_steps: List<Step> = [
  :spawn(0),
  :change(1, :charge(1)),
  :change(0, :exit(0)),
  :advance(0, 1, 1),
  :advance(1, 6, 6),
]

const small_group_steps: List<Step> = [
  :change(0, :charge(1)),
  :change(0, :move(0)),
  :change(0, :move(1)),
  :advance_groups(0, 1, 1),
  :advance_groups(1, 6, 6),
]

const small_resizing_steps: List<Step> = [
  :spawn(0),
  :change(0, :exit(0)),
  :advance(0, 1, 1),
  :resize(0),
  :resize(2),
]

fn try_all(world: World, steps: [Step], depth: Int) {
  if depth == 0 {
    var settled = copy world
    return settled.settle()
  }

  for step in steps {
    var next = copy world
    next.take_step(step)
    try_all(next, steps, depth - 1)
  }
}

test "it agrees for every order of seven steps on a tiny table" {
  set_time_limit(120s)
  var world = World.new(2, each(1, 2, 4))
  world.take_step(:spawn(0))
  try_all(world, small_steps, 7)
}

test "it agrees for every order of six steps on a task that moves" {
  set_time_limit(120s)
  var world = World.new(1, 1, each(1, 2, 4))
  world.take_step(:spawn(1))
  world.take_step(:open_groups(0))
  world.take_step(:open_groups(1))
  try_all(world, small_group_steps, 6)
}

test "it agrees for every order of seven steps on a history that shrinks and grows" {
  set_time_limit(120s)
  var world = World.new(2, 2)
  world.take_step(:spawn(0))
  world.take_step(:open(0))
  try_all(world, small_resizing_steps, 7)
}

// Reader 0 is quick, reader 1 is slower, and reader 2 often falls behind.
fn random_step(edit rng: random.Rng) -> Step {
  pick = u8(rng.below(256))
  match rng.below(100) {
    0..=11 => :spawn(pick)
    12..=21 => :change(pick, :exit(i32(rng.below(3))))
    22..=37 => :change(pick, :charge(u8(rng.below(4))))
    38..=43 => :change(pick, :set_state(if rng.below(2) == 0 { :running } else { :sleeping }))
    44..=47 => :change(pick, :set_memory(u8(rng.below(2))))
    48..=49 => :change(pick, :adopt)
    50..=79 => :advance(0, 6, 6)
    80..=95 => :advance(1, 1 + rng.below(6), 1 + rng.below(6))
    else => :advance(2, 1 + rng.below(6), 1 + rng.below(6))
  }
}

test "it agrees over long runs, in which the ring wraps and readers start over" {
  set_time_limit(120s)
  var world = World.new(each(3, 12), each(4, 16, 64)), rng = random.new(each(1, 2, 3))
  for _ in 0..3000 { world.take_step(random_step(edit rng)) }
  world.settle()
  expect world.restarts > 0 and world.records_read > 300
}

// Half the steps are as above. The group readers have those three speeds too.
fn random_step_with_groups(edit rng: random.Rng) -> Step {
  pick = u8(rng.below(256))
  match rng.below(100) {
    0..=49 => random_step(edit rng)
    50..=52 => :spawn_into(pick, rng.below(group_count))
    53..=55 => :change(pick, :exit(0))
    56..=65 => :change(pick, :move(rng.below(group_count)))
    66..=69 => :change(pick, :hog_memory(u8(rng.below(3))))
    70..=86 => :advance_groups(0, 6, 6)
    87..=96 => :advance_groups(1, 1 + rng.below(6), 1 + rng.below(6))
    else => :advance_groups(2, 1 + rng.below(6), 1 + rng.below(6))
  }
}

test "it agrees over long runs with readers of both kinds" {
  set_time_limit(120s)
  var world = World.new(each(3, 12), 16, each(2, 8)), rng = random.new(each(1, 2, 3))
  for _ in 0..3000 { world.take_step(random_step_with_groups(edit rng)) }
  world.settle()
  expect world.group_restarts > 0 and world.group_records_read > 300
}

test "it agrees over long runs in which both histories are resized" {
  set_time_limit(120s)
  var world = World.new(each(3, 12), 16, ceiling: each(8, 64)), rng = random.new(each(1, 2, 3))
  for _ in 0..3000 {
    world.take_step(match rng.below(20) {
      0 => :resize(rng.below(7))
      1 => :resize_groups(rng.below(7))
      else => random_step_with_groups(edit rng)
    })
  }

  world.settle()
  expect world.restarts > 0 and world.records_read > 300
  expect world.group_restarts > 0 and world.group_records_read > 300
  expect (world.resizes_refused > 0) == (world.ceiling == 8)
}

test "with the default history, a lone group reader never starts over, however slow it is" {
  var world = World.new(6, 1), rng = random.new(each(1, 2, 3))
  world.table = TaskTable.new(6, 1, group_count)
  for _ in 0..3000 {
    step = random_step_with_groups(edit rng)
    if step is not :advance_groups(0 | 1, _, _) { world.take_step(step) }
  }

  expect world.group_restarts == 0 and world.group_records_read > 30
}
