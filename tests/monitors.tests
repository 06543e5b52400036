// Readers of either kind of row, which check all that they're told against the plain version.
import ../taskwatch {
  AboveCeiling, CursorOn, Figures, GroupRecord, Record, Status, TaskTable, Totals,
}
import ./helpers { Readable, read_some }
import ./plain {
  Kind, Model, group_count, plain_group_changes, plain_group_snapshot, plain_poll, plain_snapshot,
}

// All that differs between watching tasks and watching groups.
pub trait Watched: Readable {
  const kind: Kind
  open(edit table: TaskTable) -> CursorOn<Self>
  resize(edit table: TaskTable, size: Int) fails AboveCeiling

  snapshot(model: Model) -> List<Self.Record>
  poll(before: Model, after: Model) -> List<Self.Record>
  const is_snapshot_ordered: Bool
  const is_poll_ordered: Bool

  // A reader adds up its times in accounts. That's one for all the tasks, or one for each group.
  opening_accounts(totals: Totals) -> List<u64>
  bill(record: Self.Record, edit accounts: [u64])
  accounts(model: Model) -> List<u64>
}

pub Status is Watched {
  kind = :tasks
  fn open(edit table: TaskTable) -> CursorOn<Status> { table.open() }
  fn resize(edit table: TaskTable, size: Int) { table.resize_history(size) }

  fn snapshot(model: Model) -> List<Record> { plain_snapshot(model.tasks) }
  fn poll(before: Model, after: Model) -> List<Record> { plain_poll(before, after) }
  is_snapshot_ordered = false
  is_poll_ordered = true

  fn opening_accounts(totals: Totals) -> List<u64> { [totals.exited_cpu_ns] }
  fn bill(record: Record, edit accounts: [u64]) { accounts[0] += record.cpu_delta_ns }
  fn accounts(model: Model) -> List<u64> { [model.charged_ns] }
}

pub Figures is Watched {
  kind = :groups
  fn open(edit table: TaskTable) -> CursorOn<Figures> { table.open_groups() }
  fn resize(edit table: TaskTable, size: Int) { table.resize_group_history(size) }

  fn snapshot(model: Model) -> List<GroupRecord> { plain_group_snapshot(model.figures) }

  fn poll(before: Model, after: Model) -> List<GroupRecord> {
    plain_group_changes(before.figures, after.figures)
  }

  is_snapshot_ordered = true
  is_poll_ordered = false

  fn opening_accounts(_totals: Totals) -> List<u64> { List.filled(group_count, u64(0)) }

  fn bill(record: GroupRecord, edit accounts: [u64]) {
    accounts[record.figures.group] += record.cpu_delta_ns
  }

  fn accounts(model: Model) -> List<u64> { model.group_ns.list() }
}

pub data Reader<R: Watched> {
  cursor: CursorOn<R>,
  // The model at the cursor's view, and the records that the cursor has yet to give.
  view: Model,
  owed: List<R.Record>,
  is_ordered: Bool,
  // How many entries had been used at the oldest view that the cursor still needs.
  needs_from: Int,
  accounts: List<u64>,
}

fn Reader.poll(edit self, edit table: TaskTable, edit model: Model) {
  // A cursor can be done without ever having been read.
  expect @owed == []
  table.poll(edit @cursor)
  model.history(R.kind).take_view()
  @owed = R.poll(@view, model)
  @is_ordered = R.is_poll_ordered
  @view = model
}

// Returns how many records it got.
fn Reader.read(edit self, table: TaskTable, room: Int, max_steps: Int) -> Int {
  var stepper = copy @cursor
  records = read_some(table, edit @cursor, room, max_steps)
  expect records.size <= max_steps
  expect records == read_step_by_step(table, edit stepper, room, max_steps)
  expect @cursor.is_done() == stepper.is_done()
  for record in records {
    index = @owed.find(record) else panic("{record} isn't owed, or came twice")
    expect index == 0 or not @is_ordered
    _ = @owed.remove(index)
    R.bill(record, edit @accounts)
  }

  records.size
}

// A read has to get as far as this does, and no further.
fn read_step_by_step<R: Readable>(
  table: TaskTable,
  edit cursor: CursorOn<R>,
  room: Int,
  max_steps: Int,
) -> List<R.Record> {
  var records = List<R.Record>()
  for _ in 0..max_steps {
    if records.size < room {
      records.append(read_some(table, edit cursor, 1, max_steps: 1))
    }
  }

  records
}

// The readers of one history, with counts that show whether a run got anywhere.
pub data Monitors<R: Watched> {
  readers: Map<Int, Reader<R>> = Map(),
  restarts: Int = 0,
  records_read: Int = 0,
}

pub fn Monitors.open(edit self, edit table: TaskTable, edit model: Model, id: Int) {
  cursor = R.open(edit table)
  model.history(R.kind).take_view()
  @readers[id] = Reader {
    cursor,
    view: model,
    owed: R.snapshot(model),
    is_ordered: R.is_snapshot_ordered,
    needs_from: model.history(R.kind).used,
    accounts: R.opening_accounts(cursor.totals),
  }
}

pub fn Monitors.advance(
  edit self,
  edit table: TaskTable,
  edit model: Model,
  id: Int,
  room: Int,
  max_steps: Int,
) {
  var reader = @readers.get(id) else return @open(edit table, edit model, id)
  view_at = reader.view.history(R.kind).used
  {
    if reader.cursor.is_done() {
      reader.poll(edit table, edit model)
    } else {
      @records_read += reader.read(table, room, max_steps)
    }
  } catch :start_over {
    expect reader.needs_from < model.history(R.kind).gone
    @restarts += 1
    return @open(edit table, edit model, id)
  }

  expect view_at >= model.history(R.kind).gone
  expect reader.cursor.totals == reader.view.totals()
  if reader.cursor.is_done() {
    expect reader.owed == [] and reader.accounts == R.accounts(reader.view)
    reader.needs_from = reader.view.history(R.kind).used
  }

  @readers[id] = reader
}

pub fn Monitors.settle(edit self, edit table: TaskTable, edit model: Model) {
  for id in @readers.keys() {
    while not @readers[id].cursor.is_done() or not R.poll(@readers[id].view, model).is_empty() {
      @advance(edit table, edit model, id, 4, 16)
    }

    expect @readers[id].accounts.sum() == table.totals.cpu_ns
  }
}
