// Takes each step on both the table and its plain version, and checks that they agree.
import taskwatch { AboveCeiling, Figures, Status, Task, TaskTable }
import ./monitors { Monitors, Watched }
import ./plain { Model, group_count }
import ./steps { Change, Step }

pub data World {
  table: TaskTable,
  max_tasks: Int,
  model: Model,
  live: List<Task> = [],
  tasks: Monitors<Status> = Monitors {},
  groups: Monitors<Figures> = Monitors {},
  resizes_refused: Int = 0,
}

pub fn World.new(
  max_tasks: Int,
  history_size: Int,
  group_history_size: Int? = none,
  ceiling: Int = 64,
) -> World {
  table = TaskTable.new(max_tasks, history_size, group_count, group_history_size, ceiling)
  World { table, max_tasks, model: Model.new(history_size, group_history_size, ceiling) }
}

pub fn World.take_step(edit self, step: Step) {
  match step {
    :spawn(pick) => @spawn(pick, none)
    :spawn_into(pick, group) => @spawn(pick, group)
    :change(pick, change) => @change(pick, change)
    :open(id) => @tasks.open(edit @table, edit @model, id)
    :open_groups(id) => @groups.open(edit @table, edit @model, id)
    :advance(id, room, steps) => @tasks.advance(edit @table, edit @model, id, room, steps)
    :advance_groups(id, room, steps) => @groups.advance(edit @table, edit @model, id, room, steps)
    :resize(bits) => @resize<Status>(1 << bits)
    :resize_groups(bits) => @resize<Figures>(1 << bits)
  }

  expect @table.totals == @model.totals()
  for group in 0..group_count { expect @table.figures(group) == @model.figures[group] }
}

// Lets the table rest until every reader has seen all that happened.
pub fn World.settle(edit self) {
  @tasks.settle(edit @table, edit @model)
  @groups.settle(edit @table, edit @model)
}

// Any refusal that isn't expected here fails the test, however far behind the readers are.
fn World.change(edit self, pick: u8, change: Change) {
  if @live.is_empty() { return }
  index = Int(pick) % @live.size
  task = @live[index]
  var status = copy @model.tasks[Int(task.id) - 1]
  match change {
    :charge(ns) => {
      @table.charge(task, ns)
      status.cpu_ns += ns
      @model.charged_ns += ns
      @model.group_ns[status.group] += ns
    }
    :set_state(state) => {
      @table.set_state(task, state)
      status.state = state
    }
    :set_memory(bytes) => {
      @table.set_memory(task, bytes)
      status.memory_bytes = bytes
    }
    :hog_memory(spare_bytes) => {
      status.memory_bytes = u64.max_value() - spare_bytes
      @table.set_memory(task, status.memory_bytes)
    }
    :move(group) => {
      @table.set_group(task, group)
      status.group = u16(group)
    }
    :adopt => if index > 0 {
      @table.set_parent(task, @live[0])
      status.parent = @live[0].id
    }
    :exit(code) => {
      @table.exit(task, code)
      status.state = :exited(code)
      _ = @live.remove(index)
    }
  }

  @model.put(status)
}

fn World.spawn(edit self, pick: u8, group: Int?) {
  parent = @live.get(Int(pick) % (@live.size + 1)).map(task => task)
  if @live.size == @max_tasks {
    expect @table.spawn(parent, group: group) fails :table_full
    return
  }

  @live.push(@table.spawn(parent, pick, group))
  inherited = parent.map(task => @model.tasks[Int(task.id) - 1].group) else 0
  id = u64(@model.tasks.size + 1)
  @model.put(Status {
    id,
    parent: parent?.id else 0,
    state: :runnable,
    cpu_ns: 0,
    memory_bytes: pick,
    group: u16(group else Int(inherited)),
  })
}

fn World.resize<R: Watched>(edit self, size: Int) {
  if @model.history(R.kind).resize(size) {
    R.resize(edit @table, size)
  } else {
    expect R.resize(edit @table, size) fails AboveCeiling { .. }
    @resizes_refused += 1
  }
}
