// Runs the table beside its plain version, on generated, exhaustive and random series of steps.
import random
import ./steps {
  Amount, Bits, Step, random_step, random_step_with_groups, small_group_steps, small_resizing_steps,
  small_steps,
}
import ./world { World }

test "the table agrees with the plain version" (
  steps: List<Step>,
  max_tasks: Amount,
  bits: Amount,
  group_bits: Amount,
  ceiling_bits: Bits,
) {
  var world = World.new(max_tasks, 1 << (bits - 1), 1 << (group_bits - 1), 1 << ceiling_bits)
  for step in steps { world.take_step(step) }
  world.settle()
}

fn try_all(world: World, steps: [Step], depth: Int) {
  if depth == 0 {
    var settled = copy world
    return settled.settle()
  }

  for step in steps {
    var next = copy world
    next.take_step(step)
    try_all(next, steps, depth - 1)
  }
}

test "it agrees for every order of seven steps on a tiny table" {
  set_time_limit(120s)
  var world = World.new(2, each(1, 2, 4))
  world.take_step(:spawn(0))
  try_all(world, small_steps, 7)
}

test "it agrees for every order of six steps on a task that moves" {
  set_time_limit(120s)
  var world = World.new(1, 1, each(1, 2, 4))
  world.take_step(:spawn(1))
  world.take_step(:open_groups(0))
  world.take_step(:open_groups(1))
  try_all(world, small_group_steps, 6)
}

test "it agrees for every order of seven steps on a history that shrinks and grows" {
  set_time_limit(120s)
  var world = World.new(2, 2)
  world.take_step(:spawn(0))
  world.take_step(:open(0))
  try_all(world, small_resizing_steps, 7)
}

test "it agrees over long runs, in which the ring wraps and readers start over" {
  set_time_limit(120s)
  var world = World.new(each(3, 12), each(4, 16, 64)), rng = random.new(each(1, 2, 3))
  for _ in 0..3000 { world.take_step(random_step(edit rng)) }
  world.settle()
  expect world.tasks.restarts > 0 and world.tasks.records_read > 300
}

test "it agrees over long runs with readers of both kinds" {
  set_time_limit(120s)
  var world = World.new(each(3, 12), 16, each(2, 8)), rng = random.new(each(1, 2, 3))
  for _ in 0..3000 { world.take_step(random_step_with_groups(edit rng)) }
  world.settle()
  expect world.groups.restarts > 0 and world.groups.records_read > 300
}

test "it agrees over long runs in which both histories are resized" {
  set_time_limit(120s)
  ceiling = each(8, 64)
  var world = World.new(each(3, 12), 16, ceiling: ceiling), rng = random.new(each(1, 2, 3))
  for _ in 0..3000 {
    world.take_step(match rng.below(20) {
      0 => :resize(rng.below(7))
      1 => :resize_groups(rng.below(7))
      else => random_step_with_groups(edit rng)
    })
  }

  world.settle()
  expect world.tasks.restarts > 0 and world.tasks.records_read > 300
  expect world.groups.restarts > 0 and world.groups.records_read > 300
  expect (world.resizes_refused > 0) == (ceiling == 8)
}

test "with the default history, a lone group reader never starts over, however slow it is" {
  var world = World.new(6, 1, group_history_size: none), rng = random.new(each(1, 2, 3))
  for _ in 0..3000 {
    step = random_step_with_groups(edit rng)
    if step is not :advance_groups(0 | 1, _, _) { world.take_step(step) }
  }

  expect world.groups.restarts == 0 and world.groups.records_read > 30
}
