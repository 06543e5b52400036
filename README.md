# taskwatch
A task table for a simulated kernel, which monitors can read in small pieces while tasks are born
and die. A cursor presents the table as it stood when it was opened. Each later poll gives just the
differences, including tasks that were born and died in between, so totals stay complete. Tasks are
also accounted for by [group](#groups), with figures that survive a monitor's starting over.

Add it to a Stet program with `stet add PATH/TO/THIS/FOLDER local/taskwatch`.

```stet
import local/taskwatch { Cursor, TaskTable, record_size, unpack_all }

fn print_rest(table: TaskTable, edit cursor: Cursor) {
  var buffer = [u8(0); 64 * record_size]
  while not cursor.is_done() {  // The kernel may change the table between any two reads.
    size = table.read(edit cursor, edit buffer)
    for record in unpack_all(buffer[..size]) {
      Console.print("{record.status.id} {record.event} +{record.cpu_delta_ns} ns")
    }
  }
}

fn main() {
  var table = TaskTable.new(max_tasks: 1024, history_size: 4096)
  shell = table.spawn()
  var cursor = table.open()

  job = table.spawn(shell)
  table.charge(job, 300)
  table.exit(job)
  print_rest(table, edit cursor)  // 1 listed +0 ns

  table.poll(edit cursor)
  print_rest(table, edit cursor)  // 2 born_and_exited +300 ns
}
```

demo/main.stet has a whole monitor, which keeps a total and starts over when it's told to, and an
accountant that bills by group. Build it with `stet build demo/main.stet -o tmp/demo`, and run
`tmp/demo`.

## Calls
| The kernel calls | To |
|-|-|
| `spawn(parent, memory_bytes, group)` | Add a task, and get its `Task` handle. Ids count up from 1 and are never reused. |
| `charge(task, cpu_ns)` | Add to its processor time. |
| `set_state`, `set_memory`, `set_parent` | Change its record. A new parent has to be older than its child. |
| `set_group(task, group)` | Move it to another group. |
| `exit(task, code)` | End it. Its slot is free at once. |
| `status(task)`, `is_alive(task)`, `figures(group)`, `totals` | See the table as it is now. |

| A monitor calls | To |
|-|-|
| `open()` | Get a `Cursor` on a snapshot. Its records are all `listed`. |
| `open_groups()` | Get a `GroupCursor` on a snapshot of the groups. `read` and `poll` take either kind. |
| `read(edit cursor, edit buffer, max_steps)` | Pack the next records, and get their size in bytes. It takes at most `max_steps` steps, 1024 by default, so it can give 0 bytes before `cursor.is_done()`. |
| `poll(edit cursor)` | Move a cursor that's done on to the present. A task cursor then has one record for each task that was `born`, `changed`, `exited` or `born_and_exited`. |

| The operator calls | To |
|-|-|
| `resize_history(size)`, `resize_group_history(size)` | Give the tasks' history, or the groups', [a new size](#resizing-a-history), unless that would grow it past the table's ceiling. |

A cursor is a plain value that the table knows nothing about. There can be any number, none has to
be closed, and a copy reads the same records again. To share a table among cores, put it behind a
lock, as tests/cores.tests does.

**Totals.** Start from `cursor.totals.exited_cpu_ns` at the opening, and add each record's
`cpu_delta_ns`. Whenever the cursor is done, the sum is `cursor.totals.cpu_ns`, which was the
kernel's total when the cursor was opened or last polled.

**History.** Old records go in a ring of `history_size` entries, a power of two. A birth uses one
entry, and so does a task's first change or exit after any task cursor's `open` or `poll`. So a
reader that polls often uses up the ring for slower ones. When an entry that a reader needs has been
overwritten, its `read` and `poll` fail with `ReadError.start_over`. It should then drop what it
knows, and `open` a new cursor, whose totals include the exits that it missed.

Make `history_size` large enough for all the entries that are saved from a reader's `open` or `poll`
until it has read its next poll. With less, that reader may have to start over every time, until
the history is [resized](#resizing-a-history).

## Groups
`TaskTable.new(max_tasks, history_size, group_count, group_history_size)` makes a table with 1 to
65,536 groups, numbered from 0. It has one by default. A spawn that names no group takes its
parent's, or 0 if it has no parent. `set_group` moves just that task, and adoption moves nobody. A
group that the table lacks is refused with `no_such_group`, unless another refusal applies.

| A group's `Figures` | Are |
|-|-|
| `alive` | How many live tasks it has. |
| `exits` | How many tasks exited while they were in it. |
| `memory_bytes` | Its live tasks' memory, or 2^64 - 1 while the true sum is larger. |
| `cpu_ns` | The time that was charged to tasks while they were in it. |

A group cursor is read, polled, copied and refused as a task cursor is, and has the same `totals`.
Its snapshot lists the groups whose figures aren't all zero, in order of number, and takes a step
for every group. A poll gives each group whose figures differ from the last view, in any order.

```stet
var cursor = table.open_groups(), buffer = [u8(0); 64 * record_size]
while not cursor.is_done() {
  size = table.read(edit cursor, edit buffer)
  for record in unpack_all_groups(buffer[..size]) {
    Console.print("group {record.figures.group} has used {record.figures.cpu_ns} ns")
  }
}
```

**Don't bill by adding up task records by group,** as that misplaces a moved task's time. A task's
record has its latest group, but its time may have been charged in others. Use a group cursor.

**Bills.** From zero, a group cursor's `cpu_delta_ns` add up to each group's time, and all together
to `cursor.totals.cpu_ns`. A new cursor reports all of that time again. So after starting over, bill
for `figures.cpu_ns` less what you have billed already, as the demo does.

**The groups' history** is their own, so neither kind of reader uses up the other's. Its size is a
power of two, by default the smallest that's at least twice `group_count`. A group uses one entry
when its figures first change after any group cursor's opening or poll, and the rule for starting
over is as for tasks. With the default, a lone group reader never has to, but one that's beside a
faster group reader may.

A program that doesn't mention groups behaves as it did before there were any. But `Status` has
gained a field and `Refusal` a case, so a pattern or a `match` that lists them all needs one more.

## Resizing a history
Either history can be made larger or smaller at any time. As in `new`, a size that isn't a power of
two panics, so check one that an operator typed with `HistorySize.of(size)`. A resize that would
grow a history past the table's *ceiling* fails with `AboveCeiling`, and changes and allocates
nothing. Catch that, or it passes up to `main` and ends the program like any other failure.

```stet
var table = TaskTable.new(max_tasks: 1024, history_size: 4096, history_ceiling: 1 << 20)
table.resize_history(262_144) catch e { Log.line("not resized: {e}") }
table.resize_group_history(64) catch e { Log.line("not resized: {e}") }
```

Open cursors go on from where they were, even part way through a snapshot or a poll. From then on,
one that's no more than the new size behind carries on, and one that's further behind starts over.
But **growing can't bring back entries that are gone.** A cursor that had already fallen too far
behind, or that a shrink left behind, still has to start over.

A resize uses no entry, isn't an opening or a poll, and leaves the tasks, the figures, the totals
and the other history alone. Resizing to the present size does nothing.

Any other resize allocates a new ring, at 64 bytes an entry, copies the newest entries that fit, and
frees the old ring. So it briefly needs room for both, and if the table is behind a lock, the kernel
waits for it. With a million entries (2^20) in either history, test/resizing.stet measured:

| A resize | Time |
|-|-:|
| From a million entries to two million | 35 ms |
| From two million to a million | 22 ms |
| From a million to one | 0.4 ms |
| From one to a million | 12 ms |

Growing took up to four times as long when the system was slow to supply fresh memory.

**Choosing a ceiling.** `history_ceiling` is a power of two, in entries, and is fixed when the table
is made. The default is 2^24, which is 1 GiB. It applies to each history separately, and only to
growing. So a table can be made with a larger history, which may keep its size or shrink, but can't
then grow back.

A table can't know how much memory is free, so **a resize within the ceiling still ends the program
if the memory isn't there.** Both histories may reach the ceiling, and a resize briefly holds a third
ring, of up to half that size. So choose a ceiling for which the kernel can always spare 160 bytes
an entry. That's 2.5 GiB for the default, which is the peak that was measured by hand. Allow more if
a history starts out above the ceiling, and for freed rings that the runtime may keep.

## Limits
- **A kernel has one table, and never rewinds it.** A cursor or a `Task` isn't checked against its
  table. With another table, a cursor may panic or silently miss changes, and a `Task` may act on
  the wrong task. A copy of a table is another table.
- **A fast reader may make a slow one start over,** even every time. The slow one's totals are
  still right, but it misses exit records.
- **The reader that starts over is the one that's furthest behind** in the history, and not the one
  that opened first. One that stays within the history's size never has to.
- **A task snapshot's length follows the most tasks that were ever alive.** It takes a step for each
  slot that was ever used, so one burst of tasks makes all later snapshots longer.
- **A task snapshot has no records of earlier exits.** Their time is in its `totals.exited_cpu_ns`.
- **The total processor time stops at 2^64 - 1 ns.** That's 584 years, which 1024 busy cores use in
  208 days. A charge that would pass it is refused.
- **The table adopts no orphans.** A child names its dead parent until the kernel calls
  `set_parent`.

## A packed record
A task's record is 48 bytes, and its numbers are little-endian. `Record.unpack` reads one without
allocating. It ignores a live task's exit code.

| Offset | Type | Field |
|-:|-|-|
| 0 | u64 | id |
| 8 | u64 | parent's id, or 0 for none |
| 16 | u64 | processor time, in ns |
| 24 | u64 | the part of that time that this cursor hadn't reported yet |
| 32 | u64 | memory, in bytes |
| 40 | i32 | exit code, or 0 while it's alive |
| 44 | u8 | state: 1 runnable, 2 running, 3 sleeping, 4 blocked, 5 stopped, 6 exited |
| 45 | u8 | event: 1 listed, 2 born, 3 changed, 4 exited, 5 born and exited |
| 46 | u16 | group |

A group's record is 48 bytes too, and `GroupRecord.unpack` reads one.

| Offset | Type | Field |
|-:|-|-|
| 0 | u64 | live tasks |
| 8 | u64 | exits |
| 16 | u64 | memory, in bytes |
| 24 | u64 | processor time, in ns |
| 32 | u64 | the part of that time that this cursor hadn't reported yet |
| 40 | 6 bytes | each 255 |
| 46 | u16 | group |

No state or event is 0 or 255, so each `unpack` refuses the other kind's record, and both refuse 48
zero bytes.

## Speed
`new` allocates 52 bytes for each task and 64 for each entry of history. With four million tasks on
one core of a server, test/scale.stet measured:

| | In table order | At random, while the table changes |
|-|-:|-:|
| A change by the kernel | 3 to 13 ns | 125 ns |
| Reading and unpacking a snapshot's record | 5 ns | 16 ns |
| Reading and unpacking a poll's record | 9 ns | 20 ns |

**What groups cost.** `new` allocates 64 bytes for each group and 64 for each entry of their
history. With the default history, that's 192 bytes for one group and 12 MiB for 65,536. Tasks and
their history take no more room than before.

Every table keeps figures, even with one group, as in the times above. On the same machine without
them, a charge in table order took as long, a spawn 7 ns and not 11, and a change at random 112 ns
and not 125. More groups add no work, but miss the cache more often. With 65,536 of them,
test/groups.stet measured:

| | Time |
|-|-:|
| A charge, in table order | 5 ns |
| A spawn into a random group | 21 ns |
| Moving a random task to a random group and charging it, with an exit and a spawn in one of eight | 290 ns |
| Reading and unpacking a group's record, while the table changes | 12 to 19 ns |

## What's proved
**SPEC.md's promises** hold for a cursor that's used with the table it came from, with any buffer
sizes and step limits, and whatever the kernel, the operator and other readers do between its reads.
A cursor's *view* is the table as it stood at its opening or its latest poll.
- A snapshot lists each task that was alive at its opening exactly once, as it was then, and no
  others.
- A poll reports each task that differs from the cursor's last view exactly once, with the right
  event, status and time, and no others. They come in the order in which they first used an entry
  of history after that view, and a parent's birth comes before its child's.
- The reported times, with the exits before the opening, add up to the kernel's own total.
- A reader is told to start over exactly when it is, or once was, further behind than the size that
  the history had at that moment. It's behind by the entries that were saved since its view, plus
  any that its poll has yet to get past.
- A call saves at most one entry, and none if it changes no task. A task uses at most one until
  **any** task cursor is next opened or polled, so it may use many between one reader's polls.

**Groups,** on the same terms.
- A group's live tasks, exits and memory always agree with the tasks. Its time changes only when a
  task that's in it is charged, and by just that much. The groups' times add up to the total.
- A group snapshot lists each group that wasn't all zero at its opening exactly once, as it was
  then, in order of number, and no others. A poll reports each group that differs from the last view
  exactly once, and no others.
- The times that a group cursor reports add up, from zero, to each group's time and to the total.
- The rule for starting over is the one above, with the groups' history. A move saves at most two
  entries there, any other call at most one, and none if it changes no figure. A group uses at most
  one until any group cursor is next opened or polled.
- Opening, polling and reading one kind of cursor uses up none of the other kind's history.

**Reads,** of either kind of cursor. Their work is proved to be bounded in steps. That a step takes
constant time is [only tested](#whats-only-tested).
- A read takes at most `max_steps` steps. It goes on until its buffer is full, its steps are used or
  its cursor is done, and leaves the rest of the buffer alone.
- Each step gets past exactly one slot, entry or link, so it can neither skip a run nor stand still.
  A snapshot starts with at most `max_tasks` or `group_count` steps to go, and gains at most one for
  each entry that's saved. A poll starts with at most twice its history's size, and gains none.
- `open`, `open_groups`, `poll` and `read` always end, allocate nothing and change no task or group.
  A `read` that fails leaves its cursor and buffer as they were. A `poll` that fails leaves its
  cursor and the table as they were, so it uses up nobody's history.

**The kernel's calls.**
- They always end and allocate nothing. Whether one succeeds doesn't depend on a history, a reader
  or a group's figures, and one that's refused changes nothing.
- One that succeeds makes just the change that it was asked for, and every other task stays as it
  was. Ids are never reused, and a parent is always older than its child.
- The total processor time changes only by what's charged. It always equals the time of all the
  tasks that ever lived, and also the live tasks' time plus `exited_cpu_ns`.

**A resize** of either history.
- No call grows a history past the ceiling, or changes the ceiling. A resize is refused exactly when
  its size is above both the ceiling and that history's present size.
- Otherwise it gives that history the size that was asked for, and no other call changes the size. A
  refused resize, or one to the present size, changes nothing at all.
- It changes no task, no group's figures and no total, and leaves the other history as it was. It
  uses no entry, and doesn't count as an opening or a poll.
- A cursor that's within the new size, and didn't already have to start over, gives the same records
  in the same order, and needs no extra steps.
- It always ends, and doesn't panic if its size is a power of two, however large. The proofs don't
  cover running out of memory, which ends the program.

**Records** have their fields at the offsets above, and read back as exactly what was packed, by
`unpack`, `unpack_all` or `unpack_all_groups`. No bytes can make an `unpack` panic, and it refuses a
wrong size, a task's unknown state or event, or anything but 255 in a group's bytes 40 to 45. A run
is refused if any record in it would be, or is cut off. No bytes unpack as both a task's record and
a group's, or as a run of each, unless the run is empty.

**Panics,** given arguments that are [in range](#whats-checked-at-run-time). `open`, `open_groups`
and `poll` never panic, and nor does `read` with the table's own cursor. The kernel's calls panic
only where they check that the count of births, or of saved entries, still fits in 64 bits.

The claims compare the table with a ledger of all that has happened, which only proofs keep
(ledger.stet). promises.stet defines their words, proved.stet puts them together for a whole
snapshot and a whole poll, and proofs/ has the lemmas.

## What's checked at run time
Each of these panics:
- A count of births or of saved entries that no longer fits in 64 bits, which would take centuries.
- An argument that's out of range: a `max_tasks` outside 1 to 2^32 - 1, a `group_count` outside 1
  to 65,536, a history's size or ceiling that isn't a power of two, a `max_steps` below 1, `exited`
  given to `set_state`, or a buffer for `pack` that isn't 48 bytes.

## What's only tested
- That a step, an opening, a poll and the kernel's calls each take constant time, however many
  tasks, groups and readers there are. The proofs count how far a step moves its cursor, so they
  wouldn't notice a loop that moves nothing. test/bounded.stet times each call at its worst spots,
  in a small table and in a large one.
- That a lone group reader never has to start over with the default history.
- That a refused resize allocates nothing, and that the default ceiling is 2^24.
- Which `Refusal` a refused call gives, and the numbers that stand for states and events.
- Sharing a table among cores, under a lock. The proofs take the calls to be made one at a time.

The tests also compare the table with a plain version that copies everything for each view,
including the order of a task poll's records: on generated steps, on every order of six or seven
steps in a tiny table, and on long random runs. test/scale.stet fills one with four million tasks,
and test/groups.stet spreads as many over 65,536 groups. test/resizing.stet resizes full histories
of a million entries in the middle of a poll.

A resize's time is only measured, and that shrinking gives memory back was measured by hand. The
runtime may keep a freed ring for reuse. It kept one of 16 MiB, and gave those of 64 MiB straight
back to the system.
