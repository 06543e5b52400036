# taskwatch
This Stet package is a task table for a simulated kernel. Monitors can read it in small pieces while
tasks are born and die, without missing a short job or counting one twice. A monitor first reads a
*snapshot* of the table as it stood at one moment. Each later *poll* gives just the differences,
including tasks that were born and died in between. The table also accounts for tasks by group.

## An example
With this package in a folder named taskwatch, make a program beside it.

```sh
stet new watcher tool empty
cd watcher
stet add ../taskwatch local/taskwatch
```

Put this in src/main.stet.

```stet
import local/taskwatch { Cursor, TaskTable, record_size, unpack_all }

fn print_rest(table: TaskTable, edit cursor: Cursor) {
  var buffer = [u8(0); 64 * record_size]
  while not cursor.is_done() {  // The kernel may change the table between any two reads.
    size = table.read(edit cursor, edit buffer)
    for record in unpack_all(buffer[..size]) {
      Console.print("task {record.status.id}: {record.event}, +{record.cpu_delta_ns} ns")
    }
  }
}

fn main() {
  var table = TaskTable.new(max_tasks: 1024, history_size: 4096)
  shell = table.spawn()
  var cursor = table.open()

  // This job comes and goes after the opening, so it's in the poll and not in the snapshot.
  job = table.spawn(shell)
  table.charge(job, 300)
  table.exit(job)
  print_rest(table, edit cursor)

  table.poll(edit cursor)
  print_rest(table, edit cursor)
}
```

Then `stet run src/main.stet` prints this.

```text
task 1: listed, +0 ns
task 2: born_and_exited, +300 ns
```

demo/main.stet has a monitor that keeps a total and starts over when it's told to, and an accountant
that bills by group. Run it from this folder with `stet run demo/main.stet`.

## How it works
- A *slot* is a place in the table for one task. When the task exits, a later one may take its slot.
- A *cursor* is a reader's place in a snapshot or a poll. It's a plain value that the table knows
  nothing about, so there can be any number, none has to be closed, and a copy reads the same
  records again.
- A cursor's *view* is the table as it stood when the cursor was opened or last polled.
- The *history* is a ring of old records, called *entries*, from which cursors work out their views.
  When it's full, the oldest entry is overwritten, so the kernel never waits for a reader.
- A *step* is a read's unit of work. It visits one slot, group or entry, or follows one link between
  two versions of a record, and gives at most one record.

| The kernel calls | To |
|-|-|
| `spawn(parent, memory_bytes, group)` | Add a task, and get its `Task` handle. Ids count up from 1. |
| `charge(task, cpu_ns)` | Add to its processor time. |
| `set_state`, `set_memory`, `set_parent`, `set_group` | Change its record. A new parent has to be older than its child. |
| `exit(task, code)` | End it, and free its slot at once. |
| `status(task)`, `is_alive(task)`, `figures(group)`, `totals` | See the table as it is now. |

| A monitor calls | To |
|-|-|
| `open()`, `open_groups()` | Get a `Cursor` on a snapshot of the tasks, or a `GroupCursor` on one of the groups. |
| `read(edit cursor, edit buffer, max_steps)` | Pack the next records, and get their size in bytes. It takes at most `max_steps` steps, 1024 by default, so it can give 0 bytes before `cursor.is_done()`. |
| `poll(edit cursor)` | Move a cursor that's done on to the present. |

A snapshot's tasks are all `listed`, and a poll's were `born`, `changed`, `exited` or
`born_and_exited`. To keep a total, start from `cursor.totals.exited_cpu_ns` at the opening, and add
each record's `cpu_delta_ns`. Whenever the cursor is done, the sum is `cursor.totals.cpu_ns`, which
is the kernel's total in that view. To share a table among cores, put it behind a lock, as
tests/cores.tests does.

## Groups
A table has one group unless `new` is given a `group_count`, and groups are numbered from 0. A spawn
that names no group takes its parent's, or 0 if it has no parent. `set_group` moves just that task,
and adoption moves nobody. A group that the table lacks is refused with `no_such_group`, unless
another refusal applies.

A group's `Figures` count its live tasks, and the tasks that exited while they were in it. They also
have the time that was charged to tasks while they were in it, and its live tasks' memory, which is
shown as 2^64 - 1 while the true sum is larger.

A group cursor is used and refused as a task cursor is, and has the same `totals`, but its records
are unpacked with `unpack_all_groups`. Its snapshot takes a step for every group, and lists those
that aren't all zero, in order of number. A poll's groups come in any order.

**Don't bill by adding up task records by group.** A task's record has its latest group, but its
time may have been charged in others. Use a group cursor, whose `cpu_delta_ns` add up from zero to
each group's time. A new cursor reports all of that time again. So after starting over, bill for
`figures.cpu_ns` less what you have billed already, as the demo does.

## Choosing a history's size
A birth uses one entry, and so does a task's first change or exit after any task cursor's `open` or
`poll`. When an entry that a reader needs is gone, its `read` and `poll` fail with
`ReadError.start_over`. It should then drop what it knows and open a new cursor, whose totals
include the exits that it missed.

Make `history_size` a power of two that's large enough for all the entries that are saved from a
reader's `open` or `poll` until it has read its next poll. With less, that reader may have to start
over every time.

The groups have a history of their own. A group uses one entry when its figures first change after
any group cursor's opening or poll. By default, `group_history_size` is the smallest power of two
that's at least twice `group_count`. A lone group reader then never has to start over, but one
that's beside a faster group reader may.

### Resizing
An operator can call `resize_history(size)` or `resize_group_history(size)` at any time. A size that
isn't a power of two panics, so check one that was typed with `HistorySize.of(size)`. A resize that
would grow a history past the table's *ceiling* fails with `AboveCeiling`. Catch that, or it passes
up to `main` and ends the program like any other failure.

```stet
table.resize_history(262_144) catch e { Log.line("not resized: {e}") }
```

An open cursor goes on from where it was, unless it's further behind than the new size. But
**growing can't bring back entries that are gone.** A cursor that had already fallen too far behind,
or that a shrink left behind, still has to start over.

A resize to a new size allocates a ring, copies the newest entries that fit, and frees the old ring.
So it briefly needs room for both, and if the table is behind a lock, the kernel waits for it.

### Choosing a ceiling
`new` takes a `history_ceiling`, which is a power of two and can't be changed later. The default is
2^24 entries, which take 1 GiB. It applies to each history separately, and only to growing. So a
table can be made with a larger history, which may keep its size or shrink, but can't grow back.

A table can't know how much memory is free, so **a resize within the ceiling still ends the program
if the memory isn't there.** Both histories may reach the ceiling, and a resize briefly holds a
third ring, of up to half that size. So choose a ceiling for which the kernel can always spare 160
bytes an entry, which is 2.5 GiB for the default. Allow more if a history starts out above the
ceiling, and for freed rings that the runtime may keep.

## Limits
- **A kernel has one table, and never rewinds it.** A cursor or a `Task` isn't checked against its
  table. With another table, a cursor may panic or silently miss changes, and a `Task` may act on
  the wrong task. A copy of a table is another table.
- **A fast reader may make a slow one start over,** even every time, since its polls use up the
  history. The slow one's totals are still right, but it misses exit records.
- **The reader that starts over is the one that's furthest behind** in the history, and not the one
  that opened first. One that stays within the history's size never has to.
- **A task snapshot's length follows the most tasks that were ever alive.** It takes a step for each
  slot that was ever used, so one burst of tasks makes all later snapshots longer.
- **A task snapshot has no records of earlier exits.** Their time is in its `totals.exited_cpu_ns`.
- **The total processor time stops at 2^64 - 1 ns.** That's 584 years, which 1024 busy cores use in
  208 days. A charge that would pass it is refused.
- **The table adopts no orphans.** A child names its dead parent until the kernel calls
  `set_parent`.
- **An argument that's out of range panics.** That means a `max_tasks` outside 1 to 2^32 - 1, a
  `group_count` outside 1 to 65,536, a history's size or ceiling that isn't a power of two, a
  `max_steps` below 1, `exited` given to `set_state`, or a buffer for `pack` that isn't 48 bytes.
- **The table panics if its count of births or of entries outgrows 64 bits,** which would take
  centuries.

## Packed records
A record is 48 bytes, and its numbers are little-endian. `Record.unpack` reads a task's without
allocating, and ignores a live task's exit code.

| Offset | Type | A task's field |
|-:|-|-|
| 0 | u64 | id |
| 8 | u64 | parent's id, or 0 for none |
| 16 | u64 | processor time, in ns |
| 24 | u64 | the part of that time that this cursor hadn't reported yet |
| 32 | u64 | memory, in bytes |
| 40 | i32 | exit code, or 0 while it's alive |
| 44 | u8 | state: 1 runnable, 2 running, 3 sleeping, 4 blocked, 5 stopped, 6 exited |
| 45 | u8 | event: 1 listed, 2 born, 3 changed, 4 exited, 5 born and exited |
| 46 | u16 | group |

`GroupRecord.unpack` reads a group's. No state or event is 0 or 255, so each `unpack` refuses the
other kind's record, and both refuse 48 zero bytes.

| Offset | Type | A group's field |
|-:|-|-|
| 0 | u64 | live tasks |
| 8 | u64 | exits |
| 16 | u64 | memory, in bytes |
| 24 | u64 | processor time, in ns |
| 32 | u64 | the part of that time that this cursor hadn't reported yet |
| 40 | 6 bytes | each 255 |
| 46 | u16 | group |

## Memory and speed
`new` allocates 52 bytes for each slot, 64 for each group and 64 for each entry of either history.
Shrinking a history may not give its memory back. When this was measured by hand, the runtime kept a
freed ring of 16 MiB for reuse, and gave those of 64 MiB straight back to the system.

The scripts in test/, built with `stet build`, measured these times on one core of a server. More
groups add no work, but miss the cache more often. Growing took up to four times as long when the
system was slow to supply fresh memory.

| Script | Operation | Time |
|-|-|-:|
| scale.stet, with four million tasks | A change by the kernel, in table order | 3 to 13 ns |
| | A change to a random task | 125 ns |
| | Reading and unpacking a snapshot's record | 5 ns |
| | The same, while the table changes at random | 16 ns |
| | Reading and unpacking a poll's record | 9 ns |
| | The same, while the table changes at random | 20 ns |
| groups.stet, with as many in 65,536 groups | A charge, in table order | 5 ns |
| | A spawn into a random group | 21 ns |
| | A random move and a charge, with an exit and a spawn in one of eight | 290 ns |
| | Reading and unpacking a group's record, while the table changes | 12 to 19 ns |
| resizing.stet, with either history | Growing from a million entries to two million | 35 ms |
| | Shrinking from two million to a million | 22 ms |
| | Shrinking from a million to one | 0.4 ms |
| | Growing from one to a million | 12 ms |

## What's proved
`stet prove` proves all of this, for arguments that are in range and a cursor that's used with the
table that it came from. It holds for any buffer sizes and step limits, and whatever the kernel, the
operator and other readers do between reads. The proofs don't cover running out of memory.

**Readers see one moment, and their times add up.**
- A snapshot lists each task that was alive at its opening exactly once, as it was then, and no
  others. A group snapshot does the same for the groups that weren't all zero, in order of number.
- A poll reports each task or group that differs from the last view exactly once, with the right
  record, and no others. Tasks come in the order in which they first used an entry after that view,
  and a parent's birth comes before its child's.
- A task cursor's times, with the exits before its opening, add up to the kernel's own total. A
  group cursor's add up, from zero, to each group's time and to the total.
- A reader is told to start over exactly when it is, or once was, further behind than the size that
  its history had at that moment. It's behind by the entries that were saved since its view, plus
  any that its poll has yet to get past.

**Reads take a bounded number of steps, and do no harm.**
- A read takes at most `max_steps` steps. It goes on until its buffer is full, its steps are used or
  its cursor is done, and leaves the rest of the buffer alone.
- Each step brings the cursor exactly one step nearer its end. A snapshot starts with at most
  `max_tasks` or `group_count` steps to go, and gains at most one for each entry that's saved. A
  poll starts with at most twice its history's size, and gains none.
- Opening, polling and reading always end, never panic, allocate nothing, change no task or group,
  and use up none of the other kind's history. A `read` or a `poll` that fails changes nothing.

**The kernel's calls do just what they're asked.**
- They always end, allocate nothing, and panic only if a count outgrows 64 bits. Whether one
  succeeds doesn't depend on a history, a reader or a group's figures.
- One that's refused changes nothing. One that succeeds makes just the change that it was asked for,
  and every other task stays as it was. Ids are never reused, and a parent is older than its child.
- The total processor time changes only by what's charged. It always equals the time of all the
  tasks that ever lived, the live tasks' time plus `exited_cpu_ns`, and the groups' total time.
- A group's live tasks, exits and memory always agree with the tasks. Its time changes only when a
  task that's in it is charged, and by just that much.
- A call uses at most one entry of each history, except that a move may use two of the groups'. It
  uses none of the tasks' if it changes no task, and none of the groups' if it changes no figure. A
  task or a group uses at most one until **any** cursor of its kind is next opened or polled.

**A resize changes only its own history.**
- It always ends, and doesn't panic for any power of two. It's refused exactly when its size is
  above both the ceiling and that history's present size, and otherwise the history gets that size.
  No other call changes a history's size, and none changes the ceiling.
- It changes no task, figure or total, uses no entry, and doesn't count as an opening or a poll. If
  it's refused, or asks for the present size, it changes nothing at all.
- A cursor that's within the new size, and didn't already have to start over, gives the same records
  in the same order, and needs no extra steps.

**Records read back as exactly what was packed,** one at a time or as a run, and have their fields
at the offsets above. No bytes can make an `unpack` panic. It refuses a wrong size, a task's unknown
state or event, or anything but 255 in a group's bytes 40 to 45. A run is refused if any record in
it would be, or is cut off. No bytes unpack as both kinds, except as an empty run.

The claims compare the table with a ledger of all that has happened, which only proofs keep
(ledger.stet). promises.stet and table_rules.stet define their words, proved.stet puts them together
for a whole snapshot and a whole poll, and proofs/ has the lemmas.

## What's only tested
`stet test --scripts` runs the tests, which are all that checks these things.
- A step, an opening, a poll and the kernel's calls each take constant time, however many tasks,
  groups and readers there are. The proofs count how far a step moves its cursor, so they wouldn't
  notice a loop that moves nothing. test/bounded.stet times each call at its worst spots.
- A lone group reader never has to start over with the default history.
- A refused resize allocates nothing, and the default ceiling is 2^24.
- A refused call gives the right `Refusal`, and states and events have the numbers above.
- Several cores can share a table under a lock. The proofs take calls to be made one at a time.

The tests also compare the table with a plain version that copies everything for each view
(tests/plain.tests). They do so on generated calls, on every order of six or seven calls in a tiny
table, and on long random runs. The scripts check their answers at the sizes that are timed above.
