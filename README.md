# taskwatch
A task table for a simulated kernel, which monitors can read in small pieces while tasks are born
and die. A cursor presents the table as it stood when it was opened. Each later poll gives just the
differences, including tasks that were born and died in between, so totals stay complete.

Add it to a Stet program with `stet add PATH/TO/THIS/FOLDER local/taskwatch`.

```stet
import local/taskwatch { Cursor, TaskTable, record_size, unpack_all }

fn print_rest(table: TaskTable, edit cursor: Cursor) {
  var buffer = [u8(0); 64 * record_size]
  while not cursor.is_done() {  // The kernel may change the table between any two reads.
    size = table.read(edit cursor, edit buffer)
    for record in unpack_all(buffer[..size]) {
      Console.print("{record.status.id} {record.event} +{record.cpu_delta_ns} ns")
    }
  }
}

fn main() {
  var table = TaskTable.new(max_tasks: 1024, history_size: 4096)
  shell = table.spawn()
  var cursor = table.open()

  job = table.spawn(shell)
  table.charge(job, 300)
  table.exit(job)
  print_rest(table, edit cursor)  // 1 listed +0 ns

  table.poll(edit cursor)
  print_rest(table, edit cursor)  // 2 born_and_exited +300 ns
}
```

demo/main.stet is a whole monitor, which keeps a total and starts over when it's told to. Build it
with `stet build demo/main.stet -o tmp/demo`, and run `tmp/demo`.

## Calls
| The kernel calls | To |
|-|-|
| `spawn(parent, memory_bytes)` | Add a task, and get its `Task` handle. Ids count up from 1 and are never reused. |
| `charge(task, cpu_ns)` | Add to its processor time. |
| `set_state`, `set_memory`, `set_parent` | Change its record. A new parent has to be older than its child. |
| `exit(task, code)` | End it. Its slot is free at once. |
| `status(task)`, `is_alive(task)`, `totals` | See the table as it is now. |

| A monitor calls | To |
|-|-|
| `open()` | Get a `Cursor` on a snapshot. Its records are all `listed`. |
| `read(edit cursor, edit buffer, max_steps)` | Pack the next records, and get their size in bytes. It takes at most `max_steps` steps, 1024 by default, so it can give 0 bytes before `cursor.is_done()`. |
| `poll(edit cursor)` | Move a cursor that's done on to the present. It then has one record for each task that was `born`, `changed`, `exited` or `born_and_exited`. |

A cursor is a plain value that the table knows nothing about. There can be any number, none has to
be closed, and a copy reads the same records again. To share a table among cores, put it behind a
lock, as tests/cores.tests does.

**Totals.** Start from `cursor.totals.exited_cpu_ns` at the opening, and add each record's
`cpu_delta_ns`. Whenever the cursor is done, the sum is `cursor.totals.cpu_ns`, which was the
kernel's total when the cursor was opened or last polled.

**History.** Old records go in a ring of `history_size` entries, a power of two. A birth uses one
entry, and so does a task's first change or exit after any reader's `open` or `poll`. So a reader
that polls often uses up the ring for slower ones. When an entry that a reader needs has been
overwritten, its `read` and `poll` fail with `ReadError.start_over`. It should then drop what it
knows, and `open` a new cursor, whose totals include the exits that it missed.

Make `history_size` large enough for all the entries that are saved from a reader's `open` or `poll`
until it has read its next poll. With less, that reader may have to start over every time.

## Limits
- **A kernel has one table, and never rewinds it.** A cursor or a `Task` isn't checked against its
  table. With another table, a cursor may panic or silently miss changes, and a `Task` may act on
  the wrong task. A copy of a table is another table.
- **A fast reader may make a slow one start over,** even every time. The slow one's totals are
  still right, but it misses exit records.
- **The reader that starts over is the one that's furthest behind** in the history, and not the one
  that opened first. One that stays within the history's size never has to.
- **A task snapshot's length follows the most tasks that were ever alive.** It takes a step for each
  slot that was ever used, so one burst of tasks makes all later snapshots longer.
- **A task snapshot has no records of earlier exits.** Their time is in its `totals.exited_cpu_ns`.
- **The total processor time stops at 2^64 - 1 ns.** That's 584 years, which 1024 busy cores use in
  208 days. A charge that would pass it is refused.
- **The table adopts no orphans.** A child names its dead parent until the kernel calls
  `set_parent`.

## A packed record
A record is 48 bytes, and its numbers are little-endian. `Record.unpack` reads one without
allocating. It ignores the last two bytes, and a live task's exit code.

| Offset | Type | Field |
|-:|-|-|
| 0 | u64 | id |
| 8 | u64 | parent's id, or 0 for none |
| 16 | u64 | processor time, in ns |
| 24 | u64 | the part of that time that this cursor hadn't reported yet |
| 32 | u64 | memory, in bytes |
| 40 | i32 | exit code, or 0 while it's alive |
| 44 | u8 | state: 1 runnable, 2 running, 3 sleeping, 4 blocked, 5 stopped, 6 exited |
| 45 | u8 | event: 1 listed, 2 born, 3 changed, 4 exited, 5 born and exited |
| 46 | u16 | 0 |

## Speed
`new` allocates 52 bytes for each task and 64 for each entry of history. With four million tasks on
one core of a server, test/scale.stet measured:

| | In table order | At random, while the table changes |
|-|-:|-:|
| A change by the kernel | 3 to 13 ns | 100 ns |
| Reading and unpacking a snapshot's record | 4 ns | 14 ns |
| Reading and unpacking a poll's record | 7 ns | 17 ns |

## What's proved
**SPEC.md's promises** hold for a cursor that's used with the table it came from, with any buffer
sizes and step limits, and whatever the kernel and other readers do between its reads.
- A snapshot lists each task that was alive at its opening exactly once, as it was then, and no
  others.
- A poll reports each task that differs from the cursor's last view exactly once, with the right
  event, status and time, and no others. They come in the order of each task's first entry in the
  history since that view, and a parent's birth comes before its child's.
- The reported times, with the exits before the opening, add up to the kernel's own total.
- A reader is told to start over exactly when more than `history_size` entries have been saved since
  the place that it has reached. That's its opening for a snapshot, and the next entry to visit for
  a poll. A call saves at most one entry, and none if it changes no task. A task gets at most one
  between two views.

**Reads.**
- A read takes at most `max_steps` steps. It goes on until its buffer is full, its steps are used or
  its cursor is done, and leaves the rest of the buffer alone.
- Each step gets past exactly one slot, entry or link, so it can neither skip a run nor stand still.
  A snapshot starts with at most `max_tasks` steps to go, and gains at most one for each entry
  that's saved. A poll has at most twice `history_size`.
- `open`, `poll` and `read` always end, allocate nothing and change no task. A `read` that fails
  leaves its cursor and buffer as they were. A `poll` that fails leaves its cursor and the table as
  they were, so it uses up nobody's history.

**The kernel's calls.**
- They always end and allocate nothing. Whether one succeeds doesn't depend on the history or on any
  reader, and one that's refused changes nothing.
- One that succeeds makes just the change that it was asked for, and every other task stays as it
  was. Ids are never reused, and a parent is always older than its child.
- The total processor time changes only by what's charged. It always equals the time of all the
  tasks that ever lived, and also the live tasks' time plus `exited_cpu_ns`.

**Records** have their fields at the offsets above, and read back as exactly what was packed, by
`Record.unpack` or `unpack_all`. No bytes can make `Record.unpack` panic, and it refuses a wrong
size or an unknown state or event.

**Panics.** `open` and `poll` never panic, and nor does `read` with the table's own cursor. The
kernel's calls panic only at the checks on the two counts below.

The claims compare the table with a ledger of all that has happened, which only proofs keep
(ledger.stet). promises.stet defines their words, proved.stet puts them together for a whole
snapshot and a whole poll, and proofs/ has the lemmas.

## What's checked at run time
Each of these panics:
- A count of births or of saved entries that no longer fits in 64 bits, which would take centuries.
- An argument that's out of range: a `max_tasks` outside 1 to 2^32 - 1, a `history_size` that isn't
  a power of two, a `max_steps` below 1, `exited` given to `set_state`, or a buffer for `pack` that
  isn't 48 bytes.

## What's only tested
- That a step, `open`, `poll` and the kernel's calls each take constant time. The proofs count how
  far a step moves its cursor, so they wouldn't notice a loop that moves nothing. test/bounded.stet
  times each call at its worst spots, in a small table and in a large one.
- Which `Refusal` a refused call gives, and the numbers that stand for states and events.
- That `unpack_all` fails on a record that's cut off or damaged, and doesn't skip it.
- Sharing a table among cores, under a lock. The proofs take the calls to be made one at a time.

The tests also compare the table with a plain version that copies everything for each view,
including the order of a poll's records: on generated steps, on every order of seven steps in a tiny
table, and on long random runs. test/scale.stet fills one with four million tasks.
