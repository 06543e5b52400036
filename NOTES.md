# Notes

## Open questions
- **Will a kernel have several tables, or restore a copy of one?** A cursor or a `Task` isn't
  checked against its table. Copy a table, open and read a cursor, restore the copy and charge a
  task 7 ns: the next poll succeeds with no records, and the 7 ns are never reported. And `exit`
  with another table's `Task` ends this one's task, if it has the same id and slot. An id given to
  `new` would catch other tables. Restored copies would need a `restore` call that makes readers
  start over, or a table that can't be copied.
- **May a fast reader make a slow one miss exits?** It can now. With 100 busy tasks and 4096
  entries, a lone monitor saw 10 of 10 short jobs. With another polling 50 times as often, it
  started over every time and saw none, though its totals were right. The alternatives are to limit
  how often a reader may poll, or to have the table know its readers and merge entries for them.
- **Should a snapshot's length follow the tasks that are alive?** It follows the most that ever
  were. After a burst of a million, with one task left, 4096 entries and 8 births between reads, a
  snapshot started over 100 times out of 100. With 8192 entries it finished. An index of the live
  slots would shorten it, at a cost to each spawn and exit.
- **Is 2^64 ns enough for the total?** That's 584 years of processor time, which 1024 busy cores use
  in 208 days. A charge that would pass it is refused. The alternative is a wider total.
- **Who adopts an orphan?** SPEC.md doesn't say. The table leaves that to the kernel, so a child
  names its dead parent until the kernel calls `set_parent`.
- **Which reader is "the oldest"?** Here it's the one that's furthest behind in the history, and not
  the one that opened first. One that stays within `history_size` entries never has to start over.
- **How can totals be complete if a snapshot lists only live tasks?** A cursor also carries the
  processor time of the tasks that had exited before it was opened. The sum starts from there.

## Rules that must always hold
1. A snapshot lists every task that was alive at its opening exactly once, as it was then, and no
   others, whatever happens while I read it.
2. A poll tells me once about each task that differs from my last view, even one that was born and
   died in between, and about no others.
3. The processor time that I'm told about, including exits, adds up to the kernel's own total.
4. If history that I need is gone, I'm told to start over, and never given a wrong or partial
   answer as if it were whole. I'm told that only when the history is really full.
5. No task is delayed or refused because of a reader.
6. One read does a bounded amount of work, however large the table and the history are. It always
   makes progress, and goes on until its buffer is full, its steps are used or its cursor is done.
7. A packed record reads back as exactly what was packed.
8. A kernel's call changes only its own task, and only as it was asked to. A call that's refused,
   the kernel's or a reader's, changes nothing.

## Other rules
- A snapshot's records come in no promised order. A poll's come in the order of each task's first
  change, so a parent's birth comes before its child's.
- A task that changed and changed back between two views isn't reported, and setting a field to the
  value that it has uses no history.
- An exit is final, with no zombie state. Its record has the task's last parent, time and memory.
- A new task is runnable. Any live state may follow any other, and a task in any of them may be
  charged.
- A spawn is refused if `max_tasks` tasks are alive or its parent isn't. A charge is refused if the
  total would pass 2^64 - 1 ns, and any change is refused for a task that has exited.
- A poll is refused with `unfinished` until its cursor is done, and a read with `buffer_too_small`
  if the buffer has no room for one record. The cursor can still be used after either.
- `start_over` is final for that cursor, and it's given even if the cursor had nothing left to read.
