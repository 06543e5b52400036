# Notes

## Open questions
None.

## Rules that must always hold
1. A snapshot lists every task that was alive at its opening exactly once, as it was then, and no
   others, whatever happens while I read it.
2. A poll tells me once about each task that differs from my last view, even one that was born and
   died in between, and about no others.
3. The processor time that I'm told about, including exits, adds up to the kernel's own total.
4. If history that I need is gone, I'm told to start over, and never given a wrong or partial
   answer as if it were whole. I'm told that only if I am, or once was, further behind than the
   size that the history had at that moment.
5. No task is delayed or refused because of a reader.
6. One read does a bounded amount of work, however large the table and the history are. It always
   makes progress, and goes on until its buffer is full, its steps are used or its cursor is done.
7. A packed record reads back as exactly what was packed, and no bytes unpack as both a task's
   record and a group's.
8. A kernel's call changes only its own task and the figures of that task's groups, and only as it
   was asked to. A call that's refused, the kernel's or a reader's, changes nothing.
9. Every nanosecond belongs for good to the group that it was charged in. The times that a group
   cursor reports add up, from zero, to each group's time and to the kernel's total, however many
   exits I missed.
10. A group cursor shows one moment, whatever happens while I read it, or tells me to start over.
11. No kernel call allocates, waits for a reader, or does more work as groups and readers multiply.
12. Group readers never use up the tasks' history, nor task readers the groups'.
13. A resize changes no task, no group's figures and no total, and leaves the other history and its
    readers alone. It uses no entry, and doesn't count as an opening or a poll.
14. After a resize, a cursor that needn't start over goes on from where it was, with the same
    records in the same order.
15. No resize grows a history past the table's ceiling. One that would is refused, and changes and
    allocates nothing. No other resize is refused.

## Other rules
- A task snapshot's records come in no promised order. A task poll's come in the order of each
  task's first change, so a parent's birth comes before its child's.
- A task that changed and changed back between two views isn't reported, and setting a field to the
  value that it has uses no history.
- An exit is final, with no zombie state. Its record has the task's last parent, time, memory
  and group.
- A new task is runnable. Any live state may follow any other, and a task in any of them may be
  charged.
- A spawn is refused if `max_tasks` tasks are alive or its parent isn't. A charge is refused if the
  total would pass 2^64 - 1 ns, and any change is refused for a task that has exited.
- A poll is refused with `unfinished` until its cursor is done, and a read with `buffer_too_small`
  if the buffer has no room for one record. The cursor can still be used after either.
- `start_over` is final for that cursor, and it's given even if the cursor had nothing left to read.
- A spawn or a move is refused with `no_such_group` for any number that the table lacks, even one
  that's negative or doesn't fit in 16 bits, but only if no other refusal applies. Looking up such
  a group's figures gives none.
- A move to the group that a task is already in succeeds, and uses neither history.
- A group's memory counts as it's shown. A change that leaves it at 2^64 - 1 uses no history, and
  isn't reported.
- A poll reports a group whose figures have gone back to all zero.
- A read that gives 0 bytes unpacks as an empty run of either kind, since it holds no record.
