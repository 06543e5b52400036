# Notes

## Rules that must always hold
1. A snapshot shows one moment, whatever happens while I read it. It lists each task that was alive
   at its opening, or each group that wasn't all zero, exactly once, as it was then, and no others.
2. A poll tells me once about each task or group that differs from my last view, even a task that
   was born and died in between, and about no others.
3. The processor time that I'm told about, including exits, adds up to the kernel's own total. Every
   nanosecond belongs for good to the group that it was charged in, so a group cursor's times also
   add up, from zero, to each group's time, however many exits I missed.
4. If history that I need is gone, I'm told to start over, and never given a wrong or partial
   answer as if it were whole. I'm told that only if I am, or once was, further behind than the
   size that the history had at that moment.
5. No kernel call waits for a reader or is refused because of one. Nor does it allocate, or do more
   work as groups and readers multiply.
6. One read does a bounded amount of work, however large the table and the history are. It always
   makes progress, and goes on until its buffer is full, its steps are used or its cursor is done.
7. A packed record reads back as exactly what was packed, and no bytes unpack as both a task's
   record and a group's.
8. A kernel's call changes only its own task and the figures of that task's groups, and only as it
   was asked to.
9. A call that's refused changes and allocates nothing, whether it's the kernel's, a reader's or a
   resize.
10. The two histories are independent. Neither kind of reader uses up the other's, and resizing one
    leaves the other and its readers alone.
11. A resize changes no task, no group's figures and no total. It uses no entry, and doesn't count
    as an opening or a poll. A cursor that needn't start over goes on from where it was, with the
    same records in the same order.
12. A resize is refused exactly when it would grow a history past the table's ceiling.

## Other rules
- A task that changed and changed back between two views isn't reported.
- Setting a field to the value that it has, or moving a task to the group that it's in, succeeds and
  uses neither history.
- An exit is final, with no zombie state. Its record has the task's last parent, time, memory
  and group.
- A new task is runnable. Any live state may follow any other, and a task in any of them may be
  charged.
- A spawn is refused if its parent isn't alive or `max_tasks` tasks are, and any change is refused
  for a task that has exited. A dead task is named before any other refusal, and then a dead parent.
- A poll is refused with `unfinished` until its cursor is done, and a read with `buffer_too_small`
  if the buffer has no room for one record. The cursor can still be used after either.
- `start_over` is final for that cursor, and it's given even if the cursor had nothing left to read.
  It comes before `unfinished`, but after `buffer_too_small`.
- A group's number that's negative or doesn't fit in 16 bits is refused like any other that the
  table lacks. Looking up such a group's figures gives none.
- A group's memory counts as it's shown. A change that leaves it at 2^64 - 1 uses none of the
  groups' history, and isn't reported.
- A poll reports a group whose figures have gone back to all zero.
- A task snapshot's records come in no promised order.
- A read that gives 0 bytes unpacks as an empty run of either kind, since it holds no record.
