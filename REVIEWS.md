# Reviews

## 2027-01-09, at ad91e3c: no bug found

### What I tried
All of it ran in built programs that got the package by `stet add`.
- A model of my own, written from README.md's rules: 200,000 random runs of 500 steps, with 8
  million resizes, histories of 1 to 256 entries, up to three readers of each kind, copied cursors,
  uneven buffers, step limits from 1 to the largest Int, dead handles, bad groups and memory sums
  past 2^64. Every record, task poll's order, figure and total matched. No reader started over too
  early or too late, though for one that's part way through a poll I checked only bounds.
- The edges: a charge of 2^64 - 1 ns and then one more, the lowest exit code, group 65,535, and
  histories shrunk to one entry under an open cursor.
- One task with 2^16, 2^20 and 2^24 saved versions, resized in the middle of a snapshot and a poll.
  The records were right, and the reads' time grew in proportion.
- The ticket's build server, grown to 262,144 entries ten seconds into the minute. The accountant
  saw all 120,000 exits, and without the resize it started over.
- The README's first example, the demo, and the process's memory over many series of resizes.

I didn't try several cores at once, which tests/cores.tests covers.

### For the owner to decide
None of these breaks SPEC.md, README.md or NOTES.md, but each could hurt a user. The worst is first.
1. **A resize that's too large ends the whole kernel.** `resize_history(1 << 40)` stopped the
   program with "ran out of memory", exit code 102. That size passes `HistorySize.of`, which is the
   check that README.md gives for a size that an operator typed. `new` has no upper limit either,
   but a resize happens while tasks are running. Should it be refused, and leave the table as it
   was?
2. **Shrinking doesn't always give memory back,** though the ticket says that it does. Going from
   65,536 entries to 262,144 and back took the process from 4 MiB to 16 and back to 4. Doing it
   again left it at 20 MiB. Shrinking from 65,536 to 32,768 raised it from 4 MiB to 6 in another
   run. Repeating didn't add more, and rings of 32 MiB or larger always went back. README.md says
   that the runtime may keep a ring. Is that enough?
3. **A mistaken shrink can't be undone.** With 16 entries and a cursor 5 behind, resize to 4 and
   straight back to 16. The cursor's poll is told to start over, so its five exit records are lost.
   Nor does growing rescue a cursor that had already fallen out. That's NOTES.md's open question,
   and I agree with its answer. But an operator can't ask how far behind a cursor is before
   shrinking.
4. **A large resize holds up a kernel that shares the table under a lock.** Growing from 2^20
   entries to 2^24 took 1 s, and from 2^24 to 2^25 took 1.6 s. The ticket allows time in proportion
   to the sizes, but SPEC.md's "no task is delayed" then holds only between resizes.
5. **Task records unpack as group records with no error.** `read` gives plain bytes for either kind
   of cursor. Task 1, with 10 ns and 4,096 bytes, came out of `unpack_all_groups` as group 1 with 10
   exits and 564,053,760,016,384 ns to bill. It's the caller's slip, but nothing catches it until an
   id passes 65,535.

The owner has already accepted README.md's "Limits". I tried two, and both are as it says: a rewound
table silently lost a charge, and other readers' openings made a slow reader start over.

## 2027-01-09, at d5dd6bf: no bug found
This second review looked where the first didn't.

### What I tried
All of it ran in callers that got the package by `stet add`.
- **Several cores.** Two kernel threads, two task monitors and two accountants shared a table under
  a lock for a minute on four cores, with 240 million calls and 800,000 resizes. Each of the 117
  million views that were finished matched totals that I kept apart from the table.
- **Starting over part way through a poll, exactly.** A model in Python checked 8 million calls,
  byte for byte. A reader that was just the history's size behind carried on all 5,386 times, and
  one that was further behind always started over.
- **What README.md says is only tested.** The same model checked which refusal each call gives, the
  numbers for states and events, and that a lone group reader never starts over with the default
  history. Given 5 million random buffers, `unpack_all` and `unpack_all_groups` refused just those
  that were cut off or had a bad state, event or group.
- **"The same answers as today, as fast."** 50 million random calls that use no groups and no resize
  gave the same bytes and errors now, before resizing (fcc8a3b), before groups (e975021) and in a
  `stet release` of the caller. test/scale.stet and test/groups.stet run no more instructions than
  they did before resizing. Their times were too noisy here to show a small difference.
- **A long life.** 4.3 billion jobs took ids and positions past 2^32, with resizes all along. Every
  exit was reported once, in order, and the times added up.
- **Misuse.** A caller can't forge a `Task`, write a total or move a cursor by hand. Sizes, counts
  and step limits that are out of range panic, and so does `exited` given to `set_state`.
- README.md's 52 bytes for a task and 64 for an entry, which are right, and values above 2^63 in a
  library built for Python.

### For the owner to decide
I have nothing to add to the five points above. I tried two more of the "Limits" that the owner has
accepted, and both are as README.md says:
- After the table was made anew, an old cursor's poll succeeded with no records, though its total
  went from 10 ns to 99. An old `Task` ended the new table's task 1.
- After a burst of a million tasks, with 8 births between reads, a snapshot of the one task left
  started over with 4,096 entries. Growing to 16,384 during the snapshot let it finish.
