# Notes

## Open question
- Should `IN FULL` escape control and invisible characters? Its ticket says to print what `show` would,
  so it prints them as they are. Where two records differ only in those, the output has the difference
  that rule 17 asks for, but a terminal may need `| cat -v` to show it.

## Rules that must always hold
Rules 1 and 2 are about full recovery. `compare --without` and `sweep` break them on purpose, in
stores of their own.

1. Once I'm told that a transaction committed, it is still there after any crash, even a crash
   during recovery.
2. I never see part of a transaction. One that was aborted, refused or cut short leaves no trace.
3. The switches mean what they say. With steal off, no unfinished change replaces a page in the data
   file. With force on, a transaction's pages are in the data file before I'm told that it committed.
4. A policy records only what it needs: old pages only if it steals, new pages only if it doesn't
   force, and no log at all if it needs neither.
5. The engine never holds more pages than I allowed. It refuses a transaction only when it can
   release none of them, and then it names them all.
6. The writes and recovery steps that I'm shown are the ones that happened to real files.
7. With the memory that `compare` says a policy needs, or with more, that policy refuses nothing in
   the script, wherever the kill falls.
8. The two no-steal policies always need the same memory.
9. Once `create` has succeeded, the store is there under the name that I gave, even after a power
   cut. A half-made store never opens, and `create` never harms a file that was there before.
10. A store that I keep always gets its full recovery.
11. Leaving out undo never harms a policy that doesn't steal, and leaving out redo never harms one
    that forces.
12. Every outcome is judged from the records in real files, and a sweep's row agrees with
    `compare --without` for a script killed at that point.
13. A script with no `flush` pays nothing for that statement.
14. A flush never changes what a `get` answers, or the memory that a policy needs.
15. No key, value or line takes more than 24 columns in a comparison's table, quotes and line numbers
    aside, whatever characters it has.
16. `pages repaired` and `writes to repair them` agree with the recovery steps that I'm shown.
17. In a full comparison, I can always see how the policies' surviving records differ, and which key
    each belongs to.

## Other rules
- Transactions run one at a time.
- A kill point is a line of the script. A plain `kill` falls at the same place under all four
  policies, and a kill at a write can fall inside a commit.
- Memory counts only the pool's pages, and not the index of keys or the shadow page table.
- A refused transaction is rolled back, its remaining lines are skipped, and the script goes on. A
  kill point among those lines still counts.
- Reading a page takes room too, so a `get` can get its transaction refused.
- The least recently used page that the policy can release is the one that leaves memory.
- With steal, flushing a page that the open transaction has changed steals it, with the same log
  records and log sync as when it's evicted. The commit doesn't write or log it again unless it has
  changed since, and an abort undoes it in the data file and drops it from memory.
- Without steal, that flush holds the page even if it also has a committed change that the data file
  lacks, since a flush reads nothing. Each such flush shows the hold again.
- A page that an abort reloads from the log still counts as changed, so a flush writes it.
- The N of `flush page N` has no upper limit, and may start with `+`, as a kill's may.
- A record takes one of a page's four slots for about every 1,000 bytes, and new ones take the lowest
  free slots. A deleted record's slots are free once the deletion commits.
- Deleting a record that isn't there does nothing. A transaction that changes nothing writes nothing.
- A transaction that's killed inside its commit isn't acknowledged, and survives whole or not at all.
- A kill point acts like a killed process, and not like a power cut: unsynced writes stay in the files.
- If a policy never makes the write that a kill point names, it's killed after the script's last line.
- A script that ends with no kill aborts its open transaction and takes a checkpoint, which counts
  toward its cost. No checkpoint is taken unasked before that, so the log grows until then.
- A script with a mistake in it doesn't run at all.
- "Memory needed" is the least with which the policy would refuse nothing if the script's kill at a
  write weren't there, whatever `--memory` says. A plain `kill` still ends the script. It's 0 if the
  script uses no page. Finding it takes a policy one more run at most, with no limit on memory.
- A comparison shows values in quotes, and cuts keys, values and lines at 24 columns, with a `…`. A
  control character shows as `�` and takes one of them, and an invisible direction mark is left out.
- For `IN FULL`, two cells look alike if they differ only in invisible characters, in the kind of space,
  in how an accent is encoded, or in a space that ends a key. Letters of different alphabets never do.
- An outcome goes by the records alone. So a recovery that leaves out a part is `safe` if the records
  happen to be right, and `lost` if they happen to be those of an earlier commit.
- `--without` changes only the steps `unfinished: undo` and `committed: redo`. A transaction that
  needs neither is still shown as `keep` or `ignore`.
- A sweep's `keeps` counts an acknowledged transaction even if it changed nothing.
- A sweep's writes are those that `kill after write N` counts, so syncing or emptying a file isn't one.
  Its refusals include any that come before the line that it counts from.
- A sweep's stores are never synced, since they're thrown away and no kill point is a power cut.
- An interrupted `compare` or `sweep` says so on standard error. It can't remove its folder after
  SIGKILL or a second Ctrl-C, or if stopping takes over five seconds.
- A data page is always written as 4,096 bytes. The log leaves out a page's padding.
- The work that all policies do alike isn't shown or counted: syncing the files and reading every page
  to build the index when a store is opened, and setting the flag in the file `syncing`. The first
  time, the names that lead to the store are synced too, in case `create` was cut short.
- If a run ended inside a sync, the next one first copies each of the store's files, and needs the
  disk space for that.
- A store is opened by one run at a time, and another is turned away at once.
- `create` puts the store in the very folder that's named, if that's empty, and a link stays a link.
  It makes a missing folder, which appears whole or not at all, but not the folders above that. It
  refuses a folder that has anything in it, and changes nothing there.
- `create` syncs the folders on the way to the store, both as it was named (after any `..`) and where
  it really is, if this user may read them. It doesn't look for a link that only another link names.
- Of two `create` commands at once on one folder, one at most succeeds.
- A `create` that's cut short may leave files in a folder that was already there. Unless they're the
  whole store, every command that opens them says that there's no store there.
- The promises are about crashes. No write or sync is added to notice a file that was cut or zeroed
  from outside. A data page like that looks like one that was never written, and damage to the log's
  last synced records looks like a torn write.
- Damage that no crash could cause is reported where a checksum shows it, and isn't repaired.
- The policy's file has no checksum. If the log calls for redo or undo that the policy lacks, the
  store is reported as damaged, and the log is kept.
