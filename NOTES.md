# Notes

## Rules that must always hold
Rules 1 and 2 are about full recovery, which a store that I keep always gets. `compare --without` and
`sweep` break them on purpose, in stores of their own.

1. Once I'm told that a transaction committed, it is still there after any crash, even a crash
   during recovery.
2. I never see part of a transaction. One that was aborted, refused or cut short leaves no trace.
3. The switches mean what they say. With steal off, no unfinished change replaces a page in the data
   file. With force on, a transaction's pages are in the data file before I'm told that it committed.
4. A policy records only what it needs: old pages only if it steals, new pages only if it doesn't
   force, and no log at all if it needs neither. So leaving out undo never harms a policy that doesn't
   steal, and leaving out redo never harms one that forces.
5. The engine never holds more pages than I allowed. It refuses a transaction only when it can
   release none of them, and then it names them all.
6. With the "memory needed" that `compare` shows, or with more, a policy refuses nothing in the
   script, wherever the kill falls. The figure is the same for both no-steal policies, and it's 0 if
   the script uses no page. Finding it takes a policy one more run at most, with no limit on memory.
   A flush never changes the figure, or what a `get` answers.
7. What I'm shown is what happened to real files: the writes, the recovery steps, and the records that
   each outcome is judged from. `pages repaired` and `writes to repair them` agree with those steps,
   and a sweep's row agrees with `compare --without` for a script killed at that point.
8. No key, value or line takes more than 24 columns in a comparison's table, quotes and line numbers
   aside, whatever characters it has. Even so, a full comparison always prints how the policies'
   surviving records differ, and which key each belongs to.
9. Once `create` has succeeded, the store is there under the name that I gave, even after a power
   cut. A half-made store never opens, and `create` never harms a file that was there before.

## Other rules
These are the ones that SPEC.md and README.md don't give.

### Transactions and records
- A script with a mistake in it doesn't run at all.
- A record takes one of a page's four slots for about every 1,000 bytes, and new ones take the lowest
  free slots. A deleted record's slots are free once the deletion commits.
- Every put counts as a change, even of the value that the record already has. Deleting a record that
  isn't there doesn't. The commit of a transaction with no change writes nothing.
- A script that ends with no kill aborts its open transaction and takes a checkpoint, which counts
  toward its cost. No checkpoint is taken unasked before that, so the log grows until then.

### Memory
- Memory counts only the pool's pages, and not the index of keys or the shadow page table.
- The least recently used page that the policy can release is the one that leaves memory.
- Reading a page takes room too, so a `get` can get its transaction refused.
- A refused transaction is rolled back, its remaining lines are skipped, and the script goes on. A
  kill point among those lines still counts.

### Flushes
- Once a flush has stolen a page, the commit doesn't write or log it again unless it has changed
  since, and an abort undoes it in the data file and drops it from memory.
- A flush holds a page even if that also has a committed change that the data file lacks, since a
  flush reads nothing. Each such flush shows the hold again.
- A page that an abort reloads from the log still counts as changed, so a flush writes it.
- The N of `flush page N` has no upper limit, and may start with `+`, as a kill's may.

### Kills
- A kill point acts like a killed process, and not like a power cut: unsynced writes stay in the files.
- Syncing or emptying a file isn't a write, for a kill at a write or for a sweep.
- A kill at a write can fall inside a commit. That transaction isn't acknowledged, and survives whole
  or not at all.
- If a policy never makes the write that a kill point names, it's killed after the script's last line.

### Comparisons and sweeps
- A comparison shows values in quotes, and ends a text that it has cut with `…`. A control character
  shows as `�` and takes one column, and an invisible direction mark is left out.
- For `IN FULL`, two cells look alike if they differ only in invisible characters, in the kind of space,
  in how an accent is encoded, or in a space that ends a key. Letters of different alphabets never do.
- A data page is always written as 4,096 bytes. The log leaves out a page's padding.
- The work that all policies do alike isn't shown or counted: syncing the files and reading every page
  to build the index when a store is opened, and setting the flag in the file `syncing`. The first
  time, the names that lead to the store are synced too, in case `create` was cut short.
- An outcome goes by the records alone. So a recovery that leaves out a part is `safe` if the records
  happen to be right, and `lost` if they happen to be those of an earlier commit.
- `--without` changes only the steps `unfinished: undo` and `committed: redo`. A transaction that
  needs neither is still shown as `keep` or `ignore`.
- A store that's damaged after a full recovery makes `compare` fail. A sweep shows `unreadable` in that
  row and goes on.
- A sweep's `keeps` counts an acknowledged transaction even if it changed nothing, and its refusals
  include any that come before the line that it counts from.
- A sweep's stores are never synced, since they're thrown away and no kill point is a power cut.
- An interrupted `compare` or `sweep` says so on standard error. It can't remove its folder after
  SIGKILL or a second Ctrl-C, or if stopping takes over five seconds.

### Kept stores
- A store is opened by one run at a time, and another is turned away at once.
- If a run ended inside a sync, the next one first copies each of the store's files, and needs the
  disk space for that.
- `create` leaves a link as a link, and changes nothing in a folder that it refuses. A missing folder
  appears whole or not at all, and the folders above it aren't made. Of the files that a `create` left
  unfinished, every command that opens them says that there's no store there.
- `create` syncs the folders on the way to the store, both as it was named (after any `..`) and where
  it really is, if this user may read them. It doesn't look for a link that only another link names.
- Damage that no crash could cause is reported where a checksum shows it, and isn't repaired. A data
  page that was cut off or zeroed looks like one that was never written, and damage to the log's last
  synced records looks like a torn write.
- The policy's file has no checksum. If the log calls for redo or undo that the policy lacks, the
  store is reported as damaged, and the log is kept.
