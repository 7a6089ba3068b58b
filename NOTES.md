# Notes

## Open questions
SPEC.md is a short brief. These are the choices that its owner may want to change.

- **May transactions overlap?** Here they run one at a time. Memory pressure alone shows why undo
  is needed, and overlap would add locking to a lesson about recovery.
- **What is a kill point?** Here it is a line in the script. A plain `kill` falls at the same place
  under all four policies. It can also name a later write, so as to fall inside a commit.
- **What is "memory"?** Here it is the number of pages that the buffer pool may hold. The index of
  keys and the shadow page table are in memory too, and don't count.
- **Should an early kill lower "memory needed"?** Here it does. A redo log that's short of memory
  writes pages sooner, so a kill at a write can strike before the line that would be refused. More
  memory than is "needed" can then put the kill off, and bring that refusal back.
- **Should a store notice all damage to its files?** Here the promises are about crashes. Under the
  three logs, two kinds of damage lose acknowledged records with no warning, and can leave part of a
  transaction. A data page that's been zeroed or cut off looks like one that was never written, and
  damage to the log's last synced records, or a log cut short, looks like a torn write. To notice
  them, the store would have to record its files' lengths and its used pages. That would add writes
  and syncs that no policy needs for recovery to the costs that students compare.
- **Should `create` fill an empty folder in place?** Here it swaps in a new folder, so that a store
  appears whole or not at all. So it refuses `.` and a link to an empty folder, and a shell that's
  inside the folder has to enter it again.

## Rules that must always hold
1. Once I'm told that a transaction committed, it is still there after any crash, even a crash
   during recovery.
2. I never see part of a transaction. One that was aborted, refused or cut short leaves no trace.
3. The switches mean what they say. With steal off, no unfinished change replaces a page in the data
   file. With force on, a transaction's pages are in the data file before I'm told that it committed.
4. A policy records only what it needs: old pages only if it steals, new pages only if it doesn't
   force, and no log at all if it needs neither.
5. The engine never holds more pages than I allowed. It refuses a transaction only when it can
   release none of them, and then it names them all.
6. The writes and recovery steps that I'm shown are the ones that happened to real files.

## Other rules
- A refused transaction is rolled back, its remaining lines are skipped, and the script goes on. A
  kill point among those lines still counts.
- Reading a page takes room too, so a `get` can get its transaction refused.
- The least recently used page that the policy can release is the one that leaves memory.
- A record takes one of a page's four slots for about every 1,000 bytes, and new ones take the lowest
  free slots. A deleted record's slots are free once the deletion commits.
- Deleting a record that isn't there does nothing. A transaction that changes nothing writes nothing.
- A transaction that's killed inside its commit isn't acknowledged, and survives whole or not at all.
- A kill point acts like a killed process, and not like a power cut: unsynced writes stay in the files.
- If a policy never makes the write that a kill point names, it's killed after the script's last line.
- A script that ends with no kill aborts its open transaction and takes a checkpoint, which counts
  toward its cost. No checkpoint is taken unasked before that, so the log grows until then.
- A script with a mistake in it doesn't run at all.
- "Memory needed" is the least with which the policy refuses nothing, as far as the kill, whatever
  `--memory` says. It's 0 if the script uses no page. Finding it can take one more run of the script,
  with no limit on memory.
- A comparison shows values in quotes, and cuts keys, values and lines at 24 columns, with a `…`.
- A data page is always written as 4,096 bytes. The log leaves out a page's padding.
- The work that all policies do alike isn't shown or counted: syncing the files and reading every page
  to build the index when a store is opened, and setting the flag in the file `syncing`.
- If a run ended inside a sync, the next one first copies each of the store's files, and needs the
  disk space for that.
- A store is opened by one run at a time, and another is turned away at once. `create` takes only a
  new or empty folder.
- Damage that no crash could cause is reported where a checksum shows it, and isn't repaired.
- The policy's file has no checksum. If the log calls for redo or undo that the policy lacks, the
  store is reported as damaged, and the log is kept.
