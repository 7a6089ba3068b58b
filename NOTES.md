# Notes

## Open questions
SPEC.md is a short brief. These are the choices that its owner may want to change.

- **May transactions overlap?** Here they run one at a time. Memory pressure alone shows why undo
  is needed, and overlap would add locking to a lesson about recovery.
- **What is a kill point?** Here it is a line in the script. A plain `kill` falls at the same place
  under all four policies. It can also name a later write, so as to fall inside a commit.
- **What is "memory"?** Here it is the number of pages that the buffer pool may hold. The index of
  keys and the shadow page table are in memory too, and don't count.

## Rules that must always hold
1. Once I'm told that a transaction committed, it is still there after any crash, even a crash
   during recovery.
2. I never see part of a transaction. One that was aborted, refused or cut short leaves no trace.
3. The switches mean what they say. With steal off, no unfinished change replaces a page in the data
   file. With force on, a transaction's pages are in the data file before I'm told that it committed.
4. A policy records only what it needs: old pages only if it steals, new pages only if it doesn't
   force, and no log at all if it needs neither.
5. The engine never holds more pages than I allowed. It refuses a transaction only when it can
   release none of them, and then it names them all.
6. The writes and recovery steps that I'm shown are the ones that happened to real files.
