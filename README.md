# Four Ways to Survive

Why does a database need both undo and redo? This record store has two switches, and runs the same
transactions under all four settings, on real files and with a real recovery for each.

- **Steal:** may unfinished changes reach the data file? If so, a crash calls for undo.
- **Force:** must finished changes reach it at commit? If not, a crash calls for redo.

| Switches | Protection | What it records | Recovery | The price |
|-|-|-|-|-|
| no-steal, force | shadow pages | a page table | take the newest whole table | a transaction must fit in memory, and each commit writes its pages and the table |
| steal, force | undo log | old pages | put back the unfinished transaction's old pages | three syncs for each commit |
| no-steal, no-force | redo log | new pages | write committed transactions' new pages again | a transaction must fit in memory |
| steal, no-force | undo+redo log | both | redo, and then undo | the largest log and the longest recovery |

## Compare them

    stet build -o tmp/survive
    tmp/survive compare examples/transfer.txt

That runs [the script](examples/transfer.txt) four times in a temporary folder, kills each run at the
kill point, and recovers it. [The output](examples/transfer.out) has each line's writes, the costs,
the memory needed, the recovery steps and the surviving records side by side. Two policies refuse the
last transaction:

    shadow pages: T3 refused at line 23: no room for page 2, as no-steal can't release pages 0, 1

Memory is two pages unless you say otherwise, and a page holds four short records. `--summary` prints
only the totals. Next, give them the memory that they need, or tear a write in the middle of a commit:

    tmp/survive compare examples/transfer.txt --memory 3 --summary
    tmp/survive compare examples/torn.txt

## Scripts
A script has one statement on each line, and at most one kill point. A line that starts with `#` is a
comment. Pass `-` to read a script from standard input.

| Statement | What it does |
|-|-|
| `begin`, `commit`, `abort` | Starts or ends a transaction. They run one at a time, as T1, T2 and so on. |
| `put KEY VALUE`, `delete KEY` | Changes a record, in a transaction. A key is one word, and a value is the rest of the line. |
| `get KEY` | Prints a record. |
| `checkpoint` | Brings the data file up to date and empties the log, between transactions. |
| `kill` | Stops here, and loses all that's in memory. |
| `kill after write N` | Goes on, and stops just after the Nth write from here, to any of the files. |
| `kill during write N` | The same, but only half of that write is made. |

## Keep a store

    tmp/survive create tmp/bank --steal yes --force no
    tmp/survive run tmp/bank examples/transfer.txt --trace
    tmp/survive recover tmp/bank
    tmp/survive show tmp/bank

`run` prints `T1 committed` once that transaction is safe. A kill leaves the files as they were at
that moment. Whichever command opens the store next recovers it, and `recover` prints the steps.

The exit code is 1 if `run` refused a transaction, 2 for a mistake in the command or the script, and 3
if the store is damaged or in use, or a file can't be written.

## How far to trust it
**Proved**
- Only a policy that steals logs old pages, only one that doesn't force logs new pages, and shadow
  paging logs nothing.
- Without steal, the page that's chosen to leave memory is never one that's marked unfinished. None
  is chosen only if memory is full of such pages, and then exactly those are named. Marking them is
  only tested.
- Of the records that it read, recovery picks for redo exactly the new pages of committed
  transactions, in order, and for undo exactly the old pages of unfinished ones. Reading the log and
  writing those pages are only tested.
- The places that are picked for shadow pages are distinct, and aren't in the current page table.
- A commit syncs the log or the page table after writing to it, before it returns. With force, it
  syncs the data file after its last page, and before it writes either.

**Checked at run time:** the pool has room each time that a page is added, and each page, log record
and page table has the right checksum.

**Only tested**
- That acknowledged transactions survive and partial ones never show. Under each policy, a workload
  is killed at every write, whole and torn, has its power cut at every change to a simulated disk,
  has each write and sync fail, and has its power cut throughout recovery. Generated transactions are
  compared with a plain map, and the built program is killed with SIGKILL.
- That an old page is synced to the log before it's overwritten.
- That the writes and syncs shown are the calls that the disk got, and that the memory needed is the
  least with which nothing is refused.

## The code
Start at src/pager.stet, where the two switches take effect. Below it are pool.stet (memory),
log.stet and recovery.stet, shadow.stet, and drive.stet (the files and the kill point). Above it,
store.stet keeps records in pages, session.stet runs a script, and trial.stet and comparison.stet
make the comparison. NOTES.md has the finer rules.
