# Four Ways to Survive

This is a small record store for students who ask why a database needs both undo and redo. You write
a script of transactions that ends in a crash. The program runs it under four policies for writing to
disk, on real files, and recovers each time. Then it shows side by side what each policy wrote, how it
recovered and which records survived.

## A first comparison
A *record* is a key and its value. A *transaction* is a group of changes that has to survive whole or
not at all, and it finishes when it commits. The store keeps records in a *data file*, which it reads
and writes in blocks called *pages*. A page holds four short records, and it's changed in memory first.

This script, [examples/first.txt](examples/first.txt), has two transactions, which the program calls T1
and T2. T1 gives ann 100 and commits. T2 changes that to 70 and asks for ann's page to be written to
the data file, but the run is killed before T2 can commit.

    begin
    put ann 100
    commit
    begin
    put ann 70
    flush page 0
    kill

Build the program, and compare the policies on that script:

    stet build -o tmp/survive
    tmp/survive compare examples/first.txt

It prints a column for each policy. In it, a *log* is a file of notes that recovery reads, and a *sync*
waits until a file's writes are really on the disk. The next section explains the headings.

    Each policy has 2 pages of memory.

    SCRIPT                     SHADOW PAGES             UNDO LOG              REDO LOG                UNDO+REDO LOG
                               no-steal, force          steal, force          no-steal, no-force      steal, no-force
    1 begin
    2 put ann 100                                       log T1 old page 0                             log T1 old page 0
    3 commit                   write page 0 (shadow)    sync log              log T1 new page 0       log T1 new page 0
                               sync data                write page 0 (force)  log T1 commit           log T1 commit
                               write page table         sync data             sync log                sync log
                               sync table-b             log T1 commit         => T1 committed         => T1 committed
                               empty table-a            sync log
                               => T1 committed          => T1 committed
    4 begin
    5 put ann 70                                        log T2 old page 0                             log T2 old page 0
    6 flush page 0             hold page 0 (no-steal)   sync log              hold page 0 (no-steal)  log T2 new page 0
                                                        write page 0 (flush)                          sync log
                                                                                                      write page 0 (flush)
    7 kill                     => KILLED                => KILLED             => KILLED               => KILLED

    COST OF THE RUN            SHADOW PAGES             UNDO LOG              REDO LOG                UNDO+REDO LOG
                               no-steal, force          steal, force          no-steal, no-force      steal, no-force
    commits acknowledged       1                        1                     1                       1
    transactions refused       0                        0                     0                       0
    memory needed (pages)      1                        1                     1                       1
    pages read                 0                        0                     0                       0
    data pages written         1                        2                     0                       1
    old pages logged (undo)    0                        2                     0                       2
    new pages logged (redo)    0                        0                     1                       2
    commits and aborts logged  0                        1                     1                       1
    page tables written        1                        0                     0                       0
    bytes written              4,117                    8,317                 92                      4,344
    syncs                      2                        4                     1                       2

    RECOVERY                   SHADOW PAGES             UNDO LOG              REDO LOG                UNDO+REDO LOG
                               no-steal, force          steal, force          no-steal, no-force      steal, no-force
    steps                      use table-b (version 1)  scan 3 log records    scan 2 log records      scan 5 log records
                                                        T1 committed: keep    T1 committed: redo      T1 committed: redo
                                                        T2 unfinished: undo   write page 0 (redo)     T2 unfinished: undo
                                                        write page 0 (undo)   sync data               write page 0 (redo)
                                                        sync data             empty log               write page 0 (undo)
                                                        empty log             sync log                sync data
                                                        sync log                                      empty log
                                                                                                      sync log
    pages repaired             0                        1                     1                       1
    writes to repair them      0                        1                     1                       2
    records afterwards         1                        1                     1                       1

    RECORDS AFTERWARDS         SHADOW PAGES             UNDO LOG              REDO LOG                UNDO+REDO LOG
                               no-steal, force          steal, force          no-steal, no-force      steal, no-force
    ann                        "100"                    "100"                 "100"                   "100"

Every policy ends with ann at 100, so T1 is kept and T2 has left no trace. They get there in different
ways. At line 6, two of them write the unfinished page, so their recovery has to *undo* it by putting
the old page back. At line 3, two of them commit without writing the page to the data file, so their
recovery has to *redo* T1 from the log.

## The four policies
A policy is a setting of two switches.

- **Steal** says whether unfinished changes may reach the data file. If they may, a crash calls for
  undo. A page that's written with such a change is *stolen*.
- **Force** says whether finished changes must reach the data file at commit. If they needn't, a crash
  calls for redo.

| Switches | Protection | What it records | Recovery | The price |
|-|-|-|-|-|
| no-steal, force | shadow pages | a page table | take the newest whole table | a transaction must fit in memory, and each commit writes its pages and the table |
| steal, force | undo log | old pages | put back the unfinished transaction's old pages | three syncs for each commit |
| no-steal, no-force | redo log | new pages | write committed transactions' new pages again | a transaction must fit in memory |
| steal, no-force | undo+redo log | both | redo, and then undo | the largest log and the longest recovery |

Shadow pages need no log. A commit writes its pages to unused places in the data file, and then writes
a *page table* that says where each page now is.

Under every policy, a transaction is *acknowledged* when the program says that it committed, and from
then on it survives any crash. When memory is full, a page is *evicted* to make room for another. A
policy that doesn't steal can't evict an unfinished page, so it *refuses* a transaction that doesn't
fit, and names the pages that it couldn't release.

## Scripts
A script has one statement on each line, and a line that starts with `#` is a comment. It has at most
one *kill point*, which is one of the last three statements below. To read a script from standard
input, pass `-` in place of its name.

| Statement | What it does |
|-|-|
| `begin`, `commit`, `abort` | Starts or ends a transaction. They run one at a time, as T1, T2 and so on. |
| `put KEY VALUE`, `delete KEY` | Changes a record, in a transaction. A key is one word, and a value is the rest of the line. |
| `get KEY` | Prints a record. |
| `checkpoint` | Brings the data file up to date and empties the log, between transactions. |
| `flush page N` | Writes page N from memory to the data file, with no sync of that file. Pages count from 0. |
| `kill` | Stops here, and loses all that's in memory. |
| `kill after write N` | Goes on, and stops just after the Nth write from here, to any of the files. |
| `kill during write N` | The same, but only half of that write is made. |

A plain `kill` falls at the same place under all four policies. A kill at a write may not, since they
make different writes.

A flush may stand wherever a `get` may. The page stays in memory, and the log keeps its records, so
redo may write the page again. A flush does nothing if the page isn't in memory, or hasn't changed
since it was last read or written. If the open transaction has changed the page, a flush steals it, so
the log is written and synced first, as for an eviction. **Without steal, that flush writes nothing,** as
no undo could take it back. `compare` and `run --trace` show `hold page 0 (no-steal)` in place of the
write. A hold is no mistake or refusal, costs nothing and is no kill point.

## Compare the costs
This longer example moves money between two pages:

    tmp/survive compare examples/transfer.txt

That runs [the script](examples/transfer.txt) four times in a temporary folder, kills each run at the
kill point, and recovers it. [The output](examples/transfer.out) has each line's writes, the costs,
the memory needed, the recovery steps and the surviving records side by side. Two policies refuse the
last transaction:

    shadow pages: T3 refused at line 23: no room for page 2, as no-steal can't release pages 0, 1

Memory is two pages unless you set `--memory`, and `--summary` prints only the totals. Next, give the
policies the memory that they need, or *tear* a write, by killing a commit halfway through one:

    tmp/survive compare examples/transfer.txt --memory 3 --summary
    tmp/survive compare examples/torn.txt

"Memory needed" is the least with which the policy would refuse nothing if the script's
`kill after write N` or `kill during write N` weren't there. A plain `kill` still ends the script.
The figure doesn't depend on `--memory`, and can be above it in a run that was killed before any
refusal.

"Pages repaired" is how many different pages recovery wrote, and "writes to repair them" counts each
of those writes. In transfer.txt, the undo+redo log takes five writes to repair three pages.

The table cuts keys, values and lines at 24 columns. If two different keys then look alike in RECORDS
AFTERWARDS, or two different values of one key do, each policy's record for those keys is listed under
the table, as `show` would print it:

    IN FULL
    shadow pages: acct = name=Ann_Smith_of_London balance=100
    undo log: acct = name=Ann_Smith_of_London balance=70

Nothing there is escaped. If two records differ only in characters that can't be seen, pipe the output
through `cat -v`.

## Why both undo and redo?
You can leave each one out of recovery, and see what goes wrong. In [this script](examples/both.txt),
the third transaction, T3, moves 10 from eve to fay and commits. Then T4 starts to move 30 from ann to
ivy, and never finishes. A *sweep* kills the script at every write, and each time it recovers the files
in three ways: in full, without undo and without redo.

    tmp/survive sweep examples/both.txt

[The output](examples/both.out) ends with the policy that steals and doesn't force, and the totals:

    undo+redo log (steal, no-force)
    KILL      LINE  WRITE                 FULL RECOVERY  WITHOUT UNDO  WITHOUT REDO
    during 1  23    log T3 old page 1     keeps T2       safe          safe
    after 1   23    log T3 old page 1     keeps T2       safe          safe
    during 2  25    log T3 new page 1     keeps T2       safe          safe
    after 2   25    log T3 new page 1     keeps T2       safe          safe
    during 3  25    log T3 commit         keeps T2       safe          safe
    after 3   25    log T3 commit         keeps T3       safe          safe
    during 4  29    log T4 old page 0     keeps T3       safe          lost
    after 4   29    log T4 old page 0     keeps T3       safe          lost
    during 5  31    log T4 new page 0     keeps T3       safe          lost
    after 5   31    log T4 new page 0     keeps T3       safe          lost
    during 6  31    write page 0 (steal)  keeps T3       unreadable    lost
    after 6   31    write page 0 (steal)  keeps T3       partial       lost
    during 7  31    log T4 old page 2     keeps T3       partial       lost
    after 7   31    log T4 old page 2     keeps T3       partial       lost
    end                                   keeps T3       partial       lost

    KILL POINTS                SHADOW PAGES     UNDO LOG      REDO LOG            UNDO+REDO LOG
                               no-steal, force  steal, force  no-steal, no-force  steal, no-force
    tried                      5                13            7                   15
    unsafe with full recovery  0                0             0                   0
    unsafe without undo        0                6             0                   5
    unsafe without redo        0                0             1                   9

From write 6 on, neither is enough alone. **Without redo, T3 is lost:** it was acknowledged, but its
page wasn't forced, so only the log has it. **Without undo, half of T4 shows:** its page was stolen,
so the data file has it. A policy only does without undo by never stealing, and without redo by always
forcing, and the table of policies has the price of each.

To see the records at one kill point, use `compare`. The script's own is `kill after write 6`:

    tmp/survive compare examples/both.txt --without undo

Where the page was stolen, the outcome is `partial`. Ann has paid 30, and ivy never got it:

    RECORDS AFTERWARDS         SHADOW PAGES             UNDO LOG                REDO LOG                   UNDO+REDO LOG
                               no-steal, force          steal, force            no-steal, no-force         steal, no-force
    ann                        "100"                    "70"                    "100"                      "70"
    bob                        "100"                    "100"                   "100"                      "100"
    cat                        "100"                    "100"                   "100"                      "100"
    dan                        "100"                    "100"                   "100"                      "100"
    eve                        "90"                     "90"                    "90"                       "90"
    fay                        "110"                    "110"                   "110"                      "110"
    gus                        "100"                    "100"                   "100"                      "100"
    hal                        "100"                    "100"                   "100"                      "100"
    ivy                        "100"                    "100"                   "100"                      "100"

`--without` takes `undo`, `redo` or `both`, and only `compare` has it. An abort during the run still
undoes its work, and a store that you keep always gets its full recovery. The outcome is the first of
these that fits:

| Outcome | The records afterwards |
|-|-|
| `unreadable` | can't be read, as the store would be reported as damaged. They show as `?`. |
| `safe` | are as the last acknowledged commit left them, or as one that was killed inside its commit would. |
| `lost` | are as they were at the start, or after an earlier commit. |
| `partial` | are anything else. |

A sweep counts writes from the line of the script's kill at a write, whatever its number and kind, or
else from the top. Its last row, `end`, is a kill after the last line, or at a plain `kill`. `keeps`
names the last acknowledged transaction, or the one killed inside its commit if that survived and
changed the records. `sweep` takes `--memory` and `--summary` as `compare` does, and both exit with 0
whatever the outcomes. Each kill point has its own recoveries, so twice the script takes up to four
times as long. To sweep only the end of a long one, put a kill at a write there.

## Keep a store
`compare` and `sweep` throw their stores away. These commands make one that lasts, with one policy, run
a script on it, recover it and print its records:

    tmp/survive create tmp/bank --steal yes --force no
    tmp/survive run tmp/bank examples/transfer.txt --trace
    tmp/survive recover tmp/bank
    tmp/survive show tmp/bank

`create` makes the folder if it's missing, or puts the store in an empty one, which can be `.` or a
link. It refuses a folder that has anything in it. If it's cut short, it may leave files that aren't a
store in a folder that was already there. Empty the folder, hidden files too, and try again.

`run` prints `T1 committed` once that transaction is safe. A kill leaves the files as they were at
that moment. Whichever command opens the store next recovers it, and `recover` prints the steps.

The exit code is 1 if `run` refused a transaction, 2 for a mistake in the command or the script, and 3
if the store is damaged or in use, or can't be created, or a file can't be written. On SIGINT (Ctrl-C),
SIGTERM or SIGHUP, `compare` and `sweep` remove their temporary folder, print no table and end by that
signal.

## How far to trust it
The proofs are about which pages are written, logged and synced, and in what order. None of them is
about a crash itself, or about the bytes that stand for a page or a log record. So that transactions
survive a crash is only tested. Both the proofs and the tests are about full recovery, unless they say
otherwise.

### What is proved
Below, a page in memory is *unfinished* if the open transaction has changed it since it was last read
or written. It's *log-only* if it has a committed change that's in the log but not in the data file.
The proofs go by the engine's own marks for these.

- **What's logged.** Only a policy that steals logs old pages, only one that doesn't force logs new
  pages, and shadow paging logs nothing. Only a commit logs a commit record.
- **Memory.** A page that's changed is marked unfinished, and without steal it doesn't leave memory to
  make room. A transaction is refused only if memory is full of such pages, and then exactly those are
  named.
- **Making room.** An unfinished or log-only page is written to the data file before it leaves memory
  to make room. Without force, an unfinished one is logged too.
- **A flush** writes its page if that's log-only, or if it's unfinished and the policy steals. In any
  other case it writes nothing. An unfinished page that it writes is marked for an abort to undo, and
  without force it's logged too. A flush reads nothing, doesn't sync the data file or empty the log, and
  leaves the same pages in memory, in the same order of use. It notes a hold of its page just if that's
  unfinished and the policy doesn't steal.
- **The log comes first.** With steal, a transaction's first change to a page logs the old page. That
  record is synced before the unfinished page is written to the data file.
- **A commit with a log,** if it changed anything, first saves every unfinished page: with force it
  writes them and syncs the data file, and without force it logs them. Then it logs its commit record
  and syncs the log. Only after that is the transaction acknowledged.
- **A shadow commit** writes every unfinished page to a place of its own that the current table
  doesn't name, and syncs them. Then it writes and syncs a table that names those places and moves no
  other page.
- **An abort with steal,** if anything was changed, copies each stolen page's old version from the log
  to the data file, and syncs them. Then it logs its abort record.
- **Recovery from a log** redoes the new pages of committed transactions, and undoes unfinished ones
  with their old pages. It copies all of those, and no others, to the data file before it empties the
  log.
- **Leaving out a part.** A recovery that's told to leave out undo or redo copies no page for that
  part, and still does all of the other. Only `compare` and `sweep` ever leave out a part.
- **An outcome** is the first word that fits, given the records afterwards, each commit's changes and
  the line that was killed.
- **The log is only emptied** when all that this run wrote to the data file has been synced. Before a
  checkpoint empties it, every log-only page is written.
- **`create`** only fills a folder after it has found it empty, and only uses names that are free.

### What is only tested
The proofs above stop short of these steps, which only tests check:
- Each line of a script asks for the right work, on the right pages.
- An abort leaves the right pages in memory, with the right marks.
- A flush writes no other page along with its own. A hold that it notes is shown, and costs nothing.
- Opening a store syncs what an earlier run left in the files, and runs recovery.
- Recovery reads the log correctly, and copies its pages in the right order. With shadow pages, it
  takes the newest whole table.
- An outcome is given the right records, commits and killed line, and `keeps` names the right
  transaction.
- `create` tells an existing folder from a missing one, and makes a missing one.

These promises are only tested too:
- Acknowledged transactions survive and partial ones never show. Under each policy, a fixed
  workload and generated ones are killed at every write, whole and torn, have their power cut at
  every change to a simulated disk, and have each write and sync fail. The fixed one has its power cut
  throughout recovery, and generated ones meet one fault after another. Generated transactions are
  compared with a plain map, and the built program is killed with SIGKILL. The fixed workload is run
  with and without flushes, and generated ones have flushes inside and between transactions.
- Taking the flushes out of a script with no kill at a write changes no answer, refusal or
  record, and not the memory needed.
- The data file itself bears out the switches, before any recovery: without steal after every
  write, and with force after every commit and a power cut.
- The writes and syncs shown for a run and for its recovery are the calls that the disk got, in
  order, and recovery's verdicts agree with what was logged. A run's reads, and the reasons
  that it gives for its writes, are only checked in examples.
- `compare` cuts any text at 24 columns, lists in full just the records that look alike, and counts
  the repairs that its recovery steps show.
- No text in a torn record changes how the log is read.
- `create` uses the very folder that's named, and the store outlasts a power cut. One that's
  cut short at any change to the disk leaves a whole store or none, and of two at once, one succeeds.
- The memory needed is the least with which nothing is refused when a kill at a write is left
  out. It's enough wherever the kill falls, and it's the same for both no-steal policies.
- The files which a sweep recovers have the very bytes that a kill at that write leaves, and
  each row agrees with `compare --without` for a script killed there. On generated scripts, full
  recovery is always safe, and so is leaving out undo without steal, or redo with force.
- `compare` and `sweep` leave no files behind, and stop promptly with no table after SIGINT,
  SIGTERM or SIGHUP.

### What is checked in other ways
The compiler checks that once a store has been created, its files are only written through drive.stet,
and its pages only by the four functions that src/main.stet lists. The exception is the copy that a
sweep recovers, which replica.stet writes. It also checks that only a checkpoint or a recovery empties
the log, that no command but `sweep` can turn the disk's syncs off, and that temporary folders are only
made by the one function that catches signals.

The program checks these as it runs:
- Memory never holds more pages than you allowed. That's checked each time that a page is added.
- A policy that doesn't steal needs no undo, and one that forces needs no redo, so leaving those out
  skips no page. Every recovery from a log checks that, and otherwise reports the store as damaged.
- Each page, log record and page table has a checksum, which is checked when it's read.

### What is not promised
The promises are about crashes. If a store's file is cut or zeroed from outside, or even one bit changes
in the log's last records, you can lose acknowledged records, or see part of a transaction, with no
warning.

## The code
Start at src/pager.stet, where the two switches take effect. Below it are pool.stet (memory),
log.stet and recovery.stet, shadow.stet, and drive.stet (the files and the kill point). Above it,
store.stet keeps records in pages, session.stet runs a script, and trial.stet and sizing.stet run it
for a comparison. sweep.stet tries every kill point, on the files that replica.stet rebuilds from one
run, and history.stet judges each outcome. comparison.stet and sweep_report.stet print the results with
layout.stet's tables, and excerpt.stet cuts text to fit. To read a file without its proofs, run
`stet doc src/pager.stet --code`. NOTES.md has the finer rules.

A module's tests are beside it. Those of whole commands are in src/commands/, by subject, with their
long outputs in src/commands/expected/, and src/main.tests has the ways that a command fails or is
stopped. Tests share their scripts in workload.tests, and their new stores in fresh.tests. The scripts
in test/ run the built program. To check everything, run `stet prove --thorough` and then
`stet test --thorough --scripts`.
