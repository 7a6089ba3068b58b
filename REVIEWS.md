# Reviews

## 2027-01-09, at 116e1c2
**No bug found.**

### What I tried, on the built program
- 3,000 kept stores, each through five random scripts, against a plain map: all four policies, 1 to 6
  pages of memory, values of up to nine slots, flushes, aborts, refusals, and whole and torn kills.
- 400 random sweeps. Full recovery was always safe, and sampled rows agreed with `compare --without`.
  The memory needed was the least that refused nothing, and the same with the flushes taken out.
- SIGKILL, EIO and ENOSPC at every write, sync and resize of a run, and again in its recovery: 1,179
  cases, with no commit lost and no partial one. I tried no power cut.
- Odd text (CRLF, tabs, NUL, escapes, no-break spaces, `#` as a key), odd forms of `flush` and `kill`,
  odd store names, links, a store inside a store, two runs at once, `show` piped into `run`, a full
  standard output, and a sweep under `nohup`. Replacing a store's files in mid-run stops it with exit 3.
- `compare` on 10,000 commits takes 7 s. On 400,000 puts it takes 8 s with `--memory 1000`, and 32 s
  with `--memory 50000`. A sweep of 400 commits takes 10 s.

### Known gaps, for the owner to decide
README.md or NOTES.md names each of these, so I don't count them as bugs. The worst is first.

1. **One flipped bit in the log's last record takes back an acknowledged commit.** Under any policy
   with a log, run `begin`, `put a 1`, `commit`, `begin`, `put a 2`, `commit`, `kill`, and flip a bit of
   the last byte of `log`. `recover` says `ignore a torn record` and exits with 0, and `show` prints
   `a = 1`. The undo log even overwrites the good page.
2. **A data file that's cut at a page's edge shows part of a transaction, with no warning.** Commit `a`
   to `e` in one transaction, let the script end, and cut `data` to 4,096 bytes. Under the three log
   policies, `show` prints `a` to `d`. Only shadow pages report damage.
3. **Without steal, a flush of a page that the open transaction changed does nothing, and doesn't say
   so.** Try `begin`, `put a 1`, `commit`, `begin`, `put a 2`, `flush page 0`. The redo log's cell is
   blank, and not even T1's change is written. The ticket says to write the page, which SPEC.md's
   promise rules out. This is the open question in NOTES.md.
4. **`compare` can cut off the very difference that it's showing.** Commit
   `put acct name=Ann_Smith_of_London balance=100`, and take a checkpoint. Then begin, put the same with
   `balance=70`, flush page 0 and kill. With `--without undo`, two outcomes are `partial`, but all four
   columns show `"name=Ann_Smith_of_Londo…"`.

### Smaller things
- Putting the value that a record already has counts as a change, so the commit and a later flush
  write as usual. NOTES.md's "a transaction that changes nothing writes nothing" could be read otherwise.
- Ctrl-C leaves `compare`'s temporary folder behind. Only `sweep` promises to remove its own.
- Recovery takes 10 s to pass over 20 MB of zeros at the end of a log.

## 2027-01-09, at e06ea27
**One small bug, in how `compare` shows text.** I found no lost commit, partial transaction or panic
after any crash.

### Bug: `compare` doesn't cut text with tabs at 24 columns
- **Input:** a row pasted from a spreadsheet, as the value.

      printf 'begin\nput row 1\t2\t3\t4\t5\t6\t7\t8\t9\t10\t11\t12\t13\t14\t15\t16\ncommit\n' |
        tmp/main compare -

- **The right answer:** at most 24 columns between the quotes, ending in `…`. NOTES.md says that a
  comparison "cuts keys, values and lines at 24 columns". With spaces for the tabs, it shows
  `"1 2 3 4 5 6 7 8 9 10 11…"`.
- **What it did:** each policy's cell shows all 38 columns, uncut, with `�` for each tab:
  `"1�2�3�4�5�6�7�8�9�10�11�12�13�14�15�16"`. The script's line runs over too. Each tab adds a column,
  so a value with 300 of them makes the table 1,534 columns wide. The stored value is right, and
  `show` prints it as it was put.

### What I tried, on the built program, where the last review didn't look
- **Power cuts,** replayed from the system calls of 13,900 random runs under all four policies. In
  161,000 cuts, unsynced sectors and resizes were kept or lost at random, also during recovery and
  up to four times on one store. All were safe. With any one of the log's, the data file's or
  `table-a`'s syncs ignored, the same check found failures.
- **What's shown.** For 4,400 random scripts of short records, `run --trace` matched a model of mine
  line for line: reads, evictions, reasons, syncs, refusals and kills. On 1,100 scripts with no
  `flush`, `compare` and `sweep` printed just what they did before that ticket.
- **Stopping:** SIGINT, SIGTERM and SIGHUP in 96 runs; Ctrl-C, once or twice, in 150 sweeps; a limit on
  file size in 240 runs and their recoveries; and kills while the store is copied, which leave no file
  behind once it's opened again. A stall of 130 s in the input, the output or a sync did no harm.
- **Damage:** 8,400 flipped bits across all of a store's files. Each was harmless or reported, except
  in the log's last synced records (gap 1 below).
- **Surroundings:** closed standard streams, few file descriptors, one core, odd `TMPDIR`s, scripts
  from pipes, and store paths with `..` after a link. A `log` that links out of the store is refused.
- **Size:** a value of 150 MB and a key of 5 MB take under 2 s. On 100,000 records, `compare` takes
  under 8 s with 200,000 reads, 50,000 aborts or 3,000 checkpoints.

### Known gaps, for the owner to decide
README.md or NOTES.md names both, so I don't count them as bugs. The last review's four still stand.

1. **One flipped bit can also make an uncommitted change permanent.** The last review's first gap
   loses a commit, and this is its other side. With `--steal yes --force yes`, run `begin`, `put a 1`,
   `commit`, `begin`, `put a 2`, `flush page 0`, `kill`, and flip a bit of the last byte of `log`.
   `recover` says `ignore a torn record`, empties the log and exits with 0, and `show` prints `a = 2`.
2. **After Ctrl-C, a store on a full disk usually can't even be read.** Ctrl-C landed inside a sync in
   32 of 40 runs of small commits, and then the next command has to copy the store first. With no
   room for that, `show` says `the disk is full` and exits with 3, though the log may be empty.
   Nothing is lost, and it works once there's room.
