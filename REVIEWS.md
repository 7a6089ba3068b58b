# Reviews

## 2027-01-09, at 116e1c2
**No bug found.**

### What I tried, on the built program
- 3,000 kept stores, each through five random scripts, against a plain map: all four policies, 1 to 6
  pages of memory, values of up to nine slots, flushes, aborts, refusals, and whole and torn kills.
- 400 random sweeps. Full recovery was always safe, and sampled rows agreed with `compare --without`.
  The memory needed was the least that refused nothing, and the same with the flushes taken out.
- SIGKILL, EIO and ENOSPC at every write, sync and resize of a run, and again in its recovery: 1,179
  cases, with no commit lost and no partial one. I tried no power cut.
- Odd text (CRLF, tabs, NUL, escapes, no-break spaces, `#` as a key), odd forms of `flush` and `kill`,
  odd store names, links, a store inside a store, two runs at once, `show` piped into `run`, a full
  standard output, and a sweep under `nohup`. Replacing a store's files in mid-run stops it with exit 3.
- `compare` on 10,000 commits takes 7 s. On 400,000 puts it takes 8 s with `--memory 1000`, and 32 s
  with `--memory 50000`. A sweep of 400 commits takes 10 s.

### Known gaps, for the owner to decide
README.md or NOTES.md names each of these, so I don't count them as bugs. The worst is first.

1. **One flipped bit in the log's last record takes back an acknowledged commit.** Under any policy
   with a log, run `begin`, `put a 1`, `commit`, `begin`, `put a 2`, `commit`, `kill`, and flip a bit of
   the last byte of `log`. `recover` says `ignore a torn record` and exits with 0, and `show` prints
   `a = 1`. The undo log even overwrites the good page.
2. **A data file that's cut at a page's edge shows part of a transaction, with no warning.** Commit `a`
   to `e` in one transaction, let the script end, and cut `data` to 4,096 bytes. Under the three log
   policies, `show` prints `a` to `d`. Only shadow pages report damage.
3. **Without steal, a flush of a page that the open transaction changed does nothing, and doesn't say
   so.** Try `begin`, `put a 1`, `commit`, `begin`, `put a 2`, `flush page 0`. The redo log's cell is
   blank, and not even T1's change is written. The ticket says to write the page, which SPEC.md's
   promise rules out. This is the open question in NOTES.md.
4. **`compare` can cut off the very difference that it's showing.** Commit
   `put acct name=Ann_Smith_of_London balance=100`, and take a checkpoint. Then begin, put the same with
   `balance=70`, flush page 0 and kill. With `--without undo`, two outcomes are `partial`, but all four
   columns show `"name=Ann_Smith_of_Londo…"`.

### Smaller things
- Putting the value that a record already has counts as a change, so the commit and a later flush
  write as usual. NOTES.md's "a transaction that changes nothing writes nothing" could be read otherwise.
- Ctrl-C leaves `compare`'s temporary folder behind. Only `sweep` promises to remove its own.
- Recovery takes 10 s to pass over 20 MB of zeros at the end of a log.
