// These tests run the real main on a simulated machine.
import server/scenarios {
  CommandResult, check_all_or_nothing, check_concurrent, read_file_bytes, run_command,
  start_command, write_file,
}
import tasks
import unix { SignalKind }
import ./commands/output { row }
import ./policy { full_log, redo_log, shadow_pages, undo_log }

pub const five_records = "begin\nput a 1\nput b 2\nput c 3\nput d 4\nput e 5\ncommit\n"

pub fn with_tool(scene: fn()) { scenarios.run(main, autostart: false, scene) }

// Runs the scene on a machine that has an empty store called s.
pub fn with_store(policy: Policy, scene: fn()) {
  steal = if policy.steals { "yes" } else { "no" }
  force = if policy.forces { "yes" } else { "no" }
  with_tool(() => {
    expect run_command("create s --steal {steal} --force {force}") == CommandResult {}
    scene()
  })
}

pub fn complaint(exit_code: Int, message: Str) -> CommandResult {
  CommandResult { exit_code, stderr: "survive: {message}\n" }
}

test "a script with a mistake doesn't run at all" with scenarios {
  with_store(shadow_pages, () => {
    expect run_command("run s -", five_records + "put f 6")
      == complaint(2, "line 8: no transaction is open, so begin one first")
    expect run_command("show s") == CommandResult {}
  })
}

test "each kind of failure has its message and exit code" with scenarios {
  with_store(undo_log, () => {
    expect run_command("run s x") == complaint(2, `"x": no such file or folder`)
    expect run_command("show x") == complaint(2, "there's no store there, so create one first")
    expect run_command("run s - --memory 0").exit_code == 2
    expect run_command("create s --steal no --force no")
      == complaint(3, "can't create the store: it already exists")
    write_file("s/data", "x".repeat(4096))
    expect run_command("show s") == complaint(3, "the store is damaged: page 0 is corrupt")
  })
}

test "a record whose value is the word absent doesn't look missing" with scenarios {
  with_tool(() => {
    output = run_command("compare -", "begin\nput ann absent\ncommit\nget ann\nget bob").stdout
    expect row(output, "4 get ann") != row(output, "5 get bob")
  })
}

test "a wrong flush is a mistake, and an unknown statement's message lists flush" with scenarios {
  with_tool(() => {
    expect run_command("compare -", "begin\nput a 1\ncommit\nflush page -1\n")
      == complaint(2, "line 4: expected flush page N, with N from 0")
    expect run_command("compare -", "select") == complaint(
      2,
      "line 1: expected begin, put, get, delete, commit, abort, checkpoint, flush or kill",
    )
  })
}

test "tabs and other control characters count toward the 24 columns" with scenarios {
  with_tool(() => {
    source = "begin\nput row 1\t2\t3\t4\t5\t6\t7\t8\t9\t10\t11\t12\t13\t14\t15\t16\n"
      + "put fits a\tb\tc\td\te\tf\tg\th\ti\tj\tk\tlm\nput {"k\u{1}".repeat(13)} 1\n"
      + "commit\nget row\nkill\n"
    expected = """
      Each policy has 2 pages of memory.

      SCRIPT                      SHADOW PAGES                   UNDO LOG                       REDO LOG                       UNDO+REDO LOG
                                  no-steal, force                steal, force                   no-steal, no-force             steal, no-force
      1 begin
      2 put row 1�2�3�4�5�6�7�8…                                 log T1 old page 0                                             log T1 old page 0
      3 put fits a�b�c�d�e�f�g�…
      4 put k�k�k�k�k�k�k�k�k�k…
      5 commit                    write page 0 (shadow)          sync log                       log T1 new page 0              log T1 new page 0
                                  sync data                      write page 0 (force)           log T1 commit                  log T1 commit
                                  write page table               sync data                      sync log                       sync log
                                  sync table-b                   log T1 commit                  => T1 committed                => T1 committed
                                  empty table-a                  sync log
                                  => T1 committed                => T1 committed
      6 get row                   => "1�2�3�4�5�6�7�8�9�10�11…"  => "1�2�3�4�5�6�7�8�9�10�11…"  => "1�2�3�4�5�6�7�8�9�10�11…"  => "1�2�3�4�5�6�7�8�9�10�11…"
      7 kill                      => KILLED                      => KILLED                      => KILLED                      => KILLED

      COST OF THE RUN             SHADOW PAGES                   UNDO LOG                       REDO LOG                       UNDO+REDO LOG
                                  no-steal, force                steal, force                   no-steal, no-force             steal, no-force
      commits acknowledged        1                              1                              1                              1
      transactions refused        0                              0                              0                              0
      memory needed (pages)       1                              1                              1                              1
      pages read                  0                              0                              0                              0
      data pages written          1                              1                              0                              0
      old pages logged (undo)     0                              1                              0                              1
      new pages logged (redo)     0                              0                              1                              1
      commits and aborts logged   0                              1                              1                              1
      page tables written         1                              0                              0                              0
      bytes written               4,117                          4,158                          220                            251
      syncs                       2                              3                              1                              1

      RECOVERY                    SHADOW PAGES                   UNDO LOG                       REDO LOG                       UNDO+REDO LOG
                                  no-steal, force                steal, force                   no-steal, no-force             steal, no-force
      steps                       use table-b (version 1)        scan 2 log records             scan 2 log records             scan 3 log records
                                                                 T1 committed: keep             T1 committed: redo             T1 committed: redo
                                                                 empty log                      write page 0 (redo)            write page 0 (redo)
                                                                 sync log                       sync data                      sync data
                                                                                                empty log                      empty log
                                                                                                sync log                       sync log
      pages repaired              0                              0                              1                              1
      writes to repair them       0                              0                              1                              1
      records afterwards          3                              3                              3                              3

      RECORDS AFTERWARDS          SHADOW PAGES                   UNDO LOG                       REDO LOG                       UNDO+REDO LOG
                                  no-steal, force                steal, force                   no-steal, no-force             steal, no-force
      fits                        "a�b�c�d�e�f�g�h�i�j�k�lm"     "a�b�c�d�e�f�g�h�i�j�k�lm"     "a�b�c�d�e�f�g�h�i�j�k�lm"     "a�b�c�d�e�f�g�h�i�j�k�lm"
      k�k�k�k�k�k�k�k�k�k�k�k…    "1"                            "1"                            "1"                            "1"
      row                         "1�2�3�4�5�6�7�8�9�10�11…"     "1�2�3�4�5�6�7�8�9�10�11…"     "1�2�3�4�5�6�7�8�9�10�11…"     "1�2�3�4�5�6�7�8�9�10�11…"

      """
    expect run_command("compare -", source) == CommandResult { stdout: expected }
  })
}

test "values that differ past the cut are listed in full" with scenarios {
  with_tool(() => {
    source = "begin\nput acct name=Ann_Smith_of_London balance=100\n"
      + "put note the same long text under every policy\ncommit\ncheckpoint\n"
      + "begin\nput acct name=Ann_Smith_of_London balance=70\nflush page 0\nkill\n"
    expected = """
      Each policy has 2 pages of memory.
      Recovery leaves out undo.

      SCRIPT                      SHADOW PAGES                UNDO LOG                    REDO LOG                    UNDO+REDO LOG
                                  no-steal, force             steal, force                no-steal, no-force          steal, no-force
      1 begin
      2 put acct name=Ann_Smith…                              log T1 old page 0                                       log T1 old page 0
      3 put note the same long …
      4 commit                    write page 0 (shadow)       sync log                    log T1 new page 0           log T1 new page 0
                                  sync data                   write page 0 (force)        log T1 commit               log T1 commit
                                  write page table            sync data                   sync log                    sync log
                                  sync table-b                log T1 commit               => T1 committed             => T1 committed
                                  empty table-a               sync log
                                  => T1 committed             => T1 committed
      5 checkpoint                                            empty log                   write page 0 (checkpoint)   write page 0 (checkpoint)
                                                              sync log                    sync data                   sync data
                                                                                          empty log                   empty log
                                                                                          sync log                    sync log
      6 begin
      7 put acct name=Ann_Smith…                              log T2 old page 0                                       log T2 old page 0
      8 flush page 0              hold page 0 (no-steal)      sync log                    hold page 0 (no-steal)      log T2 new page 0
                                                              write page 0 (flush)                                    sync log
                                                                                                                      write page 0 (flush)
      9 kill                      => KILLED                   => KILLED                   => KILLED                   => KILLED

      COST OF THE RUN             SHADOW PAGES                UNDO LOG                    REDO LOG                    UNDO+REDO LOG
                                  no-steal, force             steal, force                no-steal, no-force          steal, no-force
      commits acknowledged        1                           1                           1                           1
      transactions refused        0                           0                           0                           0
      memory needed (pages)       1                           1                           1                           1
      pages read                  0                           0                           0                           0
      data pages written          1                           2                           1                           2
      old pages logged (undo)     0                           2                           0                           2
      new pages logged (redo)     0                           0                           1                           2
      commits and aborts logged   0                           1                           1                           1
      page tables written         1                           0                           0                           0
      bytes written               4,117                       8,411                       4,283                       8,723
      syncs                       2                           5                           3                           4

      RECOVERY                    SHADOW PAGES                UNDO LOG                    REDO LOG                    UNDO+REDO LOG
                                  no-steal, force             steal, force                no-steal, no-force          steal, no-force
      steps                       use table-b (version 1)     scan 1 log record           none                        scan 2 log records
                                                              T2 unfinished: no undo                                  T2 unfinished: no undo
                                                              empty log                                               empty log
                                                              sync log                                                sync log
      pages repaired              0                           0                           0                           0
      writes to repair them       0                           0                           0                           0
      records afterwards          2                           2                           2                           2
      outcome                     safe                        partial                     safe                        partial

      RECORDS AFTERWARDS          SHADOW PAGES                UNDO LOG                    REDO LOG                    UNDO+REDO LOG
                                  no-steal, force             steal, force                no-steal, no-force          steal, no-force
      acct                        "name=Ann_Smith_of_Londo…"  "name=Ann_Smith_of_Londo…"  "name=Ann_Smith_of_Londo…"  "name=Ann_Smith_of_Londo…"
      note                        "the same long text unde…"  "the same long text unde…"  "the same long text unde…"  "the same long text unde…"

      IN FULL
      shadow pages: acct = name=Ann_Smith_of_London balance=100
      undo log: acct = name=Ann_Smith_of_London balance=70
      redo log: acct = name=Ann_Smith_of_London balance=100
      undo+redo log: acct = name=Ann_Smith_of_London balance=70

      """
    expect run_command("compare - --without undo", source) == CommandResult { stdout: expected }
  })
}

test "keys that differ past the cut are listed in full, before the refusals" with scenarios {
  with_tool(() => {
    source = "begin\nput customer/2027/january/account/1 10\nput b 1\nput c 1\nput d 1\ncommit\n"
      + "begin\nput b 2\nput customer/2027/january/account/2 20\ncommit\nkill\n"
    expected = """
      Each policy has 1 page of memory.

      SCRIPT                      SHADOW PAGES             UNDO LOG              REDO LOG             UNDO+REDO LOG
                                  no-steal, force          steal, force          no-steal, no-force   steal, no-force
      1 begin
      2 put customer/2027/janua…                           log T1 old page 0                          log T1 old page 0
      3 put b 1
      4 put c 1
      5 put d 1
      6 commit                    write page 0 (shadow)    sync log              log T1 new page 0    log T1 new page 0
                                  sync data                write page 0 (force)  log T1 commit        log T1 commit
                                  write page table         sync data             sync log             sync log
                                  sync table-b             log T1 commit         => T1 committed      => T1 committed
                                  empty table-a            sync log
                                  => T1 committed          => T1 committed
      7 begin
      8 put b 2                                            log T2 old page 0                          log T2 old page 0
      9 put customer/2027/janua…  => T2 REFUSED            sync log              reload page 0 (log)  log T2 new page 0
                                                           write page 0 (steal)  => T2 REFUSED        sync log
                                                           log T2 old page 1                          write page 0 (steal)
                                                                                                      log T2 old page 1
      10 commit                   (skipped)                sync log              (skipped)            log T2 new page 1
                                                           write page 1 (force)                       log T2 commit
                                                           sync data                                  sync log
                                                           log T2 commit                              => T2 committed
                                                           sync log
                                                           => T2 committed
      11 kill                     => KILLED                => KILLED             => KILLED            => KILLED

      COST OF THE RUN             SHADOW PAGES             UNDO LOG              REDO LOG             UNDO+REDO LOG
                                  no-steal, force          steal, force          no-steal, no-force   steal, no-force
      commits acknowledged        1                        2                     1                    2
      transactions refused        1                        0                     1                    0
      memory needed (pages)       2                        1                     2                    1
      pages read                  0                        0                     1                    0
      data pages written          1                        3                     0                    1
      old pages logged (undo)     0                        3                     0                    3
      new pages logged (redo)     0                        0                     1                    3
      commits and aborts logged   0                        2                     1                    2
      page tables written         1                        0                     0                    0
      bytes written               4,117                    12,559                175                  4,752
      syncs                       2                        7                     1                    3

      RECOVERY                    SHADOW PAGES             UNDO LOG              REDO LOG             UNDO+REDO LOG
                                  no-steal, force          steal, force          no-steal, no-force   steal, no-force
      steps                       use table-b (version 1)  scan 5 log records    scan 2 log records   scan 8 log records
                                                           T1 committed: keep    T1 committed: redo   T1 committed: redo
                                                           T2 committed: keep    write page 0 (redo)  T2 committed: redo
                                                           empty log             sync data            write page 0 (redo)
                                                           sync log              empty log            write page 0 (redo)
                                                                                 sync log             write page 1 (redo)
                                                                                                      sync data
                                                                                                      empty log
                                                                                                      sync log
      pages repaired              0                        0                     1                    2
      writes to repair them       0                        0                     1                    3
      records afterwards          4                        5                     4                    5

      RECORDS AFTERWARDS          SHADOW PAGES             UNDO LOG              REDO LOG             UNDO+REDO LOG
                                  no-steal, force          steal, force          no-steal, no-force   steal, no-force
      b                           "1"                      "2"                   "1"                  "2"
      c                           "1"                      "1"                   "1"                  "1"
      customer/2027/january/a…    "10"                     "10"                  "10"                 "10"
      customer/2027/january/a…    (absent)                 "20"                  (absent)             "20"
      d                           "1"                      "1"                   "1"                  "1"

      IN FULL
      shadow pages: customer/2027/january/account/1 = 10
      undo log: customer/2027/january/account/1 = 10
      redo log: customer/2027/january/account/1 = 10
      undo+redo log: customer/2027/january/account/1 = 10
      undo log: customer/2027/january/account/2 = 20
      undo+redo log: customer/2027/january/account/2 = 20

      REFUSALS
      shadow pages: T2 refused at line 9: no room for page 1, as no-steal can't release page 0
      redo log: T2 refused at line 9: no room for page 1, as no-steal can't release page 0

      """
    expect run_command("compare - --memory 1", source) == CommandResult { stdout: expected }
  })
}

test "a summary lists nothing in full" with scenarios {
  with_tool(() => {
    source = "begin\nput customer/2027/january/account/1 1\ncommit\n"
      + "begin\nput customer/2027/january/account/2 2\ncommit\n"
      + "begin\nput customer/2027/january/account/1 3\ncommit\nkill\n"
    expected = """
      Each policy has 2 pages of memory.

      COST OF THE RUN            SHADOW PAGES     UNDO LOG      REDO LOG            UNDO+REDO LOG
                                 no-steal, force  steal, force  no-steal, no-force  steal, no-force
      commits acknowledged       3                3             3                   3
      transactions refused       0                0             0                   0
      memory needed (pages)      1                1             1                   1
      pages read                 0                0             0                   0
      data pages written         3                3             0                   0
      old pages logged (undo)    0                3             0                   3
      new pages logged (redo)    0                0             3                   3
      commits and aborts logged  0                3             3                   3
      page tables written        3                0             0                   0
      bytes written              12,351           12,645        466                 730
      syncs                      6                9             3                   3

      RECOVERY                   SHADOW PAGES     UNDO LOG      REDO LOG            UNDO+REDO LOG
                                 no-steal, force  steal, force  no-steal, no-force  steal, no-force
      pages repaired             0                0             1                   1
      writes to repair them      0                0             3                   3
      records afterwards         2                2             2                   2

      """
    expect run_command("compare - --summary", source) == CommandResult { stdout: expected }
  })
}

test "whenever a signal comes, it ends the command with no table and no files" with scenarios {
  set_time_limit(120s)
  (signal, exit_code) = each((SignalKind.int, 130), (SignalKind.term, 143), (SignalKind.hup, 129))
  command = each("compare -", "sweep -")
  with_tool(() => {
    var delay = 1ms
    loop {
      running = start_command(command, piped_input: "begin\nput a 1\ncommit")
      _ = tasks.sleep(delay)
      if running.stdout() != "" { break }
      running.signal(signal)
      expect running.wait_for_exit(1s) == exit_code
      expect running.stdout() == "" and io.list_names("/tmp").is_empty()
      delay += 1ms
    }

    expect delay > 10ms
  })
}
