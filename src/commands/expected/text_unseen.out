Each policy has 2 pages of memory.
Recovery leaves out undo.

SCRIPT                     SHADOW PAGES             UNDO LOG                REDO LOG                   UNDO+REDO LOG
                           no-steal, force          steal, force            no-steal, no-force         steal, no-force
1 begin
2 put café 1                                        log T1 old page 0                                  log T1 old page 0
3 put café 2
4 put n a�b
5 commit                   write page 0 (shadow)    sync log                log T1 new page 0          log T1 new page 0
                           sync data                write page 0 (force)    log T1 commit              log T1 commit
                           write page table         sync data               sync log                   sync log
                           sync table-b             log T1 commit           => T1 committed            => T1 committed
                           empty table-a            sync log
                           => T1 committed          => T1 committed
6 checkpoint                                        empty log               write page 0 (checkpoint)  write page 0 (checkpoint)
                                                    sync log                sync data                  sync data
                                                                            empty log                  empty log
                                                                            sync log                   sync log
7 begin
8 put n a�b                                         log T2 old page 0                                  log T2 old page 0
9 flush page 0             hold page 0 (no-steal)   sync log                hold page 0 (no-steal)     log T2 new page 0
                                                    write page 0 (flush)                               sync log
                                                                                                       write page 0 (flush)
10 kill                    => KILLED                => KILLED               => KILLED                  => KILLED

COST OF THE RUN            SHADOW PAGES             UNDO LOG                REDO LOG                   UNDO+REDO LOG
                           no-steal, force          steal, force            no-steal, no-force         steal, no-force
commits acknowledged       1                        1                       1                          1
transactions refused       0                        0                       0                          0
memory needed (pages)      1                        1                       1                          1
pages read                 0                        0                       0                          0
data pages written         1                        2                       1                          2
old pages logged (undo)    0                        2                       0                          2
new pages logged (redo)    0                        0                       1                          2
commits and aborts logged  0                        1                       1                          1
page tables written        1                        0                       0                          0
bytes written              4,117                    8,359                   4,231                      8,568
syncs                      2                        5                       3                          4

RECOVERY                   SHADOW PAGES             UNDO LOG                REDO LOG                   UNDO+REDO LOG
                           no-steal, force          steal, force            no-steal, no-force         steal, no-force
steps                      use table-b (version 1)  scan 1 log record       none                       scan 2 log records
                                                    T2 unfinished: no undo                             T2 unfinished: no undo
                                                    empty log                                          empty log
                                                    sync log                                           sync log
pages repaired             0                        0                       0                          0
writes to repair them      0                        0                       0                          0
records afterwards         3                        3                       3                          3
outcome                    safe                     partial                 safe                       partial

RECORDS AFTERWARDS         SHADOW PAGES             UNDO LOG                REDO LOG                   UNDO+REDO LOG
                           no-steal, force          steal, force            no-steal, no-force         steal, no-force
café                       "2"                      "2"                     "2"                        "2"
café                       "1"                      "1"                     "1"                        "1"
n                          "a�b"                    "a�b"                   "a�b"                      "a�b"

IN FULL
shadow pages: café = 2
undo log: café = 2
redo log: café = 2
undo+redo log: café = 2
shadow pages: café = 1
undo log: café = 1
redo log: café = 1
undo+redo log: café = 1
shadow pages: n = a	b
undo log: n = ab
redo log: n = a	b
undo+redo log: n = ab
