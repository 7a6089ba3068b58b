Each policy has 2 pages of memory.
Recovery leaves out redo.

SCRIPT                     SHADOW PAGES             UNDO LOG              REDO LOG                   UNDO+REDO LOG
                           no-steal, force          steal, force          no-steal, no-force         steal, no-force
1 begin
2 put ann 100                                       log T1 old page 0                                log T1 old page 0
3 put bob 100
4 put cat 100
5 put dan 100
6 put eve 100                                       log T1 old page 1                                log T1 old page 1
7 commit                   write page 0 (shadow)    sync log              log T1 new page 0          log T1 new page 0
                           write page 1 (shadow)    write page 0 (force)  log T1 new page 1          log T1 new page 1
                           sync data                write page 1 (force)  log T1 commit              log T1 commit
                           write page table         sync data             sync log                   sync log
                           sync table-b             log T1 commit         => T1 committed            => T1 committed
                           empty table-a            sync log
                           => T1 committed          => T1 committed
8 checkpoint                                        empty log             write page 0 (checkpoint)  write page 0 (checkpoint)
                                                    sync log              write page 1 (checkpoint)  write page 1 (checkpoint)
                                                                          sync data                  sync data
                                                                          empty log                  empty log
                                                                          sync log                   sync log
9 begin
10 put ann 70                                       log T2 old page 0                                log T2 old page 0
11 put eve 130                                      log T2 old page 1                                log T2 old page 1
12 commit                  write page 0 (shadow)    sync log              log T2 new page 0          log T2 new page 0
                           write page 1 (shadow)    write page 0 (force)  log T2 new page 1          log T2 new page 1
                           sync data                write page 1 (force)  log T2 commit              log T2 commit
                           write page table         sync data             sync log                   sync log
                           sync table-a             log T2 commit         => T2 committed            => T2 committed
                           empty table-b            sync log
                           => T2 committed          => T2 committed
13 flush page 0                                                           write page 0 (flush)       write page 0 (flush)
14 kill                    => KILLED                => KILLED             => KILLED                  => KILLED

COST OF THE RUN            SHADOW PAGES             UNDO LOG              REDO LOG                   UNDO+REDO LOG
                           no-steal, force          steal, force          no-steal, no-force         steal, no-force
commits acknowledged       2                        2                     2                          2
transactions refused       0                        0                     0                          0
memory needed (pages)      2                        1                     2                          1
pages read                 0                        0                     0                          0
data pages written         4                        4                     3                          3
old pages logged (undo)    0                        4                     0                          4
new pages logged (redo)    0                        0                     4                          4
commits and aborts logged  0                        2                     2                          2
page tables written        2                        0                     0                          0
bytes written              16,430                   16,698                12,727                     12,979
syncs                      4                        7                     4                          4

RECOVERY                   SHADOW PAGES             UNDO LOG              REDO LOG                   UNDO+REDO LOG
                           no-steal, force          steal, force          no-steal, no-force         steal, no-force
steps                      use table-a (version 2)  scan 3 log records    scan 3 log records         scan 5 log records
                                                    T2 committed: keep    T2 committed: no redo      T2 committed: no redo
                                                    empty log             empty log                  empty log
                                                    sync log              sync log                   sync log
pages repaired             0                        0                     0                          0
writes to repair them      0                        0                     0                          0
records afterwards         5                        5                     5                          5
outcome                    safe                     safe                  partial                    partial

RECORDS AFTERWARDS         SHADOW PAGES             UNDO LOG              REDO LOG                   UNDO+REDO LOG
                           no-steal, force          steal, force          no-steal, no-force         steal, no-force
ann                        "70"                     "70"                  "70"                       "70"
bob                        "100"                    "100"                 "100"                      "100"
cat                        "100"                    "100"                 "100"                      "100"
dan                        "100"                    "100"                 "100"                      "100"
eve                        "130"                    "130"                 "100"                      "100"
