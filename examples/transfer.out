Each policy has 2 pages of memory.

SCRIPT                     SHADOW PAGES             UNDO LOG              REDO LOG                   UNDO+REDO LOG
                           no-steal, force          steal, force          no-steal, no-force         steal, no-force
3 begin
4 put ann 100                                       log T1 old page 0                                log T1 old page 0
5 put bob 100
6 put cat 100
7 put dan 100
8 put eve 100                                       log T1 old page 1                                log T1 old page 1
9 commit                   write page 0 (shadow)    sync log              log T1 new page 0          log T1 new page 0
                           write page 1 (shadow)    write page 0 (force)  log T1 new page 1          log T1 new page 1
                           sync data                write page 1 (force)  log T1 commit              log T1 commit
                           write page table         sync data             sync log                   sync log
                           sync table-b             log T1 commit         => T1 committed            => T1 committed
                           empty table-a            sync log
                           => T1 committed          => T1 committed
10 checkpoint                                       empty log             write page 0 (checkpoint)  write page 0 (checkpoint)
                                                    sync log              write page 1 (checkpoint)  write page 1 (checkpoint)
                                                                          sync data                  sync data
                                                                          empty log                  empty log
                                                                          sync log                   sync log
12 begin
13 put ann 70                                       log T2 old page 0                                log T2 old page 0
14 put eve 130                                      log T2 old page 1                                log T2 old page 1
15 commit                  write page 0 (shadow)    sync log              log T2 new page 0          log T2 new page 0
                           write page 1 (shadow)    write page 0 (force)  log T2 new page 1          log T2 new page 1
                           sync data                write page 1 (force)  log T2 commit              log T2 commit
                           write page table         sync data             sync log                   sync log
                           sync table-a             log T2 commit         => T2 committed            => T2 committed
                           empty table-b            sync log
                           => T2 committed          => T2 committed
18 begin
19 put bob 0                                        log T3 old page 0                                log T3 old page 0
20 put fay 25                                       log T3 old page 1                                log T3 old page 1
21 put gus 25
22 put hal 25
23 put ivy 25              => T3 REFUSED            sync log              reload page 0 (log)        log T3 new page 0
                                                    write page 0 (steal)  reload page 1 (log)        sync log
                                                    log T3 old page 2     => T3 REFUSED              write page 0 (steal)
                                                                                                     log T3 old page 2
24 kill                    => KILLED                => KILLED             => KILLED                  => KILLED

COST OF THE RUN            SHADOW PAGES             UNDO LOG              REDO LOG                   UNDO+REDO LOG
                           no-steal, force          steal, force          no-steal, no-force         steal, no-force
commits acknowledged       2                        2                     2                          2
transactions refused       1                        0                     1                          0
memory needed (pages)      3                        1                     3                          1
pages read                 0                        0                     2                          0
data pages written         4                        5                     2                          3
old pages logged (undo)    0                        7                     0                          7
new pages logged (redo)    0                        0                     4                          5
commits and aborts logged  0                        2                     2                          2
page tables written        2                        0                     0                          0
bytes written              16,430                   21,018                8,631                      13,332
syncs                      4                        8                     4                          5

RECOVERY                   SHADOW PAGES             UNDO LOG              REDO LOG                   UNDO+REDO LOG
                           no-steal, force          steal, force          no-steal, no-force         steal, no-force
steps                      use table-a (version 2)  scan 6 log records    scan 3 log records         scan 9 log records
                                                    T2 committed: keep    T2 committed: redo         T2 committed: redo
                                                    T3 unfinished: undo   write page 0 (redo)        T3 unfinished: undo
                                                    write page 0 (undo)   write page 1 (redo)        write page 0 (redo)
                                                    write page 1 (undo)   sync data                  write page 1 (redo)
                                                    write page 2 (undo)   empty log                  write page 0 (undo)
                                                    sync data             sync log                   write page 1 (undo)
                                                    empty log                                        write page 2 (undo)
                                                    sync log                                         sync data
                                                                                                     empty log
                                                                                                     sync log
pages repaired             0                        3                     2                          3
writes to repair them      0                        3                     2                          5
records afterwards         5                        5                     5                          5

RECORDS AFTERWARDS         SHADOW PAGES             UNDO LOG              REDO LOG                   UNDO+REDO LOG
                           no-steal, force          steal, force          no-steal, no-force         steal, no-force
ann                        "70"                     "70"                  "70"                       "70"
bob                        "100"                    "100"                 "100"                      "100"
cat                        "100"                    "100"                 "100"                      "100"
dan                        "100"                    "100"                 "100"                      "100"
eve                        "130"                    "130"                 "130"                      "130"

REFUSALS
shadow pages: T3 refused at line 23: no room for page 2, as no-steal can't release pages 0, 1
redo log: T3 refused at line 23: no room for page 2, as no-steal can't release pages 0, 1
