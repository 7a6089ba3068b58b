Each policy has 1 page of memory.
Recovery leaves out undo.

SCRIPT                     SHADOW PAGES             UNDO LOG                REDO LOG                   UNDO+REDO LOG
                           no-steal, force          steal, force            no-steal, no-force         steal, no-force
1 begin
2 put ann 100                                       log T1 old page 0                                  log T1 old page 0
3 put bob 100
4 put cat 100
5 put dan 100
6 commit                   write page 0 (shadow)    sync log                log T1 new page 0          log T1 new page 0
                           sync data                write page 0 (force)    log T1 commit              log T1 commit
                           write page table         sync data               sync log                   sync log
                           sync table-b             log T1 commit           => T1 committed            => T1 committed
                           empty table-a            sync log
                           => T1 committed          => T1 committed
7 begin
8 put eve 100                                       log T2 old page 1       write page 0 (evict)       write page 0 (evict)
                                                                                                       log T2 old page 1
9 commit                   write page 1 (shadow)    sync log                log T2 new page 1          log T2 new page 1
                           sync data                write page 1 (force)    log T2 commit              log T2 commit
                           write page table         sync data               sync log                   sync log
                           sync table-a             log T2 commit           => T2 committed            => T2 committed
                           empty table-b            sync log
                           => T2 committed          => T2 committed
10 checkpoint                                       empty log               write page 1 (checkpoint)  write page 1 (checkpoint)
                                                    sync log                sync data                  sync data
                                                                            empty log                  empty log
                                                                            sync log                   sync log
11 begin
12 put ann 70              read page 0              read page 0             read page 0                read page 0
                                                    log T3 old page 0                                  log T3 old page 0
13 put eve 130             => T3 REFUSED            sync log                => T3 REFUSED              log T3 new page 0
                                                    write page 0 (steal)                               sync log
                                                    read page 1                                        write page 0 (steal)
                                                    log T3 old page 1                                  read page 1
                                                                                                       log T3 old page 1
14 kill                    => KILLED                => KILLED               => KILLED                  => KILLED

COST OF THE RUN            SHADOW PAGES             UNDO LOG                REDO LOG                   UNDO+REDO LOG
                           no-steal, force          steal, force            no-steal, no-force         steal, no-force
commits acknowledged       2                        2                       2                          2
transactions refused       1                        0                       1                          0
memory needed (pages)      2                        1                       2                          1
pages read                 1                        2                       1                          2
data pages written         2                        3                       2                          3
old pages logged (undo)    0                        4                       0                          4
new pages logged (redo)    0                        0                       2                          3
commits and aborts logged  0                        2                       2                          2
page tables written        2                        0                       0                          0
bytes written              8,236                    12,604                  8,444                      12,921
syncs                      4                        8                       4                          5

RECOVERY                   SHADOW PAGES             UNDO LOG                REDO LOG                   UNDO+REDO LOG
                           no-steal, force          steal, force            no-steal, no-force         steal, no-force
steps                      use table-a (version 2)  scan 2 log records      none                       scan 3 log records
                                                    T3 unfinished: no undo                             T3 unfinished: no undo
                                                    empty log                                          empty log
                                                    sync log                                           sync log
pages repaired             0                        0                       0                          0
writes to repair them      0                        0                       0                          0
records afterwards         5                        5                       5                          5
outcome                    safe                     partial                 safe                       partial

RECORDS AFTERWARDS         SHADOW PAGES             UNDO LOG                REDO LOG                   UNDO+REDO LOG
                           no-steal, force          steal, force            no-steal, no-force         steal, no-force
ann                        "100"                    "70"                    "100"                      "70"
bob                        "100"                    "100"                   "100"                      "100"
cat                        "100"                    "100"                   "100"                      "100"
dan                        "100"                    "100"                   "100"                      "100"
eve                        "100"                    "100"                   "100"                      "100"

REFUSALS
shadow pages: T3 refused at line 13: no room for page 1, as no-steal can't release page 0
redo log: T3 refused at line 13: no room for page 1, as no-steal can't release page 0
