Each policy has 2 pages of memory.

SCRIPT                     SHADOW PAGES                UNDO LOG                   REDO LOG                   UNDO+REDO LOG
                           no-steal, force             steal, force               no-steal, no-force         steal, no-force
3 begin
4 put ann 100                                          log T1 old page 0                                     log T1 old page 0
5 put bob 100
6 put cat 100
7 put dan 100
8 put eve 100                                          log T1 old page 1                                     log T1 old page 1
9 commit                   write page 0 (shadow)       sync log                   log T1 new page 0          log T1 new page 0
                           write page 1 (shadow)       write page 0 (force)       log T1 new page 1          log T1 new page 1
                           sync data                   write page 1 (force)       log T1 commit              log T1 commit
                           write page table            sync data                  sync log                   sync log
                           sync table-b                log T1 commit              => T1 committed            => T1 committed
                           empty table-a               sync log
                           => T1 committed             => T1 committed
10 checkpoint                                          empty log                  write page 0 (checkpoint)  write page 0 (checkpoint)
                                                       sync log                   write page 1 (checkpoint)  write page 1 (checkpoint)
                                                                                  sync data                  sync data
                                                                                  empty log                  empty log
                                                                                  sync log                   sync log
12 begin
13 put ann 70                                          log T2 old page 0                                     log T2 old page 0
14 put eve 130                                         log T2 old page 1                                     log T2 old page 1
15 kill during write 2
16 commit                  write page 0 (shadow)       sync log                   log T2 new page 0          log T2 new page 0
                           TORN write page 1 (shadow)  write page 0 (force)       TORN log T2 new page 1     TORN log T2 new page 1
                           => KILLED                   TORN write page 1 (force)  => KILLED                  => KILLED
                                                       => KILLED

COST OF THE RUN            SHADOW PAGES                UNDO LOG                   REDO LOG                   UNDO+REDO LOG
                           no-steal, force             steal, force               no-steal, no-force         steal, no-force
commits acknowledged       1                           1                          1                          1
transactions refused       0                           0                          0                          0
memory needed (pages)      2                           1                          2                          1
pages read                 0                           0                          0                          0
data pages written         4                           4                          2                          2
old pages logged (undo)    0                           4                          0                          4
new pages logged (redo)    0                           0                          4                          4
commits and aborts logged  0                           1                          1                          1
page tables written        1                           0                          0                          0
bytes written              14,359                      14,619                     8,570                      8,822
syncs                      2                           5                          3                          3

RECOVERY                   SHADOW PAGES                UNDO LOG                   REDO LOG                   UNDO+REDO LOG
                           no-steal, force             steal, force               no-steal, no-force         steal, no-force
steps                      use table-b (version 1)     scan 2 log records         scan 1 log record          scan 3 log records
                                                       T2 unfinished: undo        ignore a torn record       ignore a torn record
                                                       write page 0 (undo)        T2 unfinished: ignore      T2 unfinished: undo
                                                       write page 1 (undo)        empty log                  write page 0 (undo)
                                                       sync data                  sync log                   write page 1 (undo)
                                                       empty log                                             sync data
                                                       sync log                                              empty log
                                                                                                             sync log
pages repaired             0                           2                          0                          2
writes to repair them      0                           2                          0                          2
records afterwards         5                           5                          5                          5

RECORDS AFTERWARDS         SHADOW PAGES                UNDO LOG                   REDO LOG                   UNDO+REDO LOG
                           no-steal, force             steal, force               no-steal, no-force         steal, no-force
ann                        "100"                       "100"                      "100"                      "100"
bob                        "100"                       "100"                      "100"                      "100"
cat                        "100"                       "100"                      "100"                      "100"
dan                        "100"                       "100"                      "100"                      "100"
eve                        "100"                       "100"                      "100"                      "100"
