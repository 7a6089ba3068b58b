Each policy has 2 pages of memory.
Recovery leaves out undo and redo.

SCRIPT                     SHADOW PAGES                UNDO LOG                   REDO LOG                UNDO+REDO LOG
                           no-steal, force             steal, force               no-steal, no-force      steal, no-force
1 begin
2 put ann 100                                          log T1 old page 0                                  log T1 old page 0
3 commit                   write page 0 (shadow)       sync log                   log T1 new page 0       log T1 new page 0
                           sync data                   write page 0 (force)       log T1 commit           log T1 commit
                           write page table            sync data                  sync log                sync log
                           sync table-b                log T1 commit              => T1 committed         => T1 committed
                           empty table-a               sync log
                           => T1 committed             => T1 committed
4 begin
5 put ann 70                                           log T2 old page 0                                  log T2 old page 0
6 kill during write 1
7 commit                   TORN write page 0 (shadow)  sync log                   TORN log T2 new page 0  TORN log T2 new page 0
                           => KILLED                   TORN write page 0 (force)  => KILLED               => KILLED
                                                       => KILLED

COST OF THE RUN            SHADOW PAGES                UNDO LOG                   REDO LOG                UNDO+REDO LOG
                           no-steal, force             steal, force               no-steal, no-force      steal, no-force
commits acknowledged       1                           1                          1                       1
transactions refused       0                           0                          0                       0
memory needed (pages)      1                           1                          1                       1
pages read                 0                           0                          0                       0
data pages written         2                           2                          0                       0
old pages logged (undo)    0                           2                          0                       2
new pages logged (redo)    0                           0                          2                       2
commits and aborts logged  0                           1                          1                       1
page tables written        1                           0                          0                       0
bytes written              6,165                       6,269                      123                     217
syncs                      2                           4                          1                       1

RECOVERY                   SHADOW PAGES                UNDO LOG                   REDO LOG                UNDO+REDO LOG
                           no-steal, force             steal, force               no-steal, no-force      steal, no-force
steps                      use table-b (version 1)     scan 3 log records         scan 2 log records      scan 4 log records
                                                       T1 committed: keep         ignore a torn record    ignore a torn record
                                                       T2 unfinished: no undo     T1 committed: no redo   T1 committed: no redo
                                                       empty log                  empty log               T2 unfinished: no undo
                                                       sync log                   sync log                empty log
                                                                                                          sync log
pages repaired             0                           0                          0                       0
writes to repair them      0                           0                          0                       0
records afterwards         1                           ?                          0                       0
outcome                    safe                        unreadable                 lost                    lost

RECORDS AFTERWARDS         SHADOW PAGES                UNDO LOG                   REDO LOG                UNDO+REDO LOG
                           no-steal, force             steal, force               no-steal, no-force      steal, no-force
ann                        "100"                       ?                          (absent)                (absent)
