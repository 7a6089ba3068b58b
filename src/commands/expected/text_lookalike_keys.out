Each policy has 1 page of memory.

SCRIPT                      SHADOW PAGES             UNDO LOG              REDO LOG             UNDO+REDO LOG
                            no-steal, force          steal, force          no-steal, no-force   steal, no-force
1 begin
2 put customer/2027/janua…                           log T1 old page 0                          log T1 old page 0
3 put b 1
4 put c 1
5 put d 1
6 commit                    write page 0 (shadow)    sync log              log T1 new page 0    log T1 new page 0
                            sync data                write page 0 (force)  log T1 commit        log T1 commit
                            write page table         sync data             sync log             sync log
                            sync table-b             log T1 commit         => T1 committed      => T1 committed
                            empty table-a            sync log
                            => T1 committed          => T1 committed
7 begin
8 put b 2                                            log T2 old page 0                          log T2 old page 0
9 put customer/2027/janua…  => T2 REFUSED            sync log              reload page 0 (log)  log T2 new page 0
                                                     write page 0 (steal)  => T2 REFUSED        sync log
                                                     log T2 old page 1                          write page 0 (steal)
                                                                                                log T2 old page 1
10 commit                   (skipped)                sync log              (skipped)            log T2 new page 1
                                                     write page 1 (force)                       log T2 commit
                                                     sync data                                  sync log
                                                     log T2 commit                              => T2 committed
                                                     sync log
                                                     => T2 committed
11 kill                     => KILLED                => KILLED             => KILLED            => KILLED

COST OF THE RUN             SHADOW PAGES             UNDO LOG              REDO LOG             UNDO+REDO LOG
                            no-steal, force          steal, force          no-steal, no-force   steal, no-force
commits acknowledged        1                        2                     1                    2
transactions refused        1                        0                     1                    0
memory needed (pages)       2                        1                     2                    1
pages read                  0                        0                     1                    0
data pages written          1                        3                     0                    1
old pages logged (undo)     0                        3                     0                    3
new pages logged (redo)     0                        0                     1                    3
commits and aborts logged   0                        2                     1                    2
page tables written         1                        0                     0                    0
bytes written               4,117                    12,559                175                  4,752
syncs                       2                        7                     1                    3

RECOVERY                    SHADOW PAGES             UNDO LOG              REDO LOG             UNDO+REDO LOG
                            no-steal, force          steal, force          no-steal, no-force   steal, no-force
steps                       use table-b (version 1)  scan 5 log records    scan 2 log records   scan 8 log records
                                                     T1 committed: keep    T1 committed: redo   T1 committed: redo
                                                     T2 committed: keep    write page 0 (redo)  T2 committed: redo
                                                     empty log             sync data            write page 0 (redo)
                                                     sync log              empty log            write page 0 (redo)
                                                                           sync log             write page 1 (redo)
                                                                                                sync data
                                                                                                empty log
                                                                                                sync log
pages repaired              0                        0                     1                    2
writes to repair them       0                        0                     1                    3
records afterwards          4                        5                     4                    5

RECORDS AFTERWARDS          SHADOW PAGES             UNDO LOG              REDO LOG             UNDO+REDO LOG
                            no-steal, force          steal, force          no-steal, no-force   steal, no-force
b                           "1"                      "2"                   "1"                  "2"
c                           "1"                      "1"                   "1"                  "1"
customer/2027/january/a…    "10"                     "10"                  "10"                 "10"
customer/2027/january/a…    (absent)                 "20"                  (absent)             "20"
d                           "1"                      "1"                   "1"                  "1"

IN FULL
shadow pages: customer/2027/january/account/1 = 10
undo log: customer/2027/january/account/1 = 10
redo log: customer/2027/january/account/1 = 10
undo+redo log: customer/2027/january/account/1 = 10
undo log: customer/2027/january/account/2 = 20
undo+redo log: customer/2027/january/account/2 = 20

REFUSALS
shadow pages: T2 refused at line 9: no room for page 1, as no-steal can't release page 0
redo log: T2 refused at line 9: no room for page 1, as no-steal can't release page 0
