Each policy has 2 pages of memory.

SCRIPT                      SHADOW PAGES                   UNDO LOG                       REDO LOG                       UNDO+REDO LOG
                            no-steal, force                steal, force                   no-steal, no-force             steal, no-force
1 begin
2 put row 1�2�3�4�5�6�7�8…                                 log T1 old page 0                                             log T1 old page 0
3 put fits a�b�c�d�e�f�g�…
4 put k�k�k�k�k�k�k�k�k�k…
5 commit                    write page 0 (shadow)          sync log                       log T1 new page 0              log T1 new page 0
                            sync data                      write page 0 (force)           log T1 commit                  log T1 commit
                            write page table               sync data                      sync log                       sync log
                            sync table-b                   log T1 commit                  => T1 committed                => T1 committed
                            empty table-a                  sync log
                            => T1 committed                => T1 committed
6 get row                   => "1�2�3�4�5�6�7�8�9�10�11…"  => "1�2�3�4�5�6�7�8�9�10�11…"  => "1�2�3�4�5�6�7�8�9�10�11…"  => "1�2�3�4�5�6�7�8�9�10�11…"
7 kill                      => KILLED                      => KILLED                      => KILLED                      => KILLED

COST OF THE RUN             SHADOW PAGES                   UNDO LOG                       REDO LOG                       UNDO+REDO LOG
                            no-steal, force                steal, force                   no-steal, no-force             steal, no-force
commits acknowledged        1                              1                              1                              1
transactions refused        0                              0                              0                              0
memory needed (pages)       1                              1                              1                              1
pages read                  0                              0                              0                              0
data pages written          1                              1                              0                              0
old pages logged (undo)     0                              1                              0                              1
new pages logged (redo)     0                              0                              1                              1
commits and aborts logged   0                              1                              1                              1
page tables written         1                              0                              0                              0
bytes written               4,117                          4,158                          220                            251
syncs                       2                              3                              1                              1

RECOVERY                    SHADOW PAGES                   UNDO LOG                       REDO LOG                       UNDO+REDO LOG
                            no-steal, force                steal, force                   no-steal, no-force             steal, no-force
steps                       use table-b (version 1)        scan 2 log records             scan 2 log records             scan 3 log records
                                                           T1 committed: keep             T1 committed: redo             T1 committed: redo
                                                           empty log                      write page 0 (redo)            write page 0 (redo)
                                                           sync log                       sync data                      sync data
                                                                                          empty log                      empty log
                                                                                          sync log                       sync log
pages repaired              0                              0                              1                              1
writes to repair them       0                              0                              1                              1
records afterwards          3                              3                              3                              3

RECORDS AFTERWARDS          SHADOW PAGES                   UNDO LOG                       REDO LOG                       UNDO+REDO LOG
                            no-steal, force                steal, force                   no-steal, no-force             steal, no-force
fits                        "a�b�c�d�e�f�g�h�i�j�k�lm"     "a�b�c�d�e�f�g�h�i�j�k�lm"     "a�b�c�d�e�f�g�h�i�j�k�lm"     "a�b�c�d�e�f�g�h�i�j�k�lm"
k�k�k�k�k�k�k�k�k�k�k�k…    "1"                            "1"                            "1"                            "1"
row                         "1�2�3�4�5�6�7�8�9�10�11…"     "1�2�3�4�5�6�7�8�9�10�11…"     "1�2�3�4�5�6�7�8�9�10�11…"     "1�2�3�4�5�6�7�8�9�10�11…"
