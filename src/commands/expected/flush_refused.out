Each policy has 1 page of memory.

COST OF THE RUN            SHADOW PAGES     UNDO LOG      REDO LOG            UNDO+REDO LOG
                           no-steal, force  steal, force  no-steal, no-force  steal, no-force
commits acknowledged       1                2             1                   2
transactions refused       1                0             1                   0
memory needed (pages)      2                1             2                   1
pages read                 0                0             1                   0
data pages written         1                3             0                   1
old pages logged (undo)    0                3             0                   3
new pages logged (redo)    0                0             1                   3
commits and aborts logged  0                2             1                   2
page tables written        1                0             0                   0
bytes written              4,117            12,526        142                 4,620
syncs                      2                7             1                   3

RECOVERY                   SHADOW PAGES     UNDO LOG      REDO LOG            UNDO+REDO LOG
                           no-steal, force  steal, force  no-steal, no-force  steal, no-force
pages repaired             0                0             1                   2
writes to repair them      0                0             1                   3
records afterwards         4                5             4                   5

REFUSALS
shadow pages: T2 refused at line 9: no room for page 1, as no-steal can't release page 0
redo log: T2 refused at line 9: no room for page 1, as no-steal can't release page 0
