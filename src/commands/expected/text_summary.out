Each policy has 2 pages of memory.

COST OF THE RUN            SHADOW PAGES     UNDO LOG      REDO LOG            UNDO+REDO LOG
                           no-steal, force  steal, force  no-steal, no-force  steal, no-force
commits acknowledged       3                3             3                   3
transactions refused       0                0             0                   0
memory needed (pages)      1                1             1                   1
pages read                 0                0             0                   0
data pages written         3                3             0                   0
old pages logged (undo)    0                3             0                   3
new pages logged (redo)    0                0             3                   3
commits and aborts logged  0                3             3                   3
page tables written        3                0             0                   0
bytes written              12,351           12,645        466                 730
syncs                      6                9             3                   3

RECOVERY                   SHADOW PAGES     UNDO LOG      REDO LOG            UNDO+REDO LOG
                           no-steal, force  steal, force  no-steal, no-force  steal, no-force
pages repaired             0                0             1                   1
writes to repair them      0                0             3                   3
records afterwards         2                2             2                   2
