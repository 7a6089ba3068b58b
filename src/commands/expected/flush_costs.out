Each policy has 2 pages of memory.

COST OF THE RUN            SHADOW PAGES     UNDO LOG      REDO LOG            UNDO+REDO LOG
                           no-steal, force  steal, force  no-steal, no-force  steal, no-force
commits acknowledged       2                2             2                   2
transactions refused       0                0             0                   0
memory needed (pages)      2                1             2                   1
pages read                 0                0             0                   0
data pages written         3                3             3                   3
old pages logged (undo)    0                3             0                   3
new pages logged (redo)    0                0             3                   3
commits and aborts logged  0                2             2                   2
page tables written        2                0             0                   0
bytes written              12,334           12,525        12,632              12,810
syncs                      4                7             4                   4

RECOVERY                   SHADOW PAGES     UNDO LOG      REDO LOG            UNDO+REDO LOG
                           no-steal, force  steal, force  no-steal, no-force  steal, no-force
pages repaired             0                0             0                   0
writes to repair them      0                0             0                   0
records afterwards         5                5             5                   5
