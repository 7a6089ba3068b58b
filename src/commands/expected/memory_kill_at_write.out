Each policy has 2 pages of memory.

COST OF THE RUN            SHADOW PAGES     UNDO LOG      REDO LOG            UNDO+REDO LOG
                           no-steal, force  steal, force  no-steal, no-force  steal, no-force
commits acknowledged       1                1             1                   1
transactions refused       1                0             0                   0
memory needed (pages)      3                1             3                   1
pages read                 0                0             0                   0
data pages written         2                2             1                   0
old pages logged (undo)    0                3             0                   3
new pages logged (redo)    0                0             2                   2
commits and aborts logged  0                1             1                   1
page tables written        1                0             0                   0
bytes written              8,215            8,344         4,296               322
syncs                      2                3             1                   1

RECOVERY                   SHADOW PAGES     UNDO LOG      REDO LOG            UNDO+REDO LOG
                           no-steal, force  steal, force  no-steal, no-force  steal, no-force
pages repaired             0                1             2                   2
writes to repair them      0                1             2                   3
records afterwards         5                5             5                   5

REFUSALS
shadow pages: T2 refused at line 17: no room for page 3, as no-steal can't release pages 1, 2
