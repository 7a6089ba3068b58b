Each policy has 2 pages of memory.

COST OF THE RUN            SHADOW PAGES     UNDO LOG      REDO LOG            UNDO+REDO LOG
                           no-steal, force  steal, force  no-steal, no-force  steal, no-force
commits acknowledged       1                1             1                   1
transactions refused       0                0             0                   0
memory needed (pages)      1                1             1                   1
pages read                 0                0             0                   0
data pages written         1                1             0                   0
old pages logged (undo)    0                1             0                   1
new pages logged (redo)    0                0             1                   1
commits and aborts logged  0                1             1                   1
page tables written        1                0             0                   0
bytes written              4,117            4,158         88                  119
syncs                      2                3             1                   1

RECOVERY                   SHADOW PAGES     UNDO LOG      REDO LOG            UNDO+REDO LOG
                           no-steal, force  steal, force  no-steal, no-force  steal, no-force
pages repaired             0                0             1                   1
writes to repair them      0                0             1                   1
records afterwards         1                1             1                   1
