Each policy has 2 pages of memory.

COST OF THE RUN            SHADOW PAGES     UNDO LOG      REDO LOG            UNDO+REDO LOG
                           no-steal, force  steal, force  no-steal, no-force  steal, no-force
commits acknowledged       0                0             0                   0
transactions refused       0                0             0                   0
memory needed (pages)      3                1             3                   1
pages read                 0                0             0                   0
data pages written         1                1             0                   0
old pages logged (undo)    0                1             0                   1
new pages logged (redo)    0                0             1                   1
commits and aborts logged  0                0             0                   0
page tables written        0                0             0                   0
bytes written              2,048            2,079         29                  60
syncs                      0                1             0                   0

RECOVERY                   SHADOW PAGES     UNDO LOG      REDO LOG            UNDO+REDO LOG
                           no-steal, force  steal, force  no-steal, no-force  steal, no-force
pages repaired             0                1             0                   1
writes to repair them      0                1             0                   1
records afterwards         0                0             0                   0
