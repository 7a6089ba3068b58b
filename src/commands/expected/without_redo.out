Each policy has 2 pages of memory.
Recovery leaves out redo.

COST OF THE RUN            SHADOW PAGES     UNDO LOG      REDO LOG            UNDO+REDO LOG
                           no-steal, force  steal, force  no-steal, no-force  steal, no-force
commits acknowledged       4                4             4                   4
transactions refused       0                0             0                   0
memory needed (pages)      2                1             2                   1
pages read                 0                0             0                   0
data pages written         6                6             3                   3
old pages logged (undo)    0                6             0                   6
new pages logged (redo)    0                0             6                   6
commits and aborts logged  0                4             4                   4
page tables written        4                0             0                   0
bytes written              24,668           25,049        12,974              13,327
syncs                      8                13            6                   6

RECOVERY                   SHADOW PAGES     UNDO LOG      REDO LOG            UNDO+REDO LOG
                           no-steal, force  steal, force  no-steal, no-force  steal, no-force
pages repaired             0                0             0                   0
writes to repair them      0                0             0                   0
records afterwards         9                9             5                   5
outcome                    safe             safe          partial             partial
