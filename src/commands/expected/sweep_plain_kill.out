Each policy has 1 page of memory.

KILL POINTS                SHADOW PAGES     UNDO LOG      REDO LOG            UNDO+REDO LOG
                           no-steal, force  steal, force  no-steal, no-force  steal, no-force
tried                      13               29            17                  35
unsafe with full recovery  0                0             0                   0
unsafe without undo        0                8             0                   5
unsafe without redo        0                0             3                   3

REFUSALS
shadow pages: T3 refused at line 13: no room for page 1, as no-steal can't release page 0
redo log: T3 refused at line 13: no room for page 1, as no-steal can't release page 0
