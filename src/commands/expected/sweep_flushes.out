Each policy has 2 pages of memory.

shadow pages (no-steal, force)
KILL  LINE  WRITE  FULL RECOVERY  WITHOUT UNDO  WITHOUT REDO
end                keeps T2       safe          safe

undo log (steal, force)
KILL  LINE  WRITE  FULL RECOVERY  WITHOUT UNDO  WITHOUT REDO
end                keeps T2       safe          safe

redo log (no-steal, no-force)
KILL      LINE  WRITE                 FULL RECOVERY  WITHOUT UNDO  WITHOUT REDO
during 1  14    write page 1 (flush)  keeps T2       safe          unreadable
after 1   14    write page 1 (flush)  keeps T2       safe          partial
during 2  15    write page 0 (flush)  keeps T2       safe          unreadable
after 2   15    write page 0 (flush)  keeps T2       safe          safe
end                                   keeps T2       safe          safe

undo+redo log (steal, no-force)
KILL      LINE  WRITE                 FULL RECOVERY  WITHOUT UNDO  WITHOUT REDO
during 1  14    write page 1 (flush)  keeps T2       safe          unreadable
after 1   14    write page 1 (flush)  keeps T2       safe          partial
during 2  15    write page 0 (flush)  keeps T2       safe          unreadable
after 2   15    write page 0 (flush)  keeps T2       safe          safe
end                                   keeps T2       safe          safe

KILL POINTS                SHADOW PAGES     UNDO LOG      REDO LOG            UNDO+REDO LOG
                           no-steal, force  steal, force  no-steal, no-force  steal, no-force
tried                      1                1             5                   5
unsafe with full recovery  0                0             0                   0
unsafe without undo        0                0             0                   0
unsafe without redo        0                0             3                   3
