Each policy has 2 pages of memory.

shadow pages (no-steal, force)
KILL      LINE  WRITE                  FULL RECOVERY  WITHOUT UNDO  WITHOUT REDO
during 1  15    write page 0 (shadow)  keeps T2       safe          safe
after 1   15    write page 0 (shadow)  keeps T2       safe          safe
during 2  15    write page 1 (shadow)  keeps T2       safe          safe
after 2   15    write page 1 (shadow)  keeps T2       safe          safe
during 3  15    write page table       keeps T2       safe          safe
after 3   15    write page table       keeps T3       safe          safe
end                                    keeps T3       safe          safe

undo log (steal, force)
KILL      LINE  WRITE                 FULL RECOVERY  WITHOUT UNDO  WITHOUT REDO
during 1  15    write page 0 (force)  keeps T2       unreadable    safe
after 1   15    write page 0 (force)  keeps T2       partial       safe
during 2  15    write page 1 (force)  keeps T2       unreadable    safe
after 2   15    write page 1 (force)  keeps T2       safe          safe
during 3  15    log T3 commit         keeps T2       safe          safe
after 3   15    log T3 commit         keeps T3       safe          safe
end                                   keeps T3       safe          safe

redo log (no-steal, no-force)
KILL      LINE  WRITE              FULL RECOVERY  WITHOUT UNDO  WITHOUT REDO
during 1  15    log T3 new page 0  keeps T2       safe          safe
after 1   15    log T3 new page 0  keeps T2       safe          safe
during 2  15    log T3 new page 1  keeps T2       safe          safe
after 2   15    log T3 new page 1  keeps T2       safe          safe
during 3  15    log T3 commit      keeps T2       safe          safe
after 3   15    log T3 commit      keeps T3       safe          safe
end                                keeps T3       safe          lost

undo+redo log (steal, no-force)
KILL      LINE  WRITE              FULL RECOVERY  WITHOUT UNDO  WITHOUT REDO
during 1  15    log T3 new page 0  keeps T2       safe          safe
after 1   15    log T3 new page 0  keeps T2       safe          safe
during 2  15    log T3 new page 1  keeps T2       safe          safe
after 2   15    log T3 new page 1  keeps T2       safe          safe
during 3  15    log T3 commit      keeps T2       safe          safe
after 3   15    log T3 commit      keeps T3       safe          safe
end                                keeps T3       safe          lost

KILL POINTS                SHADOW PAGES     UNDO LOG      REDO LOG            UNDO+REDO LOG
                           no-steal, force  steal, force  no-steal, no-force  steal, no-force
tried                      7                7             7                   7
unsafe with full recovery  0                0             0                   0
unsafe without undo        0                3             0                   0
unsafe without redo        0                0             1                   1
