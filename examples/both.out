Each policy has 2 pages of memory.

shadow pages (no-steal, force)
KILL      LINE  WRITE                  FULL RECOVERY  WITHOUT UNDO  WITHOUT REDO
during 1  25    write page 1 (shadow)  keeps T2       safe          safe
after 1   25    write page 1 (shadow)  keeps T2       safe          safe
during 2  25    write page table       keeps T2       safe          safe
after 2   25    write page table       keeps T3       safe          safe
end                                    keeps T3       safe          safe

undo log (steal, force)
KILL      LINE  WRITE                 FULL RECOVERY  WITHOUT UNDO  WITHOUT REDO
during 1  23    log T3 old page 1     keeps T2       safe          safe
after 1   23    log T3 old page 1     keeps T2       safe          safe
during 2  25    write page 1 (force)  keeps T2       unreadable    safe
after 2   25    write page 1 (force)  keeps T2       safe          safe
during 3  25    log T3 commit         keeps T2       safe          safe
after 3   25    log T3 commit         keeps T3       safe          safe
during 4  29    log T4 old page 0     keeps T3       safe          safe
after 4   29    log T4 old page 0     keeps T3       safe          safe
during 5  31    write page 0 (steal)  keeps T3       unreadable    safe
after 5   31    write page 0 (steal)  keeps T3       partial       safe
during 6  31    log T4 old page 2     keeps T3       partial       safe
after 6   31    log T4 old page 2     keeps T3       partial       safe
end                                   keeps T3       partial       safe

redo log (no-steal, no-force)
KILL      LINE  WRITE                 FULL RECOVERY  WITHOUT UNDO  WITHOUT REDO
during 1  25    log T3 new page 1     keeps T2       safe          safe
after 1   25    log T3 new page 1     keeps T2       safe          safe
during 2  25    log T3 commit         keeps T2       safe          safe
after 2   25    log T3 commit         keeps T3       safe          safe
during 3  31    write page 1 (evict)  keeps T3       safe          unreadable
after 3   31    write page 1 (evict)  keeps T3       safe          safe
end                                   keeps T3       safe          safe

undo+redo log (steal, no-force)
KILL      LINE  WRITE                 FULL RECOVERY  WITHOUT UNDO  WITHOUT REDO
during 1  23    log T3 old page 1     keeps T2       safe          safe
after 1   23    log T3 old page 1     keeps T2       safe          safe
during 2  25    log T3 new page 1     keeps T2       safe          safe
after 2   25    log T3 new page 1     keeps T2       safe          safe
during 3  25    log T3 commit         keeps T2       safe          safe
after 3   25    log T3 commit         keeps T3       safe          safe
during 4  29    log T4 old page 0     keeps T3       safe          lost
after 4   29    log T4 old page 0     keeps T3       safe          lost
during 5  31    log T4 new page 0     keeps T3       safe          lost
after 5   31    log T4 new page 0     keeps T3       safe          lost
during 6  31    write page 0 (steal)  keeps T3       unreadable    lost
after 6   31    write page 0 (steal)  keeps T3       partial       lost
during 7  31    log T4 old page 2     keeps T3       partial       lost
after 7   31    log T4 old page 2     keeps T3       partial       lost
end                                   keeps T3       partial       lost

KILL POINTS                SHADOW PAGES     UNDO LOG      REDO LOG            UNDO+REDO LOG
                           no-steal, force  steal, force  no-steal, no-force  steal, no-force
tried                      5                13            7                   15
unsafe with full recovery  0                0             0                   0
unsafe without undo        0                6             0                   5
unsafe without redo        0                0             1                   9
