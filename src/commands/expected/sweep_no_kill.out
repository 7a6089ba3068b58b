Each policy has 2 pages of memory.

shadow pages (no-steal, force)
KILL      LINE  WRITE                  FULL RECOVERY  WITHOUT UNDO  WITHOUT REDO
during 1  3     write page 0 (shadow)  keeps none     safe          safe
after 1   3     write page 0 (shadow)  keeps none     safe          safe
during 2  3     write page table       keeps none     safe          safe
after 2   3     write page table       keeps T1       safe          safe
end                                    keeps T1       safe          safe

undo log (steal, force)
KILL      LINE  WRITE                 FULL RECOVERY  WITHOUT UNDO  WITHOUT REDO
during 1  2     log T1 old page 0     keeps none     safe          safe
after 1   2     log T1 old page 0     keeps none     safe          safe
during 2  3     write page 0 (force)  keeps none     unreadable    safe
after 2   3     write page 0 (force)  keeps none     safe          safe
during 3  3     log T1 commit         keeps none     safe          safe
after 3   3     log T1 commit         keeps T1       safe          safe
during 4  5     log T2 old page 0     keeps T1       safe          safe
after 4   5     log T2 old page 0     keeps T1       safe          safe
end                                   keeps T1       safe          safe

redo log (no-steal, no-force)
KILL      LINE  WRITE              FULL RECOVERY  WITHOUT UNDO  WITHOUT REDO
during 1  3     log T1 new page 0  keeps none     safe          safe
after 1   3     log T1 new page 0  keeps none     safe          safe
during 2  3     log T1 commit      keeps none     safe          safe
after 2   3     log T1 commit      keeps T1       safe          safe
end                                keeps T1       safe          lost

undo+redo log (steal, no-force)
KILL      LINE  WRITE              FULL RECOVERY  WITHOUT UNDO  WITHOUT REDO
during 1  2     log T1 old page 0  keeps none     safe          safe
after 1   2     log T1 old page 0  keeps none     safe          safe
during 2  3     log T1 new page 0  keeps none     safe          safe
after 2   3     log T1 new page 0  keeps none     safe          safe
during 3  3     log T1 commit      keeps none     safe          safe
after 3   3     log T1 commit      keeps T1       safe          safe
during 4  5     log T2 old page 0  keeps T1       safe          lost
after 4   5     log T2 old page 0  keeps T1       safe          safe
end                                keeps T1       safe          safe

KILL POINTS                SHADOW PAGES     UNDO LOG      REDO LOG            UNDO+REDO LOG
                           no-steal, force  steal, force  no-steal, no-force  steal, no-force
tried                      5                9             5                   9
unsafe with full recovery  0                0             0                   0
unsafe without undo        0                1             0                   0
unsafe without redo        0                0             1                   1
