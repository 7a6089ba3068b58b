recovery: undo+redo log (steal, no-force)
  nothing to do
1: begin
2: put a 1
  log T1 old page 0
3: put b 1
4: put c 1
5: put d 1
6: put e 1
  log T1 old page 1
7: commit
  log T1 new page 0
  log T1 new page 1
  log T1 commit
  sync log
T1 committed
8: flush page 1
  write page 1 (flush)
9: flush page 1
10: flush page 7
11: begin
12: put f 1
  log T2 old page 1
13: put g 1
14: put h 1
15: flush page 0
  write page 0 (flush)
16: put i 1
  log T2 old page 2
17: commit
  log T2 new page 1
  log T2 new page 2
  log T2 commit
  sync log
T2 committed
18: kill
killed at line 18
