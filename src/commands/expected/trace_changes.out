recovery: undo log (steal, force)
  nothing to do
1: begin
2: put a 1
  log T1 old page 0
3: commit
  sync log
  write page 0 (force)
  sync data
  log T1 commit
  sync log
T1 committed
4: begin
5: put a 1
  log T2 old page 0
6: commit
  sync log
  write page 0 (force)
  sync data
  log T2 commit
  sync log
T2 committed
7: begin
8: delete z
9: commit
T3 committed
10: begin
11: put b 1
  log T4 old page 0
12: put c 1
13: put d 1
14: put e 1
  sync log
  write page 0 (steal)
  log T4 old page 1
end
  reload page 0 (log)
  write page 0 (undo)
  sync data
  log T4 abort
  empty log
  sync log
T4 aborted
