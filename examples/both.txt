# Two transfers, after which the undo+redo log needs both its undo and its redo.
# A page holds four records, so ann is on page 0, eve and fay are on page 1, and ivy is on page 2.
begin
put ann 100
put bob 100
put cat 100
put dan 100
commit
begin
put eve 100
put fay 100
put gus 100
put hal 100
put ivy 100
commit
checkpoint

# A sweep tries every write from here on.
kill after write 6

# T3 commits. The undo+redo log keeps page 1 in memory, so the data file never gets this.
begin
put eve 90
put fay 110
commit

# T4 never finishes. Its `get` keeps page 1 in use, so page 0 is stolen to make room for page 2.
begin
put ann 70
get eve
put ivy 130
