# A transfer between two pages, killed after it commits and while the next one is under way.
# A page holds four records, so ann is on page 0 and eve is on page 1.
begin
put ann 100
put bob 100
put cat 100
put dan 100
put eve 100
commit
checkpoint

begin
put ann 70
put eve 130
commit

# This one opens a third page, which doesn't fit beside the other two.
begin
put bob 0
put fay 25
put gus 25
put hal 25
put ivy 25
kill
