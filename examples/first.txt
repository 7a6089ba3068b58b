begin
put ann 100
commit
begin
put ann 70
flush page 0
kill
