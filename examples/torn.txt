# The same transfer, killed halfway through a write of its commit.
# Try other numbers, and `kill after write`, to find where each policy's commit takes effect.
begin
put ann 100
put bob 100
put cat 100
put dan 100
put eve 100
commit
checkpoint

begin
put ann 70
put eve 130
kill during write 2
commit
