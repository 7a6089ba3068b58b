// A kept store whose files were damaged from outside.
import server/scenarios { CommandResult, read_file_bytes, run_command, write_file }
import ../main { complaint, five_records, with_store }
import ../policy { full_log, redo_log, undo_log }

with scenarios

test "a record that has lost a page is reported, and never shown in part" {
  with_store(undo_log, () => {
    expect run_command("run s -", "begin\nput a {"x".repeat(6000)}\ncommit").exit_code == 0
    whole = read_file_bytes("s/data") else panic("a store has a data file")
    write_file("s/data", whole[..4096])
    expect run_command("show s")
      == complaint(3, "the store is damaged: a record in page 0 is broken")
    write_file("s/policy", "")
    expect run_command("show s") == complaint(3, "the store is damaged: its policy is corrupt")
  })
}

test "a flipped bit in the policy never costs a commit, or shows part of another" {
  policy = each(undo_log, redo_log, full_log)
  with_store(policy, () => {
    ending = each("kill", "checkpoint\nbegin\nput a 0\nput e 0\nkill")
    _ = run_command("run s - --memory {if policy.steals { 1 } else { 2 }}", five_records + ending)
    whole = read_file_bytes("s/policy") else panic("a store has a policy")
    var flipped = copy whole
    flipped[each(0..whole.size)] ^= 1
    write_file("s/policy", flipped)

    // If the damage is reported, then mending it has to bring the records back.
    if run_command("recover s").exit_code == 3 { write_file("s/policy", whole) }
    expect run_command("show s") == CommandResult { stdout: "a = 1\nb = 2\nc = 3\nd = 4\ne = 5\n" }
  })
}
