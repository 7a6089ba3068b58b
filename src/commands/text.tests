// How `compare` shows a student's own text, which it cuts, and lists in full where it has to.
import server/scenarios { run_command }
import ../main { with_tool }
import ./output { checked_output, row, section }

with scenarios

test "a record whose value is the word absent doesn't look missing" {
  with_tool(() => {
    output = run_command("compare -", "begin\nput ann absent\ncommit\nget ann\nget bob").stdout
    expect row(output, "4 get ann") != row(output, "5 get bob")
  })
}

test "tabs and other control characters count toward the 24 columns" {
  with_tool(() => {
    source = "begin\nput row 1\t2\t3\t4\t5\t6\t7\t8\t9\t10\t11\t12\t13\t14\t15\t16\n"
      + "put fits a\tb\tc\td\te\tf\tg\th\ti\tj\tk\tlm\nput {"k\u{1}".repeat(13)} 1\n"
      + "commit\nget row\nkill\n"
    output = checked_output("compare -", source, "text_control_characters.out")
    expect row(output, "row")[0] == `"1�2�3�4�5�6�7�8�9�10�11…"`
    expect row(output, "fits")[0] == `"a�b�c�d�e�f�g�h�i�j�k�lm"`
  })
}

test "values that differ past the cut are listed in full" {
  with_tool(() => {
    source = "begin\nput acct name=Ann_Smith_of_London balance=100\n"
      + "put note the same long text under every policy\ncommit\ncheckpoint\n"
      + "begin\nput acct name=Ann_Smith_of_London balance=70\nflush page 0\nkill\n"
    output = checked_output("compare - --without undo", source, "text_lookalike_values.out")
    expect section(output, "IN FULL") == """
      shadow pages: acct = name=Ann_Smith_of_London balance=100
      undo log: acct = name=Ann_Smith_of_London balance=70
      redo log: acct = name=Ann_Smith_of_London balance=100
      undo+redo log: acct = name=Ann_Smith_of_London balance=70
      """
  })
}

test "keys that differ past the cut are listed in full, before the refusals" {
  with_tool(() => {
    source = "begin\nput customer/2027/january/account/1 10\nput b 1\nput c 1\nput d 1\ncommit\n"
      + "begin\nput b 2\nput customer/2027/january/account/2 20\ncommit\nkill\n"
    output = checked_output("compare - --memory 1", source, "text_lookalike_keys.out")
    listed = section(output, "IN FULL")
    expect listed.count("account/1 = 10") == 4 and listed.count("account/2 = 20") == 2
    expect output.contains("{listed}\n\nREFUSALS\n")
  })
}

test "records that differ only in what can't be seen are listed in full, with nothing escaped" {
  with_tool(() => {
    source = "begin\nput caf\u{e9} 1\nput cafe\u{301} 2\nput n a\tb\ncommit\ncheckpoint\n"
      + "begin\nput n a\u{1}b\nflush page 0\nkill\n"
    output = checked_output("compare - --without undo", source, "text_unseen.out")
    listed = section(output, "IN FULL").lines()
    expect listed.has("undo log: caf\u{e9} = 1") and listed.has("undo log: cafe\u{301} = 2")
    expect listed.has("shadow pages: n = a\tb") and listed.has("undo log: n = a\u{1}b")
  })
}

test "a summary lists nothing in full" {
  with_tool(() => {
    source = "begin\nput customer/2027/january/account/1 1\ncommit\n"
      + "begin\nput customer/2027/january/account/2 2\ncommit\n"
      + "begin\nput customer/2027/january/account/1 3\ncommit\nkill\n"
    output = checked_output("compare - --summary", source, "text_summary.out")
    expect not output.contains("IN FULL")
  })
}
