fn statements(source: Str) -> List<Statement> { parse(source).lines.map(line => line.statement) }

test "every statement is read" {
  source = """
    # A comment, and a blank line.

    begin
      put  ann  two  words # and no comment
    get ann
    delete ann
    flush page 0
    commit
    flush  page  12
    checkpoint
    begin
    kill during write 2
    abort
    """
  expect statements(source) == [
    :begin,
    :put("ann", "two  words # and no comment"),
    :get("ann"),
    :delete("ann"),
    :flush(0),
    :commit,
    :flush(12),
    :checkpoint,
    :begin,
    :kill_later(Kill { write: 2, tears: true }),
    :abort,
  ]
  expect parse(source).lines[0].number == 3
}

test "a script from another system's editor is read" {
  expect statements("\u{feff}begin\r\n\tput\tput\tput\r\nkill after write 1\r\n")
    == [:begin, :put("put", "put"), :kill_later(Kill { write: 1, tears: false })]
}

test "a flush may name any whole number" {
  expect statements("flush page 007\nflush page +7") == [:flush(7), :flush(7)]
  huge = each("9223372036854775807", "99999999999999999999")
  expect statements("flush page {huge}") == [:flush(none)]
}

fn mistake(source: [u8]) -> (Int, Problem)? {
  _ = parse(source) catch found { return (found.line, found.problem) }
  none
}

test mistake {
  ""                                      => none
  "get a\nbegin"                          => none
  [0xff]                                  => (1, :not_utf8)
  "\nselect"                              => (2, :unknown)
  "begin\nput a"                          => (2, :bad_put)
  "get a b"                               => (1, :bad_key)
  "begin now"                             => (1, :extra_words)
  "flush"                                 => (1, :bad_flush)
  "flush 1"                               => (1, :bad_flush)
  "flush page"                            => (1, :bad_flush)
  "flush pages 1"                         => (1, :bad_flush)
  "flush page -1"                         => (1, :bad_flush)
  "flush page +"                          => (1, :bad_flush)
  "flush page 1.5"                        => (1, :bad_flush)
  "flush page 1 2"                        => (1, :bad_flush)
  "flushpage 1"                           => (1, :unknown)
  "kill after write 0"                    => (1, :bad_kill)
  "kill after write 99999999999999999999" => (1, :bad_kill)
  "kill later"                            => (1, :bad_kill)
  "begin\nbegin"                          => (2, :in_transaction)
  "begin\ncheckpoint"                     => (2, :in_transaction)
  "put a 1"                               => (1, :no_transaction)
  "begin\nabort\ncommit"                  => (3, :no_transaction)
  "kill\nkill after write 1"              => (2, :second_kill)
}
