// The script that a student writes. All of it is checked before any of it runs.
import ./drive { Kill, WriteCount }
import ./page

pub type Statement =
  | begin
  | put(key: Text, value: Text)
  | get(key: Text)
  | delete(key: Text)
  | commit
  | abort
  | checkpoint
  | flush(page.Number?)  // This is none if the number is too large for any page to have.
  | kill
  | kill_later(Kill)

pub data Line { number: Int, text: Text, statement: Statement }

// Transactions don't nest, changes are inside them, and there's at most one kill point.
pub type Script { pub readonly lines: List<Line> }

pub fn Script.without_kill_at_write(self) -> Script {
  Script { lines: @lines.filter(line => line.statement is not :kill_later(_)) }
}

pub fn Script.line_of_kill_at_write(self) -> Int? {
  @lines.first_where(line => line.statement is :kill_later(_))?.number
}

// The script with a plain kill, which comes after its last line unless it has one already.
pub fn Script.killed_at_end(self) -> Script {
  var lines = @without_kill_at_write().lines
  if not lines.any(line => line.statement is :kill) {
    lines.push(Line { number: (@lines.last()?.number else 0) + 1, text: "kill", statement: :kill })
  }

  Script { lines }
}

pub table Problem | message: Str {
  not_utf8        | "this isn't UTF-8"
  unknown         | "expected begin, put, get, delete, commit, abort, checkpoint, flush or kill"
  bad_put         | "expected put KEY VALUE"
  bad_key         | "expected one key after it"
  extra_words     | "expected nothing after the first word"
  bad_flush       | "expected flush page N, with N from 0"
  bad_kill        | "expected kill, kill after write N or kill during write N, with N from 1"
  in_transaction  | "a transaction is still open, so commit or abort it first"
  no_transaction  | "no transaction is open, so begin one first"
  second_kill     | "a script can have only one kill point"
}

pub data Mistake { line: Int, problem: Problem }

pub fn parse(source: [u8]) -> Script {
  var lines = List<Line>(), is_open = false, has_kill = false
  for index, raw in (source.strip_prefix("\u{feff}") else source).split('\n') {
    {
      text = (raw.utf8() else fail Problem.not_utf8).trim()
      if text.is_empty() or text.starts_with("#") { continue }
      statement = parse_statement(text)
      is_open = is_open_after(statement, is_open)
      if statement is :kill | :kill_later(_) {
        if has_kill { fail Problem.second_kill }
        has_kill = true
      }

      lines.push(Line { number: index + 1, text, statement })
    } catch problem {
      fail Mistake { line: index + 1, problem }
    }
  }

  Script { lines }
}

fn parse_statement(text: Str) -> Statement {
  match text.words().list() {
    ["begin"] => :begin
    ["commit"] => :commit
    ["abort"] => :abort
    ["checkpoint"] => :checkpoint
    ["begin" | "commit" | "abort" | "checkpoint", ..] => fail Problem.extra_words
    // The value is the rest of the line, with the spaces in it.
    ["put", key, _, ..] => :put(key, text["put".size..].trim_start()[key.size..].trim_start())
    ["put", ..] => fail Problem.bad_put
    ["get", key] => :get(key)
    ["delete", key] => :delete(key)
    ["get" | "delete", ..] => fail Problem.bad_key
    ["flush", "page", number] => :flush(parse_page(number))
    ["flush", ..] => fail Problem.bad_flush
    ["kill"] => :kill
    ["kill", "after", "write", count] => :kill_later(parse_kill(count, tears: false))
    ["kill", "during", "write", count] => :kill_later(parse_kill(count, tears: true))
    ["kill", ..] => fail Problem.bad_kill
    else => fail Problem.unknown
  }
}

fn parse_page(number: Str) -> page.Number? {
  digits = number.trim_prefix("+")
  if digits.is_empty() or not digits.bytes.all(byte => byte.is_digit()) { fail Problem.bad_flush }
  page.Number.of(try digits.to_int())
}

fn parse_kill(count: Str, tears: Bool) -> Kill {
  number = count.to_int() else fail Problem.bad_kill
  Kill { write: WriteCount.of(number) else fail Problem.bad_kill, tears }
}

// Whether a transaction is open after the statement. Fails if the statement is out of place.
fn is_open_after(statement: Statement, is_open: Bool) -> Bool {
  match statement {
    :begin | :checkpoint => if is_open { fail Problem.in_transaction } else { statement is :begin }
    :put(_, _) | :delete(_) => if is_open { true } else { fail Problem.no_transaction }
    :commit | :abort => if is_open { false } else { fail Problem.no_transaction }
    :get(_) | :flush(_) | :kill | :kill_later(_) => is_open
  }
}
