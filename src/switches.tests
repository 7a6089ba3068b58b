// The switches mean what they say, going by the files themselves, before any recovery.
import system { FakeDisk }
import unix { FakeProcess }
import ./drive { Drive, Kill, Killed }
import ./fresh { new_pager }
import ./page
import ./pager { Pager, Refused }
import ./policy { Policy, all_policies, redo_log, shadow_pages }
import ./shadow

with Fs, Disk, FileInfo, FileControl = FakeDisk.new(), Process = FakeProcess.new()

const page_count = 4

type Number = Int where 0 <= it < page_count
type Memory = Int where 1 <= it <= 3
type Action = write(Number) | read(Number) | flush(Number)
type Ending = commit | commit_and_checkpoint | abort
type Transaction { actions: List<Action>, ending: Ending } where actions.size <= 6
type Transactions = List<Transaction> where it.size <= 5

// Each write gives a page a new version, which is its one byte. An unwritten page has version 0.
type Versions = List<u8>

// The version of each page that the data file has. The log isn't looked at.
fn in_data_file(policy: Policy) -> Versions {
  if policy.forces and not policy.steals { return behind_page_table() }
  contents = copy Fs.files["store/data"]
  List.filled_by(page_count, number => {
    block = contents.slice(number * page.size, (number + 1) * page.size) else return 0
    if block.all(byte => byte == 0) { return 0 }
    (page.decode(number, block) else panic("no write was torn")).first() else 0
  })
}

// This reads a copy, since opening the files would sync them.
fn behind_page_table() -> Versions {
  for name in ["data", "table-a", "table-b"] {
    Fs.files["copy/{name}"] = copy Fs.files["store/{name}"]
  }

  var drive = Drive.open("copy", [:data, :table_a, :table_b])
  pages = shadow.recover(edit drive)
  List.filled_by(page_count, number => pages.read_page(edit drive, number).first() else 0)
}

type History {
  policy: Policy,
  memory: Memory,
  latest: u8 = 0,
  current: Versions = List.filled(page_count, 0),
  commits: List<Versions> = [List.filled(page_count, 0)],
  is_in_commit: Bool = false,
}

fn History.committed(self) -> Versions { @commits[@commits.size - 1] }

fn History.changed_pages(self) -> List<page.Number> {
  numbers: List<page.Number> = List.filled_by(page_count, number => number)
  numbers.filter(number => @current[number] != @committed()[number])
}

fn History.expect_nothing_stolen(self) {
  if @policy.steals { return }
  found = in_data_file(@policy)
  if @policy.forces {
    // The write of the page table is what finishes a transaction.
    expect found == @committed() or (@is_in_commit and found == @current)
  } else {
    for number, version in found { expect @commits.any(commit => commit[number] == version) }
  }
}

fn History.commit(edit self, edit pager: Pager) {
  before = in_data_file(@policy)
  @is_in_commit = true
  pager.commit()
  @is_in_commit = false
  @commits.push(@current)
  expect in_data_file(@policy) == if @policy.forces { @current } else { before }
}

fn History.run(edit self, edit pager: Pager, transaction: Transaction) {
  _ = pager.begin()
  {
    for action in transaction.actions {
      match action {
        :read(number) => {
          image = pager.read(number)
          expect (image.first() else 0) == @current[number]
        }
        :write(number) => {
          @latest += 1
          pager.write(number, [@latest])
          @current[number] = @latest
        }
        :flush(number) => {
          pager.flush(number)
          if @policy.steals or not @changed_pages().has(number) {
            expect in_data_file(@policy)[number] == @current[number]
          }
        }
      }

      @expect_nothing_stolen()
    }

    if transaction.ending is :abort { pager.abort() } else { @commit(edit pager) }
  } catch Refused(refused) {
    expect not @policy.steals and refused.held.size == @memory
    expect refused.held == @changed_pages()
  }

  @current = @committed()
  @expect_nothing_stolen()
  if transaction.ending is :commit_and_checkpoint {
    pager.checkpoint()
    expect in_data_file(@policy) == @current
  }
}

test "without steal, no write ever replaces a page with an unfinished one" (
  memory: Memory,
  transactions: Transactions,
) {
  policy = each(redo_log, shadow_pages)
  for write in 1..1000 {
    var pager = new_pager(policy, memory), history = History { policy, memory }
    pager.arm(Kill { write, tears: false })
    {
      for transaction in transactions { history.run(edit pager, transaction) }
      return
    } catch Killed(_) {
      history.expect_nothing_stolen()
    }
  }

  panic("the transactions never finished")
}

test "a commit leaves the data file up to date with force, and untouched without it" (
  memory: Memory,
  transactions: Transactions,
  last: Number,
  seed: u8,
) {
  policy = each(all_policies)
  var pager = new_pager(policy, memory), history = History { policy, memory }
  for transaction in transactions { history.run(edit pager, transaction) }
  history.run(edit pager, Transaction { actions: [:write(last)], ending: :commit })
  if policy.forces {
    _ = take pager
    Disk.restart(Int(seed))
    expect in_data_file(policy) == history.committed()
  }
}
