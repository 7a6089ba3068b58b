// The kinds of recovery information that a log can hold, and which policies need each.
import bytes { Bytes }
import ./page
import ./policy { Policy }

pub type Kind =
  | old_page(page.Number)  // The page before the transaction changed it, for undo.
  | new_page(page.Number)  // The page after the transaction changed it, for redo.
  | commit
  | abort  // The transaction has been undone in the data file already.

// Transactions are numbered from 1 in each run, which starts with an empty log.
pub data Entry { transaction: Int, kind: Kind }

pub Entry is Bytes

pub spec fn is_needed(kind: Kind, policy: Policy) -> Bool {
  match kind {
    :old_page(_) | :abort => policy.steals
    :new_page(_) => not policy.forces
    :commit => policy.steals or not policy.forces
  }
}

pub fn Entry.describe(self) -> Text {
  match @kind {
    :old_page(number) => "T{@transaction} old page {number}"
    :new_page(number) => "T{@transaction} new page {number}"
    :commit => "T{@transaction} commit"
    :abort => "T{@transaction} abort"
  }
}
