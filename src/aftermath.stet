// What a recovery makes of a store that's only there for a lesson. No other kind of store may have
// a part of its recovery left out.
//
// A store that would be reported as damaged has no records, which `History.judge` calls unreadable.
// The two commands differ in which damage they show that way, so each has its own function.
import ./drive { Damaged }
import ./event { Event }
import ./history { Records }
import ./pager { Pager }
import ./pool { Capacity }
import ./recovery { Omission }
import ./store { Store }

pub data Aftermath { steps: List<Event>, records: Records? }

// A comparison only shows an outcome if a part was left out, and only expects damage in the pages
// that this left unrepaired. Any other damage fails the command.
pub fn for_comparison(path: Path, memory: Capacity, without: Omission?) -> Aftermath {
  var pager = Pager.open(path, memory, without)
  steps = pager.take_events()
  records = read_records(pager) catch Damaged(damage) {
    if without is none { fail damage }
    return Aftermath { steps, records: none }
  }

  Aftermath { steps, records }
}

// A sweep puts full recovery to the test too, and counts the kill points where it's unsafe. So no
// damage fails it, even if the recovery itself stops there.
pub fn for_sweep(path: Path, memory: Capacity, without: Omission?) -> Records? {
  read_records(Pager.open(path, memory, without)) catch Damaged(_) { none }
}

fn read_records(take pager: Pager) -> Records {
  var opened = Store.on(pager), records: Records = Map()
  opened.each_record((key, value) => { records[key] = value })
  records
}
