// What a recovery makes of a store that's only there for a lesson. No other kind of store may have
// a part of its recovery left out.
import ./drive { Damaged }
import ./event { Event }
import ./history { Records }
import ./pager { Pager }
import ./pool { Capacity }
import ./recovery { Omission }
import ./store { Store }

// There are no `records` if the store would be reported as damaged.
pub data Aftermath { steps: List<Event>, records: Records? }

// Damage is only expected if a part was left out. After a full recovery, it's a failure.
pub fn recover(path: Path, memory: Capacity, without: Omission?) -> Aftermath {
  var pager = Pager.open(path, memory, without)
  steps = pager.take_events()
  records = read_records(pager) catch Damaged(damage) {
    if without is none { fail damage }
    return Aftermath { steps, records: none }
  }

  Aftermath { steps, records }
}

fn read_records(take pager: Pager) -> Records {
  var opened = Store.on(pager), records: Records = Map()
  opened.each_record((key, value) => { records[key] = value })
  records
}
