// The charters that their buses need the pit for, and which of them counts for more.
import time { DayNumber }
import ./fleet { Bus }
import ./garage { Day }

// One such charter. `bus` is a position in the fleet. It `needs_fold` if a larger inspection than
// the bus's next falls due before it.
pub data Promise { day: DayNumber, bus: Size, needs_fold: Bool }

// The lower rank wins. That's the sooner charter, and on one date the one that needs a fold.
pub data Rank { day: DayNumber, needs_no_fold: Bool }

pub Rank is Ordered

pub fn Promise.rank(self) -> Rank { Rank { day: @day, needs_no_fold: not @needs_fold } }

// Whether `lost` has fewer charters than `other` of the first rank in which they differ. Both are
// in order of rank.
pub fn is_better(lost: [Promise], other: [Promise]) -> Bool {
  for at, theirs in other {
    own = lost.get(at) else return true
    if own.rank() != theirs.rank() { return theirs.rank() < own.rank() }
  }

  false
}

// Those of the bus at this position, from tomorrow to the day after `ahead`.
pub fn of_bus(bus: Bus, at: Size, ahead: [Day]) -> List<Promise> {
  proved require ahead.size > 0
  claim never panics
  claim every promise in result {
    promise.bus == at
      and max(bus.due(), ahead[0].number) < promise.day <= ahead[0].number + ahead.size
      and bus.charters.has(promise.day)
  }

  deadline = max(bus.due(), ahead[0].number)
  bus.charters.between(deadline, ahead[0].number + ahead.size).map(day => Promise {
    day,
    bus: at,
    needs_fold: bus.level_due_by(day - 1) != bus.level_due_by(deadline),
  })
}

// Whether the bus has a charter that it needs the pit for, from tomorrow to the day after `ahead`.
pub spec fn has_charter_in_sight(bus: Bus, ahead: [Day]) -> Bool {
  ahead.size > 0 and any day: DayNumber {
    max(bus.due(), ahead[0].number) < day <= ahead[0].number + ahead.size and bus.charters.has(day)
  }
}

// All such charters, by rank and then by due date.
pub fn in_sight(buses: [Bus], ahead: [Day]) -> List<Promise> {
  proved require ahead.size > 0
  claim never panics
  claim every promise in result {
    promise.bus < buses.size and has_charter_in_sight(buses[promise.bus], ahead)
  }

  var found = List<Promise>()
  for at, bus in buses { found.append(of_bus(bus, at, ahead)) }
  found.sorted_by(promise => (promise.rank(), buses[promise.bus].due()))
}
