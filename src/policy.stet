// Chooses which inspections to ask for on a day. The board has the last word on each.
import ./fleet { Bus }
import ./garage { Day }
import ./levels { Level }

// `bus` is a position in the fleet.
pub data Request { bus: Size, level: Level }

// The day's requests, in the order in which they should get the pit: the longest overdue first.
pub fn requests(buses: [Bus], today: Day) -> List<Request> {
  var wanted = List<Request>()
  for at, bus in buses {
    if bus.due() <= today.number {
      wanted.push(Request { bus: at, level: bus.level_due_by(today.number) })
    }
  }

  wanted.sorted_by(request => buses[request.bus].due())
}
