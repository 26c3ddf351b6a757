// Works out which charters could be kept, if the promised buses had the pit to themselves.
// keeping.stet decides what to do about that.
//
// It's an estimate. It tries only two orders, and of the mornings that parked buses leave without a
// spare, it knows only the next one with pit hours.
import ./fleet { Bus }
import ./garage { Day, Garage }
import ./promises { Promise }
import ./slots { Room, Slot }
import ./upcoming { Job }

// When a bus has to begin its next job, if it's to keep a charter.
pub type Visit = not_needed | today(Slot) | later

// The next visit of each bus that needs one, by its position in the fleet.
pub type Visits { by_bus: Map<Size, Slot> }

pub fn Visits.of(self, bus: Size) -> Visit {
  slot = @by_bus.get(bus) else return :not_needed
  if slot.first == 0 { :today(slot) } else { :later }
}

// `lost` is in order of rank.
pub data Outlook { lost: List<Promise>, visits: Visits }

// A bus as it will be after its visits so far, and the day of `ahead` on which it's back.
data Prospect { bus: Bus, back: Size }

fn Prospect.after(self, garage: Garage, slot: Slot, ahead: [Day]) -> Prospect {
  proved require slot.last < ahead.size

  var bus = copy @bus
  bus.inspect(slot.level, ahead[slot.last], garage.inspections)
  Prospect { bus, back: slot.last + 1 }
}

// Whether the slot is for one of the sizes that this bus could have on its first day.
spec fn is_sized_for(slot: Slot, garage: Garage, bus: Bus, fleet_size: Size, ahead: [Day]) -> Bool {
  slot.last < ahead.size
    and upcoming.sizes_for(garage, bus, fleet_size, ahead[slot.first..]).has(slot.level)
}

// The bus's earliest visit that's enough for the charter, or else its earliest of any size. It has
// to end before the charter.
fn next_visit(
  garage: Garage,
  rooms: [Room],
  ahead: [Day],
  fleet_size: Size,
  prospect: Prospect,
  promise: Promise,
) -> Slot? {
  proved require rooms.size == ahead.size
  claim never panics
  claim if result is some(slot) {
    slot.first >= prospect.back and is_sized_for(slot, garage, prospect.bus, fleet_size, ahead)
  }

  bus = prospect.bus
  var earliest: Slot? = none
  for first in prospect.back..ahead.size {
    if ahead[first].number >= promise.day { break }
    days_early = bus.due() - ahead[first].number
    if days_early > garage.pull_days or rooms[first].hours == 0 { continue }
    if days_early >= 0 and rooms[first].spare_buses == 0 { continue }
    sizes = upcoming.sizes_for(garage, bus, fleet_size, ahead[first..])
    job = Job { bus: promise.bus, due: bus.due() - ahead[0].number, sizes, charters: bus.charters }
    levels = [sizes.needed, sizes.smallest, sizes.partial, sizes.folded]
    for at, level in levels {
      if levels[..at].has(level) { continue }
      slot = slots.clear_slot(garage, rooms, ahead, job, level, first) else continue
      if ahead[slot.last].number >= promise.day { continue }
      if prospect.after(garage, slot, ahead).bus.due() >= promise.day { return slot }
      earliest = earliest else slot
    }
  }

  earliest
}

// What's free once the jobs under way are done, and what becomes of their buses.
fn starting_point(garage: Garage, buses: [Bus], ahead: [Day]) -> (List<Room>, Map<Size, Prospect>) {
  claim never panics
  claim result.0.size == ahead.size and every _, prospect in result.1 { prospect.back > 0 }

  var (rooms, endings) = slots.after_jobs_under_way(buses, ahead)
  var prospects = Map<Size, Prospect>()
  for ending in endings {
    var bus = copy buses[ending.bus]
    if ahead.get(ending.last) is some(day) { bus.inspect(ending.level, day, garage.inspections) }
    prospects[ending.bus] = Prospect { bus, back: ending.last + 1 }
  }

  // The buses that will be parked when the pit next has hours aren't spares on that morning.
  if rooms.find_where(room => room.hours > 0) is some(first) {
    parked = buses.count(bus => bus.under_way is none and bus.due() < ahead[first].number)
    rooms[first].spare_buses = max(rooms[first].spare_buses - parked, 0)
  }

  (rooms, prospects)
}

// Whether each visit that begins today is for one of the sizes that its bus could have.
spec fn are_sized_for(visits: Map<Size, Slot>, garage: Garage, buses: [Bus], ahead: [Day]) -> Bool {
  every at, slot in visits {
    at < buses.size
      and if slot.first == 0 { is_sized_for(slot, garage, buses[at], buses.size, ahead) }
  }
}

pub spec fn Visits.suit(self, garage: Garage, buses: [Bus], ahead: [Day]) -> Bool {
  are_sized_for(@by_bus, garage, buses, ahead)
}

// Gives each charter in turn the earliest days that are left. One that's lost takes none.
fn in_order(garage: Garage, buses: [Bus], today: Int, ahead: [Day], wanted: [Promise]) -> Outlook {
  proved require every promise in wanted { promise.bus < buses.size }
  claim never panics
  claim are_sized_for(result.visits.by_bus, garage, buses, ahead)
  claim every promise in result.lost { promise.bus < buses.size }

  var (rooms, prospects) = starting_point(garage, buses, ahead)
  var lost = List<Promise>(), visits = Map<Size, Slot>()
  for promise in wanted {
    invariant are_sized_for(visits, garage, buses, ahead)
    invariant every _, prospect in prospects { prospect.back > 0 }

    bus = buses[promise.bus]
    var prospect = prospects.get(promise.bus) else Prospect { bus, back: 0 }, needed = List<Slot>()
    while prospect.bus.due() < promise.day {
      invariant prospect.back > 0 or prospect.bus == bus
      invariant every slot in needed {
        slot.last < ahead.size
          and if slot.first == 0 { is_sized_for(slot, garage, bus, buses.size, ahead) }
      }

      slot = next_visit(garage, rooms, ahead, buses.size, prospect, promise) else break
      needed.push(slot)
      prospect = prospect.after(garage, slot, ahead)
    }

    if prospect.bus.due() < promise.day or today > promise.day - prospect.back {
      lost.push(promise)
      continue
    }

    for slot in needed {
      // An overdue bus is off the road anyway, so its first day takes no spare.
      first_spare = if bus.due() < ahead[slot.first].number { slot.first + 1 } else { slot.first }
      slots.take_hours(edit rooms, ahead, slot)
      slots.take_bus(edit rooms[first_spare..slot.last + 1])
      if not visits.has(promise.bus) { visits[promise.bus] = slot }
    }

    if prospect.back > 0 { prospects[promise.bus] = prospect }
  }

  Outlook { lost: lost.sorted_by(promise => promise.rank()), visits: Visits { by_bus: visits } }
}

// The charters go in the order given, unless it's better to begin with those that lose by that.
// `buses` and `ahead` are from the morning of `today`, and `ahead` may be empty.
pub fn of(garage: Garage, buses: [Bus], today: Int, ahead: [Day], wanted: [Promise]) -> Outlook {
  proved require every promise in wanted { promise.bus < buses.size }
  claim never panics
  claim result.visits.suit(garage, buses, ahead)
  claim every promise in result.lost { promise.bus < buses.size }

  if wanted.is_empty() {
    return Outlook { lost: [], visits: Visits { by_bus: Map() } }
  }

  first = in_order(garage, buses, today, ahead, wanted)
  if first.lost.is_empty() { return first }
  losers = Set.of(first.lost)
  second = in_order(garage, buses, today, ahead, wanted.sorted_by(each => not losers.has(each)))
  if promises.is_better(second.lost, first.lost) { second } else { first }
}
