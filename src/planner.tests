import random
import time { DayNumber }
import ./garage { Hours, MaxDays, Shift }
import ./helpers { bus_due, date, days_of, example_garage, whole, with_charters, with_started_job }
import ./plans/charts { long_garage, planned }

test "a bus goes in on its due date" {
  expect planned([bus_due(2), bus_due(50, medium: 3)], days_of([8; 5])) == "..S.. ...M."
}

test "an inspection resets the smaller ones, and never the larger" {
  buses = [bus_due(0, 40, 50), bus_due(30, 0, 50), bus_due(30, 40, 0)]
  limits = plan(example_garage(), buses, days_of([24, 24]), 2)[1].buses.map(bus => bus.limits)
  expect limits.map(each => (each.small.last_day, each.medium.last_day, each.large.last_day))
    == [(60, 40, 50), (60, 180, 50), (60, 180, 360)]
}

test "a fast bus comes back when its miles run out" {
  fast = Bus { ..bus_due(0), daily_miles: 2000 }
  expect planned([fast], days_of([8; 8])) == "S..S..S."
}

test "overdue buses are parked until there's room, and the longest overdue goes first" {
  expect planned([bus_due(-1), bus_due(-5), bus_due(-3)], days_of([0, 2, 2, 2])) == "pppS pS.. ppS."
}

test "of two buses that are equally overdue, the shorter job goes first" {
  expect planned([bus_due(50, large: -1), bus_due(-1)], days_of([8, 8])) == "pL S."
}

test "a fold doesn't make an overdue bus's job count as the longer" {
  buses = [bus_due(50, medium: -1), bus_due(-1, large: 5), bus_due(-1, large: 5)]
  expect planned(buses, days_of([4.5, 4.5])) == "pM S. S."
}

test "overdue buses keep their order as they wait, so that others can plan around them" {
  buses = [bus_due(50, large: -1), bus_due(50, -1, 15), bus_due(1)]
  expect planned(buses, days_of([2, 8, 0])) == "ppp pM. .S."
}

test "an overdue bus gets all that it's overdue for, or waits" {
  expect planned([bus_due(-9, large: -1)], days_of([6, 6, 8, 8])) == "ppL."
}

test "with no spare, a bus runs to its limit and goes in the next day" {
  expect planned([bus_due(1)], days_of([8; 4], buses_needed: 1)) == "..S."
}

test "a larger inspection that's due within 14 days is folded in" {
  expect planned([bus_due(1, medium: 15)], days_of([8; 3])) == ".M."
  expect planned([bus_due(1, medium: 16)], days_of([8; 3])) == ".S."
  expect planned([bus_due(1, medium: 300, large: 15)], days_of([8; 3])) == ".L."
}

test "an overdue bus folds from the day that it goes in" {
  expect planned([bus_due(-30, medium: 14)], days_of([8; 2])) == "M."
}

test "a fold that doesn't fit is left for later" {
  expect planned([bus_due(0, large: 3)], days_of([6, 6, 8, 8])) == "S..L"
}

test "a medium is still folded in when a large that's due after it doesn't fit" {
  expect planned([bus_due(0, medium: 1, large: 10)], days_of([6, 0, 0, 8])) == "M..."
  expect planned([bus_due(1, medium: 2, large: 10)], days_of([6, 4, 0, 0])) == "M..."

  // Here the large's own visit does the medium too.
  expect planned([bus_due(0, medium: 3, large: 3)], days_of([6, 6, 8, 8])) == "S..L"
  expect planned([bus_due(0, medium: 2, large: 10)], days_of([6, 0, 8, 0])) == "S.L."
}

test "a fold doesn't take the hours that another bus needs" {
  expect planned([bus_due(0, large: 2), bus_due(0)], days_of([8; 3])) == "S.L S.."
}

test "a fold that's quicker than the job leaves its hours for another bus" {
  var setup = example_garage()
  setup.inspections.small.hours = 5
  buses = [bus_due(-2, medium: 5), bus_due(50, medium: -1, large: 5)]
  expect planned(buses, days_of([9]), setup) == "M M"
}

test "work that's due on a closed day is pulled to the last working day before it" {
  expect planned([bus_due(4)], days_of([8, 8, 8, 0, 0, 8])) == "..S..."
}

test "a crowded day spreads backward, and no further than it has to" {
  buses = [bus_due(4), bus_due(4), bus_due(4), bus_due(3)]
  expect planned(buses, days_of([4; 5])) == "...S. ....S ....S ...S."
  expect planned(buses, days_of([8; 5], buses_needed: 3)) == "..S.. ...S. ....S .S..."
}

test "no job is pulled more than 7 days" {
  expect planned([bus_due(7)], days_of([8, 0, 0, 0, 0, 0, 0, 0, 0, 0, 8])) == "S.........."
  expect planned([bus_due(8)], days_of([8, 0, 0, 0, 0, 0, 0, 0, 0, 0, 8])) == ".........pS"
}

test "a job moves up a week to free the only day that suits one due in two weeks" {
  calendar = days_of([2, 0, 0, 0, 0, 0, 0, 2, 0, 0, 0, 0, 0, 0, 0, 0])
  expect planned([bus_due(7), bus_due(14)], calendar) == "S............... .......S........"
}

test "small jobs move up to clear the one day that fits a large one" {
  buses = [bus_due(50, large: 1), bus_due(2), bus_due(2)]
  expect planned(buses, days_of([4, 8, 0])) == ".L. S.. S.."
}

test "other jobs move up to keep a fold whole" {
  expect planned([bus_due(1, large: 9), bus_due(2)], days_of([4, 8, 0])) == ".L. S.."
}

test "jobs move out of the way of an overdue bus" {
  expect planned([bus_due(50, large: -1), bus_due(1)], days_of([4, 8, 8])) == "pL. S.."
}

test "jobs move out of the way of a bus that can't be done in time" {
  expect planned([bus_due(50, large: 0), bus_due(1)], days_of([6, 8, 0])) == ".L. S.."
}

test "jobs move out of the way of a bus that a crowd will make late" {
  buses = [bus_due(50, large: 0), bus_due(50, large: 0), bus_due(1)]
  expect planned(buses, days_of([10, 8, 0])) == "L.. .L. S.."
}

test "a bus doesn't wait for a fold whose day another bus needs" {
  buses = [bus_due(50, large: 2), bus_due(3, large: 12)]
  expect planned(buses, days_of([4, 4, 8, 0, 0])) == "..L.. S...."
}

test "a job moves up if a parked bus will leave its day without a spare" {
  var calendar = days_of([4, 4, 8])
  calendar[1].shift = Shift { pit_hours: 4, buses_needed: 1 }
  expect planned([bus_due(50, large: -1), bus_due(1)], calendar) == "ppL S.."
}

test "a job that could never fit doesn't bring others forward" {
  expect planned([bus_due(50, large: 3), bus_due(2)], days_of([6; 5])) == "....p ..S.."
}

test "jobs under way come first, in their order, whatever the morning needs" {
  buses = [
    with_started_job(bus_due(50), :small, 3, row: 1),
    with_started_job(bus_due(-9), :large, 10),
    bus_due(-20),
  ]
  expect planned(buses, days_of([8, 0, 4, 3, 8], buses_needed: 3)) == "----. ---.. pppS."
}

test "a job under way resets its due dates from its last day, and no sooner" {
  boards =
    plan(example_garage(), [with_started_job(bus_due(1, 2), :medium, 9)], days_of([8, 0, 8, 8]), 4)
  expect boards.map(board => board.buses[0].limits.medium.last_day) == [2, 2, 2, 182]
  expect boards[3].buses[0].limits.large.last_day == 600
}

test "a job under way isn't enlarged, or dropped for a visit that's in time for it" {
  expect planned([with_started_job(bus_due(-1, large: -1), :small, 1)], days_of([24, 0, 8]))
    == "-pL"
  expect planned([with_started_job(bus_due(5, large: 1), :small, 1)], days_of([8; 3])) == "-L."
}

test "jobs move into the hours that those under way leave" {
  buses = [with_started_job(bus_due(50), :large, 9), bus_due(3)]
  expect planned(buses, days_of([8, 3, 0, 0, 8])) == "--... .S..."
}

test "a spread job needs some hours on its first day, and has to end within max_days" {
  overdue = [bus_due(50, large: -1)]
  expect planned(overdue, days_of([0, 8, 8, 8]), long_garage(3)) == "pL-."
  expect planned(overdue, days_of([0.01, 8, 7.99, 8]), long_garage(3)) == "L--."
  expect planned(overdue, days_of([0.01, 8, 7.98, 8]), long_garage(3)) == "pL--"
  expect planned(overdue, days_of([8; 4]), long_garage(1)) == "pppp"
}

test "a spread job may leave a morning short once its bus is past its due date" {
  var calendar = days_of([8; 4], buses_needed: 1)
  expect planned([bus_due(50, large: 0)], calendar, long_garage(2)) == ".L-."
  calendar[0].shift = Shift { pit_hours: 8, buses_needed: 0 }
  expect planned([bus_due(50, large: 0)], calendar, long_garage(2)) == "L-.."
}

test "a spread job takes the fewest days, and then the latest" {
  expect planned([bus_due(50, large: 2)], days_of([8; 5]), long_garage(5)) == "..L-."
  expect planned([bus_due(50, large: 3)], days_of([8, 8, 8, 6, 8, 8]), long_garage(5)) == ".L-..."
}

test "a spread job isn't begun if a morning would be short before its due date" {
  var calendar = days_of([8, 8, 0, 8, 8])
  calendar[1].shift = Shift { pit_hours: 8, buses_needed: 1 }
  expect planned([bus_due(50, large: 1)], calendar, long_garage(2)) == "..pL-"
}

test "a morning counts the buses that a spread job would leave parked" {
  var calendar = days_of([4, 0, 12, 0])
  calendar[2].shift = Shift { pit_hours: 12, buses_needed: 1 }
  buses = [bus_due(50, large: 2), bus_due(50, medium: 1)]
  expect planned(buses, calendar, long_garage(3)) == "...p ..M."
}

test "a fold is dropped if a morning of it can't spare the bus" {
  var calendar = days_of([8; 5])
  expect planned([bus_due(0, large: 3)], calendar, long_garage(2)) == "L-..."
  calendar[1].shift = Shift { pit_hours: 8, buses_needed: 1 }
  expect planned([bus_due(0, large: 3)], calendar, long_garage(2)) == "S..L-"
}

test "an overdue bus shares its first day only as far as max_days allows" {
  buses = [bus_due(50, large: -5), bus_due(-1)]
  expect planned(buses, days_of([8; 4]), long_garage(2)) == "L-.. ppS."
  expect planned(buses, days_of([8; 4]), long_garage(3)) == "L--. S..."
}

test "jobs move out of the way of an overdue bus's later days" {
  buses = [bus_due(50, large: -1), bus_due(3)]
  expect planned(buses, days_of([4, 0, 8, 8, 8]), long_garage(2)) == "ppL-. S...."
}

test "a spread job moves up for one that can't be pulled ahead of it" {
  buses = [bus_due(50, large: 2), bus_due(3)]
  expect planned(buses, days_of([8; 5]), long_garage(2)) == "..L-. .S..."
  expect planned(buses, days_of([8; 5]), long_garage(2, pull_days: 1)) == ".L-.. ...S."
}

test "a spread fold shares its first day with a job that can't wait, or else is dropped" {
  buses = [bus_due(0, large: 3), bus_due(1)]
  expect planned(buses, days_of([8; 5]), long_garage(3)) == "L--.. S...."
  expect planned(buses, days_of([8; 5]), long_garage(2)) == "S..L- .S..."
}

test "a job that fits one day keeps it whole, if others can move" {
  var setup = example_garage()
  setup.inspections.large.max_days = 5
  buses = [bus_due(50, large: 2), bus_due(3)]
  expect planned(buses, days_of([4, 4, 8, 0]), setup) == "..L. .S.."
}

test "one spread job can begin on the last day of another" {
  buses = [bus_due(50, large: 0), bus_due(50, large: 2)]
  expect planned(buses, days_of([6, 8, 8, 8, 8]), long_garage(3)) == "L--.. ..L--"
}

test "of two spread jobs that can't both be in time, the one that's due first is" {
  buses = [bus_due(50, large: 1), bus_due(50, large: 0), bus_due(4)]
  expect planned(buses, days_of([8; 5]), long_garage(2)) == "..L-. L-... ....S"
}

test "a spread job that's due today doesn't give way to one that's due later" {
  buses = [bus_due(50, large: 0), bus_due(50, large: 2), bus_due(50, large: 2), bus_due(1)]
  expect planned(buses, days_of([8; 4]), long_garage(2)).starts_with("L-.. ")
}

test "a job is spread if the quicker one that would include it can't be" {
  var setup = example_garage()
  setup.inspections.medium.hours = 12
  setup.inspections.medium.max_days = 2
  expect planned([bus_due(50, 2, 9)], days_of([6, 6, 6, 0]), setup) == ".M-."
  expect planned([bus_due(50, -1, 9), bus_due(1)], days_of([6, 6, 6]), setup) == "M-. ..S"
}

test "an overdue bus's fold is spread, unless another bus needs its hours" {
  folding = bus_due(-1, large: 5)
  expect planned([folding], days_of([8; 4], buses_needed: 1), long_garage(3)) == "L-.."
  expect planned([folding, bus_due(-1)], days_of([8; 4]), long_garage(3)) == "L--. S..."
  expect planned([folding, bus_due(-1)], days_of([8; 7]), long_garage(2)) == "S....L- S......"
  expect planned([folding, bus_due(50, -1)], days_of([6, 10, 0]), long_garage(2)) == "S.. pM."
}

test "an overdue bus begins its fold on a day that's too short for what it needs" {
  expect planned([bus_due(50, -1, 5)], days_of([4, 8, 8]), long_garage(3)) == "L--"
}

test "a job is pulled ahead of its bus's charters, or else goes in after them" {
  expect planned([with_charters(bus_due(4), [4, 3, 1])], days_of([8; 6])) == "..S..."
  expect planned([with_charters(bus_due(1), [0, 1])], days_of([8; 4])) == "..S."
  expect planned([with_charters(bus_due(1), [1]), bus_due(1)], days_of([8; 3])) == "S.. .S."
}

test "a charter doesn't send out a bus that's overdue, or in the middle of a job" {
  expect planned([with_charters(bus_due(-1), [0, 2])], days_of([8; 3])) == "S.."
  expect planned([with_charters(bus_due(-1), [0, 2])], days_of([0, 8, 8])) == "pS."
  expect planned([with_charters(bus_due(0), [0, 1])], days_of([8; 3])) == ".S."
  started = with_started_job(bus_due(50), :large, 9)
  expect planned([with_charters(started, [0, 1, 2])], days_of([8; 3])) == "--."
}

test "a medium isn't left for a large whose only day is a charter's" {
  bus = with_charters(bus_due(0, medium: 2, large: 10), [2])
  expect planned([bus], days_of([6, 0, 8, 0])) == "M..."
}

test "a spread job doesn't run into a charter, even on a closed day, unless its bus is overdue" {
  calendar = days_of([8, 8, 0, 8, 8, 8])
  due = with_charters(bus_due(50, large: 1), [2])
  expect planned([due], calendar, long_garage(3)) == "L-...."
  expect planned([due], calendar, long_garage(3, pull_days: 0)) == "..pL-."
  expect planned([with_charters(bus_due(50, large: -1), [1])], calendar, long_garage(3)) == "L-...."
}

test "a fold that would run into a charter is dropped" {
  expect planned([with_charters(bus_due(0, large: 3), [1])], days_of([8; 5]), long_garage(2))
    == "S..L-"
  expect planned([with_charters(bus_due(-1, large: 3), [1])], days_of([8; 5]), long_garage(2))
    == "S..L-"
}

test "other jobs don't lengthen a spread one into its charter" {
  buses = [with_charters(bus_due(50, large: -5), [2]), bus_due(-1)]
  expect planned(buses, days_of([8; 4]), long_garage(3)) == "L-.. ppS."
}

test "a bus goes first if it would otherwise be overdue for a charter" {
  expect planned([bus_due(0), with_charters(bus_due(0), [1])], days_of([2; 3])) == ".S. S.."
  expect planned([bus_due(-9), with_charters(bus_due(-1), [1])], days_of([2; 3])) == "pS. S.."
  expect planned([bus_due(0), with_charters(bus_due(1), [1, 2])], days_of([2; 4])) == ".S.. S..."

  // The morning can only spare one of them.
  expect planned([bus_due(0), with_charters(bus_due(0), [1])], days_of([8; 3], buses_needed: 1))
    == ".S. S.."
}

test "a bus goes first if the days before its charter are taken, and the soonest charter wins" {
  promised = with_charters(bus_due(-1), [2])
  expect planned([bus_due(-9), bus_due(-8), promised], days_of([2; 4])) == "pS.. ppS. S..."
  buses = [bus_due(-9), bus_due(-8), promised, with_charters(bus_due(0), [1])]
  expect planned(buses, days_of([2; 4])) == "ppS. pppS pS.. S..."
}

test "a bus keeps its turn while a later day has room before its charter" {
  buses = [bus_due(-9), bus_due(-8), with_charters(bus_due(-1), [2])]
  expect planned(buses, days_of([2, 4, 2, 2])) == "S... pS.. pS.."
  distant = [bus_due(0), with_charters(bus_due(0), [100])]
  expect planned(distant, days_of([2; 3]), long_garage(1, pull_days: 0)) == "S.. .S."
}

test "a spread job goes first too, if that keeps its charter" {
  promised = with_charters(bus_due(50, large: -1), [2])
  expect planned([bus_due(50, large: -9), promised], days_of([8; 4]), long_garage(2)) == "ppL- L-.."
  expect planned([bus_due(-9), promised], days_of([8; 4]), long_garage(2)) == "ppS. L-.."
}

test "a charter doesn't make a morning short to get its bus inspected" {
  expect planned([with_charters(bus_due(0), [1])], days_of([8; 3], buses_needed: 1)) == ".S."
}

// A few buses with their due dates close together. The fast ones come back every few days.
fn crowded_fleet(edit rng: random.Rng) -> List<Bus> {
  List.filled_by(2 + rng.below(5), _ => {
    bus = bus_due(rng.below(4), rng.below(12) - 1, rng.below(16) - 1)
    Bus { ..bus, daily_miles: if rng.below(3) == 0 { 1500 } else { 60 } }
  })
}

test "only needless visits are left out, however long the plan is" (seed: u32) {
  var rng = random.new(seed)
  setup = Garage { ..example_garage(), fold_days: u32(7 * rng.below(3)) }
  buses = crowded_fleet(edit rng)
  pit_hours = List.filled_by(50, _ => Hours.units(200 * rng.below(6)))
  calendar = days_of(pit_hours, buses_needed: u32(rng.below(buses.size)))
  tentative = first_pass.tentative_plan(setup, buses, calendar, 20).duties
  boards = plan(setup, buses, calendar, 20)

  one_day_calendar = calendar_for(setup, date("2027-03-01"), 1)
  for day, board in boards[..12] {
    expect plan(setup, buses, calendar[..one_day_calendar.size + day], day + 1) == boards[..=day]
    for bus, duty in board.duties {
      if duty == tentative[day][bus] { continue }
      expect duty == :service
      in_time = boards[day + 1..=board.buses[bus].due()].map(later => later.duties[bus])
      expect tentative[day][bus] is :pit(work)
        and in_time.first_where(later => later != :service) is some(:pit(next))
        and next.level.includes(work.level)
    }
  }
}

type Due = Int where 0 <= it <= 14
type Slots = Int where 0 <= it <= 3

// Jobs of one size all fit just if no stretch of days has fewer slots than jobs that are tied to
// it.
test "with jobs of one size, no bus goes overdue if any plan avoids it" (
  dues: List<Due>,
  slots: [Slots; 15],
) {
  var is_possible = true
  for first in 0..15 {
    for last in first..15 {
      tied = dues.count(due => first <= max(due - 7, 0) and due <= last)
      if tied > slots[first..=last].sum() { is_possible = false }
    }
  }

  calendar = days_of(slots.map(count => Hours.units(200 * count)))
  boards = plan(example_garage(), dues.map(due => bus_due(due)), calendar, 15)
  was_inspected =
    List.filled_by(dues.size, bus => boards[..=dues[bus]].any(b => b.duties[bus] is :pit(_)))
  expect is_possible == was_inspected.all(it_was => it_was)
}

test "a lone promised bus goes out if any earlier day could take it, however busy the pit is" (
  seed: u32,
) {
  var rng = random.new(seed)
  for _ in 0..10 {
    var buses = List.filled_by(2 + rng.below(6), _ => bus_due(rng.below(10) - 3))
    promised = rng.below(buses.size)
    due = buses[promised].due()
    last = max(due, 0) + 1 + rng.below(4)
    charters: List<DayNumber> = [rng.below(max(due, 0) + 1) - 1, due, last]
    buses[promised] = with_charters(buses[promised], charters)
    calendar = days_of(List.filled_by(30, _ => Hours.units(200 * rng.below(2))))
    boards = plan(example_garage(), buses, calendar, last + 1)
    has_a_day =
      calendar[..last].any(day => day.shift.pit_hours > 0 and not charters.has(day.number))
    expect (boards[last].duties[promised] is :service) == has_a_day
  }
}

// A bus with one job in the next ten days, or just before them. A later one may fold into it.
fn bus_with_one_job(edit rng: random.Rng) -> Bus {
  due = rng.below(11) - 1
  medium = 10 + rng.below(30)
  large = 10 + rng.below(30)
  match rng.below(3) {
    0 => bus_due(due, medium, large)
    1 => bus_due(50, due, large)
    else => bus_due(50, medium, due)
  }
}

// Whether the day could have taken one more job of this size, from a bus that's in service.
fn Board.has_room_for(self, level: Level) -> Bool {
  @booked + @inspections.at(level).hours <= @shift.pit_hours and @ready > @shift.buses_needed
}

test "with one job each, no bus goes overdue if a day in time was left with room" (seed: u32) {
  var rng = random.new(seed)
  for _ in 0..20 {
    buses = List.filled_by(2 + rng.below(5), _ => bus_with_one_job(edit rng))
    var calendar = days_of(List.filled_by(31, _ => Hours.units(200 * rng.below(6))))
    for edit day in calendar { day.shift.buses_needed = u32(rng.below(buses.size)) }
    boards = plan(example_garage(), buses, calendar, 10)
    for at, bus in buses {
      in_time = boards[max(bus.due() - 7, 0)..bus.due() + 1]
      expect in_time.any(board => board.duties[at] is :pit(_))
        or not in_time.any(board => board.has_room_for(bus.level_due_by(bus.due())))
    }
  }
}

type Soon = Int where 0 <= it <= 20
type PitHours = Int where 0 <= it <= 8

test "a lone bus gets the largest fold that fits a day in time, on the last such day" (
  small: Due,
  medium: Soon,
  large: Soon,
  hours: [PitHours; 15],
) {
  due = min(small, min(medium, large))
  var large_can_follow = false
  for day in max(due + 1, medium - 7)..min(medium + 1, hours.size) {
    if large <= due + 14 and hours[day] == 8 { large_can_follow = true }
  }

  choices = [
    (Level.large, 8, large <= due + 14),
    (Level.medium, 5, medium <= due + 14 and medium < large and not large_can_follow),
    (Level.small, 2, small < min(medium, large)),
  ]

  calendar = days_of(hours.map(each => Hours.units(100 * each)))
  boards = plan(example_garage(), [bus_due(small, medium, large)], calendar, due + 1)
  visit = boards.find_where(board => board.duties[0] is :pit(_))
  for (level, whole_hours, is_wanted) in choices {
    for day in reverse max(due - 7, 0)..due + 1 {
      if is_wanted and hours[day] >= whole_hours {
        expect visit == day and boards[day].duties[0] == whole(level)
        return
      }
    }
  }

  expect visit is none
}

type FewDays = Int where 1 <= it <= 5
type Morning = Int where 0 <= it <= 4

// A morning of 0 can't spare the bus. The bus has no charters, or has them on `dates`.
test "a lone bus begins on the day that spares the mornings, is shortest and is latest" (
  due: Slots,
  max_days: FewDays,
  hours: [PitHours; 8],
  mornings: [Morning; 8],
  dates: [Due; 2],
) {
  charters = dates[..each(0, 2)]
  var calendar = days_of(hours.map(each => Hours.units(200 * each)))
  for day, morning in mornings {
    calendar[day].shift.buses_needed = if morning == 0 { 1 } else { 0 }
  }

  // Each choice is whether some morning is short, the days off the road, and how early it is.
  var choices = List<(Bool, Int, Int)>()
  for first in 0..=due {
    var last = first
    while last < first + max_days and hours[first..=last].sum() < 8 { last += 1 }
    if hours[first] > 0
        and last < first + max_days
        and not charters.any(day => first <= day <= last)
        and not mornings[first..=min(last, due)].has(0) {
      choices.push((mornings[first..=last].has(0), last - first + 1, due - first))
    }
  }

  bus = with_charters(bus_due(50, large: due), charters.map(day => DayNumber(day)))
  boards = plan(long_garage(max_days), [bus], calendar, 8)
  begun = boards[..=due].find_where(board => board.duties[0] is :pit(_))
  expect begun == choices.min().map(best => due - best.2)
}

test "leaving out needless visits never leaves hours that a spread job should have had" (
  seed: u32,
) {
  var rng = random.new(seed)
  for _ in 0..10 {
    var setup = Garage { ..long_garage(2 + rng.below(4)), fold_days: u32(7 * rng.below(3)) }
    setup.inspections.medium.max_days = 1 + rng.below(3)
    buses = crowded_fleet(edit rng)
    pit_hours = List.filled_by(50, _ => Hours.units(200 * rng.below(6)))
    calendar = days_of(pit_hours, buses_needed: u32(rng.below(buses.size)))
    boards = plan(setup, buses, calendar, 12)
    for board in boards {
      if board.duties.any(duty => duty.work() is some(work) and work.left > 0) {
        expect board.booked == board.shift.pit_hours
      }
    }

    days = 1 + rng.below(12)
    expect plan(setup, buses, calendar[..days + margin(setup)], days) == boards[..days]
  }
}

// Up to 8 pit hours on each day, and 8 on most.
fn uneven_days(edit rng: random.Rng) -> List<Day> {
  days_of(List.filled_by(45, _ => Hours.units(200 * min(rng.below(8), 4))))
}

// The last day of the soonest job of these hours that has the pit to itself from `from` on. Its bus
// may only be in on a charter's day if it's overdue on the job's first.
fn soonest_end(bus: Bus, hours: Hours, max_days: Int, calendar: [Day], from: Int = 0) -> Int {
  for first in max(from, bus.due() - 7)..calendar.size {
    if calendar[first].shift.pit_hours == 0 { continue }
    var left = hours
    for day in calendar[first..].first_items(max_days) {
      if first <= bus.due() and bus.charters.has(day.number) { break }
      left -= day.shift.pit_hours
      if left <= 0 { return day.number }
    }
  }

  calendar.size
}

test "an overdue bus misses just the charters that come before its job could be done" (seed: u32) {
  var rng = random.new(seed)
  for _ in 0..10 {
    max_days = 2 + rng.below(4)
    calendar = uneven_days(edit rng)
    charters = List.filled_by(1 + rng.below(8), _ => DayNumber(rng.below(9)))

    // Either it needs its large, or that could be folded in. The others could share its first day.
    needs_large = rng.below(2) == 0
    bus = with_charters(bus_due(-5, large: if needs_large { -5 } else { 12 }), charters)
    others = List.filled_by(rng.below(4), _ => bus_due(rng.below(3) - 1))
    boards = plan(long_garage(max_days), [bus] + others, calendar, 9)
    end = if needs_large {
      soonest_end(bus, 16, max_days, calendar)
    } else {
      soonest_end(bus, 2, 1, calendar)
    }

    for day in charters { expect (boards[day].duties[0] is :service) == (day > end) }
  }
}

test "a charter that can't be kept gives its bus no priority" {
  too_soon = with_charters(bus_due(50, large: -1), [1])
  expect planned([bus_due(50, large: -9), too_soon], days_of([8; 4]), long_garage(2)) == "L-.. ppL-"

  // Its small could be done, but no day has the hours for its large.
  expect planned([bus_due(-9), with_charters(bus_due(-1, large: 1), [2])], days_of([2, 0, 8]))
    == "S.. ppL"
}

test "of overdue buses that all need today, the one with the soonest charter gets it" (seed: u32) {
  var rng = random.new(seed)
  for _ in 0..10 {
    // Each large takes the first two days, and then there are no more hours. A charter on day 1 is
    // lost whatever is done.
    var dates: List<DayNumber> = [1, 2, 3, 4, 5, 6]
    rng.shuffle(edit dates)
    dates.truncate(2 + rng.below(3))
    buses = dates.map(day => with_charters(bus_due(50, large: -1 - rng.below(9)), [day]))
    boards = plan(long_garage(2), buses, days_of([8, 8, 0, 0, 0, 0, 0]), 7)
    soonest = dates.filter(day => day > 1).min()
    for at, day in dates {
      expect (boards[day].duties[at] is :service) == (day == soonest)
    }
  }
}

test "a fold for a charter gives way to a sooner charter, or if a later day will do" {
  folding = with_charters(bus_due(0, large: 1), [2])
  expect planned([folding, bus_due(-1)], days_of([8, 6, 8])) == "L.. pS."
  expect planned([folding, with_charters(bus_due(-1), [1])], days_of([8, 6, 8])) == "S.L S.."
  expect planned([folding, with_charters(bus_due(-1), [3])], days_of([8, 6, 0])) == "L.. pS."
  expect planned([folding, bus_due(-1)], days_of([8, 8, 8])) == "SL. S.."
}

test "a fold for a charter doesn't give way to another charter on the same day" {
  buses = [with_charters(bus_due(0, large: 1), [2]), with_charters(bus_due(-1), [2])]
  expect planned(buses, days_of([8, 0, 8])) == "L.. ppS"
  expect planned(buses, days_of([8, 2, 8])) == "L.. pS."
}

test "a bus takes the one spare place if tomorrow's parked buses would cost it a charter" {
  buses = [with_charters(bus_due(1), [2]), bus_due(0), bus_due(0)]
  expect planned(buses, days_of([8; 3], buses_needed: 2)) == "S.. .S. .S."
}

test "a small doesn't lengthen one spread job into the days that a promised bus needs" {
  buses = [with_charters(bus_due(50, large: -1), [4]), bus_due(50, large: -3), bus_due(1)]
  expect planned(buses, days_of([8; 5]), long_garage(3)) == "L--.. ppL-- S...."
}

// A bus that's due soon or is overdue. A larger inspection may fall due just after that.
fn bus_due_soon(edit rng: random.Rng) -> Bus {
  due = rng.below(10) - 3
  match rng.below(5) {
    0 => bus_due(due)
    1 => bus_due(50, medium: due)
    2 => bus_due(50, large: due)
    3 => bus_due(due, large: due + rng.below(6))
    else => bus_due(due, medium: due + rng.below(6), large: due + rng.below(9))
  }
}

// Draws a crowded fleet, in which bus 0 has a charter, and any other bus's is later.
fn expect_soonest_charter_kept(setup: Garage, edit rng: random.Rng) {
  calendar = uneven_days(edit rng)
  first = bus_due_soon(edit rng)
  day = max(first.due(), 0) + 1 + rng.below(6)
  var buses: List<Bus> = [with_charters(first, [day])]
  for _ in 0..=rng.below(4) {
    other = bus_due_soon(edit rng)
    later: DayNumber = day + 1 + rng.below(4)
    buses.push(if rng.below(2) == 0 { other } else { with_charters(other, [later]) })
  }

  if plan(setup, buses[..1], calendar, day + 1)[day].duties[0] is :service {
    expect plan(setup, buses, calendar, day + 1)[day].duties[0] is :service
  }
}

test "with one-day jobs, other buses never cost the soonest charter its bus" (seed: u32) {
  var rng = random.new(seed)
  for _ in 0..20 { expect_soonest_charter_kept(example_garage(), edit rng) }
}

test "a spread job waits for a promised bus that can't begin yet" {
  var setup = long_garage(3)
  setup.inspections.large.hours = 24
  buses = [with_charters(bus_due(50, large: 6), [1, 7]), bus_due(50, large: 0)]
  expect planned(buses, days_of([8, 8, 8, 8, 8, 0, 0, 8, 8, 8]), setup) == "..L--..... .ppppppL--"
}

test "a spread job begins without sharing its day, if that leaves enough for a charter" {
  buses = [with_charters(bus_due(50, large: 3), [1, 4]), bus_due(50, large: -1), bus_due(-1)]
  expect planned(buses, days_of([8; 5]), long_garage(3)) == "..L-. L-... ppppS"
}

test "with spread jobs, other buses never cost the soonest charter its bus" (seed: u32) {
  var rng = random.new(seed)
  for _ in 0..20 {
    expect_soonest_charter_kept(long_garage(2 + rng.below(4)), edit rng)
  }
}

test "two buses both go out if their spread jobs fit one after the other" (seed: u32) {
  var rng = random.new(seed)
  for _ in 0..20 {
    max_days = 2 + rng.below(4)
    calendar = uneven_days(edit rng)
    dues = [rng.below(10) - 3, rng.below(10) - 3]
    dates = dues.map(due => max(due, 0) + 1 + rng.below(7))

    // An earlier charter may keep a bus from beginning.
    buses = List.filled_by(2, at => {
      with_charters(bus_due(50, large: dues[at]), [dates[at], min(rng.below(4), dues[at])])
    })

    boards = plan(long_garage(max_days), buses, calendar, 14)
    for (first, second) in [(0, 1), (1, 0)] {
      end = soonest_end(buses[first], 16, max_days, calendar)
      next_end = soonest_end(buses[second], 16, max_days, calendar, from: end + 1)
      if end < dates[first] and next_end < dates[second] {
        expect boards[dates[0]].duties[0] is :service and boards[dates[1]].duties[1] is :service
      }
    }
  }
}
