import random
import time { DayNumber }
import ./garage { Hours, Shift }
import ./helpers { bus_due, date, days_of, example_garage, whole, with_charters, with_started_job }
import ./plans/charts { planned }
import ./plans/garages { long_garage }

test "a bus goes in on its due date" {
  expect planned([bus_due(2), bus_due(50, medium: 3)], days_of([8; 5])) == "..S.. ...M."
}

test "an inspection resets the smaller ones, and never the larger" {
  buses = [bus_due(0, 40, 50), bus_due(30, 0, 50), bus_due(30, 40, 0)]
  limits = plan(example_garage(), buses, days_of([24, 24]), 2)[1].buses.map(bus => bus.limits)
  expect limits.map(each => (each.small.last_day, each.medium.last_day, each.large.last_day))
    == [(60, 40, 50), (60, 180, 50), (60, 180, 360)]
}

test "a fast bus comes back when its miles run out" {
  fast = Bus { ..bus_due(0), daily_miles: 2000 }
  expect planned([fast], days_of([8; 8])) == "S..S..S."
}

test "overdue buses are parked until there's room, and the longest overdue goes first" {
  expect planned([bus_due(-1), bus_due(-5), bus_due(-3)], days_of([0, 2, 2, 2])) == "pppS pS.. ppS."
}

test "of two buses that are equally overdue, the shorter job goes first" {
  expect planned([bus_due(50, large: -1), bus_due(-1)], days_of([8, 8])) == "pL S."
}

test "a fold doesn't make an overdue bus's job count as the longer" {
  buses = [bus_due(50, medium: -1), bus_due(-1, large: 5), bus_due(-1, large: 5)]
  expect planned(buses, days_of([4.5, 4.5])) == "pM S. S."
}

test "overdue buses keep their order as they wait, so that others can plan around them" {
  buses = [bus_due(50, large: -1), bus_due(50, -1, 15), bus_due(1)]
  expect planned(buses, days_of([2, 8, 0])) == "ppp pM. .S."
}

test "an overdue bus gets all that it's overdue for, or waits" {
  expect planned([bus_due(-9, large: -1)], days_of([6, 6, 8, 8])) == "ppL."
}

test "with no spare, a bus runs to its limit and goes in the next day" {
  expect planned([bus_due(1)], days_of([8; 4], buses_needed: 1)) == "..S."
}

test "a larger inspection that's due within 14 days is folded in" {
  expect planned([bus_due(1, medium: 15)], days_of([8; 3])) == ".M."
  expect planned([bus_due(1, medium: 16)], days_of([8; 3])) == ".S."
  expect planned([bus_due(1, medium: 300, large: 15)], days_of([8; 3])) == ".L."
}

test "an overdue bus folds from the day that it goes in" {
  expect planned([bus_due(-30, medium: 14)], days_of([8; 2])) == "M."
}

test "a fold that doesn't fit is left for later" {
  expect planned([bus_due(0, large: 3)], days_of([6, 6, 8, 8])) == "S..L"
}

test "a medium is still folded in when a large that's due after it doesn't fit" {
  expect planned([bus_due(0, medium: 1, large: 10)], days_of([6, 0, 0, 8])) == "M..."
  expect planned([bus_due(1, medium: 2, large: 10)], days_of([6, 4, 0, 0])) == "M..."

  // Here the large's own visit does the medium too.
  expect planned([bus_due(0, medium: 3, large: 3)], days_of([6, 6, 8, 8])) == "S..L"
  expect planned([bus_due(0, medium: 2, large: 10)], days_of([6, 0, 8, 0])) == "S.L."
}

test "a fold doesn't take the hours that another bus needs" {
  expect planned([bus_due(0, large: 2), bus_due(0)], days_of([8; 3])) == "S.L S.."
}

test "a fold that's quicker than the job leaves its hours for another bus" {
  var setup = example_garage()
  setup.inspections.small.hours = 5
  buses = [bus_due(-2, medium: 5), bus_due(50, medium: -1, large: 5)]
  expect planned(buses, days_of([9]), setup) == "M M"
}

test "work that's due on a closed day is pulled to the last working day before it" {
  expect planned([bus_due(4)], days_of([8, 8, 8, 0, 0, 8])) == "..S..."
}

test "a crowded day spreads backward, and no further than it has to" {
  buses = [bus_due(4), bus_due(4), bus_due(4), bus_due(3)]
  expect planned(buses, days_of([4; 5])) == "...S. ....S ....S ...S."
  expect planned(buses, days_of([8; 5], buses_needed: 3)) == "..S.. ...S. ....S .S..."
}

test "no job is pulled more than 7 days" {
  expect planned([bus_due(7)], days_of([8, 0, 0, 0, 0, 0, 0, 0, 0, 0, 8])) == "S.........."
  expect planned([bus_due(8)], days_of([8, 0, 0, 0, 0, 0, 0, 0, 0, 0, 8])) == ".........pS"
}

test "a job moves up a week to free the only day that suits one due in two weeks" {
  calendar = days_of([2, 0, 0, 0, 0, 0, 0, 2, 0, 0, 0, 0, 0, 0, 0, 0])
  expect planned([bus_due(7), bus_due(14)], calendar) == "S............... .......S........"
}

test "small jobs move up to clear the one day that fits a large one" {
  buses = [bus_due(50, large: 1), bus_due(2), bus_due(2)]
  expect planned(buses, days_of([4, 8, 0])) == ".L. S.. S.."
}

test "other jobs move up to keep a fold whole" {
  expect planned([bus_due(1, large: 9), bus_due(2)], days_of([4, 8, 0])) == ".L. S.."
}

test "jobs move out of the way of an overdue bus" {
  expect planned([bus_due(50, large: -1), bus_due(1)], days_of([4, 8, 8])) == "pL. S.."
}

test "jobs move out of the way of a bus that can't be done in time" {
  expect planned([bus_due(50, large: 0), bus_due(1)], days_of([6, 8, 0])) == ".L. S.."
}

test "jobs move out of the way of a bus that a crowd will make late" {
  buses = [bus_due(50, large: 0), bus_due(50, large: 0), bus_due(1)]
  expect planned(buses, days_of([10, 8, 0])) == "L.. .L. S.."
}

test "a bus doesn't wait for a fold whose day another bus needs" {
  buses = [bus_due(50, large: 2), bus_due(3, large: 12)]
  expect planned(buses, days_of([4, 4, 8, 0, 0])) == "..L.. S...."
}

test "a job moves up if a parked bus will leave its day without a spare" {
  var calendar = days_of([4, 4, 8])
  calendar[1].shift = Shift { pit_hours: 4, buses_needed: 1 }
  expect planned([bus_due(50, large: -1), bus_due(1)], calendar) == "ppL S.."
}

test "a job that could never fit doesn't bring others forward" {
  expect planned([bus_due(50, large: 3), bus_due(2)], days_of([6; 5])) == "....p ..S.."
}

test "jobs under way come first, in their order, whatever the morning needs" {
  buses = [
    with_started_job(bus_due(50), :small, 3, row: 1),
    with_started_job(bus_due(-9), :large, 10),
    bus_due(-20),
  ]
  expect planned(buses, days_of([8, 0, 4, 3, 8], buses_needed: 3)) == "----. ---.. pppS."
}

test "a job under way resets its due dates from its last day, and no sooner" {
  boards =
    plan(example_garage(), [with_started_job(bus_due(1, 2), :medium, 9)], days_of([8, 0, 8, 8]), 4)
  expect boards.map(board => board.buses[0].limits.medium.last_day) == [2, 2, 2, 182]
  expect boards[3].buses[0].limits.large.last_day == 600
}

test "a job under way isn't enlarged, or dropped for a visit that's in time for it" {
  expect planned([with_started_job(bus_due(-1, large: -1), :small, 1)], days_of([24, 0, 8]))
    == "-pL"
  expect planned([with_started_job(bus_due(5, large: 1), :small, 1)], days_of([8; 3])) == "-L."
}

test "jobs move into the hours that those under way leave" {
  buses = [with_started_job(bus_due(50), :large, 9), bus_due(3)]
  expect planned(buses, days_of([8, 3, 0, 0, 8])) == "--... .S..."
}

test "a spread job needs some hours on its first day, and has to end within max_days" {
  overdue = [bus_due(50, large: -1)]
  expect planned(overdue, days_of([0, 8, 8, 8]), long_garage(3)) == "pL-."
  expect planned(overdue, days_of([0.01, 8, 7.99, 8]), long_garage(3)) == "L--."
  expect planned(overdue, days_of([0.01, 8, 7.98, 8]), long_garage(3)) == "pL--"
  expect planned(overdue, days_of([8; 4]), long_garage(1)) == "pppp"
}

test "a spread job may leave a morning short once its bus is past its due date" {
  var calendar = days_of([8; 4], buses_needed: 1)
  expect planned([bus_due(50, large: 0)], calendar, long_garage(2)) == ".L-."
  calendar[0].shift = Shift { pit_hours: 8, buses_needed: 0 }
  expect planned([bus_due(50, large: 0)], calendar, long_garage(2)) == "L-.."
}

test "a spread job takes the fewest days, and then the latest" {
  expect planned([bus_due(50, large: 2)], days_of([8; 5]), long_garage(5)) == "..L-."
  expect planned([bus_due(50, large: 3)], days_of([8, 8, 8, 6, 8, 8]), long_garage(5)) == ".L-..."
}

test "a spread job isn't begun if a morning would be short before its due date" {
  var calendar = days_of([8, 8, 0, 8, 8])
  calendar[1].shift = Shift { pit_hours: 8, buses_needed: 1 }
  expect planned([bus_due(50, large: 1)], calendar, long_garage(2)) == "..pL-"
}

test "a morning counts the buses that a spread job would leave parked" {
  var calendar = days_of([4, 0, 12, 0])
  calendar[2].shift = Shift { pit_hours: 12, buses_needed: 1 }
  buses = [bus_due(50, large: 2), bus_due(50, medium: 1)]
  expect planned(buses, calendar, long_garage(3)) == "...p ..M."
}

test "a fold is dropped if a morning of it can't spare the bus" {
  var calendar = days_of([8; 5])
  expect planned([bus_due(0, large: 3)], calendar, long_garage(2)) == "L-..."
  calendar[1].shift = Shift { pit_hours: 8, buses_needed: 1 }
  expect planned([bus_due(0, large: 3)], calendar, long_garage(2)) == "S..L-"
}

test "an overdue bus shares its first day only as far as max_days allows" {
  buses = [bus_due(50, large: -5), bus_due(-1)]
  expect planned(buses, days_of([8; 4]), long_garage(2)) == "L-.. ppS."
  expect planned(buses, days_of([8; 4]), long_garage(3)) == "L--. S..."
}

test "jobs move out of the way of an overdue bus's later days" {
  buses = [bus_due(50, large: -1), bus_due(3)]
  expect planned(buses, days_of([4, 0, 8, 8, 8]), long_garage(2)) == "ppL-. S...."
}

test "a spread job moves up for one that can't be pulled ahead of it" {
  buses = [bus_due(50, large: 2), bus_due(3)]
  expect planned(buses, days_of([8; 5]), long_garage(2)) == "..L-. .S..."
  expect planned(buses, days_of([8; 5]), long_garage(2, pull_days: 1)) == ".L-.. ...S."
}

test "a spread fold shares its first day with a job that can't wait, or else is dropped" {
  buses = [bus_due(0, large: 3), bus_due(1)]
  expect planned(buses, days_of([8; 5]), long_garage(3)) == "L--.. S...."
  expect planned(buses, days_of([8; 5]), long_garage(2)) == "S..L- .S..."
}

test "a job that fits one day keeps it whole, if others can move" {
  var setup = example_garage()
  setup.inspections.large.max_days = 5
  buses = [bus_due(50, large: 2), bus_due(3)]
  expect planned(buses, days_of([4, 4, 8, 0]), setup) == "..L. .S.."
}

test "one spread job can begin on the last day of another" {
  buses = [bus_due(50, large: 0), bus_due(50, large: 2)]
  expect planned(buses, days_of([6, 8, 8, 8, 8]), long_garage(3)) == "L--.. ..L--"
}

test "of two spread jobs that can't both be in time, the one that's due first is" {
  buses = [bus_due(50, large: 1), bus_due(50, large: 0), bus_due(4)]
  expect planned(buses, days_of([8; 5]), long_garage(2)) == "..L-. L-... ....S"
}

test "a spread job that's due today doesn't give way to one that's due later" {
  buses = [bus_due(50, large: 0), bus_due(50, large: 2), bus_due(50, large: 2), bus_due(1)]
  expect planned(buses, days_of([8; 4]), long_garage(2)).starts_with("L-.. ")
}

test "a job is spread if the quicker one that would include it can't be" {
  var setup = example_garage()
  setup.inspections.medium.hours = 12
  setup.inspections.medium.max_days = 2
  expect planned([bus_due(50, 2, 9)], days_of([6, 6, 6, 0]), setup) == ".M-."
  expect planned([bus_due(50, -1, 9), bus_due(1)], days_of([6, 6, 6]), setup) == "M-. ..S"
}

test "an overdue bus's fold is spread, unless another bus needs its hours" {
  folding = bus_due(-1, large: 5)
  expect planned([folding], days_of([8; 4], buses_needed: 1), long_garage(3)) == "L-.."
  expect planned([folding, bus_due(-1)], days_of([8; 4]), long_garage(3)) == "L--. S..."
  expect planned([folding, bus_due(-1)], days_of([8; 7]), long_garage(2)) == "S....L- S......"
  expect planned([folding, bus_due(50, -1)], days_of([6, 10, 0]), long_garage(2)) == "S.. pM."
}

test "an overdue bus begins its fold on a day that's too short for what it needs" {
  expect planned([bus_due(50, -1, 5)], days_of([4, 8, 8]), long_garage(3)) == "L--"
}

// A few buses with their due dates close together. The fast ones come back every few days.
fn crowded_fleet(edit rng: random.Rng) -> List<Bus> {
  List.filled_by(2 + rng.below(5), _ => {
    bus = bus_due(rng.below(4), rng.below(12) - 1, rng.below(16) - 1)
    Bus { ..bus, daily_miles: if rng.below(3) == 0 { 1500 } else { 60 } }
  })
}

test "only needless visits are left out, however long the plan is" (seed: u32) {
  var rng = random.new(seed)
  setup = Garage { ..example_garage(), fold_days: u32(7 * rng.below(3)) }
  buses = crowded_fleet(edit rng)
  pit_hours = List.filled_by(50, _ => Hours.units(200 * rng.below(6)))
  calendar = days_of(pit_hours, buses_needed: u32(rng.below(buses.size)))
  tentative = first_pass.tentative_plan(setup, buses, calendar, 20).duties
  boards = plan(setup, buses, calendar, 20)

  one_day_calendar = calendar_for(setup, date("2027-03-01"), 1)
  for day, board in boards[..12] {
    expect plan(setup, buses, calendar[..one_day_calendar.size + day], day + 1) == boards[..=day]
    for bus, duty in board.duties {
      if duty == tentative[day][bus] { continue }
      expect duty == :service
      in_time = boards[day + 1..=board.buses[bus].due()].map(later => later.duties[bus])
      expect tentative[day][bus] is :pit(work)
        and in_time.first_where(later => later != :service) is some(:pit(next))
        and next.level.includes(work.level)
    }
  }
}

type Due = Int where 0 <= it <= 14
type Slots = Int where 0 <= it <= 3

// Jobs of one size all fit just if no stretch of days has fewer slots than jobs that are tied to
// it.
test "with jobs of one size, no bus goes overdue if any plan avoids it" (
  dues: List<Due>,
  slots: [Slots; 15],
) {
  var is_possible = true
  for first in 0..15 {
    for last in first..15 {
      tied = dues.count(due => first <= max(due - 7, 0) and due <= last)
      if tied > slots[first..=last].sum() { is_possible = false }
    }
  }

  calendar = days_of(slots.map(count => Hours.units(200 * count)))
  boards = plan(example_garage(), dues.map(due => bus_due(due)), calendar, 15)
  was_inspected =
    List.filled_by(dues.size, bus => boards[..=dues[bus]].any(b => b.duties[bus] is :pit(_)))
  expect is_possible == was_inspected.all(it_was => it_was)
}

// A bus with one job in the next ten days, or just before them. A later one may fold into it.
fn bus_with_one_job(edit rng: random.Rng) -> Bus {
  due = rng.below(11) - 1
  medium = 10 + rng.below(30)
  large = 10 + rng.below(30)
  match rng.below(3) {
    0 => bus_due(due, medium, large)
    1 => bus_due(50, due, large)
    else => bus_due(50, medium, due)
  }
}

// Whether the day could have taken one more job of this size, from a bus that's in service.
fn Board.has_room_for(self, level: Level) -> Bool {
  @booked + @inspections.at(level).hours <= @shift.pit_hours and @ready > @shift.buses_needed
}

test "with one job each, no bus goes overdue if a day in time was left with room" (seed: u32) {
  var rng = random.new(seed)
  for _ in 0..20 {
    buses = List.filled_by(2 + rng.below(5), _ => bus_with_one_job(edit rng))
    var calendar = days_of(List.filled_by(31, _ => Hours.units(200 * rng.below(6))))
    for edit day in calendar { day.shift.buses_needed = u32(rng.below(buses.size)) }
    boards = plan(example_garage(), buses, calendar, 10)
    for at, bus in buses {
      in_time = boards[max(bus.due() - 7, 0)..bus.due() + 1]
      expect in_time.any(board => board.duties[at] is :pit(_))
        or not in_time.any(board => board.has_room_for(bus.level_due_by(bus.due())))
    }
  }
}

type Soon = Int where 0 <= it <= 20
type PitHours = Int where 0 <= it <= 8

test "a lone bus gets the largest fold that fits a day in time, on the last such day" (
  small: Due,
  medium: Soon,
  large: Soon,
  hours: [PitHours; 15],
) {
  due = min(small, min(medium, large))
  var large_can_follow = false
  for day in max(due + 1, medium - 7)..min(medium + 1, hours.size) {
    if large <= due + 14 and hours[day] == 8 { large_can_follow = true }
  }

  choices = [
    (Level.large, 8, large <= due + 14),
    (Level.medium, 5, medium <= due + 14 and medium < large and not large_can_follow),
    (Level.small, 2, small < min(medium, large)),
  ]

  calendar = days_of(hours.map(each => Hours.units(100 * each)))
  boards = plan(example_garage(), [bus_due(small, medium, large)], calendar, due + 1)
  visit = boards.find_where(board => board.duties[0] is :pit(_))
  for (level, whole_hours, is_wanted) in choices {
    for day in reverse max(due - 7, 0)..due + 1 {
      if is_wanted and hours[day] >= whole_hours {
        expect visit == day and boards[day].duties[0] == whole(level)
        return
      }
    }
  }

  expect visit is none
}

type FewDays = Int where 1 <= it <= 5
type Morning = Int where 0 <= it <= 4

// A morning of 0 can't spare the bus. The bus has no charters, or has them on `dates`.
test "a lone bus begins on the day that spares the mornings, is shortest and is latest" (
  due: Slots,
  max_days: FewDays,
  hours: [PitHours; 8],
  mornings: [Morning; 8],
  dates: [Due; 2],
) {
  charters = dates[..each(0, 2)]
  var calendar = days_of(hours.map(each => Hours.units(200 * each)))
  for day, morning in mornings {
    calendar[day].shift.buses_needed = if morning == 0 { 1 } else { 0 }
  }

  // Each choice is whether some morning is short, the days off the road, and how early it is.
  var choices = List<(Bool, Int, Int)>()
  for first in 0..=due {
    var last = first
    while last < first + max_days and hours[first..=last].sum() < 8 { last += 1 }
    if hours[first] > 0
        and last < first + max_days
        and not charters.any(day => first <= day <= last)
        and not mornings[first..=min(last, due)].has(0) {
      choices.push((mornings[first..=last].has(0), last - first + 1, due - first))
    }
  }

  bus = with_charters(bus_due(50, large: due), charters.map(day => DayNumber(day)))
  boards = plan(long_garage(max_days), [bus], calendar, 8)
  begun = boards[..=due].find_where(board => board.duties[0] is :pit(_))
  expect begun == choices.min().map(best => due - best.2)
}

test "leaving out needless visits never leaves hours that a spread job should have had" (
  seed: u32,
) {
  var rng = random.new(seed)
  for _ in 0..10 {
    var setup = Garage { ..long_garage(2 + rng.below(4)), fold_days: u32(7 * rng.below(3)) }
    setup.inspections.medium.max_days = 1 + rng.below(3)
    buses = crowded_fleet(edit rng)
    pit_hours = List.filled_by(50, _ => Hours.units(200 * rng.below(6)))
    calendar = days_of(pit_hours, buses_needed: u32(rng.below(buses.size)))
    boards = plan(setup, buses, calendar, 12)
    for board in boards {
      if board.duties.any(duty => duty.work() is some(work) and work.left > 0) {
        expect board.booked == board.shift.pit_hours
      }
    }

    days = 1 + rng.below(12)
    expect plan(setup, buses, calendar[..days + margin(setup)], days) == boards[..days]
  }
}
