// Work that is pulled ahead of closed and crowded days.
import random
import ../board { Board }
import ../fleet { Bus }
import ../garage { Hours, Shift }
import ../helpers { bus_due, days_of, example_garage }
import ../levels { Level }
import ../planner
import ./charts { Due, Slots, planned }

test "work that's due on a closed day is pulled to the last working day before it" {
  expect planned([bus_due(4)], days_of([8, 8, 8, 0, 0, 8])) == "..S..."
}

test "a crowded day spreads backward, and no further than it has to" {
  buses = [bus_due(4), bus_due(4), bus_due(4), bus_due(3)]
  expect planned(buses, days_of([4; 5])) == "...S. ....S ....S ...S."
  expect planned(buses, days_of([8; 5], buses_needed: 3)) == "..S.. ...S. ....S .S..."
}

test "no job is pulled more than 7 days" {
  expect planned([bus_due(7)], days_of([8, 0, 0, 0, 0, 0, 0, 0, 0, 0, 8])) == "S.........."
  expect planned([bus_due(8)], days_of([8, 0, 0, 0, 0, 0, 0, 0, 0, 0, 8])) == ".........pS"
}

test "a job moves up a week to free the only day that suits one due in two weeks" {
  calendar = days_of([2, 0, 0, 0, 0, 0, 0, 2, 0, 0, 0, 0, 0, 0, 0, 0])
  expect planned([bus_due(7), bus_due(14)], calendar) == "S............... .......S........"
}

test "small jobs move up to clear the one day that fits a large one" {
  buses = [bus_due(50, large: 1), bus_due(2), bus_due(2)]
  expect planned(buses, days_of([4, 8, 0])) == ".L. S.. S.."
}

test "other jobs move up to keep a fold whole" {
  expect planned([bus_due(1, large: 9), bus_due(2)], days_of([4, 8, 0])) == ".L. S.."
}

test "jobs move out of the way of an overdue bus" {
  expect planned([bus_due(50, large: -1), bus_due(1)], days_of([4, 8, 8])) == "pL. S.."
}

test "jobs move out of the way of a bus that can't be done in time" {
  expect planned([bus_due(50, large: 0), bus_due(1)], days_of([6, 8, 0])) == ".L. S.."
}

test "jobs move out of the way of a bus that a crowd will make late" {
  buses = [bus_due(50, large: 0), bus_due(50, large: 0), bus_due(1)]
  expect planned(buses, days_of([10, 8, 0])) == "L.. .L. S.."
}

test "a bus doesn't wait for a fold whose day another bus needs" {
  buses = [bus_due(50, large: 2), bus_due(3, large: 12)]
  expect planned(buses, days_of([4, 4, 8, 0, 0])) == "..L.. S...."
}

test "a job moves up if a parked bus will leave its day without a spare" {
  var calendar = days_of([4, 4, 8])
  calendar[1].shift = Shift { pit_hours: 4, buses_needed: 1 }
  expect planned([bus_due(50, large: -1), bus_due(1)], calendar) == "ppL S.."
}

test "a job that could never fit doesn't bring others forward" {
  expect planned([bus_due(50, large: 3), bus_due(2)], days_of([6; 5])) == "....p ..S.."
}

// Jobs of one size all fit just if no stretch of days has fewer slots than jobs that are tied to
// it.
test "with jobs of one size, no bus goes overdue if any plan avoids it" (
  dues: List<Due>,
  slots: [Slots; 15],
) {
  var is_possible = true
  for first in 0..15 {
    for last in first..15 {
      tied = dues.count(due => first <= max(due - 7, 0) and due <= last)
      if tied > slots[first..=last].sum() { is_possible = false }
    }
  }

  calendar = days_of(slots.map(count => Hours.units(200 * count)))
  boards = planner.plan(example_garage(), dues.map(due => bus_due(due)), calendar, 15)
  was_inspected =
    List.filled_by(dues.size, bus => boards[..=dues[bus]].any(b => b.duties[bus] is :pit(_)))
  expect is_possible == was_inspected.all(it_was => it_was)
}

// A bus with one job in the next ten days, or just before them. A later one may fold into it.
fn bus_with_one_job(edit rng: random.Rng) -> Bus {
  due = rng.below(11) - 1
  medium = 10 + rng.below(30)
  large = 10 + rng.below(30)
  match rng.below(3) {
    0 => bus_due(due, medium, large)
    1 => bus_due(50, due, large)
    else => bus_due(50, medium, due)
  }
}

// Whether the day could have taken one more job of this size, from a bus that's in service.
fn Board.has_room_for(self, level: Level) -> Bool {
  @booked + @inspections.at(level).hours <= @shift.pit_hours and @ready > @shift.buses_needed
}

test "with one job each, no bus goes overdue if a day in time was left with room" (seed: u32) {
  var rng = random.new(seed)
  for _ in 0..20 {
    buses = List.filled_by(2 + rng.below(5), _ => bus_with_one_job(edit rng))
    var calendar = days_of(List.filled_by(31, _ => Hours.units(200 * rng.below(6))))
    for edit day in calendar { day.shift.buses_needed = u32(rng.below(buses.size)) }
    boards = planner.plan(example_garage(), buses, calendar, 10)
    for at, bus in buses {
      in_time = boards[max(bus.due() - 7, 0)..bus.due() + 1]
      expect in_time.any(board => board.duties[at] is :pit(_))
        or not in_time.any(board => board.has_room_for(bus.level_due_by(bus.due())))
    }
  }
}
