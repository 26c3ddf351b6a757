import ./helpers { bus_due, days_of, example_garage }

// A word for each bus, with a letter for each day: S, M or L in the pit, p if parked, or a dot. The
// inspections take 2, 4.5 and 8 hours.
fn chart(boards: [Board]) -> Text {
  rows = List.filled_by(
    boards[0].buses.size,
    bus => boards
      .map(board => match board.duties[bus] {
        :service => "."
        :parked => "p"
        :pit(level) => level.name[..1].upper_ascii()
      })
      .join(""),
  )

  rows.join(" ")
}

fn planned(buses: [Bus], calendar: [Day]) -> Text { chart(plan(example_garage(), buses, calendar)) }

test "a bus goes in on its due date" {
  expect planned([bus_due(2), bus_due(50, medium: 3)], days_of([8; 5])) == "..S.. ...M."
}

test "an inspection resets the smaller ones, and never the larger" {
  buses = [bus_due(0, 40, 50), bus_due(30, 0, 50), bus_due(30, 40, 0)]
  limits = plan(example_garage(), buses, days_of([24, 24]))[1].buses.map(bus => bus.limits)
  expect limits.map(each => (each.small.last_day, each.medium.last_day, each.large.last_day))
    == [(60, 40, 50), (60, 180, 50), (60, 180, 360)]
}

test "a fast bus comes back when its miles run out" {
  fast = Bus { ..bus_due(0), daily_miles: 2000 }
  expect planned([fast], days_of([8; 8])) == "S..S..S."
}

test "overdue buses are parked until there's room, and the longest overdue goes first" {
  expect planned([bus_due(-1), bus_due(-5), bus_due(-3)], days_of([0, 2, 2, 2])) == "pppS pS.. ppS."
}

test "an overdue bus gets all that it's overdue for, or waits" {
  expect planned([bus_due(-9, large: -1)], days_of([6, 6, 8, 8])) == "ppL."
}

test "with no spare, a bus runs to its limit and goes in the next day" {
  expect planned([bus_due(1)], days_of([8; 4], buses_needed: 1)) == "..S."
}

test "a larger inspection that's due within 14 days is folded in" {
  expect planned([bus_due(1, medium: 15)], days_of([8; 3])) == ".M."
  expect planned([bus_due(1, medium: 16)], days_of([8; 3])) == ".S."
  expect planned([bus_due(1, medium: 300, large: 15)], days_of([8; 3])) == ".L."
}

test "an overdue bus folds from the day that it goes in" {
  expect planned([bus_due(-30, medium: 14)], days_of([8; 2])) == "M."
}

test "a fold that doesn't fit is left for later" {
  expect planned([bus_due(0, large: 3)], days_of([6, 6, 8, 8])) == "S..L"
}

test "a fold doesn't take the hours that another bus needs" {
  expect planned([bus_due(0, large: 2), bus_due(0)], days_of([8; 3])) == "S.L S.."
}
