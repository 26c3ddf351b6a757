import ./helpers { bus_due, example_garage, whole, with_charters, with_started_job }

// Day 10, with 8 pit hours. The inspections take 2, 4.5 and 8.
fn board_of(take buses: List<Bus>, buses_needed: u32) -> Board {
  Board.new(10, Shift { pit_hours: 8, buses_needed }, example_garage().inspections, buses)
}

test "a bus runs on its due date, and is parked after any of its limits" {
  board = board_of([bus_due(10), bus_due(9), bus_due(50, medium: 9), bus_due(50, large: 9)], 0)
  expect board.duties == [:service, :parked, :parked, :parked] and board.ready == 1
}

test "the pit fills up to its hours and no further" {
  var board = board_of([bus_due(10), bus_due(10), bus_due(10)], 0)
  expect board.book(0, :medium) and board.book(1, :small) and not board.book(2, :small)
  expect board.duties == [whole(:medium), whole(:small), :service] and board.booked == 6.5
}

test "a booking can grow into the hours that it already has" {
  var board = board_of([bus_due(10), bus_due(10)], 1)
  expect board.book(0, :small) and board.book(0, :large)
  expect board.booked == 8 and board.ready == 1
}

test "the morning keeps its buses, but a parked one can always go in" {
  var board = board_of([bus_due(10), bus_due(10), bus_due(9)], 2)
  expect not board.book(0, :small) and board.book(2, :small)
  expect board.duties == [:service, :service, whole(:small)]
}

test "a job can be given just its first hours" {
  var board = board_of([bus_due(10), bus_due(10)], 0)
  expect board.book(0, :small) and board.hours_open_to(0) == 8 and board.hours_open_to(1) == 6
  expect not board.begin(1, :large, 6.01) and board.begin(1, :large, 6)
  expect board.duties[1] == :pit(Work { level: :large, hours: 6, left: 2 }) and board.booked == 8
}

test "a bus with a job under way is neither running nor parked, and can't begin another" {
  var board =
    board_of([with_started_job(bus_due(50), :small, 3), with_started_job(bus_due(9), :small, 3)], 0)
  board.carry_on(0, 2)
  expect board.ready == 0 and not board.book(0, :medium) and not board.book(1, :small)
  expect board.duties == [
    :continued(Work { level: :small, hours: 2, left: 1 }),
    :continued(Work { level: :small, hours: 0, left: 3 }),
  ]
}

test "a bus with a charter gets no job, unless it's past a limit and can't run" {
  buses = [with_charters(bus_due(10), [10]), with_charters(bus_due(9), [10])]
  var board = board_of(buses + [with_charters(bus_due(10), [9, 11])], 0)
  expect board.duties == [:service, :parked, :service]
  expect not board.book(0, :small) and board.book(1, :small) and board.book(2, :small)
  expect board.duties == [:service, whole(:small), whole(:small)] and board.ready == 1
}
