import ./helpers { bus_due, days_of, example_garage, with_charters, with_started_job }

test "a job's days include closed ones, and end with its hours" {
  days = days_of([0, 8, 0, 2])
  expect days_to_finish(8, days) == 2 and days_to_finish(8.01, days) == 4
  expect days_to_finish(10, days) == 4 and days_to_finish(10.01, days) is none
}

// For a small on day 0, when a spread job will have `left` to go.
fn is_small_firm(bus: Bus, left: Hours) -> Bool {
  is_firm(example_garage(), bus, :small, left, days_of([8, 8, 0, 8, 8]))
}

test "a visit is firm unless another could follow it by its due date" {
  expect not is_small_firm(bus_due(2, medium: 9), left: 7.99)
  expect is_small_firm(bus_due(2, medium: 9), left: 8)
  expect is_small_firm(bus_due(2, medium: 10), left: 1)
  expect is_small_firm(bus_due(0, medium: 1), left: 1)
  expect is_small_firm(with_started_job(bus_due(2, medium: 9), :small, 1), left: 1)
}

test "no visit can follow on a charter's day" {
  bus = bus_due(3, medium: 9)
  expect is_small_firm(with_charters(bus, [1, 3]), left: 1)
  expect is_small_firm(with_charters(bus, [3]), left: 8)
  expect not is_small_firm(with_charters(bus, [3]), left: 7.99)
  expect not is_small_firm(with_charters(bus, [1]), left: 8)
}
