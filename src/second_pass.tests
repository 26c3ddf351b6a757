import ./helpers { bus_due, days_of, example_garage, whole }

// What becomes of a tentative visit on day 0, for a bus that's due on day 2.
fn first_duty(tentative: [Duty]) -> Duty {
  days = tentative.map(duty => List.filled(1, duty))
  final_day(example_garage(), [bus_due(2)], days_of([8])[0], days).duties[0]
}

test "a visit is left out just if a later one includes it by the due date" {
  expect first_duty([whole(:small), :service, whole(:large)]) == :service
  expect first_duty([whole(:small), :service, :service, whole(:large)]) == whole(:small)
  expect first_duty([whole(:medium), whole(:medium)]) == :service
  expect first_duty([whole(:medium), whole(:small)]) == whole(:medium)

  // The small will be left out too, so the large is the bus's next visit.
  expect first_duty([whole(:medium), whole(:small), whole(:large)]) == :service
}
