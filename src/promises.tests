fn on(day: DayNumber, needs_fold: Bool = false) -> Promise { Promise { day, bus: 0, needs_fold } }

test "it's better to lose a later charter, or even several, than a sooner one" {
  expect is_better([on(3), on(4)], [on(2)]) and not is_better([on(2)], [on(3), on(4)])
  expect is_better([on(2)], [on(2), on(9)]) and not is_better([on(2), on(9)], [on(2)])
  expect is_better([], [on(9)]) and not is_better([on(2)], [on(2)])
}

test "on one date, it's better to lose the charter that needs no fold" {
  expect is_better([on(2)], [on(2, needs_fold: true)])
  expect is_better([on(3, needs_fold: true)], [on(2)])
}
