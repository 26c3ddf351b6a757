import ./helpers { date, day, example_json }

// What's wrong with the example once `before` is replaced by `after`.
fn complaint(before: Str, after: Str) -> Text {
  _ = parse(example_json.replace(before, after)) catch e { return "{e}" }
  "nothing"
}

test "a date gets its weekday's shift" {
  garage = parse(example_json)
  expect garage.shift_on(date("2027-01-07")) == Shift { pit_hours: 8, buses_needed: 6 }
  expect garage.shift_on(date("2027-01-08")) == Shift { pit_hours: 6, buses_needed: 7 }
  expect garage.shift_on(date("2027-01-09")) == Shift { pit_hours: 0, buses_needed: 4 }
  expect garage.shift_on(date("2027-01-10")) == Shift { pit_hours: 0, buses_needed: 3 }
}

test "a special day replaces its weekday's shift" {
  garage = parse(example_json)
  expect garage.shift_on(date("2027-01-18")) == Shift { pit_hours: 0, buses_needed: 3 }
  expect garage.shift_on(date("2027-01-25")) == Shift { pit_hours: 8, buses_needed: 6 }
}

test "the calendar has each day's shift and month steps" {
  days = parse(example_json).calendar(date("2026-12-31"), 3)
  expect days.map(each => each.shift.pit_hours) == [8, 6, 0]
  expect days[2].number == day("2027-01-02")
  expect days[0].by_months
    == PerLevel { small: day("2027-02-28"), medium: day("2027-06-30"), large: day("2027-12-31") }
}

test "hours can have a fraction" { expect parse(example_json).hours_for(:medium) == 4.5 }

test "max_days is a whole number from 1 to 31, and 1 by default" {
  expect parse(example_json).inspections.large.max_days == 1
  expect complaint(`"hours": 8`, "\"hours\": 8, \"max_days\": {each(1, 31)}") == "nothing"
  wrong = each("0", "32", "-1", "2.5", `"2"`, "true", "null")
  expect complaint(`"hours": 8`, "\"hours\": 8, \"max_days\": {wrong}")
    .starts_with(`"inspections.large.max_days": `)
}

test "a mistake in the file is refused, and named" {
  expect complaint(`"months": 2`, `"months": 0`) == `"inspections.small.months": must be at least 1`
  expect complaint(`"miles": 6000`, `"miles": -1`)
    == `"inspections.small.miles": must be 0 to 4294967295`
  expect complaint(`"hours": 2`, `"hours": 0`) == `"inspections.small": hours must be more than 0`
  expect complaint(`"hours": 2`, `"hours": 2.125`)
    == `"inspections.small.hours": must have at most 2 digits after the point`
  expect complaint(`"pit_hours": 6`, `"pit_hours": -6`) == `"week.fri": pit_hours can't be negative`
  expect complaint(`"sat": {"pit_hours": 0, "buses_needed": 4},`, "") == `"week.sat": is needed`
  expect complaint("special_days", "special_day")
    == "line 16: special_day isn't allowed here. Did you mean special_days?"
  expect complaint("2027-01-18", "2027-02-30")
    == `"special_days.*, line 17": its name must be a date, such as 2026-01-02`
}

test "fold_days and pull_days are 14 and 7, unless the file gives them" {
  usual = parse(example_json)
  expect usual.fold_days == 14 and usual.pull_days == 7
  given = parse(example_json.replace(`"week"`, `"fold_days": 3, "pull_days": 0, "week"`))
  expect given.fold_days == 3 and given.pull_days == 0
}
