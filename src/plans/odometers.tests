// The list of odometers to read.
import time { Date }
import server/scenarios
import ../garage { Shift }
import ../helpers { date }
import ./garages { quiet_garage }
import ./runs { Inputs, quiet_plan }

test "a bus is listed if neither file has a reading from the last 31 days" with scenarios {
  services = """
    9,2027-01-10,large,50000
    101,2027-01-10,large,50000
    102,2027-01-10,large,50000
    103,2027-01-10,large,50000
    103,2027-02-09,small,51500
    """
  readings = """
    102,2027-01-28,50900
    101,2027-01-29,50950
    103,2027-01-15,50250
    9,2027-01-12,50100
    """
  expect quiet_plan(services, readings, days: 2) == """
    PIT PLAN, Mon 2027-03-01 to Tue 2027-03-02
      4 buses, 0 inspections, 0 short mornings

    BUSES TO PARK
      none

    ODOMETERS TO READ
      9    last read 2027-01-12
      102  last read 2027-01-28

    DAILY LIST
    Mon 2027-03-01  pit 0 of 8 h, 4 ready for 0 needed
    Tue 2027-03-02  pit 0 of 8 h, 4 ready for 0 needed

    DUE DATES
      bus  miles a day  small                 medium                large
      9             60  2027-03-10 by months  2027-07-10 by months  2028-01-10 by months
      101           60  2027-03-10 by months  2027-07-10 by months  2028-01-10 by months
      102           60  2027-03-10 by months  2027-07-10 by months  2028-01-10 by months
      103           60  2027-04-09 by months  2027-07-10 by months  2028-01-10 by months

    """
}

test "a parked bus with an old reading is on both lists" with scenarios {
  services = """
    101,2026-11-02,large,50000
    102,2027-01-10,large,50000
    """
  readings = """
    101,2026-11-30,52800
    102,2027-03-01,53000
    """
  var setup = quiet_garage()
  setup.special_days[date("2027-03-01")] = Shift { pit_hours: 0, buses_needed: 0 }
  inputs = Inputs { setup, services, readings, days: 3 }
  expect inputs.plan() == """
    PIT PLAN, Mon 2027-03-01 to Wed 2027-03-03
      2 buses, 1 inspection, 0 short mornings

    BUSES TO PARK
      101  from Mon 2027-03-01  until its inspection on Tue 2027-03-02  small due 2026-12-31 by miles

    ODOMETERS TO READ
      101  last read 2026-11-30

    DAILY LIST
    Mon 2027-03-01  pit closed, 1 ready for 0 needed
      101  PARK    OVERDUE  small due 2026-12-31 by miles
    Tue 2027-03-02  pit 2 of 8 h, 1 ready for 0 needed
      101  small  2 h  OVERDUE  small due 2026-12-31 by miles
    Wed 2027-03-03  pit 0 of 8 h, 2 ready for 0 needed

    DUE DATES
      bus  miles a day  small                 medium                large
      101          100  2026-12-31 by miles   2027-04-30 by miles   2027-10-27 by miles
      102           60  2027-03-10 by months  2027-07-10 by months  2028-01-10 by months

    """
}

type DaysAgo = Int where 0 <= it <= 60

// Each bus has run 100 miles a day since its large, so a reading on the first morning tells the
// plan nothing new. They're all overdue, and the pit can't take them all at once.
test "old readings add their section, and change nothing else" (ages: [DaysAgo; 6]) with scenarios {
  today = helpers.day("2027-03-01")
  var services = "", readings = "", fresh = "", rows = ""
  for bus, age in ages {
    read_on = Date.from_day_number(today - age)
    services.add("{bus},{Date.from_day_number(today - 61)},large,0\n")
    readings.add("{bus},{read_on},{(61 - age) * 100}\n")
    fresh.add("{bus},2027-03-01,6100\n")
    if age > 31 { rows.add("  {bus}  last read {read_on}\n") }
  }

  section = if rows.is_empty() { "" } else { "ODOMETERS TO READ\n{rows}\n" }
  expect quiet_plan(services, readings, days: 7)
    == quiet_plan(services, fresh, days: 7).replace("DAILY LIST", "{section}DAILY LIST")
}
