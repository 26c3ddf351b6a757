// The miles a day at which a bus is planned.
import server/scenarios
import ../main { refusal }
import ./garages { plain_garage, quiet_garage }
import ./runs { Inputs, quiet_plan }

test "a bus that's back from a long rest is planned at its working pace" with scenarios {
  services = """
    101,2026-07-20,large,100000
    101,2027-02-07,medium,100000
    """
  readings = "101,2027-03-01,105280"
  expect quiet_plan(services, readings, days: 7) == """
    PIT PLAN, Mon 2027-03-01 to Sun 2027-03-07
      1 bus, 1 inspection, 0 short mornings

    BUSES TO PARK
      none

    DAILY LIST
    Mon 2027-03-01  pit 0 of 8 h, 1 ready for 0 needed
    Tue 2027-03-02  pit 0 of 8 h, 1 ready for 0 needed
    Wed 2027-03-03  pit 2 of 8 h, 0 ready for 0 needed
      101  small  2 h  on the day  small due 2027-03-03 by miles
    Thu 2027-03-04  pit 0 of 8 h, 1 ready for 0 needed
    Fri 2027-03-05  pit 0 of 8 h, 1 ready for 0 needed
    Sat 2027-03-06  pit closed, 1 ready for 0 needed
    Sun 2027-03-07  pit closed, 1 ready for 0 needed

    DUE DATES
      bus  miles a day  small                medium               large
      101          240  2027-03-03 by miles  2027-04-22 by miles  2027-07-06 by miles

    """
}

test "weekly readings from a rest don't slow a bus that's back at work" with scenarios {
  services = """
    101,2026-07-20,large,100000
    101,2027-01-08,medium,110000
    """
  readings = """
    101,2027-01-25,112400
    101,2027-02-01,112400
    101,2027-02-08,112400
    101,2027-02-15,112400
    101,2027-02-22,113800
    101,2027-03-01,115200
    """
  expect quiet_plan(services, readings, days: 7) == """
    PIT PLAN, Mon 2027-03-01 to Sun 2027-03-07
      1 bus, 1 inspection, 0 short mornings

    BUSES TO PARK
      none

    DAILY LIST
    Mon 2027-03-01  pit 0 of 8 h, 1 ready for 0 needed
    Tue 2027-03-02  pit 0 of 8 h, 1 ready for 0 needed
    Wed 2027-03-03  pit 0 of 8 h, 1 ready for 0 needed
    Thu 2027-03-04  pit 2 of 8 h, 0 ready for 0 needed
      101  small  2 h  on the day  small due 2027-03-04 by miles
    Fri 2027-03-05  pit 0 of 8 h, 1 ready for 0 needed
    Sat 2027-03-06  pit closed, 1 ready for 0 needed
    Sun 2027-03-07  pit closed, 1 ready for 0 needed

    DUE DATES
      bus  miles a day  small                medium               large
      101          200  2027-03-04 by miles  2027-05-03 by miles  2027-06-12 by miles

    """
}

test "a bus gets the greatest of its two averages and the minimum" with scenarios {
  services = """
    101,2027-01-20,large,50000
    102,2027-01-20,large,50000
    103,2027-01-20,large,50000
    104,2027-02-24,large,0
    """
  readings = """
    101,2027-02-01,51000
    101,2027-02-22,55200
    101,2027-03-01,55200
    102,2027-02-01,50100
    102,2027-02-22,50400
    102,2027-03-01,50750
    103,2027-02-01,51000
    103,2027-02-22,52000
    103,2027-03-01,52701
    104,2027-02-28,300
    104,2027-03-01,550
    """
  expect quiet_plan(services, readings, days: 2) == """
    PIT PLAN, Mon 2027-03-01 to Tue 2027-03-02
      4 buses, 0 inspections, 0 short mornings

    BUSES TO PARK
      none

    DAILY LIST
    Mon 2027-03-01  pit 0 of 8 h, 4 ready for 0 needed
    Tue 2027-03-02  pit 0 of 8 h, 4 ready for 0 needed

    DUE DATES
      bus  miles a day  small                 medium                large
      101          150  2027-03-05 by miles   2027-05-24 by miles   2027-09-21 by miles
      102           60  2027-03-20 by months  2027-07-20 by months  2028-01-20 by months
      103          101  2027-03-20 by months  2027-07-20 by months  2028-01-20 by months
      104          110  2027-04-18 by miles   2027-08-05 by miles   2028-01-16 by miles

    """
}

test "the one-week average starts at the last reading that's a week old, in either file"
    with scenarios {
  services = """
    101,2027-01-20,large,50000
    102,2027-01-20,large,50000
    103,2027-01-20,large,50000
    104,2027-01-20,large,50000
    104,2027-02-19,small,51000
    105,2027-01-20,large,50000
    """
  readings = """
    101,2027-02-01,51000
    101,2027-02-22,51000
    101,2027-03-01,52400
    102,2027-02-01,51000
    102,2027-02-15,51000
    102,2027-02-23,51000
    102,2027-03-01,52400
    103,2027-01-27,51000
    103,2027-02-17,51000
    103,2027-02-21,51100
    103,2027-02-24,52050
    104,2027-02-01,51000
    104,2027-03-01,52800
    105,2027-02-01,51000
    105,2027-02-22,51000
    105,2027-02-22,51140
    105,2027-03-01,52400
    """
  expect quiet_plan(services, readings, days: 2) == """
    PIT PLAN, Mon 2027-03-01 to Tue 2027-03-02
      5 buses, 0 inspections, 0 short mornings

    BUSES TO PARK
      none

    DAILY LIST
    Mon 2027-03-01  pit 0 of 8 h, 5 ready for 0 needed
    Tue 2027-03-02  pit 0 of 8 h, 5 ready for 0 needed

    DUE DATES
      bus  miles a day  small                 medium                large
      101          200  2027-03-18 by miles   2027-05-17 by miles   2027-08-15 by miles
      102          100  2027-03-20 by months  2027-07-20 by months  2028-01-20 by months
      103          150  2027-03-20 by months  2027-06-09 by miles   2027-10-07 by miles
      104          180  2027-03-23 by miles   2027-05-23 by miles   2027-08-31 by miles
      105          180  2027-03-20 by months  2027-05-25 by miles   2027-09-02 by miles

    """
}

test "a bus is refused if its last week alone is too fast" with scenarios {
  services = "101,2027-01-20,large,50000"
  readings = """
    101,2027-02-01,51000
    101,2027-02-22,53000
    101,2027-03-01,103000
    """
  expect Inputs { setup: quiet_garage(), services, readings, days: 3 }.run()
    == refusal("bus 101 runs 7143 miles a day, which is more than the small interval")
}

test "an odometer that goes backward from the history is refused" with scenarios {
  setup = plain_garage()
  services = "7,2027-02-01,large,5000"
  readings = "7,2027-03-01,4999"
  inputs = Inputs { setup, services, readings, days: 3 }
  run = inputs.run()
  expect run.exit_code == 2 and run.stdout == "" and run.stderr.contains("4999")
}
