# Bus Inspection Pit Planner

Plans a garage's small, medium and large bus inspections, which fall due by months or by miles, whichever comes first. It projects due dates, folds nearby jobs together, and pulls work earlier to get ahead of closed and crowded days. It never calls a bus in for a job that its next visit does in time. It prints the buses that must be parked, the mechanics' daily list and each bus's due dates.

## Running it
Building needs Python 3.11 or later and a C compiler. Month steps and weekdays come from Python's `calendar` module, which runs in a sandbox and ships in out/ with the program.

    stet release -o out/pit-planner
    out/pit-planner example/garage.json example/history.csv example/odometer.csv --start 2027-01-07 --days 14

That prints [example/plan.txt](example/plan.txt), which has days like these:

    Tue 2027-01-12  pit 4 of 8 h, 6 ready for 6 needed
      102  small  2 h  on the day  small due 2027-01-12 by months
      105  small  2 h  OVERDUE     small due 2027-01-09 by miles
    Fri 2027-01-15  pit 4.5 of 6 h, 7 ready for 7 needed
      108  medium  4.5 h  3 days early  small due 2027-01-18 by months, with medium due 2027-01-20 by months

Every bus on a day's list is off the road that day. A morning without enough buses is marked SHORT. By default the plan covers 28 days from today. The exit code is 0 for any plan, 2 for bad input, and 3 if the plan couldn't be printed in full.

## The files
The history has the columns `bus,date,inspection,odometer`, and the odometer readings have `bus,date,odometer`. Rows may be in any order, and miles are whole numbers. The garage's file is JSON, like [example/garage.json](example/garage.json):

| Field | Meaning |
|-|-|
| `inspections` | For each size, its interval in `months` and in `miles`, and the pit `hours` for the whole job. |
| `week` | For each of the seven days, its `pit_hours` (0 if it isn't a working day) and its `buses_needed`. |
| `special_days` | Optional. The same for particular dates, such as holidays. |
| `min_daily_miles` | The least that any bus is assumed to run, which matters for a new or idle one. Otherwise a bus keeps its average over at least the four weeks before its latest reading, or over all its readings if they cover less. |
| `fold_days` | A larger inspection that's due within this many days after a job's due date joins that job. 14 by default. |
| `pull_days` | How many days before its due date a job may be done. 7 by default. |

[NOTES.md](NOTES.md) has the finer rules and the open questions.

## What's proved
For every plan, given the buses' starting due dates and the calendar:
- No bus is in service after any of its due dates, and none is parked unless it's past one.
- A planned inspection resets its own due date and the smaller ones, to the earlier of the month step and the last whole day within the miles. No other due date changes.
- Booked hours never exceed the day's pit hours.
- On a day when the pit has a bus that could have run, the morning has all the buses that it needs.
- No visit is needless within the plan's days: none is followed by another that includes it, on or before the earliest due date that the bus had before the first.

Two parts of the starting due dates are proved too. Each counts from the latest recorded inspection of that size or larger, and it's the last day that the bus can finish within both its months and its miles, at a given pace.

## What's only tested
- Reading the files, estimating a bus's pace, passing those facts to the proved parts, and printing the plan, with its list of buses to park. test/replay.py replays the printed plans of 100 random garages, 30 crowded ones and a year for 2,000 buses, against a separate model.
- Python's month steps and weekdays, which are compared with another calendar, and each date's pit hours and needs.
- That a day's list is the same however many days are asked for, and so that no visit is made needless by one after the plan's last day.
- That only needless visits are left out, and that this parks no bus.
- Which jobs get booked, and when. Folding and pulling follow rules of thumb, so in a tight garage a cleverer plan might park fewer buses.
