# Bus Inspection Pit Planner

Plans a garage's small, medium and large bus inspections, which fall due by months or by miles, whichever comes first. It projects due dates, folds nearby jobs together, and pulls work earlier to get ahead of closed and crowded days. A long job can be spread over several days, and a bus can be kept on the road for a charter. It never calls a bus in for a job that its next visit does in time. It prints the buses that must be parked, any odometers that need reading, the mechanics' daily list and each bus's due dates.

## Running it
Building needs Python 3.11 or later and a C compiler. Month steps and weekdays come from Python's `calendar` module, which runs in a sandbox and ships in out/ with the program.

    stet release -o out/pit-planner
    out/pit-planner example/garage.json example/history.csv example/odometer.csv --start 2027-01-07 --days 14

That prints [example/plan.txt](example/plan.txt), which has days like these:

    Tue 2027-01-12  pit 4 of 8 h, 6 ready for 6 needed
      102  small  2 h  on the day  small due 2027-01-12 by months
      105  small  2 h  OVERDUE     small due 2027-01-09 by miles
    Fri 2027-01-15  pit 4.5 of 6 h, 7 ready for 7 needed
      108  medium  4.5 h  3 days early  small due 2027-01-18 by months, with medium due 2027-01-20 by months

Every bus on a day's list is off the road that day. A morning without enough buses is marked SHORT. By default the plan covers 28 days from today. The exit code is 0 for any plan, 2 for bad input, and 3 if the plan couldn't be printed in full. `--started` and `--charters` each take one file, and are refused if they're given twice. If `--start` or `--days` is repeated, the last one counts.

ODOMETERS TO READ lists each bus whose latest reading, in either file, is dated more than 31 days before the plan's first day. It's only a warning, so the bus is planned as usual. The section is left out if there's no such bus.

## The files
The history has the columns `bus,date,inspection,odometer`, and the odometer readings have `bus,date,odometer`. Rows may be in any order, and miles are whole numbers. The garage's file is JSON, like [example/garage.json](example/garage.json):

| Field | Meaning |
|-|-|
| `inspections` | For each size, its interval in `months` and in `miles`, and the pit `hours` for the whole job. The optional `max_days` is the most calendar days that the job may last, counting closed ones. It's from 1 to 31, and 1 by default. |
| `week` | For each of the seven days, its `pit_hours` (0 if it isn't a working day) and its `buses_needed`. |
| `special_days` | Optional. The same for particular dates, such as holidays. |
| `min_daily_miles` | The least that any bus is assumed to run, which matters for a new or idle one. |
| `fold_days` | A larger inspection that's due within this many days after a job's due date joins that job, and no later one does. 14 by default. Keep it at least as large as `pull_days`, or a bus can be parked for a larger inspection that falls due just after its visit. |
| `pull_days` | How many days before its due date a job may be done. 7 by default. |

A bus's pace is the greatest of `min_daily_miles`, its four-week average and its one-week average. Each average runs to the bus's latest reading, from the last one that's at least 28 or 7 days older, or from its first if there's none, and is rounded up. So a steady bus is often planned a few percent fast.

**The pace can still be too low** for a bus that went back to work only days ago, or whose one-week average reaches back into its rest for lack of a later reading. The remedy is a fresh plan with fresh readings.

## Jobs that take several days
With a `max_days` above 1, a job that doesn't fit takes the hours that the day's other jobs leave, and then comes first until it's done. Its bus is off the road throughout, but isn't parked. It's in time if it begins by the due date.

    Fri 2027-01-15  pit 6 of 6 h, 1 ready for 1 needed
      101  large  6 h, 10 to go  on the day  large due 2027-01-15 by months
    Sat 2027-01-16  pit closed, 1 ready for 1 needed
      101  large  0 h, 10 to go  continued

A plan doesn't know what earlier plans began. **To carry a job into tomorrow's plan,** list it in a CSV file with the hours that are left tonight, which are its "to go" if all went to plan:

    bus,inspection,hours_left
    101,large,10

Then name that file:

    out/pit-planner garage.json history.csv odometer.csv --start 2027-01-16 --started started.csv

These jobs get the pit before all others, in the file's order, whatever the morning needs. `max_days` doesn't apply to them, and `hours_left` may be more than the inspection's hours. It has to be more than 0, with two decimals at most. A bus has to be in the fleet, and listed only once. The file may have no rows.

When a job is done, take it out of that file and add it to the history. **The history takes a job's last day,** since its due dates count from then.

## Charters
To promise particular buses for particular dates, list them in a CSV file:

    bus,date
    101,2027-01-14

Then name that file:

    out/pit-planner garage.json history.csv odometer.csv --charters charters.csv

For that bus alone, the date is no day for the pit while the bus is in time. Its job is pulled earlier, within `pull_days`, or else goes in afterward, and a spread job doesn't run into the date. Once the bus is overdue it can't run anyway, so its job may fall on listed dates. The bus keeps its usual pace and counts as ready, so include charters in `buses_needed`. The day's heading names it:

    Wed 2027-01-13  pit 2 of 8 h, 1 ready for 1 needed
      101  small  2 h  1 day early  small due 2027-01-14 by months
    Thu 2027-01-14  pit 0 of 8 h, 2 ready for 1 needed, on charter: 101

Rows may be in any order or repeated, and the file may have none. Dates before the plan's first day are ignored, and those after its last still count. A date that isn't one is refused, and so is a bus that isn't in the fleet.

**A charter doesn't send out a bus that's past a limit, or in the middle of a job from `--started`.** That bus is left out of the heading, and the charter needs another. Each such charter is listed straight after BUSES TO PARK, by date and then as in DUE DATES. The section is left out if it's empty.

    CHARTERS TO COVER
      10  Tue 2027-03-02

To keep a charter, the plan puts its bus ahead of the others, keeps a fold that it needs, or holds back another bus's spread job. Those buses may be parked meanwhile.

### What can still cost a charter
- **The bus has no days for its job.** It needs enough pit hours between `pull_days` before its due date and the charter, and it doesn't begin a job that runs into a listed date until it's overdue. So a bus that's listed every weekday misses a date for each inspection, or several for a spread one.
- **A job from `--started`.** Those come first, in the file's order.
- **Another bus's charter** that's sooner, or on the same day. The sooner one wins even if that costs several later ones.
- **A morning that can't spare the bus.** The plan doesn't inspect another bus first to free a spare, and it only foresees which buses will be parked as far as the next day with pit hours.
- **A charter that's seen too late.** The plan sees twice `pull_days` ahead, twice the days that a spread job may run on after its first, and one day more. That's 15 days by default, but with one-day jobs and a `pull_days` of 0, it's only tomorrow.
- **A larger inspection that falls due just after a smaller one.** A due bus gets its small if there's room, and doesn't wait for a day that would fit both. Nothing is folded in from beyond `fold_days`.
- **An order that the plan doesn't try.** When several promised buses compete, it tries a few orders and not all.

## Limits
The plan follows rules of thumb, so a cleverer one might park fewer buses. Two cases are known:
- **A spread job doesn't always begin sooner to leave the next one a day in time.** Of two buses whose three-day jobs fall due on a Wednesday and a Thursday, the first begins on Wednesday and the second is parked, though the pit was empty on Monday and Tuesday.
- **One bus's charter can park another beside an empty pit.** If a charter leaves its bus bound to be overdue, days are kept for that bus's job. Another bus's spread job that needed those days may then begin late, which can add a short morning. No charter is lost by it.

[NOTES.md](NOTES.md) has the finer rules.

## What's proved
The proofs start from the files once they've been parsed, and end at the rows of the printed lists. They're about projected miles, so they can't speak for a bus that runs faster than its pace.

**The records and the calendar**
- Each bus in the odometer file is planned for once, from all of its own records and no others. Records are refused as impossible just if there are no readings, a bus is only in the history, a date is too late or an odometer goes backward.
- Each bus's pace is exactly the greatest of the minimum and its two averages, as described above. It's only refused as too fast if a day's miles are more than an interval's.
- Each due date counts from the latest recorded inspection of that size or larger. It's the last day that the bus can finish within both its months and its miles, or the day of that inspection if there's none after it. With no record, the bus is overdue from the start.
- Each bus starts with just the job that `--started` lists for it. A bus there that isn't in the fleet or is listed twice is refused.
- On the plan's days, each bus has just the charters that `--charters` lists for it. A bus there that isn't in the fleet is refused.
- The plan's days are consecutive, and each has its own date's pit hours, needs and month steps.

**Every plan**
- No bus is in service on a day unless, for each size, an inspection on record or in the plan covers that whole day by both months and miles.
- A bus is only parked when it's past a due date and has no job under way, and only comes back by way of the pit.
- On its last day, an inspection resets its own due date and the smaller ones, to the earlier of the month step and the last whole day within the miles. No other due date changes.
- Booked hours never exceed the day's pit hours.
- Once a job has begun, its bus doesn't run, and has no due date reset, until exactly the job's hours have been worked. Its size never changes.
- A job that the plan begins ends within its `max_days`. If the plan ends first, the days after it have the hours for that. It gets some hours on its first day, and all that it can use on each later one.
- On each day of a job that the plan begins, if its bus could have run, the morning has all the buses that it needs.
- No job that the plan begins has its bus in the pit on a charter's date, unless the bus was overdue on the job's first day. A listed bus goes out on that date, unless it's past a due date or still on its job from `--started`. That doesn't prove that a charter is kept, since the plan itself may leave the bus overdue.
- No bus goes in more than `pull_days` before its earliest due date, or for an inspection that's due more than `pull_days` and `fold_days` together away. A visit covers all that's due by its first day.
- A bus that's due or overdue goes in, unless the pit lacks the hours for its whole job, the morning can't spare it or it goes out on charter that day.
- No visit is needless: none that the plan begins is followed by another that includes it, and begins on or before the earliest due date that the bus had before the first.
- The plan is made in two passes. The first books the visits, and the second leaves out the needless ones and no others. That parks no bus, since its next visit does the job in time. The hours and the spare bus that this frees aren't given to another job, so a due bus can wait on a day that shows room for it.
- In the first pass, a visit also does each inspection that's due within `fold_days`, if the day's free hours allow and no spread job begins that day. A medium may be left for the large's own visit.
- In the first pass, jobs from `--started` get the pit before all others, and a spread job leaves no hours free on its first day. The second pass changes no job's hours.
- In the first pass, no hours are left free if a due or overdue bus could begin a spread job with them. It can't if the morning can't spare it, if it's in time and the job would run into its charter, or if one of the day's visits might turn out to be needless. This leaves out a day on which the plan foresees losing a charter, when a spread job may be held back.
- Given the same buses, a day's duties and due dates are the same however many days are asked for. So the two rules on needless visits also hold when the later visit is after the plan's last day.
- Planning never panics, once it has the buses and the calendar.

**The printed lists**
- A day's list has one row for each bus that's off the road, with its name and its inspection or PARK.
- The buses named as on charter are just those that have a charter that day and are in service, once each and in the fleet's order. That day's rows of charters to cover are just the others that have one, in the same order, so each charter is in one place and never both.
- Each day on which a bus is parked falls in a row of the buses to park, and no row covers any other day.
- The odometers to read have one row for each bus whose readings are all old, with its name and the date of its latest, and no other rows.

## What's checked as it runs
Nothing is proved of the Python code. Each month step and weekday that it gives is compared with Stet's own calendar, and the program stops if they differ. The proofs rely on that check.

## What's only tested
- Reading the options and the files, telling which names look the same, passing them to the proved parts, and that valid ones get a plan unless it needs dates after the year 9999.
- Laying out the rows as text and printing it, how dates are written, and the rest of what's printed: the summary, the days' headings, each job's hours, timing and reason, and the table of due dates.
- That CHARTERS TO COVER is printed in its place, has each day's rows in turn, and is left out when it's empty.
- That ODOMETERS TO READ is printed in its place and in the order of the due dates, is left out when it's empty, and changes nothing else in the plan.
- All pulling of work to an earlier day. The proofs would allow a plan that never did it, and parked each bus that falls due on a closed day. The tests find no bus going overdue after a day that had room for it, in small fleets with one job each over ten days. In a busy garage that still happens now and then, and a cleverer plan might park fewer buses.
- Which day a fold gets, and which bus goes first, including that jobs from `--started` go in the file's order.
- That a bus is inspected before its charter, so that it can go out. With one promised bus, one-day jobs of one size and buses to spare, the tests find that it is whenever an earlier day has the hours. In small fleets with buses to spare, they also find that other buses never cost the soonest charter its bus, even with folds and spread jobs, and that two buses both go out if their spread jobs fit one after the other. It's likewise only tested which charter wins, when a spread job is held back, and that neither a fold nor a shared first day costs an overdue bus a charter.
- Which first day a spread job is aimed at, when a fold is spread, and which jobs share that day. A lone bus's first day is compared with a plain model's. With several buses, the best day is only an aim.
- Telling whether the morning can spare a due bus for a spread job, and which visits might turn out to be needless. So it's also only tested that the printed plan leaves no hours free on a spread job's first day.
- That without `--charters`, `--started` or a `max_days` above 1, the earlier cases print as they did.

test/replay.py also replays printed plans against a separate model. It has 100 random garages, 50 more whose buses have uneven paces and records, 30 crowded ones, and a year for 2,000 buses. test/replay_spread.py adds 60 with spread and started jobs, and five year-long plans for 30 buses with a two-day large. test/replay_charters.py adds 60 with charters, a year for 500 buses with 25,000 of them, and a quarter for 1,000 late buses with regular ones.
