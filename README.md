# Bus Inspection Pit Planner

This command plans the work of a bus garage's inspection pit. Each bus needs small, medium and large inspections, and a larger one includes the smaller ones. Each falls due by months or by miles, whichever comes first.

You give it the service history, the odometer readings, the pit's hours and the number of buses that each morning needs. It works out the due dates, and prints the mechanics' daily list and any buses that must be parked. It *folds* a larger inspection into a visit if that's due soon after, and it *pulls* work earlier to get ahead of closed and crowded days.

## Making a plan
Building needs Stet, Python 3.11 or later and a C compiler. Month steps and weekdays come from Python's `calendar` module, which runs in a sandbox and ships in out/ with the program. From the project's folder, build it:

    stet release -o out/pit-planner

Then plan two weeks for the example garage:

    out/pit-planner example/garage.json example/history.csv example/odometer.csv --start 2027-01-07 --days 14

That prints [example/plan.txt](example/plan.txt), which has lines like these:

    BUSES TO PARK
      105  from Sun 2027-01-10  until its inspection on Tue 2027-01-12  small due 2027-01-09 by miles
    Tue 2027-01-12  pit 4 of 8 h, 6 ready for 6 needed
      102  small  2 h  on the day  small due 2027-01-12 by months
      105  small  2 h  OVERDUE     small due 2027-01-09 by miles
    Fri 2027-01-15  pit 4.5 of 6 h, 7 ready for 7 needed
      108  medium  4.5 h  3 days early  small due 2027-01-18 by months, with medium due 2027-01-20 by months

Every bus on a day's list is off the road that day, so a garage that inspects between the peaks or at night should lower `buses_needed`. A morning without enough buses is marked SHORT. The plan ends with each bus's due dates.

ODOMETERS TO READ lists each bus whose latest reading, in either file, is dated more than 31 days before the plan's first day. It's only a warning, so the bus is planned as usual. The section is left out if there's no such bus.

By default the plan covers 28 days from today. If `--start` or `--days` is repeated, the last one counts. `--started` and `--charters` each take one file, and are refused if they're given twice. The exit code is 0 for any plan, 2 for bad input, and 3 if the plan couldn't be printed in full.

## The files
The history has the columns `bus,date,inspection,odometer`, and the odometer readings have `bus,date,odometer`. Rows may be in any order, and miles are whole numbers. The garage's file is JSON, like [example/garage.json](example/garage.json):

| Field | Meaning |
|-|-|
| `inspections` | For each size, its interval in `months` and in `miles`, and the pit `hours` for the whole job. The optional `max_days` is the most calendar days that the job may last, counting closed ones. It's from 1 to 31, and 1 by default. |
| `week` | For each of the seven days, its `pit_hours` (0 if it isn't a working day) and its `buses_needed`. |
| `special_days` | Optional. The same for particular dates, such as holidays. |
| `min_daily_miles` | The least that any bus is assumed to run, which matters for a new or idle one. |
| `fold_days` | A larger inspection that's due within this many days after a job's due date joins that job, and no later one does. 14 by default. Keep it at least as large as `pull_days`, or a bus can be parked for a larger inspection that falls due just after its visit. |
| `pull_days` | How many days before its due date a job may be done. 7 by default. |

A bus's miles are projected at its *pace*, which is the greatest of `min_daily_miles`, its four-week average and its one-week average. Each average runs to the bus's latest reading, from the last one that's at least 28 or 7 days older, or from its first if there's none, and is rounded up. So a steady bus is often planned a few percent fast.

**The pace can still be too low** for a bus that went back to work only days ago, or whose one-week average reaches back into its rest for lack of a later reading. The remedy is a fresh plan with fresh readings.

## Jobs that take several days
With a `max_days` above 1, a job that doesn't fit in a day is *spread*. It takes the hours that the day's other jobs leave, and then comes first until it's done. Its bus is off the road throughout, but isn't parked. It's in time if it begins by the due date. The daily list shows the hours that it has "to go" each evening.

A plan doesn't know what earlier plans began. **To carry a job into tomorrow's plan,** list it in a CSV file with the hours that are left tonight. Here is [example/started.csv](example/started.csv):

    bus,inspection,hours_left
    101,large,10

Name that file with `--started`:

    out/pit-planner example/garage.json example/history.csv example/odometer.csv --start 2027-01-07 --started example/started.csv

Bus 101 now has the pit until its ten hours are done:

    Thu 2027-01-07  pit 8 of 8 h, 6 ready for 6 needed
      101  large  8 h, 2 to go  continued
      106  PARK                 OVERDUE    large due 2027-01-05 by months
    Fri 2027-01-08  pit 2 of 6 h, 6 ready for 7 needed, SHORT BY 1
      101  large  2 h  continued
      106  PARK        OVERDUE    large due 2027-01-05 by months

These jobs get the pit before all others, in the file's order, whatever the morning needs. `max_days` doesn't apply to them, and `hours_left` may be more than the inspection's hours. It has to be more than 0, with two decimals at most. A bus has to be in the fleet, and listed only once. The file may have no rows.

When a job is done, take it out of that file and add it to the history. **The history takes a job's last day,** since its due dates count from then.

## Charters
To promise particular buses for particular dates, list them in a CSV file. Here is [example/charters.csv](example/charters.csv):

    bus,date
    106,2027-01-08
    101,2027-01-09

Name that file with `--charters`:

    out/pit-planner example/garage.json example/history.csv example/odometer.csv --start 2027-01-07 --charters example/charters.csv

Both buses are overdue for a large inspection, and the pit can only do one before the weekend. Bus 106 gets it, since its charter is sooner, and Friday's heading names it. Saturday's charter needs another bus:

    CHARTERS TO COVER
      101  Sat 2027-01-09
    Thu 2027-01-07  pit 8 of 8 h, 6 ready for 6 needed
      106  large  8 h  OVERDUE  large due 2027-01-05 by months
      101  PARK        OVERDUE  large due 2027-01-02 by months
    Fri 2027-01-08  pit 0 of 6 h, 7 ready for 7 needed, on charter: 106
      101  PARK    OVERDUE  large due 2027-01-02 by months

A bus that's in time stays out of the pit on its listed dates. Its job is pulled earlier, within `pull_days`, or else goes in afterward, and a spread job doesn't run into the date. Once the bus is overdue it can't run anyway, so its job may fall on listed dates. The bus keeps its usual pace and counts as ready, so include charters in `buses_needed`.

To keep a charter, the plan puts its bus ahead of the others, keeps a fold that it needs, or holds back another bus's spread job. Those buses may be parked meanwhile.

**A charter doesn't send out a bus that's past a limit, or in the middle of a job from `--started`.** Each such charter is listed under CHARTERS TO COVER, by date and then in the order of DUE DATES. That section comes straight after BUSES TO PARK, and is left out if it's empty.

Rows may be in any order or repeated, and the file may have none. Dates before the plan's first day are ignored, and those after its last still count. A date that isn't one is refused, and so is a bus that isn't in the fleet.

### What can still cost a charter
- **The bus has no days for its job.** It needs enough pit hours between `pull_days` before its due date and the charter, and it doesn't begin a job that runs into a listed date until it's overdue. So a bus that's listed every weekday misses a date for each inspection, or several for a spread one.
- **A job from `--started` has the pit.** Those come first, in the file's order.
- **Another bus has a charter** that's sooner, or on the same day. The sooner one wins even if that costs several later ones.
- **A morning can't spare the bus.** The plan doesn't inspect another bus first to free a spare, and it only foresees which buses will be parked as far as the next day with pit hours.
- **The charter is seen too late.** The plan sees twice `pull_days` ahead, twice the days that a spread job may run on after its first, and one day more. That's 15 days by default, but with one-day jobs and a `pull_days` of 0, it's only tomorrow.
- **A larger inspection falls due just after a smaller one.** A due bus gets its small if there's room, and doesn't wait for a day that would fit both. Nothing is folded in from beyond `fold_days`.
- **The plan doesn't try the right order.** When several promised buses compete, it tries a few orders and not all.

## Limits
The plan follows rules of thumb, so a cleverer one might park fewer buses. Two such cases are known:
- **A spread job doesn't always begin sooner to leave the next one a day in time.** Of two buses whose three-day jobs fall due on a Wednesday and a Thursday, the first begins on Wednesday and the second is parked, though the pit was empty on Monday and Tuesday.
- **One bus's charter can park another beside an empty pit.** If a charter leaves its bus bound to be overdue, days are kept for that bus's job. Another bus's spread job that needed those days may then begin late, which can add a short morning. No charter is lost by it.

**Planning is several times slower when an overloaded pit loses charters every day,** since each such day is booked up to seven times. A year for 5,000 buses with 250,000 charters usually takes about 1.5 seconds, and then takes 9 to 15.

[NOTES.md](NOTES.md) has the finer rules.

## What's proved
Stet's prover has shown that these three rules hold in every plan:
1. **No bus is planned for service past a projected limit.** A bus only runs on a day if, for each size, an inspection on record or in the plan covers that whole day by both months and miles.
2. **A larger inspection resets every smaller one that it includes, and never the reverse.** On a job's last day, its own due date and the smaller ones move to the earlier of the month step and the last whole day within the miles. No other due date changes.
3. **Booked hours never exceed the day's pit hours.**

The rest of this section is proved too.

**Records and due dates**
- Each bus in the odometer file is planned for once, from all of its own records and no others. Records are refused as impossible just if there are no readings, a bus is only in the history, a date is too late or an odometer goes backward.
- Each bus's pace is exactly as described above. It's only refused as too fast if a day's miles are more than an interval's.
- Each due date counts from the latest recorded inspection of that size or larger. It's the last day that the bus can finish within both its months and its miles, or the day of that inspection if there's none after it. With no record, the bus is overdue from the start.
- The plan's days are consecutive, and each has its own date's pit hours, needs and month steps.

**Visits and parking.** The program first books visits day by day, and then drops the needless ones. A visit is *needless* if the bus's next one includes it, and begins before the bus would have been overdue without it.
- No visit that the plan begins is needless, and no other visit is dropped. Dropping one parks no bus and changes no other job's hours.
- A bus is only parked when it's past a due date and has no job under way, and only comes back by way of the pit.
- A bus that's due or overdue goes in, unless the pit lacked the hours for its whole job, the morning couldn't spare it or it goes out on charter that day. Hours and spare buses are counted before any visit is dropped, so a due bus can wait on a day that shows room for it.
- No bus goes in more than `pull_days` before its earliest due date, or for an inspection that's due more than `pull_days` and `fold_days` together away. A visit covers all that's due by its first day.
- As it's booked, a visit also does each inspection that's due within `fold_days`, if the day's free hours allow and no spread job begins that day. A medium may be left for the large's own visit.
- On each day of a job that the plan begins, if its bus could have run, the morning has all the buses that it needs.
- For the same buses, a day's list is the same however many days are asked for. So the rules on needless visits also hold when the next visit is after the plan's last day.
- Planning never crashes, once it has the buses and the calendar.

**Jobs that take several days**
- Each bus starts with just the job that `--started` lists for it, and those jobs are booked before all others. A bus there that isn't in the fleet or is listed twice is refused.
- Once a job has begun, its bus doesn't run, and has no due date reset, until exactly the job's hours have been worked. Its size never changes.
- A job that the plan begins ends within its `max_days`. If the plan ends first, the days after it have the hours for that. As it's booked, it takes all the free hours of its first day, and all that it can use on each later one.
- As a day is booked, no hours are left free if a due or overdue bus could begin a spread job with them. It can't if the morning can't spare it, if it's in time and the job would run into its charter, or if one of the day's visits might turn out to be needless. This leaves out a day on which the plan foresees losing a charter.

**Charters**
- On the plan's days, each bus has just the charters that `--charters` lists for it. A bus there that isn't in the fleet is refused.
- A listed bus goes out on its date, unless it's overdue, it's on a job that began when it was overdue, or it's still on its job from `--started`. That doesn't prove that a charter is kept, since the plan itself may leave the bus overdue.

**The printed lists**
- A day's list has one row for each bus that's off the road, with its name and its inspection or PARK.
- Each day on which a bus is parked falls in a row of the buses to park, and no row covers any other day.
- The buses named as on charter are just those that have a charter that day and are in service, once each and in the fleet's order. That day's rows of charters to cover are just the others that have one, so each charter is in one place and never both.
- The odometers to read have one row for each bus whose readings are all old, with its name and the date of its latest, and no other rows.

### What the proofs assume
- They start from the files once those have been parsed, and end at the rows of the printed lists.
- They're about projected miles, so they can't speak for a bus that runs faster than its pace.
- They rely on Python's month steps and weekdays. Nothing is proved of that code, so each of its answers is compared with Stet's own calendar as the program runs, and the program stops if they differ.
- Most of them assume that some unproved code in Stet's libraries works as its authors say. `stet prove` reports this, but doesn't name the code.
- They trust Stet's compiler, prover and runtime, and some assume that memory and time don't run out.

## What's only tested
- **Reading the input is only tested.** That covers the options, the files, telling which names look the same, and that valid input gets a plan unless it needs dates after the year 9999.
- **So is turning the rows into text.** That covers the order of the sections and when one is left out, the summary, the days' headings, each job's hours, timing and reason, and the table of due dates. It's also only tested that an old reading changes nothing else in the plan.
- **All pulling of work to an earlier day is only tested.** The proofs would allow a plan that never did it, and parked each bus that falls due on a closed day. In small fleets with one job each over ten days, the tests find no bus going overdue after a day that had room for it. In a busy garage that still happens now and then.
- **The choice of days and turns is only tested.** That covers which bus goes first, that jobs from `--started` go in the file's order, which day a fold gets, when a fold is spread, which day a spread job begins, and which other jobs get hours on that day. A lone bus's day is compared with a plain model's.
- **It's only tested that a bus is inspected in time for its charter.** With one promised bus, one-day jobs of one size and buses to spare, the tests find that it is whenever an earlier day has the hours. In small fleets with buses to spare, they find that other buses never cost the soonest charter its bus, and that two buses both go out if their spread jobs fit one after the other. They also cover which charter wins, when a spread job is held back, and that an overdue bus's job isn't lengthened into its charter.
- **Two judgments that the proofs rely on are only tested:** whether a morning can spare a due bus for a spread job, and which visits might turn out to be needless. So it's only tested that a spread job's first day still shows no free hours once needless visits are dropped.

The scripts in test/ also run the built program, and check what it prints against a separate model in Python. They cover 300 random garages, with uneven records, crowded pits, spread jobs and charters, and long plans for up to 2,000 buses. One of them runs this page's examples.

## For programmers
To check a change, run `stet prove --thorough` and then `stet test --thorough --scripts`. The modules in src/ are easiest to read in this order:

| Modules | What they do |
|-|-|
| main, schedule, report | They read the files, make the plan and print it. |
| garage, levels, almanac, records, started, charters, fleet | They parse the input, and project each bus's due dates. |
| planner, first_pass, second_pass, overnight, rules | They book the days in turn, and then drop the needless visits. rules has what's claimed of the result. |
| upcoming, slots, drafting, policy | They draft the coming jobs onto the days ahead, and choose what to ask for today. |
| board, booking, spread | They grant those requests, as far as the rules allow. |
| keeping, promises, outlook | They get promised buses inspected in time. Start with keeping. |

The tests of whole plans are in src/plans/, with a file for each subject.
