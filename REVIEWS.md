# Reviews

## 2027-01-07, after `--charters` (2c00e58)
Tried: about 35 odd files of charters (byte order marks, line ends, extra columns, stray quotes, no header, cut short, look-alike names, impossible dates), a pipe and a full disk. About 70,000 small random garages, compared with the same plan without its charters, with the promised bus alone, or for a lone bus with an exhaustive search. Large plans, up to 20,000 buses, ten years or 500,000 charters, none of which took 3 s. Reading the files went well, and a lone bus never missed a charter that it could have kept.

### Bugs
In all three, a promised bus is parked on its charter's date because it waited for a bus that has no charter. The ticket says that a listed bus goes out. NOTES.md says that one "that would be overdue for a charter if it waited its turn goes ahead of the others, even ones that are overdue or due today", and README.md says so too. Each time, it had the hours, the mornings could spare it, and the charter was in sight. They're rare: of 4,000 crowded garages of seven buses with one promised, the other buses cost it a charter in 1 with one-day jobs. With a spread large, it was 82 of 4,000.

Each is run with `garage.json history.csv odometer.csv --start 2027-03-01 --charters charters.csv`. That's a Monday. odometer.csv has the row `N,2027-03-01,0` for each bus N. Apart from the changes named, garage.json is:

    {"inspections": {"small": {"months": 2, "miles": 6000, "hours": 2},
                     "medium": {"months": 6, "miles": 18000, "hours": 4},
                     "large": {"months": 12, "miles": 36000, "hours": 8}},
     "week": {"mon": {"pit_hours": 8, "buses_needed": 0}, "tue": {"pit_hours": 8, "buses_needed": 0},
              "wed": {"pit_hours": 8, "buses_needed": 0}, "thu": {"pit_hours": 8, "buses_needed": 0},
              "fri": {"pit_hours": 8, "buses_needed": 0}, "sat": {"pit_hours": 0, "buses_needed": 0},
              "sun": {"pit_hours": 0, "buses_needed": 0}},
     "min_daily_miles": 10}

**1. A promised bus gets only its small, and is parked for its large on the charter's date.** Tuesday has 6 pit hours. The charter is `1,2027-03-03`, and the history is:

    1,2026-03-02,large,0
    1,2027-01-01,medium,0
    2,2026-12-28,large,0

So bus 1 has its small due on Monday and its large on Tuesday, and bus 2 is overdue for a small.
- Right: bus 1 has its large on Monday, bus 2 its small on Tuesday, and Wednesday ends `on charter: 1`. The program does just that if bus 1's large is due a day sooner (`1,2026-03-01,large,0`).
- Seen: both have a small on Monday. On Wednesday bus 1 is `PARK  OVERDUE  large due 2027-03-02`. NOTES.md lets a fold be dropped for another bus's hours, but here that costs the charter, to save bus 2 one day.

**2. A third bus's small job costs an overdue bus its charter.** The large has `"hours": 16, "max_days": 3`. The charter is `1,2027-03-05`, and the history is:

    1,2026-02-28,large,0
    2,2026-02-26,large,0
    3,2027-01-02,large,0

So buses 1 and 2 are overdue for a large, and bus 3 has a small due on Tuesday.
- Right: bus 1 goes first, is done by Wednesday, and goes out on Friday. Without bus 3, the program keeps the charter.
- Seen: bus 2 begins on Monday beside bus 3's small, and ends on Wednesday. Bus 1 is parked all week, Friday included, and begins on 2027-03-08. The pit has 14 hours unused on Wednesday and Thursday.

**3. A bus that can't begin today loses its charter to a spread job that can.** The large has `"hours": 24, "max_days": 3`. The charters are `1,2027-03-02` and `1,2027-03-08`, and the history is:

    1,2026-03-07,large,0
    1,2027-02-20,medium,0
    2,2026-03-01,large,0
    2,2027-02-20,medium,0

So bus 1's large is due on Sunday, and bus 2's on the first Monday.
- Right: bus 1 has the pit from Wednesday to Friday and keeps both charters, and bus 2 waits. The program does make bus 2 wait if only 2027-03-08 is listed.
- Seen: bus 2 has the pit from Monday to Wednesday, and it's empty on Thursday and Friday. On 2027-03-08 bus 1 is `PARK  OVERDUE  large due 2027-03-07`.

### For the owner to decide
1. **Should a missed charter be announced?** (NOTES.md, question 1.) In each case above, the word "charter" is printed nowhere for the missed date, the summary says `0 short mornings`, and the exit code is 0. You'd have to check the PARK rows against the file to learn that a wedding has no bus.
2. **Should a regular charter be able to park its bus for months?** (Question 2, but it's worse than that says.) A bus that's in date, and is listed for every weekday up to 2027-04-29, has a 2-hour small due on 2027-03-10. It's parked from 03-11 to 04-30 beside an empty pit, and misses 36 charters. One that's listed every Wednesday for 26 weeks, with a 40-hour large (`max_days` 7), is parked from 03-12 to 08-26 and misses 24. Giving up one date would have saved the rest, both times.
3. **Should `--charters` be allowed twice?** With `--charters schools.csv --charters weddings.csv`, only the last file counts, and nothing says so. The buses in the first can then be booked into the pit on their dates.
