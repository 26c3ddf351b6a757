# Reviews

## 2027-01-07, after `--charters` (2c00e58)
Tried: about 35 odd files of charters (byte order marks, line ends, extra columns, stray quotes, no header, cut short, look-alike names, impossible dates), a pipe and a full disk. About 70,000 small random garages, compared with the same plan without its charters, with the promised bus alone, or for a lone bus with an exhaustive search. Large plans, up to 20,000 buses, ten years or 500,000 charters, none of which took 3 s. Reading the files went well, and a lone bus never missed a charter that it could have kept.

### Bugs
In all three, a promised bus is parked on its charter's date because it waited for a bus that has no charter. The ticket says that a listed bus goes out. NOTES.md says that one "that would be overdue for a charter if it waited its turn goes ahead of the others, even ones that are overdue or due today", and README.md says so too. Each time, it had the hours, the mornings could spare it, and the charter was in sight. They're rare: of 4,000 crowded garages of seven buses with one promised, the other buses cost it a charter in 1 with one-day jobs. With a spread large, it was 82 of 4,000.

Each is run with `garage.json history.csv odometer.csv --start 2027-03-01 --charters charters.csv`. That's a Monday. odometer.csv has the row `N,2027-03-01,0` for each bus N. Apart from the changes named, garage.json is:

    {"inspections": {"small": {"months": 2, "miles": 6000, "hours": 2},
                     "medium": {"months": 6, "miles": 18000, "hours": 4},
                     "large": {"months": 12, "miles": 36000, "hours": 8}},
     "week": {"mon": {"pit_hours": 8, "buses_needed": 0}, "tue": {"pit_hours": 8, "buses_needed": 0},
              "wed": {"pit_hours": 8, "buses_needed": 0}, "thu": {"pit_hours": 8, "buses_needed": 0},
              "fri": {"pit_hours": 8, "buses_needed": 0}, "sat": {"pit_hours": 0, "buses_needed": 0},
              "sun": {"pit_hours": 0, "buses_needed": 0}},
     "min_daily_miles": 10}

**1. A promised bus gets only its small, and is parked for its large on the charter's date.** Tuesday has 6 pit hours. The charter is `1,2027-03-03`, and the history is:

    1,2026-03-02,large,0
    1,2027-01-01,medium,0
    2,2026-12-28,large,0

So bus 1 has its small due on Monday and its large on Tuesday, and bus 2 is overdue for a small.
- Right: bus 1 has its large on Monday, bus 2 its small on Tuesday, and Wednesday ends `on charter: 1`. The program does just that if bus 1's large is due a day sooner (`1,2026-03-01,large,0`).
- Seen: both have a small on Monday. On Wednesday bus 1 is `PARK  OVERDUE  large due 2027-03-02`. NOTES.md lets a fold be dropped for another bus's hours, but here that costs the charter, to save bus 2 one day.

**2. A third bus's small job costs an overdue bus its charter.** The large has `"hours": 16, "max_days": 3`. The charter is `1,2027-03-05`, and the history is:

    1,2026-02-28,large,0
    2,2026-02-26,large,0
    3,2027-01-02,large,0

So buses 1 and 2 are overdue for a large, and bus 3 has a small due on Tuesday.
- Right: bus 1 goes first, is done by Wednesday, and goes out on Friday. Without bus 3, the program keeps the charter.
- Seen: bus 2 begins on Monday beside bus 3's small, and ends on Wednesday. Bus 1 is parked all week, Friday included, and begins on 2027-03-08. The pit has 14 hours unused on Wednesday and Thursday.

**3. A bus that can't begin today loses its charter to a spread job that can.** The large has `"hours": 24, "max_days": 3`. The charters are `1,2027-03-02` and `1,2027-03-08`, and the history is:

    1,2026-03-07,large,0
    1,2027-02-20,medium,0
    2,2026-03-01,large,0
    2,2027-02-20,medium,0

So bus 1's large is due on Sunday, and bus 2's on the first Monday.
- Right: bus 1 has the pit from Wednesday to Friday and keeps both charters, and bus 2 waits. The program does make bus 2 wait if only 2027-03-08 is listed.
- Seen: bus 2 has the pit from Monday to Wednesday, and it's empty on Thursday and Friday. On 2027-03-08 bus 1 is `PARK  OVERDUE  large due 2027-03-07`.

### For the owner to decide
1. **Should a missed charter be announced?** (NOTES.md, question 1.) In each case above, the word "charter" is printed nowhere for the missed date, the summary says `0 short mornings`, and the exit code is 0. You'd have to check the PARK rows against the file to learn that a wedding has no bus.
2. **Should a regular charter be able to park its bus for months?** (Question 2, but it's worse than that says.) A bus that's in date, and is listed for every weekday up to 2027-04-29, has a 2-hour small due on 2027-03-10. It's parked from 03-11 to 04-30 beside an empty pit, and misses 36 charters. One that's listed every Wednesday for 26 weeks, with a 40-hour large (`max_days` 7), is parked from 03-12 to 08-26 and misses 24. Giving up one date would have saved the rest, both times.
3. **Should `--charters` be allowed twice?** With `--charters schools.csv --charters weddings.csv`, only the last file counts, and nothing says so. The buses in the first can then be booked into the pit on their dates.

## 2027-01-07, a second look at the same code (6904c14)
Tried what the first review didn't report on: several promised buses, mornings with just one bus to spare, what a charter does to other buses, and `--started` beside `--charters`. That was about 50,000 small random garages, compared with an exhaustive search or with the same plan without charters. The first review's bugs haven't been fixed yet, and aren't repeated here.

These showed nothing wrong:
- 900 garages planned afresh each day for 18 days, with the history and `--started` kept up as README.md says. Every day had the first plan's jobs.
- 2,500 plans without charters, against a build from before there were any. All printed the same.
- About 40 odd garage files, started files, histories and options: repeated keys, columns and rows, huge numbers, swapped files and links.
- Up to 10,000 buses with 5,000 started jobs and 200,000 charters, and a `max_days` of 31 with a `pull_days` of up to 365. None took 5 s.

### Bugs
The command, odometer.csv and garage.json are as in the first review, apart from the changes named. Each exits with 0, and none says that a charter was missed. In crowded garages of two to four buses, where some plan keeps every charter, the program loses one in 93 of 8,299 with one-day jobs, and in 99 of 7,940 with a spread large. Those counts may include the first review's bugs.

**4. With spread jobs, the later of two charters wins, and listing a bus can be what parks it.** The large has `"hours": 24, "max_days": 5`. The charters are `1,2027-03-09` and `2,2027-03-10`, and the history is:

    1,2026-03-07,large,0
    1,2027-02-20,medium,0
    2,2026-03-09,large,0
    2,2027-02-20,medium,0

So bus 1 has both the sooner due date and the sooner charter.
- Right: both go out. Bus 1 has the pit from 03-02 to 03-04, and bus 2 from 03-05 to 03-09. If only one could go, NOTES.md says that "the sooner charter wins".
- Seen: bus 2 has the pit from 03-02 to 03-04, and it's then empty until 03-10. Bus 1 is parked on 03-08 and 03-09. Without `--charters`, bus 1 is in service on 03-09.

Overdue buses show it too. Give the large `"hours": 16, "max_days": 2`, with the history `1,2026-02-27,large,0` and `2,2026-02-28,large,0`, and the charters `1,2027-03-04` and `2,2027-03-03`. Only one can be kept, and it should be bus 2's. Bus 1 goes first, and bus 2 is parked on 03-03.

**5. With one bus to spare, a promised bus that's in date loses its charter to buses that have none.** It needs only two-hour jobs and one charter. Monday to Friday have `"buses_needed": 2`. The charter is `1,2027-03-03`, and the history is:

    1,2027-01-02,large,0
    2,2027-01-01,large,0
    3,2027-01-01,large,0

So bus 1 has a small due on Tuesday, and the other two on Monday.
- Right: bus 1 has its small on Monday, which can spare it, and Wednesday ends `on charter: 1`. NOTES.md puts it ahead of the others, "even ones that are overdue or due today". That does leave Tuesday short by 1, since the other two are then overdue.
- Seen: bus 2 goes in on Monday and bus 3 on Tuesday. On Wednesday bus 1 is `PARK  OVERDUE  small due 2027-03-02`.

**6. One bus's charter parks another beside an empty pit, and adds a short morning.** The large has `"hours": 24, "max_days": 5`, and Monday to Friday have `"buses_needed": 2`. The charter is `1,2027-03-07`, a Sunday, and the history is:

    1,2026-03-07,large,0
    1,2027-02-20,medium,0
    2,2026-03-06,large,0
    2,2027-02-20,medium,0
    3,2026-03-02,large,0
    3,2027-02-20,medium,0

- Right: the same jobs as without `--charters`, since that plan already has bus 1 in service on the Sunday. Bus 2 begins on Friday 03-05, in time, and there are 2 short mornings. The ticket closes the pit "for that bus alone", and NOTES.md says that a job "still begins in time where the only short mornings are after its due date".
- Seen: Friday has `pit 0 of 8 h, 3 ready for 2 needed`. Bus 2 is parked on Sunday and begins overdue on Monday, bus 1 is parked a day longer, and there are 3 short mornings. Nothing is gained by it.

### For the owner to decide
4. **Should a spread job begin sooner to leave the next one a day in time?** README.md says that the best day is only an aim, and that a cleverer plan might park fewer buses "in a busy garage". It happens with two buses and no charters. Give the large `"hours": 24, "max_days": 5`, and take bug 4's history with the larges on 2026-03-03 and 2026-03-04. The pit is empty on Monday and Tuesday, bus 1 begins on Wednesday, and bus 2 is parked from Friday to Sunday. Had bus 1 begun on Monday, neither would be late. Of 4,864 garages of two or three buses that could all be done in time, 70 had one overdue.
5. **Should a charter change the order of started jobs?** They go in the file's order, as NOTES.md says. With `1,large,10` and then `2,small,1` in that file, and the charter `2,2027-03-02`, bus 2's last hour waits for Tuesday and it misses its charter, unannounced. Swapping the rows keeps the charter, and bus 1 still ends on Tuesday.
