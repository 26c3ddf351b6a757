# Notes

## Open questions
None.

## Rules that must always hold
1. No bus is planned for service past a projected limit, by months or by miles.
2. A larger inspection resets every smaller one that it includes, and never the reverse.
3. Booked hours never exceed the day's pit hours.
4. A bus that could run is never sent to the pit if that leaves a morning short, on any day of its job on which it's still within its limits. A job from `--started` goes on whatever the morning needs.
5. A bus is parked only when it's past a limit and has no job under way, and every parked bus is on the printed list.
6. No bus is booked for a needless visit. That's one whose inspection is included in the bus's next visit, where that begins on or before the bus's earliest due date as it stood before the first. It counts even if the next visit is after the plan's last day, or is of the same size. A job from `--started` is never dropped.
7. A day's list is the same however many days are asked for.
8. A bus's pace is the greatest of its one-week average, its four-week average and the minimum.
9. A bus is under ODOMETERS TO READ just when its latest reading is dated more than 31 days before the plan's first day, and being there changes nothing else in the plan.
10. Once a job has begun, its bus doesn't run, and has no due date reset, until exactly the job's hours have been worked. Its size never changes.
11. A job that the plan begins ends within its `max_days`, even if that's after the plan's last day.
12. A listed bus goes out on its date, unless rule 1 or 10 forbids it. The plan never begins a job that falls on that date, even a closed one, unless the bus is already overdue on the job's first day.
13. Each charter on the plan's days is either in its day's heading or under CHARTERS TO COVER, and never both.

## Other rules
These add to SPEC.md and README.md.

### Input
- The fleet is every bus in the odometer file. A bus that's only in the history is refused, so remove a retired bus from both files. One that's only among the charters is refused even if its dates are past.
- Two spellings of a bus's name that look the same, as with a no-break space, are refused. Names that differ in case or in leading zeros are different buses.
- Records are refused if an odometer goes backward, if a reading is dated after the plan's first day, or if an inspection is dated on or after it.
- A bus whose pace would use up a mileage interval in less than a day is refused, as a mistyped reading.
- A blank file of started jobs or of charters counts as one with no rows.
- A larger inspection may take fewer hours than a smaller one, since some garages send most of it out.

### Due dates
- A bus may run on its due date. A month step that lands past the end of a month is due on that month's last day.
- A history row counts as a reading, and of two readings on one date the higher is the later.
- A reading counts as taken before that day's service, and the bus is assumed to keep its pace on every calendar day after it, even when it's parked or in the pit. So a bus that rests at weekends can be a day or two's miles ahead of its projection by Friday. Leave that much margin in the intervals.
- A bus with no large inspection on record counts as one day overdue, and is parked until it has had one. For a new bus, record its delivery as a large inspection.

### Days and turns
- Work is aimed at the last day that it fits. It's pulled earlier only because later days are closed or look crowded, and not to even out the mechanics' load. The plan looks twice `pull_days` ahead for that, and further by the days that a spread job may run on. A job that was pulled for nothing may stay early, as when its fold is then refused or the crowd clears.
- When a crowd would leave some job with no day in time, spare hours go to any job that's within `pull_days` and fits them whole, without its fold if need be.
- When no bus is spare, the morning wins over an inspection that's coming due. The bus runs to its limit, and is then parked until the pit has room.
- After the jobs under way, overdue buses get the pit first, the longest overdue first and then the shortest job without its fold, and a job that doesn't fit lets a shorter one past. In its turn, each begins on the first day that it can. One that's overdue for a larger inspection waits for that, and gets no smaller one meanwhile.
- An inspection that can't be finished within its `max_days` from any day is never booked, and its bus stays parked.

### Folds
- A fold is preferred to two visits, even if it has to be spread. It's dropped, and the larger inspection gets a visit of its own, when:
  - no day in time has the hours for it, or another bus needs those hours
  - it would run into a charter that its bus could have kept
  - it's spread and would cost a short morning, and its bus is in time. A bus that needs it for a charter keeps it if that morning is after its due date.
- If it's a large that's dropped, a medium that's due before it is still folded in, unless a day in sight, with no charter for the bus, has the hours for the whole large by the medium's due date.

### Spread jobs
- A spread job takes all the hours that the other jobs leave on its first day, and there must be some, so at most one begins on a day. `pull_days`, folds and needless visits go by that day.
- It's aimed at a first day in time for which every morning of the job can spare the bus: the one with the fewest days off the road, and then the latest. Other jobs are pulled ahead of the days that it will fill. It may still be moved off that day, if that keeps another job in time or keeps it shorter. One that's due today doesn't give way to one that's due later.
- If there's no such first day, a job that the bus needs still begins in time where the only short mornings are after its due date, since it would be parked on those anyway. README.md's limits have the one exception.
- Jobs that can't wait share the first day of an overdue bus's spread job, even if they're behind it in turn, so long as it still ends within `max_days` and before any charter that its bus could have kept.

### Needless visits
- Leaving one out changes no other booking, and parks no bus. The later visit does both jobs, even if their due dates are more than `fold_days` apart. The freed hours don't go to another bus, so a day can show free hours, though another bus's job was pulled earlier, lost its fold or found no room. A plan that starts on a later day may split the visit again.
- A visit that might turn out to be needless never shares a spread job's first day, since leaving it out would free hours that the job should have taken. That's an early visit that leaves its bus due again within `pull_days` of its present due date, when the pit will have hours again by that date, on a day with no charter for it. The visit waits. If it's itself the end of a spread job, the new one waits.

### Charters
These come before the rules above on days, turns and folds. They go by what the plan foresees.
- A bus that would miss a charter if it waited its turn goes ahead of the others, even ones that are overdue or due today. It still needs the hours, and a morning that can spare it. A charter that can no longer be kept gives its bus no priority.
- A day's list is also changed if it would lose a charter that another list would keep. Of two such lists, the plan takes the one that keeps more charters on the first date on which they differ, even if that loses more later. That may pull a job earlier, or leave other buses parked and a later morning short.
- On one date, a charter that needs a fold counts before the others. So that fold only gives way to a sooner charter, or to another such fold for the same date.
- A spread job doesn't take the days that another bus needs for a charter, unless its own bus needs them for one that's no later. It begins without sharing its first day if that's enough, and otherwise waits, even if its bus is overdue and the pit stands empty.
