# Notes

## Open questions
None.

## Rules that must always hold
1. No bus is planned for service past a projected limit, by months or by miles.
2. A larger inspection resets every smaller one that it includes, and never the reverse.
3. Booked hours never exceed the day's pit hours.
4. A bus that could run is never sent to the pit if that leaves the morning short.
5. A bus is parked only when it's past a limit, and every parked bus is on the printed list.
6. No bus is booked for a needless visit. That's one whose inspection is included in the bus's next visit, where that falls on or before the bus's earliest due date as it stood before the first. It counts even if the next visit is after the plan's last day, or is of the same size.
7. A day's list is the same however many days are asked for.
8. No bus is planned at less than its one-week average, its four-week average or the minimum, or at more than the greatest of them.
9. A bus is under ODOMETERS TO READ just when its latest reading is old, and being there changes nothing else in the plan. A reading is old if it's dated more than 31 days before the plan's first day.

## Other rules
- A bus in the pit misses that day's service. A garage that inspects between the peaks or at night should lower `buses_needed`.
- When no bus is spare, the morning wins over an inspection that's coming due. The bus runs to its limit, and is then parked until the pit has room.
- An inspection is never spread over several days. One that's longer than every day's pit hours is never booked, and its bus stays parked.
- A larger inspection may take fewer hours than a smaller one, since some garages send most of it out.
- A bus with no large inspection on record is parked until it has had one. For a new bus, record its delivery as a large inspection.
- Miles are spread evenly over calendar days, and not just service days. A bus that rests at weekends can be a day or two's miles ahead of its projection by Friday, so leave that much margin in the intervals.
- The fleet is every bus in the odometer file. A bus that's only in the history is refused, so remove a retired bus from both files.
- Two spellings of a bus's name that look the same, as with a no-break space, are refused. Names that differ in case or in leading zeros are different buses.
- Records are refused if an odometer goes backward, if a reading is dated after the plan's first day, or if an inspection is dated on or after it.
- A bus may run on its due date. A month step that lands past the end of a month is due on that month's last day.
- A history row counts as a reading, and of two readings on one date the higher is the later.
- A reading counts as taken before that day's service, and the bus is assumed to keep its pace on every calendar day after it, even when it's parked or in the pit.
- A bus whose pace would use up a mileage interval in less than a day is refused, as a mistyped reading.
- No job is folded in from beyond `fold_days`, even to save its bus from parking.
- A fold is dropped when no day in time has the hours for it, or when another bus needs those hours, and the larger inspection gets a visit of its own. If it's a large that's dropped, a medium that's due before it is still folded in, unless a day in sight has the hours for the large by the medium's due date. A bus that's overdue for a larger one waits for that, and gets no smaller one meanwhile.
- Work is aimed at the last day that it fits. It's pulled earlier only because later days are closed or look crowded, and not to even out the mechanics' load. The plan looks twice `pull_days` ahead for that.
- A job that was pulled forward for nothing may stay early, as when its fold is then refused or the crowd clears.
- When a crowd would leave some job with no day in time, spare hours go to any job that's within `pull_days`, without its fold if need be.
- Leaving out a needless visit changes no other booking, and parks no bus. The later visit does both jobs, even if their due dates are more than `fold_days` apart.
- The hours of a needless visit don't go to another bus. So a day can show free hours, though another bus's job was pulled earlier, lost its fold or found no room.
- A plan doesn't know what earlier plans booked. One that starts on a later day may split a visit that an earlier plan had left to do both jobs.
- Overdue buses get the pit first, the longest overdue first and then the shortest job without its fold, and a job that doesn't fit lets a shorter one past. A bus with no record counts as one day overdue.
