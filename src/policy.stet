// Chooses which inspections to ask for on a day. The board has the last word on each.
//
// Work done early wastes some of an interval, so each morning the coming jobs are drafted as late
// as they fit, and only those that can't wait are asked for.
import time { DayNumber }
import ./drafting { Draft }
import ./fleet { Bus }
import ./garage { Day, Garage, Hours }
import ./levels { Level }
import ./outlook
import ./promises { Promise }
import ./slots { Slot }
import ./spread
import ./upcoming { Job }

// `bus` is a position in the fleet.
pub data Request { bus: Size, level: Level }

// A job to begin today with the hours that the other `urgent` requests leave. From its bus's turn
// among them on, they have to leave it `least_hours`.
pub data Spread { bus: Size, level: Level, least_hours: Hours, urgent: List<Request> }

// `whole` is what to ask for if no job is spread, in the order in which it should get the pit.
pub data Requests { whole: List<Request>, spread: Spread? }

// How a spread job may begin: `shared` with all the jobs that can't wait, `apart` from all but
// those for charters, or not at all if it's `held` back.
pub type Spreading = shared | apart | held

// Whether it's no more than `pull_days` before the bus is due, and the inspection covers what the
// bus needs then, and is itself due within `fold_days` of that.
pub spec fn is_timely(garage: Garage, bus: Bus, today: DayNumber, level: Level) -> Bool {
  bus.due() <= today + garage.pull_days
    and level.includes(upcoming.needed_level(bus, today))
    and bus.limits.at(level).last_day <= max(bus.due(), today) + garage.fold_days
}

pub spec fn is_allowed(
  garage: Garage,
  buses: [Bus],
  today: DayNumber,
  bus: Size,
  level: Level,
) -> Bool {
  buses.get(bus) is some(found)
    and found.under_way is none
    and is_timely(garage, found, today, level)
}

// Whether the job and all that may share its first day are timely.
pub spec fn is_fair(job: Spread, garage: Garage, buses: [Bus], today: DayNumber) -> Bool {
  is_allowed(garage, buses, today, job.bus, job.level)
    and 0 < job.least_hours <= garage.hours_for(job.level)
    and every request in job.urgent { is_allowed(garage, buses, today, request.bus, request.level) }
}

// Whether this inspection falls due within `fold_days` of the bus's visit. A medium doesn't count
// if the large is due no later, or if that's in reach too and a day in time for the medium has its
// hours and no charter.
pub spec fn is_worth_folding(garage: Garage, bus: Bus, ahead: [Day], level: Level) -> Bool {
  deadline = max(bus.due(), ahead[0].number)
  medium = bus.limits.medium.last_day
  large = bus.limits.large.last_day
  large_can_follow = large <= deadline + garage.fold_days and any day in ahead {
    deadline < day.number <= medium
      and day.shift.pit_hours >= garage.inspections.large.hours
      and not bus.charters.has(day.number)
  }

  bus.limits.at(level).last_day <= deadline + garage.fold_days
    and if level is :medium { medium < large and not large_can_follow }
}

fn whole_folds(jobs: [Job]) -> List<Request> {
  jobs.map(job => Request { bus: job.bus, level: job.sizes.folded })
}

// Each bus asks for what it needs before any asks for more, so that a fold doesn't take the hours
// that another needs.
fn needs_then_folds(jobs: [Job]) -> List<Request> {
  needs = jobs.map(job => Request { bus: job.bus, level: job.sizes.needed })
  partials = jobs.map(job => Request { bus: job.bus, level: job.sizes.partial })
  needs + partials + whole_folds(jobs)
}

// Whether each bus that's due or overdue asks for what it needs.
spec fn asks_for_needs(asked: [Request], garage: Garage, buses: [Bus], today: DayNumber) -> Bool {
  every at, bus in buses {
    if bus.under_way is none and bus.due() <= today {
      any request in asked {
        request.bus == at and upcoming.is_quick(garage, bus, today, request.level)
      }
    }
  }
}

// Whether a bus that asks for anything also asks for each fold, or for a quicker one that includes
// it.
spec fn asks_for_folds(asked: [Request], garage: Garage, buses: [Bus], ahead: [Day]) -> Bool {
  ahead.size > 0 and every request in asked {
    request.bus < buses.size and every fold: Level {
      if is_worth_folding(garage, buses[request.bus], ahead, fold)
          and not request.level.includes(fold) {
        any other in asked {
          other.bus == request.bus
            and other.level.includes(fold)
            and garage.hours_for(other.level) <= garage.hours_for(fold)
        }
      }
    }
  }
}

// Whether no bus goes on to ask for less than it has asked for already.
spec fn never_shrinks(asked: [Request], garage: Garage) -> Bool {
  every j, later in asked {
    every earlier in asked[..j] {
      if earlier.bus == later.bus {
        later.level.includes(earlier.level)
          and garage.hours_for(earlier.level) <= garage.hours_for(later.level)
      }
    }
  }
}

// Whether the bus has a visit today for a charter, and the request is for no larger or no longer a
// job than that.
fn is_for_charter(garage: Garage, visits: Map<Size, Slot>, request: Request) -> Bool {
  visits.get(request.bus) is some(slot)
    and slot.first == 0
    and (slot.level.includes(request.level)
      or garage.hours_for(request.level) <= garage.hours_for(slot.level))
}

// The same requests, with those that are for charters ahead of the others.
fn charters_first(garage: Garage, visits: Map<Size, Slot>, asked: [Request]) -> List<Request> {
  claim every request in result { asked.has(request) }
  claim every request in asked { result.has(request) }
  claim if never_shrinks(asked, garage) { never_shrinks(result, garage) }

  asked.sorted_by(request => not is_for_charter(garage, visits, request))
}

// The jobs that can't wait, with those for charters first, and the ones that would otherwise add to
// a crowd. A bus that's in time waits for its charter's visit, since a smaller one today could put
// that beyond `pull_days`.
fn triage(
  garage: Garage,
  jobs: [Job],
  drafted: Draft,
  visits: Map<Size, Slot>,
) -> (List<Job>, List<Job>) {
  proved require drafted.slots.size == jobs.size
  proved require every j, later in jobs {
    every i in 0..j { jobs[i].due <= later.due and jobs[i].bus != later.bus }
  }

  claim every job in result.0 { jobs.has(job) and job.due <= garage.pull_days }
  claim every job in result.1 { jobs.has(job) and job.due <= garage.pull_days }
  claim every job in result.0 {
    every other in result.1 { job.bus != other.bus }
  }

  claim every job in jobs {
    if job.due <= 0 { result.0.has(job) }
  }

  var urgent = List<Job>(), relief = List<Job>()
  for i, job in jobs {
    invariant every each in urgent + relief { jobs[..i].has(each) and each.due <= garage.pull_days }

    if job.due > garage.pull_days { break }
    day = visits.get(job.bus)?.first else drafted.slots[i]?.first else 0
    if job.due <= 0 or day == 0 {
      urgent.push(job)
    } else if not visits.has(job.bus) and (drafted.is_overfull or day <= drafted.crowded_until) {
      relief.push(job)
    }
  }

  (urgent.sorted_by(job => not visits.has(job.bus)), relief)
}

// The job to spread from today: one that a charter needs, or else the draft's. Others may lengthen
// it up to its `max_days` or the first charter after it if its bus can't do without it, and
// otherwise not at all.
fn spread_request(
  garage: Garage,
  jobs: [Job],
  drafted: Draft,
  visits: Map<Size, Slot>,
  urgent: [Request],
  ahead: [Day],
) -> Spread? {
  proved require ahead.size > 0, drafting.is_draft_of(drafted, jobs, ahead)
  proved require every job in jobs {
    if visits.get(job.bus) is some(slot) and slot.first == 0 {
      job.sizes.has(slot.level) and slot.last < ahead.size
    }
  }

  claim if result is some(chosen) {
    chosen.urgent == urgent
      and 0 < chosen.least_hours <= garage.hours_for(chosen.level)
      and any job in jobs {
        job.bus == chosen.bus and job.sizes.has(chosen.level) and job.due <= garage.pull_days
      }
  }

  is_for_a_charter = visits.any((_, slot) => slot.is_spread_from_today())
  for i, job in jobs {
    if job.due > garage.pull_days { break }
    visit = visits.get(job.bus)
    if job.due > 0 and visit is some(own) and own.first > 0 { continue }
    slot = (if is_for_a_charter { visit } else { drafted.slots[i] }) else continue
    if not slot.is_spread_from_today() { continue }
    later = if job.due <= 0 and job.sizes.is_essential(slot.level) {
      last = slot.last + job.charters.until_next(ahead[slot.last + 1..]).size
      spread.later_days(garage, slot.level, ahead).first_items(last)
    } else {
      ahead[1..=slot.last]
    }

    least_hours = spread.least_first_hours(garage.hours_for(slot.level), later)
    return Spread { bus: job.bus, level: slot.level, least_hours, urgent }
  }

  none
}

// The requests for `ahead[0]`. The visits for the `favored` charters come first, with those for any
// that the draft would miss. What the urgent buses leave goes to jobs that would otherwise add to a
// crowd. Those only give up their folds if a bus may run overdue.
pub fn requests(
  garage: Garage,
  buses: [Bus],
  ahead: [Day],
  favored: [Promise],
  spreading: Spreading,
) -> Requests {
  require ahead.size > 0
  proved require every promise in favored { promise.bus < buses.size }
  claim every request in result.whole {
    is_allowed(garage, buses, ahead[0].number, request.bus, request.level)
  }

  claim if result.spread is some(job) { is_fair(job, garage, buses, ahead[0].number) }
  claim asks_for_needs(result.whole, garage, buses, ahead[0].number)
  claim never_shrinks(result.whole, garage)
  claim asks_for_folds(result.whole, garage, buses, ahead)

  jobs = upcoming.next_jobs(garage, buses, ahead)
  drafted = drafting.draft(garage, buses, jobs, ahead)
  at_stake = favored + drafting.at_stake(garage, drafted, buses, jobs, ahead)
  visits = outlook.of(garage, buses, ahead[0].number, ahead, at_stake).visits

  (urgent, relief) = triage(garage, jobs, drafted, visits)
  prove every job in urgent + relief {
    upcoming.is_job(job, garage, buses, ahead) and job.due <= garage.pull_days
  }

  first = needs_then_folds(urgent)
  whole = first + if drafted.is_overfull { needs_then_folds(relief) } else { whole_folds(relief) }
  prove every request in whole {
    is_allowed(garage, buses, ahead[0].number, request.bus, request.level)
  }

  prove never_shrinks(whole, garage)
  prove asks_for_needs(whole, garage, buses, ahead[0].number)
  prove asks_for_folds(whole, garage, buses, ahead)

  sharing = charters_first(garage, visits, first)
    .filter(request => spreading is :shared or is_for_charter(garage, visits, request))
  Requests {
    spread: spread_request(garage, jobs, drafted, visits, sharing, ahead),
    whole: charters_first(garage, visits, whole),
  }
}
