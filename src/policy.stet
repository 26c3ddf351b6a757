// Chooses which inspections to ask for on a day. The board has the last word on each.
//
// Work done early wastes some of an interval, so each morning the coming jobs are drafted as late
// as they fit, and only those that can't wait are asked for.
import time { DayNumber }
import ./drafting { Draft }
import ./fleet { Bus }
import ./garage { Day, Garage, Hours }
import ./levels { Level }
import ./slots { Slot }
import ./spread
import ./upcoming { Job }

// `bus` is a position in the fleet.
pub data Request { bus: Size, level: Level }

// A job to begin today with the hours that the other `urgent` requests leave. From its bus's turn
// among them on, they have to leave it `least_hours`.
pub data Spread { bus: Size, level: Level, least_hours: Hours, urgent: List<Request> }

// `whole` is what to ask for if no job is spread, in the order in which it should get the pit.
pub data Requests { whole: List<Request>, spread: Spread? }

// Whether it's no more than `pull_days` before the bus is due, and the inspection covers what the
// bus needs then, and is itself due within `fold_days` of that.
pub spec fn is_timely(garage: Garage, bus: Bus, today: DayNumber, level: Level) -> Bool {
  bus.due() <= today + garage.pull_days
    and level.includes(upcoming.needed_level(bus, today))
    and bus.limits.at(level).last_day <= max(bus.due(), today) + garage.fold_days
}

pub spec fn is_allowed(
  garage: Garage,
  buses: [Bus],
  today: DayNumber,
  bus: Size,
  level: Level,
) -> Bool {
  buses.get(bus) is some(found)
    and found.under_way is none
    and is_timely(garage, found, today, level)
}

// Whether the job and all that may share its first day are timely.
pub spec fn is_fair(job: Spread, garage: Garage, buses: [Bus], today: DayNumber) -> Bool {
  is_allowed(garage, buses, today, job.bus, job.level)
    and 0 < job.least_hours <= garage.hours_for(job.level)
    and every request in job.urgent { is_allowed(garage, buses, today, request.bus, request.level) }
}

// Whether this inspection falls due within `fold_days` of the bus's visit. A medium doesn't count
// if the large is due no later, or if that's in reach too and a day in time for the medium has its
// hours and no charter.
pub spec fn is_worth_folding(garage: Garage, bus: Bus, ahead: [Day], level: Level) -> Bool {
  deadline = max(bus.due(), ahead[0].number)
  medium = bus.limits.medium.last_day
  large = bus.limits.large.last_day
  large_can_follow = large <= deadline + garage.fold_days and any day in ahead {
    deadline < day.number <= medium
      and day.shift.pit_hours >= garage.inspections.large.hours
      and not bus.charters.has(day.number)
  }

  bus.limits.at(level).last_day <= deadline + garage.fold_days
    and if level is :medium { medium < large and not large_can_follow }
}

fn whole_folds(jobs: [Job]) -> List<Request> {
  jobs.map(job => Request { bus: job.bus, level: job.sizes.folded })
}

// Each bus asks for what it needs before any asks for more, so that a fold doesn't take the hours
// that another needs.
fn needs_then_folds(jobs: [Job]) -> List<Request> {
  needs = jobs.map(job => Request { bus: job.bus, level: job.sizes.needed })
  partials = jobs.map(job => Request { bus: job.bus, level: job.sizes.partial })
  needs + partials + whole_folds(jobs)
}

// Whether each bus that's due or overdue asks for what it needs.
spec fn asks_for_needs(asked: [Request], garage: Garage, buses: [Bus], today: DayNumber) -> Bool {
  every at, bus in buses {
    if bus.under_way is none and bus.due() <= today {
      any request in asked {
        request.bus == at and upcoming.is_quick(garage, bus, today, request.level)
      }
    }
  }
}

// Whether a bus that asks for anything also asks for each fold, or for a quicker one that includes
// it.
spec fn asks_for_folds(asked: [Request], garage: Garage, buses: [Bus], ahead: [Day]) -> Bool {
  ahead.size > 0 and every request in asked {
    request.bus < buses.size and every fold: Level {
      if is_worth_folding(garage, buses[request.bus], ahead, fold)
          and not request.level.includes(fold) {
        any other in asked {
          other.bus == request.bus
            and other.level.includes(fold)
            and garage.hours_for(other.level) <= garage.hours_for(fold)
        }
      }
    }
  }
}

// Whether no bus goes on to ask for less than it has asked for already.
pub spec fn never_shrinks(asked: [Request], garage: Garage) -> Bool {
  every j, later in asked {
    every earlier in asked[..j] {
      if earlier.bus == later.bus {
        later.level.includes(earlier.level)
          and garage.hours_for(earlier.level) <= garage.hours_for(later.level)
      }
    }
  }
}

// A job, and the slot that it would be spread over from today.
pub data Placed { job: Job, slot: Slot }

// What a draft means for today. The `urgent` jobs can't wait, and are in the order in which they
// should get the pit. The `relief` would otherwise add to a crowd.
pub data Agenda { urgent: List<Job>, relief: List<Job>, is_overfull: Bool, spread: Placed? }

// Whether it's its bus's next job, and it isn't too early to begin it.
pub spec fn may_begin(job: Job, garage: Garage, buses: [Bus], ahead: [Day]) -> Bool {
  upcoming.is_job(job, garage, buses, ahead) and job.due <= garage.pull_days
}

// Whether all its jobs may begin, each bus that's due or overdue is urgent, and none is on both
// lists.
pub spec fn is_agenda_for(agenda: Agenda, garage: Garage, buses: [Bus], ahead: [Day]) -> Bool {
  ahead.size > 0
    and (every job in agenda.urgent { may_begin(job, garage, buses, ahead) })
    and (every job in agenda.relief { may_begin(job, garage, buses, ahead) })
    and (every job in agenda.urgent {
      every other in agenda.relief { job.bus != other.bus }
    })
    and (every at, bus in buses {
      if bus.under_way is none and bus.due() <= ahead[0].number {
        any job in agenda.urgent { job.bus == at }
      }
    })
    and if agenda.spread is some(placed) {
      may_begin(placed.job, garage, buses, ahead)
        and placed.job.sizes.has(placed.slot.level)
        and placed.slot.last < ahead.size
    }
}

pub fn triage(garage: Garage, jobs: [Job], drafted: Draft) -> Agenda {
  proved require drafted.slots.size == jobs.size
  proved require every j, later in jobs {
    every i in 0..j { jobs[i].due <= later.due and jobs[i].bus != later.bus }
  }

  claim every job in result.urgent { jobs.has(job) and job.due <= garage.pull_days }
  claim every job in result.relief { jobs.has(job) and job.due <= garage.pull_days }
  claim every job in result.urgent {
    every other in result.relief { job.bus != other.bus }
  }

  claim every job in jobs {
    if job.due <= 0 { result.urgent.has(job) }
  }

  claim if result.spread is some(placed) {
    placed.job.due <= garage.pull_days
      and any i, job in jobs { job == placed.job and drafted.slots[i] == placed.slot }
  }

  var urgent = List<Job>(), relief = List<Job>(), placed: Placed? = none
  for i, job in jobs {
    invariant every each in urgent + relief { jobs[..i].has(each) and each.due <= garage.pull_days }

    if job.due > garage.pull_days { break }
    day = drafted.slots[i]?.first else 0
    if job.due <= 0 or day == 0 {
      urgent.push(job)
    } else if drafted.is_overfull or day <= drafted.crowded_until {
      relief.push(job)
    }

    // There's at most one, since it takes all that's left of today's hours.
    if drafted.slots[i] is some(slot) and slot.is_spread_from_today() {
      placed = Placed { job, slot }
    }
  }

  Agenda { urgent, relief, is_overfull: drafted.is_overfull, spread: placed }
}

// Others may lengthen the job up to its `max_days` or the first charter after it if its bus can't
// do without it, and otherwise not at all.
fn spread_request(garage: Garage, placed: Placed, urgent: [Request], ahead: [Day]) -> Spread {
  proved require placed.slot.last < ahead.size
  claim result.bus == placed.job.bus and result.level == placed.slot.level
  claim result.urgent == urgent and 0 < result.least_hours <= garage.hours_for(result.level)

  Placed { job, slot } = placed
  later = if job.due <= 0 and job.sizes.is_essential(slot.level) {
    last = slot.last + job.charters.until_next(ahead[slot.last + 1..]).size
    spread.later_days(garage, slot.level, ahead).first_items(last)
  } else {
    ahead[1..=slot.last]
  }

  least_hours = spread.least_first_hours(garage.hours_for(slot.level), later)
  Spread { bus: job.bus, level: slot.level, least_hours, urgent }
}

// Whether a board that's booked from these requests will keep the rules.
pub spec fn are_sound(asked: Requests, garage: Garage, buses: [Bus], ahead: [Day]) -> Bool {
  ahead.size > 0
    and (every request in asked.whole {
      is_allowed(garage, buses, ahead[0].number, request.bus, request.level)
    })
    and (if asked.spread is some(job) { is_fair(job, garage, buses, ahead[0].number) })
    and asks_for_needs(asked.whole, garage, buses, ahead[0].number)
    and never_shrinks(asked.whole, garage)
    and asks_for_folds(asked.whole, garage, buses, ahead)
}

// The requests for `ahead[0]`. What the urgent buses leave goes to the relief, which only gives up
// its folds if a bus may run overdue.
pub fn requests(garage: Garage, buses: [Bus], ahead: [Day], agenda: Agenda) -> Requests {
  proved require is_agenda_for(agenda, garage, buses, ahead)
  claim are_sound(result, garage, buses, ahead)

  first = needs_then_folds(agenda.urgent)
  relief = agenda.relief
  whole = first + if agenda.is_overfull { needs_then_folds(relief) } else { whole_folds(relief) }
  prove every request in whole {
    is_allowed(garage, buses, ahead[0].number, request.bus, request.level)
  }

  prove never_shrinks(whole, garage)
  prove asks_for_needs(whole, garage, buses, ahead[0].number)
  prove asks_for_folds(whole, garage, buses, ahead)

  placed = agenda.spread else return Requests { whole, spread: none }
  Requests { whole, spread: spread_request(garage, placed, first, ahead) }
}
