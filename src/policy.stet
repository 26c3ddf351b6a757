// Chooses which inspections to ask for on a day. The board has the last word on each.
//
// Work done early wastes some of an interval, so each morning the coming jobs are drafted as late
// as they fit, and only those that can't wait are asked for.
import time { DayNumber }
import ./fleet { Bus }
import ./garage { Day, Garage, Hours }
import ./levels { Level }

// `bus` is a position in the fleet.
pub data Request { bus: Size, level: Level }

// A bus's next visit to the pit. `needed` is the quickest that keeps it running, and `folded` also
// covers what falls due soon afterward. `due` counts days from today, and is negative if it's past.
data Job { bus: Size, due: Int, needed: Level, folded: Level }

// What's still free on a day of the draft.
data Room { hours: Hours, spare_buses: Int }

// How many days after today the draft has to cover. A job that's pulled to today frees a day up to
// `pull_days` ahead, and a job that's due `pull_days` after that can use it.
pub fn lookahead(garage: Garage) -> Int { 2 * Int(garage.pull_days) }

// What a bus's next visit has to cover: all that's due when it would otherwise be parked.
pub spec fn needed_level(bus: Bus, today: DayNumber) -> Level {
  bus.level_due_by(max(bus.due(), today))
}

spec fn folded_level(garage: Garage, bus: Bus, today: DayNumber) -> Level {
  bus.level_due_by(max(bus.due(), today) + garage.fold_days)
}

// Whether this inspection takes no longer than the one that the bus needs.
pub spec fn is_quick(garage: Garage, bus: Bus, today: DayNumber, level: Level) -> Bool {
  garage.hours_for(level) <= garage.hours_for(needed_level(bus, today))
}

spec fn is_job(job: Job, garage: Garage, buses: [Bus], today: DayNumber) -> Bool {
  buses.get(job.bus) is some(bus)
    and job.due == bus.due() - today
    and job.needed == quicker(garage, needed_level(bus, today), job.folded)
    and job.folded == folded_level(garage, bus, today)
}

// A larger inspection may take fewer hours. Asking for the smaller one first would then hold hours
// that another bus is refused, and give them back too late.
fn quicker(garage: Garage, smaller: Level, larger: Level) -> Level {
  if garage.hours_for(larger) < garage.hours_for(smaller) { larger } else { smaller }
}

// The jobs that are due by the last of the days ahead: the earliest first, and then the shortest.
fn next_jobs(garage: Garage, buses: [Bus], ahead: [Day]) -> List<Job> {
  require ahead.size > 0
  claim every job in result {
    is_job(job, garage, buses, ahead[0].number) and job.due < ahead.size
  }

  claim every at, bus in buses {
    if bus.due() - ahead[0].number < ahead.size {
      any job in result { job.bus == at }
    }
  }

  claim every j, later in result {
    every i in 0..j { result[i].due <= later.due }
  }

  today = ahead[0].number
  var jobs = List<Job>()
  for at, bus in buses {
    due = bus.due() - today
    if due >= ahead.size { continue }
    deadline = max(bus.due(), today)
    folded = bus.level_due_by(deadline + garage.fold_days)
    needed = quicker(garage, bus.level_due_by(deadline), folded)
    jobs.push(Job { bus: at, due, needed, folded })
  }

  jobs.sort_by(job => (job.due, garage.hours_for(job.folded)))
  jobs
}

// What each day has left for the jobs that can be done in time. A bus that's overdue, or is bound
// to be, gets the first hours that fit it after its due date, and is off the road until then.
fn rooms_after_overdue(garage: Garage, fleet_size: Size, jobs: [Job], ahead: [Day]) -> List<Room> {
  proved require every job in jobs { job.due < ahead.size }
  claim never panics
  claim result.size == ahead.size

  var rooms = ahead.map(day => Room {
    hours: day.shift.pit_hours,
    spare_buses: fleet_size - day.shift.buses_needed,
  })

  for done, job in jobs {
    invariant every room in rooms { room.spare_buses >= -(1 << 32) - done }

    if job.due >= 0 and latest_room(garage, rooms, job, job.needed) is not none { continue }
    hours = garage.hours_for(job.needed)
    for edit room in rooms[max(job.due + 1, 0)..] {
      room.spare_buses -= 1
      if room.hours >= hours {
        room.hours -= hours
        break
      }
    }
  }

  rooms
}

// The last day that has room for the job at this level, without making it late or too early.
fn latest_room(garage: Garage, rooms: [Room], job: Job, level: Level) -> Int? {
  proved require 0 <= job.due < rooms.size
  claim never panics

  hours = garage.hours_for(level)
  for day in reverse max(job.due - garage.pull_days, 0)..job.due + 1 {
    if rooms[day].hours >= hours and rooms[day].spare_buses > 0 { return day }
  }

  none
}

fn reserve(garage: Garage, edit rooms: [Room], job: Job, level: Level) -> Int? {
  proved require 0 <= job.due < rooms.size
  claim never panics

  day = try latest_room(garage, rooms, job, level)
  rooms[day].hours -= garage.hours_for(level)
  rooms[day].spare_buses -= 1
  day
}

// `days` has a day for each job, which is 0 if it can't wait. `crowded_until` is the last day whose
// room a job that was crowded out may need, or 0 if there's none after today.
data Draft { days: List<Int>, crowded_until: Int }

fn draft(garage: Garage, open_rooms: [Room], jobs: [Job]) -> Draft {
  proved require every job in jobs { job.due < open_rooms.size }
  claim never panics
  claim result.days.size == jobs.size
  claim every i, day in result.days { 0 <= day <= max(jobs[i].due, 0) }

  var rooms = copy open_rooms, days = List.filled(jobs.size, 0), crowded_until = 0
  for i, job in reverse jobs {
    if job.due < 0 { break }
    if reserve(garage, edit rooms, job, job.folded) is some(day) {
      days[i] = day
      continue
    }

    // It's only crowded out if it would have fitted without the others.
    fallback = reserve(garage, edit rooms, job, job.needed)
    missed = if fallback is none { job.needed } else { job.folded }
    if latest_room(garage, open_rooms, job, missed) is some(day) {
      // With no day at all it may run overdue, and then take any later day's room.
      crowded_until = max(crowded_until, if fallback is none { rooms.size } else { day })
    }

    if fallback is some(day) { days[i] = day }
  }

  Draft { days, crowded_until }
}

// Whether it's no more than `pull_days` before the bus is due, and the inspection is what the bus
// needs then, or what folds into that.
pub spec fn is_timely(garage: Garage, bus: Bus, today: DayNumber, level: Level) -> Bool {
  bus.due() <= today + garage.pull_days
    and (level == needed_level(bus, today) or level == folded_level(garage, bus, today))
}

// The requests for `ahead[0]`, in the order in which they should get the pit. Each urgent bus
// asks for what it needs before any asks for more, so that a fold doesn't take the hours that
// another needs. What's left goes to jobs that would otherwise add to a crowd.
pub fn requests(garage: Garage, buses: [Bus], ahead: [Day]) -> List<Request> {
  require ahead.size > 0
  claim every request in result {
    buses.get(request.bus) is some(bus) and is_timely(garage, bus, ahead[0].number, request.level)
  }

  // Each bus that's due or overdue asks for what it needs, and none goes on to ask for fewer hours.
  claim every at, bus in buses {
    if bus.due() <= ahead[0].number {
      any request in result {
        request.bus == at and is_quick(garage, bus, ahead[0].number, request.level)
      }
    }
  }

  claim every j, later in result {
    every i in 0..j {
      if result[i].bus == later.bus {
        garage.hours_for(result[i].level) <= garage.hours_for(later.level)
      }
    }
  }

  jobs = next_jobs(garage, buses, ahead)
  drafted = draft(garage, rooms_after_overdue(garage, buses.size, jobs, ahead), jobs)

  var needs = List<Request>(), folds = List<Request>(), relief = List<Request>()
  for i, job in jobs {
    invariant every need in needs {
      buses.get(need.bus) is some(bus)
        and bus.due() <= ahead[0].number + garage.pull_days
        and need.level == quicker(
          garage,
          needed_level(bus, ahead[0].number),
          folded_level(garage, bus, ahead[0].number),
        )
    }

    invariant every fold in folds + relief {
      buses.get(fold.bus) is some(bus)
        and bus.due() <= ahead[0].number + garage.pull_days
        and fold.level == folded_level(garage, bus, ahead[0].number)
    }

    invariant every done in jobs[..i] {
      if done.due <= 0 {
        any need in needs { need.bus == done.bus }
      }
    }

    if job.due > garage.pull_days { break }
    if drafted.days[i] == 0 {
      needs.push(Request { bus: job.bus, level: job.needed })
      folds.push(Request { bus: job.bus, level: job.folded })
    } else if drafted.days[i] <= drafted.crowded_until {
      relief.push(Request { bus: job.bus, level: job.folded })
    }
  }

  needs + folds + relief
}
