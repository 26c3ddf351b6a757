// The jobs that are coming due, and the sizes that each could be.
import time { DayNumber }
import ./charters { Charters }
import ./fleet { Bus }
import ./garage { Day, Garage }
import ./levels { Level }

// The sizes that a visit could be. `needed` is the quickest that keeps the bus running, and
// `folded` also covers what falls due soon afterward. `partial` is what to settle for if that
// doesn't fit. They may be the same, and none takes fewer hours than the one before it.
// `smallest` has no fold at all. It's worth trying last, since it may be allowed more days.
pub data Sizes { smallest: Level, needed: Level, partial: Level, folded: Level }

pub spec fn Sizes.has(self, level: Level) -> Bool {
  level == @smallest or level == @needed or level == @partial or level == @folded
}

// Whether the bus can't keep running with any less than this.
pub fn Sizes.is_essential(self, level: Level) -> Bool { level == @needed or level == @smallest }

// The smallest size that a job has missed, if it only got this one.
pub fn Sizes.next_above(self, got: Level?) -> Level? {
  level = got else return @needed
  if level == @folded { none } else if level == @partial { @folded } else { @partial }
}

// A bus's next visit to the pit, which hasn't begun. `bus` is a position in the fleet. `due` counts
// days from today, and is negative if it's past.
pub data Job { bus: Size, due: Int, sizes: Sizes, charters: Charters }

// How many days after today the draft takes jobs from. A job that's pulled to today frees a day up
// to `pull_days` ahead, and a job that's due `pull_days` after that can use it.
// If that one is spread, the jobs that are due on its later days matter too.
fn horizon(garage: Garage) -> Int { 2 * Int(garage.pull_days) + garage.most_extra_days() }

// How many days after today the draft can book, since its last jobs may be spread as well.
pub fn lookahead(garage: Garage) -> Int { horizon(garage) + garage.most_extra_days() }

// What a bus's next visit has to cover: all that's due when it would otherwise be parked.
pub spec fn needed_level(bus: Bus, today: DayNumber) -> Level {
  bus.level_due_by(max(bus.due(), today))
}

pub fn need_of(bus: Bus, today: DayNumber) -> Level {
  claim result == needed_level(bus, today)

  bus.level_due_by(max(bus.due(), today))
}

// Whether this inspection takes no longer than the one that the bus needs.
pub spec fn is_quick(garage: Garage, bus: Bus, today: DayNumber, level: Level) -> Bool {
  garage.hours_for(level) <= garage.hours_for(needed_level(bus, today))
}

// A larger inspection may take fewer hours. Asking for the smaller one first would then hold hours
// that another bus is refused, and give them back too late.
fn quicker(garage: Garage, smaller: Level, larger: Level) -> Level {
  if garage.hours_for(larger) < garage.hours_for(smaller) { larger } else { smaller }
}

// Whether the bus has a medium due after `deadline` that its large can't be counted on to do in
// time.
fn medium_comes_first(
  garage: Garage,
  bus: Bus,
  deadline: Int,
  fleet_size: Size,
  ahead: [Day],
) -> Bool {
  last = bus.limits.medium.last_day
  first = max(deadline + 1, last - garage.pull_days)
  last < bus.limits.large.last_day
    and not ahead.any(
      day => first <= day.number <= last
        and day.shift.pit_hours >= garage.hours_for(:large)
        and day.shift.buses_needed < fleet_size
        and not bus.charters.has(day.number)
    )
}

pub fn sizes_for(garage: Garage, bus: Bus, fleet_size: Size, ahead: [Day]) -> Sizes {
  require ahead.size > 0

  deadline = max(bus.due(), ahead[0].number)
  needed = need_of(bus, ahead[0].number)
  folded = bus.level_due_by(deadline + garage.fold_days)
  has_step = needed is :small
    and folded is :large
    and medium_comes_first(garage, bus, deadline, fleet_size, ahead)
  partial = quicker(garage, if has_step { :medium } else { needed }, folded)
  Sizes { smallest: needed, needed: quicker(garage, needed, partial), partial, folded }
}

pub spec fn is_job(job: Job, garage: Garage, buses: [Bus], ahead: [Day]) -> Bool {
  ahead.size > 0
    and buses.get(job.bus) is some(bus)
    and bus.under_way is none
    and job.due == bus.due() - ahead[0].number
    and job.sizes == sizes_for(garage, bus, buses.size, ahead)
}

// The jobs that are due by the horizon: the earliest first, and then the shortest. Folds only break
// ties, since they grow while a bus waits, and the draft counts on this order. A bus has none until
// any that's under way is done.
pub fn next_jobs(garage: Garage, buses: [Bus], ahead: [Day]) -> List<Job> {
  require ahead.size > 0
  claim every job in result { is_job(job, garage, buses, ahead) and job.due < ahead.size }

  claim every at, bus in buses {
    if bus.under_way is none
        and bus.due() - ahead[0].number <= min(horizon(garage), ahead.size - 1) {
      any job in result { job.bus == at }
    }
  }

  claim every j, later in result {
    every i in 0..j { result[i].due <= later.due and result[i].bus != later.bus }
  }

  today = ahead[0].number
  last = min(horizon(garage), ahead.size - 1)
  var jobs = List<Job>()
  for at, bus in buses {
    invariant every j, later in jobs {
      later.bus < at and every i in 0..j { jobs[i].bus < later.bus }
    }

    due = bus.due() - today
    if due > last or bus.under_way is not none { continue }
    sizes = sizes_for(garage, bus, buses.size, ahead)
    jobs.push(Job { bus: at, due, sizes, charters: bus.charters })
  }

  jobs.sort_by(
    job => (job.due, garage.hours_for(job.sizes.needed), garage.hours_for(job.sizes.folded))
  )
  jobs
}
