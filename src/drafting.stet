// Drafts the coming jobs onto the days ahead, each as late as it fits.
import ./fleet { Bus }
import ./garage { Day, Garage, Hours }
import ./levels { Level }

// The sizes that a visit could be. `needed` is the quickest that keeps the bus running, and
// `folded` also covers what falls due soon afterward. `partial` is what to settle for if that
// doesn't fit. They may be the same, and none takes fewer hours than the one before it.
pub data Sizes { needed: Level, partial: Level, folded: Level }

// A bus's next visit to the pit. `due` counts days from today, and is negative if it's past.
pub data Job { bus: Size, due: Int, sizes: Sizes }

// What's still free on a day of the draft.
pub data Room { hours: Hours, spare_buses: Int }

// What each day has left once the jobs under way are done.
fn rooms_after_under_way(buses: [Bus], ahead: [Day]) -> List<Room> {
  claim never panics
  claim result.size == ahead.size

  var rooms = ahead.map(day => Room {
    hours: day.shift.pit_hours,
    spare_buses: buses.size - day.shift.buses_needed,
  })

  for bus in fleet.queue(buses) {
    var left = buses[bus].job?.left else panic("a bus in the queue has no job")
    for edit room in rooms {
      hours = min(left, room.hours)
      room.hours -= hours
      room.spare_buses -= 1
      left -= hours
      if left == 0 { break }
    }
  }

  rooms
}

// What each day has left for the jobs that can be done in time. A bus that's overdue, or is bound
// to be, gets the first hours that fit it after its due date, and is off the road until then.
pub fn rooms_after_overdue(garage: Garage, buses: [Bus], jobs: [Job], ahead: [Day]) -> List<Room> {
  proved require every job in jobs { job.due < ahead.size }
  claim never panics
  claim result.size == ahead.size

  var rooms = rooms_after_under_way(buses, ahead)
  for done, job in jobs {
    invariant every room in rooms { room.spare_buses >= -(1 << 32) - done }

    if job.due >= 0 and latest_room(garage, rooms, job, job.sizes.needed) is not none { continue }
    hours = garage.hours_for(job.sizes.needed)
    for edit room in rooms[max(job.due + 1, 0)..] {
      room.spare_buses -= 1
      if room.hours >= hours {
        room.hours -= hours
        break
      }
    }
  }

  rooms
}

// The last day that has room for the job at this level, without making it late or too early.
fn latest_room(garage: Garage, rooms: [Room], job: Job, level: Level) -> Int? {
  proved require 0 <= job.due < rooms.size
  claim never panics

  hours = garage.hours_for(level)
  for day in reverse max(job.due - garage.pull_days, 0)..job.due + 1 {
    if rooms[day].hours >= hours and rooms[day].spare_buses > 0 { return day }
  }

  none
}

fn reserve(garage: Garage, edit rooms: [Room], job: Job, level: Level) -> Int? {
  proved require 0 <= job.due < rooms.size
  claim never panics

  day = try latest_room(garage, rooms, job, level)
  rooms[day].hours -= garage.hours_for(level)
  rooms[day].spare_buses -= 1
  day
}

// `days` has a day for each job, which is 0 if it can't wait. `crowded_until` is the last day on
// which other jobs crowded one out, or 0 if there's none after today. A draft is overfull if they
// left one with no day at all. Some bus may then run overdue, and take any later day's room.
pub data Draft { days: List<Int>, crowded_until: Int, is_overfull: Bool }

pub fn draft(garage: Garage, open_rooms: [Room], jobs: [Job]) -> Draft {
  proved require every job in jobs { job.due < open_rooms.size }
  claim never panics
  claim result.days.size == jobs.size
  claim every i, day in result.days { 0 <= day <= max(jobs[i].due, 0) }

  var rooms = copy open_rooms, days = List.filled(jobs.size, 0), crowded_until = 0
  var is_overfull = false
  for i, job in reverse jobs {
    if job.due < 0 { break }
    var found: Int? = none, missed: Level? = none
    for level in [job.sizes.folded, job.sizes.partial, job.sizes.needed] {
      found = reserve(garage, edit rooms, job, level)
      if found is not none { break }
      missed = level
    }

    if found is some(day) { days[i] = day }

    // It's only crowded out if it would have fitted without the others.
    if missed is some(level) and latest_room(garage, open_rooms, job, level) is some(day) {
      crowded_until = max(crowded_until, day)
      if found is none { is_overfull = true }
    }
  }

  Draft { days, crowded_until, is_overfull }
}
