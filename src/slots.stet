// The arithmetic of slots: the days and hours that a job would take, and what that leaves free.
// Days are counted from today, which is `ahead[0]`. Nothing here chooses among them.
import ./fleet { Bus }
import ./garage { Day, Garage, Hours }
import ./levels { Level }
import ./spread
import ./upcoming { Job }

// What's still free on a day.
pub data Room { hours: Hours, spare_buses: Size } where hours >= 0

pub fn Room.lose_bus(edit self) {
  if @spare_buses > 0 { @spare_buses -= 1 }
}

pub fn each_has_a_spare(rooms: [Room]) -> Bool { rooms.all(room => room.spare_buses > 0) }

// Gives a job under way all the hours that it can use. Returns its last day, or `rooms.size` if
// that's out of sight.
fn finish(edit rooms: [Room], hours_left: Hours) -> Size {
  proved require hours_left > 0
  claim never panics
  claim result <= rooms.size

  var left = hours_left
  for day, edit room in rooms {
    hours = min(left, room.hours)
    room.hours -= hours
    room.lose_bus()
    left -= hours
    if left == 0 { return day }
  }

  rooms.size
}

// The last day of a job under way, which may be out of sight. `bus` is a position in the fleet.
pub data Ending { bus: Size, level: Level, last: Size }

// What each day has left once the jobs under way are done, and when each of those ends.
pub fn after_jobs_under_way(buses: [Bus], ahead: [Day]) -> (List<Room>, List<Ending>) {
  claim never panics
  claim result.0.size == ahead.size
  claim every ending in result.1 { ending.bus < buses.size and ending.last <= ahead.size }

  var rooms = ahead.map(day => Room {
    hours: day.shift.pit_hours,
    spare_buses: max(buses.size - day.shift.buses_needed, 0),
  })

  var endings = List<Ending>()
  for bus in fleet.queue(buses) {
    job = buses[bus].under_way else panic("a bus in the queue has no job")
    endings.push(Ending { bus, level: job.level, last: finish(edit rooms, job.left) })
  }

  (rooms, endings)
}

// A job's size, its first and last days, and the hours that it takes on those. It takes every hour
// of the days between.
pub data Slot { level: Level, first: Size, last: Size, first_hours: Hours, last_hours: Hours }
  where first <= last and first_hours > 0 and last_hours > 0

pub fn Slot.is_spread(self) -> Bool { @last > @first }

pub fn Slot.is_spread_from_today(self) -> Bool { @first == 0 and @is_spread() }

// The hours that the job takes on one of its days.
fn Slot.hours_on(self, day: Size, ahead: [Day]) -> Hours {
  proved require day < ahead.size

  if day == @first { return @first_hours }
  if day == @last { @last_hours } else { ahead[day].shift.pit_hours }
}

pub fn one_day_slot(garage: Garage, level: Level, day: Size) -> Slot {
  hours = garage.hours_for(level)
  Slot { level, first: day, last: day, first_hours: hours, last_hours: hours }
}

// The days that an inspection would last, if it began with the hours that are free on `first`.
// After that it would come before every other bus. None of them may be a charter's, unless the bus
// is overdue by the first.
pub fn slot_from(
  garage: Garage,
  rooms: [Room],
  ahead: [Day],
  job: Job,
  level: Level,
  first: Size,
) -> Slot? {
  proved require first < rooms.size == ahead.size
  claim never panics
  claim if result is some(slot) {
    slot.level == level and slot.first == first and slot.last < rooms.size
  }

  is_in_time = first <= job.due
  if is_in_time and job.charters.has(ahead[first].number) { return none }
  hours = rooms[first].hours
  if hours >= garage.hours_for(level) { return one_day_slot(garage, level, first) }
  if hours == 0 { return none }

  allowed = spread.later_days(garage, level, ahead[first..])
  later = if is_in_time { job.charters.until_next(allowed) } else { allowed }
  left = garage.hours_for(level) - hours
  count = try spread.days_to_finish(left, later)
  last_hours = spread.left_after(left, later[..count - 1])
  Slot { level, first, last: first + count, first_hours: hours, last_hours }
}

// Whether the slot's days still have the hours that it would take.
pub fn is_clear(rooms: [Room], ahead: [Day], slot: Slot) -> Bool {
  proved require slot.last < rooms.size == ahead.size
  claim never panics

  for day in slot.first..=slot.last {
    if slot.hours_on(day, ahead) > rooms[day].hours { return false }
  }

  true
}

// Whether the slot's mornings can spare the bus until it's overdue.
pub fn is_spared(rooms: [Room], job: Job, slot: Slot) -> Bool {
  proved require slot.last < rooms.size

  slot.first > job.due or each_has_a_spare(rooms[slot.first..=min(slot.last, job.due)])
}

// The slot from `first` for the least that keeps the bus running, if the mornings can spare it.
pub fn essential_slot(garage: Garage, rooms: [Room], ahead: [Day], job: Job, first: Size) -> Slot? {
  proved require first < rooms.size == ahead.size
  claim never panics
  claim if result is some(slot) {
    job.sizes.has(slot.level) and slot.first == first and slot.last < rooms.size
  }

  slot = slot_from(garage, rooms, ahead, job, job.sizes.needed, first)
    else slot_from(garage, rooms, ahead, job, job.sizes.smallest, first)
    else return none
  if is_spared(rooms, job, slot) { slot } else { none }
}

// The slot from `first`, if it has all its hours and the mornings can spare the bus.
pub fn clear_slot(
  garage: Garage,
  rooms: [Room],
  ahead: [Day],
  job: Job,
  level: Level,
  first: Size,
) -> Slot? {
  proved require first < rooms.size == ahead.size
  claim never panics
  claim if result is some(slot) {
    slot.level == level and slot.first == first and slot.last < rooms.size
  }

  slot = try slot_from(garage, rooms, ahead, job, level, first)
  if is_spared(rooms, job, slot) and is_clear(rooms, ahead, slot) { slot } else { none }
}

// If the slot isn't clear, it pushes out what was there.
pub fn take_hours(edit rooms: [Room], ahead: [Day], slot: Slot) {
  proved require slot.last < rooms.size == ahead.size
  claim never panics

  for day in slot.first..=slot.last {
    rooms[day].hours -= min(slot.hours_on(day, ahead), rooms[day].hours)
  }
}

pub fn give_back_hours(edit rooms: [Room], ahead: [Day], slot: Slot) {
  proved require slot.last < rooms.size == ahead.size
  claim never panics

  for day in slot.first..=slot.last {
    taken = ahead[day].shift.pit_hours - rooms[day].hours
    rooms[day].hours += min(slot.hours_on(day, ahead), taken)
  }
}

// Keeps one more bus off the road on each of these days.
pub fn take_bus(edit rooms: [Room]) {
  claim never panics

  for edit room in rooms { room.lose_bus() }
}

pub fn reserve(edit rooms: [Room], ahead: [Day], slot: Slot) {
  proved require slot.last < rooms.size == ahead.size
  claim never panics

  take_hours(edit rooms, ahead, slot)
  take_bus(edit rooms[slot.first..=slot.last])
}
