// Chooses days for the coming jobs, each as late as it fits.
import ./fleet { Bus }
import ./garage { Day, Garage }
import ./levels { Level }
import ./slots { Room, Slot, each_has_a_spare }
import ./upcoming { Job }

// `slots` has each job's place, if it has one, and `rooms` is what they leave. `crowded_until` is
// the last day on which other jobs crowded one out, or 0 if there's none after today. A draft is
// overfull if they left one with no day at all. Some bus may then run overdue, and take any later
// day's room.
pub data Draft {
  slots: List<Slot?>,
  rooms: List<Room>,
  crowded_until: Int = 0,
  is_overfull: Bool = false,
}

// The best slot for the job at this level that begins neither late nor too early: one whose
// mornings can all spare the bus, with the fewest days, and then the latest. Failing that, a job
// that the bus needs may run into short mornings after its due date, since it would be parked on
// those anyway.
fn best_slot(garage: Garage, rooms: [Room], ahead: [Day], job: Job, level: Level) -> Slot? {
  proved require 0 <= job.due < rooms.size == ahead.size
  claim never panics
  claim if result is some(slot) {
    slot.level == level and slot.first <= job.due and slot.last < rooms.size
  }

  var best: Slot? = none, best_cost = (false, 0)
  for first in reverse max(job.due - garage.pull_days, 0)..job.due + 1 {
    slot = slots.slot_from(garage, rooms, ahead, job, level, first) else continue
    if not slots.is_spared(rooms, job, slot) { continue }
    if not slot.is_spread() { return slot }
    is_short = not each_has_a_spare(rooms[first..=slot.last])
    if is_short and not job.sizes.is_essential(level) { continue }
    cost = (is_short, slot.last - first)
    if (best is none or cost < best_cost) and slots.is_clear(rooms, ahead, slot) {
      best = slot
      best_cost = cost
    }
  }

  best
}

// The best slot for the largest of the job's sizes that has one.
fn aim(garage: Garage, rooms: [Room], ahead: [Day], job: Job) -> Slot? {
  proved require 0 <= job.due < rooms.size == ahead.size
  claim never panics
  claim if result is some(slot) {
    job.sizes.has(slot.level) and slot.first <= job.due and slot.last < rooms.size
  }

  best_slot(garage, rooms, ahead, job, job.sizes.folded)
    else best_slot(garage, rooms, ahead, job, job.sizes.partial)
    else best_slot(garage, rooms, ahead, job, job.sizes.needed)
    else best_slot(garage, rooms, ahead, job, job.sizes.smallest)
}

// Whether the draft has a room for each day, and gives each job one of its own sizes on those days.
// A job that isn't overdue never begins late.
pub spec fn is_draft_of(draft: Draft, jobs: [Job], ahead: [Day]) -> Bool {
  draft.rooms.size == ahead.size and draft.slots.size == jobs.size and every i, job in jobs {
    job.due < ahead.size
      and if draft.slots[i] is some(slot) {
        job.sizes.has(slot.level)
          and slot.last < ahead.size
          and (job.due < 0 or slot.first <= job.due)
      }
  }
}

// A draft without the jobs that can be done in time. A bus that's overdue, or is bound to be,
// begins on the first day that it can after its due date, and is off the road until then.
fn overdue_draft(garage: Garage, buses: [Bus], jobs: [Job], ahead: [Day]) -> Draft {
  proved require every job in jobs { job.due < ahead.size }
  claim never panics
  claim is_draft_of(result, jobs, ahead)

  var rooms = slots.after_jobs_under_way(buses, ahead).0
  var placed = List<Slot?>.filled(jobs.size, none)
  for i, job in jobs {
    if job.due >= 0 and aim(garage, rooms, ahead, job) is not none { continue }
    for day in max(job.due + 1, 0)..rooms.size {
      if slots.essential_slot(garage, rooms, ahead, job, day) is some(slot) {
        slots.reserve(edit rooms, ahead, slot)
        if job.due < 0 { placed[i] = slot }
        break
      }

      rooms[day].lose_bus()
    }
  }

  Draft { slots: placed, rooms }
}

// The order in which jobs choose their days. Spread jobs go before the usual ones, so that those
// are pulled ahead of the days that they'll fill. A job that loses by that may be drafted again
// before them all. If it's `sharing`, it takes its earliest day, which a spread job can then begin
// on.
type Turn = sharing | rescued | spread_today | spread | usual

fn first_turn(job: Job, aimed: Slot?) -> Turn {
  slot = aimed else return :usual
  if not slot.is_spread() { :usual } else if job.due == 0 { :spread_today } else { :spread }
}

// The first day that has room for the whole of what the bus needs, without making it too early.
fn earliest_slot(garage: Garage, rooms: [Room], ahead: [Day], job: Job) -> Slot? {
  proved require 0 <= job.due < rooms.size == ahead.size
  claim never panics
  claim if result is some(slot) {
    slot.level == job.sizes.needed and slot.first <= job.due and slot.last < rooms.size
  }

  level = job.sizes.needed
  for day in max(job.due - garage.pull_days, 0)..job.due + 1 {
    if job.charters.has(ahead[day].number) { continue }
    if rooms[day].hours >= garage.hours_for(level) and rooms[day].spare_buses > 0 {
      return slots.one_day_slot(garage, level, day)
    }
  }

  none
}

// Adds the jobs that aren't overdue to `open`, each in its turn, and then the last due first.
fn in_turns(garage: Garage, open: Draft, jobs: [Job], ahead: [Day], turns: [Turn]) -> Draft {
  proved require is_draft_of(open, jobs, ahead), turns.size == jobs.size
  claim never panics
  claim is_draft_of(result, jobs, ahead)

  var draft = copy open
  for turn in Turn.all {
    for i, job in reverse jobs {
      if job.due < 0 { break }
      if turns[i] != turn { continue }
      early = if turn is :sharing { earliest_slot(garage, draft.rooms, ahead, job) } else { none }
      found = early else aim(garage, draft.rooms, ahead, job)
      draft.slots[i] = found
      if found is some(slot) { slots.reserve(edit draft.rooms, ahead, slot) }

      // It's only crowded out if it would have fitted without the others. Clearing its later days
      // is no help if it would have had to begin today.
      missed = job.sizes.next_above(found?.level) else continue
      if best_slot(garage, open.rooms, ahead, job, missed) is some(slot) {
        if slot.first > 0 { draft.crowded_until = max(draft.crowded_until, slot.last) }
        if found is none { draft.is_overfull = true }
      }
    }
  }

  draft
}

// Whether other jobs have left this one with no slot, or with a longer one than it was aimed at.
fn has_lost(aimed: Slot?, got: Slot?) -> Bool {
  wanted = aimed else return false
  slot = got else return true
  slot.last - slot.first > wanted.last - wanted.first
}

// What's wrong with a draft, the worst first. A job is stranded if other jobs leave it no day in
// time, and it's better to strand one that's due later.
data Faults {
  stranded_today: Int = 0,
  stranded: Int = 0,
  days_from_first_stranded: Int = 0,
  unfolded: Int = 0,
  lengthened: Int = 0,
}

Faults is Ordered

fn faults(draft: Draft, jobs: [Job], aims: [Slot?]) -> Faults {
  proved require aims.size == jobs.size == draft.slots.size
  proved require every job in jobs { job.due < draft.rooms.size }
  claim never panics

  var found = Faults {}
  for i, job in reverse jobs {
    if job.due < 0 { break }
    wanted = aims[i] else continue
    if draft.slots[i] is some(slot) {
      if slot.level != wanted.level {
        found.unfolded += 1
      } else if has_lost(wanted, slot) {
        found.lengthened += 1
      }
    } else {
      if job.due == 0 { found.stranded_today += 1 }
      found.stranded += 1
      found.days_from_first_stranded = draft.rooms.size - job.due
    }
  }

  found
}

// Lets the spread jobs choose first, unless it's better to make an exception for those that lose by
// it.
fn around_spread_jobs(garage: Garage, open: Draft, jobs: [Job], ahead: [Day]) -> Draft {
  proved require is_draft_of(open, jobs, ahead)
  claim never panics
  claim is_draft_of(result, jobs, ahead)

  aims = jobs.map(job => if job.due < 0 { none } else { aim(garage, open.rooms, ahead, job) })
  turns = List.filled_by(jobs.size, i => first_turn(jobs[i], aims[i]))
  var best = in_turns(garage, open, jobs, ahead, turns)
  losers = List.filled_by(jobs.size, i => has_lost(aims[i], best.slots[i]))
  if not losers.has(true) { return best }

  for rescue in [Turn.rescued, Turn.sharing] {
    new_turns = List.filled_by(jobs.size, i => if losers[i] { rescue } else { turns[i] })
    other = in_turns(garage, open, jobs, ahead, new_turns)
    if faults(other, jobs, aims) < faults(best, jobs, aims) { best = other }
  }

  best
}

// Whether the slot would keep its bus from a morning that has to spare others for their own jobs.
fn takes_needed_spare(rooms: [Room], ahead: [Day], slot: Slot) -> Bool {
  proved require slot.last < rooms.size == ahead.size

  rooms[slot.last].spare_buses == 0 and rooms[slot.last].hours < ahead[slot.last].shift.pit_hours
}

// Whether the fold would keep its bus in for a charter that's after the job's `own` slot.
fn costs_charter(job: Job, own: Slot?, fold: Slot, ahead: [Day]) -> Bool {
  proved require fold.last < ahead.size

  own is some(slot)
    and slot.last < fold.last
    and ahead[slot.last + 1..=fold.last].any(day => job.charters.has(day.number))
}

// Gives overdue buses their folds today, in turn, with hours that no other job in the draft needs.
fn fold_overdue(garage: Garage, take draft: Draft, jobs: [Job], ahead: [Day]) -> Draft {
  proved require is_draft_of(draft, jobs, ahead), ahead.size > 0
  claim never panics
  claim is_draft_of(result, jobs, ahead)

  var spreading = draft.slots.find_where(each => each is some(slot) and slot.is_spread_from_today())
  for i, job in jobs {
    if job.due >= 0 { break }
    if job.sizes.folded == job.sizes.needed or (spreading is some(other) and other != i) {
      continue
    }

    var rooms = copy draft.rooms
    if draft.slots[i] is some(own) { slots.give_back_hours(edit rooms, ahead, own) }
    for level in [job.sizes.folded, job.sizes.partial] {
      if level == job.sizes.needed { break }
      slot = slots.slot_from(garage, rooms, ahead, job, level, 0) else continue
      if not slots.is_clear(rooms, ahead, slot) { continue }
      if slot.is_spread() and takes_needed_spare(rooms, ahead, slot) { continue }
      if costs_charter(job, draft.slots[i], slot, ahead) { continue }
      slots.reserve(edit rooms, ahead, slot)
      draft.rooms = rooms
      draft.slots[i] = slot
      if slot.is_spread() { spreading = i }
      break
    }
  }

  draft
}

// A spread job takes whole days, so it has to choose before the others, and an overdue bus can only
// begin a spread fold that the draft has placed. If no job can be spread, neither is needed: all
// jobs choose in one turn, and the board gives overdue buses their folds from the hours it has
// left. The two ways don't always pick the same days, so this isn't just a shortcut.
pub fn draft(garage: Garage, buses: [Bus], jobs: [Job], ahead: [Day]) -> Draft {
  proved require ahead.size > 0, every job in jobs { job.due < ahead.size }
  claim never panics
  claim is_draft_of(result, jobs, ahead)

  open = overdue_draft(garage, buses, jobs, ahead)
  if garage.most_extra_days() == 0 {
    in_turns(garage, open, jobs, ahead, List.filled(jobs.size, Turn.usual))
  } else {
    fold_overdue(garage, around_spread_jobs(garage, open, jobs, ahead), jobs, ahead)
  }
}
