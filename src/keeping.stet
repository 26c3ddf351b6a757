// Books a day so that the promised buses are in time for their charters.
//
// The board and the slots only keep a bus out of the pit on its listed dates. All that gets it
// inspected before those dates is here, in three steps:
// 1. The draft has every bus in its turn, so it shows which charters are `at_stake`.
// 2. The outlook has only those buses, so it shows which of the charters can still be kept, and by
//    what visits. Those visits overrule the draft, and are asked for first.
// 3. The board may share its hours in ways that the draft didn't foresee. So the outlook is asked
//    again from the next morning, and the day is booked afresh if a charter would be lost.
import ./board { Board }
import ./booking
import ./drafting { Draft }
import ./fleet { Bus }
import ./garage { Day, Garage }
import ./outlook { Visits }
import ./overnight { next_morning }
import ./policy { Agenda, Placed, Request }
import ./promises { Promise }
import ./slots { Room, Slot }
import ./upcoming { Job }

// Whether the draft has room for the job between today and day `end`. `own` is the job's slot.
fn can_wait(garage: Garage, rooms: [Room], ahead: [Day], job: Job, own: Slot?, end: Int) -> Bool {
  proved require end <= rooms.size == ahead.size
  claim never panics

  if own is some(slot) and slot.first > 0 and slot.last < end { return true }
  for day in 1..end {
    slot = slots.essential_slot(garage, rooms, ahead, job, day) else continue
    if slot.last < end { return true }
  }

  false
}

// The charters that buses would miss if they waited their turns, in order of rank. A day that's out
// of sight may have room.
fn at_stake(
  garage: Garage,
  drafted: Draft,
  buses: [Bus],
  jobs: [Job],
  ahead: [Day],
) -> List<Promise> {
  proved require drafting.is_draft_of(drafted, jobs, ahead), ahead.size > 0
  proved require every job in jobs { job.bus < buses.size }
  claim never panics
  claim every promise in result { promise.bus < buses.size }

  var found = List<Promise>()
  for i, job in jobs {
    if job.due > garage.pull_days { break }
    for promise in promises.of_bus(buses[job.bus], job.bus, ahead) {
      end = promise.day - ahead[0].number
      if can_wait(garage, drafted.rooms, ahead, job, drafted.slots[i], end) { break }
      found.push(promise)
    }
  }

  found.sorted_by(promise => promise.rank())
}

// What each board that's tried for a day starts from. Its agenda doesn't favor any charter yet.
data Baseline { jobs: List<Job>, agenda: Agenda, at_stake: List<Promise> }

// Whether it was worked out for these buses.
spec fn is_baseline_for(base: Baseline, garage: Garage, buses: [Bus], ahead: [Day]) -> Bool {
  policy.is_agenda_for(base.agenda, garage, buses, ahead)
    and (every job in base.jobs { upcoming.is_job(job, garage, buses, ahead) })
    and (every job in base.agenda.urgent { base.jobs.has(job) })
    and every promise in base.at_stake { promise.bus < buses.size }
}

fn baseline(garage: Garage, buses: [Bus], ahead: [Day]) -> Baseline {
  require ahead.size > 0
  claim is_baseline_for(result, garage, buses, ahead)

  jobs = upcoming.next_jobs(garage, buses, ahead)
  drafted = drafting.draft(garage, buses, jobs, ahead)
  Baseline {
    agenda: policy.triage(garage, jobs, drafted),
    at_stake: at_stake(garage, drafted, buses, jobs, ahead),
    jobs,
  }
}

// What becomes of a job, given the visit that its bus needs for a charter.
type Standing = as_drafted | goes_first | waits

// A bus that's in time waits for a later visit, since a smaller job today could put that beyond
// `pull_days`.
fn standing(job: Job, visits: Visits) -> Standing {
  match visits.of(job.bus) {
    :not_needed => :as_drafted
    :today(_) => :goes_first
    :later => if job.due <= 0 { :goes_first } else { :waits }
  }
}

// The job to spread from today: one that a charter needs, or else the draft's, unless that waits.
fn job_to_spread(first: [Job], drafted: Placed?, visits: Visits) -> Placed? {
  for job in first {
    if visits.of(job.bus) is :today(slot) and slot.is_spread() { return Placed { job, slot } }
  }

  placed = try drafted
  if standing(placed.job, visits) is :waits { none } else { placed }
}

// The agenda, with the draft overruled for each bus that needs a visit.
fn with_visits(
  garage: Garage,
  buses: [Bus],
  ahead: [Day],
  base: Baseline,
  visits: Visits,
) -> Agenda {
  proved require is_baseline_for(base, garage, buses, ahead), visits.suit(garage, buses, ahead)
  claim policy.is_agenda_for(result, garage, buses, ahead)

  usual = base.agenda
  first =
    base.jobs.filter(job => job.due <= garage.pull_days and standing(job, visits) is :goes_first)
  Agenda {
    urgent: first + usual.urgent.filter(job => standing(job, visits) is :as_drafted),
    relief: usual.relief.filter(job => standing(job, visits) is :as_drafted),
    is_overfull: usual.is_overfull,
    spread: job_to_spread(first, usual.spread, visits),
  }
}

// Whether the bus has a visit today, and the request is for no larger or no longer a job than that.
fn is_for_charter(garage: Garage, visits: Visits, request: Request) -> Bool {
  visits.of(request.bus) is :today(slot)
    and (slot.level.includes(request.level)
      or garage.hours_for(request.level) <= garage.hours_for(slot.level))
}

// The same requests, with those that are for charters ahead of the others. The policy asks for
// every bus's need before any fold, and this lets a fold that a charter needs go first.
fn charters_first(garage: Garage, visits: Visits, asked: [Request]) -> List<Request> {
  claim every request in result { asked.has(request) }
  claim every request in asked { result.has(request) }
  claim if policy.never_shrinks(asked, garage) { policy.never_shrinks(result, garage) }

  asked.sorted_by(request => not is_for_charter(garage, visits, request))
}

// How a spread job may begin: `shared` with all the jobs that can't wait, `apart` from all but
// those for charters, or not at all if it's `held` back.
type Spreading = shared | apart | held

// What to try next if a spread job may be in a charter's way.
fn Spreading.stricter(self) -> Spreading? {
  match self {
    :shared => :apart
    :apart => :held
    :held => none
  }
}

// The board that puts first the `favored` charters, and then those at stake.
fn board_for(
  garage: Garage,
  take buses: List<Bus>,
  ahead: [Day],
  base: Baseline,
  favored: [Promise],
  spreading: Spreading,
) -> Board {
  proved require is_baseline_for(base, garage, buses, ahead)
  proved require every promise in favored { promise.bus < buses.size }
  claim booking.is_well_booked(result, garage, old buses, ahead)
  claim spreading is :held or booking.spreads_all_due(result, garage, ahead)

  visits = outlook.of(garage, buses, ahead[0].number, ahead, favored + base.at_stake).visits
  var asked = policy.requests(garage, buses, ahead, with_visits(garage, buses, ahead, base, visits))
  asked.whole = charters_first(garage, visits, asked.whole)
  if edit asked.spread is some(job) {
    job.urgent = charters_first(garage, visits, job.urgent)
      .filter(request => spreading is :shared or is_for_charter(garage, visits, request))
  }

  booking.booked_day(garage, buses, ahead, asked, may_spread: spreading is not :held)
}

// The charters that couldn't be kept after this board, even if they came first from then on.
fn lost_after(garage: Garage, board: Board, ahead: [Day], wanted: [Promise]) -> List<Promise> {
  proved require ahead.size > 0, every promise in wanted { promise.bus < board.buses.size }
  claim never panics
  claim every promise in result { promise.bus < board.buses.size }

  tomorrow = next_morning(board, ahead[0], garage)
  outlook.of(garage, tomorrow, board.day + 1, ahead[1..], wanted).lost
}

// A board that has been tried, and the charters that it loses.
data Trial { board: Board, lost: List<Promise> }

// The better of `best` and the boards that favor these charters. A spread job is held back a step
// at a time, and only while one still begins, since otherwise none is in the way.
fn try_favoring(
  garage: Garage,
  ahead: [Day],
  base: Baseline,
  wanted: [Promise],
  favored: [Promise],
  take best: Trial,
) -> Trial {
  proved require is_baseline_for(base, garage, best.board.buses, ahead)
  proved require booking.is_well_booked(best.board, garage, best.board.buses, ahead)
  proved require every promise in wanted { promise.bus < best.board.buses.size }
  proved require every promise in favored { promise.bus < best.board.buses.size }
  claim booking.is_well_booked(result.board, garage, old best.board.buses, ahead)

  var spreading = Spreading.shared
  loop {
    board = board_for(garage, best.board.buses, ahead, base, favored, spreading)
    lost = lost_after(garage, board, ahead, wanted)
    has_spread_job = board.duties.any(duty => duty is :pit(work) and work.left > 0)
    if promises.is_better(lost, best.lost) { best = Trial { board, lost } }
    if not has_spread_job { return best }
    spreading = spreading.stricter() else return best
  }
}

// The usual board for `ahead[0]`, unless it loses a charter and another does better.
pub fn tentative_day(garage: Garage, take buses: List<Bus>, ahead: [Day]) -> Board {
  require ahead.size > 0
  claim booking.is_well_booked(result, garage, old buses, ahead)
  claim booking.spreads_all_due(result, garage, ahead)
    or any bus in old buses { promises.has_charter_in_sight(bus, ahead) }
  claim if baseline(garage, old buses, ahead) returns base
      and board_for(garage, old buses, ahead, base, [], :shared) returns usual {
    result == usual
      or lost_after(garage, usual, ahead, promises.in_sight(old buses, ahead)).size > 0
  }

  wanted = promises.in_sight(buses, ahead)
  base = baseline(garage, buses, ahead)
  usual = board_for(garage, buses, ahead, base, [], :shared)
  if wanted.is_empty() { return usual }
  lost = lost_after(garage, usual, ahead, wanted)
  last = lost.last() else return usual

  best = try_favoring(garage, ahead, base, wanted, lost, Trial { board: usual, lost })

  // A sooner charter's visit may be what's in the way of a lost one.
  up_to_last = wanted.filter(promise => promise.day <= last.day)
  try_favoring(garage, ahead, base, wanted, up_to_last, best).board
}
