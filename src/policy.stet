// Chooses which inspections to ask for on a day. The board has the last word on each.
import ./fleet { Bus }
import ./garage { Day, Garage }
import ./levels { Level }

// `bus` is a position in the fleet.
pub data Request { bus: Size, level: Level }

// A bus's next visit to the pit. `needed` is the least that keeps it running, and `folded` also
// covers what falls due soon afterward.
data Job { bus: Size, due: Int, needed: Level, folded: Level }

// The jobs that are due by `last_day`, the earliest first.
fn next_jobs(garage: Garage, buses: [Bus], today: Int, last_day: Int) -> List<Job> {
  var jobs = List<Job>()
  for at, bus in buses {
    if bus.due() > last_day { continue }
    deadline = max(bus.due(), today)
    jobs.push(Job {
      bus: at,
      due: bus.due(),
      needed: bus.level_due_by(deadline),
      folded: bus.level_due_by(deadline + garage.fold_days),
    })
  }

  jobs.sort_by_int(job => job.due)
  jobs
}

// The day's requests, in the order in which they should get the pit. Each bus asks for what it
// needs before any asks for more, so that folding one bus's jobs doesn't take the hours that
// another needs.
pub fn requests(garage: Garage, buses: [Bus], today: Day) -> List<Request> {
  urgent = next_jobs(garage, buses, today.number, today.number)
  urgent.map(job => Request { bus: job.bus, level: job.needed })
    + urgent.map(job => Request { bus: job.bus, level: job.folded })
}
