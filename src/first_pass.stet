// Books the days one after another. It can't know which visits later days will bring, so its
// bookings are only tentative.
import ./board { Board, Duty }
import ./booking
import ./fleet { Bus }
import ./garage { Day, Garage }
import ./keeping
import ./overnight { follows, is_run, next_morning }
import ./upcoming

// The policy sees no further than this, so a longer plan can't change what it asks for on day `k`.
pub fn days_ahead(garage: Garage, calendar: [Day], k: Size) -> [Day] {
  require k < calendar.size

  calendar[k..].first_items(upcoming.lookahead(garage) + 1)
}

// Only the duties are stored, since whole boards would double the memory.
pub data Tentative { duties: List<List<Duty>>, boards: ProofOnly<List<Board>> }

pub spec fn are_duties_of(duties: [List<Duty>], boards: [Board]) -> Bool {
  duties.size == boards.size and every k, board in boards { duties[k] == board.duties }
}

// Whether each board has the duties that the policy gives its buses, from the days just ahead of
// it.
pub spec fn are_by_policy(boards: [Board], garage: Garage, calendar: [Day]) -> Bool {
  boards.size <= calendar.size and every k, board in boards {
    keeping.tentative_day(garage, board.buses, days_ahead(garage, calendar, k)) returns _
      and board.duties
        == keeping.tentative_day(garage, board.buses, days_ahead(garage, calendar, k)).duties
  }
}

// Whether each bus that goes in on one of the first `days` is due before day `end`.
spec fn are_due_before(end: Int, boards: [Board], days: Int) -> Bool {
  every k, board in boards {
    every i, bus in board.buses {
      if k < days and board.duties[i] is :pit(_) { k + bus.due() - board.day < end }
    }
  }
}

// Each day's duties, if all that the policy asks for is booked where there's room. They run on past
// `days`, to the due date of every bus that goes in before then, since a visit up to that date can
// make the earlier one needless.
pub fn tentative_plan(garage: Garage, buses: [Bus], calendar: [Day], days: Size) -> Tentative {
  require days <= calendar.size
  claim are_duties_of(result.duties, result.boards)
  claim result.boards.size >= days and is_run(result.boards, garage, buses, calendar)
  claim are_by_policy(result.boards, garage, calendar)
  claim result.boards.size == calendar.size
    or are_due_before(result.boards.size, result.boards, days)
  claim every board in result.boards { booking.books_nothing_early(board, garage) }
  claim every board in result.boards { booking.books_all_due(board) }
  claim every board in result.boards { booking.serves_jobs_under_way(board) }
  claim every k, board in result.boards {
    booking.spreads_soundly(board, garage, days_ahead(garage, calendar, k))
  }

  var duties = List<List<Duty>>(), morning = copy buses, end: Int = days
  var boards: ProofOnly<List<Board>> = proof_only([])
  for k, day in calendar {
    invariant morning.size == buses.size
      and if k == 0 {
        morning == buses
      } else {
        follows(boards[k - 1], calendar[k - 1], garage, morning)
      }

    invariant are_by_policy(boards, garage, calendar) and are_due_before(end, boards, days)

    if k >= end { break }
    board = keeping.tentative_day(garage, morning, days_ahead(garage, calendar, k))
    for i, bus in board.buses {
      if k < days and board.duties[i] is :pit(_) { end = max(end, k + bus.due() - day.number + 1) }
    }

    duties.push(board.duties)
    boards = proof_only(boards + [board])
    morning = next_morning(board, day, garage)
  }

  Tentative { duties, boards }
}
