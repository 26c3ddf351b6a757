// Lemmas for the planner's claims.
part of planner

proof fn keeps_the_policy(
  today: Board,
  k: Int,
  tentative: Tentative,
  garage: Garage,
  buses: [Bus],
  calendar: [Day],
) {
  require runs_forward(calendar), is_run(tentative.boards, garage, buses, calendar)
  require are_duties_of(tentative.duties, tentative.boards)
  require second_pass.are_in_step(today.buses, k, tentative.boards, garage, calendar),
    is_for(today, calendar[k], garage)
  require second_pass.keeps_just_needed(today, tentative.duties[k..]),
    booking.books_nothing_early(tentative.boards[k], garage)
  claim every i, duty in today.duties {
    if duty is :pit(work) {
      rules.is_worthwhile(today.buses[i], today.day, work.level, garage)
    }
  }

  claim if booking.books_all_due(tentative.boards[k]) {
    every i, bus in today.buses {
      if bus.due() <= today.day {
        today.duties[i] is :pit(_) | :continued(_) or rules.is_kept_out(bus, i, tentative.boards[k])
      }
    }
  }

  // A bus that's due can't be waiting for a later visit, so it has its tentative duty.
  prove every i, bus in today.buses {
    if bus.due() <= today.day and today.duties[i] is :service | :parked {
      twin = tentative.boards[k].buses[i]
      tentative.boards[k].duties[i] is :service | :parked
        and bus.due() == twin.due()
        and every level: Level {
          bus.limits.at(level).last_day == twin.limits.at(level).last_day
        }
    }
  } by {
    prove second_pass.is_in_step(bus, i, k, tentative.boards)
    prove every level: Level {
      not second_pass.is_coming(level, bus, i, k, tentative.boards)
    }
  }
}

// The tentative visit on day `planned` may be left out too, but only for one that includes it.
proof fn next_visit_does_it(
  boards: [Board],
  k: Int,
  bus: Int,
  level: Level,
  planned: Int,
  tentative: [List<Duty>],
  garage: Garage,
  buses: [Bus],
  calendar: [Day],
) {
  require runs_forward(calendar),
    is_run(boards, garage, buses, calendar),
    second_pass.is_second_pass(boards, tentative)
  require 0 <= k <= planned < boards.size,
    0 <= bus < buses.size,
    begins(tentative[planned][bus], level)
  require boards[k].buses[bus].under_way is none
  require planned == k or board.is_within_limits(boards[k].buses[bus], boards[planned].day)
  require boards[k].buses[bus].due() < calendar[0].number + boards.size
  claim rules.is_done_next(boards, k, bus, level)
  decreases boards.size - k

  today = boards[k]
  if today.duties[bus] is :pit(_) {
    // If this visit didn't include the planned one, that would have made it needless.
    prove begins(today.duties[bus], level)
  } else if planned > k {
    prove boards[k + 1].buses[bus].limits == today.buses[bus].limits
    next_visit_does_it(boards, k + 1, bus, level, planned, tentative, garage, buses, calendar)
  } else {
    prove every later in 1..tentative.size - k {
      if begins(tentative[k..][later][bus], level)
          and board.is_within_limits(today.buses[bus], today.day + later) {
        rules.is_done_next(boards, k, bus, level)
      }
    } by {
      // The bus has the same due dates tomorrow, so the same later visit is in time for them.
      prove boards[k + 1].buses[bus].limits == today.buses[bus].limits
      next_visit_does_it(boards, k + 1, bus, level, k + later, tentative, garage, buses, calendar)
    }
  }
}

proof fn one_next_morning(
  board: Board,
  other: Board,
  day: Day,
  garage: Garage,
  a: [Bus],
  b: [Bus],
) {
  require board.buses == other.buses, board.duties == other.duties
  require follows(board, day, garage, a), follows(other, day, garage, b)
  claim a == b
}

proof fn first_passes_agree(
  a: [Board],
  b: [Board],
  count: Int,
  garage: Garage,
  buses: [Bus],
  short: [Day],
  long: [Day],
) {
  require short.is_prefix_of(long),
    0 <= count <= min(a.size, b.size),
    count + upcoming.lookahead(garage) <= short.size
  require is_run(a, garage, buses, short), first_pass.are_by_policy(a, garage, short)
  require is_run(b, garage, buses, long), first_pass.are_by_policy(b, garage, long)
  claim every k in 0..count { a[k].buses == b[k].buses and a[k].duties == b[k].duties }
  decreases count

  if count > 0 {
    k = count - 1
    first_passes_agree(a, b, k, garage, buses, short, long)
    if k > 0 {
      one_next_morning(a[k - 1], b[k - 1], long[k - 1], garage, a[k].buses, b[k].buses)
    }
  }
}

// Whether each bus that's tentatively booked on day `k` is due on one of the first `count` days.
spec fn looks_within(count: Int, today: Board, k: Int, planned: [Duty]) -> Bool {
  planned.size == today.buses.size and every i, bus in today.buses {
    if planned[i] is :pit(_) { k + bus.due() - today.day < count }
  }
}

proof fn second_passes_agree(
  a: [Board],
  b: [Board],
  count: Int,
  first: [List<Duty>],
  second: [List<Duty>],
  shared: Int,
  garage: Garage,
  buses: [Bus],
  short: [Day],
  long: [Day],
) {
  require short.is_prefix_of(long),
    0 <= count <= min(a.size, b.size),
    count <= shared <= min(first.size, second.size)
  require is_run(a, garage, buses, short), second_pass.is_second_pass(a, first)
  require is_run(b, garage, buses, long), second_pass.is_second_pass(b, second)
  require every k in 0..shared { first[k] == second[k] }
  require every k in 0..count { looks_within(shared, a[k], k, first[k]) }
  claim every k in 0..count { a[k] == b[k] }
  decreases count

  if count > 0 {
    k = count - 1
    second_passes_agree(a, b, k, first, second, shared, garage, buses, short, long)
    if k > 0 {
      one_next_morning(a[k - 1], b[k - 1], long[k - 1], garage, a[k].buses, b[k].buses)
    }

    prove every i, duty in first[k] {
      if duty is :pit(work) {
        second_pass.is_done_later(a[k], i, work.level, first[k..])
          == second_pass.is_done_later(b[k], i, work.level, second[k..])
      }
    }
  }
}

proof fn limits_are_earned(
  boards: [Board],
  k: Int,
  i: Int,
  garage: Garage,
  buses: [Bus],
  calendar: [Day],
) {
  require is_run(boards, garage, buses, calendar), 0 <= k < boards.size, 0 <= i < buses.size
  claim rules.has_earned_limits(boards[k].buses[i], buses[i], boards[..k], i, garage, calendar)
  decreases k

  if k > 0 { limits_are_earned(boards, k - 1, i, garage, buses, calendar) }
}

proof fn job_holds_its_bus(
  boards: [Board],
  bus: Int,
  k: Int,
  m: Int,
  garage: Garage,
  buses: [Bus],
  calendar: [Day],
) {
  require is_run(boards, garage, buses, calendar), 0 <= k < m < boards.size, 0 <= bus < buses.size
  claim rules.holds_its_bus(boards, bus, k, m)
  decreases m

  prove is_carried(
    boards[m - 1].buses[bus],
    boards[m - 1].duties[bus],
    calendar[m - 1],
    garage,
    boards[m].buses[bus],
  )

  if m > k + 1 {
    job_holds_its_bus(boards, bus, k, m - 1, garage, buses, calendar)
  }
}

// Whether `bus` has the only job under way, and all the due dates are as they were in `before`.
spec fn has_the_only_job(buses: [Bus], bus: Int, before: [Bus]) -> Bool {
  buses.size == before.size and every i, each in buses {
    (each.under_way is none) == (i != bus) and each.limits == before[i].limits
  }
}

proof fn fills_the_pit(today: Board, bus: Int) {
  require booking.serves_jobs_under_way(today), 0 <= bus < today.buses.size
  require every i, each in today.buses { (each.under_way is none) == (i != bus) }
  require is_unfinished(today.duties[bus])
  claim today.duties[bus].hours() == today.shift.pit_hours
  claim every i, duty in today.duties { i == bus or duty is :service | :parked }
}

// While a spread job goes on, it takes every hour, and nothing else changes.
proof fn runs_alone(
  boards: [Board],
  bus: Int,
  k: Int,
  m: Int,
  garage: Garage,
  buses: [Bus],
  calendar: [Day],
) {
  require is_run(boards, garage, buses, calendar), 0 <= k < m < boards.size, 0 <= bus < buses.size
  require rules.runs_into(boards, bus, k, m),
    every board in boards { booking.serves_jobs_under_way(board) }
  require every i, duty in boards[k].duties { i == bus or not is_unfinished(duty) }
  claim has_the_only_job(boards[m].buses, bus, boards[k + 1].buses)
  claim boards[m].buses[bus].limits == boards[k].buses[bus].limits
  claim boards[k].duties[bus] is :pit(first)
    and boards[m].buses[bus].under_way is some(job)
    and job.left.units == first.left.units - spread.hours_in(calendar[k + 1..m])
  decreases m

  prove follows(boards[m - 1], calendar[m - 1], garage, boards[m].buses)

  if m > k + 1 {
    runs_alone(boards, bus, k, m - 1, garage, buses, calendar)
    fills_the_pit(boards[m - 1], bus)
  }
}

// The hours and the mornings that were checked when a job began are the ones that it meets.
proof fn was_checked(
  today: Board,
  bus: Int,
  first: board.Work,
  tomorrow: [Bus],
  k: Int,
  m: Int,
  garage: Garage,
  calendar: [Day],
) {
  require 0 <= k < m < calendar.size, 0 <= bus < today.duties.size, today.duties[bus] == :pit(first)
  require booking.spreads_soundly(today, garage, days_ahead(garage, calendar, k)),
    follows(today, calendar[k], garage, tomorrow)
  require spread.hours_in(calendar[k + 1..m]) < first.left.units
  claim m - k < garage.inspections.at(first.level).max_days
  claim today.buses[bus].due() < today.day or not today.buses[bus].charters.has(calendar[m].number)
  claim if today.day + m - k <= today.buses[bus].due() {
    spread.ready_on(tomorrow, today.day + m - k) >= calendar[m].shift.buses_needed
  }
}

proof fn stays_sound(
  boards: [Board],
  bus: Int,
  k: Int,
  m: Int,
  tentative: Tentative,
  garage: Garage,
  buses: [Bus],
  calendar: [Day],
) {
  require runs_forward(calendar), is_run(tentative.boards, garage, buses, calendar)
  require is_run(boards, garage, buses, calendar), 0 <= k < m < boards.size, 0 <= bus < buses.size
  require are_duties_of(tentative.duties, tentative.boards),
    second_pass.is_second_pass(boards, tentative.duties)
  require second_pass.are_in_step(boards[m].buses, m, tentative.boards, garage, calendar)
  require every board in tentative.boards { booking.serves_jobs_under_way(board) }
  require booking.spreads_soundly(tentative.boards[k], garage, days_ahead(garage, calendar, k))
  require rules.runs_into(boards, bus, k, m)
  claim rules.is_sound_on(boards, bus, k, m, garage)
  claim rules.is_overdue(tentative.boards, bus, k)
    or not tentative.boards[k].buses[bus].charters.has(boards[m].day)

  twins = tentative.boards
  prove every day in k..m + 1 { twins[day].duties[bus] == boards[day].duties[bus] } by {
    if day > k {
      prove is_carried(
        boards[day - 1].buses[bus],
        boards[day - 1].duties[bus],
        calendar[day - 1],
        garage,
        boards[day].buses[bus],
      )
    }
  }

  prove is_unfinished(twins[k].duties[bus])
  runs_alone(twins, bus, k, m, garage, buses, calendar)
  if is_unfinished(twins[m].duties[bus]) { fills_the_pit(twins[m], bus) }
  if twins[k].duties[bus] is :pit(first) {
    was_checked(twins[k], bus, first, twins[k + 1].buses, k, m, garage, calendar)
  }

  if board.is_within_limits(boards[m].buses[bus], boards[m].day) {
    prove board.is_within_limits(twins[m].buses[bus], twins[m].day)
    prove twins[m].day == twins[k].day + m - k
    morning_is_as_checked(twins[m], bus, twins[k + 1].buses)
  }
}

// A visit on a spread job's last day only takes a bus that the morning can spare.
proof fn morning_is_as_checked(today: Board, bus: Int, checked: [Bus]) {
  require has_the_only_job(today.buses, bus, checked),
    0 <= bus < checked.size,
    checked[bus].under_way is not none
  require spread.ready_on(checked, today.day) >= today.shift.buses_needed
  claim today.ready >= today.shift.buses_needed
}

proof fn charters_stay(
  boards: [Board],
  bus: Int,
  m: Int,
  garage: Garage,
  buses: [Bus],
  calendar: [Day],
) {
  require is_run(boards, garage, buses, calendar), 0 <= m < boards.size, 0 <= bus < buses.size
  claim boards[m].buses[bus].charters == buses[bus].charters
  decreases m

  if m > 0 { charters_stay(boards, bus, m - 1, garage, buses, calendar) }
}

// A job that goes on was begun on some earlier board, or before them all.
proof fn job_has_a_beginning(
  boards: [Board],
  bus: Int,
  m: Int,
  garage: Garage,
  buses: [Bus],
  calendar: [Day],
) {
  require is_run(boards, garage, buses, calendar), 0 <= m < boards.size, 0 <= bus < buses.size
  require boards[m].duties[bus] is :continued(_)
  claim rules.is_still_on_started_job(boards, bus, m)
    or any k in 0..m { rules.runs_into(boards, bus, k, m) }
  decreases m

  if m > 0 {
    prove is_carried(
      boards[m - 1].buses[bus],
      boards[m - 1].duties[bus],
      calendar[m - 1],
      garage,
      boards[m].buses[bus],
    )

    if boards[m - 1].duties[bus] is :continued(_) {
      job_has_a_beginning(boards, bus, m - 1, garage, buses, calendar)
    }
  }
}

proof fn listed_bus_goes_out_if_it_can(
  boards: [Board],
  bus: Int,
  m: Int,
  tentative: Tentative,
  garage: Garage,
  buses: [Bus],
  calendar: [Day],
) {
  require runs_forward(calendar), is_run(tentative.boards, garage, buses, calendar)
  require is_run(boards, garage, buses, calendar), 0 <= m < boards.size, 0 <= bus < buses.size
  require are_duties_of(tentative.duties, tentative.boards),
    second_pass.is_second_pass(boards, tentative.duties)
  require every k, board in boards {
    second_pass.are_in_step(board.buses, k, tentative.boards, garage, calendar)
  }

  require every board in tentative.boards { booking.serves_jobs_under_way(board) }
  require every k, board in tentative.boards {
    booking.spreads_soundly(board, garage, days_ahead(garage, calendar, k))
  }

  claim boards[m].buses[bus].charters == buses[bus].charters
  claim if buses[bus].charters.has(boards[m].day) { rules.goes_out_if_it_can(boards, bus, m) }

  charters_stay(boards, bus, m, garage, buses, calendar)
  if boards[m].duties[bus] is :continued(_) {
    job_has_a_beginning(boards, bus, m, garage, buses, calendar)
    prove every k in 0..m {
      if rules.runs_into(boards, bus, k, m) {
        rules.is_overdue(boards, bus, k) or not buses[bus].charters.has(boards[m].day)
      }
    } by {
      stays_sound(boards, bus, k, m, tentative, garage, buses, calendar)
      charters_stay(tentative.boards, bus, k, garage, buses, calendar)
    }
  }
}

proof fn passes_keep_the_rules(
  boards: [Board],
  tentative: Tentative,
  garage: Garage,
  buses: [Bus],
  calendar: [Day],
) {
  require runs_forward(calendar), is_run(tentative.boards, garage, buses, calendar)
  require is_run(boards, garage, buses, calendar)
  require are_duties_of(tentative.duties, tentative.boards),
    second_pass.is_second_pass(boards, tentative.duties)
  require every k, board in boards {
    second_pass.are_in_step(board.buses, k, tentative.boards, garage, calendar)
  }

  require every board in tentative.boards {
    booking.books_nothing_early(board, garage) and booking.books_all_due(board)
  }

  require every board in tentative.boards { booking.serves_jobs_under_way(board) }
  require every k, board in tentative.boards {
    booking.spreads_soundly(board, garage, days_ahead(garage, calendar, k))
  }

  claim rules.due_dates_are_earned(boards, garage, buses, calendar)
  claim rules.jobs_hold_their_buses(boards, buses)
  claim rules.jobs_can_end_in_time(boards, garage, calendar)
  claim rules.later_days_are_sound(boards, garage, buses)
  claim rules.listed_buses_go_out_if_they_can(boards, buses)
  claim rules.visits_are_worthwhile(boards, garage)
  claim rules.no_visit_is_needless(boards, buses)
  claim rules.no_due_date_is_put_off(boards, tentative)
  claim rules.tentative_jobs_get_done(boards, tentative, calendar)
  claim rules.due_buses_go_in(boards, tentative)

  prove every k, board in boards {
    (every i, duty in board.duties {
      if duty is :pit(work) {
        rules.is_worthwhile(board.buses[i], board.day, work.level, garage)
      }
    })
      and every i, bus in board.buses {
        if bus.due() <= board.day {
          board.duties[i] is :pit(_) | :continued(_)
            or rules.is_kept_out(bus, i, tentative.boards[k])
        }
      }
  } by {
    keeps_the_policy(board, k, tentative, garage, buses, calendar)
  }

  prove every k, board in boards {
    every bus, duty in tentative.duties[k] {
      if duty is :pit(work) and board.buses[bus].due() < calendar[0].number + boards.size {
        rules.is_done_next(boards, k, bus, work.level)
      }
    }
  } by {
    if duty is :pit(work) {
      next_visit_does_it(boards, k, bus, work.level, k, tentative.duties, garage, buses, calendar)
    }
  }

  prove every k, board in boards {
    every i, bus in board.buses {
      rules.has_earned_limits(bus, buses[i], boards[..k], i, garage, calendar)
    }
  } by {
    limits_are_earned(boards, k, i, garage, buses, calendar)
  }

  prove every m in 0..boards.size {
    every k in 0..m {
      every bus in 0..buses.size { rules.holds_its_bus(boards, bus, k, m) }
    }
  } by {
    job_holds_its_bus(boards, bus, k, m, garage, buses, calendar)
  }

  prove every m in 0..boards.size {
    every k in 0..m {
      every bus in 0..buses.size {
        if rules.runs_into(boards, bus, k, m) { rules.is_sound_on(boards, bus, k, m, garage) }
      }
    }
  } by {
    stays_sound(boards, bus, k, m, tentative, garage, buses, calendar)
  }

  prove every m, board in boards {
    every i, bus in buses {
      board.buses[i].charters == bus.charters
        and if bus.charters.has(board.day) { rules.goes_out_if_it_can(boards, i, m) }
    }
  } by {
    listed_bus_goes_out_if_it_can(boards, i, m, tentative, garage, buses, calendar)
  }
}
