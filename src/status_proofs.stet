// The terms of status.stet's claims, and their proofs. None of this is built.
part of status

// Whether this is the grading of a season that has no samples from after the date.
pub spec fn is_graded_until(
  date: Day,
  grading: Grading,
  season: Season,
  procedure: Procedure,
) -> Bool {
  (every sample in season.samples { sample.date <= date })
    and grading.is_of(season, procedure)
    and Timeline(season, procedure) returns _
    and grading.ends_on_time(Timeline(season, procedure).events)
    and grading.misses_no_ending(Timeline(season, procedure).events)
    and every lot in 0..season.lots.size { grading.endings.count(ending => ending.lot == lot) == 1 }
}

// The date's own samples have come, and its closings haven't.
spec fn has_happened(event: Event, date: Day) -> Bool {
  if event is :sample(_) { event.date() <= date } else { event.date() < date }
}

// Whether the lot at this position has no grade yet, and can still be sent beans.
spec fn is_open(
  at: Int,
  date: Day,
  grading: Grading,
  season: Season,
  procedure: Procedure,
) -> Bool {
  lot = season.lots.get(at) else return false
  outcome = grading.outcomes.get(at) else return false
  outcome.inspection.is_undecided() and closing_day(lot, procedure) >= date.number
}

spec fn history_in(by_depot: Map<Text, Progress>, depot: Str, procedure: Procedure) -> History {
  progress = by_depot.get(depot) else return History { level: procedure.start, record: [] }
  progress.depot.history()
}

// How many of the first `now` events come before the ending at this position.
spec fn reached(at: Int, now: Int, grading: Grading) -> Int {
  ending = grading.endings.get(at) else return now
  min(ending.event, now)
}

proof fn what_has_happened_comes_first(events: [Event], date: Day) {
  require are_in_order(events)

  spec now = events.count(event => has_happened(event, date))
  claim every at, event in events { has_happened(event, date) == (at < now) }
}

proof fn histories_stand_still(
  from: Int,
  to: Int,
  grading: Grading,
  events: [Event],
  season: Season,
  procedure: Procedure,
) {
  require 0 <= from <= to <= events.size, grading.misses_no_ending(events)
  require every ending in grading.endings { ending.event < from or ending.event >= to }
  decreases to
  claim every depot: Text {
    history(depot, to, events, season, procedure, grading.outcomes)
      == history(depot, from, events, season, procedure, grading.outcomes)
  }

  if from < to {
    histories_stand_still(from, to - 1, grading, events, season, procedure)
  }
}

proof fn nothing_ends_before_the_first(
  now: Int,
  grading: Grading,
  events: [Event],
  season: Season,
  procedure: Procedure,
) {
  require 0 <= now <= events.size, grading.ends_on_time(events), grading.misses_no_ending(events)
  claim every depot: Text {
    history(depot, reached(0, now, grading), events, season, procedure, grading.outcomes)
      == History { level: procedure.start, record: [] }
  }
}

proof fn only_endings_change_a_history(
  at: Int,
  now: Int,
  grading: Grading,
  events: [Event],
  season: Season,
  procedure: Procedure,
) {
  require 0 <= at < grading.endings.size, grading.outcomes.size == season.lots.size
  require 0 <= now <= events.size, grading.ends_on_time(events), grading.misses_no_ending(events)

  spec ending = grading.endings[at]
  spec lot = season.lots[ending.lot]
  spec entry = entry_for(lot, grading.outcomes[ending.lot])
  claim every depot: Text {
    before = history(depot, reached(at, now, grading), events, season, procedure, grading.outcomes)
    history(depot, reached(at + 1, now, grading), events, season, procedure, grading.outcomes)
      == if ending.event < now and depot == lot.depot {
        before.after(entry, procedure.edition_on(ending.date).rules)
      } else {
        before
      }
  }

  if ending.event < now {
    next = reached(at + 1, now, grading)
    histories_stand_still(ending.event + 1, next, grading, events, season, procedure)
  }
}

// Each open lot is listed once, and no other, by closing day and then in the order of beginning.
pub proof fn the_open_lots_are_listed(
  date: Day,
  grading: Grading,
  season: Season,
  procedure: Procedure,
) {
  require is_graded_until(date, grading, season, procedure)
  require closings_to_come(grading, date) returns _

  spec events = Timeline(season, procedure).events
  spec listed = closings_to_come(grading, date)

  claim every lot: Int {
    listed.count(closing => closing.lot == lot)
      == Int(is_open(lot, date, grading, season, procedure))
  }

  claim every at, closing in listed {
    closing.date.number == closing_day(season.lots[closing.lot], procedure)
      and every earlier in listed[..at] {
        (earlier.date.number, earlier.lot) < (closing.date.number, closing.lot)
      }
  }

  prove every ending in grading.endings {
    if grading.outcomes[ending.lot].inspection.is_undecided() {
      events[ending.event] is :closing(_, _)
        and ending.date.number == closing_day(season.lots[ending.lot], procedure)
    }
  }

  prove every ending in grading.endings {
    events[ending.event].lot() == ending.lot
      and is_to_come(ending, grading, date) == is_open(ending.lot, date, grading, season, procedure)
  }

  prove listed
    == grading.endings.filter(ending => is_open(ending.lot, date, grading, season, procedure))
  prove every lot: Int {
    listed.count(closing => closing.lot == lot)
      == Int(is_open(lot, date, grading, season, procedure))
  } by {
    prove listed.count(closing => closing.lot == lot) == grading.endings.count(
      ending => ending.lot == lot and is_open(ending.lot, date, grading, season, procedure)
    )
    if is_open(lot, date, grading, season, procedure) {
      count_same(
        grading.endings,
        ending => ending.lot == lot and is_open(ending.lot, date, grading, season, procedure),
        ending => ending.lot == lot,
      )
    }
  }

  prove every closing in listed {
    events.get(closing.event) == Event.closing(closing.lot, closing.date)
  }

  prove every at, closing in listed {
    every earlier in 0..at { listed[earlier].event < closing.event }
  }
}

// Whatever is wrong with the beans that follow the first `had`, sending `send` of them completes
// the next draw, fewer settle nothing, and `at_most` settle the lot.
pub proof fn requests_are_right(
  beans: Beans,
  had: BeanCount,
  has: BeanCount,
  standard: Standard,
  plan: Plan,
) {
  require had <= has <= beans.supplied

  spec before = inspect(beans, had, standard, plan)
  spec after = inspect(beans, has, standard, plan)
  spec wanted = request(before, plan)
  claim if before.is_undecided() {
    request(before, plan) returns _
      and 1 <= wanted.send <= wanted.at_most
      and (after.findings.size > before.findings.size) == (has - had >= wanted.send)
      and (has - had >= wanted.send or after.is_undecided())
      and (has - had < wanted.at_most or not after.is_undecided())
  }

  // Draws grow, so the beans that complete one also complete all those before it.
  prove every later in 0..plan.size {
    every earlier in 0..later { plan[earlier].total < plan[later].total }
  }
}
