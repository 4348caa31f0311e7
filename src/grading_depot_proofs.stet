// The terms and proofs of grading.stet's claims about when each lot ends, and what that does to its
// depot. None of this is built.
part of grading

// Whether this is the closing of an undecided lot, or brings the last cut bean of any other.
pub spec fn is_final(event: Event, outcomes: [Outcome]) -> Bool {
  outcome = outcomes.get(event.lot()) else return false
  if outcome.inspection.is_undecided() {
    event is :closing(_, _)
  } else {
    event.brings(event.lot(), outcome.inspection.cut)
  }
}

// Whether each ending is at its lot's final event, on that event's date, and in the events' order.
pub spec fn Grading.ends_on_time(self, events: [Event]) -> Bool {
  every at, ending in @endings {
    events.get(ending.event) is some(event)
      and is_final(event, @outcomes)
      and (ending.lot, ending.date) == (event.lot(), event.date())
      and every earlier in 0..at { @endings[earlier].event < ending.event }
  }
}

pub spec fn Grading.misses_no_ending(self, events: [Event]) -> Bool {
  every at, event in events {
    if is_final(event, @outcomes) {
      any ending in @endings { ending.event == at }
    }
  }
}

pub spec fn entry_for(lot: Lot, outcome: Outcome) -> Entry {
  Entry { lot: lot.name, level: outcome.level, verdict: outcome.inspection.verdict() }
}

// What a depot's level and record should be after the season's first `count` events. Each of its
// own lots enters at its final event, with its own verdict, under the rules of that day.
pub spec fn history(
  depot: Str,
  count: Int,
  events: [Event],
  season: Season,
  procedure: Procedure,
  outcomes: [Outcome],
) -> History {
  decreases count

  event = events.get(count - 1) else return History { level: procedure.start, record: [] }
  before = history(depot, count - 1, events, season, procedure, outcomes)
  lot = season.lots.get(event.lot()) else return before
  if lot.depot != depot or not is_final(event, outcomes) { return before }
  before.after(entry_for(lot, outcomes[event.lot()]), procedure.edition_on(event.date()).rules)
}

// A depot that has sent no samples yet is at the starting level.
spec fn Grading.history_of(self, depot: Str, procedure: Procedure) -> History {
  known = @depots.get(depot) else return History { level: procedure.start, record: [] }
  known.history()
}

// Whether each lot that began in the first `count` events has the level that its depot had then.
spec fn has_levels(
  outcomes: [Outcome],
  count: Int,
  events: [Event],
  season: Season,
  procedure: Procedure,
) -> Bool {
  every at, event in events {
    if at < count and event.begins_lot() {
      outcomes.get(event.lot()) is some(outcome)
        and season.lots.get(event.lot()) is some(lot)
        and outcome.level == history(lot.depot, at, events, season, procedure, outcomes).level
    }
  }
}

// Whether the ending says what the lot did to its depot's record.
spec fn Ending.is_true(
  self,
  events: [Event],
  season: Season,
  procedure: Procedure,
  outcomes: [Outcome],
) -> Bool {
  lot = season.lots.get(@lot) else return false
  outcome = outcomes.get(@lot) else return false
  entry = entry_for(lot, outcome)
  before = history(lot.depot, @event, events, season, procedure, outcomes)
  @is_disregarded == before.disregards(entry)
    and before.reports(@switch, entry, procedure.edition_on(@date).rules)
}

proof fn later_lots_change_no_history(
  count: Int,
  events: [Event],
  season: Season,
  procedure: Procedure,
  outcomes: [Outcome],
  more: [Outcome],
) {
  require 0 <= count <= events.size, outcomes.is_prefix_of(more)
  require every at in 0..count { events[at].lot() < outcomes.size }
  decreases count
  claim every depot: Text {
    every at in 0..=count {
      history(depot, at, events, season, procedure, more)
        == history(depot, at, events, season, procedure, outcomes)
    }
  }

  if count > 0 {
    later_lots_change_no_history(count - 1, events, season, procedure, outcomes, more)
  }
}

// Only a pass under strict inspection earns light inspection, and a pass never earns strict.
spec fn can_earn(outcome: Outcome, level: Level) -> Bool {
  match level {
    :light => outcome.inspection.verdict() is :passed and outcome.level is :strict
    :strict => outcome.inspection.verdict() is not :passed
  }
}

// Whether, among the first `count` lots, one of the depot's own can have earned this level, or
// else the depot has never had another.
spec fn is_earned(
  depot: Str,
  level: Level,
  count: Int,
  start: Level,
  lots: [Lot],
  outcomes: [Outcome],
) -> Bool {
  known = min(count, min(lots.size, outcomes.size))
  (any at in 0..known { lots[at].depot == depot and can_earn(outcomes[at], level) })
    or (level == start
      and every at in 0..known { lots[at].depot != depot or outcomes[at].level == level })
}

spec fn has_only_earned_levels(season: Season, procedure: Procedure, outcomes: [Outcome]) -> Bool {
  outcomes.size == season.lots.size and every at, lot in season.lots {
    is_earned(lot.depot, outcomes[at].level, at, procedure.start, season.lots, outcomes)
  }
}

proof fn switches_are_earned(
  depot: Str,
  count: Int,
  events: [Event],
  season: Season,
  procedure: Procedure,
  outcomes: [Outcome],
) {
  require 0 <= count <= events.size, outcomes.size == season.lots.size
  require begin_in_order(events)
  require has_levels(outcomes, events.size, events, season, procedure)
  decreases count

  spec level = history(depot, count, events, season, procedure, outcomes).level
  spec begun = lots_begun(events[..count])
  claim is_earned(depot, level, begun, procedure.start, season.lots, outcomes)

  if count > 0 {
    switches_are_earned(depot, count - 1, events, season, procedure, outcomes)
  }
}

proof fn levels_are_earned(
  timeline: Timeline,
  season: Season,
  procedure: Procedure,
  outcomes: [Outcome],
) {
  spec events = timeline.events

  require outcomes.size == season.lots.size, timeline.deadlines.size == season.lots.size
  require has_levels(outcomes, events.size, events, season, procedure)

  claim has_only_earned_levels(season, procedure, outcomes)

  // Every lot has a first sample, and gets the level that its depot had before that one.
  prove every at, lot in season.lots {
    is_earned(lot.depot, outcomes[at].level, at, procedure.start, season.lots, outcomes)
  } by {
    prove times_brought(events, at, 1) == 1
    if events.find_where(event => event.brings(at, 1)) is some(first) {
      switches_are_earned(lot.depot, first, events, season, procedure, outcomes)
    }
  }
}
