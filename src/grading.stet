// Runs a procedure over a season's samples in order, carrying each depot's record forward.
part grading_defect_proofs, grading_depot_proofs

import ./days { Day }
import ./depots { Depot, Entry, History, Level, Switch }
import ./inspection { Inspection, Plan, inspect }
import ./procedures { Edition, Procedure, defects_stay_ranked }
import ./seasons { Lot, Mention, Mistake, Season }
import ./timeline {
  Deadline, Event, Timeline, begin_in_order, closing_day, lots_begun, times_brought, times_closed,
}

// A lot's inspection, with the edition that was in force and its depot's level when it began.
pub data Outcome {
  edition: Frozen<Edition>,
  level: Level,
  deadline: Deadline,
  inspection: Inspection,
}

pub fn Outcome.plan(self) -> read Plan { @edition.plan(@level) }

// The end of the inspection of the lot at position `lot`, and what it did to the depot's record.
// `event` is the position in the timeline of the sample or the closing that ended it.
pub data Ending {
  lot: Size,
  event: ProofOnly<Size>,
  date: Day,
  is_disregarded: Bool,
  switch: Switch?,
}

pub data Grading {
  outcomes: List<Outcome> = [],  // in the order of the season's lots
  endings: List<Ending> = [],    // in the order in which they happened
  depots: Map<Text, Depot> = Map(),
}

pub spec fn Outcome.is_of(self, lot: Lot, procedure: Procedure) -> Bool {
  inspect_lot(lot, @deadline, procedure, @level) returns _
    and identical(self, inspect_lot(lot, @deadline, procedure, @level))
}

// Whether each of the season's lots has an outcome, which is its own under this procedure.
pub spec fn Grading.is_of(self, season: Season, procedure: Procedure) -> Bool {
  @outcomes.size == season.lots.size
    and every at, outcome in @outcomes { outcome.is_of(season.lots[at], procedure) }
}

pub fn grade_season(season: Season, procedure: Procedure) -> Grading {
  spec events = Timeline(season, procedure).events
  claim if succeeds {
    result.is_of(season, procedure) and Timeline(season, procedure) returns _
  }

  claim if succeeds {
    every at, outcome in result.outcomes {
      outcome.deadline == Timeline(season, procedure).deadlines[at]
    }
  }

  // Every lot ends exactly once.
  claim if succeeds {
    every lot in 0..season.lots.size { result.endings.count(ending => ending.lot == lot) == 1 }
  }

  claim if succeeds {
    result.ends_on_time(events) and result.misses_no_ending(events)
  }

  // A bean that comes after its lot's closing day is never cut, and a lot is only undecided if
  // every bean that came by then was.
  claim if succeeds {
    every sample in season.samples {
      inspection = result.outcomes[sample.lot].inspection
      if sample.date.number > closing_day(season.lots[sample.lot], procedure) {
        inspection.cut < sample.first
      } else {
        not inspection.is_undecided() or sample.last <= inspection.cut
      }
    }
  }

  // Each depot's record comes from its own lots, and sets the level of each lot that begins.
  claim if succeeds {
    every depot: Text {
      result.history_of(depot, procedure)
        == history(depot, events.size, events, season, procedure, result.outcomes)
    }
  }

  claim if succeeds {
    has_levels(result.outcomes, events.size, events, season, procedure)
  }

  claim if succeeds {
    every ending in result.endings { ending.is_true(events, season, procedure, result.outcomes) }
  }

  // Whatever the rules say, a depot is never trusted or suspected for another depot's lots, and
  // never trusted for a lot that failed or ran out.
  claim if succeeds { has_only_earned_levels(season, procedure, result.outcomes) } by {
    levels_are_earned(Timeline(season, procedure), season, procedure, result.outcomes)
  }

  // No flawed bean is taken for a sound one. A season is only refused for a defect that isn't
  // ranked on its sample's date.
  claim if succeeds { ranks_every_flaw(season, procedure) } by {
    known_defects_are_ranked(season, procedure)
  }

  claim if succeeds { result.ranks_every_cut_flaw(season, procedure) } by {
    known_defects_are_ranked(season, procedure)
    cut_flaws_are_ranked(result, Timeline(season, procedure).events, season, procedure)
  }

  claim fails == any mention, _ in season.mentions { not is_ranked(mention, procedure) }

  // A misspelled defect would otherwise make its bean count as sound.
  for mention, line in season.mentions {
    if not procedure.edition_on(mention.date).standard.ranking.has(mention.defect) {
      fail Mistake { line, message: describe_unranked(mention.defect, procedure) }
    }
  }

  var grading = Grading {}
  timeline = Timeline(season, procedure)
  for at, event in timeline.events {
    invariant grading.outcomes.size == lots_begun(events[..at])
    invariant every lot, outcome in grading.outcomes {
      lot < season.lots.size and outcome.is_of(season.lots[lot], procedure)
    }

    invariant every earlier in events[..at] { earlier.lot() < grading.outcomes.size }
    invariant every lot, outcome in grading.outcomes {
      lot < season.lots.size
        and outcome.deadline == timeline.deadlines[lot]
        and 1 <= outcome.inspection.cut <= outcome.deadline.in_time
    }

    invariant every ending in grading.endings { ending.lot < grading.outcomes.size }
    invariant every lot, outcome in grading.outcomes {
      grading.endings.count(ending => ending.lot == lot)
        == if outcome.inspection.is_undecided() {
          times_closed(events[..at], lot)
        } else {
          times_brought(events[..at], lot, outcome.inspection.cut)
        }
    }

    invariant grading.ends_on_time(events[..at])
    invariant grading.misses_no_ending(events[..at])
    invariant every depot: Text {
      grading.history_of(depot, procedure)
        == history(depot, at, events, season, procedure, grading.outcomes)
    }

    invariant has_levels(grading.outcomes, at, events, season, procedure)
    invariant every ending in grading.endings {
      ending.is_true(events, season, procedure, grading.outcomes)
    }

    // The event may add an outcome, which leaves the replay of the earlier events as it was.
    spec before = grading.outcomes
    lot = event.lot()
    prove events[..at + 1] == events[..at] + [event]
    prove if lot == before.size {
      times_closed(events[..at], lot) == 0
        and grading.endings.count(ending => ending.lot == lot) == 0
        and every bean: Int { times_brought(events[..at], lot, bean) == 0 }
    }

    grading.handle(event, proof_only(at), season.lots[lot], timeline.deadlines[lot], procedure)
    proof later_lots_change_no_history(at, events, season, procedure, before, grading.outcomes)
  }

  // A lot has ended as often as it has closed or its last cut bean has come, and each happens once.
  prove events[..events.size] == events
  prove every lot, outcome in grading.outcomes {
    times_closed(events, lot) == 1 and times_brought(events, lot, outcome.inspection.cut) == 1
  }

  grading
}

fn describe_unranked(defect: Str, procedure: Procedure) -> Text {
  message = "the procedure has no defect named \"{defect}\""
  adding = procedure.revisions.first_where(each => each.edition.standard.ranking.has(defect))
    else return message
  "{message} before {adding.since}"
}

fn inspect_lot(lot: Lot, deadline: Deadline, procedure: Procedure, level: Level) -> Outcome {
  // The edition in force when the lot began grades it, whenever its other samples came.
  spec own = procedure.edition_on(lot.began)
  claim identical(result.edition, own) and result.level == level and result.deadline == deadline
  claim result.inspection == inspect(lot.beans, deadline.in_time, own.standard, own.plans[level])

  edition = procedure.edition_on(lot.began)
  inspection = inspect(lot.beans, deadline.in_time, edition.standard, edition.plan(level))
  Outcome { edition, level, deadline, inspection }
}

// Nothing that happens after a lot's first sample can change how it's inspected, so its whole
// inspection is worked out then. The depot only learns of it when the lot ends.
fn Grading.handle(
  edit self,
  event: Event,
  at: ProofOnly<Size>,
  lot: Lot,
  deadline: Deadline,
  procedure: Procedure,
) {
  // A lot is inspected at the level that its depot had when its first sample came.
  claim if event.lot() == old @outcomes.size {
    level = (old @depots).get(lot.depot)?.level else procedure.start
    outcome = @outcomes[event.lot()]
    identical(@outcomes, old @outcomes + [outcome])
      and outcome.level == level
      and outcome.deadline == deadline
      and outcome.is_of(lot, procedure)
  } else {
    identical(@outcomes, old @outcomes)
  }

  // Only a lot's final event ends it, and adds it to its depot's record.
  spec before = (old self).history_of(lot.depot, procedure)
  spec rules = procedure.edition_on(event.date()).rules
  claim if is_final(event, @outcomes) {
    entry = entry_for(lot, @outcomes[event.lot()])
    @history_of(lot.depot, procedure) == before.after(entry, rules)
      and @endings.last() is some(ending)
      and @endings == old @endings + [ending]
      and (ending.lot, ending.event, ending.date) == (event.lot(), at, event.date())
      and ending.is_disregarded == before.disregards(entry)
      and before.reports(ending.switch, entry, rules)
  } else {
    @history_of(lot.depot, procedure) == before and @endings == old @endings
  }

  claim every other: Text {
    other == lot.depot or @depots.get(other) == (old @depots).get(other)
  }

  edit depot = @depots.get_or_insert(lot.depot, Depot(procedure.start))
  if event.lot() == @outcomes.size {
    @outcomes.push(inspect_lot(lot, deadline, procedure, depot.level))
  }

  outcome = @outcomes[event.lot()]
  if ends(event, outcome.inspection) {
    entry = Entry { lot: lot.name, level: outcome.level, verdict: outcome.inspection.verdict() }
    is_disregarded = depot.disregards(entry)
    switch = depot.add(entry, procedure.edition_on(event.date()).rules)
    @endings.push(Ending {
      lot: event.lot(),
      event: at,
      date: event.date(),
      is_disregarded,
      switch,
    })
  }
}

// A graded lot ends when its last cut bean arrives. Any other stays open until it closes.
fn ends(event: Event, inspection: Inspection) -> Bool {
  match event {
    :sample(sample) =>
      not inspection.is_undecided() and sample.first <= inspection.cut <= sample.last
    :closing(_, _) => inspection.is_undecided()
  }
}
