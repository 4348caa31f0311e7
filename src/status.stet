// How a season stands on a date, after that day's samples and before its closings. It's all read
// from the grading of the samples so far, in which each lot that's still open goes on to close.
part status_proofs

import ./beans { BeanCount, Beans }
import ./days { Day }
import ./depots { Depot, Entry, History }
import ./grading { Ending, Grading, entry_for, history, is_final }
import ./inspection { Inspection, Plan, Standard, Verdict, inspect }
import ./procedures { Procedure }
import ./seasons { Season }
import ./timeline { Event, Timeline, are_in_order, closing_day }

fn is_to_come(ending: Ending, grading: Grading, date: Day) -> Bool {
  grading.outcomes[ending.lot].inspection.is_undecided() and ending.date >= date
}

// Returns how each open lot will end if no more samples come, in the order in which they'd close.
pub fn closings_to_come(grading: Grading, date: Day) -> List<Ending> {
  grading.endings.filter(ending => is_to_come(ending, grading, date))
}

// How many more beans complete an open lot's next draw, and how many complete all of its draws.
pub data Request { send: BeanCount, at_most: BeanCount }

pub fn request(inspection: Inspection, plan: Plan) -> Request {
  Request { send: inspection.missing(), at_most: plan[plan.size - 1].total - inspection.cut }
}

// `since` is the day of the depot's last switch. `results` has those of all its lots that have
// ended, whether or not they're in its record.
pub data Progress { depot: Depot, since: Day? = none, results: List<Verdict> = [], open: Size = 0 }

// The grading's own depots have taken in the closings to come, so their records are built again.
pub fn progress_by_depot(
  season: Season,
  procedure: Procedure,
  grading: Grading,
  date: Day,
) -> Map<Text, Progress> {
  proved require is_graded_until(date, grading, season, procedure)

  // Each depot has the level and the record that grading gives it after that day's samples.
  spec events = Timeline(season, procedure).events
  spec now = events.count(event => has_happened(event, date))
  claim every depot: Text {
    history_in(result, depot, procedure)
      == history(depot, now, events, season, procedure, grading.outcomes)
  }

  proof what_has_happened_comes_first(events, date)
  proof nothing_ends_before_the_first(now, grading, events, season, procedure)
  var by_depot = Map<Text, Progress>()
  for at, ending in grading.endings {
    invariant every depot: Text {
      history_in(by_depot, depot, procedure)
        == history(depot, reached(at, now, grading), events, season, procedure, grading.outcomes)
    }

    prove is_to_come(ending, grading, date) == (ending.event >= now)
    proof only_endings_change_a_history(at, now, grading, events, season, procedure)
    lot = season.lots[ending.lot]
    outcome = grading.outcomes[ending.lot]
    edit progress = by_depot.get_or_insert(lot.depot, Progress { depot: Depot(procedure.start) })
    if is_to_come(ending, grading, date) {
      progress.open += 1
    } else {
      entry = Entry { lot: lot.name, level: outcome.level, verdict: outcome.inspection.verdict() }
      switch = progress.depot.add(entry, procedure.edition_on(ending.date).rules)
      if switch is not none { progress.since = ending.date }
      progress.results.push(entry.verdict)
    }
  }

  by_depot
}
