// Runs a procedure over a season's samples in order, carrying each depot's record forward.
import time
import ./depots { Depot, Entry, Level, Switch }
import ./inspection { Inspection, inspect }
import ./procedures { Procedure }
import ./samples { Lot, Mistake, Sample, Season }

// A lot's inspection, and the level that its depot was at when it began.
pub data Outcome { level: Level, inspection: Inspection }

// The end of the inspection of the lot at position `lot`, and what it did to the depot's record.
pub data Ending { lot: Size, date: time.Date, is_disregarded: Bool, switch: Switch? }

pub data Grading {
  outcomes: List<Outcome> = [],  // in the order of the season's lots
  endings: List<Ending> = [],    // in the order in which they happened
  depots: Map<Text, Depot> = Map(),
}

pub fn grade_season(season: Season, procedure: Procedure) -> Grading {
  claim if succeeds {
    every at, outcome in result.outcomes {
      outcome.inspection == inspect_lot(season.lots[at], procedure, outcome.level)
    }
  }

  // A misspelled defect would otherwise make its bean count as sound.
  for defect, line in season.defects {
    if not procedure.original.standard.ranking.has(defect) {
      fail Mistake { line, message: "the procedure has no defect named \"{defect}\"" }
    }
  }

  var grading = Grading {}
  for sample in season.samples { grading.receive(sample, season.lots[sample.lot], procedure) }
  grading
}

fn inspect_lot(lot: Lot, procedure: Procedure, level: Level) -> Inspection {
  // The edition in force when the lot began grades it, whenever its other samples came.
  claim result == inspect(
    lot.beans,
    procedure.edition_on(lot.began).standard,
    procedure.edition_on(lot.began).plans[level],
  )

  edition = procedure.edition_on(lot.began)
  inspect(lot.beans, edition.standard, edition.plan(level))
}

// Nothing that happens after a lot's first sample can change how it's inspected, so its whole
// inspection is worked out then. The depot only learns of it when the last bean to be cut arrives.
fn Grading.receive(edit self, sample: Sample, lot: Lot, procedure: Procedure) {
  // A lot is inspected at the level that its depot had when its first sample came.
  claim if sample.lot == old @outcomes.size {
    level = (old @depots).get(lot.depot)?.level else procedure.start
    @outcomes == old @outcomes + [Outcome { level, inspection: inspect_lot(lot, procedure, level) }]
  } else {
    @outcomes == old @outcomes
  }

  claim every other: Text {
    other == lot.depot or @depots.get(other) == (old @depots).get(other)
  }

  edit depot = @depots.get_or_insert(lot.depot, Depot(procedure.start))
  if sample.lot == @outcomes.size {
    level = depot.level
    @outcomes.push(Outcome { level, inspection: inspect_lot(lot, procedure, level) })
  }

  outcome = @outcomes[sample.lot]
  if sample.first <= outcome.inspection.cut <= sample.last {
    entry = Entry { lot: lot.name, level: outcome.level, verdict: outcome.inspection.verdict }
    is_disregarded = depot.disregards(entry)
    switch = depot.add(entry, procedure.edition_on(sample.date).rules)
    @endings.push(Ending { lot: sample.lot, date: sample.date, is_disregarded, switch })
  }
}
