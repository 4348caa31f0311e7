// The report on one procedure's season: every lot with its evidence, and then each depot's totals.
import unicode { Align }
import ./evidence { describe_lot }
import ./grading { Grading, Outcome }
import ./inspection { Verdict }
import ./procedures { Procedure }
import ./seasons { Season }

pub fn season_report(season: Season, procedure: Procedure, grading: Grading) -> Text {
  proved require grading.is_of(season, procedure)

  var text = ""
  for ending in grading.endings {
    text.add(describe_lot(season.lots[ending.lot], grading.outcomes[ending.lot], ending, procedure))
    text.add("\n")
  }

  text + depots_table(season, grading)
}

fn depots_table(season: Season, grading: Grading) -> Text {
  var by_depot = Map<Text, List<Outcome>>()
  for at, lot in season.lots {
    by_depot.get_or_insert(lot.depot, []).push(grading.outcomes[at])
  }

  var rows: List<List<Text>> = [["depot"] + totals_headings + ["ends on"]]
  for name in by_depot.keys().sorted() {
    rows.push([name] + totals_cells(by_depot[name]) + ["{grading.depots[name].level}"])
  }

  rows.push(["total"] + totals_cells(grading.outcomes))
  unicode.format_table(rows, [Align.left] + List.filled(totals_headings.size, Align.right))
}

pub const totals_headings: List<Text> = [
  "passed", "failed", "undecided", "strict lots", "beans cut",
]

pub fn totals_cells(outcomes: [Outcome]) -> List<Text> {
  totals = [
    count_of(outcomes, :passed),
    count_of(outcomes, :failed),
    count_of(outcomes, :undecided),
    outcomes.count(outcome => outcome.level is :strict),
    outcomes.sum(outcome => outcome.inspection.cut),
  ]

  totals.map(total => total.with_commas())
}

fn count_of(outcomes: [Outcome], verdict: Verdict) -> Int {
  outcomes.count(outcome => outcome.inspection.verdict() == verdict)
}
