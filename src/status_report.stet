// The daily report: which lots need more beans, and how each depot's next lot is inspected.
import unicode
import ./days { Day }
import ./depots { Depot, Rule }
import ./evidence { describe_last_draw }
import ./grading { Ending, Grading, Outcome }
import ./inspection { Verdict }
import ./procedures { Edition, Procedure }
import ./seasons { Lot, Season }
import ./status { Progress, closings_to_come, is_graded_until, progress_by_depot, request }

pub fn status_report(season: Season, procedure: Procedure, grading: Grading, date: Day) -> Text {
  proved require is_graded_until(date, grading, season, procedure)

  closings = closings_to_come(grading, date)
  by_depot = progress_by_depot(season, procedure, grading, date)
  var parts = List<Text>()
  parts.push("{count_words(closings.size)} open on {date}.\n")
  if not closings.is_empty() { parts.push(lots_table(closings, season, grading)) }
  if not by_depot.is_empty() {
    parts.push(depots_table(by_depot, procedure.edition_on(date)))
  }

  warnings = closings.filter_map(closing => warning(season.lots[closing.lot], closing))
  if not warnings.is_empty() { parts.push(warnings.join("")) }
  parts.join("\n")
}

fn count_words(lots: Size) -> Text {
  match lots {
    0 => "No lots are"
    1 => "1 lot is"
    else => "{lots.with_commas()} lots are"
  }
}

fn lots_table(closings: [Ending], season: Season, grading: Grading) -> Text {
  var rows: List<List<Text>> = [
    ["depot", "lot", "level", "beans", "send", "at most", "due by", "so far"],
  ]
  for closing in closings {
    rows.push(lot_row(season.lots[closing.lot], grading.outcomes[closing.lot]))
  }

  unicode.format_table(rows, [:left, :left, :left, :right, :right, :right])
}

fn lot_row(lot: Lot, outcome: Outcome) -> List<Text> {
  wanted = request(outcome.inspection, outcome.plan())
  [
    lot.depot,
    lot.name,
    outcome.level.name,
    lot.beans.supplied.with_commas(),
    wanted.send.with_commas(),
    wanted.at_most.with_commas(),
    "{outcome.deadline.day}",
    describe_last_draw(lot, outcome) else "no full draw",
  ]
}

fn depots_table(by_depot: Map<Text, Progress>, edition: Edition) -> Text {
  var rows: List<List<Text>> = [
    [
      "depot", "passed", "failed", "undecided", "open", "level", "since", "first draw",
      "switches after",
    ],
  ]
  for name in by_depot.keys().sorted() { rows.push(depot_row(name, by_depot[name], edition)) }
  unicode.format_table(rows, [:left, :right, :right, :right, :right, :left, :left, :right])
}

fn depot_row(name: Str, progress: Progress, edition: Edition) -> List<Text> {
  Progress { depot, since, results, open } = progress
  [
    name,
    results.count(verdict => verdict is :passed).with_commas(),
    results.count(verdict => verdict is :failed).with_commas(),
    results.count(verdict => verdict is :undecided).with_commas(),
    open.with_commas(),
    depot.level.name,
    since.map(day => "{day}") else "start",
    edition.plan(depot.level)[0].total.with_commas(),
    switches_after(depot, edition.rules),
  ]
}

fn switches_after(depot: Depot, rules: [Rule]) -> Text {
  ways = Verdict.all.filter_map(verdict => {
    depot.lots_to_switch(verdict, rules).map(lots => "{lots.with_commas()} {verdict}")
  })

  if ways.is_empty() { "never" } else { ways.join(" or ") }
}

fn warning(lot: Lot, closing: Ending) -> Text? {
  switch = try closing.switch
  change = "{lot.depot} switches to {switch.rule.counted.switches_to} on {closing.date}"
  "If no more samples come, {change}, when {lot.name} closes.\n"
}
