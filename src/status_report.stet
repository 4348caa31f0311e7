// The daily report: which lots need more beans.
import unicode
import ./days { Day }
import ./evidence { describe_last_draw }
import ./grading { Ending, Grading, Outcome }
import ./procedures { Procedure }
import ./samples { Lot, Season }
import ./status { closings_to_come, request }

// The season has no samples from after `date`.
pub fn status_report(season: Season, procedure: Procedure, grading: Grading, date: Day) -> Text {
  closings = closings_to_come(grading, date)
  var parts = List<Text>()
  parts.push("{count_words(closings.size)} open on {date}.\n")
  if not closings.is_empty() { parts.push(lots_table(closings, season, procedure, grading)) }
  parts.join("\n")
}

fn count_words(lots: Size) -> Text {
  match lots {
    0 => "No lots are"
    1 => "1 lot is"
    else => "{lots.with_commas()} lots are"
  }
}

fn lots_table(closings: [Ending], season: Season, procedure: Procedure, grading: Grading) -> Text {
  var rows: List<List<Text>> = [
    ["depot", "lot", "level", "beans", "send", "at most", "due by", "so far"],
  ]
  for closing in closings {
    rows.push(lot_row(season.lots[closing.lot], grading.outcomes[closing.lot], procedure))
  }

  unicode.format_table(rows, [:left, :left, :left, :right, :right, :right])
}

fn lot_row(lot: Lot, outcome: Outcome, procedure: Procedure) -> List<Text> {
  Outcome { level, deadline, inspection } = outcome
  edition = procedure.edition_on(lot.began)
  plan = edition.plan(level)
  wanted = request(inspection, plan)
  [
    lot.depot,
    lot.name,
    level.name,
    lot.beans.supplied.with_commas(),
    wanted.send.with_commas(),
    wanted.at_most.with_commas(),
    "{deadline.day}",
    describe_last_draw(lot, inspection, edition.standard, plan) else "no full draw",
  ]
}
