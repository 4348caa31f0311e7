// Compares how many beans several procedures need on one season, and where their grades differ.
import unicode { Align }
import ./evidence { headline }
import ./grading { Grading }
import ./inspection { Inspection, Plan }
import ./procedures { Procedure }
import ./report { totals_cells, totals_headings }
import ./seasons { Season }

// One procedure's own run over the season, with its own depot records.
pub data Trial { name: Text, procedure: Procedure, grading: Grading }

// A range of beans. Draws that nobody supplied can add up to more than an Int holds.
data Need { least: i128, most: i128 }

// An undecided lot needs at least the draw that ran out, and at most every draw.
fn lot_need(inspection: Inspection, plan: Plan) -> Need {
  claim result.least == inspection.cut + inspection.missing()
  claim result.most
    == if inspection.is_undecided() { plan[plan.size - 1].total } else { result.least }

  least = i128(inspection.cut) + i128(inspection.missing())
  Need {
    least,
    most: if inspection.is_undecided() { i128(plan[plan.size - 1].total) } else { least },
  }
}

// The most beans that the lot at this position could need, which is all of its draws if it's open.
spec fn most_needed(season: Season, trial: Trial, at: Int) -> Int {
  lot = season.lots.get(at) else return 0
  outcome = trial.grading.outcomes.get(at) else return 0
  plan = trial.procedure.edition_on(lot.began).plans.get(outcome.level) else return 0
  if outcome.inspection.is_undecided() { plan[plan.size - 1].total } else { outcome.inspection.cut }
}

fn season_need(season: Season, trial: Trial) -> Need {
  proved require trial.grading.is_of(season, trial.procedure)
  spec outcomes = trial.grading.outcomes
  claim result.least
    == outcomes.sum(outcome => outcome.inspection.cut + outcome.inspection.missing())
  claim result.most == range_list(0, season.lots.size).sum(at => most_needed(season, trial, at))

  // Running out never makes a procedure look cheap, and the need is exact if no lot ran out.
  spec cut = outcomes.sum(outcome => outcome.inspection.cut)
  spec undecided = outcomes.count(outcome => outcome.inspection.is_undecided())
  claim cut + undecided <= result.least <= result.most
  claim if undecided == 0 { result.most == cut }

  var total = Need { least: 0, most: 0 }
  for at, outcome in trial.grading.outcomes {
    // The totals so far meet each of the claims.
    invariant total.least
      == outcomes[..at].sum(each => each.inspection.cut + each.inspection.missing())
    invariant total.most == range_list(0, at).sum(lot => most_needed(season, trial, lot))
    invariant outcomes[..at].sum(each => each.inspection.cut)
        + outcomes[..at].count(each => each.inspection.is_undecided())
      <= total.least
      <= total.most
    invariant outcomes[..at].count(each => each.inspection.is_undecided()) > 0
      or total.most == outcomes[..at].sum(each => each.inspection.cut)

    need = lot_need(outcome.inspection, outcome.plan())
    total.least += need.least
    total.most += need.most
  }

  total
}

fn with_commas(beans: i128) -> Text {
  if beans < 1000 {
    "{beans}"
  } else {
    "{with_commas(beans / 1000)},{Int(beans % 1000).zero_pad(3)}"
  }
}

fn span(need: Need) -> Text {
  Need { least, most } = need
  if least == most { with_commas(least) } else { "{with_commas(least)} to {with_commas(most)}" }
}

// How one need compares with another. `either_way` has the most that it could save or cost.
type Difference = same | fewer(Need) | more(Need) | either_way(fewer: i128, more: i128)

// Whether the difference allows for needing `extra` more beans, which is negative for a saving.
spec fn Difference.allows(self, extra: Int) -> Bool {
  match self {
    :same => extra == 0
    :fewer(saving) => saving.least <= -extra <= saving.most
    :more(cost) => cost.least <= extra <= cost.most
    :either_way(fewer, more) => -fewer <= extra <= more
  }
}

fn difference(need: Need, baseline: Need) -> Difference {
  proved require need.least <= need.most, baseline.least <= baseline.most

  // It covers all that the two ranges allow, and nothing else.
  claim every extra: i128 {
    result.allows(extra) == (need.least - baseline.most <= extra <= need.most - baseline.least)
  }

  // Nothing is called cheaper if it could cost more, or dearer if it could cost less.
  claim (result is :fewer(_)) == (need.most <= baseline.least and need.least < baseline.most)
  claim (result is :more(_)) == (need.least >= baseline.most and need.most > baseline.least)
  claim (result is :same) == (need.least == need.most and need == baseline)

  low = need.least - baseline.most
  high = need.most - baseline.least
  if low == 0 and high == 0 { return :same }
  if high <= 0 { return :fewer(Need { least: -high, most: -low }) }
  if low >= 0 { return :more(Need { least: low, most: high }) }
  :either_way(-low, high)
}

fn Difference.words(self) -> Text {
  match self {
    :same => "the same"
    :fewer(saving) => "{span(saving)} fewer"
    :more(cost) => "{span(cost)} more"
    :either_way(fewer, more) => "from {with_commas(fewer)} fewer to {with_commas(more)} more"
  }
}

// The first trial is the one that the others are measured against.
pub fn comparison_report(season: Season, trials: [Trial]) -> Text {
  require trials.size > 0
  proved require every trial in trials { trial.grading.is_of(season, trial.procedure) }

  supplied = season.lots.sum(lot => lot.beans.supplied)
  var text = "{season.lots.size.with_noun("lot")}, with {supplied.with_noun("bean")} supplied.\n\n"
  text.add(needs_table(season, trials))
  if trials.any(trial => trial.grading.outcomes.any(outcome => outcome.inspection.is_undecided())) {
    text.add("\nAn undecided lot needs at least the draw that ran out, and at most every draw.\n")
    text.add("Deciding it could also change how its depot's later lots are inspected.\n")
  }

  text + "\n" + disagreements(season, trials)
}

fn needs_table(season: Season, trials: [Trial]) -> Text {
  proved require every trial in trials { trial.grading.is_of(season, trial.procedure) }

  needs = trials.map(trial => season_need(season, trial))
  var rows: List<List<Text>> = [
    ["procedure"] + totals_headings + ["beans needed", "against the first"],
  ]
  for at, trial in trials {
    var row = [trial.name] + totals_cells(trial.grading.outcomes)
    row.push(span(needs[at]))
    if at > 0 { row.push(difference(needs[at], needs[0]).words()) }
    rows.push(row)
  }

  unicode.format_table(rows, [Align.left] + List.filled(totals_headings.size + 1, Align.right))
}

fn disagreements(season: Season, trials: [Trial]) -> Text {
  var rows = List<List<Text>>()
  for at, lot in season.lots {
    results = trials.map(trial => headline(trial.grading.outcomes[at]))
    if results.any(each => each != results[0]) { rows.push([lot.depot, lot.name] + results) }
  }

  if rows.is_empty() {
    return "Every lot has the same result under each procedure.\n"
  }

  heading: List<Text> = ["depot", "lot"] + trials.map(trial => trial.name)
  "The results differ on {rows.size.with_noun("lot")}:\n"
    + unicode.format_table([heading] + rows, [])
}
