// Writes one lot's grade, with the counts and limits that led to it.
import unicode
import ./beans { BeanCount, Beans, Counts, Flaw }
import ./depots { Switch }
import ./grades { Finding, Grade, Limit, Margin, Tally, is_at_most, is_best, meets }
import ./grading { Ending, Outcome }
import ./procedures { Procedure }
import ./seasons { Lot }
import ./timeline { Deadline }

pub fn describe_lot(lot: Lot, outcome: Outcome, ending: Ending, procedure: Procedure) -> Text {
  proved require outcome.is_of(lot, procedure)

  ranking = procedure.ranking_over(lot.began, ending.date)
  var lines: List<Text> = [describe_inspection(lot, outcome, ending, procedure)]
  if late_beans(lot, outcome.deadline) is some(line) { lines.push(line) }
  for line in draws_table(lot, outcome, ranking).lines() { lines.push(line) }
  if outcome.inspection.decision is :graded(rank, _) {
    standard = outcome.edition.standard
    counts = lot.beans.count(standard.ranking, outcome.inspection.cut)
    lines += reasons(standard.grades, rank, counts)
  } else {
    lines.push(shortfall(outcome))
  }

  lines += beans_counted_once(lot.beans, outcome.inspection.cut, ranking)
  if effect_on_depot(lot.depot, ending) is some(line) { lines.push(line) }
  "{lot.depot} lot {lot.name}: {headline(outcome)}\n  {lines.join("\n  ")}\n"
}

pub fn headline(outcome: Outcome) -> Text {
  :graded(rank, _) = outcome.inspection.decision else return "undecided"
  "grade {outcome.edition.standard.grades[rank].name}, {outcome.inspection.verdict()}"
}

fn describe_inspection(lot: Lot, outcome: Outcome, ending: Ending, procedure: Procedure) -> Text {
  var regime = "{outcome.level} inspection"
  if procedure.revision_on(lot.began) is some(at) {
    regime.add(" as revised {procedure.revisions[at].since}")
  }

  dates = cutting_dates(lot, outcome, ending)
  "Under {regime}, {dates}. Cut {outcome.inspection.cut} of {lot.beans.supplied} beans."
}

// An undecided lot ends on its closing day, which may be long after its last sample was cut.
fn cutting_dates(lot: Lot, outcome: Outcome, ending: Ending) -> Text {
  last_cut = if outcome.inspection.is_undecided() { outcome.deadline.latest } else { ending.date }
  if last_cut == lot.began { "on {lot.began}" } else { "{lot.began} to {last_cut}" }
}

fn late_beans(lot: Lot, deadline: Deadline) -> Text? {
  late = lot.beans.supplied - deadline.in_time
  if late <= 0 { return none }
  "{late.with_noun("bean")} came after {deadline.day}, too late to count."
}

// Returns each defect by rank, and then the other tallies that a grade limits.
fn shown_tallies(ranking: [Text], grades: [Grade]) -> List<Tally> {
  var tallies = ranking.map(name => Tally { name, defects: [name] })
  for grade in grades {
    for limit in grade.limits {
      // Unlike `push_unique`, this only copies a tally that's new.
      if not tallies.has(limit.tally) { tallies.push(limit.tally) }
    }
  }

  tallies
}

// Has a row of running totals for each draw, including any that was only partly supplied.
fn draws_table(lot: Lot, outcome: Outcome, ranking: [Text]) -> Text {
  inspection = outcome.inspection
  grades = outcome.edition.standard.grades
  plan = outcome.plan()
  tallies = shown_tallies(ranking, grades)
  var rows: List<List<Text>> = [["beans"]]
  rows[0] += tallies.map(tally => tally.name)
  var shown = 0
  for at, finding in inspection.findings {
    counts = lot.beans.count(ranking, plan[at].total)
    words = describe_finding(finding, grades[finding.rank], counts, plan[at].margin)
    rows.push(counts_row(counts, tallies, words))
    shown = counts.cut
  }

  if inspection.cut > shown {
    counts = lot.beans.count(ranking, inspection.cut)
    rows.push(counts_row(counts, tallies, "not a full draw"))
  }

  unicode.format_table(rows, List.filled(tallies.size + 1, unicode.Align.right))
}

fn counts_row(counts: Counts, tallies: [Tally], words: Str) -> List<Text> {
  ["{counts.cut}"] + tallies.map(tally => "{counts.total(tally.defects)}") + [words]
}

// Returns the words that the table has beside the lot's last full draw, if it has had one.
pub fn describe_last_draw(lot: Lot, outcome: Outcome) -> Text? {
  standard = outcome.edition.standard
  finding = try outcome.inspection.findings.last()
  draw = outcome.plan()[outcome.inspection.findings.size - 1]
  counts = lot.beans.count(standard.ranking, draw.total)
  describe_finding(finding, standard.grades[finding.rank], counts, draw.margin)
}

fn describe_finding(finding: Finding, grade: Grade, counts: Counts, margin: Margin) -> Text {
  if finding.is_settled { return "settled" }
  near = grade.limits.filter(limit => limit.standing(counts, margin) is :borderline)
  "borderline for {grade.name} on {near.map(limit => limit.tally.name).join(", ")}"
}

// Says which limits ruled out each better grade, and how the lot met those of its own.
fn reasons(grades: [Grade], rank: Size, counts: Counts) -> List<Text> {
  proved require is_best(counts, grades, rank, 0)
  claim result.size == rank + if grades[rank].limits.is_empty() { 0 } else { 1 }

  var lines = grades[..rank].map(grade => {
    broken = broken_limits(grade, counts).map(limit => against_limit(limit, counts))
    "Misses {grade.name}: {broken.join(", ")}"
  })

  awarded = grades[rank]
  if not awarded.limits.is_empty() {
    // So each of these is printed with "<=".
    prove every limit in awarded.limits { is_at_most(counts, limit.tally, limit.most.units) }
    met = awarded.limits.map(limit => against_limit(limit, counts))
    lines.push("Meets {awarded.name}: {met.join(", ")}")
  }

  lines
}

fn broken_limits(missed: Grade, counts: Counts) -> List<Limit> {
  proved require not meets(counts, missed, 0)
  claim not result.is_empty()
  claim result
    == missed.limits.filter(limit => not is_at_most(counts, limit.tally, limit.most.units))

  missed.limits.filter(limit => limit.standing(counts, Margin {}) is :clearly_over)
}

// The limit is shown in whole beans, since a rounded percentage can seem to meet one that it
// breaks.
fn allowed_beans(limit: Limit, cut: BeanCount) -> Int {
  claim result * 10_000 <= limit.most.units * cut < (result + 1) * 10_000

  cut.mul_div(limit.most.units, 10_000, :floor)
    else panic("a share of the beans is no more than all of them")
}

fn against_limit(limit: Limit, counts: Counts) -> Text {
  // The sign agrees both with the grading and with the numbers on each side of it.
  spec is_met = is_at_most(counts, limit.tally, limit.most.units)
  spec found = counts.found.count(defect => limit.tally.defects.has(defect))
  spec most = allowed_beans(limit, counts.cut)
  claim is_met == (found <= most)
  claim result.starts_with("{limit.tally.name} {found} {if is_met { "<=" } else { ">" }} {most} (")

  total = counts.total(limit.tally.defects)
  allowed = allowed_beans(limit, counts.cut)
  sign = if total <= allowed { "<=" } else { ">" }
  "{limit.tally.name} {total} {sign} {allowed} ({limit.most.text().without_trailing_zeros()}%)"
}

fn shortfall(outcome: Outcome) -> Text {
  inspection = outcome.inspection
  short = "{inspection.missing().with_noun("bean")} short of draw {inspection.findings.size + 1}"
  "The samples ran out {short}, due by {outcome.deadline.day}."
}

// Has a line for each bean that was cut and has several defects.
fn beans_counted_once(beans: Beans, cut: BeanCount, ranking: [Text]) -> List<Text> {
  beans.flaws.filter_map(flaw => {
    if flaw.number <= cut and flaw.defects.size > 1 { counted_once(flaw, ranking) } else { none }
  })
}

fn counted_once(flaw: Flaw, ranking: [Text]) -> Text {
  highest = flaw.highest(ranking) else panic("a season with an unranked defect is refused")
  others = flaw.defects.filter(defect => defect != highest)
  "Bean #{flaw.number} counts as {highest}, and not as {others.join(" or ")}."
}

// A lot that's left out of its depot's record can't switch it.
fn effect_on_depot(depot: Str, ending: Ending) -> Text? {
  if ending.is_disregarded {
    return "{depot} has since gone strict, so this light pass is left out of its record."
  }

  describe_switch(depot, try ending.switch)
}

fn describe_switch(depot: Str, switch: Switch) -> Text {
  rule = switch.rule
  condition = "{rule.at_least} of the last {rule.window.with_noun("lot")} {rule.counted.words}"
  "{depot} switches to {rule.counted.switches_to}: {condition} ({switch.lots.join(", ")})."
}
