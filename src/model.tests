// A slow grader that cuts one bean at a time, written from README.md. It shares no code with the
// real one, which only sees its random procedures and seasons as text.
import random { Rng }
import ./comparison { Trial, comparison_report }
import ./grading { grade_season }
import ./language
import ./report { season_report }
import ./samples { read_season }

const defect_names: List<Text> = ["mouldy", "slaty", "flat"]
const level_names: List<Text> = ["light", "strict"]

// All percentages are whole ones. The limits are on mouldy, and on slaty and flat together.
data Step { beans: Int, under: Int, over: Int }
data Limits { mouldy: Int, other: Int }
data Trigger { at_least: Int, window: Int }

data Rules {
  since: Int,
  ranking: List<Text>,
  limits: List<Limits>,     // for the grades g0 and g1, which pass. g2 fails.
  steps: List<List<Step>>,  // for light, and then strict
  tighten: Trigger,
  tightens_on_undecided: Bool,
  relax: Trigger,
}

data Delivery { day: Int, depot: Int, lot: Int, beans: List<List<Text>> }

fn random_steps(edit rng: Rng) -> List<Step> {
  var steps = List<Step>()
  for _ in 0..rng.below(3) {
    steps.push(Step {
      beans: 1 + rng.below(5),
      under: 5 * rng.below(4),
      over: 5 + 5 * rng.below(4),
    })
  }

  steps + [Step { beans: 1 + rng.below(5), under: 0, over: 0 }]
}

fn random_trigger(edit rng: Rng) -> Trigger {
  at_least = 1 + rng.below(3)
  Trigger { at_least, window: at_least + rng.below(3) }
}

fn random_rules(edit rng: Rng, since: Int) -> Rules {
  var ranking = copy defect_names, limits = List<Limits>(), steps = List<List<Step>>()
  rng.shuffle(edit ranking)
  for _ in 0..2 {
    limits.push(Limits { mouldy: 5 * rng.below(8), other: 5 * rng.below(11) })
    steps.push(random_steps(edit rng))
  }

  tighten = random_trigger(edit rng)
  relax = random_trigger(edit rng)
  Rules { since, ranking, limits, steps, tighten, tightens_on_undecided: rng.below(2) == 0, relax }
}

fn random_delivery(edit rng: Rng) -> Delivery {
  var beans = List<List<Text>>()
  for _ in 0..=rng.below(7) { beans.push(defect_names.filter(_ => rng.below(7) == 0)) }
  day = 1 + rng.below(20)
  Delivery { day, depot: rng.below(2), lot: day / 2 + rng.below(3), beans }
}

fn rules_text(rules: Rules, start: Int) -> Text {
  is_original = rules.since == 0
  var text: Text = if is_original { "" } else { "revised 2026-10-{rules.since.zero_pad(2)}\n" }
  text.add("defects {rules.ranking.join(" > ")}\n")
  if is_original { text.add("tally other = slaty + flat\n") }
  for rank, limits in rules.limits {
    text.add("grade g{rank} passes if mouldy <= {limits.mouldy}% and other <= {limits.other}%\n")
  }

  text.add("grade g2 fails otherwise\n")
  for level, steps in rules.steps {
    text.add("inspection {level_names[level]}\n")
    for step in steps {
      text.add("draw {step.beans} and decide\n")
      if step.over > 0 {
        text.add("if clear by {step.under}% under and {step.over}% over\n")
      }
    }
  }

  if is_original { text.add("start {level_names[start]}\n") }
  counted = if rules.tightens_on_undecided { "did not pass" } else { "failed" }
  text.add("switch to strict when {trigger_text(rules.tighten)} {counted}\n")
  text + "switch to light when {trigger_text(rules.relax)} passed\n"
}

fn trigger_text(trigger: Trigger) -> Text { "{trigger.at_least} of the last {trigger.window} lots" }

fn delivery_text(delivery: Delivery) -> Text {
  var text = "2026-10-{delivery.day.zero_pad(2)},{delivery.depot},{delivery.lot},"
  text.add("{delivery.beans.size},")
  for at, defects in delivery.beans {
    if not defects.is_empty() { text.add("#{at + 1} {defects.join(" + ")};") }
  }

  text + "\n"
}

data Bench {
  rules: Rules,
  level: Int,
  cut: Int = 0,
  mouldy: Int = 0,
  other: Int = 0,
  is_done: Bool,
  rank: Int? = none,
}

fn Bench.grade(self, shift: Int) -> Int {
  for rank, limits in @rules.limits {
    if @mouldy * 100 <= (limits.mouldy + shift) * @cut
        and @other * 100 <= (limits.other + shift) * @cut {
      return rank
    }
  }

  2
}

// Returns the grade, if this bean completes a draw that settles it.
fn Bench.cut_open(edit self, bean: [Text]) -> Int? {
  @cut += 1
  for defect in @rules.ranking {
    if not bean.has(defect) { continue }
    if defect == "mouldy" { @mouldy += 1 } else { @other += 1 }
    break
  }

  var drawn = 0
  for step in @rules.steps[@level] {
    drawn += step.beans
    if drawn == @cut and @grade(-step.under) == @grade(step.over) { return @grade(0) }
  }

  none
}

data History { level: Int, grades: List<Text> = [] }

fn History.note(edit self, grade: Str, lot_level: Int, rules: Rules) {
  passing: List<Text> = ["g0", "g1"]
  if @level == 1 and lot_level == 0 and passing.has(grade) { return }
  @grades.push(grade)
  var counted = copy passing
  if @level == 0 {
    counted = if rules.tightens_on_undecided { ["g2", "none"] } else { ["g2"] }
  }

  trigger = if @level == 0 { rules.tighten } else { rules.relax }
  hits = @grades.last_items(trigger.window).count(each => counted.has(each))
  if counted.has(grade) and hits >= trigger.at_least { self = History { level: 1 - @level } }
}

// `lines` has one for each lot's ending. `benches` is by depot and lot, in the order of beginning.
data Run {
  lines: List<Text>,
  benches: Map<(Int, Int), Bench>,
  ended: List<(Int, Int)>,
  histories: List<History>,
}

fn model(editions: [Rules], start: Int, shuffled: [Delivery]) -> Run {
  var deliveries = List<Delivery>()
  for day in 1..=20 {
    deliveries += shuffled.filter(delivery => delivery.day == day)
  }

  var benches = Map<(Int, Int), Bench>(), lines = List<Text>(), ended = List<(Int, Int)>()
  var histories = List.filled(2, History { level: start })
  for at, delivery in deliveries {
    var rules = copy editions[0]
    for edition in editions {
      if edition.since <= delivery.day { rules = edition }
    }

    key = (delivery.depot, delivery.lot)
    edit history = histories[delivery.depot]
    edit bench = benches.get_or_insert(key, Bench { rules, level: history.level, is_done: false })
    if bench.is_done { continue }
    var grade: Text = "none"
    for bean in delivery.beans {
      if bench.cut_open(bean) is some(rank) {
        grade = "g{rank}"
        bench.rank = rank
        break
      }
    }

    if grade == "none" and deliveries[at + 1..].any(later => (later.depot, later.lot) == key) {
      continue
    }

    bench.is_done = true
    ended.push(key)
    history.note(grade, bench.level, rules)
    levels = "{level_names[bench.level]} {level_names[history.level]}"
    lines.push("{delivery.day} {delivery.depot} {delivery.lot} {grade} {bench.cut} {levels}")
  }

  Run { lines, benches, ended, histories }
}

fn real(source: Str, samples: Str) -> List<Text> {
  season = read_season(samples)
  procedure = language.parse(source)
  graded = grade_season(season, procedure)
  var levels = Map<Text, Text>(), lines = List<Text>()
  for ending in graded.endings {
    lot = season.lots[ending.lot]
    outcome = graded.outcomes[ending.lot]
    edit level = levels.get_or_insert(lot.depot, "{procedure.start}")
    if ending.switch is some(switch) { level = "{switch.rule.counted.switches_to}" }
    grade = outcome.inspection.rank.map(rank => "g{rank}") else "none"
    result = "{grade} {outcome.inspection.cut} {outcome.level} {level}"
    lines.push("{ending.date.day} {lot.depot} {lot.name} {result}")
  }

  lines
}

data Scheme { start: Int, editions: List<Rules> }

fn random_scheme(edit rng: Rng) -> Scheme {
  start = rng.below(2)
  var editions = List<Rules>(), since = 0
  for _ in 0..=rng.below(3) {
    editions.push(random_rules(edit rng, since))
    since += 1 + rng.below(10)
  }

  Scheme { start, editions }
}

fn Scheme.source(self) -> Text { @editions.map(rules => rules_text(rules, @start)).join("") }

fn random_deliveries(edit rng: Rng) -> List<Delivery> {
  var deliveries = List<Delivery>()
  for _ in 0..rng.below(80) { deliveries.push(random_delivery(edit rng)) }
  deliveries
}

fn season_text(deliveries: [Delivery]) -> Text {
  "date,depot,lot,beans,defects\n" + deliveries.map(delivery_text).join("")
}

test "random seasons are graded as they would be one bean at a time" {
  var rng = random.new(u64(each(0..400)))
  scheme = random_scheme(edit rng)
  deliveries = random_deliveries(edit rng)
  expect real(scheme.source(), season_text(deliveries))
    == model(scheme.editions, scheme.start, deliveries).lines
}

table outcome_words(rank: Int?) -> Str {
  none    => "undecided"
  some(0) => "grade g0, passed"
  some(1) => "grade g1, passed"
  else    => "grade g2, failed"
}

// Returns the lines that say which limits a graded lot missed and met.
fn Bench.reasons(self) -> List<Text> {
  awarded = @rank else return []
  var lines = List<Text>()
  for rank, limits in @rules.limits.first_items(awarded + 1) {
    var parts = List<Text>()
    for (name, found, percent) in [
      ("mouldy", @mouldy, limits.mouldy),
      ("other", @other, limits.other),
    ] {
      allowed = @cut * percent / 100
      if rank == awarded { parts.push("{name} {found} <= {allowed} ({percent}%)") }
      if found > allowed { parts.push("{name} {found} > {allowed} ({percent}%)") }
    }

    lines.push("{if rank == awarded { "Meets" } else { "Misses" }} g{rank}: {parts.join(", ")}")
  }

  lines
}

// These seasons are too small for a total to have a comma.
fn totals(benches: [Bench]) -> Text {
  passed = benches.count(bench => bench.rank == 0 or bench.rank == 1)
  failed = benches.count(bench => bench.rank == 2)
  undecided = benches.count(bench => bench.rank is none)
  strict = benches.count(bench => bench.level == 1)
  "{passed} {failed} {undecided} {strict} {benches.sum(bench => bench.cut)}"
}

// Returns the lines that aren't blank, with one space between words.
fn printed_lines(output: Str) -> List<Text> {
  output.lines().filter(line => not line.is_blank()).map(line => line.words().list().join(" "))
}

test "a random season's report has each lot's grade and reasons, and each depot's totals" {
  var rng = random.new(u64(each(400..600)))
  scheme = random_scheme(edit rng)
  deliveries = random_deliveries(edit rng)
  run = model(scheme.editions, scheme.start, deliveries)
  var lots = List<Text>(), table = List<Text>()
  for (depot, lot) in run.ended {
    bench = run.benches[(depot, lot)]
    lots.push("{depot} lot {lot}: {outcome_words(bench.rank)}")
    lots += bench.reasons()
  }

  for depot, history in run.histories {
    own = run.ended.filter(key => key.0 == depot).map(key => run.benches[key])
    if not own.is_empty() {
      table.push("{depot} {totals(own)} {level_names[history.level]}")
    }
  }

  table.push("total {totals(run.benches.values())}")

  season = read_season(season_text(deliveries))
  procedure = language.parse(scheme.source())
  lines = printed_lines(season_report(season, procedure, grade_season(season, procedure)))
  expect lines.filter(line => {
    line.words().get(1) == "lot" or line.starts_with("Meets") or line.starts_with("Misses")
  }) == lots

  expect lines.last_items(table.size + 1)
    == ["depot passed failed undecided strict lots beans cut ends on"] + table
}

// Returns the fewest and the most beans that would finish every lot.
fn Run.need(self) -> (Int, Int) {
  var least = 0, most = 0
  for _, bench in @benches {
    var drawn = 0, enough = 0
    for step in bench.rules.steps[bench.level] {
      drawn += step.beans
      if enough <= bench.cut { enough = drawn }
    }

    least += if bench.rank is none { enough } else { bench.cut }
    most += if bench.rank is none { drawn } else { bench.cut }
  }

  (least, most)
}

fn range_words(low: Int, high: Int) -> Text {
  if low == high { "{low}" } else { "{low} to {high}" }
}

fn saving_words(worst: Int, best: Int) -> Text {
  match (worst.sign(), best.sign()) {
    (0, 0) => "the same"
    (-1, 1) => "from {best} fewer to {-worst} more"
    (-1, _) => "{range_words(-best, -worst)} more"
    else => "{range_words(worst, best)} fewer"
  }
}

test "a random comparison has each procedure's own need, and the lots that differ" {
  var rng = random.new(u64(each(600..800)))
  deliveries = random_deliveries(edit rng)
  season = read_season(season_text(deliveries))
  var runs = List<Run>(), trials = List<Trial>(), needs = List<Text>(), differing = List<Text>()
  for at in 0..3 {
    scheme = random_scheme(edit rng)
    runs.push(model(scheme.editions, scheme.start, deliveries))
    (least, most) = runs[at].need()
    (first_least, first_most) = runs[0].need()
    var row = "p{at} {totals(runs[at].benches.values())} {range_words(least, most)}"
    if at > 0 {
      row.add(" {saving_words(first_least - most, first_most - least)}")
    }

    needs.push(row)

    procedure = language.parse(scheme.source())
    trials.push(Trial { name: "p{at}", procedure, grading: grade_season(season, procedure) })
  }

  for key, bench in runs[0].benches {
    ranks = runs.map(run => run.benches[key].rank)
    if ranks.any(rank => rank != bench.rank) {
      differing.push("{key.0} {key.1} {ranks.map(rank => outcome_words(rank)).join(" ")}")
    }
  }

  lines = printed_lines(comparison_report(season, trials))
  expect lines[2..5] == needs
  expect lines.last_items(differing.size + 1)
    == if differing.is_empty() {
      ["Every lot has the same result under each procedure."]
    } else {
      ["depot lot p0 p1 p2"] + differing
    }
}
