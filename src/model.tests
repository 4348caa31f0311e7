// A slow grader that cuts one bean at a time, written from README.md. It shares no code with the
// real one, which only sees its random procedures and seasons as text.
import random { Rng }
import scan
import ./days { Day }
import ./fixtures { Graded, compare_files, grade_files }
import ./grading { Outcome }
import ./inspection { Inspection }
import ./language
import ./report { season_report }
import ./seasons { Mistake }
import ./status_report { status_report }

const defect_names: List<Text> = ["mouldy", "slaty", "flat"]
const added_names: List<Text> = ["smoky", "hammy"]  // only a revision ranks these

type Level = light | strict

fn Level.other(self) -> Level {
  if self is :light { :strict } else { :light }
}

// How a lot ends. The grades come first, from best to worst.
table Result | verdict: Str | words: Str {
  g0         | "passed"     | "grade g0, passed"
  g1         | "passed"     | "grade g1, passed"
  g2         | "failed"     | "grade g2, failed"
  undecided  | "undecided"  | "undecided"
}

// Slaty and flat beans share a limit, and every other defect has its own.
fn tally_of(defect: Str) -> Text {
  if defect is "slaty" | "flat" { "other" } else { defect }
}

// Percentages are in hundredths.
data Limit { tally: Text, most: Int }
data Step { beans: Int, under: Int, over: Int }
data Trigger { at_least: Int, window: Int, words: Text }

// The parts that a revision can restate.
type Part = ranking | limits | steps(level: Level) | closing | triggers(level: Level)

const parts: List<Part> = [
  :ranking,
  :limits,
  :steps(:light),
  :steps(:strict),
  :closing,
  :triggers(:light),
  :triggers(:strict),
]

data Edition {
  since: Int = 0,
  stated: List<Part> = [],
  ranking: List<Text> = defect_names,
  limits: List<List<Limit>> = [],  // for the grades g0 and g1, which pass. g2 fails.
  steps: Map<Level, List<Step>> = Map(),
  days_open: Int? = none,                       // if any edition has given them
  triggers: Map<Level, List<Trigger>> = Map(),  // by the level that they switch to
}

data Delivery { day: Int, depot: Int, lot: Int, beans: List<List<Text>> }

// Most are round, so that a count often lands exactly on a limit.
fn random_percent(edit rng: Rng, fives: Int) -> Int {
  500 * rng.below(fives) + if rng.below(3) == 0 { rng.below(500) } else { 0 }
}

fn random_steps(edit rng: Rng) -> List<Step> {
  var steps = List<Step>()
  for _ in 0..rng.below(3) {
    under = random_percent(edit rng, 4)
    over = if under == 0 { 500 + random_percent(edit rng, 4) } else { random_percent(edit rng, 5) }
    steps.push(Step { beans: 1 + rng.below(5), under, over })
  }

  steps + [Step { beans: 1 + rng.below(5), under: 0, over: 0 }]
}

fn random_triggers(edit rng: Rng, level: Level) -> List<Trigger> {
  tightening: List<Text> = ["failed", "were undecided", "did not pass"]
  var triggers = List<Trigger>()
  for _ in 0..rng.below(4) {
    at_least = 1 + rng.below(3)
    words: Text = if level is :light { "passed" } else { tightening[rng.below(3)] }
    triggers.push(Trigger { at_least, window: at_least + rng.below(3), words })
  }

  triggers
}

fn random_limits(edit rng: Rng, ranking: [Text]) -> List<List<Limit>> {
  List.filled_by(2, _ => {
    names = added_names.filter(name => ranking.has(name) and rng.below(3) > 0)
    var limits: List<Limit> = [
      Limit { tally: "mouldy", most: random_percent(edit rng, 8) },
      Limit { tally: "other", most: random_percent(edit rng, 11) },
    ]
    for tally in names {
      limits.push(Limit { tally, most: random_percent(edit rng, 8) })
    }

    limits
  })
}

// Returns what's wrong with the grades, in the words of the mistake.
fn Edition.mistake(self) -> Text? {
  for rank, limits in @limits {
    is_limited = @ranking.map(defect => limits.any(limit => limit.tally == tally_of(defect)))
    for at, defect in @ranking {
      if not is_limited[at] and is_limited[at..].has(true) {
        return "grade g{rank} has to limit {defect}, which is ranked above a defect that it limits"
      }
    }
  }

  is_repeat = @limits[0].all(better => {
    @limits[1].any(own => own.tally == better.tally and own.most <= better.most)
  })

  if is_repeat {
    "no lot can get grade g1, since any that meets it gets g0 or better"
  } else {
    none
  }
}

// Restates the grades if they'd be refused, so that any ranking can still be drawn.
fn with_sound_limits(edit rng: Rng, take edition: Edition) -> Edition {
  var sound = edition
  while sound.mistake() is not none {
    sound.limits = random_limits(edit rng, sound.ranking)
    sound.stated = parts.filter(part => part == :limits or sound.stated.has(part))
  }

  sound
}

// The original states every part, though it may leave out its closing. A revision states about
// half.
fn random_draft(edit rng: Rng, since: Int, earlier: Edition) -> Edition {
  var edition = Edition {
    ..earlier,
    since,
    stated: parts.filter(_ => since == 0 or rng.below(2) == 0),
  }

  for part in copy edition.stated {
    match part {
      :ranking => {
        for name in added_names {
          if since > 0 and rng.below(3) > 0 { _ = edition.ranking.push_unique(name) }
        }

        rng.shuffle(edit edition.ranking)
      }
      :limits => edition.limits = random_limits(edit rng, edition.ranking)
      :steps(level) => edition.steps[level] = random_steps(edit rng)
      :closing => if since > 0 or rng.below(4) > 0 { edition.days_open = rng.below(6) }
      :triggers(level) => edition.triggers[level] = random_triggers(edit rng, level)
    }
  }

  edition
}

fn random_edition(edit rng: Rng, since: Int, earlier: Edition) -> Edition {
  draft = random_draft(edit rng, since, earlier)
  with_sound_limits(edit rng, draft)
}

// It may have any defect that every one of the schemes ranks on that day.
fn random_bean(edit rng: Rng, day: Int, schemes: [Scheme]) -> List<Text> {
  (defect_names + added_names).filter(name => {
    rng.below(7) == 0 and schemes.all(scheme => edition_on(day, scheme.editions).ranking.has(name))
  })
}

fn random_delivery(edit rng: Rng, schemes: [Scheme]) -> Delivery {
  day = 1 + rng.below(20)
  var beans = List<List<Text>>()
  for _ in 0..=rng.below(7) { beans.push(random_bean(edit rng, day, schemes)) }
  Delivery { day, depot: rng.below(2), lot: day / 2 + rng.below(3), beans }
}

fn percent_text(hundredths: Int) -> Text {
  if hundredths % 100 == 0 { return "{hundredths / 100}%" }
  if hundredths % 10 == 0 { return "{hundredths / 100}.{hundredths % 100 / 10}%" }
  "{hundredths / 100}.{(hundredths % 100).zero_pad(2)}%"
}

fn step_text(step: Step) -> Text {
  draw = "draw {step.beans} and decide"
  if step.under == 0 and step.over == 0 { return "{draw}\n" }
  if step.under == step.over { return "{draw} if clear by {percent_text(step.under)}\n" }
  "{draw} if clear by {percent_text(step.under)} under and {percent_text(step.over)} over\n"
}

fn part_text(edition: Edition, part: Part) -> Text {
  match part {
    :ranking => "defects {edition.ranking.join(" > ")}\n"
    :limits => {
      var text = ""
      for rank, limits in edition.limits {
        written = limits.map(limit => "{limit.tally} <= {percent_text(limit.most)}\n")
        text.add("grade g{rank} passes if {written.join("and ")}")
      }

      text + "grade g2 fails otherwise\n"
    }
    :steps(level) => "inspection {level}\n" + edition.steps[level].map(step_text).join("")
    :closing => edition.days_open.map(days => "close after {days} days\n") else ""
    :triggers(level) => {
      switch = "switch to {level}"
      if edition.triggers[level].is_empty() { return "never {switch}\n" }
      edition.triggers[level]
        .map(each => {
          "{switch} when {each.at_least} of the last {each.window} lots {each.words}\n"
        })
        .join("")
    }
  }
}

fn edition_text(edition: Edition, start: Level) -> Text {
  is_original = edition.since == 0
  var text: Text = if is_original { "" } else { "revised 2026-10-{edition.since.zero_pad(2)}\n" }
  for part in edition.stated {
    text.add(part_text(edition, part))
    if is_original and part == :ranking { text.add("tally other = slaty + flat\n") }
    if is_original and part == :closing { text.add("start {start}\n") }
  }

  text
}

fn delivery_text(delivery: Delivery) -> Text {
  var text = "{date_text(delivery.day)},{delivery.depot},{delivery.lot},"
  text.add("{delivery.beans.size},")
  for at, defects in delivery.beans {
    if not defects.is_empty() { text.add("#{at + 1} {defects.join(" + ")};") }
  }

  text + "\n"
}

data Bench {
  edition: Edition,
  level: Level,
  began: Int,
  closes: Int,
  last_cut: Int = 0,  // the day of the last sample that was cut
  supplied: Int = 0,
  late: Int = 0,
  cut: Int = 0,
  found: Map<Text, Int> = Map(),  // by tally
  opened: List<List<Text>> = [],  // the beans that were cut
  columns: List<Text> = [],       // the defects in its table, once it has ended
  so_far: Text = "no full draw",
  result: Result? = none,  // once it has ended
}

fn Bench.final_result(self) -> Result { @result else panic("the lot has ended") }

fn Bench.count(self, tally: Str) -> Int { @found.get(tally) else 0 }

// Whether the cut beans would meet the limit if it were moved by `shift`.
fn Bench.meets(self, limit: Limit, shift: Int) -> Bool {
  @count(limit.tally) * 10_000 <= (limit.most + shift) * @cut
}

fn Bench.grade(self, shift: Int) -> Result {
  rank =
    @edition.limits.find_where(limits => limits.all(limit => @meets(limit, shift))) else return :g2
  Result.all[rank]
}

// Says what a draw that didn't settle the grade left in doubt.
fn Bench.doubts(self, step: Step) -> Text {
  grade = @grade(step.over)
  near = @edition.limits[Int(grade)].filter(limit => not @meets(limit, -step.under))
  "borderline for {grade} on {near.map(limit => limit.tally).join(", ")}"
}

// Returns how many beans have been cut by the end of each of the lot's draws.
fn Bench.draw_totals(self) -> List<Int> {
  steps = @edition.steps[@level]
  List.filled_by(steps.size, at => steps[..at + 1].sum(step => step.beans))
}

// Returns the number of a lot's first draw that isn't complete, and how many more beans it needs.
fn Bench.next_draw(self) -> (Int, Int) {
  totals = @draw_totals()
  at = totals.find_where(total => total > @cut) else panic("the last draw settles every lot")
  (at + 1, totals[at] - @cut)
}

fn Bench.all_draws(self) -> Int { @edition.steps[@level].sum(step => step.beans) }

// Returns the grade, if this bean completes a draw that settles it.
fn Bench.cut_open(edit self, bean: [Text]) -> Result? {
  @cut += 1
  @opened.push(copy bean)
  if @edition.ranking.first_where(defect => bean.has(defect)) is some(highest) {
    @found.get_or_insert(tally_of(highest), 0) += 1
  }

  step = @edition.steps[@level][try @draw_totals().find(@cut)]
  if @grade(-step.under) == @grade(step.over) { return @grade(0) }
  @so_far = @doubts(step)
  none
}

fn Bench.cut_until_settled(edit self, beans: [List<Text>]) -> Result? {
  for bean in beans {
    if @cut_open(bean) is some(grade) { return grade }
  }

  none
}

data History { level: Level, results: List<Result> = [] }

fn is_counted(result: Result, words: Str) -> Bool {
  match result {
    :g0 | :g1 => words == "passed"
    :g2 => words == "failed" or words == "did not pass"
    :undecided => words == "were undecided" or words == "did not pass"
  }
}

fn History.note(edit self, result: Result, lot_level: Level, edition: Edition) {
  if @level is :strict and lot_level is :light and is_counted(result, "passed") { return }
  @results.push(result)
  is_triggered = edition.triggers[@level.other()].any(trigger => {
    seen = @results.filter(each => each is not :undecided or trigger.words != "failed")
    hits = seen.last_items(trigger.window).count(each => is_counted(each, trigger.words))
    is_counted(result, trigger.words) and hits >= trigger.at_least
  })

  if is_triggered { self = History { level: @level.other() } }
}

data Change { day: Int, depot: Int, lot: Int, level: Level }

// `lines` has one for each lot's ending. `benches` is by depot and lot, in the order of beginning.
data Run {
  lines: List<Text> = [],
  benches: Map<(Int, Int), Bench> = Map(),
  ended: List<(Int, Int)> = [],
  histories: List<History>,
  switches: List<Change> = [],
}

// `edition` is that of the day on which the lot ends.
fn Run.end(edit self, key: (Int, Int), result: Result, day: Int, edition: Edition) {
  edit bench = @benches[key]
  edit history = @histories[key.0]
  bench.result = result
  for defect in bench.edition.ranking + edition.ranking { _ = bench.columns.push_unique(defect) }
  @ended.push(key)
  before = copy history.level
  history.note(result, bench.level, edition)
  if history.level != before {
    @switches.push(Change { day, depot: key.0, lot: key.1, level: history.level })
  }

  levels = "{bench.level} {history.level}"
  @lines.push("{day} {key.0} {key.1} {result} {bench.cut} {levels}")
}

fn edition_on(day: Int, editions: [Edition]) -> Edition {
  editions.last_where(edition => edition.since <= day) else panic("there's an original")
}

// If there's a `today`, it stops after that day's samples.
fn model(editions: [Edition], start: Level, deliveries: [Delivery], today: Int? = none) -> Run {
  var run = Run { histories: List.filled(2, History { level: start }) }

  // Samples come for 20 days, and the last lots close up to 14 days later.
  for day in 1..=34 {
    edition = edition_on(day, editions)
    for delivery in deliveries.filter(delivery => delivery.day == day) {
      key = (delivery.depot, delivery.lot)
      level = run.histories[delivery.depot].level
      closes = day + (edition.days_open else 14)
      edit bench = run.benches.get_or_insert(key, Bench { edition, level, began: day, closes })
      bench.supplied += delivery.beans.size
      if day > bench.closes { bench.late += delivery.beans.size }
      if bench.result is not none { continue }
      bench.last_cut = day
      if bench.cut_until_settled(delivery.beans) is some(grade) {
        run.end(key, grade, day, edition)
      }
    }

    if today == day { break }
    for key in run.benches.keys() {
      if run.benches[key].result is none and run.benches[key].closes == day {
        run.end(key, :undecided, day, edition)
      }
    }
  }

  run
}

// The model counts days from 2026-10-01, which is day 1.
fn day_of_season(date: Day) -> Int {
  first = Day.read("2026-10-01") else panic("it's a date")
  date.number - first.number + 1
}

fn result_of(inspection: Inspection) -> Result {
  if inspection.decision is :graded(rank, _) { Result.all[rank] } else { :undecided }
}

fn real(source: Str, samples: Str) -> List<Text> {
  Graded { season, procedure, grading } = grade_files(samples, source)
  var levels = Map<Text, Text>(), lines = List<Text>()
  for ending in grading.endings {
    lot = season.lots[ending.lot]
    outcome = grading.outcomes[ending.lot]
    edit level = levels.get_or_insert(lot.depot, "{procedure.start}")
    if ending.switch is some(switch) { level = "{switch.rule.counted.switches_to}" }
    result = "{result_of(outcome.inspection)} {outcome.inspection.cut} {outcome.level} {level}"
    lines.push("{day_of_season(ending.date)} {lot.depot} {lot.name} {result}")
  }

  lines
}

data Scheme { start: Level, editions: List<Edition> }

fn random_scheme(edit rng: Rng) -> Scheme {
  start = Level.all[rng.below(2)]
  var editions = List<Edition>(), since = 0
  for _ in 0..=rng.below(3) {
    editions.push(random_edition(edit rng, since, editions.last() else Edition {}))
    since += 1 + rng.below(10)
  }

  Scheme { start, editions }
}

fn Scheme.source(self) -> Text {
  @editions.map(edition => edition_text(edition, @start)).join("")
}

fn random_deliveries(edit rng: Rng, schemes: [Scheme]) -> List<Delivery> {
  var deliveries = List<Delivery>()
  for _ in 0..rng.below(80) { deliveries.push(random_delivery(edit rng, schemes)) }
  deliveries
}

fn season_text(deliveries: [Delivery]) -> Text {
  "date,depot,lot,beans,defects\n" + deliveries.map(delivery_text).join("")
}

test "random seasons are graded as they would be one bean at a time" {
  var rng = random.new(u64(each(0..400)))
  scheme = random_scheme(edit rng)
  deliveries = random_deliveries(edit rng, [scheme])
  expect real(scheme.source(), season_text(deliveries))
    == model(scheme.editions, scheme.start, deliveries).lines
}

// Returns the level of each lot that had begun by this day, and then the result and the switch of
// each that had ended.
fn known_by(day: Int, scheme: Scheme, deliveries: [Delivery]) -> List<Text> {
  Graded { season, grading, .. } = grade_files(season_text(deliveries), scheme.source())
  var lines = List<Text>()
  for at, lot in season.lots {
    if day_of_season(lot.began) <= day {
      lines.push("{lot.depot} {lot.name} began {grading.outcomes[at].level}")
    }
  }

  for ending in grading.endings.filter(ending => day_of_season(ending.date) <= day) {
    lot = season.lots[ending.lot]
    inspection = grading.outcomes[ending.lot].inspection
    result = "{result_of(inspection)} on {inspection.cut} beans"
    switch = ending.switch.map(switch => "{switch.rule} {switch.lots}") else "no switch"
    lines.push("{lot.depot} {lot.name} ended {ending.date}, {result}, {switch}")
  }

  lines
}

test "samples from after a day change nothing that was known by that day" {
  var rng = random.new(u64(each(800..900)))
  scheme = random_scheme(edit rng)
  deliveries = random_deliveries(edit rng, [scheme])
  for day in 1..20 {
    so_far = deliveries.filter(delivery => delivery.day <= day)
    expect known_by(day, scheme, so_far) == known_by(day, scheme, deliveries)
  }
}

// Returns the lines that say which limits a graded lot missed and met.
fn Bench.reasons(self) -> List<Text> {
  if @final_result() is :undecided { return [] }
  awarded = Int(@final_result())
  var lines = List<Text>()
  for rank, limits in @edition.limits.first_items(awarded + 1) {
    var shown = List<Text>()
    for limit in limits {
      found = @count(limit.tally)
      allowed = @cut * limit.most / 10_000
      bound = "{allowed} ({percent_text(limit.most)})"
      if rank == awarded { shown.push("{limit.tally} {found} <= {bound}") }
      if found > allowed { shown.push("{limit.tally} {found} > {bound}") }
    }

    lines.push("{if rank == awarded { "Meets" } else { "Misses" }} g{rank}: {shown.join(", ")}")
  }

  lines
}

fn date_text(day: Int) -> Text {
  if day <= 31 { "2026-10-{day.zero_pad(2)}" } else { "2026-11-{(day - 31).zero_pad(2)}" }
}

fn beans_text(beans: Int) -> Text {
  if beans == 1 { "1 bean" } else { "{beans} beans" }
}

// Returns the lines that say when a lot's beans came, and when any that it lacked were due.
fn Bench.dates(self) -> List<Text> {
  var under = "Under {@level} inspection"
  if @edition.since > 0 { under.add(" as revised {date_text(@edition.since)}") }
  under.add(if @last_cut == @began { ", on " } else { ", {date_text(@began)} to " })
  var lines: List<Text> = ["{under}{date_text(@last_cut)}. Cut {@cut} of {@supplied} beans."]
  if @late > 0 {
    lines.push("{beans_text(@late)} came after {date_text(@closes)}, too late to count.")
  }

  if @final_result() is not :undecided { return lines }
  (draw, missing) = @next_draw()
  short = "{beans_text(missing)} short of draw {draw}"
  lines + ["The samples ran out {short}, due by {date_text(@closes)}."]
}

// Returns how many of the lots have ended with each verdict.
fn verdict_counts(benches: [Bench]) -> Text {
  ["passed", "failed", "undecided"]
    .map(verdict => "{benches.count(bench => bench.result?.verdict == verdict)}")
    .join(" ")
}

// These seasons are too small for a total to have a comma.
fn totals(benches: [Bench]) -> Text {
  strict = benches.count(bench => bench.level is :strict)
  "{verdict_counts(benches)} {strict} {benches.sum(bench => bench.cut)}"
}

// Returns the lines that aren't blank, with one space between words.
fn printed_lines(output: Str) -> List<Text> {
  output.lines().filter(line => not line.is_blank()).map(line => line.words().list().join(" "))
}

test "a random season's report has each lot's grade, dates and reasons, and each depot's totals" {
  var rng = random.new(u64(each(400..600)))
  scheme = random_scheme(edit rng)
  deliveries = random_deliveries(edit rng, [scheme])
  run = model(scheme.editions, scheme.start, deliveries)
  var lots = List<Text>(), table = List<Text>()
  for (depot, lot) in run.ended {
    bench = run.benches[(depot, lot)]
    lots.push("{depot} lot {lot}: {bench.final_result().words}")
    lots += bench.dates() + bench.reasons()
  }

  for depot, history in run.histories {
    own = run.ended.filter(key => key.0 == depot).map(key => run.benches[key])
    if not own.is_empty() { table.push("{depot} {totals(own)} {history.level}") }
  }

  table.push("total {totals(run.benches.values())}")

  Graded { season, procedure, grading } = grade_files(season_text(deliveries), scheme.source())
  lines = printed_lines(season_report(season, procedure, grading))
  expect lines.filter(line => {
    line.words().get(1) == "lot"
      or line.words().first() is some("Under" | "The" | "Meets" | "Misses")
      or line.contains("too late")
  }) == lots

  expect lines.last_items(table.size + 1)
    == ["depot passed failed undecided strict lots beans cut ends on"] + table
}

// Returns the lot's table of draws, without the words beside each row.
fn Bench.table(self) -> List<Text> {
  var sizes = @draw_totals().map(total => min(total, @cut))
  sizes.dedup()
  rows = sizes.map(size => {
    found = @opened[..size].filter(bean => not bean.is_empty()).map(bean => {
      @columns[@columns.find_where(name => bean.has(name)) else panic("no flawed bean is sound")]
    })

    counts = @columns.map(name => "{found.count(defect => defect == name)}")
    "{size} {counts.join(" ")} {found.count(defect => tally_of(defect) == "other")}"
  })

  ["beans {@columns.join(" ")} other"] + rows
}

// Returns the same from the report, by the words that begin each lot's evidence.
fn printed_tables(scheme: Scheme, deliveries: [Delivery]) -> Map<Text, List<Text>> {
  Graded { season, procedure, grading } = grade_files(season_text(deliveries), scheme.source())
  report = season_report(season, procedure, grading)
  var tables = Map<Text, List<Text>>()
  for evidence in report.split_text("\n\n") {
    (lot, some(rest)) = evidence.cut(':') else continue
    edit table = tables.get_or_insert(lot, [])
    for line in printed_lines(rest) {
      numbers = line.words().filter(word => word.to_int() is not none)
      if line.starts_with("beans ") { table.push(line) }
      if numbers.size > 3 and line.starts_with(numbers.join(" ")) { table.push(numbers.join(" ")) }
    }
  }

  tables
}

test "a random season's tables count every flawed bean that's cut, and each just once" {
  var rng = random.new(u64(each(1200..1400)))
  scheme = random_scheme(edit rng)
  deliveries = random_deliveries(edit rng, [scheme])
  run = model(scheme.editions, scheme.start, deliveries)
  expect printed_tables(scheme, deliveries)
    == Map.of(run.ended, key => ("{key.0} lot {key.1}", run.benches[key].table()))
}

test "lots that begin under a revised ranking are counted as if it had been there from the start" {
  var rng = random.new(u64(each(1400..1500)))
  original = random_edition(edit rng, 0, Edition {})
  var ranking = defect_names + added_names
  rng.shuffle(edit ranking)
  since = 1 + rng.below(20)
  revision = with_sound_limits(edit rng, Edition { ..original, since, stated: [:ranking], ranking })
  revised = Scheme { start: :light, editions: [original, revision] }
  deliveries = random_deliveries(edit rng, [revised]).filter(delivery => delivery.day >= since)
  from_the_start = Edition { ..original, ranking, limits: revision.limits }
  expect printed_tables(revised, deliveries)
    == printed_tables(Scheme { start: :light, editions: [from_the_start] }, deliveries)
}

test "a random revision is refused just if it leaves a mistake in the grades" {
  var rng = random.new(u64(each(1600..2000)))
  var scheme = random_scheme(edit rng)
  draft = random_draft(edit rng, 31, scheme.editions[scheme.editions.size - 1])
  scheme.editions.push(draft)
  if draft.mistake() is some(message) {
    expect language.parse(scheme.source()) fails scan.ParseError { message, .. }
  } else {
    _ = language.parse(scheme.source())
  }
}

test "samples that were written for another procedure are refused at the first unranked defect" {
  var rng = random.new(u64(each(1500..1600)))
  scheme = random_scheme(edit rng)
  deliveries = random_deliveries(edit rng, [random_scheme(edit rng)])
  for at, delivery in deliveries {
    ranking = edition_on(delivery.day, scheme.editions).ranking
    unranked = delivery.beans.flat_map(bean => bean.filter(name => not ranking.has(name)))
    defect = unranked.first() else continue
    var message = "the procedure has no defect named \"{defect}\""
    if scheme.editions.first_where(edition => edition.ranking.has(defect)) is some(adding) {
      message.add(" before {date_text(adding.since)}")
    }

    expect real(scheme.source(), season_text(deliveries)) fails Mistake { line: at + 2, message }
    return
  }

  expect real(scheme.source(), season_text(deliveries))
    == model(scheme.editions, scheme.start, deliveries).lines
}

// Returns the fewest and the most beans that would finish every lot.
fn Run.need(self) -> (Int, Int) {
  var least = 0, most = 0
  for _, bench in @benches {
    is_undecided = bench.result == :undecided
    least += bench.cut + if is_undecided { bench.next_draw().1 } else { 0 }
    most += if is_undecided { bench.all_draws() } else { bench.cut }
  }

  (least, most)
}

fn range_words(low: Int, high: Int) -> Text {
  if low == high { "{low}" } else { "{low} to {high}" }
}

fn saving_words(worst: Int, best: Int) -> Text {
  match (worst.sign(), best.sign()) {
    (0, 0) => "the same"
    (-1, 1) => "from {best} fewer to {-worst} more"
    (-1, _) => "{range_words(-best, -worst)} more"
    else => "{range_words(worst, best)} fewer"
  }
}

test "a random comparison has each procedure's own need, and the lots that differ" {
  var rng = random.new(u64(each(600..800)))
  schemes = List.filled_by(3, _ => random_scheme(edit rng))
  deliveries = random_deliveries(edit rng, schemes)
  var runs = List<Run>(), needs = List<Text>(), differing = List<Text>()
  for at, scheme in schemes {
    runs.push(model(scheme.editions, scheme.start, deliveries))
    (least, most) = runs[at].need()
    (first_least, first_most) = runs[0].need()
    var row = "p{at} {totals(runs[at].benches.values())} {range_words(least, most)}"
    if at > 0 {
      row.add(" {saving_words(first_least - most, first_most - least)}")
    }

    needs.push(row)
  }

  for key, bench in runs[0].benches {
    results = runs.map(run => run.benches[key].final_result())
    if results.any(result => result != bench.result) {
      differing.push("{key.0} {key.1} {results.map(result => result.words).join(" ")}")
    }
  }

  sources = List.filled_by(3, at => ("p{at}", schemes[at].source()))
  lines = printed_lines(compare_files(season_text(deliveries), sources))
  expect lines[2..5] == needs
  expect lines.last_items(differing.size + 1)
    == if differing.is_empty() {
      ["Every lot has the same result under each procedure."]
    } else {
      ["depot lot p0 p1 p2"] + differing
    }
}

fn Bench.status_cells(self) -> Text {
  (_, send) = @next_draw()
  "{@level} {@supplied} {send} {@all_draws() - @supplied} {date_text(@closes)} {@so_far}"
}

// Tries lots of each result one at a time. No random rule asks for more than three.
fn History.switches_after(self, edition: Edition) -> Text {
  var ways = List<Text>()
  for result in [Result.g0, :g2, :undecided] {
    var tried = copy self, lots = 0
    while tried.level == @level and lots < 10 {
      tried.note(result, @level, edition)
      lots += 1
    }

    if tried.level != @level { ways.push("{lots} {result.verdict}") }
  }

  if ways.is_empty() { "never" } else { ways.join(" or ") }
}

fn Run.depot_row(self, depot: Int, edition: Edition) -> Text? {
  own = @benches.keys().filter(key => key.0 == depot).map(key => @benches[key])
  if own.is_empty() { return none }
  counts = "{verdict_counts(own)} {own.count(bench => bench.result is none)}"
  history = @histories[depot]
  last_switch = @switches.last_where(change => change.depot == depot)
  since = last_switch.map(change => date_text(change.day)) else "start"
  next = "{edition.steps[history.level][0].beans} {history.switches_after(edition)}"
  "{depot} {counts} {history.level} {since} {next}"
}

fn model_status(today: Int, scheme: Scheme, deliveries: [Delivery]) -> List<Text> {
  run = model(scheme.editions, scheme.start, deliveries, today)
  open = run.benches.keys()
    .filter(key => run.benches[key].result is none)
    .sorted_by(key => run.benches[key].closes)
  count: Text = match open.size {
    0 => "No lots are"
    1 => "1 lot is"
    else => "{open.size} lots are"
  }

  var lines: List<Text> = ["{count} open on {date_text(today)}."]
  if not open.is_empty() {
    lines.push("depot lot level beans send at most due by so far")
  }

  for key in open {
    lines.push("{key.0} {key.1} {run.benches[key].status_cells()}")
  }

  depots = [0, 1].filter_map(depot => run.depot_row(depot, edition_on(today, scheme.editions)))
  if not depots.is_empty() {
    lines += ["depot passed failed undecided open level since first draw switches after"] + depots
  }

  finished = model(scheme.editions, scheme.start, deliveries.filter(each => each.day <= today))
  for change in finished.switches[run.switches.size..] {
    switch = "{change.depot} switches to {change.level} on {date_text(change.day)}"
    lines.push("If no more samples come, {switch}, when {change.lot} closes.")
  }

  lines
}

fn real_status(today: Int, scheme: Scheme, deliveries: [Delivery]) -> Text {
  date = fixtures.day(date_text(today))
  Graded { season, procedure, grading } =
    grade_files(season_text(deliveries), scheme.source(), date)
  status_report(season, procedure, grading, date)
}

test "a random season's status is as the model has it on every day, with or without later samples" {
  var rng = random.new(u64(each(900..1000)))
  scheme = random_scheme(edit rng)
  deliveries = random_deliveries(edit rng, [scheme])
  for today in 1..=35 {
    report = real_status(today, scheme, deliveries)
    expect printed_lines(report) == model_status(today, scheme, deliveries)
    expect report == real_status(today, scheme, deliveries.filter(each => each.day <= today))
  }
}

// Returns the words of each row in the part of the report whose heading has this word.
fn rows_under(heading: Str, report: Str) -> List<List<Text>> {
  part = report.split_text("\n\n").first_where(part => part.contains(heading)) else return []
  part.lines()[1..].map(line => line.words().map(word => "{word}"))
}

fn whole(word: Str) -> Int { word.to_int() else panic("it's a number") }

// Returns what `grade` makes of the lot that gets this sample, after all the others.
fn outcome_with(sample: Delivery, scheme: Scheme, deliveries: [Delivery]) -> Outcome {
  Graded { season, grading, .. } = grade_files(season_text(deliveries + [sample]), scheme.source())
  at = season.lots.find_where(lot => lot.depot == "{sample.depot}" and lot.name == "{sample.lot}")
    else panic("the sample joined a lot")
  grading.outcomes[at]
}

test "sending the beans that status asks for completes a draw, and fewer settle nothing" {
  var rng = random.new(u64(each(1000..1100)))
  scheme = random_scheme(edit rng)
  today = 1 + rng.below(20)
  so_far = random_deliveries(edit rng, [scheme]).filter(delivery => delivery.day <= today)
  for row in rows_under("due by", real_status(today, scheme, so_far)) {
    (depot, lot, send, at_most) = (whole(row[0]), whole(row[1]), whole(row[4]), whole(row[5]))
    due = day_of_season(fixtures.day(row[6]))
    before = outcome_with(Delivery { day: due + 1, depot, lot, beans: [[]] }, scheme, so_far)
    for size in 1..=at_most {
      day = if rng.below(2) == 0 { today } else { due }
      beans = List.filled_by(size, _ => random_bean(edit rng, day, [scheme]))
      after = outcome_with(Delivery { day, depot, lot, beans }, scheme, so_far).inspection
      expect (after.findings.size > before.inspection.findings.size) == (size >= send)
      if size < send { expect after.is_undecided() }
      if size == at_most { expect not after.is_undecided() }
    }
  }
}

test "a lot that begins on the date gets the level and the first draw that status showed" {
  var rng = random.new(u64(each(1100..1200)))
  scheme = random_scheme(edit rng)
  deliveries = random_deliveries(edit rng, [scheme])
  for today in 1..=25 {
    for row in rows_under("first draw", real_status(today, scheme, deliveries)) {
      first_draw = whole(row[7])
      for size in max(first_draw - 1, 1)..=first_draw {
        sample = Delivery {
          day: today,
          depot: whole(row[0]),
          lot: 99,
          beans: List.filled(size, []),
        }

        outcome = outcome_with(sample, scheme, deliveries)
        expect outcome.level.name == row[5]
        expect outcome.inspection.findings.size == size / first_draw
      }
    }
  }
}
