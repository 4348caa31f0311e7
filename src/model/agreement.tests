// Runs the program on random seasons, and checks that it agrees with the model and with itself.
import random
import scan
import ../days { Day }
import ../fixtures { Graded, compare_files, grade_files }
import ../grading { Outcome }
import ../inspection { Inspection }
import ../language
import ../report { season_report }
import ../seasons { Mistake }
import ../status_report { status_report }
import ./expected {
  expected_depots, expected_differences, expected_lots, expected_needs, expected_status,
  expected_tables,
}
import ./generator {
  random_bean, random_deliveries, random_draft, random_edition, random_scheme, with_sound_limits,
}
import ./grader { Result, model }
import ./schemes { Delivery, Edition, Scheme, added_names, date_text, defect_names, season_text }

fn real_grading(scheme: Scheme, deliveries: [Delivery], until: Day? = none) -> Graded {
  grade_files(season_text(deliveries), scheme.source(), until)
}

// The model counts days from 2026-10-01, which is day 1.
fn day_of_season(date: Day) -> Int {
  first = Day.read("2026-10-01") else panic("it's a date")
  date.number - first.number + 1
}

fn result_of(inspection: Inspection) -> Result {
  if inspection.decision is :graded(rank, _) { Result.all[rank] } else { :undecided }
}

// Returns the lines that aren't blank, with one space between words.
fn printed_lines(output: Str) -> List<Text> {
  output.lines().filter(line => not line.is_blank()).map(line => line.words().list().join(" "))
}

// Grading

// Returns a line for each lot's ending, as in the model's `Run`.
fn real_endings(scheme: Scheme, deliveries: [Delivery]) -> List<Text> {
  Graded { season, procedure, grading } = real_grading(scheme, deliveries)
  var levels = Map<Text, Text>(), lines = List<Text>()
  for ending in grading.endings {
    lot = season.lots[ending.lot]
    outcome = grading.outcomes[ending.lot]
    edit level = levels.get_or_insert(lot.depot, "{procedure.start}")
    if ending.switch is some(switch) { level = "{switch.rule.counted.switches_to}" }
    result = "{result_of(outcome.inspection)} {outcome.inspection.cut} {outcome.level} {level}"
    lines.push("{day_of_season(ending.date)} {lot.depot} {lot.name} {result}")
  }

  lines
}

test "random seasons are graded as they would be one bean at a time" {
  var rng = random.new(u64(each(0..400)))
  scheme = random_scheme(edit rng)
  deliveries = random_deliveries(edit rng, [scheme])
  expect real_endings(scheme, deliveries) == model(scheme, deliveries).lines
}

// Returns the level of each lot that had begun by this day, and then the result and the switch of
// each that had ended.
fn known_by(day: Int, scheme: Scheme, deliveries: [Delivery]) -> List<Text> {
  Graded { season, grading, .. } = real_grading(scheme, deliveries)
  var lines = List<Text>()
  for at, lot in season.lots {
    if day_of_season(lot.began) <= day {
      lines.push("{lot.depot} {lot.name} began {grading.outcomes[at].level}")
    }
  }

  for ending in grading.endings.filter(ending => day_of_season(ending.date) <= day) {
    lot = season.lots[ending.lot]
    inspection = grading.outcomes[ending.lot].inspection
    result = "{result_of(inspection)} on {inspection.cut} beans"
    switch = ending.switch.map(switch => "{switch.rule} {switch.lots}") else "no switch"
    lines.push("{lot.depot} {lot.name} ended {ending.date}, {result}, {switch}")
  }

  lines
}

test "samples from after a day change nothing that was known by that day" {
  var rng = random.new(u64(each(800..900)))
  scheme = random_scheme(edit rng)
  deliveries = random_deliveries(edit rng, [scheme])
  for day in 1..20 {
    so_far = deliveries.filter(delivery => delivery.day <= day)
    expect known_by(day, scheme, so_far) == known_by(day, scheme, deliveries)
  }
}

// Mistakes

test "a random revision is refused just if it leaves a mistake in the grades" {
  var rng = random.new(u64(each(1600..2000)))
  var scheme = random_scheme(edit rng)
  draft = random_draft(edit rng, 31, scheme.editions[scheme.editions.size - 1])
  scheme.editions.push(draft)
  if draft.mistake() is some(message) {
    expect language.parse(scheme.source()) fails scan.ParseError { message, .. }
  } else {
    _ = language.parse(scheme.source())
  }
}

test "samples that were written for another procedure are refused at the first unranked defect" {
  var rng = random.new(u64(each(1500..1600)))
  scheme = random_scheme(edit rng)
  deliveries = random_deliveries(edit rng, [random_scheme(edit rng)])
  for at, delivery in deliveries {
    ranking = scheme.edition_on(delivery.day).ranking
    unranked = delivery.beans.flat_map(bean => bean.filter(name => not ranking.has(name)))
    defect = unranked.first() else continue
    var message = "the procedure has no defect named \"{defect}\""
    if scheme.editions.first_where(edition => edition.ranking.has(defect)) is some(adding) {
      message.add(" before {date_text(adding.since)}")
    }

    expect real_endings(scheme, deliveries) fails Mistake { line: at + 2, message }
    return
  }

  expect real_endings(scheme, deliveries) == model(scheme, deliveries).lines
}

// The reports of `grade` and `compare`

test "a random season's report has each lot's grade, dates and reasons, and each depot's totals" {
  var rng = random.new(u64(each(400..600)))
  scheme = random_scheme(edit rng)
  deliveries = random_deliveries(edit rng, [scheme])
  run = model(scheme, deliveries)
  Graded { season, procedure, grading } = real_grading(scheme, deliveries)
  lines = printed_lines(season_report(season, procedure, grading))
  expect lines.filter(line => {
    line.words().get(1) == "lot"
      or line.words().first() is some("Under" | "The" | "Meets" | "Misses")
      or line.contains("too late")
  }) == expected_lots(run)

  depots = expected_depots(run)
  expect lines.last_items(depots.size) == depots
}

// Returns each lot's table of draws, by the words that begin each lot's evidence.
fn printed_tables(scheme: Scheme, deliveries: [Delivery]) -> Map<Text, List<Text>> {
  Graded { season, procedure, grading } = real_grading(scheme, deliveries)
  report = season_report(season, procedure, grading)
  var tables = Map<Text, List<Text>>()
  for evidence in report.split_text("\n\n") {
    (lot, some(rest)) = evidence.cut(':') else continue
    edit table = tables.get_or_insert(lot, [])
    for line in printed_lines(rest) {
      numbers = line.words().filter(word => word.to_int() is not none)
      if line.starts_with("beans ") { table.push(line) }
      if numbers.size > 3 and line.starts_with(numbers.join(" ")) { table.push(numbers.join(" ")) }
    }
  }

  tables
}

test "a random season's tables count every flawed bean that's cut, and each just once" {
  var rng = random.new(u64(each(1200..1400)))
  scheme = random_scheme(edit rng)
  deliveries = random_deliveries(edit rng, [scheme])
  expect printed_tables(scheme, deliveries) == expected_tables(model(scheme, deliveries))
}

test "lots that begin under a revised ranking are counted as if it had been there from the start" {
  var rng = random.new(u64(each(1400..1500)))
  original = random_edition(edit rng, 0, Edition {})
  var ranking = defect_names + added_names
  rng.shuffle(edit ranking)
  since = 1 + rng.below(20)
  revision = with_sound_limits(edit rng, Edition { ..original, since, stated: [:ranking], ranking })
  revised = Scheme { start: :light, editions: [original, revision] }
  deliveries = random_deliveries(edit rng, [revised]).filter(delivery => delivery.day >= since)
  from_the_start = Edition { ..original, ranking, limits: revision.limits }
  expect printed_tables(revised, deliveries)
    == printed_tables(Scheme { start: :light, editions: [from_the_start] }, deliveries)
}

test "a random comparison has each procedure's own need, and the lots that differ" {
  var rng = random.new(u64(each(600..800)))
  schemes = List.filled_by(3, _ => random_scheme(edit rng))
  deliveries = random_deliveries(edit rng, schemes)
  runs = schemes.map(scheme => model(scheme, deliveries))
  sources = List.filled_by(3, at => ("p{at}", schemes[at].source()))
  lines = printed_lines(compare_files(season_text(deliveries), sources))
  expect lines[2..5] == expected_needs(runs)
  differences = expected_differences(runs)
  expect lines.last_items(differences.size) == differences
}

// The report of `status`

fn real_status(today: Int, scheme: Scheme, deliveries: [Delivery]) -> Text {
  date = fixtures.day(date_text(today))
  Graded { season, procedure, grading } = real_grading(scheme, deliveries, date)
  status_report(season, procedure, grading, date)
}

test "a random season's status is as the model has it on every day, with or without later samples" {
  var rng = random.new(u64(each(900..1000)))
  scheme = random_scheme(edit rng)
  deliveries = random_deliveries(edit rng, [scheme])
  for today in 1..=35 {
    report = real_status(today, scheme, deliveries)
    expect printed_lines(report) == expected_status(today, scheme, deliveries)
    expect report == real_status(today, scheme, deliveries.filter(each => each.day <= today))
  }
}

// Returns the words of each row in the part of the report whose heading has this word.
fn rows_under(heading: Str, report: Str) -> List<List<Text>> {
  part = report.split_text("\n\n").first_where(part => part.contains(heading)) else return []
  part.lines()[1..].map(line => line.words().map(word => "{word}"))
}

fn whole(word: Str) -> Int { word.to_int() else panic("it's a number") }

// Returns what `grade` makes of the lot that gets this sample, after all the others.
fn outcome_with(sample: Delivery, scheme: Scheme, deliveries: [Delivery]) -> Outcome {
  Graded { season, grading, .. } = real_grading(scheme, deliveries + [sample])
  at = season.lots.find_where(lot => lot.depot == "{sample.depot}" and lot.name == "{sample.lot}")
    else panic("the sample joined a lot")
  grading.outcomes[at]
}

test "sending the beans that status asks for completes a draw, and fewer settle nothing" {
  var rng = random.new(u64(each(1000..1100)))
  scheme = random_scheme(edit rng)
  today = 1 + rng.below(20)
  so_far = random_deliveries(edit rng, [scheme]).filter(delivery => delivery.day <= today)
  for row in rows_under("due by", real_status(today, scheme, so_far)) {
    (depot, lot, send, at_most) = (whole(row[0]), whole(row[1]), whole(row[4]), whole(row[5]))
    due = day_of_season(fixtures.day(row[6]))
    before = outcome_with(Delivery { day: due + 1, depot, lot, beans: [[]] }, scheme, so_far)
    for size in 1..=at_most {
      day = if rng.below(2) == 0 { today } else { due }
      beans = List.filled_by(size, _ => random_bean(edit rng, day, [scheme]))
      after = outcome_with(Delivery { day, depot, lot, beans }, scheme, so_far).inspection
      expect (after.findings.size > before.inspection.findings.size) == (size >= send)
      if size < send { expect after.is_undecided() }
      if size == at_most { expect not after.is_undecided() }
    }
  }
}

test "a lot that begins on the date gets the level and the first draw that status showed" {
  var rng = random.new(u64(each(1100..1200)))
  scheme = random_scheme(edit rng)
  deliveries = random_deliveries(edit rng, [scheme])
  for today in 1..=25 {
    for row in rows_under("first draw", real_status(today, scheme, deliveries)) {
      first_draw = whole(row[7])
      for size in max(first_draw - 1, 1)..=first_draw {
        sample = Delivery {
          day: today,
          depot: whole(row[0]),
          lot: 99,
          beans: List.filled(size, []),
        }

        outcome = outcome_with(sample, scheme, deliveries)
        expect outcome.level.name == row[5]
        expect outcome.inspection.findings.size == size / first_draw
      }
    }
  }
}
