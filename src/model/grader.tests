// A slow grader that cuts one bean at a time, written from README.md. It shares no code with the
// real one, so that one slip can't change both.
import ./schemes { Delivery, Edition, Level, Limit, Scheme, Step, tally_of }

// How a lot ends. The grades come first, from best to worst.
pub table Result | verdict: Str | words: Str {
  g0             | "passed"     | "grade g0, passed"
  g1             | "passed"     | "grade g1, passed"
  g2             | "failed"     | "grade g2, failed"
  undecided      | "undecided"  | "undecided"
}

// One lot's inspection.
pub data Bench {
  edition: Edition,
  level: Level,
  began: Int,
  closes: Int,
  last_cut: Int = 0,  // the day of the last sample that was cut
  supplied: Int = 0,
  late: Int = 0,
  cut: Int = 0,
  found: Map<Text, Int> = Map(),  // by tally
  opened: List<List<Text>> = [],  // the beans that were cut
  columns: List<Text> = [],       // the defects in its table, once it has ended
  so_far: Text = "no full draw",
  result: Result? = none,  // once it has ended
}

pub fn Bench.final_result(self) -> Result { @result else panic("the lot has ended") }

pub fn Bench.count(self, tally: Str) -> Int { @found.get(tally) else 0 }

// Whether the cut beans would meet the limit if it were moved by `shift`.
fn Bench.meets(self, limit: Limit, shift: Int) -> Bool {
  @count(limit.tally) * 10_000 <= (limit.most + shift) * @cut
}

fn Bench.grade(self, shift: Int) -> Result {
  rank =
    @edition.limits.find_where(limits => limits.all(limit => @meets(limit, shift))) else return :g2
  Result.all[rank]
}

// Says what a draw that didn't settle the grade left in doubt.
fn Bench.doubts(self, step: Step) -> Text {
  grade = @grade(step.over)
  near = @edition.limits[Int(grade)].filter(limit => not @meets(limit, -step.under))
  "borderline for {grade} on {near.map(limit => limit.tally).join(", ")}"
}

// Returns how many beans have been cut by the end of each of the lot's draws.
pub fn Bench.draw_totals(self) -> List<Int> {
  steps = @edition.steps[@level]
  List.filled_by(steps.size, at => steps[..at + 1].sum(step => step.beans))
}

// Returns the number of a lot's first draw that isn't complete, and how many more beans it needs.
pub fn Bench.next_draw(self) -> (Int, Int) {
  totals = @draw_totals()
  at = totals.find_where(total => total > @cut) else panic("the last draw settles every lot")
  (at + 1, totals[at] - @cut)
}

pub fn Bench.all_draws(self) -> Int { @edition.steps[@level].sum(step => step.beans) }

// Returns the grade, if this bean completes a draw that settles it.
fn Bench.cut_open(edit self, bean: [Text]) -> Result? {
  @cut += 1
  @opened.push(copy bean)
  if @edition.ranking.first_where(defect => bean.has(defect)) is some(highest) {
    @found.get_or_insert(tally_of(highest), 0) += 1
  }

  step = @edition.steps[@level][try @draw_totals().find(@cut)]
  if @grade(-step.under) == @grade(step.over) { return @grade(0) }
  @so_far = @doubts(step)
  none
}

fn Bench.cut_until_settled(edit self, beans: [List<Text>]) -> Result? {
  for bean in beans {
    if @cut_open(bean) is some(grade) { return grade }
  }

  none
}

// A depot's level, and its lots' results since it last switched.
pub data History { level: Level, results: List<Result> = [] }

fn is_counted(result: Result, words: Str) -> Bool {
  match result {
    :g0 | :g1 => words == "passed"
    :g2 => words == "failed" or words == "did not pass"
    :undecided => words == "were undecided" or words == "did not pass"
  }
}

pub fn History.note(edit self, result: Result, lot_level: Level, edition: Edition) {
  if @level is :strict and lot_level is :light and is_counted(result, "passed") { return }
  @results.push(result)
  is_triggered = edition.triggers[@level.other()].any(trigger => {
    seen = @results.filter(each => each is not :undecided or trigger.words != "failed")
    hits = seen.last_items(trigger.window).count(each => is_counted(each, trigger.words))
    is_counted(result, trigger.words) and hits >= trigger.at_least
  })

  if is_triggered { self = History { level: @level.other() } }
}

// A depot's switch to `level`, and the lot that caused it.
pub data Change { day: Int, depot: Int, lot: Int, level: Level }

// `lines` has one for each lot's ending. `benches` is by depot and lot, in the order of beginning.
pub data Run {
  lines: List<Text> = [],
  benches: Map<(Int, Int), Bench> = Map(),
  ended: List<(Int, Int)> = [],
  histories: List<History>,
  switches: List<Change> = [],
}

// `edition` is that of the day on which the lot ends.
fn Run.end(edit self, key: (Int, Int), result: Result, day: Int, edition: Edition) {
  edit bench = @benches[key]
  edit history = @histories[key.0]
  bench.result = result
  for defect in bench.edition.ranking + edition.ranking { _ = bench.columns.push_unique(defect) }
  @ended.push(key)
  before = copy history.level
  history.note(result, bench.level, edition)
  if history.level != before {
    @switches.push(Change { day, depot: key.0, lot: key.1, level: history.level })
  }

  levels = "{bench.level} {history.level}"
  @lines.push("{day} {key.0} {key.1} {result} {bench.cut} {levels}")
}

// If there's a `today`, it stops after that day's samples.
pub fn model(scheme: Scheme, deliveries: [Delivery], today: Int? = none) -> Run {
  var run = Run { histories: List.filled(2, History { level: scheme.start }) }

  // Samples come for 20 days, and the last lots close up to 14 days later.
  for day in 1..=34 {
    edition = scheme.edition_on(day)
    for delivery in deliveries.filter(delivery => delivery.day == day) {
      key = (delivery.depot, delivery.lot)
      level = run.histories[delivery.depot].level
      closes = day + (edition.days_open else 14)
      edit bench = run.benches.get_or_insert(key, Bench { edition, level, began: day, closes })
      bench.supplied += delivery.beans.size
      if day > bench.closes { bench.late += delivery.beans.size }
      if bench.result is not none { continue }
      bench.last_cut = day
      if bench.cut_until_settled(delivery.beans) is some(grade) {
        run.end(key, grade, day, edition)
      }
    }

    if today == day { break }
    for key in run.benches.keys() {
      if run.benches[key].result is none and run.benches[key].closes == day {
        run.end(key, :undecided, day, edition)
      }
    }
  }

  run
}
