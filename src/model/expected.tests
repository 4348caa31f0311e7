// What each command should print, worked out from the slow grader alone. The lines have one space
// between words, and none is blank.
import ./grader { Bench, History, Result, Run, model }
import ./schemes { Delivery, Edition, Scheme, date_text, percent_text, tally_of }

// Returns how many of the lots have ended with each verdict.
fn verdict_counts(benches: [Bench]) -> Text {
  ["passed", "failed", "undecided"]
    .map(verdict => "{benches.count(bench => bench.result?.verdict == verdict)}")
    .join(" ")
}

// These seasons are too small for a total to have a comma.
fn totals(benches: [Bench]) -> Text {
  strict = benches.count(bench => bench.level is :strict)
  "{verdict_counts(benches)} {strict} {benches.sum(bench => bench.cut)}"
}

// The report of `grade`

fn beans_text(beans: Int) -> Text {
  if beans == 1 { "1 bean" } else { "{beans} beans" }
}

// Returns the lines that say when a lot's beans came, and when any that it lacked were due.
fn Bench.dates(self) -> List<Text> {
  var under = "Under {@level} inspection"
  if @edition.since > 0 { under.add(" as revised {date_text(@edition.since)}") }
  under.add(if @last_cut == @began { ", on " } else { ", {date_text(@began)} to " })
  var lines: List<Text> = ["{under}{date_text(@last_cut)}. Cut {@cut} of {@supplied} beans."]
  if @late > 0 {
    lines.push("{beans_text(@late)} came after {date_text(@closes)}, too late to count.")
  }

  if @final_result() is not :undecided { return lines }
  (draw, missing) = @next_draw()
  short = "{beans_text(missing)} short of draw {draw}"
  lines + ["The samples ran out {short}, due by {date_text(@closes)}."]
}

// Returns the lines that say which limits a graded lot missed and met.
fn Bench.reasons(self) -> List<Text> {
  if @final_result() is :undecided { return [] }
  awarded = Int(@final_result())
  var lines = List<Text>()
  for rank, limits in @edition.limits.first_items(awarded + 1) {
    var shown = List<Text>()
    for limit in limits {
      found = @count(limit.tally)
      allowed = @cut * limit.most / 10_000
      bound = "{allowed} ({percent_text(limit.most)})"
      if rank == awarded { shown.push("{limit.tally} {found} <= {bound}") }
      if found > allowed { shown.push("{limit.tally} {found} > {bound}") }
    }

    lines.push("{if rank == awarded { "Meets" } else { "Misses" }} g{rank}: {shown.join(", ")}")
  }

  lines
}

// Returns each lot's result, dates and reasons.
pub fn expected_lots(run: Run) -> List<Text> {
  var lines = List<Text>()
  for (depot, lot) in run.ended {
    bench = run.benches[(depot, lot)]
    lines.push("{depot} lot {lot}: {bench.final_result().words}")
    lines += bench.dates() + bench.reasons()
  }

  lines
}

// Returns the lot's table of draws, without the words beside each row.
fn Bench.table(self) -> List<Text> {
  var sizes = @draw_totals().map(total => min(total, @cut))
  sizes.dedup()
  rows = sizes.map(size => {
    found = @opened[..size].filter(bean => not bean.is_empty()).map(bean => {
      @columns[@columns.find_where(name => bean.has(name)) else panic("no flawed bean is sound")]
    })

    counts = @columns.map(name => "{found.count(defect => defect == name)}")
    "{size} {counts.join(" ")} {found.count(defect => tally_of(defect) == "other")}"
  })

  ["beans {@columns.join(" ")} other"] + rows
}

pub fn expected_tables(run: Run) -> Map<Text, List<Text>> {
  Map.of(run.ended, key => ("{key.0} lot {key.1}", run.benches[key].table()))
}

pub fn expected_depots(run: Run) -> List<Text> {
  var lines: List<Text> = ["depot passed failed undecided strict lots beans cut ends on"]
  for depot, history in run.histories {
    own = run.ended.filter(key => key.0 == depot).map(key => run.benches[key])
    if not own.is_empty() { lines.push("{depot} {totals(own)} {history.level}") }
  }

  lines + ["total {totals(run.benches.values())}"]
}

// The report of `compare`, on procedures named p0, p1 and p2

// Returns the fewest and the most beans that would finish every lot.
fn Run.need(self) -> (Int, Int) {
  var least = 0, most = 0
  for _, bench in @benches {
    is_undecided = bench.result == :undecided
    least += bench.cut + if is_undecided { bench.next_draw().1 } else { 0 }
    most += if is_undecided { bench.all_draws() } else { bench.cut }
  }

  (least, most)
}

fn range_words(low: Int, high: Int) -> Text {
  if low == high { "{low}" } else { "{low} to {high}" }
}

fn saving_words(worst: Int, best: Int) -> Text {
  match (worst.sign(), best.sign()) {
    (0, 0) => "the same"
    (-1, 1) => "from {best} fewer to {-worst} more"
    (-1, _) => "{range_words(-best, -worst)} more"
    else => "{range_words(worst, best)} fewer"
  }
}

pub fn expected_needs(runs: [Run]) -> List<Text> {
  (first_least, first_most) = runs[0].need()
  var lines = List<Text>()
  for at, run in runs {
    (least, most) = run.need()
    var row = "p{at} {totals(run.benches.values())} {range_words(least, most)}"
    if at > 0 {
      row.add(" {saving_words(first_least - most, first_most - least)}")
    }

    lines.push(row)
  }

  lines
}

pub fn expected_differences(runs: [Run]) -> List<Text> {
  var rows = List<Text>()
  for key in runs[0].benches.keys() {
    results = runs.map(run => run.benches[key].final_result())
    if results.any(result => result != results[0]) {
      rows.push("{key.0} {key.1} {results.map(result => result.words).join(" ")}")
    }
  }

  if rows.is_empty() {
    return ["Every lot has the same result under each procedure."]
  }

  ["depot lot p0 p1 p2"] + rows
}

// The report of `status`

fn Bench.status_cells(self) -> Text {
  (_, send) = @next_draw()
  "{@level} {@supplied} {send} {@all_draws() - @supplied} {date_text(@closes)} {@so_far}"
}

// Tries lots of each result one at a time. No random rule asks for more than three.
fn History.switches_after(self, edition: Edition) -> Text {
  var ways = List<Text>()
  for result in [Result.g0, :g2, :undecided] {
    var tried = copy self, lots = 0
    while tried.level == @level and lots < 10 {
      tried.note(result, @level, edition)
      lots += 1
    }

    if tried.level != @level { ways.push("{lots} {result.verdict}") }
  }

  if ways.is_empty() { "never" } else { ways.join(" or ") }
}

fn Run.depot_row(self, depot: Int, edition: Edition) -> Text? {
  own = @benches.keys().filter(key => key.0 == depot).map(key => @benches[key])
  if own.is_empty() { return none }
  counts = "{verdict_counts(own)} {own.count(bench => bench.result is none)}"
  history = @histories[depot]
  last_switch = @switches.last_where(change => change.depot == depot)
  since = last_switch.map(change => date_text(change.day)) else "start"
  next = "{edition.steps[history.level][0].beans} {history.switches_after(edition)}"
  "{depot} {counts} {history.level} {since} {next}"
}

pub fn expected_status(today: Int, scheme: Scheme, deliveries: [Delivery]) -> List<Text> {
  run = model(scheme, deliveries, today)
  open = run.benches.keys()
    .filter(key => run.benches[key].result is none)
    .sorted_by(key => run.benches[key].closes)
  count: Text = match open.size {
    0 => "No lots are"
    1 => "1 lot is"
    else => "{open.size} lots are"
  }

  var lines: List<Text> = ["{count} open on {date_text(today)}."]
  if not open.is_empty() {
    lines.push("depot lot level beans send at most due by so far")
  }

  for key in open {
    lines.push("{key.0} {key.1} {run.benches[key].status_cells()}")
  }

  depots = [0, 1].filter_map(depot => run.depot_row(depot, scheme.edition_on(today)))
  if not depots.is_empty() {
    lines += ["depot passed failed undecided open level since first draw switches after"] + depots
  }

  finished = model(scheme, deliveries.filter(each => each.day <= today))
  for change in finished.switches[run.switches.size..] {
    switch = "{change.depot} switches to {change.level} on {date_text(change.day)}"
    lines.push("If no more samples come, {switch}, when {change.lot} closes.")
  }

  lines
}
