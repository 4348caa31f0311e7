// Reads a procedure from its text. README.md describes the language. Every name has to be defined
// before it's used, so one pass finds all the mistakes.
import unicode
import ./depots { Counted, Level, Rule }
import ./grades { Grade, Grades, Limit, Margin, Tally }
import ./inspection { Draw, Plan, Standard }
import ./procedures {
  DaysOpen, Edition, Procedure, Revision, Revisions, keep_every_defect, most_days_open,
}
import ./words { Words, with_plain_spacing }

const default_days_open: DaysOpen = 14

type Parser {
  words: Words,
  tallies: Map<Text, Tally> = Map(),  // by name without case, and each defect is here too
  plans: Map<Level, Plan> = Map(),
}

// Fails with a scan.ParseError at the first mistake.
pub fn parse(text: Str) -> Procedure {
  source = with_plain_spacing(text)
  var parser = Parser { words: Words(source) }
  parser.procedure()
}

fn Parser.procedure(edit self) -> Procedure {
  @words.need("defects")
  ranking = @ranking([])
  while @words.eat("tally") { @tally() }
  if not @words.eat("grade") { fail @words.expected("\"tally\" or \"grade\"") }
  standard = Standard { ranking, grades: @grades(ranking) }
  @inspections()
  days_open = @closing()
  if not @words.eat("start") {
    others = if days_open is none { "\"inspection\", \"close after\" or " } else { "" }
    fail @words.expected("{others}\"start\"")
  }

  start = @defined_level()
  rules = @rules([])
  original = Edition { standard, plans: @plans, days_open: days_open else default_days_open, rules }
  revisions = @revisions(original)
  if not @words.is_at_end() {
    fail @words.expected("\"switch to\", \"revised\" or the end of the file")
  }

  Procedure(start, original, revisions)
}

// revised 2027-01-01
fn Parser.revisions(edit self, original: Edition) -> Revisions {
  claim if succeeds { keep_every_defect(result, original) }
  claim if succeeds {
    every revision in result { revision.edition.standard.hides_no_defect() }
  }

  var revisions = List<Revision>(), edition = copy original
  while @words.eat("revised") {
    invariant every revision in revisions { edition.ranks_defects_of(revision.edition) }

    mark = @words.mark()
    since = @words.date()
    if revisions.last() is some(previous) and since <= previous.since {
      fail @words.error_at(mark, "this revision has to be dated after {previous.since}")
    }

    @revise(edit edition)
    revisions.push(Revision { since, edition: Frozen.of(edition) })
  }

  revisions
}

// A revision has the same parts in the same order as the original, but leaves out any that stay.
fn Parser.revise(edit self, edit edition: Edition) {
  claim if succeeds { edition.ranks_defects_of(old edition) }
  claim if succeeds { edition.standard.hides_no_defect() }

  mark = @words.mark()
  if @words.eat("defects") {
    edition.standard.ranking = @ranking(edition.standard.ranking)
  }

  while @words.eat("tally") { @tally() }
  if @words.eat("grade") {
    edition.standard.grades = @grades(edition.standard.ranking)
  } else {
    for grade in edition.standard.grades { @check_fit(grade, edition.standard.ranking, mark) }
  }

  @inspections()
  edition.plans = @plans
  if @closing() is some(days) { edition.days_open = days }
  edition.rules = @rules(edition.rules)
}

// Refuses a name that's in use, with the words `if_taken`. It also refuses a second spelling, since
// beans that were written with it would escape the limits on the first.
fn Parser.check_new_name(self, name: Str, mark: Size, if_taken: Str) {
  first = @tallies.get(unicode.fold_full(name)) else return
  if first.name == name { fail @words.error_at(mark, "\"{name}\" {if_taken}") }
  fail @words.error_at(mark, "\"{name}\" differs only in case from \"{first.name}\"")
}

fn Parser.define(edit self, take tally: Tally) { @tallies[unicode.fold_full(tally.name)] = tally }

fn Parser.defined_tally(edit self) -> Tally {
  mark = @words.mark()
  name = @words.name("a defect or a tally")
  if @tallies.get(unicode.fold_full(name)) is some(tally) and tally.name == name { return tally }
  fail @words.error_at(mark, "no defect or tally is named \"{name}\"")
}

// defects mouldy > slaty > flat
//
// `earlier` is the ranking that a revision replaces, and is empty for the original. Every defect in
// it has to stay, so that earlier tallies and grades keep their meaning.
fn Parser.ranking(edit self, earlier: [Text]) -> List<Text> {
  claim if succeeds {
    every defect in earlier { result.has(defect) }
  }

  (wanted, if_repeated) = if earlier.is_empty() {
    ("the name of a defect", "is already defined")
  } else {
    ("a defect", "is listed twice")
  }

  start = @words.mark()
  var listed = Set<Text>()
  loop {
    mark = @words.mark()
    name = @words.name(wanted)
    if not listed.add(name) { fail @words.error_at(mark, "\"{name}\" {if_repeated}") }
    if not earlier.has(name) {
      @check_new_name(name, mark, "is already the name of a tally")
      @define(Tally { name, defects: [name] })
    }

    if not @words.eat_sign(">") { break }
  }

  left_out = earlier.filter(defect => not listed.has(defect))
  if not left_out.is_empty() {
    message = "a revision has to keep every defect, but this leaves out {left_out.join(", ")}"
    fail @words.error_at(start, message)
  }

  listed.keys()
}

// tally other = insect + flat
fn Parser.tally(edit self) {
  mark = @words.mark()
  name = @words.name("the name of a tally")
  @check_new_name(name, mark, "is already defined")
  @words.need_sign("=")
  var defects = List<Text>()
  loop {
    for defect in @defined_tally().defects { _ = defects.push_unique(defect) }
    if not @words.eat_sign("+") { break }
  }

  @define(Tally { name, defects })
}

// grade I passes if mouldy <= 3% and slaty <= 3%
// grade substandard fails otherwise
fn Parser.grades(edit self, ranking: [Text]) -> Grades {
  claim if succeeds {
    every grade in result { grade.fits(ranking) }
  }

  var grades = List<Grade>()
  loop {
    grade = @grade(grades, ranking)
    if grade.limits.is_empty() { return grades + [grade] }
    grades.push(grade)
    if not @words.eat("grade") {
      fail @words.expected("\"and\" or another grade (the last one ends in \"otherwise\")")
    }
  }
}

// Each part is checked as soon as it's read, so that the first mistake is the one that's reported.
fn Parser.grade(edit self, better: [Grade], ranking: [Text]) -> Grade {
  claim if succeeds { result.fits(ranking) }

  mark = @words.mark()
  name = @words.name("the name of a grade")
  @check_new_grade(name, better, mark)
  passes = @passes()
  @check_order(name, passes, better, mark)
  grade = Grade { name, passes, limits: @condition() }
  @check_fit(grade, ranking, mark)
  @check_reachable(grade, better, mark)
  grade
}

fn Parser.passes(edit self) -> Bool {
  if @words.eat("passes") { return true }
  if @words.eat("fails") { return false }
  fail @words.expected("\"passes\" or \"fails\"")
}

// Returns no limits for "otherwise", and at least one for "if".
fn Parser.condition(edit self) -> List<Limit> {
  if @words.eat("otherwise") { return [] }
  if @words.eat("if") { return @limits() }
  fail @words.expected("\"if\" or \"otherwise\"")
}

fn Parser.limits(edit self) -> List<Limit> {
  var limits = List<Limit>()
  loop {
    mark = @words.mark()
    tally = @defined_tally()
    if limits.any(limit => limit.tally.name == tally.name) {
      fail @words.error_at(mark, "this grade already has a limit on {tally.name}")
    }

    @words.need_sign("<=")
    limits.push(Limit { tally, most: @words.percent() })
    if not @words.eat("and") { return limits }
  }
}

fn Parser.check_new_grade(self, name: Str, better: [Grade], mark: Size) {
  if better.any(grade => grade.name == name) {
    fail @words.error_at(mark, "grade {name} is already defined")
  }
}

fn Parser.check_order(self, name: Str, passes: Bool, better: [Grade], mark: Size) {
  if passes and better.any(grade => not grade.passes) {
    fail @words.error_at(mark, "grades go from best to worst, but {name} follows one that fails")
  }
}

// A bean counts under its highest defect, so one with no limit would hide those below it.
fn Parser.check_fit(self, grade: Grade, ranking: [Text], mark: Size) {
  claim if succeeds { grade.fits(ranking) }

  if grade.missing_limit(ranking) is some(defect) {
    message =
      "grade {grade.name} has to limit {defect}, which is ranked above a defect that it limits"
    fail @words.error_at(mark, message)
  }
}

fn Parser.check_reachable(self, grade: Grade, better: [Grade], mark: Size) {
  if better.first_where(other => grade.repeats(other)) is some(other) {
    reason = "any that meets it gets {other.name} or better"
    fail @words.error_at(mark, "no lot can get grade {grade.name}, since {reason}")
  }
}

fn Parser.level(edit self) -> Level {
  for level in Level.all {
    if @words.eat(level.name) { return level }
  }

  fail @words.expected("\"light\" or \"strict\"")
}

fn Parser.defined_level(edit self) -> Level {
  mark = @words.mark()
  level = @level()
  if not @plans.has(level) {
    fail @words.error_at(mark, "there is no \"inspection {level.name}\"")
  }

  level
}

// inspection light
//   draw 100 and decide if clear by 2%
//   draw 200 and decide
fn Parser.inspections(edit self) {
  var stated = List<Level>()
  while @words.eat("inspection") {
    mark = @words.mark()
    level = @level()
    if stated.has(level) {
      fail @words.error_at(mark, "inspection {level.name} is already defined")
    }

    stated.push(level)
    @plans[level] = @plan()
  }
}

fn Parser.plan(edit self) -> Plan {
  var draws = List<Draw>(), total = 0
  @words.need("draw")
  loop {
    mark = @words.mark()
    total = total.checked_add(@words.count("beans"))
      else fail @words.error_at(mark, "that's more beans than can be counted")
    @words.need("and decide")
    margin = if @words.eat("if") { @margin() } else { Margin {} }
    draws.push(Draw { total, margin })
    if margin == Margin {} { break }
    if not @words.eat("draw") {
      fail @words.expected("another draw, for the borderline lots")
    }
  }

  mark = @words.mark()
  if @words.eat("draw") {
    fail @words.error_at(mark, "the draw before this one always decides")
  }

  draws
}

// clear by 2%
// clear by 1% under and 2% over
fn Parser.margin(edit self) -> Margin {
  @words.need("clear by")
  under = @words.percent()
  if not @words.eat("under") { return Margin { under, over: under } }
  @words.need("and")
  over = @words.percent()
  @words.need("over")
  Margin { under, over }
}

// close after 7 days
fn Parser.closing(edit self) -> DaysOpen? {
  if not @words.eat("close") { return none }
  @words.need("after")
  days = @words.whole_number("days", most_days_open)
  if not @words.eat("day") { @words.need("days") }
  days
}

// switch to strict when 2 of the last 5 lots failed
// never switch to light
//
// The rules for a switch to either level replace the earlier edition's for that level.
fn Parser.rules(edit self, earlier: [Rule]) -> List<Rule> {
  var rules = List<Rule>(), stated = List<Level>(), barred = List<Level>()
  loop {
    mark = @words.mark()
    is_barred = @words.eat("never switch to")
    if not is_barred and not @words.eat("switch to") { break }
    level = if is_barred { @level() } else { @defined_level() }
    if stated.has(level) and is_barred != barred.has(level) {
      fail @words.error_at(mark, "this contradicts another rule for the switch to {level.name}")
    }

    stated.push(level)
    if is_barred { barred.push(level) } else { rules.push(@rule(level)) }
  }

  earlier.filter(rule => not stated.has(rule.counted.switches_to)) + rules
}

fn Parser.rule(edit self, level: Level) -> Rule {
  @words.need("when")
  mark = @words.mark()
  at_least = @words.count("lots")
  @words.need("of the last")
  window = @words.count("lots")
  if at_least > window {
    fail @words.error_at(mark, "{at_least} of the last {window} can never happen")
  }

  if not @words.eat("lot") { @words.need("lots") }
  Rule { at_least, window, counted: @counted(level) }
}

fn Parser.counted(edit self, level: Level) -> Counted {
  allowed = Counted.all.filter(counted => counted.switches_to == level)
  for counted in allowed {
    if @words.eat(counted.words) { return counted }
  }

  choices = allowed.map(counted => "\"{counted.words}\"").join(" or ")
  fail @words.expected("{choices} in a switch to {level.name}")
}
