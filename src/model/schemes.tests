// The model's own idea of a procedure and a season, and how they're written as files. The program
// only sees them as that text. Days count from 2026-10-01, which is day 1.

pub const defect_names: List<Text> = ["mouldy", "slaty", "flat"]
pub const added_names: List<Text> = ["smoky", "hammy"]  // only a revision ranks these

pub type Level = light | strict

pub fn Level.other(self) -> Level {
  if self is :light { :strict } else { :light }
}

// Slaty and flat beans share a limit, and every other defect has its own.
pub fn tally_of(defect: Str) -> Text {
  if defect is "slaty" | "flat" { "other" } else { defect }
}

// Percentages are in hundredths.
pub data Limit { tally: Text, most: Int }
pub data Step { beans: Int, under: Int, over: Int }
pub data Trigger { at_least: Int, window: Int, words: Text }

// The parts that a revision can restate.
pub type Part = ranking | limits | steps(level: Level) | closing | triggers(level: Level)

pub const parts: List<Part> = [
  :ranking,
  :limits,
  :steps(:light),
  :steps(:strict),
  :closing,
  :triggers(:light),
  :triggers(:strict),
]

// `since` is 0 for the original. It has what it keeps from earlier editions, as well as the parts
// that are `stated`.
pub data Edition {
  since: Int = 0,
  stated: List<Part> = [],
  ranking: List<Text> = defect_names,
  limits: List<List<Limit>> = [],  // for the grades g0 and g1, which pass. g2 fails.
  steps: Map<Level, List<Step>> = Map(),
  days_open: Int? = none,                       // if any edition has given them
  triggers: Map<Level, List<Trigger>> = Map(),  // by the level that they switch to
}

pub data Scheme { start: Level, editions: List<Edition> }

pub fn Scheme.edition_on(self, day: Int) -> Edition {
  @editions.last_where(edition => edition.since <= day) else panic("there's an original")
}

// Returns what's wrong with the grades, in the words of the mistake.
pub fn Edition.mistake(self) -> Text? {
  for rank, limits in @limits {
    is_limited = @ranking.map(defect => limits.any(limit => limit.tally == tally_of(defect)))
    for at, defect in @ranking {
      if not is_limited[at] and is_limited[at..].has(true) {
        return "grade g{rank} has to limit {defect}, which is ranked above a defect that it limits"
      }
    }
  }

  is_repeat = @limits[0].all(better => {
    @limits[1].any(own => own.tally == better.tally and own.most <= better.most)
  })

  if is_repeat {
    "no lot can get grade g1, since any that meets it gets g0 or better"
  } else {
    none
  }
}

// A sample. Each bean is a list of its defects.
pub data Delivery { day: Int, depot: Int, lot: Int, beans: List<List<Text>> }

pub fn date_text(day: Int) -> Text {
  if day <= 31 { "2026-10-{day.zero_pad(2)}" } else { "2026-11-{(day - 31).zero_pad(2)}" }
}

pub fn percent_text(hundredths: Int) -> Text {
  if hundredths % 100 == 0 { return "{hundredths / 100}%" }
  if hundredths % 10 == 0 { return "{hundredths / 100}.{hundredths % 100 / 10}%" }
  "{hundredths / 100}.{(hundredths % 100).zero_pad(2)}%"
}

fn step_text(step: Step) -> Text {
  draw = "draw {step.beans} and decide"
  if step.under == 0 and step.over == 0 { return "{draw}\n" }
  if step.under == step.over { return "{draw} if clear by {percent_text(step.under)}\n" }
  "{draw} if clear by {percent_text(step.under)} under and {percent_text(step.over)} over\n"
}

fn part_text(edition: Edition, part: Part) -> Text {
  match part {
    :ranking => "defects {edition.ranking.join(" > ")}\n"
    :limits => {
      var text = ""
      for rank, limits in edition.limits {
        written = limits.map(limit => "{limit.tally} <= {percent_text(limit.most)}\n")
        text.add("grade g{rank} passes if {written.join("and ")}")
      }

      text + "grade g2 fails otherwise\n"
    }
    :steps(level) => "inspection {level}\n" + edition.steps[level].map(step_text).join("")
    :closing => edition.days_open.map(days => "close after {days} days\n") else ""
    :triggers(level) => {
      switch = "switch to {level}"
      if edition.triggers[level].is_empty() { return "never {switch}\n" }
      edition.triggers[level]
        .map(each => {
          "{switch} when {each.at_least} of the last {each.window} lots {each.words}\n"
        })
        .join("")
    }
  }
}

fn edition_text(edition: Edition, start: Level) -> Text {
  is_original = edition.since == 0
  var text: Text = if is_original { "" } else { "revised 2026-10-{edition.since.zero_pad(2)}\n" }
  for part in edition.stated {
    text.add(part_text(edition, part))
    if is_original and part == :ranking { text.add("tally other = slaty + flat\n") }
    if is_original and part == :closing { text.add("start {start}\n") }
  }

  text
}

pub fn Scheme.source(self) -> Text {
  @editions.map(edition => edition_text(edition, @start)).join("")
}

fn delivery_text(delivery: Delivery) -> Text {
  var text = "{date_text(delivery.day)},{delivery.depot},{delivery.lot},"
  text.add("{delivery.beans.size},")
  for at, defects in delivery.beans {
    if not defects.is_empty() { text.add("#{at + 1} {defects.join(" + ")};") }
  }

  text + "\n"
}

pub fn season_text(deliveries: [Delivery]) -> Text {
  "date,depot,lot,beans,defects\n" + deliveries.map(delivery_text).join("")
}
