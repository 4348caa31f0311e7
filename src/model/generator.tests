// Makes random procedures that the program accepts, and random seasons that suit them.
import random { Rng }
import ./schemes {
  Delivery, Edition, Level, Limit, Scheme, Step, Trigger, added_names, defect_names, parts,
}

// Most are round, so that a count often lands exactly on a limit.
fn random_percent(edit rng: Rng, fives: Int) -> Int {
  500 * rng.below(fives) + if rng.below(3) == 0 { rng.below(500) } else { 0 }
}

fn random_steps(edit rng: Rng) -> List<Step> {
  var steps = List<Step>()
  for _ in 0..rng.below(3) {
    under = random_percent(edit rng, 4)
    over = if under == 0 { 500 + random_percent(edit rng, 4) } else { random_percent(edit rng, 5) }
    steps.push(Step { beans: 1 + rng.below(5), under, over })
  }

  steps + [Step { beans: 1 + rng.below(5), under: 0, over: 0 }]
}

fn random_triggers(edit rng: Rng, level: Level) -> List<Trigger> {
  tightening: List<Text> = ["failed", "were undecided", "did not pass"]
  var triggers = List<Trigger>()
  for _ in 0..rng.below(4) {
    at_least = 1 + rng.below(3)
    words: Text = if level is :light { "passed" } else { tightening[rng.below(3)] }
    triggers.push(Trigger { at_least, window: at_least + rng.below(3), words })
  }

  triggers
}

fn random_limits(edit rng: Rng, ranking: [Text]) -> List<List<Limit>> {
  List.filled_by(2, _ => {
    names = added_names.filter(name => ranking.has(name) and rng.below(3) > 0)
    var limits: List<Limit> = [
      Limit { tally: "mouldy", most: random_percent(edit rng, 8) },
      Limit { tally: "other", most: random_percent(edit rng, 11) },
    ]
    for tally in names {
      limits.push(Limit { tally, most: random_percent(edit rng, 8) })
    }

    limits
  })
}

// Restates the grades if they'd be refused, so that any ranking can still be drawn.
pub fn with_sound_limits(edit rng: Rng, take edition: Edition) -> Edition {
  var sound = edition
  while sound.mistake() is not none {
    sound.limits = random_limits(edit rng, sound.ranking)
    sound.stated = parts.filter(part => part == :limits or sound.stated.has(part))
  }

  sound
}

// The original states every part, though it may leave out its closing. A revision states about
// half.
pub fn random_draft(edit rng: Rng, since: Int, earlier: Edition) -> Edition {
  var edition = Edition {
    ..earlier,
    since,
    stated: parts.filter(_ => since == 0 or rng.below(2) == 0),
  }

  for part in copy edition.stated {
    match part {
      :ranking => {
        for name in added_names {
          if since > 0 and rng.below(3) > 0 { _ = edition.ranking.push_unique(name) }
        }

        rng.shuffle(edit edition.ranking)
      }
      :limits => edition.limits = random_limits(edit rng, edition.ranking)
      :steps(level) => edition.steps[level] = random_steps(edit rng)
      :closing => if since > 0 or rng.below(4) > 0 { edition.days_open = rng.below(6) }
      :triggers(level) => edition.triggers[level] = random_triggers(edit rng, level)
    }
  }

  edition
}

pub fn random_edition(edit rng: Rng, since: Int, earlier: Edition) -> Edition {
  draft = random_draft(edit rng, since, earlier)
  with_sound_limits(edit rng, draft)
}

pub fn random_scheme(edit rng: Rng) -> Scheme {
  start = Level.all[rng.below(2)]
  var editions = List<Edition>(), since = 0
  for _ in 0..=rng.below(3) {
    editions.push(random_edition(edit rng, since, editions.last() else Edition {}))
    since += 1 + rng.below(10)
  }

  Scheme { start, editions }
}

// It may have any defect that every one of the schemes ranks on that day.
pub fn random_bean(edit rng: Rng, day: Int, schemes: [Scheme]) -> List<Text> {
  (defect_names + added_names).filter(name => {
    rng.below(7) == 0 and schemes.all(scheme => scheme.edition_on(day).ranking.has(name))
  })
}

fn random_delivery(edit rng: Rng, schemes: [Scheme]) -> Delivery {
  day = 1 + rng.below(20)
  var beans = List<List<Text>>()
  for _ in 0..=rng.below(7) { beans.push(random_bean(edit rng, day, schemes)) }
  Delivery { day, depot: rng.below(2), lot: day / 2 + rng.below(3), beans }
}

pub fn random_deliveries(edit rng: Rng, schemes: [Scheme]) -> List<Delivery> {
  var deliveries = List<Delivery>()
  for _ in 0..rng.below(80) { deliveries.push(random_delivery(edit rng, schemes)) }
  deliveries
}
