const two_of_five_fail = Rule { at_least: 2, window: 5, counted: :failed }
const three_pass = Rule { at_least: 3, window: 3, counted: :passed }

table verdict_of(letter: u8) -> Verdict {
  'p'  => :passed
  'f'  => :failed
  else => :undecided
}

// Takes a letter for each lot's verdict, and returns the initial of the level after each lot.
fn levels(start: Level, verdicts: Str, rules: [Rule] = [two_of_five_fail, three_pass]) -> Text {
  var depot = Depot(start), initials = ""
  for letter in verdicts.bytes {
    _ = depot.add(Entry { lot: "a", level: depot.level, verdict: verdict_of(letter) }, rules)
    initials.add(depot.level.name.first_bytes(1))
  }

  initials
}

test "failures tighten a depot only while they're in the window" {
  expect levels(:light, "ff") == "ls"
  expect levels(:light, "fpppf") == "lllls"
  expect levels(:light, "fppppf") == "llllll"
}

test "an undecided lot breaks a run of passes" {
  expect levels(:strict, "ppp") == "ssl"
  expect levels(:strict, "ppuppp") == "sssssl"
  expect levels(:strict, "uuuu") == "ssss"
}

test "an undecided lot tightens a depot only if a rule counts it" {
  expect levels(:light, "fu") == "ll"
  expect levels(:light, "fu", [Rule { ..two_of_five_fail, counted: :not_passed }]) == "ls"
  expect levels(:light, "fuu", [Rule { ..two_of_five_fail, counted: :undecided }]) == "lls"
}

test "undecided lots don't push a failure out of the window" {
  expect levels(:light, "fuuuuf") == "llllls"
}

test "passes still use up a window of failures, and undecided lots any other window" {
  expect levels(:light, "fupupupuf") == "lllllllls"
  expect levels(:light, "fupupupupf") == "llllllllll"
  expect levels(:light, "uuf", [Rule { at_least: 3, window: 3, counted: :not_passed }]) == "lls"
  expect levels(:light, "ufffu", [Rule { at_least: 2, window: 4, counted: :undecided }]) == "lllll"
}

test "a rule on failures tightens a depot at the same lot, whatever undecided lots come between" {
  window = each(1..=4)
  rules = [Rule { at_least: each(1..=window), window, counted: :failed }]

  // These are all the ways in which six lots can end.
  for way in 0..3.pow(6) {
    var all_lots = "", graded = ""
    for place in 0..6 {
      letter = "pfu"[way / 3.pow(place) % 3]
      all_lots.push(letter)
      if letter != 'u' { graded.push(letter) }
      expect levels(:light, all_lots, rules).has('s') == levels(:light, graded, rules).has('s')
    }
  }
}

test "a switch starts a fresh record" { expect levels(:light, "ffpppff") == "lssslls" }

test "a switch that undecided lots cause clears earlier failures too" {
  rules = [two_of_five_fail, Rule { at_least: 1, window: 1, counted: :undecided }, three_pass]
  expect levels(:light, "fpppf", rules) == "lllls"
  expect levels(:light, "fupppf", rules) == "lsssll"
}

test "a switch names the lots that caused it" {
  var depot = Depot(:light)
  expect depot.add(Entry { lot: "a", level: :light, verdict: :failed }, [two_of_five_fail]) is none
  expect depot.add(Entry { lot: "b", level: :light, verdict: :passed }, [two_of_five_fail]) is none
  expect depot.add(Entry { lot: "c", level: :light, verdict: :failed }, [two_of_five_fail])
    == Switch { rule: two_of_five_fail, lots: ["a", "c"] }
}

test "a switch names the rule that was met, and no lot from before its window" {
  rules = [three_pass, two_of_five_fail, Rule { at_least: 2, window: 2, counted: :undecided }]
  var depot = Depot(:light)
  for lot, letter in "upuu".bytes {
    switch = depot.add(Entry { lot: "{lot}", level: :light, verdict: verdict_of(letter) }, rules)
    expect switch == if lot == 3 { Switch { rule: rules[2], lots: ["2", "3"] } } else { none }
  }
}

test "light passes don't relax a depot that has since gone strict" {
  var depot = Depot(:strict)
  for _ in 0..3 {
    expect depot.add(Entry { lot: "a", level: :light, verdict: :passed }, [three_pass]) is none
  }
}

// Returns a depot whose record has a lot for each letter, with no rule to switch it on the way.
fn depot_with(level: Level, verdicts: Str) -> Depot {
  var depot = Depot(level)
  for letter in verdicts.bytes {
    _ = depot.add(Entry { lot: "a", level, verdict: verdict_of(letter) }, [])
  }

  depot
}

test "an earlier lot brings a switch nearer only if it would still be in the window" {
  expect depot_with(:light, "").lots_to_switch(:failed, [two_of_five_fail]) == 2
  expect depot_with(:light, "fpppuu").lots_to_switch(:failed, [two_of_five_fail]) == 1
  expect depot_with(:light, "fpppp").lots_to_switch(:failed, [two_of_five_fail]) == 2
  expect depot_with(:strict, "ppup").lots_to_switch(:passed, [three_pass]) == 2
}

test "the nearest rule gives the number, and one for another result or level gives none" {
  rules = [three_pass, Rule { at_least: 4, window: 4, counted: :not_passed }, two_of_five_fail]
  expect Depot(:light).lots_to_switch(:failed, rules) == 2
  expect Depot(:light).lots_to_switch(:undecided, rules) == 4
  expect Depot(:light).lots_to_switch(:passed, rules) is none
  expect Depot(:strict).lots_to_switch(:failed, rules) is none
}

test "a record that already has enough lots for a new rule still needs one more" {
  expect depot_with(:light, "fff").lots_to_switch(:failed, [two_of_five_fail]) == 1
}

test "a rule can ask for more lots than could ever be tried" {
  rule = Rule { at_least: Int.max_value(), window: Int.max_value(), counted: :failed }
  expect depot_with(:light, "fpff").lots_to_switch(:failed, [rule]) == Int.max_value() - 2
}

test "a depot switches after just the number of lots that was given" {
  window = each(1..=4)
  rules = [Rule { at_least: each(1..=window), window, counted: each(Counted.all) }]
  level = each(Level.all)

  // These are all the records of up to four lots.
  for size in 0..=4 {
    for way in 0..3.pow(size) {
      var record = ""
      for place in 0..size { record.push("pfu"[way / 3.pow(place) % 3]) }
      for verdict in Verdict.all {
        var depot = depot_with(level, record), switched_at: Int? = none
        given = depot.lots_to_switch(verdict, rules)
        for lot in 1..=6 {
          _ = depot.add(Entry { lot: "a", level, verdict }, rules)
          if switched_at is none and depot.level != level { switched_at = lot }
        }

        expect given == switched_at
      }
    }
  }
}
