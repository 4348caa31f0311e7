// A depot's record, and the rules that switch it between light and strict inspection.
part depots_proofs

import ./inspection { Verdict }

pub type Level = light | strict

// The lots that a rule counts. A rule can't relax a depot for anything but passes. A lot that it
// doesn't count still takes a place in its window, except that `failed` skips undecided lots.
pub table Counted | words: Str       | switches_to: Level {
  passed          | "passed"         | :light
  failed          | "failed"         | :strict
  undecided       | "were undecided" | :strict
  not_passed      | "did not pass"   | :strict
}

table includes(counted: Counted, verdict: Verdict) -> Bool {
  :passed     | :passed               => true
  :failed     | :failed               => true
  :undecided  | :undecided            => true
  :not_passed | :failed or :undecided => true
  _           | _                     => false
}

claim every verdict: Verdict {
  includes(:passed, verdict) == (verdict is :passed)
    and includes(:failed, verdict) == (verdict is :failed)
    and includes(:undecided, verdict) == (verdict is :undecided)
    and includes(:not_passed, verdict) == (verdict is not :passed)
}

// Switch when at least this many of the depot's last `window` lots are of the counted kind.
pub data Rule { at_least: Int, window: Int, counted: Counted } where 1 <= at_least <= window

// A finished inspection. `level` is the one that it began under.
pub data Entry { lot: Text, level: Level, verdict: Verdict }

// The rule that switched a depot, and the lots that met it.
pub data Switch { rule: Rule, lots: List<Text> }

// `record` has the lots that finished since the last switch, oldest first.
pub type Depot { pub readonly level: Level, record: List<Entry> }
  // A strict depot gets no credit for a lot that only passed a light inspection.
  claim if @level is :strict {
    every entry in @record { entry.verdict is not :passed or entry.level is :strict }
  }

pub fn Depot.new(level: Level) -> Depot { Depot { level, record: [] } }

spec fn graded(record: [Entry]) -> [Entry] {
  record.filter(entry => entry.verdict is not :undecided)
}

// The lots in the rule's window that are of the kind that it counts.
spec fn counted_lots(rule: Rule, record: [Entry]) -> [Entry] {
  lots = if rule.counted is :failed { graded(record) } else { record }
  lots[max(lots.size - rule.window, 0)..].filter(entry => includes(rule.counted, entry.verdict))
}

// A rule is only met by a lot that it counts, so that a switch never follows a contrary result.
spec fn is_met(rule: Rule, record: [Entry]) -> Bool {
  record.last() is some(latest)
    and includes(rule.counted, latest.verdict)
    and counted_lots(rule, record).size >= rule.at_least
}

// A depot as claims see it, so that they can follow one through a season.
pub spec data History { level: Level, record: List<Entry> }

pub spec fn Depot.history(self) -> History { History { level: @level, record: @record } }

pub spec fn History.disregards(self, entry: Entry) -> Bool {
  @level is :strict and entry.level is :light and entry.verdict is :passed
}

pub spec fn History.after(self, entry: Entry, rules: [Rule]) -> History {
  if @disregards(entry) { return self }
  record = @record + [entry]
  if any rule in rules { rule.counted.switches_to != @level and is_met(rule, record) } {
    History { level: if @level is :light { :strict } else { :light }, record: [] }
  } else {
    History { level: @level, record }
  }
}

// Whether a switch is reported just when the entry causes one, with a rule that's met and its lots.
pub spec fn History.reports(self, switch: Switch?, entry: Entry, rules: [Rule]) -> Bool {
  level = @after(entry, rules).level
  some(Switch { rule, lots }) = switch else return level == @level
  level != @level
    and rules.has(rule)
    and rule.counted.switches_to == level
    and is_met(rule, @record + [entry])
    and lots == counted_lots(rule, @record + [entry]).map(each => each.lot)
}

// Returns the end of the record that has its last `count` graded lots. It's searched from the end,
// so that a long record isn't read again for each failure.
fn back_to_graded(record: [Entry], count: Int) -> [Entry] {
  require count >= 0
  claim graded(result) == graded(record)[max(graded(record).size - count, 0)..]

  var start = record.size, found = 0
  while start > 0 and found < count {
    invariant found == graded(record[start..]).size and found <= count

    start -= 1
    if record[start].verdict is not :undecided { found += 1 }
  }

  record[start..]
}

fn Rule.apply(self, record: [Entry]) -> Switch? {
  claim result
    == if is_met(self, record) {
      Switch { rule: self, lots: counted_lots(self, record).map(entry => entry.lot) }
    } else {
      none
    }

  claim if result is not none and @counted is :passed {
    record.count(entry => entry.verdict is :passed) >= @at_least
  }

  latest = try record.last()
  if not includes(@counted, latest.verdict) { return none }
  recent = if @counted is :failed {
    back_to_graded(record, @window)
  } else {
    record.last_items(@window)
  }

  matching = recent.filter(entry => includes(@counted, entry.verdict))
  proof failures_are_graded(recent, @counted)
  if matching.size < @at_least { return none }

  // The passes in the window are among those of the whole record.
  spec start = max(record.size - @window, 0)
  prove if @counted is :passed {
    record[start..].count(entry => entry.verdict is :passed) == matching.size
  }

  Switch { rule: self, lots: matching.map(entry => entry.lot) }
}

// Returns how many more lots in a row, of the kind that the rule counts, would meet it. It's worked
// out and not tried, since a rule can ask for any number of lots.
fn Rule.lots_needed(self, record: [Entry]) -> Int {
  claim result >= 1
  claim every more: [Entry] {
    if more.size >= 1 and every entry in more { includes(@counted, entry.verdict) } {
      is_met(self, record + more) == (more.size >= result)
    }
  } by {
    a_run_fills_the_window(self, record, more)
  }

  lots = record.filter(entry => @counted is not :failed or entry.verdict is not :undecided)
  prove lots == if @counted is :failed { graded(record) } else { record }

  // An earlier lot helps only if the window has spare places for the uncounted ones after it.
  var start = lots.size, needed = @at_least, spare = @window - @at_least
  while start > 0 and spare >= 0 {
    invariant needed == @at_least - lots[start..].count(entry => includes(@counted, entry.verdict))
    invariant needed + spare == @window - (lots.size - start) and spare >= -1
    invariant spare >= 0 or not includes(@counted, lots[start].verdict)

    start -= 1
    if includes(@counted, lots[start].verdict) { needed -= 1 } else { spare -= 1 }
  }

  prove every count: Int {
    if count >= 1 { would_fill(self, lots, count) == (count >= needed) }
  }

  // However full the record is, it takes a lot to meet a rule.
  max(needed, 1)
}

pub spec fn History.after_all(self, entries: [Entry], rules: [Rule]) -> History {
  last = entries.last() else return self
  @after_all(entries[..entries.size - 1], rules).after(last, rules)
}

// Whether the lots all have this result, and were inspected at this level.
pub spec fn is_run_of(entries: [Entry], verdict: Verdict, level: Level) -> Bool {
  every entry in entries { entry.verdict == verdict and entry.level == level }
}

// Returns the fewest further lots in a row, all with this verdict and inspected at the depot's
// level, that would switch it. It's none if no number would.
pub fn Depot.lots_to_switch(self, verdict: Verdict, rules: [Rule]) -> Int? {
  claim if result is some(lots) { lots >= 1 }
  claim every more: [Entry] {
    if is_run_of(more, verdict, @level) and more.size <= (result else more.size) {
      (@history().after_all(more, rules).level != @level) == (result == more.size)
    }
  } by {
    a_run_joins_the_record(@history(), more, verdict, rules)
  }

  fewest = rules
    .filter(rule => rule.counted.switches_to != @level and includes(rule.counted, verdict))
    .map(rule => rule.lots_needed(@record))
    .min()
  prove every more: [Entry] {
    if more.size >= 1 and is_run_of(more, verdict, @level) {
      @history().is_switched_by(more, rules) == (fewest is some(lots) and more.size >= lots)
    }
  }

  fewest
}

// Whether this is a pass under light inspection, at a depot that went strict in the meantime.
pub fn Depot.disregards(self, entry: Entry) -> Bool {
  claim result == @history().disregards(entry)

  @level is :strict and entry.level is :light and entry.verdict is :passed
}

// Adds a lot to the record, and switches if the record then meets a rule.
pub fn Depot.add(edit self, entry: Entry, rules: [Rule]) -> Switch? {
  claim (result is not none) == (@level != old @level)
  claim @history() == (old self).history().after(entry, rules)
  claim (old self).history().reports(result, entry, rules)

  // Only a pass under strict inspection relaxes a depot, and no pass ever tightens one.
  claim if old @level is :strict and @level is :light {
    entry.verdict is :passed and entry.level is :strict
  }

  claim if old @level is :light and @level is :strict { entry.verdict is not :passed }

  // Failed and undecided lots never make up the number of passes that relaxes a depot.
  claim if @level is :light and result is some(switch) {
    rules.has(switch.rule)
      and (old @record + [entry]).count(lot => lot.verdict is :passed) >= switch.rule.at_least
  }

  if @disregards(entry) { return none }
  @record.push(entry)
  for rule in rules {
    if rule.counted.switches_to != @level and rule.apply(@record) is some(switch) {
      self = Depot(rule.counted.switches_to)
      return switch
    }
  }

  none
}
