// Proofs of when a depot's record meets a rule. None of this is built.
part of depots

// Wherever an undecided lot comes before the latest one, it makes no difference to a rule that
// counts failures.
pub proof fn undecided_lots_hide_no_failure(
  rule: Rule,
  before: [Entry],
  lot: Entry,
  after: [Entry],
) {
  require rule.counted is :failed, lot.verdict is :undecided, not after.is_empty()
  claim is_met(rule, before + [lot] + after) == is_met(rule, before + after)
}

proof fn failures_are_graded(record: [Entry], counted: Counted) {
  claim if counted is :failed {
    record.filter(entry => includes(counted, entry.verdict))
      == graded(record).filter(entry => includes(counted, entry.verdict))
  }
}

// Whether `count` more lots of the kind that the rule counts would leave enough in its window.
// `lots` are the earlier ones that take a place there.
spec fn would_fill(rule: Rule, lots: [Entry], count: Int) -> Bool {
  kept = lots[max(lots.size - max(rule.window - count, 0), 0)..]
  count + kept.count(entry => includes(rule.counted, entry.verdict)) >= rule.at_least
}

proof fn a_run_fills_the_window(rule: Rule, record: [Entry], more: [Entry]) {
  require more.size >= 1, every entry in more { includes(rule.counted, entry.verdict) }

  spec lots = if rule.counted is :failed { graded(record) } else { record }
  claim is_met(rule, record + more) == would_fill(rule, lots, more.size)

  prove if rule.counted is :failed { graded(record + more) == lots + more }
  kept = lots[max(lots.size - max(rule.window - more.size, 0), 0)..]
  added = more[max(more.size - rule.window, 0)..]
  prove (lots + more)[max(lots.size + more.size - rule.window, 0)..] == kept + added
}

// Whether the last of these lots would meet a rule for a switch, if none before it had.
spec fn History.is_switched_by(self, more: [Entry], rules: [Rule]) -> Bool {
  any rule in rules {
    rule.counted.switches_to != @level and is_met(rule, @record + more)
  }
}

proof fn a_run_joins_the_record(history: History, more: [Entry], verdict: Verdict, rules: [Rule]) {
  require is_run_of(more, verdict, history.level)
  require every size in 1..more.size { not history.is_switched_by(more[..size], rules) }
  decreases more.size
  claim if more.size >= 1 and history.is_switched_by(more, rules) {
    history.after_all(more, rules).level != history.level
  } else {
    history.after_all(more, rules) == History { ..history, record: history.record + more }
  }

  if more.last() is some(last) {
    earlier = more[..more.size - 1]
    a_run_joins_the_record(history, earlier, verdict, rules)
  }
}
