import ./beans { Flaw }
import ./fixtures { cocoa_grades, ranking }

// Inspects a lot in which the beans with these numbers are mouldy.
fn inspect_lot(supplied: BeanCount, mouldy: [Int]) -> Inspection {
  plan: Plan = [
    Draw { total: 100, margin: Margin { under: 2, over: 2 } },
    Draw { total: 200, margin: Margin { under: 1, over: 1 } },
    Draw { total: 300, margin: Margin {} },
  ]

  flaws = mouldy.map(number => Flaw { number, defects: ["mouldy"] })
  inspect(Beans(supplied, flaws), supplied, Standard { ranking, grades: cocoa_grades() }, plan)
}

test "a clear lot stops at the first draw, whatever the later beans hold" {
  expect inspect_lot(300, [100, 101, 102, 103, 104, 105, 106, 107, 108, 109, 110, 111, 112])
    is Inspection { cut: 100, decision: :graded(0, true), .. }
  expect inspect_lot(300, [1, 2, 3, 4, 5, 6, 7])
    is Inspection { cut: 100, decision: :graded(2, false), .. }
}

test "a borderline lot is sampled again, and the counts carry over" {
  expect inspect_lot(300, [1, 2, 3, 104]) is Inspection { cut: 200, decision: :graded(0, true), .. }

  inspection = inspect_lot(300, [1, 2, 3, 104, 105, 106, 207, 208, 209, 300])
  expect inspection is Inspection { cut: 300, decision: :graded(1, true), .. }
  expect inspection.findings.map(finding => finding.is_settled) == [false, false, true]
}

test "a lot that is one bean short is undecided, even if every bean is sound" {
  expect inspect_lot(99, []) == Inspection { findings: [], cut: 99, decision: :undecided(1) }
  expect inspect_lot(100, []).verdict() == :passed
}

test "a borderline lot that runs out is undecided, even if it's within the limits so far" {
  expect inspect_lot(100, [1, 2]) is Inspection { cut: 100, decision: :undecided(100), .. }
  expect inspect_lot(150, [1, 2]) is Inspection { cut: 150, decision: :undecided(50), .. }
}
