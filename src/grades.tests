import ./fixtures { cocoa_grades, limit }

fn counts_of(cut: BeanCount, mouldy: Size, slaty: Size) -> Counts {
  Counts { cut, found: List.filled(mouldy, Text("mouldy")) + List.filled(slaty, Text("slaty")) }
}

fn settled(rank: Size) -> Finding { Finding { rank, is_settled: true } }
fn borderline(rank: Size) -> Finding { Finding { rank, is_settled: false } }

test "a tally exactly on a limit meets it, and one more bean doesn't" {
  expect judge(cocoa_grades(), counts_of(300, 9, 9), Margin {}) == settled(0)
  expect judge(cocoa_grades(), counts_of(300, 9, 10), Margin {}) == settled(1)
  expect judge(cocoa_grades(), counts_of(300, 12, 24), Margin {}) == settled(1)
  expect judge(cocoa_grades(), counts_of(300, 13, 0), Margin {}) == settled(2)
}

test "a share isn't rounded down to its limit" {
  expect limit("mouldy", 0.33).standing(counts_of(300, 1, 0), Margin {}) == :clearly_over
  expect limit("mouldy", 0.34).standing(counts_of(300, 1, 0), Margin {}) == :clearly_within
}

test "a margin leaves the counts near a limit borderline" {
  margin = Margin { under: 2, over: 1 }
  expect judge(cocoa_grades(), counts_of(100, 1, 1), margin) == settled(0)
  expect judge(cocoa_grades(), counts_of(100, 1, 2), margin) == borderline(0)
  expect judge(cocoa_grades(), counts_of(100, 1, 4), margin) == borderline(0)
  expect judge(cocoa_grades(), counts_of(100, 1, 5), margin) == settled(1)
  expect judge(cocoa_grades(), counts_of(100, 5, 0), margin) == borderline(1)
  expect judge(cocoa_grades(), counts_of(100, 6, 0), margin) == settled(2)
}

test "a borderline tally doesn't hold up a grade that another has ruled out" {
  margin = Margin { under: 2, over: 2 }
  expect judge(cocoa_grades(), counts_of(100, 3, 11), margin) == settled(2)
}

test "the largest count doesn't overflow" {
  margin = Margin { under: 1, over: 100 }
  expect judge(cocoa_grades(), counts_of(Int.max_value(), 5, 5), margin) == settled(0)
}
