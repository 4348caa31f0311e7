// Inspects one lot: draws beans in stages until a grade is settled or the samples run out.
import ./beans { BeanCount, Beans }
import ./grades { Finding, Grades, Margin, is_best, judge }

// What a lot is graded against. `ranking` has the defects, beginning with the highest-ranked one.
pub data Standard { ranking: List<Text>, grades: Grades }

pub spec fn Standard.hides_no_defect(self) -> Bool {
  every grade in @grades { grade.fits(@ranking) }
}

// `total` includes the beans of the earlier draws, since the counts carry over.
pub data Draw { total: BeanCount, margin: Margin }

// Each draw adds beans. The last has no borderline band, so it always settles a grade.
pub type Plan = List<Draw>
  where it.size > 0
    and it[0].total > 0
    and it[it.size - 1].margin == Margin {}
    and every at in 1..it.size { it[at - 1].total < it[at].total }

// `rank` is the position of the lot's grade. `missing` is how many more beans the draw that ran out
// needed.
pub type Decision = graded(rank: Size, passes: Bool) | undecided(missing: BeanCount)

pub data Inspection {
  findings: List<Finding>,  // one for each draw that could be completed
  cut: BeanCount,
  decision: Decision,
}

pub fn Inspection.is_undecided(self) -> Bool { @decision is :undecided(_) }

pub fn Inspection.missing(self) -> BeanCount {
  if @decision is :undecided(missing) { missing } else { 0 }
}

// As much of a decision as a depot's record and the totals go by.
pub type Verdict = passed | failed | undecided

pub fn Inspection.verdict(self) -> Verdict {
  claim (result is :undecided) == @is_undecided()

  match @decision {
    :graded(_, passes) => if passes { :passed } else { :failed }
    :undecided(_) => :undecided
  }
}

// Only the first `in_time` beans may be cut.
pub fn inspect(beans: Beans, in_time: BeanCount, standard: Standard, plan: Plan) -> Inspection {
  require in_time <= beans.supplied
  claim 0 <= result.cut <= in_time
  claim if in_time > 0 { result.cut > 0 }
  claim result.findings.size <= plan.size
  claim every at in 0..result.findings.size { plan[at].total <= in_time }
  claim every at, finding in result.findings {
    finding
      == judge(standard.grades, beans.count(standard.ranking, plan[at].total), plan[at].margin)
  }

  // Cutting goes on while the grade is borderline, and stops at the first draw that settles it.
  claim every at, finding in result.findings {
    finding.is_settled == (not result.is_undecided() and at == result.findings.size - 1)
  }

  claim if result.decision is :graded(rank, _) {
    result.findings.size > 0
      and result.findings[result.findings.size - 1].rank == rank
      and result.cut == plan[result.findings.size - 1].total
      and result.missing() == 0
  }

  // A graded lot has the best grade that its cut beans meet, and passes only if that grade does.
  claim if result.decision is :graded(rank, _) {
    is_best(beans.count(standard.ranking, result.cut), standard.grades, rank, 0)
      and not result.is_undecided()
      and (result.verdict() is :passed) == standard.grades[rank].passes
  }

  // A lot has no grade only if its next draw needs more beans than there are, and it never passes.
  claim if result.decision is :undecided(_) {
    result.is_undecided()
      and result.cut == in_time
      and result.missing() > 0
      and result.findings.size < plan.size
      and result.cut + result.missing() == plan[result.findings.size].total
  }

  var findings = List<Finding>()
  for draw in plan {
    if draw.total > in_time {
      return Inspection { findings, cut: in_time, decision: :undecided(draw.total - in_time) }
    }

    finding = judge(standard.grades, beans.count(standard.ranking, draw.total), draw.margin)
    findings.push(finding)
    if finding.is_settled {
      passes = standard.grades[finding.rank].passes
      return Inspection { findings, cut: draw.total, decision: :graded(finding.rank, passes) }
    }
  }

  panic("the last draw always settles a grade")
}
