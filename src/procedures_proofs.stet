// Proofs of how a bean is counted under a procedure and its revisions. None of this is built.
part of procedures

pub proof fn defects_stay_ranked(procedure: Procedure, earlier: Day, later: Day) {
  require earlier <= later
  claim procedure.edition_on(later).ranks_defects_of(procedure.edition_on(earlier))
}

// If a passing grade limits one of a bean's defects, the bean counts toward one of its limits.
pub proof fn no_bean_escapes_the_limits(procedure: Procedure, began: Day, flaw: Flaw) {
  spec standard = procedure.edition_on(began).standard

  claim every grade in standard.grades {
    every defect in standard.ranking {
      if grade.passes and grade.has_limit_on(defect) and flaw.defects.has(defect) {
        flaw.highest(standard.ranking) is some(counted) and grade.has_limit_on(counted)
      }
    }
  }
}

// A defect that's added while a lot is open changes no count of the lot's own defects, and leaves
// no bean looking sound.
pub proof fn added_defects_are_counted_apart(
  procedure: Procedure,
  began: Day,
  ended: Day,
  beans: Beans,
  cut: BeanCount,
) {
  spec own = procedure.edition_on(began).standard.ranking
  spec shown = procedure.ranking_over(began, ended)

  claim every defect in own {
    beans.count(shown, cut).found.count(found => found == defect)
      == beans.count(own, cut).found.count(found => found == defect)
  }

  claim if beans.are_ranked(procedure.edition_on(ended).standard.ranking, cut) {
    beans.count(shown, cut).found.size == beans.flaws.count(flaw => flaw.number <= cut)
  }
}
