// Grade limits, and whether the beans cut so far settle a grade.
part grades_proofs

import ./beans { BeanCount, Counts }

pub type Hundredths = Decimal(2)
pub type Percent = Hundredths where 0 <= it <= 100

// A name for the beans that count under any of these defects. Each defect is also a tally of one.
pub data Tally { name: Text, defects: List<Text> }

// The tally may be at most this share of the beans that were cut.
pub data Limit { tally: Tally, most: Percent }

pub data Grade { name: Text, passes: Bool, limits: List<Limit> }

pub fn Grade.has_limit_on(self, defect: Str) -> Bool {
  claim result == any limit in @limits { limit.tally.defects.has(defect) }

  @limits.any(limit => limit.tally.defects.has(defect))
}

// Whether no bean can get past a passing grade's limit by counting under a higher defect.
pub spec fn Grade.fits(self, ranking: [Text]) -> Bool {
  not @passes or every rank, defect in ranking {
    every higher in 0..rank { @has_limit_on(ranking[higher]) or not @has_limit_on(defect) }
  }
}

// Returns the highest defect that keeps the grade from fitting the ranking.
pub fn Grade.missing_limit(self, ranking: [Text]) -> Text? {
  claim (result is none) == @fits(ranking)

  if not @passes { return none }
  lowest = try ranking.find_last_where(defect => @has_limit_on(defect))
  rank = try ranking[..lowest].find_where(defect => not @has_limit_on(defect))
  ranking[rank]
}

// Whether it has each of the other grade's limits, at the same percentage or a lower one.
pub fn Grade.repeats(self, other: Grade) -> Bool {
  other.limits.all(
    theirs => @limits.any(own => own.tally == theirs.tally and own.most <= theirs.most)
  )
}

// Grades from best to worst. The last has no limits, so that every count has a grade.
pub type Grades = List<Grade> where it.size > 0 and it[it.size - 1].limits.is_empty()

// The band around every limit in which a tally is borderline, in percentage points.
pub data Margin { under: Percent = 0, over: Percent = 0 }

pub type Standing = clearly_within | borderline | clearly_over

// `rank` is the position of the best grade that isn't ruled out.
pub data Finding { rank: Size, is_settled: Bool }

// Whether the tally is at most this many hundredths of a percent of the cut beans.
pub spec fn is_at_most(counts: Counts, tally: Tally, hundredths: Int) -> Bool {
  counts.found.count(defect => tally.defects.has(defect)) * 10_000 <= hundredths * counts.cut
}

// Whether the counts would meet all of the grade's limits if each were moved by `shift` hundredths.
pub spec fn meets(counts: Counts, grade: Grade, shift: Int) -> Bool {
  every limit in grade.limits { is_at_most(counts, limit.tally, limit.most.units + shift) }
}

// Whether this would be the best grade that the counts meet, with each limit moved by `shift`.
pub spec fn is_best(counts: Counts, grades: [Grade], rank: Int, shift: Int) -> Bool {
  0 <= rank < grades.size
    and meets(counts, grades[rank], shift)
    and every better in 0..rank { not meets(counts, grades[better], shift) }
}

pub fn Limit.standing(self, counts: Counts, margin: Margin) -> Standing {
  claim (result is :clearly_within) == is_at_most(counts, @tally, @most.units - margin.under.units)
  claim (result is :clearly_over) != is_at_most(counts, @tally, @most.units + margin.over.units)

  // Both sides are multiplied out, so that nothing is rounded.
  share = i128(counts.total(@tally.defects)) * 10_000
  if share <= i128(@most.units - margin.under.units) * i128(counts.cut) { return :clearly_within }
  if share > i128(@most.units + margin.over.units) * i128(counts.cut) { return :clearly_over }
  :borderline
}

// A grade is ruled out by any one of its limits, and is sure only if all of them are.
fn Grade.standing(self, counts: Counts, margin: Margin) -> Standing {
  claim (result is :clearly_within) == meets(counts, self, -margin.under.units)
  claim (result is :clearly_over) != meets(counts, self, margin.over.units)

  if @limits.any(limit => limit.standing(counts, margin) is :clearly_over) { return :clearly_over }
  if @limits.any(limit => limit.standing(counts, margin) is :borderline) { return :borderline }
  :clearly_within
}

pub fn judge(grades: Grades, counts: Counts, margin: Margin) -> Finding {
  // A grade is settled when it's the same at both edges of the borderline band.
  claim is_best(counts, grades, result.rank, margin.over.units)
  claim result.is_settled == is_best(counts, grades, result.rank, -margin.under.units)

  // No margin can settle on a grade whose limits are broken, or on one below what was earned.
  claim if result.is_settled { is_best(counts, grades, result.rank, 0) }

  claim if margin == Margin {} { result.is_settled }

  rank = grades.find_where(grade => grade.standing(counts, margin) is not :clearly_over)
    else panic("the last grade has no limits")
  Finding { rank, is_settled: grades[rank].standing(counts, margin) is :clearly_within }
}
