// A lot's beans, and how the defects in those that were cut are counted.

pub type BeanCount = Int where it >= 0

// A bean with something wrong with it. A lot's beans are numbered from 1, in the order of cutting.
pub data Flaw { number: Int, defects: List<Text> } where not defects.is_empty()

// All the beans that were supplied for a lot. Those that aren't in `flaws` are sound.
pub type Beans { pub readonly supplied: BeanCount, pub readonly flaws: List<Flaw> }
  claim are_distinct_beans(@flaws, @supplied)

// Whether each flaw is on one of the supplied beans, and no bean is listed twice.
pub spec fn are_distinct_beans(flaws: [Flaw], supplied: Int) -> Bool {
  every at, flaw in flaws {
    1 <= flaw.number <= supplied and every earlier in 0..at { flaws[earlier].number != flaw.number }
  }
}

pub spec fn Beans.has_defect(self, defect: Str) -> Bool {
  any flaw in @flaws { flaw.defects.has(defect) }
}

pub fn Beans.new(supplied: BeanCount, take flaws: List<Flaw>) -> Beans {
  proved require are_distinct_beans(flaws, supplied)
  claim result.supplied == supplied and result.flaws == flaws

  Beans { supplied, flaws }
}

// Adds a later sample, whose beans are numbered on from the last of these.
pub fn Beans.append(edit self, take later: Beans) {
  claim @supplied == old @supplied + later.supplied
  claim @flaws
    == old @flaws + later.flaws.map(flaw => Flaw { ..flaw, number: old @supplied + flaw.number })

  earlier = copy @supplied
  @supplied += later.supplied
  for flaw in take later.flaws { @flaws.push(Flaw { ..flaw, number: earlier + flaw.number }) }
}

// What was found in a lot's first `cut` beans. `found` has one defect for each flawed bean.
pub data Counts { cut: BeanCount, found: List<Text> }

spec fn counts_under(flaw: Flaw, ranking: [Text], defect: Str) -> Bool {
  flaw.defects.has(defect) and any rank in 0..ranking.size {
    ranking[rank] == defect and every higher in 0..rank { not flaw.defects.has(ranking[higher]) }
  }
}

// Returns the defect that this bean counts under. `ranking` begins with the highest-ranked one.
pub fn Flaw.highest(self, ranking: [Text]) -> Text? {
  claim every defect: Text { (result == defect) == counts_under(self, ranking, defect) }
  claim (result is none) == every defect in ranking { not @defects.has(defect) }

  rank = try ranking.find_where(defect => @defects.has(defect))
  ranking[rank]
}

// Whether each flawed bean among the first `cut` has a defect to count under.
pub spec fn Beans.are_ranked(self, ranking: [Text], cut: Int) -> Bool {
  every flaw in @flaws {
    if flaw.number <= cut { flaw.highest(ranking) is not none }
  }
}

pub fn Beans.count(self, ranking: [Text], cut: BeanCount) -> Counts {
  claim result.cut == cut

  // A bean counts under its highest-ranked defect, and under no other.
  claim every defect: Text {
    result.found.count(found => found == defect)
      == @flaws.count(flaw => flaw.number <= cut and counts_under(flaw, ranking, defect))
  }

  // No flawed bean that was cut is missed or counted twice.
  claim result.found.size
    == @flaws.count(flaw => flaw.number <= cut and ranking.any(defect => flaw.defects.has(defect)))

  // However many defects the beans have, no more are counted than there are beans.
  claim result.found.size <= min(cut, @supplied) by {
    seen = @flaws.filter(flaw => flaw.number <= cut)
    pigeonhole_in_range(seen, flaw => flaw.number, 1, min(cut, @supplied) + 1)
  }

  var found = List<Text>()
  for flaw in @flaws {
    if flaw.number <= cut and flaw.highest(ranking) is some(defect) { found.push(defect) }
  }

  Counts { cut, found }
}

// Returns how many beans were counted under any of these defects.
pub fn Counts.total(self, defects: [Text]) -> Size { @found.count(defect => defects.has(defect)) }
