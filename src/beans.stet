// A lot's beans, and how the defects in those that were cut are counted.

pub type BeanCount = Int where it >= 0

// A bean with something wrong with it. A lot's beans are numbered from 1, in the order of cutting.
pub data Flaw { number: Int, defects: List<Text> }

// All the beans that were supplied for a lot. Those that aren't in `flaws` are sound.
pub data Beans { supplied: BeanCount, flaws: List<Flaw> }

// What was found in a lot's first `cut` beans. `found` has one defect for each flawed bean.
pub data Counts { cut: BeanCount, found: List<Text> }

spec fn counts_under(flaw: Flaw, ranking: [Text], defect: Str) -> Bool {
  flaw.defects.has(defect) and any rank in 0..ranking.size {
    ranking[rank] == defect and every higher in 0..rank { not flaw.defects.has(ranking[higher]) }
  }
}

// Returns the defect that this bean counts under. `ranking` begins with the highest-ranked one.
pub fn Flaw.highest(self, ranking: [Text]) -> Text? {
  claim every defect: Text { (result == defect) == counts_under(self, ranking, defect) }
  claim (result is none) == every defect in ranking { not @defects.has(defect) }

  rank = try ranking.find_where(defect => @defects.has(defect))
  ranking[rank]
}

pub fn Beans.count(self, ranking: [Text], cut: BeanCount) -> Counts {
  claim result.cut == cut

  // A bean counts under its highest-ranked defect, and under no other.
  claim every defect: Text {
    result.found.count(found => found == defect)
      == @flaws.count(flaw => flaw.number <= cut and counts_under(flaw, ranking, defect))
  }

  // No flawed bean that was cut is missed or counted twice.
  claim result.found.size
    == @flaws.count(flaw => flaw.number <= cut and ranking.any(defect => flaw.defects.has(defect)))

  var found = List<Text>()
  for flaw in @flaws {
    if flaw.number <= cut and flaw.highest(ranking) is some(defect) { found.push(defect) }
  }

  Counts { cut, found }
}

// Returns how many beans were counted under any of these defects.
pub fn Counts.total(self, defects: [Text]) -> Size { @found.count(defect => defects.has(defect)) }
