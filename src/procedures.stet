// A procedure, as the marketing office wrote it, and which edition of it is in force on a date.
part procedures_proofs

import ./beans { BeanCount, Beans, Flaw }
import ./days { Day }
import ./depots { Level, Rule }
import ./inspection { Plan, Standard }

// How many days after its first sample a lot closes.
pub const most_days_open = 365
pub type DaysOpen = Int where 0 <= it <= most_days_open

// There's a plan for every level that a depot can start at or be switched to.
pub data Edition {
  standard: Standard,
  plans: Map<Level, Plan>,
  days_open: DaysOpen,
  rules: List<Rule>,
}

// The edition is complete: it includes whatever the revision left as it was. It's frozen so that
// each lot that it grades can keep it.
pub data Revision { since: Day, edition: Frozen<Edition> }

pub type Revisions = List<Revision>
  where every later in 0..it.size {
    every earlier in 0..later { it[earlier].since < it[later].since }
  }

pub type Procedure {
  pub readonly start: Level,
  pub readonly original: Frozen<Edition>,
  pub readonly revisions: Revisions,
}
  claim keep_every_defect(@revisions, @original)
  claim @original.standard.hides_no_defect()
  claim every revision in @revisions { revision.edition.standard.hides_no_defect() }

// Whether each revision ranks all the defects of every edition before it.
pub spec fn keep_every_defect(revisions: [Revision], original: Edition) -> Bool {
  every at, revision in revisions {
    revision.edition.ranks_defects_of(original) and every earlier in 0..at {
      revision.edition.ranks_defects_of(revisions[earlier].edition)
    }
  }
}

pub spec fn Edition.ranks_defects_of(self, other: Edition) -> Bool {
  every defect in other.standard.ranking { @standard.ranking.has(defect) }
}

pub fn Procedure.new(start: Level, take original: Edition, take revisions: Revisions) -> Procedure {
  proved require keep_every_defect(revisions, original)
  proved require original.standard.hides_no_defect()
  proved require every revision in revisions { revision.edition.standard.hides_no_defect() }

  Procedure { start, original: Frozen.of(original), revisions }
}

pub fn Edition.plan(self, level: Level) -> read Plan {
  @plans.get(level) else panic("a procedure is refused unless it defines each level that it names")
}

// Returns the position of the revision that's in force, or none if the original still is.
pub fn Procedure.revision_on(self, date: Day) -> Size? {
  claim (result is none) == every revision in @revisions { date < revision.since }

  // A revision never applies before its date, or once a later one has taken over.
  claim if result is some(at) {
    at < @revisions.size
      and @revisions[at].since <= date
      and every other in @revisions { other.since <= @revisions[at].since or date < other.since }
  }

  @revisions.find_last_where(revision => revision.since <= date)
}

pub fn Procedure.edition_on(self, date: Day) -> read Frozen<Edition> {
  claim result == if @revision_on(date) is some(at) { @revisions[at].edition } else { @original }

  at = @revision_on(date) else return @original
  @revisions[at].edition
}

// Returns the ranking that a lot's beans are shown under. A defect that was added while the lot was
// open comes after the lot's own, so that it takes no bean out of a limit that the lot is held to.
pub fn Procedure.ranking_over(self, began: Day, ended: Day) -> List<Text> {
  claim @edition_on(began).standard.ranking.is_prefix_of(result)
  claim every defect: Text {
    result.has(defect)
      == (@edition_on(began).standard.ranking.has(defect)
        or @edition_on(ended).standard.ranking.has(defect))
  }

  own = @edition_on(began).standard.ranking
  own + @edition_on(ended).standard.ranking.filter(defect => not own.has(defect))
}
