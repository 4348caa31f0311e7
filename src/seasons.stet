// A season's lots and samples, and how each lot's samples are joined into one run of beans.
import ./beans { Beans, Flaw }
import ./days { Day }

// What's wrong on a line of the samples file.
pub data Mistake { line: Int, message: Text }

// A lot's inspection begins with its first sample.
pub data Lot { depot: Text, name: Text, began: Day, beans: Beans }

// This sample has the beans numbered `first` to `last` of the lot at position `lot`.
pub data Sample { date: Day, lot: Size, first: Int, last: Int }

// A defect that's written in a sample with this date.
pub data Mention { defect: Text, date: Day }

pub type Season {
  pub readonly lots: List<Lot>,              // in the order in which they began
  pub readonly samples: List<Sample>,        // by date, and on the same date in the file's order
  pub readonly mentions: Map<Mention, Int>,  // the first line with each, in the file's order
}
  claim every sample in @samples {
    sample.lot < @lots.size and 1 <= sample.first <= sample.last <= @lots[sample.lot].beans.supplied
  }
  // Every lot has beans, and each of them came in exactly one sample.
  claim every position, lot in @lots {
    lot.beans.supplied >= 1
      and every bean in 1..=lot.beans.supplied { times_brought(@samples, position, bean) == 1 }
  }
  // Samples are in order of date, and each lot's beans are numbered in that order.
  claim every at, sample in @samples {
    every earlier in 0..at {
      @samples[earlier].date <= sample.date
        and (@samples[earlier].lot != sample.lot or @samples[earlier].last < sample.first)
    }
  }
  // A lot began on the day of its earliest sample.
  claim every sample in @samples {
    @lots.get(sample.lot) is some(lot)
      and lot.began <= sample.date
      and (sample.first > 1 or lot.began == sample.date)
  }
  // `mentions` has each defect of each bean, with the date of the sample that brought the bean.
  claim every sample in @samples {
    @lots.get(sample.lot) is some(lot) and are_mentioned(sample.flaws(lot), sample.date, @mentions)
  }
  // Lots are listed in the order of their first samples.
  claim @lots.size == lots_begun(@samples)
  claim every at, sample in @samples {
    if sample.first == 1 {
      sample.lot == lots_begun(@samples[..at])
    } else {
      sample.lot < lots_begun(@samples[..at])
    }
  }

pub spec fn Sample.brings(self, lot: Int, bean: Int) -> Bool {
  @lot == lot and @first <= bean <= @last
}

pub spec fn times_brought(samples: [Sample], lot: Int, bean: Int) -> Int {
  samples.count(sample => sample.brings(lot, bean))
}

pub spec fn lots_begun(samples: [Sample]) -> Int { samples.count(sample => sample.first == 1) }

pub spec fn Sample.flaws(self, lot: Lot) -> [Flaw] {
  lot.beans.flaws.filter(flaw => @first <= flaw.number <= @last)
}

spec fn are_mentioned(flaws: [Flaw], date: Day, mentions: Map<Mention, Int>) -> Bool {
  every flaw in flaws {
    every defect in flaw.defects { mentions.has(Mention { defect, date }) }
  }
}

// A sample as the file gives it, with its flaws numbered within that sample.
pub data Row { line: Int, date: Day, depot: Text, lot: Text, beans: Beans }
  where beans.supplied >= 1

// Whether the sample is this row: the same date, lot and beans, numbered on within the lot.
spec fn is_from_row(sample: Sample, lots: [Lot], row: Row) -> Bool {
  lots.get(sample.lot) is some(lot)
    and (sample.date, lot.depot, lot.name) == (row.date, row.depot, row.lot)
    and sample.last - sample.first + 1 == row.beans.supplied
    and sample.flaws(lot)
      == row.beans.flaws.map(flaw => Flaw { ..flaw, number: sample.first - 1 + flaw.number })
}

pub fn join(take rows: List<Row>) -> Season {
  // Each row becomes one sample. Rows with the same date keep their order.
  claim result.samples.size == (old rows).size
  claim every at, row in (old rows).sorted_by(row => row.date) {
    is_from_row(result.samples[at], result.lots, row)
  }

  // A lot's samples are never split between two lots.
  claim result.lots.all_distinct(lot => (lot.depot, lot.name))

  var season = Season { lots: [], samples: [], mentions: first_mentions(rows) }
  var positions = Map<(Text, Text), Size>()
  rows.sort_by(row => row.date)

  // Sorting in place gives the order that the claim names, since both sorts are stable.
  spec sorted = rows
  prove identical(sorted, (old rows).sorted_by(row => row.date)) by {
    stable_sorts_agree(
      sorted,
      (old rows).sorted_by(row => row.date),
      old rows,
      (a, b) => a.date < b.date,
    )
  }

  for at, row in take rows {
    invariant season.samples.size == at
    invariant every earlier in 0..at { season.samples[earlier].date == sorted[earlier].date }

    // `positions` is an exact index of the lots.
    invariant every key, position in positions {
      season.lots.get(position) is some(lot) and key == (lot.depot, lot.name)
    }

    invariant every position, lot in season.lots {
      positions.get((lot.depot, lot.name)) == position
    }

    position = copy positions.get_or_insert((row.depot, row.lot), season.lots.size)
    season.add(position, row)
  }

  season
}

// The later rows' defects are still listed, so that grading refuses one that isn't ranked.
pub fn join_until(take rows: List<Row>, date: Day) -> Season {
  // The lots and samples are those of a file without the later rows.
  spec so_far = join((old rows).filter(row => row.date <= date))
  claim result.lots == so_far.lots and result.samples == so_far.samples
  claim every sample in result.samples { sample.date <= date }
  claim identical(result.mentions, first_mentions(old rows))

  mentions = first_mentions(rows)
  rows.retain(row => row.date <= date)
  Season { ..join(rows), mentions }
}

fn first_mentions(rows: [Row]) -> Map<Mention, Int> {
  claim every mention: Mention {
    result.has(mention) == any row in rows {
      row.date == mention.date and row.beans.has_defect(mention.defect)
    }
  }

  var mentions = Map<Mention, Int>()
  for row in rows {
    for flaw in row.beans.flaws {
      for defect in flaw.defects {
        // Unlike `get_or_insert`, this only copies the name when the mention is new.
        if mentions.has(Mention { defect, date: row.date }) { continue }
        mentions[Mention { defect, date: row.date }] = row.line
      }
    }
  }

  mentions
}

fn Season.add(edit self, position: Size, take row: Row) {
  proved require position == @lots.size
    or @lots.get(position) is some(lot) and (lot.depot, lot.name) == (row.depot, row.lot)
  proved require every sample in @samples { sample.date <= row.date }
  proved require are_mentioned(row.beans.flaws, row.date, @mentions)
  claim identical(@mentions, old @mentions)

  // The row becomes the last sample, of the lot at `position`.
  claim @samples.last() is some(sample)
    and @samples == old @samples + [sample]
    and sample.lot == position
    and is_from_row(sample, @lots, row)
  claim @lots.size == max(old @lots.size, position + 1)

  // Earlier samples keep their lots and their beans.
  claim every at, lot in old @lots { (@lots[at].depot, @lots[at].name) == (lot.depot, lot.name) }
  claim every sample in old @samples {
    sample.flaws(@lots[sample.lot]) == sample.flaws((old @lots)[sample.lot])
  }

  if position == @lots.size {
    @lots.push(Lot { depot: row.depot, name: row.lot, began: row.date, beans: Beans(0, []) })
  }

  edit beans = @lots[position].beans
  earlier = copy beans.supplied
  beans.append(row.beans)
  @samples.push(Sample { date: row.date, lot: position, first: earlier + 1, last: beans.supplied })
}
