// The terms and proofs of grading.stet's claims that every flawed bean has a ranked defect to count
// under. None of this is built.
part of grading

spec fn is_ranked(mention: Mention, procedure: Procedure) -> Bool {
  procedure.edition_on(mention.date).standard.ranking.has(mention.defect)
}

// Whether each defect of each bean is ranked on the date of the bean's own sample.
spec fn ranks_every_flaw(season: Season, procedure: Procedure) -> Bool {
  every sample in season.samples {
    ranking = procedure.edition_on(sample.date).standard.ranking
    every flaw in sample.flaws(season.lots[sample.lot]) {
      every defect in flaw.defects { ranking.has(defect) }
    }
  }
}

proof fn known_defects_are_ranked(season: Season, procedure: Procedure) {
  require every mention, _ in season.mentions { is_ranked(mention, procedure) }
  claim ranks_every_flaw(season, procedure)
}

// Whether every flawed bean that's cut has a defect to count under on the day that its lot ends.
spec fn Grading.ranks_every_cut_flaw(self, season: Season, procedure: Procedure) -> Bool {
  every ending in @endings {
    season.lots.get(ending.lot) is some(lot)
      and @outcomes.get(ending.lot) is some(outcome)
      and lot.beans.are_ranked(
        procedure.edition_on(ending.date).standard.ranking,
        outcome.inspection.cut,
      )
  }
}

// Whether no bean among the first `cut` of the lot at this position came after the date.
spec fn came_by(date: Day, lot: Int, cut: Int, season: Season) -> Bool {
  every sample in season.samples {
    if sample.lot == lot and sample.first <= cut { sample.date <= date }
  }
}

proof fn earlier_flaws_are_ranked(
  date: Day,
  lot: Int,
  cut: Int,
  season: Season,
  procedure: Procedure,
) {
  require 0 <= lot < season.lots.size, came_by(date, lot, cut, season)
  require ranks_every_flaw(season, procedure)

  spec beans = season.lots[lot].beans
  spec ranking = procedure.edition_on(date).standard.ranking
  claim beans.are_ranked(ranking, cut)

  prove every flaw in beans.flaws {
    if flaw.number <= cut { ranking.has(flaw.defects[0]) }
  } by {
    prove seasons.times_brought(season.samples, lot, flaw.number) == 1
    if season.samples.find_where(sample => sample.brings(lot, flaw.number)) is some(at) {
      prove season.samples[at].flaws(season.lots[lot]).has(flaw)
      if flaw.number <= cut {
        defects_stay_ranked(procedure, season.samples[at].date, date)
      }
    }
  }
}

// A bean that's cut came no later than its lot's end, and its defects have stayed ranked since.
proof fn cut_flaws_are_ranked(
  grading: Grading,
  events: [Event],
  season: Season,
  procedure: Procedure,
) {
  require grading.outcomes.size == season.lots.size, grading.ends_on_time(events)
  require ranks_every_flaw(season, procedure)
  require every event in events {
    season.lots.get(event.lot()) is some(lot) and match event {
      :sample(sample) => season.samples.has(sample)
      :closing(_, day) => day.number == closing_day(lot, procedure)
    }
  }

  require every sample in season.samples {
    if sample.date.number > closing_day(season.lots[sample.lot], procedure) {
      grading.outcomes[sample.lot].inspection.cut < sample.first
    }
  }

  claim grading.ranks_every_cut_flaw(season, procedure)

  prove every ending in grading.endings {
    ranking = procedure.edition_on(ending.date).standard.ranking
    season.lots[ending.lot].beans.are_ranked(ranking, grading.outcomes[ending.lot].inspection.cut)
  } by {
    earlier_flaws_are_ranked(
      ending.date,
      ending.lot,
      grading.outcomes[ending.lot].inspection.cut,
      season,
      procedure,
    )
  }
}
