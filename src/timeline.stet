// When each lot closes, and the order in which a season's samples and closings happen.
part timeline_proofs

import ./beans { BeanCount }
import ./days { Day }
import ./procedures { Procedure }
import ./seasons { Lot, Sample, Season }

// A lot's closing day, how many of its beans had come by then, and when the last of those came.
pub data Deadline { day: Day, in_time: BeanCount, latest: Day }

pub type Event = sample(Sample) | closing(lot: Size, day: Day)

pub fn Event.lot(self) -> Size {
  match self {
    :sample(sample) => sample.lot
    :closing(lot, _) => lot
  }
}

pub fn Event.date(self) -> Day {
  match self {
    :sample(sample) => sample.date
    :closing(_, day) => day
  }
}

pub type Timeline {
  pub readonly deadlines: List<Deadline>,  // in the order of the season's lots
  pub readonly events: List<Event>,
}
  claim are_in_order(@events)
  claim @deadlines.size == lots_begun(@events) and begin_in_order(@events)
  claim every event in @events {
    if event is :sample(sample) { sample.first >= 1 }
  }
  // Every lot closes once, on its closing day, and each bean that was in time comes once.
  claim every event in @events {
    @deadlines.get(event.lot()) is some(deadline)
      and (event is :sample(_) or event.date() == deadline.day)
  }
  claim every lot, deadline in @deadlines {
    times_closed(@events, lot) == 1
      and deadline.in_time >= 1
      and every bean in 1..=deadline.in_time { times_brought(@events, lot, bean) == 1 }
  }

pub fn Timeline.new(season: Season, procedure: Procedure) -> Timeline {
  claim are_deadlines_of(result.deadlines, season, procedure)
  claim samples_among(result.events) == season.samples

  deadlines = find_deadlines(season, procedure)
  var events = season.samples.map(sample => Event.sample(sample))
  for lot, deadline in deadlines { events.push(:closing(lot, deadline.day)) }

  // The sort is stable, so a day's samples come first, and then its lots close as they began.
  spec unsorted = events
  events.sort_by_int(event => event.date().number)
  proof samples_stay_in_order(events, unsorted, season)
  proof lots_begin_in_order(events, season)
  proof samples_begin_the_lots(events)
  prove every lot in 0..deadlines.size { times_closed(events, lot) == 1 }
  proof samples_bring_the_beans(events)
  Timeline { deadlines, events }
}

fn find_deadlines(season: Season, procedure: Procedure) -> List<Deadline> {
  claim are_deadlines_of(result, season, procedure)

  var deadlines = season.lots.map(lot => {
    day = lot.began.plus(procedure.edition_on(lot.began).days_open)
    Deadline { day, in_time: 0, latest: lot.began }
  })

  for at, sample in season.samples {
    invariant every lot, deadline in deadlines {
      deadline.day.number == closing_day(season.lots[lot], procedure)
        and deadline.in_time <= season.lots[lot].beans.supplied
    }

    invariant every earlier in season.samples[..at] { deadlines[earlier.lot].places(earlier) }
    invariant every later in at..season.samples.size {
      deadlines[season.samples[later].lot].in_time < season.samples[later].first
    }

    edit deadline = deadlines[sample.lot]
    if sample.date <= deadline.day {
      deadline.in_time = sample.last
      deadline.latest = sample.date
    }
  }

  prove every lot, deadline in deadlines { deadline.in_time >= 1 } by {
    prove seasons.times_brought(season.samples, lot, 1) == 1
  }

  deadlines
}
