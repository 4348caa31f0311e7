// When each lot closes, and the order in which a season's samples and closings happen.
import ./beans { BeanCount }
import ./days { Day }
import ./procedures { Procedure }
import ./samples { Sample, Season }

// A lot's closing day, how many of its beans had come by then, and when the last of those came.
pub data Deadline { day: Day, in_time: BeanCount, latest: Day }

pub type Event = sample(Sample) | closing(lot: Size, day: Day)

pub fn Event.lot(self) -> Size {
  match self {
    :sample(sample) => sample.lot
    :closing(lot, _) => lot
  }
}

pub fn Event.date(self) -> Day {
  match self {
    :sample(sample) => sample.date
    :closing(_, day) => day
  }
}

pub type Timeline {
  pub readonly deadlines: List<Deadline>,  // in the order of the season's lots
  pub readonly events: List<Event>,
}

pub fn Timeline.new(season: Season, procedure: Procedure) -> Timeline {
  deadlines = find_deadlines(season, procedure)
  var events = season.samples.map(sample => Event.sample(sample))
  for lot, deadline in deadlines { events.push(:closing(lot, deadline.day)) }

  // The sort is stable, so a day's samples come first, and then its lots close as they began.
  events.sort_by_int(event => event.date().number)
  Timeline { deadlines, events }
}

fn find_deadlines(season: Season, procedure: Procedure) -> List<Deadline> {
  var deadlines = season.lots.map(lot => {
    day = lot.began.plus(procedure.edition_on(lot.began).days_open)
    Deadline { day, in_time: 0, latest: lot.began }
  })

  for sample in season.samples {
    edit deadline = deadlines[sample.lot]
    if sample.date <= deadline.day {
      deadline.in_time = sample.last
      deadline.latest = sample.date
    }
  }

  deadlines
}

pub spec fn Event.brings(self, lot: Int, bean: Int) -> Bool {
  self is :sample(sample) and sample.brings(lot, bean)
}

pub spec fn Event.begins_lot(self) -> Bool { self is :sample(sample) and sample.first == 1 }

pub spec fn lots_begun(events: [Event]) -> Int { events.count(event => event.begins_lot()) }
