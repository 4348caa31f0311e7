// The terms of timeline.stet's claims, and their proofs. None of this is built.
part of timeline

pub spec fn Event.brings(self, lot: Int, bean: Int) -> Bool {
  self is :sample(sample) and sample.brings(lot, bean)
}

pub spec fn Event.begins_lot(self) -> Bool { self is :sample(sample) and sample.first == 1 }

pub spec fn lots_begun(events: [Event]) -> Int { events.count(event => event.begins_lot()) }

pub spec fn times_brought(events: [Event], lot: Int, bean: Int) -> Int {
  events.count(event => event.brings(lot, bean))
}

pub spec fn times_closed(events: [Event], lot: Int) -> Int {
  events.count(event => event is :closing(_, _) and event.lot() == lot)
}

pub spec fn samples_among(events: [Event]) -> [Sample] {
  events.filter_map(event => if event is :sample(sample) { some(sample) } else { none })
}

// The number of the day on which a lot closes, by the edition that grades it.
pub spec fn closing_day(lot: Lot, procedure: Procedure) -> Int {
  lot.began.number + procedure.edition_on(lot.began).days_open
}

// Whether this sample of the lot is wholly in time or wholly late, as its date says.
pub spec fn Deadline.places(self, sample: Sample) -> Bool {
  if sample.date > @day { return @in_time < sample.first }
  sample.last <= @in_time and (sample.last < @in_time or sample.date == @latest)
}

pub spec fn are_deadlines_of(deadlines: [Deadline], season: Season, procedure: Procedure) -> Bool {
  deadlines.size == season.lots.size
    and (every at, lot in season.lots {
      deadlines[at].day.number == closing_day(lot, procedure)
        and 1 <= deadlines[at].in_time <= lot.beans.supplied
    })
    and every sample in season.samples { deadlines[sample.lot].places(sample) }
}

// Whether days are in order, and each ends with its closings, in the order in which the lots began.
pub spec fn are_in_order(events: [Event]) -> Bool {
  every at, event in events {
    every earlier in 0..at { events[earlier].may_precede(event) }
  }
}

pub spec fn Event.may_precede(self, later: Event) -> Bool {
  if @date() != later.date() { return @date() < later.date() }
  self is :sample(_) or (later is :closing(_, _) and @lot() < later.lot())
}

// Whether lots are numbered in the order of their first samples, and nothing comes before those.
pub spec fn begin_in_order(events: [Event]) -> Bool {
  every at, event in events {
    if event.begins_lot() {
      event.lot() == lots_begun(events[..at])
    } else {
      event.lot() < lots_begun(events[..at])
    }
  }
}

spec fn position_in(samples: [Sample], event: Event) -> Int {
  :sample(sample) = event else return -1
  samples.find(sample) else -1
}

proof fn closings_bring_no_samples(events: [Event]) {
  claim samples_among(events) == samples_among(events.filter(event => event is :sample(_)))
}

// The season's samples are already in order of date, so a stable sort leaves them as they were.
proof fn samples_stay_in_order(events: [Event], unsorted: [Event], season: Season) {
  spec arrivals = season.samples.map(sample => Event.sample(sample))

  require arrivals.is_prefix_of(unsorted)
  require every at in arrivals.size..unsorted.size { unsorted[at] is :closing(_, _) }
  require events.sorted((a, b) => a.date().number < b.date().number)
  require keeps_ties(events, unsorted, (a, b) => a.date().number < b.date().number)

  claim samples_among(events) == season.samples

  samples = season.samples
  prove every at, arrival in arrivals { position_in(samples, arrival) == at }

  prove every later in 0..events.size {
    every earlier in 0..later {
      if events[earlier] is :sample(_) and events[later] is :sample(_) {
        position_in(samples, events[earlier]) < position_in(samples, events[later])
      }
    }
  }

  kept = events.filter(event => event is :sample(_))
  prove unsorted.filter(event => event is :sample(_)) == arrivals by {
    prove unsorted == arrivals + unsorted[arrivals.size..]
    filter_all(arrivals, event => event is :sample(_))
    filter_none(unsorted[arrivals.size..], event => event is :sample(_))
  }

  permutation_filter(events, unsorted, event => event is :sample(_))
  permutation_sorted(kept, arrivals, (a, b) => position_in(samples, a) < position_in(samples, b))
  closings_bring_no_samples(events)
}

proof fn samples_begin_the_lots(events: [Event]) {
  claim lots_begun(events) == seasons.lots_begun(samples_among(events))
}

proof fn samples_bring_the_beans(events: [Event]) {
  claim every lot: Int {
    every bean: Int {
      times_brought(events, lot, bean) == seasons.times_brought(samples_among(events), lot, bean)
    }
  }
}

proof fn sample_keeps_its_lot(events: [Event], at: Int, season: Season) {
  require samples_among(events) == season.samples, 0 <= at < events.size
  claim if events[at].begins_lot() {
    events[at].lot() == lots_begun(events[..at])
  } else {
    events[at] is :closing(_, _) or events[at].lot() < lots_begun(events[..at])
  }

  if events[at] is :sample(sample) {
    before = samples_among(events[..at])
    prove season.samples == before + [sample] + samples_among(events[at + 1..])
    samples_begin_the_lots(events[..at])
  }
}

// A lot can't close before the day of its first sample, and closes after that day's samples.
proof fn lots_begin_in_order(events: [Event], season: Season) {
  require samples_among(events) == season.samples, are_in_order(events)
  require every event in events {
    season.lots.get(event.lot()) is some(lot) and lot.began <= event.date()
  }

  claim begin_in_order(events)

  prove every at, event in events {
    if event is :closing(lot, _) { lot < lots_begun(events[..at]) }
  } by {
    prove seasons.times_brought(season.samples, event.lot(), 1) == 1
    if events.find_where(other => other.brings(event.lot(), 1)) is some(first) {
      sample_keeps_its_lot(events, first, season)
    }
  }

  prove every at, event in events {
    if event.begins_lot() {
      event.lot() == lots_begun(events[..at])
    } else {
      event.lot() < lots_begun(events[..at])
    }
  } by {
    sample_keeps_its_lot(events, at, season)
  }
}
