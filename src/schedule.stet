// A plan, with its trains' journeys and every conflict between them.
import ./journey { Journey, Minute, Span, Track, holds, is_journey_of }
import ./plan { Plan }

// Two trains hold the same track during `span`. They're indexes, and `train` is the lower.
pub data Conflict { train: Size, other: Size, track: Track, span: Span }

pub fn Conflict.involves(self, train: Int) -> Bool { @train == train or @other == train }

// Only `Schedule.of` can make one, so its conflicts are never out of date.
pub type Schedule {
  pub readonly plan: Plan,
  pub readonly journeys: List<Frozen<Journey>>,
  // The earliest comes first.
  pub readonly conflicts: List<Conflict>,
}
  claim @journeys.size == @plan.trains.size and every at in 0..@journeys.size {
    is_journey_of(@journeys[at].value, @plan.stations, @plan.trains[at].value)
  }
  claim lists_all(@conflicts, @journeys, @plan.stations.size, @journeys.size)
  claim every conflict in @conflicts { is_real(conflict, @journeys) }

pub fn Schedule.of(plan: Plan) -> Schedule {
  claim result.plan == plan and result.journeys.size == plan.trains.size
  claim every at in 0..plan.trains.size {
    result.journeys[at].value == Journey.of(plan.stations, plan.trains[at].value)
  }

  var journeys = List<Frozen<Journey>>()
  for at, train in plan.trains {
    invariant journeys.size == at and every done in 0..at {
      is_journey_of(journeys[done].value, plan.stations, plan.trains[done].value)
    }

    journeys.push(Frozen.of(Journey.of(plan.stations, train.value)))
  }

  Schedule { plan, journeys, conflicts: conflicts_by_time(journeys, plan.stations.size) }
}

fn conflicts_by_time(journeys: [Frozen<Journey>], station_count: Size) -> List<Conflict> {
  claim lists_all(result, journeys, station_count, journeys.size)
  claim every conflict in result { is_real(conflict, journeys) }

  var conflicts = all_conflicts(journeys, station_count)
  conflicts.sort_by(conflict => conflict.span.first)
  conflicts
}

// The conflicts of one pair of trains, where `train` is the lower index.
pub fn conflicts_between(
  journeys: [Frozen<Journey>],
  train: Size,
  other: Size,
  station_count: Size,
) -> List<Conflict> {
  require train < other < journeys.size
  claim lists_pair(result, journeys, train, other, station_count)
  claim every conflict in result { is_real(conflict, journeys) }

  var found = List<Conflict>()
  for station in 0..station_count {
    invariant lists_pair(found, journeys, train, other, station)

    if conflict_on(journeys, train, other, :main_line(station)) is some(one) { found.push(one) }
    if conflict_on(journeys, train, other, :passing_loop(station)) is some(one) { found.push(one) }
    if conflict_on(journeys, train, other, :stretch(station)) is some(one) { found.push(one) }
  }

  found
}

pub fn conflict_on(
  journeys: [Frozen<Journey>],
  train: Size,
  other: Size,
  track: Track,
) -> Conflict? {
  span = try (try journeys[train].hold(track)).overlap(try journeys[other].hold(track))
  Conflict { train, other, track, span }
}

fn all_conflicts(journeys: [Frozen<Journey>], station_count: Size) -> List<Conflict> {
  claim lists_all(result, journeys, station_count, journeys.size)
  claim every conflict in result { is_real(conflict, journeys) }

  var found = List<Conflict>()
  for other in 0..journeys.size {
    for train in 0..other {
      // The earlier trains' pairs are done, and so are this one's up to `train`.
      invariant lists_all(found, journeys, station_count, other)
      invariant every done in 0..train { lists_pair(found, journeys, done, other, station_count) }

      found.append(conflicts_between(journeys, train, other, station_count))
    }
  }

  found
}

pub spec fn is_flagged(
  conflicts: [Conflict],
  train: Int,
  other: Int,
  track: Track,
  minute: Minute,
) -> Bool {
  any conflict in conflicts {
    conflict.train == train
      and conflict.other == other
      and conflict.track == track
      and conflict.span.first <= minute <= conflict.span.last
  }
}

// Each minute that the two trains share a track, at one of the first stations, is flagged.
pub spec fn lists_pair(
  conflicts: [Conflict],
  journeys: [Frozen<Journey>],
  train: Int,
  other: Int,
  station_count: Int,
) -> Bool {
  0 <= train < other < journeys.size and every track: Track, minute: Minute {
    if track.station() < station_count
        and holds(journeys[train].value, track, minute)
        and holds(journeys[other].value, track, minute) {
      is_flagged(conflicts, train, other, track, minute)
    }
  }
}

pub spec fn lists_all(
  conflicts: [Conflict],
  journeys: [Frozen<Journey>],
  station_count: Int,
  train_count: Int,
) -> Bool {
  every other in 0..train_count {
    every train in 0..other { lists_pair(conflicts, journeys, train, other, station_count) }
  }
}

// Both trains are on that track from the conflict's first minute to its last.
pub spec fn is_real(conflict: Conflict, journeys: [Frozen<Journey>]) -> Bool {
  conflict.train < conflict.other < journeys.size
    and conflict.span.first <= conflict.span.last
    and holds(journeys[conflict.train].value, conflict.track, conflict.span.first)
    and holds(journeys[conflict.train].value, conflict.track, conflict.span.last)
    and holds(journeys[conflict.other].value, conflict.track, conflict.span.first)
    and holds(journeys[conflict.other].value, conflict.track, conflict.span.last)
}

// By its printed times alone, the train is somewhere between this station and the next.
spec fn is_between(journey: Journey, station: Size, minute: Minute) -> Bool {
  station + 1 < journey.visits.size
    and journey.visits[station] is some(upper)
    and journey.visits[station + 1] is some(lower)
    and if journey.runs_down {
      upper.departure <= minute <= lower.arrival
    } else {
      lower.departure <= minute <= upper.arrival
    }
}

// The harm to rule out, stated without the idea of holding a track.
pub proof fn no_meeting_goes_unflagged(
  schedule: Schedule,
  train: Size,
  other: Size,
  station: Size,
  minute: Minute,
) {
  require train < other < schedule.journeys.size, station < schedule.plan.stations.size
  require is_between(schedule.journeys[train].value, station, minute)
  require is_between(schedule.journeys[other].value, station, minute)
  claim is_flagged(schedule.conflicts, train, other, :stretch(station), minute)
}

// By its times alone, the train is at this station, in its loop or else on its main line.
spec fn is_at(journey: Journey, station: Size, in_loop: Bool, minute: Minute) -> Bool {
  station < journey.visits.size
    and journey.visits[station] is some(visit)
    and visit.in_loop == in_loop
    and visit.arrival <= minute <= visit.departure
}

// The same harm, in a station.
pub proof fn no_shared_station_track_goes_unflagged(
  schedule: Schedule,
  train: Size,
  other: Size,
  station: Size,
  in_loop: Bool,
  minute: Minute,
) {
  require train < other < schedule.journeys.size, station < schedule.plan.stations.size
  require is_at(schedule.journeys[train].value, station, in_loop, minute)
  require is_at(schedule.journeys[other].value, station, in_loop, minute)
  claim is_flagged(
    schedule.conflicts,
    train,
    other,
    if in_loop { :passing_loop(station) } else { :main_line(station) },
    minute,
  )
}
