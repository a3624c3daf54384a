// When one train is where, and which pieces of track it holds meanwhile.
part journey_rules

import ./plan { Call, Station, Train, is_in_order, runs_on }

// Counted from the midnight that begins the plan's day. A late train runs on past 24 * 60.
pub type Minute = Int

// The minutes from `first` to `last`. Both count, so a train that leaves a piece of track and one
// that enters it must be at least a minute apart.
pub data Span { first: Minute, last: Minute }

pub fn Span.has(self, minute: Minute) -> Bool { @first <= minute <= @last }

pub fn Span.overlap(self, other: Span) -> Span? {
  claim every minute: Minute {
    (@has(minute) and other.has(minute)) == (result is some(both) and both.has(minute))
  }

  claim if result is some(both) { both.first <= both.last }

  both = Span { first: max(@first, other.first), last: min(@last, other.last) }
  if both.first <= both.last { both } else { none }
}

// A piece of track that has room for one train. Each holds a station's index, and a stretch runs
// from that station to the next.
pub type Track = stretch(Size) | main_line(Size) | passing_loop(Size)

pub fn Track.station(self) -> Size {
  match self {
    :stretch(station) | :main_line(station) | :passing_loop(station) => station
  }
}

pub data Visit {
  arrival: Minute,
  departure: Minute,
  in_loop: Bool,
  // When it begins to draw into the station. At its origin, that's its arrival.
  entered: Minute,
  // When its tail leaves the stretch that it came by. At its origin, that's its arrival.
  cleared: Minute,
  // When its tail leaves the station.
  vacated: Minute,
} where entered <= arrival <= departure <= vacated and arrival <= cleared <= vacated

pub data Journey {
  // One for each station of the route, which is none where the train doesn't go.
  visits: List<Visit?>,
  runs_down: Bool,
  // From its start until its tail is off the line.
  span: Span,
}

pub fn Journey.of(stations: [Station], train: Train) -> Journey {
  require train.calls.size == stations.size
  require max(train.origin, train.destination) < stations.size, train.origin != train.destination
  proved require is_in_order(stations)
  claim is_journey_of(result, stations, train)

  arrivals = arrival_times(stations, train)
  var visits = List<Visit?>()
  for at in 0..stations.size {
    invariant visits.size == at and every done in 0..at {
      if visits[done] is some(visit) {
        is_on_run(train, done)
          and visit.arrival == arrivals[done]
          and makes_call(visit, stations[done], train.calls[done])
          and enters_on_time(stations, train, arrivals, done, visit.entered)
          and clears_on_time(stations, train, arrivals, done, visit.cleared)
          and passes_on_time(stations, train, arrivals, done, train.length, visit.vacated)
      } else {
        not is_on_run(train, done)
      }
    }

    visits.push(if train.reaches(at) { visit_of(stations, train, arrivals, at) } else { none })
  }

  ends = visits.filter_map(visit => visit.map(each => each.vacated))
  last = ends.max() else panic("a train visits its origin")
  Journey { visits, runs_down: train.runs_down(), span: Span { first: train.start, last } }
}

// When the train holds this track, if it ever does.
pub fn Journey.hold(self, track: Track) -> Span? {
  visit = try @visit(track.station())
  stay = Span { first: visit.entered, last: visit.vacated }
  match track {
    :main_line(_) => if visit.in_loop { none } else { stay }
    :passing_loop(_) => if visit.in_loop { stay } else { none }
    :stretch(station) => {
      lower = try @visit(station + 1)
      if @runs_down {
        Span { first: visit.departure, last: lower.cleared }
      } else {
        Span { first: lower.departure, last: visit.cleared }
      }
    }
  }
}

pub fn Journey.visit(self, station: Int) -> Visit? {
  if 0 <= station < @visits.size { @visits[station] } else { none }
}

fn visit_of(stations: [Station], train: Train, arrivals: [Minute], at: Int) -> Visit {
  proved require is_in_order(stations) and runs_on(train, stations.size)
  proved require arrivals.size == stations.size and is_on_run(train, at)

  Visit {
    arrival: arrivals[at],
    departure: arrivals[at] + train.calls[at].minutes,
    in_loop: train.calls[at].in_loop and stations[at].loop_length > 0,
    entered: entering_time(stations, train, arrivals, at),
    cleared: clearing_time(stations, train, arrivals, at),
    vacated: passing_time(stations, train, arrivals, at, train.length),
  }
}

fn distance(stations: [Station], from: Int, to: Int) -> Int {
  (stations[to].position - stations[from].position).abs()
}

// By station. Those that the train doesn't reach have no meaning.
fn arrival_times(stations: [Station], train: Train) -> List<Minute> {
  proved require is_in_order(stations) and runs_on(train, stations.size)
  claim result.size == stations.size and result[train.origin] == train.start
  claim arrives_on_time(stations, train, result, train.destination)

  var arrivals = List.filled(stations.size, Int(train.start)), at = Int(train.origin)
  while at != train.destination {
    invariant arrivals.size == stations.size and train.reaches(at)
    invariant arrivals[train.origin] == train.start
      and arrives_on_time(stations, train, arrivals, at)

    next = train.next_station(at)
    running_time = (distance(stations, at, next) * 60).ceil_div(train.speed * 1000)
    arrivals[next] = arrivals[at] + train.calls[at].minutes + running_time
    at = next
  }

  arrivals
}

// Before it arrives, a train draws in by its own length, or by as much as the station has room for.
// It can't begin to until it has left the station before.
fn entering_time(stations: [Station], train: Train, arrivals: [Minute], station: Int) -> Minute {
  proved require is_in_order(stations) and runs_on(train, stations.size)
  proved require arrivals.size == stations.size and is_on_run(train, station)
  claim enters_on_time(stations, train, arrivals, station, result)

  if station == train.origin { return arrivals[station] }
  meters = min(train.length, stations[station].loop_length)
  before = train.previous_station(station)
  max(
    arrivals[station] - meters * 60 / (train.speed * 1000),
    arrivals[before] + train.calls[before].minutes,
  )
}

// A train that fits in a station leaves the stretch behind it as it arrives. A longer one hangs out
// over that stretch until it has moved on by the difference, which may be some stations later.
fn clearing_time(stations: [Station], train: Train, arrivals: [Minute], station: Int) -> Minute {
  proved require is_in_order(stations) and runs_on(train, stations.size)
  proved require arrivals.size == stations.size and is_on_run(train, station)
  claim clears_on_time(stations, train, arrivals, station, result)

  overhang = train.length - stations[station].loop_length
  if overhang <= 0 or station == train.origin { return arrivals[station] }
  passing_time(stations, train, arrivals, station, overhang)
}

// The minute in which the train's head is this far past the station. Beyond its destination, it
// runs on into the sidings.
fn passing_time(
  stations: [Station],
  train: Train,
  arrivals: [Minute],
  station: Int,
  meters: Int,
) -> Minute {
  proved require is_in_order(stations) and runs_on(train, stations.size)
  proved require arrivals.size == stations.size and is_on_run(train, station) and meters > 0
  claim passes_on_time(stations, train, arrivals, station, meters, result)

  var left = meters, at = station
  while at != train.destination and left > distance(stations, at, train.next_station(at)) {
    invariant is_onward(train, station, at)
    invariant left > 0 and left == still_to_go(stations, station, meters, at)

    left -= distance(stations, at, train.next_station(at))
    at = train.next_station(at)
  }

  arrivals[at] + train.calls[at].minutes + left * 60 / (train.speed * 1000)
}
