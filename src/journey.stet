// When one train is where, and which pieces of track it holds meanwhile.
import ./plan { Call, Station, Train, is_in_order, runs_on }

// Counted from the midnight that begins the plan's day. A late train runs on past 24 * 60.
pub type Minute = Int

// The minutes from `first` to `last`. Both count, so a train that leaves a piece of track and one
// that enters it must be at least a minute apart.
pub data Span { first: Minute, last: Minute }

pub fn Span.has(self, minute: Minute) -> Bool { @first <= minute <= @last }

pub fn Span.overlap(self, other: Span) -> Span? {
  claim every minute: Minute {
    (@has(minute) and other.has(minute)) == (result is some(both) and both.has(minute))
  }

  claim if result is some(both) { both.first <= both.last }

  both = Span { first: max(@first, other.first), last: min(@last, other.last) }
  if both.first <= both.last { both } else { none }
}

// A piece of track that has room for one train. Each holds a station's index, and a stretch runs
// from that station to the next.
pub type Track = stretch(Size) | main_line(Size) | passing_loop(Size)

pub fn Track.station(self) -> Size {
  match self {
    :stretch(station) | :main_line(station) | :passing_loop(station) => station
  }
}

pub data Visit {
  arrival: Minute,
  departure: Minute,
  in_loop: Bool,
  // When its tail leaves the stretch that it came by.
  cleared: Minute,
} where arrival <= departure and arrival <= cleared

pub data Journey {
  // One for each station of the route, which is none where the train doesn't go.
  visits: List<Visit?>,
  runs_down: Bool,
  // From its start until its tail is off the line.
  span: Span,
}

pub fn Journey.of(stations: [Station], train: Train) -> Journey {
  require train.calls.size == stations.size
  require max(train.origin, train.destination) < stations.size, train.origin != train.destination
  proved require is_in_order(stations)
  claim is_journey_of(result, stations, train)

  arrivals = arrival_times(stations, train)
  var visits = List<Visit?>()
  for at in 0..stations.size {
    invariant visits.size == at and every done in 0..at {
      if visits[done] is some(visit) {
        is_on_run(train, done)
          and visit.arrival == arrivals[done]
          and makes_call(visit, stations[done], train.calls[done])
      } else {
        not is_on_run(train, done)
      }
    }

    visits.push(if train.reaches(at) { visit_of(stations, train, arrivals, at) } else { none })
  }

  ends = visits.filter_map(visit => visit.map(each => max(each.departure, each.cleared)))
  last = ends.max() else panic("a train visits its origin")
  Journey { visits, runs_down: train.runs_down(), span: Span { first: train.start, last } }
}

// When the train holds this track, if it ever does.
pub fn Journey.hold(self, track: Track) -> Span? {
  visit = try @visit(track.station())
  stay = Span { first: visit.arrival, last: visit.departure }
  match track {
    :main_line(_) => if visit.in_loop { none } else { stay }
    :passing_loop(_) => if visit.in_loop { stay } else { none }
    :stretch(station) => {
      lower = try @visit(station + 1)
      if @runs_down {
        Span { first: visit.departure, last: lower.cleared }
      } else {
        Span { first: lower.departure, last: visit.cleared }
      }
    }
  }
}

pub fn Journey.visit(self, station: Int) -> Visit? {
  if 0 <= station < @visits.size { @visits[station] } else { none }
}

fn visit_of(stations: [Station], train: Train, arrivals: [Minute], at: Int) -> Visit {
  Visit {
    arrival: arrivals[at],
    departure: arrivals[at] + train.calls[at].minutes,
    in_loop: train.calls[at].in_loop and stations[at].loop_length > 0,
    cleared: clearing_time(stations, train, arrivals, at),
  }
}

fn next_station(train: Train, at: Int) -> Int {
  if train.runs_down() { at + 1 } else { at - 1 }
}

fn distance(stations: [Station], from: Int, to: Int) -> Int {
  (stations[to].position - stations[from].position).abs()
}

// By station. Those that the train doesn't reach have no meaning.
fn arrival_times(stations: [Station], train: Train) -> List<Minute> {
  proved require is_in_order(stations) and runs_on(train, stations.size)
  claim result.size == stations.size and result[train.origin] == train.start
  claim arrives_on_time(stations, train, result, train.destination)

  var arrivals = List.filled(stations.size, Int(train.start)), at = Int(train.origin)
  while at != train.destination {
    invariant arrivals.size == stations.size and train.reaches(at)
    invariant arrivals[train.origin] == train.start
      and arrives_on_time(stations, train, arrivals, at)

    next = next_station(train, at)
    running_time = (distance(stations, at, next) * 60).ceil_div(train.speed * 1000)
    arrivals[next] = arrivals[at] + train.calls[at].minutes + running_time
    at = next
  }

  arrivals
}

// A train that fits in a station leaves the stretch behind it as it arrives. A longer one hangs out
// over that stretch until it has moved on by the difference, which may be some stations later.
fn clearing_time(stations: [Station], train: Train, arrivals: [Minute], station: Int) -> Minute {
  var overhang = train.length - stations[station].loop_length, at = station
  if overhang <= 0 { return arrivals[station] }

  while at != train.destination and overhang > distance(stations, at, next_station(train, at)) {
    overhang -= distance(stations, at, next_station(train, at))
    at = next_station(train, at)
  }

  arrivals[at] + train.calls[at].minutes + overhang * 60 / (train.speed * 1000)
}

// These are the train's own times, by the rules in NOTES.md. They leave no choice of any time.
pub spec fn is_journey_of(journey: Journey, stations: [Station], train: Train) -> Bool {
  opaque
  runs_on(train, stations.size)
    and journey.visits.size == stations.size
    and journey.runs_down == (train.origin < train.destination)
    and journey.visits[train.origin] is some(first)
    and first.arrival == train.start
    and keeps_its_calls(journey, stations, train)
    and runs_at_full_speed(journey, stations, train)
}

pub spec fn is_on_run(train: Train, station: Int) -> Bool {
  train.origin <= station <= train.destination or train.destination <= station <= train.origin
}

// It visits just the stations on its run, and stops at each for as long as the planner said.
pub spec fn keeps_its_calls(journey: Journey, stations: [Station], train: Train) -> Bool {
  journey.visits.size == stations.size
    and train.calls.size == stations.size
    and every at in 0..stations.size {
      if journey.visits[at] is some(visit) {
        is_on_run(train, at) and makes_call(visit, stations[at], train.calls[at])
      } else {
        not is_on_run(train, at)
      }
    }
}

pub spec fn makes_call(visit: Visit, station: Station, call: Call) -> Bool {
  visit.departure == visit.arrival + call.minutes
    and visit.in_loop == (call.in_loop and station.loop_length != 0)
}

pub spec fn runs_at_full_speed(journey: Journey, stations: [Station], train: Train) -> Bool {
  journey.visits.size == stations.size and every at in 1..stations.size {
    if journey.visits[at - 1] is some(upper) and journey.visits[at] is some(lower) {
      minutes = if train.origin < train.destination {
        lower.arrival - upper.departure
      } else {
        upper.arrival - lower.departure
      }

      is_running_time(minutes, stations[at].position - stations[at - 1].position, train.speed)
    }
  }
}

// That many minutes are enough to go so far at this speed, in km/h, and one fewer wouldn't be.
pub spec fn is_running_time(minutes: Int, meters: Int, speed: Int) -> Bool {
  opaque
  (minutes - 1) * speed * 1000 < meters * 60 <= minutes * speed * 1000
}

// The arrivals are right from the origin as far as station `reached`.
spec fn arrives_on_time(
  stations: [Station],
  train: Train,
  arrivals: [Minute],
  reached: Int,
) -> Bool {
  arrivals.size == stations.size
    and train.calls.size == stations.size
    and every at in 1..stations.size {
      meters = stations[at].position - stations[at - 1].position
      if train.origin < at <= reached {
        is_running_time(
          arrivals[at] - arrivals[at - 1] - train.calls[at - 1].minutes,
          meters,
          train.speed,
        )
      } else if reached < at <= train.origin {
        is_running_time(
          arrivals[at - 1] - arrivals[at] - train.calls[at].minutes,
          meters,
          train.speed,
        )
      } else {
        true
      }
    }
}

// The harm to rule out: a timetable that no driver could keep. Between any two stations of its run,
// a train is given at least the time that it needs at its top speed.
pub proof fn never_outruns_its_speed(
  journey: Journey,
  stations: [Station],
  train: Train,
  upper: Size,
  lower: Size,
) {
  require is_journey_of(journey, stations, train), is_in_order(stations)
  require upper < lower, is_on_run(train, upper), is_on_run(train, lower)
  claim journey.visits[upper] is some(above) and journey.visits[lower] is some(below) and {
    minutes = if journey.runs_down {
      below.arrival - above.departure
    } else {
      above.arrival - below.departure
    }

    minutes * train.speed * 1000 >= (stations[lower].position - stations[upper].position) * 60
  }

  decreases lower

  if upper < lower - 1 {
    never_outruns_its_speed(journey, stations, train, upper, lower - 1)
  }
}
