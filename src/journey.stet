// When one train is where, and which pieces of track it holds meanwhile.
import ./plan { Call, Station, Train, is_in_order, runs_on }

// Counted from the midnight that begins the plan's day. A late train runs on past 24 * 60.
pub type Minute = Int

// The minutes from `first` to `last`. Both count, so a train that leaves a piece of track and one
// that enters it must be at least a minute apart.
pub data Span { first: Minute, last: Minute }

pub fn Span.has(self, minute: Minute) -> Bool { @first <= minute <= @last }

pub fn Span.overlap(self, other: Span) -> Span? {
  claim every minute: Minute {
    (@has(minute) and other.has(minute)) == (result is some(both) and both.has(minute))
  }

  claim if result is some(both) { both.first <= both.last }

  both = Span { first: max(@first, other.first), last: min(@last, other.last) }
  if both.first <= both.last { both } else { none }
}

// A piece of track that has room for one train. Each holds a station's index, and a stretch runs
// from that station to the next.
pub type Track = stretch(Size) | main_line(Size) | passing_loop(Size)

pub fn Track.station(self) -> Size {
  match self {
    :stretch(station) | :main_line(station) | :passing_loop(station) => station
  }
}

pub data Visit {
  arrival: Minute,
  departure: Minute,
  in_loop: Bool,
  // When its tail leaves the stretch that it came by.
  cleared: Minute,
} where arrival <= departure and arrival <= cleared

pub data Journey {
  // One for each station of the route, which is none where the train doesn't go.
  visits: List<Visit?>,
  runs_down: Bool,
  // From its start until its tail is off the line.
  span: Span,
}

pub fn Journey.of(stations: [Station], train: Train) -> Journey {
  require train.calls.size == stations.size
  require max(train.origin, train.destination) < stations.size, train.origin != train.destination
  proved require is_in_order(stations)
  claim is_journey_of(result, stations, train)

  arrivals = arrival_times(stations, train)
  var visits = List<Visit?>()
  for at in 0..stations.size {
    invariant visits.size == at and every done in 0..at {
      if visits[done] is some(visit) {
        is_on_run(train, done)
          and visit.arrival == arrivals[done]
          and makes_call(visit, stations[done], train.calls[done])
          and clears_on_time(stations, train, arrivals, done, visit.cleared)
      } else {
        not is_on_run(train, done)
      }
    }

    visits.push(if train.reaches(at) { visit_of(stations, train, arrivals, at) } else { none })
  }

  ends = visits.filter_map(visit => visit.map(each => max(each.departure, each.cleared)))
  last = ends.max() else panic("a train visits its origin")
  Journey { visits, runs_down: train.runs_down(), span: Span { first: train.start, last } }
}

// When the train holds this track, if it ever does.
pub fn Journey.hold(self, track: Track) -> Span? {
  visit = try @visit(track.station())
  stay = Span { first: visit.arrival, last: visit.departure }
  match track {
    :main_line(_) => if visit.in_loop { none } else { stay }
    :passing_loop(_) => if visit.in_loop { stay } else { none }
    :stretch(station) => {
      lower = try @visit(station + 1)
      if @runs_down {
        Span { first: visit.departure, last: lower.cleared }
      } else {
        Span { first: lower.departure, last: visit.cleared }
      }
    }
  }
}

pub fn Journey.visit(self, station: Int) -> Visit? {
  if 0 <= station < @visits.size { @visits[station] } else { none }
}

fn visit_of(stations: [Station], train: Train, arrivals: [Minute], at: Int) -> Visit {
  proved require is_in_order(stations) and runs_on(train, stations.size)
  proved require arrivals.size == stations.size and is_on_run(train, at)

  Visit {
    arrival: arrivals[at],
    departure: arrivals[at] + train.calls[at].minutes,
    in_loop: train.calls[at].in_loop and stations[at].loop_length > 0,
    cleared: clearing_time(stations, train, arrivals, at),
  }
}

fn next_station(train: Train, at: Int) -> Int {
  if train.runs_down() { at + 1 } else { at - 1 }
}

fn distance(stations: [Station], from: Int, to: Int) -> Int {
  (stations[to].position - stations[from].position).abs()
}

// By station. Those that the train doesn't reach have no meaning.
fn arrival_times(stations: [Station], train: Train) -> List<Minute> {
  proved require is_in_order(stations) and runs_on(train, stations.size)
  claim result.size == stations.size and result[train.origin] == train.start
  claim arrives_on_time(stations, train, result, train.destination)

  var arrivals = List.filled(stations.size, Int(train.start)), at = Int(train.origin)
  while at != train.destination {
    invariant arrivals.size == stations.size and train.reaches(at)
    invariant arrivals[train.origin] == train.start
      and arrives_on_time(stations, train, arrivals, at)

    next = next_station(train, at)
    running_time = (distance(stations, at, next) * 60).ceil_div(train.speed * 1000)
    arrivals[next] = arrivals[at] + train.calls[at].minutes + running_time
    at = next
  }

  arrivals
}

// A train that fits in a station leaves the stretch behind it as it arrives. A longer one hangs out
// over that stretch until it has moved on by the difference, which may be some stations later.
fn clearing_time(stations: [Station], train: Train, arrivals: [Minute], station: Int) -> Minute {
  proved require is_in_order(stations) and runs_on(train, stations.size)
  proved require arrivals.size == stations.size and is_on_run(train, station)
  claim clears_on_time(stations, train, arrivals, station, result)

  var overhang = train.length - stations[station].loop_length, at = station
  if overhang <= 0 { return arrivals[station] }

  while at != train.destination and overhang > distance(stations, at, next_station(train, at)) {
    invariant is_onward(train, station, at)
    invariant overhang > 0 and overhang == tail_out(stations, train, station, at)

    overhang -= distance(stations, at, next_station(train, at))
    at = next_station(train, at)
  }

  prove is_last_with_tail_out(stations, train, station, at)
  arrivals[at] + train.calls[at].minutes + overhang * 60 / (train.speed * 1000)
}

// These are the train's own times, by the rules in NOTES.md. They leave no choice of any time.
pub spec fn is_journey_of(journey: Journey, stations: [Station], train: Train) -> Bool {
  opaque
  runs_on(train, stations.size)
    and journey.visits.size == stations.size
    and journey.runs_down == (train.origin < train.destination)
    and journey.visits[train.origin] is some(first)
    and first.arrival == train.start
    and keeps_its_calls(journey, stations, train)
    and runs_at_full_speed(journey, stations, train)
    and draws_its_tail_clear(journey, stations, train)
}

pub spec fn is_on_run(train: Train, station: Int) -> Bool {
  train.origin <= station <= train.destination or train.destination <= station <= train.origin
}

// It visits just the stations on its run, and stops at each for as long as the planner said.
pub spec fn keeps_its_calls(journey: Journey, stations: [Station], train: Train) -> Bool {
  journey.visits.size == stations.size
    and train.calls.size == stations.size
    and every at in 0..stations.size {
      if journey.visits[at] is some(visit) {
        is_on_run(train, at) and makes_call(visit, stations[at], train.calls[at])
      } else {
        not is_on_run(train, at)
      }
    }
}

pub spec fn makes_call(visit: Visit, station: Station, call: Call) -> Bool {
  visit.departure == visit.arrival + call.minutes
    and visit.in_loop == (call.in_loop and station.loop_length != 0)
}

pub spec fn runs_at_full_speed(journey: Journey, stations: [Station], train: Train) -> Bool {
  journey.visits.size == stations.size and every at in 1..stations.size {
    if journey.visits[at - 1] is some(upper) and journey.visits[at] is some(lower) {
      minutes = if train.origin < train.destination {
        lower.arrival - upper.departure
      } else {
        upper.arrival - lower.departure
      }

      is_running_time(minutes, stations[at].position - stations[at - 1].position, train.speed)
    }
  }
}

// That many minutes are enough to go so far at this speed, in km/h, and one fewer wouldn't be.
pub spec fn is_running_time(minutes: Int, meters: Int, speed: Int) -> Bool {
  opaque
  (minutes - 1) * speed * 1000 < meters * 60 <= minutes * speed * 1000
}

// A train that fits in a station clears the stretch behind it as it arrives. A longer one clears it
// some time after it leaves the last station that it reaches with its tail still there.
pub spec fn draws_its_tail_clear(journey: Journey, stations: [Station], train: Train) -> Bool {
  journey.visits.size == stations.size and every at in 0..stations.size {
    if journey.visits[at] is some(visit) and at != train.origin {
      if train.length <= stations[at].loop_length {
        visit.cleared == visit.arrival
      } else {
        any last in 0..stations.size {
          is_last_with_tail_out(stations, train, at, last)
            and journey.visits[last] is some(leaving)
            and is_passing_minute(
              visit.cleared - leaving.departure,
              tail_out(stations, train, at, last),
              train.speed,
            )
        }
      }
    }
  }
}

// How many meters of the train are still short of station `at` when its head is at `head`.
pub spec fn tail_out(stations: [Station], train: Train, at: Int, head: Int) -> Int {
  if not (0 <= at < stations.size and 0 <= head < stations.size) { return 0 }
  train.length - stations[at].loop_length - (stations[head].position - stations[at].position).abs()
}

// Whether `station` is on the part of the run from `from` to the destination.
pub spec fn is_onward(train: Train, from: Int, station: Int) -> Bool {
  from <= station <= train.destination or train.destination <= station <= from
}

pub spec fn is_last_with_tail_out(stations: [Station], train: Train, at: Int, last: Int) -> Bool {
  next = if last < train.destination { last + 1 } else { last - 1 }
  is_onward(train, at, last)
    and tail_out(stations, train, at, last) > 0
    and (last == train.destination or tail_out(stations, train, at, next) <= 0)
}

// A train that leaves in minute 0 has gone just that far at some moment of this minute.
pub spec fn is_passing_minute(minute: Int, meters: Int, speed: Int) -> Bool {
  opaque
  minute * speed * 1000 <= meters * 60 < (minute + 1) * speed * 1000
}

// `clearing_time`'s part of `draws_its_tail_clear`.
spec fn clears_on_time(
  stations: [Station],
  train: Train,
  arrivals: [Minute],
  at: Int,
  cleared: Int,
) -> Bool {
  0 <= at < stations.size
    and arrivals.size == stations.size
    and train.calls.size == stations.size
    and if train.length <= stations[at].loop_length {
      cleared == arrivals[at]
    } else {
      any last in 0..stations.size {
        is_last_with_tail_out(stations, train, at, last)
          and is_passing_minute(
            cleared - arrivals[last] - train.calls[last].minutes,
            tail_out(stations, train, at, last),
            train.speed,
          )
      }
    }
}

// The arrivals are right from the origin as far as station `reached`.
spec fn arrives_on_time(
  stations: [Station],
  train: Train,
  arrivals: [Minute],
  reached: Int,
) -> Bool {
  arrivals.size == stations.size
    and train.calls.size == stations.size
    and every at in 1..stations.size {
      meters = stations[at].position - stations[at - 1].position
      if train.origin < at <= reached {
        is_running_time(
          arrivals[at] - arrivals[at - 1] - train.calls[at - 1].minutes,
          meters,
          train.speed,
        )
      } else if reached < at <= train.origin {
        is_running_time(
          arrivals[at - 1] - arrivals[at] - train.calls[at].minutes,
          meters,
          train.speed,
        )
      } else {
        true
      }
    }
}

pub spec fn has_time_between(
  journey: Journey,
  stations: [Station],
  train: Train,
  upper: Int,
  lower: Int,
) -> Bool {
  0 <= upper < lower < stations.size
    and journey.visits.size == stations.size
    and journey.visits[upper] is some(above)
    and journey.visits[lower] is some(below)
    and {
      minutes = if journey.runs_down {
        below.arrival - above.departure
      } else {
        above.arrival - below.departure
      }

      minutes * train.speed * 1000 >= (stations[lower].position - stations[upper].position) * 60
    }
}

// The harm to rule out: a timetable that no driver could keep. Between any two stations of its run,
// a train is given at least the time that it needs at its top speed.
pub proof fn never_outruns_its_speed(
  journey: Journey,
  stations: [Station],
  train: Train,
  upper: Size,
  lower: Size,
) {
  require is_journey_of(journey, stations, train), is_in_order(stations)
  require upper < lower, is_on_run(train, upper), is_on_run(train, lower)
  claim has_time_between(journey, stations, train, upper, lower)
  decreases lower

  if upper < lower - 1 {
    never_outruns_its_speed(journey, stations, train, upper, lower - 1)
  }
}

// The harm to rule out: a stretch that's given up with a tail still on it. Wherever a train stands
// with some of its length not yet past station `at`, it holds the stretch behind `at` until it has
// had time to draw that length clear.
pub proof fn never_frees_track_under_its_tail(
  journey: Journey,
  stations: [Station],
  train: Train,
  at: Size,
  head: Size,
) {
  require is_journey_of(journey, stations, train), is_in_order(stations)
  require is_on_run(train, at), at != train.origin, is_onward(train, at, head)
  require tail_out(stations, train, at, head) > 0
  claim journey.visits[head] is some(standing)
    and journey.hold(:stretch(if journey.runs_down { at - 1 } else { at })) is some(held)
    and (held.last + 1 - standing.departure) * train.speed * 1000
      > tail_out(stations, train, at, head) * 60

  visit = journey.visits[at] else return
  standing = journey.visits[head] else return
  prove every last in 0..stations.size {
    if is_last_with_tail_out(stations, train, at, last)
        and journey.visits[last] is some(leaving)
        and is_passing_minute(
          visit.cleared - leaving.departure,
          tail_out(stations, train, at, last),
          train.speed,
        ) {
      (visit.cleared + 1 - standing.departure) * train.speed * 1000
        > tail_out(stations, train, at, head) * 60
    }
  } by {
    if is_last_with_tail_out(stations, train, at, last) {
      prove is_onward(train, head, last)
      leaves_no_sooner(journey, stations, train, head, last)
    }
  }
}

proof fn leaves_no_sooner(
  journey: Journey,
  stations: [Station],
  train: Train,
  from: Size,
  to: Size,
) {
  require is_journey_of(journey, stations, train), is_in_order(stations)
  require is_on_run(train, from), is_onward(train, from, to)
  claim journey.visits[from] is some(first)
    and journey.visits[to] is some(second)
    and (second.departure - first.departure) * train.speed * 1000
      >= (stations[to].position - stations[from].position).abs() * 60

  if from != to {
    never_outruns_its_speed(journey, stations, train, min(from, to), max(from, to))
  }
}
