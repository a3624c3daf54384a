// What a journey's times have to be, and the harm that they rule out. None of this is built.
part of journey

// These are the train's own times, by the rules in README.md and NOTES.md. They leave no choice of
// any time.
pub spec fn is_journey_of(journey: Journey, stations: [Station], train: Train) -> Bool {
  opaque
  runs_on(train, stations.size)
    and journey.visits.size == stations.size
    and journey.runs_down == (train.origin < train.destination)
    and journey.visits[train.origin] is some(first)
    and first.arrival == train.start
    and keeps_its_calls(journey, stations, train)
    and runs_at_full_speed(journey, stations, train)
    and draws_its_head_in(journey, stations, train)
    and draws_its_tail_clear(journey, stations, train)
}

pub spec fn is_on_run(train: Train, station: Int) -> Bool {
  train.origin <= station <= train.destination or train.destination <= station <= train.origin
}

// It visits just the stations on its run, and stops at each for as long as the planner said.
pub spec fn keeps_its_calls(journey: Journey, stations: [Station], train: Train) -> Bool {
  journey.visits.size == stations.size
    and train.calls.size == stations.size
    and every at in 0..stations.size {
      if journey.visits[at] is some(visit) {
        is_on_run(train, at) and makes_call(visit, stations[at], train.calls[at])
      } else {
        not is_on_run(train, at)
      }
    }
}

pub spec fn makes_call(visit: Visit, station: Station, call: Call) -> Bool {
  visit.departure == visit.arrival + call.minutes
    and visit.in_loop == (call.in_loop and station.loop_length != 0)
}

pub spec fn runs_at_full_speed(journey: Journey, stations: [Station], train: Train) -> Bool {
  journey.visits.size == stations.size and every at in 1..stations.size {
    if journey.visits[at - 1] is some(upper) and journey.visits[at] is some(lower) {
      minutes = if train.origin < train.destination {
        lower.arrival - upper.departure
      } else {
        upper.arrival - lower.departure
      }

      is_running_time(minutes, stations[at].position - stations[at - 1].position, train.speed)
    }
  }
}

// That many minutes are enough to go so far at this speed, in km/h, and one fewer wouldn't be.
pub spec fn is_running_time(minutes: Int, meters: Int, speed: Int) -> Bool {
  opaque
  (minutes - 1) * speed * 1000 < meters * 60 <= minutes * speed * 1000
}

// So a wait can't change how long a train takes from one station to the next.
pub proof fn running_time_is_unique(minutes: Int, other: Int, meters: Int, speed: Int) {
  about is_running_time(minutes, meters, speed), is_running_time(other, meters, speed)
  claim if speed > 0
      and is_running_time(minutes, meters, speed)
      and is_running_time(other, meters, speed) {
    minutes == other
  }
}

// A train takes its track at its origin as it starts, and at any other station as it draws in.
pub spec fn draws_its_head_in(journey: Journey, stations: [Station], train: Train) -> Bool {
  journey.visits.size == stations.size and every at in 0..stations.size {
    if journey.visits[at] is some(visit) {
      before = if train.origin < train.destination { at - 1 } else { at + 1 }
      if at == train.origin {
        visit.entered == visit.arrival
      } else {
        0 <= before < stations.size
          and journey.visits[before] is some(left)
          and is_entering_minute(visit.entered, left.departure, visit.arrival, stations[at], train)
      }
    }
  }
}

// It's the earliest minute, from when the train left the station before, that's no farther from its
// arrival than it needs to go its own length, or the loop's if that's shorter.
pub spec fn is_entering_minute(
  minute: Int,
  left: Int,
  arrival: Int,
  station: Station,
  train: Train,
) -> Bool {
  opaque
  meters = min(train.length, station.loop_length)
  left <= minute
    and (arrival - minute) * train.speed * 1000 <= meters * 60
    and (minute == left or meters * 60 < (arrival - minute + 1) * train.speed * 1000)
}

// So a train that comes later takes just as long to draw in.
pub proof fn drawing_in_is_unique(
  station: Station,
  train: Train,
  other: Train,
  visit: Visit,
  later: Visit,
  left: Minute,
) {
  require other.length == train.length, other.speed == train.speed
  require is_entering_minute(visit.entered, left, visit.arrival, station, train)
  require is_entering_minute(
    later.entered,
    left + later.arrival - visit.arrival,
    later.arrival,
    station,
    other,
  )
  claim later.arrival - later.entered == visit.arrival - visit.entered
}

// A train that fits in a station clears the stretch behind it as it arrives, and a longer one when
// it has moved on by the difference. It's out of the station when it has moved on by its length.
pub spec fn draws_its_tail_clear(journey: Journey, stations: [Station], train: Train) -> Bool {
  journey.visits.size == stations.size and every at in 0..stations.size {
    if journey.visits[at] is some(visit) {
      overhang = train.length - stations[at].loop_length
      is_that_far_past(journey, stations, train, at, train.length, visit.vacated)
        and if at == train.origin or overhang <= 0 {
          visit.cleared == visit.arrival
        } else {
          is_that_far_past(journey, stations, train, at, overhang, visit.cleared)
        }
    }
  }
}

// In this minute, the train's head is `meters` past station `at`. That's some time after it leaves
// the last station that's short of there.
pub spec fn is_that_far_past(
  journey: Journey,
  stations: [Station],
  train: Train,
  at: Int,
  meters: Int,
  minute: Minute,
) -> Bool {
  journey.visits.size == stations.size and any last in 0..stations.size {
    is_last_short_of(stations, train, at, meters, last)
      and journey.visits[last] is some(leaving)
      and is_passing_minute(
        minute - leaving.departure,
        still_to_go(stations, at, meters, last),
        train.speed,
      )
  }
}

// How far a train whose head is at station `head` has yet to go, to be `meters` past station `at`.
pub spec fn still_to_go(stations: [Station], at: Int, meters: Int, head: Int) -> Int {
  if not (0 <= at < stations.size and 0 <= head < stations.size) { return 0 }
  meters - (stations[head].position - stations[at].position).abs()
}

// How many meters of the train are still short of station `at` when its head is at `head`.
pub spec fn tail_out(stations: [Station], train: Train, at: Int, head: Int) -> Int {
  if not (0 <= at < stations.size and 0 <= head < stations.size) { return 0 }
  train.length - stations[at].loop_length - (stations[head].position - stations[at].position).abs()
}

// Whether `station` is on the part of the run from `from` to the destination.
pub spec fn is_onward(train: Train, from: Int, station: Int) -> Bool {
  from <= station <= train.destination or train.destination <= station <= from
}

// `last` is the last station of the run that's less than `meters` past station `at`.
pub spec fn is_last_short_of(
  stations: [Station],
  train: Train,
  at: Int,
  meters: Int,
  last: Int,
) -> Bool {
  next = if last < train.destination { last + 1 } else { last - 1 }
  is_onward(train, at, last)
    and still_to_go(stations, at, meters, last) > 0
    and (last == train.destination or still_to_go(stations, at, meters, next) <= 0)
}

// A train that leaves in minute 0 has gone just that far at some moment of this minute.
pub spec fn is_passing_minute(minute: Int, meters: Int, speed: Int) -> Bool {
  opaque
  minute * speed * 1000 <= meters * 60 < (minute + 1) * speed * 1000
}

// `entering_time`'s part of `draws_its_head_in`.
spec fn enters_on_time(
  stations: [Station],
  train: Train,
  arrivals: [Minute],
  at: Int,
  entered: Int,
) -> Bool {
  before = if train.origin < train.destination { at - 1 } else { at + 1 }
  0 <= at < stations.size
    and arrivals.size == stations.size
    and train.calls.size == stations.size
    and if at == train.origin {
      entered == arrivals[at]
    } else {
      0 <= before < stations.size
        and is_entering_minute(
          entered,
          arrivals[before] + train.calls[before].minutes,
          arrivals[at],
          stations[at],
          train,
        )
    }
}

// `clearing_time`'s part of `draws_its_tail_clear`.
spec fn clears_on_time(
  stations: [Station],
  train: Train,
  arrivals: [Minute],
  at: Int,
  cleared: Int,
) -> Bool {
  0 <= at < stations.size
    and arrivals.size == stations.size
    and if at == train.origin or train.length <= stations[at].loop_length {
      cleared == arrivals[at]
    } else {
      passes_on_time(
        stations,
        train,
        arrivals,
        at,
        train.length - stations[at].loop_length,
        cleared,
      )
    }
}

// `is_that_far_past`, for a journey that has only its arrivals so far.
spec fn passes_on_time(
  stations: [Station],
  train: Train,
  arrivals: [Minute],
  at: Int,
  meters: Int,
  minute: Minute,
) -> Bool {
  arrivals.size == stations.size
    and train.calls.size == stations.size
    and any last in 0..stations.size {
      is_last_short_of(stations, train, at, meters, last)
        and is_passing_minute(
          minute - arrivals[last] - train.calls[last].minutes,
          still_to_go(stations, at, meters, last),
          train.speed,
        )
    }
}

// The arrivals are right from the origin as far as station `reached`.
spec fn arrives_on_time(
  stations: [Station],
  train: Train,
  arrivals: [Minute],
  reached: Int,
) -> Bool {
  arrivals.size == stations.size
    and train.calls.size == stations.size
    and every at in 1..stations.size {
      meters = stations[at].position - stations[at - 1].position
      if train.origin < at <= reached {
        is_running_time(
          arrivals[at] - arrivals[at - 1] - train.calls[at - 1].minutes,
          meters,
          train.speed,
        )
      } else if reached < at <= train.origin {
        is_running_time(
          arrivals[at - 1] - arrivals[at] - train.calls[at].minutes,
          meters,
          train.speed,
        )
      } else {
        true
      }
    }
}

pub spec fn holds(journey: Journey, track: Track, minute: Minute) -> Bool {
  journey.hold(track) is some(span) and span.first <= minute <= span.last
}

// A train that holds a track at all holds it for at least a minute.
pub proof fn holds_for_a_while(journey: Journey, stations: [Station], train: Train, track: Track) {
  require is_journey_of(journey, stations, train), is_in_order(stations)
  claim if journey.hold(track) is some(span) { span.first <= span.last }
}

pub spec fn has_time_between(
  journey: Journey,
  stations: [Station],
  train: Train,
  upper: Int,
  lower: Int,
) -> Bool {
  0 <= upper < lower < stations.size
    and journey.visits.size == stations.size
    and journey.visits[upper] is some(above)
    and journey.visits[lower] is some(below)
    and {
      minutes = if journey.runs_down {
        below.arrival - above.departure
      } else {
        above.arrival - below.departure
      }

      minutes * train.speed * 1000 >= (stations[lower].position - stations[upper].position) * 60
    }
}

// The harm to rule out: a timetable that no driver could keep. Between any two stations of its run,
// a train is given at least the time that it needs at its top speed.
pub proof fn never_outruns_its_speed(
  journey: Journey,
  stations: [Station],
  train: Train,
  upper: Size,
  lower: Size,
) {
  require is_journey_of(journey, stations, train), is_in_order(stations)
  require upper < lower, is_on_run(train, upper), is_on_run(train, lower)
  claim has_time_between(journey, stations, train, upper, lower)
  decreases lower

  if upper < lower - 1 {
    never_outruns_its_speed(journey, stations, train, upper, lower - 1)
  }
}

// The harm to rule out: a stretch that's given up with a tail still on it. Wherever a train stands
// with some of its length not yet past station `at`, it holds the stretch behind `at` until it has
// had time to draw that length clear.
pub proof fn never_frees_track_under_its_tail(
  journey: Journey,
  stations: [Station],
  train: Train,
  at: Size,
  head: Size,
) {
  require is_journey_of(journey, stations, train), is_in_order(stations)
  require is_on_run(train, at), at != train.origin, is_onward(train, at, head)
  require tail_out(stations, train, at, head) > 0
  claim journey.visits[head] is some(standing)
    and journey.hold(:stretch(if journey.runs_down { at - 1 } else { at })) is some(held)
    and (held.last + 1 - standing.departure) * train.speed * 1000
      > tail_out(stations, train, at, head) * 60

  visit = journey.visits[at] else return
  overhang = train.length - stations[at].loop_length
  gets_there_no_sooner(journey, stations, train, at, overhang, head, visit.cleared)
}

// The same harm, in a station. Wherever a train stands with some of its length not yet out of
// station `at`, it holds its track there from its entry until it has had time to draw that out.
pub proof fn never_frees_station_under_its_tail(
  journey: Journey,
  stations: [Station],
  train: Train,
  at: Size,
  head: Size,
) {
  require is_journey_of(journey, stations, train), is_in_order(stations)
  require is_on_run(train, at), is_onward(train, at, head)
  require (stations[head].position - stations[at].position).abs() < train.length
  claim journey.visits[at] is some(visit)
    and journey.visits[head] is some(standing)
    and journey.hold(if visit.in_loop { :passing_loop(at) } else { :main_line(at) }) is some(held)
    and held.first == visit.entered
    and (held.last + 1 - standing.departure) * train.speed * 1000
      > (train.length - (stations[head].position - stations[at].position).abs()) * 60

  visit = journey.visits[at] else return
  gets_there_no_sooner(journey, stations, train, at, train.length, head, visit.vacated)
}

// The train has left the station before `at`, and is so soon to arrive that even at its top speed,
// what it has left to go is no more than its own length, or than the length of the loop.
pub spec fn is_drawing_in(
  journey: Journey,
  stations: [Station],
  train: Train,
  at: Int,
  minute: Minute,
) -> Bool {
  before = if train.origin < train.destination { at - 1 } else { at + 1 }
  journey.visits.size == stations.size
    and 0 <= at < stations.size
    and 0 <= before < stations.size
    and journey.visits[before] is some(left)
    and journey.visits[at] is some(visit)
    and left.departure <= minute <= visit.arrival
    and (visit.arrival - minute) * train.speed * 1000
      <= min(train.length, stations[at].loop_length) * 60
}

// The harm to rule out: a station's track that counts as free with a train's head already on it.
pub proof fn never_frees_station_under_its_head(
  journey: Journey,
  stations: [Station],
  train: Train,
  at: Size,
  minute: Minute,
) {
  require is_journey_of(journey, stations, train), is_in_order(stations)
  require is_drawing_in(journey, stations, train, at, minute)
  claim journey.visits[at] is some(visit)
    and holds(journey, if visit.in_loop { :passing_loop(at) } else { :main_line(at) }, minute)
}

// The harm to rule out: a gap in the middle of a train, where another could stand unnoticed. A
// train that's on the stretches on both sides of a station is on one of that station's tracks too.
pub proof fn is_in_one_piece(journey: Journey, upper: Size, station: Size, minute: Minute) {
  require station == upper + 1
  require holds(journey, :stretch(upper), minute), holds(journey, :stretch(station), minute)
  claim holds(journey, :main_line(station), minute)
    or holds(journey, :passing_loop(station), minute)
}

// From any station on the way, a train has time to go the rest of those meters.
proof fn gets_there_no_sooner(
  journey: Journey,
  stations: [Station],
  train: Train,
  at: Size,
  meters: Int,
  head: Size,
  minute: Minute,
) {
  require is_journey_of(journey, stations, train), is_in_order(stations)
  require is_on_run(train, at), is_onward(train, at, head)
  require still_to_go(stations, at, meters, head) > 0
  require is_that_far_past(journey, stations, train, at, meters, minute)
  claim journey.visits[head] is some(standing)
    and (minute + 1 - standing.departure) * train.speed * 1000
      > still_to_go(stations, at, meters, head) * 60

  standing = journey.visits[head] else return
  prove every last in 0..stations.size {
    if is_last_short_of(stations, train, at, meters, last)
        and journey.visits[last] is some(leaving)
        and is_passing_minute(
          minute - leaving.departure,
          still_to_go(stations, at, meters, last),
          train.speed,
        ) {
      (minute + 1 - standing.departure) * train.speed * 1000
        > still_to_go(stations, at, meters, head) * 60
    }
  } by {
    if is_last_short_of(stations, train, at, meters, last) {
      leaves_no_sooner(journey, stations, train, head, last)
    }
  }
}

proof fn leaves_no_sooner(
  journey: Journey,
  stations: [Station],
  train: Train,
  from: Size,
  to: Size,
) {
  require is_journey_of(journey, stations, train), is_in_order(stations)
  require is_on_run(train, from), is_onward(train, from, to)
  claim journey.visits[from] is some(first)
    and journey.visits[to] is some(second)
    and (second.departure - first.departure) * train.speed * 1000
      >= (stations[to].position - stations[from].position).abs() * 60

  if from != to {
    never_outruns_its_speed(journey, stations, train, min(from, to), max(from, to))
  }
}
