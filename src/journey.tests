import ./fixtures { railway, route, service, stopping }
import ./plan { Call, LoopLength }

fn journey(loops: [LoopLength], train: Train) -> Journey {
  plan = railway(loops, [train])
  Journey.of(plan.stations, plan.trains[0].value)
}

fn times(journey: Journey) -> List<(Int, Int)?> {
  journey.visits.map(visit => visit.map(each => (each.arrival, each.departure)))
}

test "a stop delays the rest of the journey, in either direction" {
  down = journey([500, 500, 500, 500], stopping(service("X", 0, 2, 100), 1, 5))
  expect times(down) == [(100, 100), (110, 115), (125, 125), none]
  expect down.span == Span { first: 100, last: 125 }

  up = journey([500, 500, 500, 500], stopping(service("X", 3, 1, 100), 3, 2))
  expect times(up) == [none, (122, 122), (112, 112), (100, 102)]
}

test "a running time is rounded up to a whole minute" {
  expect times(journey([0, 0], Train { ..service("X", 0, 1, 0), speed: 59 }))[1] == (11, 11)
}

test "a train holds one of a station's tracks, and the stretches that it runs over" {
  up = journey([500, 500, 500, 500], stopping(service("X", 2, 0, 100), 1, 5, true))
  expect up.hold(:stretch(1)) == Span { first: 100, last: 110 }
  expect up.hold(:passing_loop(1)) == Span { first: 110, last: 115 }
  expect up.hold(:stretch(0)) == Span { first: 115, last: 125 }
  expect up.hold(:main_line(0)) == Span { first: 125, last: 125 }
  expect up.hold(each(Track.main_line(1), :passing_loop(0), :stretch(2), :stretch(3))) is none
}

test "a train can't be in a loop that isn't there" {
  down = journey([500, 0, 500], stopping(service("X", 0, 2, 0), 1, 5, true))
  expect down.hold(:passing_loop(1)) is none and down.hold(:main_line(1)) is not none
}

test "a train that's too long for a station blocks the stretch behind it while it stands" {
  train = stopping(service("X", 0, 2, 0), 1, 30, each(false, true))
  expect journey([500, 200, 500], train).hold(:stretch(0)) == Span { first: 0, last: 10 }
  expect journey([500, 199, 500], train).hold(:stretch(0)) == Span { first: 0, last: 40 }
}

test "a long, slow train takes time to draw its tail clear" {
  train = Train { ..service("X", 0, 2, 0), length: 2500, speed: 20 }
  expect journey([500, 500, 500], train).hold(:stretch(0)) == Span { first: 0, last: 36 }
}

test "a tail can reach back past a station" {
  var stations = route([500, 500, 500])
  stations[2].position = 11_000
  calls: List<Call> = [Call {}, Call {}, Call { minutes: 30 }]
  train = Train { ..service("X", 0, 2, 0), length: 2000, calls }
  expect Journey.of(stations, train).hold(:stretch(0)) == Span { first: 0, last: 41 }
}
