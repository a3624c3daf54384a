import ./fixtures {
  Loop, Sketch, railway, route, service, sketched, stopping, tail_in_the_loop, uneven_railway,
}
import ./plan { LoopLength, Train }

fn clashes(loops: [LoopLength], trains: [Train]) -> List<(Track, Int, Int)> {
  Schedule.of(railway(loops, trains)).conflicts
    .map(each => (each.track, each.span.first, each.span.last))
}

test "trains that meet between stations conflict" {
  expect clashes([500, 500], [service("X", 0, 1, 0), service("Y", 1, 0, 4)])
    == [(:stretch(0), 4, 10)]
}

test "trains that follow each other too closely conflict" {
  expect clashes([500, 500], [service("X", 0, 1, 0), service("Y", 0, 1, 10)])
    == [(:stretch(0), 10, 10)]
  expect clashes([500, 500], [service("X", 0, 1, 0), service("Y", 0, 1, 11)]) == []
}

test "trains cross at a station only if just one of them is in the loop" {
  (down, up) = (service("X", 0, 2, 0), service("Y", 2, 0, 2))
  expect clashes([0, 500, 0], [stopping(down, 1, 5, true), up]) == []
  expect clashes([0, 500, 0], [stopping(down, 1, 5), up]) == [(:main_line(1), 12, 12)]
  expect clashes([0, 500, 0], [stopping(down, 1, 5, true), stopping(up, 1, 1, true)])
    == [(:passing_loop(1), 12, 13)]
}

test "a loop that's too short doesn't let a train past" {
  trains = [stopping(service("X", 0, 2, 0), 1, 5, true), service("Y", 2, 0, 2)]
  expect clashes([0, 199, 0], trains) == [(:stretch(0), 12, 15)]
}

test "three trains never fit in one station" {
  trains = [
    stopping(service("X", 0, 2, 0), 1, 60, true),
    stopping(service("Y", 2, 0, 5), 1, 40),
    stopping(service("Z", 0, 2, 20), 1, 0, each(false, true)),
  ]
  expect clashes([0, 500, 0], trains).size == 1
}

test "a train can't appear in a station that a long train is lying across" {
  // Long's head stands at C from minute 11 to 41, and it reaches back to a kilometer short of B.
  var stations = route([0, 0, 0])
  stations[2].position = 11_000
  long = Train { ..stopping(service("Long", 0, 2, 0), 2, 30), length: 2000 }
  local = stopping(stopping(service("Local", 1, 0, 20), 1, 30), 2, 0)
  day = Schedule.of(Plan.new(stations, [Frozen.of(long), Frozen.of(local)]))
  expect day.conflicts
    == [Conflict { train: 0, other: 1, track: :main_line(1), span: Span { first: 20, last: 42 } }]
}

test "a loop isn't free while the tail of a train that stands farther on is in it" {
  day = Schedule.of(tail_in_the_loop(stopping(service("Local", 0, 1, 15), 1, 5, true)))
  expect day.conflicts.map(each => (each.track, each.span.first, each.span.last))
    == [(:passing_loop(1), 25, 30)]
}

test "a loop isn't free while a slow train is drawing out of it" {
  // Next arrives in minute 10. Slow stops for 5 minutes, and takes 3 more to go its own length.
  slow = Train { ..stopping(service("Slow", 1, 2, 0), 1, 5, true), length: 750, speed: 15 }
  next = stopping(service("Next", 0, 1, 0), 1, 5, true)
  expect clashes([0, 800, 0], [Train { ..slow, start: 4 }, next]) == [(:passing_loop(1), 10, 12)]
  expect clashes([0, 800, 0], [Train { ..slow, start: 1 }, next]) == []
}

test "a train takes no track in a station until it leaves the one before" {
  // Slow leaves A at 10:00 and arrives at 10:01, though it takes 3 minutes to go its own length.
  var stations = route([800, 800, 800])
  stations[1].position = 250
  slow = Train { ..stopping(service("Slow", 0, 1, 600), 2, 0), length: 750, speed: 15 }
  (minutes, expected) = each((9, List<(Track, Int, Int)>()), (10, [(:main_line(1), 600, 600)]))
  local = stopping(stopping(service("Local", 1, 2, 590), 1, minutes), 2, 0)
  day = Schedule.of(Plan.new(stations, [Frozen.of(local), Frozen.of(slow)]))
  expect day.conflicts.map(each => (each.track, each.span.first, each.span.last)) == expected
}

test "a conflict after midnight is found" {
  expect clashes(
    [500, 500],
    [service("X", 0, 1, 1439), stopping(service("Y", 1, 0, 1430), 1, 15, true)],
  ) == [(:stretch(0), 1445, 1449)]
}

// Part of a train that has yet to leave a track.
data Tail { track: Track, length: Int }

fn berth(plan: Plan, train: Train, at: Size) -> Track {
  if train.calls[at].in_loop and plan.stations[at].loop_length > 0 {
    :passing_loop(at)
  } else {
    :main_line(at)
  }
}

fn tail_prints(tails: [Tail], minute: Int) -> List<(Track, Int)> {
  tails.map(tail => (tail.track, minute))
}

// Drives a train along the line a minute at a time, and lists each track that it's on in each
// minute. It divides nothing: distances are in sixtieths of a meter, so a minute's run is whole.
fn footprints(plan: Plan, train: Train) -> Set<(Track, Int)> {
  stride = train.speed * 1000
  var prints = Set<(Track, Int)>(), tails = List<Tail>()
  var at = Int(train.origin), now = Int(train.start)
  loop {
    call = train.calls[at]
    tails.push(Tail { track: berth(plan, train, at), length: train.length * 60 })
    for minute in now..=now + call.minutes { prints.extend(tail_prints(tails, minute)) }

    now += call.minutes
    if at == train.destination { break }
    next = at + (train.destination - at).sign()
    stretch = Track.stretch(min(at, next))
    var ahead = (plan.stations[next].position - plan.stations[at].position).abs() * 60
    departure = now
    prints.add((stretch, now))
    while ahead > 0 {
      step = min(stride, ahead)
      for edit tail in tails { tail.length -= step }

      // A tail that comes clear just as the next minute begins is still there in that minute.
      tails.retain(tail => tail.length > 0 or (tail.length == 0 and step == stride))
      (ahead, now) = (ahead - step, now + 1)
      prints.add((stretch, now))
      prints.extend(tail_prints(tails, now))
    }

    // Run backward from its arrival, to find the minutes in which it was drawing in.
    var inside = min(train.length, plan.stations[next].loop_length) * 60
    for minute in reverse departure..now {
      inside -= stride
      if inside >= 0 { prints.add((berth(plan, train, next), minute)) }
    }

    tails.push(Tail {
      track: stretch,
      length: (train.length - plan.stations[next].loop_length) * 60,
    })

    tails.retain(tail => tail.length > 0)
    at = next
  }

  // It runs on into the sidings.
  while not tails.is_empty() {
    prints.extend(tail_prints(tails, now))
    for edit tail in tails { tail.length -= stride }
    tails.retain(tail => tail.length >= 0)
    now += 1
  }

  prints
}

test "each train holds just the tracks that a minute-by-minute model is on" (seed: u64) {
  day = Schedule.of(uneven_railway(seed))
  for at, journey in day.journeys {
    var held = Set<(Track, Int)>()
    for station in 0..day.plan.stations.size {
      for track in [Track.main_line(station), :passing_loop(station), :stretch(station)] {
        span = journey.hold(track) else continue
        for minute in span.first..=span.last { held.add((track, minute)) }

        // The search and the chart skip a train outside its span.
        expect journey.span.has(span.first) and journey.span.has(span.last)
      }
    }

    expect held == footprints(day.plan, day.plan.trains[at].value)
  }
}

test "the conflicts match a minute-by-minute model" (loops: [Loop; 5], sketches: List<Sketch>) {
  expect_conflicts_of_model(sketched(loops, sketches))
}

test "the conflicts match the model for any distances, lengths and speeds" (seed: u64) {
  expect_conflicts_of_model(uneven_railway(seed))
}

fn expect_conflicts_of_model(plan: Plan) {
  prints = plan.trains.map(train => footprints(plan, train.value))
  var expected = Set<(Int, Int, Track, Int)>(), flagged = Set<(Int, Int, Track, Int)>()
  for other in 0..prints.size {
    for train in 0..other {
      for (track, minute) in prints[train].intersection(prints[other]) {
        expected.add((train, other, track, minute))
      }
    }
  }

  conflicts = Schedule.of(plan).conflicts
  for conflict in conflicts {
    for minute in conflict.span.first..=conflict.span.last {
      flagged.add((conflict.train, conflict.other, conflict.track, minute))
    }
  }

  expect flagged == expected
  expect conflicts.map(conflict => conflict.span.first).is_sorted()
}
