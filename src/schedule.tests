import ./fixtures { Loop, Sketch, railway, service, sketched, stopping }
import ./plan { LoopLength, Train }

fn clashes(loops: [LoopLength], trains: [Train]) -> List<(Track, Int, Int)> {
  Schedule.of(railway(loops, trains)).conflicts
    .map(each => (each.track, each.span.first, each.span.last))
}

test "trains that meet between stations conflict" {
  expect clashes([500, 500], [service("X", 0, 1, 0), service("Y", 1, 0, 4)])
    == [(:stretch(0), 4, 10)]
}

test "so do trains that follow each other too closely" {
  expect clashes([500, 500], [service("X", 0, 1, 0), service("Y", 0, 1, 10)])
    == [(:stretch(0), 10, 10)]
  expect clashes([500, 500], [service("X", 0, 1, 0), service("Y", 0, 1, 11)]) == []
}

test "trains cross at a station only if just one of them is in the loop" {
  (down, up) = (service("X", 0, 2, 0), service("Y", 2, 0, 2))
  expect clashes([0, 500, 0], [stopping(down, 1, 5, true), up]) == []
  expect clashes([0, 500, 0], [stopping(down, 1, 5), up]) == [(:main_line(1), 12, 12)]
  expect clashes([0, 500, 0], [stopping(down, 1, 5, true), stopping(up, 1, 1, true)])
    == [(:passing_loop(1), 12, 13)]
}

test "a loop that's too short doesn't let a train past" {
  trains = [stopping(service("X", 0, 2, 0), 1, 5, true), service("Y", 2, 0, 2)]
  expect clashes([0, 199, 0], trains) == [(:stretch(0), 12, 15)]
}

test "three trains never fit in one station" {
  trains = [
    stopping(service("X", 0, 2, 0), 1, 60, true),
    stopping(service("Y", 2, 0, 5), 1, 40),
    stopping(service("Z", 0, 2, 20), 1, 0, each(false, true)),
  ]
  expect clashes([0, 500, 0], trains).size == 1
}

test "a conflict after midnight is found" {
  expect clashes(
    [500, 500],
    [service("X", 0, 1, 1439), stopping(service("Y", 1, 0, 1430), 1, 15, true)],
  ) == [(:stretch(0), 1445, 1449)]
}

// Drives a train along a sketched railway, and lists each track that it's on in each minute. No
// sketched train takes a whole minute to draw its tail clear, unless it's 700 m long and slow.
fn footprints(plan: Plan, train: Train) -> Set<(Track, Int)> {
  var prints = Set<(Track, Int)>(), at = Int(train.origin), now = Int(train.start)
  var behind: Track? = none
  loop {
    (call, room) = (train.calls[at], plan.stations[at].loop_length)
    berth: Track = if call.in_loop and room > 0 { :passing_loop(at) } else { :main_line(at) }
    for minute in now..=now + call.minutes { prints.add((berth, minute)) }
    if behind is some(stretch) and train.length > room {
      drawing_clear = if train.length - room == 700 and train.speed == 35 { 1 } else { 0 }
      for minute in now..=now + call.minutes + drawing_clear { prints.add((stretch, minute)) }
    }

    if at == train.destination { return prints }
    next = at + (train.destination - at).sign()
    now += call.minutes
    running = if train.speed == 60 { 10 } else { 18 }
    for minute in now..=now + running { prints.add((:stretch(min(at, next)), minute)) }
    (behind, at, now) = (some(Track.stretch(min(at, next))), next, now + running)
  }
}

test "the conflicts match a minute-by-minute model" (loops: [Loop; 5], sketches: List<Sketch>) {
  plan = sketched(loops, sketches)
  prints = plan.trains.map(train => footprints(plan, train.value))
  var expected = Set<(Int, Int, Track, Int)>(), flagged = Set<(Int, Int, Track, Int)>()
  for other in 0..prints.size {
    for train in 0..other {
      for (track, minute) in prints[train].intersection(prints[other]) {
        expected.add((train, other, track, minute))
      }
    }
  }

  conflicts = Schedule.of(plan).conflicts
  for conflict in conflicts {
    for minute in conflict.span.first..=conflict.span.last {
      flagged.add((conflict.train, conflict.other, conflict.track, minute))
    }
  }

  expect flagged == expected
  expect conflicts.map(conflict => conflict.span.first).is_sorted()
}
