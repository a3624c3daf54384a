import ./fixtures { Loop, Sketch, railway, service, sketched, stopping }
import ./plan { LoopLength }
import ./sample

// Each proposed wait's train, station and extra minutes.
fn proposed(loops: [LoopLength], trains: [Train]) -> List<(Size, Size, Int)>? {
  found = try propose(Schedule.of(railway(loops, trains)), 0)
  found.waits.map(wait => (wait.train, wait.station, Int(wait.extra)))
}

// They'd meet between B and C. West reaches B at 10, and East at 14.
const west = service("West", 0, 2, 0)
const east = service("East", 2, 0, 4)

test "between equals, the shorter wait is chosen" {
  expect proposed([500, 500, 500], [west, east]) == [(0, 1, 5)]
}

test "an important train is let through, even if the other waits longer" {
  expect proposed([500, 500, 500], [Train { ..west, priority: 1 }, Train { ..east, priority: 5 }])
    == [(1, 2, 17)]
}

test "if a train is too long for the loop, the other one waits" {
  expect proposed([0, 500, 500], [Train { ..west, length: 501 }, east]) == [(1, 2, 17)]
  expect proposed([0, 500, 500], [Train { ..west, length: 500 }, east]) == [(0, 1, 5)]
}

test "a train goes back past a station with no loop" {
  expect proposed([500, 0, 0], [west, east]) == [(0, 0, 25)]
}

test "a loop that's taken isn't used" {
  parked = Train { ..stopping(service("Parked", 1, 2, 0), 1, 600, true), priority: 1 }
  expect proposed([0, 500, 500], [west, east, parked]) == [(1, 2, 17)]
}

test "a train that's already stopping only has to take the loop" {
  expect proposed([0, 500, 0], [stopping(west, 1, 5), east]) == [(0, 1, 0)]
}

test "a wait can delay a third train" {
  expect proposed([500, 500, 500], [west, east, service("Next", 2, 1, 22)])
    == [(0, 1, 5), (2, 2, 4)]
}

test "a fast train overtakes a slow one" {
  slow = Train { ..service("Slow", 0, 2, 0), speed: 20, priority: 5 }
  fast = Train { ..service("Fast", 0, 2, 31), priority: 1 }
  expect proposed([0, 500, 0], [slow, fast]) == [(0, 1, 22)]
}

test "with no usable loop, or no conflict, there's no proposal" {
  expect proposed([0, 100, 0], [west, east]) is none
  expect proposed([500, 500, 500], [west]) is none
}

test "a hopeless conflict doesn't stop the others from being cleared" {
  giants = [Train { ..west, name: "G1", length: 900 }, Train { ..east, name: "G2", length: 900 }]
  later = [Train { ..west, start: 300 }, Train { ..east, start: 304 }]
  expect proposed([500, 500, 500], giants[..] + later) == [(2, 1, 5)]
}

test "a search that runs out of effort finds nothing" {
  day = Schedule.of(railway([0, 500, 500], [west, east, service("Next", 2, 1, 22)]))
  expect propose(day, 0, effort: 1) is none and propose(day, 0) is not none
}

test "a meeting that makes two conflicts is settled as a whole" {
  expect proposed([0, 500, 0], [west, service("Short", 2, 1, 0)]) == [(0, 1, 1)]
}

test "the sample's freight can be fitted in" {
  found = propose(Schedule.of(sample.railway()), 0) else panic("there's room")
  expect found.after.conflicts.is_empty()
}

// `propose` panics if its waits fail the check, so this also shows that the search is sound.
test "if any one wait would clear the plan, the search clears it too" (
  loops: [Loop; 5],
  sketches: List<Sketch>,
) {
  day = Schedule.of(sketched(loops, sketches.first_items(2)))
  found = propose(day, 0)
  for train, booked in day.plan.trains {
    for station in 0..5 {
      if not booked.reaches(station) { continue }
      for extra in 1..90 {
        single = Proposal.checked(day, [Wait { train, station, extra }]) else continue
        if single.after.conflicts.is_empty() {
          expect found is some(best) and best.after.conflicts.is_empty()
          break
        }
      }
    }
  }
}

test "the search's waits pass the check on any railway" (
  loops: [Loop; 5],
  sketches: List<Sketch>,
  first: u8,
) {
  day = Schedule.of(sketched(loops, sketches))
  if propose(day, first % 8, effort: 200_000) is some(found) {
    expect found.waits.all(
      wait => found.after.plan.trains[wait.train].calls[wait.station].minutes > 0
    )
  }
}
