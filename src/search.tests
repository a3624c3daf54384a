import random
import ./fixtures {
  Loop, Sketch, east, meeting, partly_waits, railway, service, sketched, stopping, uneven_railway,
  west,
}
import ./plan { Call, LoopLength }
import ./sample

// Each proposed wait's train, station and extra minutes.
fn proposed(loops: [LoopLength], trains: [Train]) -> List<(Size, Size, Int)>? {
  found = try propose(Schedule.of(railway(loops, trains)), 0)
  found.waits.map(wait => (wait.train, wait.station, Int(wait.extra)))
}

test "between trains of equal priority, the shorter wait is chosen" {
  expect proposed([500, 500, 500], [west, east]) == [(0, 1, 5)]
}

test "an important train is let through, even if the other waits longer" {
  expect proposed([500, 500, 500], [Train { ..west, priority: 1 }, Train { ..east, priority: 5 }])
    == [(1, 2, 17)]
}

test "if a train is too long for the loop, the other one waits" {
  expect proposed([0, 500, 500], [Train { ..west, length: 501 }, east]) == [(1, 2, 17)]
  expect proposed([0, 500, 500], [Train { ..west, length: 500 }, east]) == [(0, 1, 5)]
}

test "a train goes back past a station with no loop" {
  expect proposed([500, 0, 0], [west, east]) == [(0, 0, 25)]
}

test "a loop that's taken isn't used" {
  parked = Train { ..stopping(service("Parked", 1, 2, 0), 1, 600, true), priority: 1 }
  expect proposed([0, 500, 500], [west, east, parked]) == [(1, 2, 17)]
}

test "a train that's already stopping only has to take the loop" {
  expect proposed([0, 500, 0], [stopping(west, 1, 5), east]) == [(0, 1, 0)]
}

test "a train that only has to pass a standing one runs through the loop without stopping" {
  parked = stopping(service("Parked", 1, 2, 0), 1, 600)
  expect proposed([0, 500, 0], [west, Train { ..parked, length: 600 }]) == [(0, 1, 0)]
}

test "if either train could step aside, the one that's stopping anyway takes the loop" {
  parked = stopping(service("Parked", 1, 2, 0), 1, 600)
  expect proposed([0, 500, 0], [west, parked]) == [(1, 1, 0)]
}

test "an attempt records its minutes as waiting, also where an earlier wait shortens a later" {
  day = Schedule.of(railway([500, 500, 500], [stopping(west, 1, 2)]))
  var search = Search { plan: day.plan, tolerated: Set(), effort_left: 0 }
  var attempt = Attempt { trains: day.plan.trains, journeys: day.journeys, open: [], cost: 0 }
  for (station, minutes) in [(1, 5), (1, 1), (0, 4)] {
    attempt = search.with_longer_wait(attempt, 0, station, minutes) else panic("it's under a day")
  }

  expect attempt.trains[0].calls[..2] == [
    Call { minutes: 4, in_loop: true, waiting: 4, is_diverted: true },
    Call { minutes: 4, in_loop: true, waiting: 2, is_diverted: true },
  ]
}

test "a wait can delay a third train" {
  expect proposed([500, 500, 500], [west, east, service("Next", 2, 1, 22)])
    == [(0, 1, 5), (2, 2, 4)]
}

test "a fast train overtakes a slow one" {
  slow = Train { ..service("Slow", 0, 2, 0), speed: 20, priority: 5 }
  fast = Train { ..service("Fast", 0, 2, 31), priority: 1 }
  expect proposed([0, 500, 0], [slow, fast]) == [(0, 1, 22)]
}

test "with no usable loop, or no conflict, there's no proposal" {
  expect proposed([0, 100, 0], [west, east]) is none
  expect proposed([500, 500, 500], [west]) is none
}

test "a hopeless conflict doesn't stop the others from being cleared" {
  giants = [Train { ..west, name: "G1", length: 900 }, Train { ..east, name: "G2", length: 900 }]
  later = [Train { ..west, start: 300 }, Train { ..east, start: 304 }]
  expect proposed([500, 500, 500], giants[..] + later) == [(2, 1, 5)]
}

test "a search that runs out of effort finds nothing" {
  day = Schedule.of(meeting(0, [0, 500, 500], [service("Next", 2, 1, 22)]))
  expect propose(day, 0, effort: 1) is none and propose(day, 0) is not none
}

test "if there's only effort enough for one conflict, it's the selected train's" {
  later = [Train { ..west, name: "W2", start: 300 }, Train { ..east, name: "E2", start: 304 }]
  day = Schedule.of(meeting(0, others: later))
  selected = each(0..4)
  partial = List
    .filled_by(200, effort => effort)
    .filter_map(effort => propose(day, selected, effort))
    .filter(found => not found.after.conflicts.is_empty())
  expect not partial.is_empty()
  expect partial.all(found => not found.after.conflicts.any(each => each.involves(selected)))
}

test "a meeting that makes two conflicts is settled as a whole" {
  expect proposed([0, 500, 0], [west, service("Short", 2, 1, 0)]) == [(0, 1, 1)]
}

test "the cheapest way to part one pair is given up if it leaves another pair stuck" {
  // Holding Goods in B's loop is cheaper, but Slow needs that loop to let Branch in.
  slow = Train { ..service("Slow", 2, 0, 23), speed: 35, priority: 1 }
  branch = stopping(service("Branch", 0, 1, 59), 1, 6)
  goods = stopping(service("Goods", 1, 0, 42), 0, 4)
  expect proposed([0, 800, 0], [slow, branch, goods]) == [(0, 1, 29)]
}

test "the sample's freight can be fitted in" {
  found = propose(Schedule.of(sample.railway()), 0) else panic("there's room")
  expect found.after.conflicts.is_empty()
}

// `propose` panics if its waits fail the check, so this also shows that the search is sound.
test "if any one wait would clear the plan, the search clears it too" (
  loops: [Loop; 5],
  sketches: List<Sketch>,
) {
  day = Schedule.of(sketched(loops, sketches.first_items(2)))
  found = propose(day, 0)
  for train, booked in day.plan.trains {
    for station in 0..5 {
      if not booked.reaches(station) { continue }
      for extra in 1..90 {
        single = Proposal.checked(day, [Wait { train, station, extra }]) else continue
        if single.after.conflicts.is_empty() {
          expect found is some(best) and best.after.conflicts.is_empty()
          break
        }
      }
    }
  }
}

test "the search's waits pass the check on any railway" (
  loops: [Loop; 5],
  sketches: List<Sketch>,
  first: u8,
) {
  day = Schedule.of(sketched(loops, sketches))
  if propose(day, first % 8, effort: 200_000) is some(found) {
    for wait in found.waits {
      call = found.after.plan.trains[wait.train].calls[wait.station]
      expect call.minutes > 0 or call.is_diverted
    }
  }
}

test "the search's waits pass the check for any distances, lengths and speeds" (seed: u64) {
  _ = propose(Schedule.of(uneven_railway(seed)), 0, effort: 200_000)
}

test "earlier waits count as stops, and make no difference to what's proposed" (
  loops: [Loop; 5],
  sketches: List<Sketch>,
  seed: u64,
) {
  plan = each(sketched(loops, sketches), uneven_railway(seed))
  (own, waited) = (Schedule.of(plan), Schedule.of(partly_waits(plan, seed)))
  expect waited.journeys == own.journeys
  expect propose(waited, 0, effort: 200_000)?.waits == propose(own, 0, effort: 200_000)?.waits
}

// A day of up to six trains that's known to have a solution. Trains are added one at a time, each
// with some waits, and kept if they meet no other. Then all those waits are taken out again.
fn solvable(seed: Int) -> Plan {
  var rng = random.new(seed), trains = List<Train>(), solved = List<Train>()
  loops: List<LoopLength> = List.filled_by(3 + rng.below(4), _ => [0, 300, 800, 800][rng.below(4)])
  wanted = 3 + rng.below(4)
  for _ in 0..200 {
    if trains.size == wanted { break }
    origin = rng.below(loops.size)
    destination = (origin + 1 + rng.below(loops.size - 1)) % loops.size
    train = Train {
      ..service("T{trains.size}", origin, destination, rng.below(60)),
      length: if rng.below(3) == 0 { 700 } else { 200 },
      speed: [35, 60, 60, 100][rng.below(4)],
      priority: 1 + rng.below(5),
      calls: List.filled_by(loops.size, _ => {
        if rng.below(5) == 0 {
          Call { minutes: rng.below(8), in_loop: rng.below(2) == 0 }
        } else {
          Call {}
        }
      }),
    }

    var waiting = copy train
    for at, room in loops {
      if train.reaches(at) and train.length <= room and rng.below(2) == 0 {
        waiting.calls[at] = Call {
          minutes: train.calls[at].minutes + 1 + rng.below(40),
          in_loop: true,
        }
      }
    }

    if Schedule.of(railway(loops, solved + [waiting])).conflicts.is_empty() {
      trains.push(train)
      solved.push(waiting)
    }
  }

  railway(loops, trains)
}

// The search is bounded, and misses about one such day in 100,000. So these are fixed, and not new
// ones on each run, and it has to clear every one.
test "the search clears days that are known to have a solution" {
  set_time_limit(120s)
  var with_several_waits = 0
  for seed in 0..5000 {
    day = Schedule.of(solvable(seed))
    if day.conflicts.is_empty() { continue }
    found = propose(day, seed % 3)
    expect (seed, found.map(each => each.after.conflicts.size)) == (seed, 0)
    if found is some(proposal) and proposal.waits.size >= 3 { with_several_waits += 1 }
  }

  // This only checks that the days aren't all easy ones.
  expect with_several_waits >= 200
}

// The sample, whose last train is Stone 77.
fn with_stone_at(start: plan.TimeOfDay) -> Schedule {
  whole = sample.railway()
  Schedule.of(whole.with_train(25, Train { ..whole.trains[25].value, start }))
}

test "Ore 64 waits no longer than it has to for a late Stone 77" {
  (start, minutes) = each((20 * 60 + 24, [36, 7, 8]), (9 * 60 + 20, [56, 27, 2]))
  found = propose(with_stone_at(start), 25) else panic("there's room")
  expect found.after.conflicts.is_empty() and found.waits.map(wait => Int(wait.extra)) == minutes
}

// Tries the proposal without each wait, and with it at every shorter length. Returns the first wait
// for which one of those causes no conflict that the proposal doesn't have.
fn needless_wait(before: Schedule, found: Proposal) -> Wait? {
  (stations, after) = (before.plan.stations, found.after)
  for wait in found.waits {
    booked = before.plan.trains[wait.train].calls[wait.station]
    var train = copy after.plan.trains[wait.train].value, journeys = copy after.journeys
    for call in List.filled_by(wait.extra, extra => booked.with_wait(extra)) + [booked] {
      train.calls[wait.station] = call
      journeys[wait.train] = Frozen.of(Journey.of(stations, train))
      causes_conflict = any other in 0..journeys.size {
        other != wait.train
          and schedule.conflicts_between(
            journeys,
            min(wait.train, other),
            max(wait.train, other),
            stations.size,
          ).any(conflict => not after.conflicts.has(conflict))
      }

      if not causes_conflict { return wait }
    }
  }

  none
}

test "at every start of Stone 77, the day is cleared with no wait that could be shorter" {
  set_time_limit(120s)
  var proposals = 0
  for start in 0..24 * 60 {
    day = with_stone_at(start)
    if day.conflicts.is_empty() { continue }
    found = propose(day, 25) else panic("nothing was found at minute {start}")
    expect (start, found.after.conflicts.size, needless_wait(day, found)) == (start, 0, none)
    proposals += 1
  }

  expect proposals == 1115
}

test "no wait could be shorter on a day that's known to have a solution" {
  set_time_limit(120s)
  for seed in 0..2000 {
    day = Schedule.of(solvable(seed))
    found = propose(day, 0) else continue
    expect (seed, needless_wait(day, found)) == (seed, none)
  }
}

// With little effort, many of these proposals leave some conflicts.
test "no wait could be shorter on any generated day" (
  loops: [Loop; 5],
  sketches: List<Sketch>,
  seed: u64,
) {
  day = Schedule.of(each(sketched(loops, sketches), partly_waits(uneven_railway(seed), seed)))
  if propose(day, 0, effort: each(2000, 200_000)) is some(found) {
    expect needless_wait(day, found) is none
  }
}
