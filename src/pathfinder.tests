import random
import ./fixtures {
  any_time, express, freight, partly_waits, railway, route, service, stopping, uneven_railway,
}
import ./path { Path }
import ./plan { Call, LoopLength, Plan }
import ./sample
import ./search
import ./words

fn finder(trains: [Train], limits: Limits = any_time) -> Pathfinder {
  Pathfinder(Schedule.of(railway([800, 800, 800], trains)), 0, limits)
}

test "each start gets the least waiting that it needs" {
  found = finder([freight(), express()])
  expect [559, 560, 589, 590, 620, 621].map(start => found.least_waiting(start))
    == [some(0), 31, 2, none, none, 0]
}

test "a wait of just the most that's allowed is found, even from the latest start" {
  limits = Limits { earliest: 580, latest: 580, most_waiting: each(10, 11) }
  expect finder([freight(), express()], limits).least_waiting(580)
    == if limits.most_waiting == 11 { some(11) } else { none }
}

test "a wait doesn't make a stop last over a day" {
  // Freight reaches B at 00:20, and can't leave until Late has come in at 00:21+1.
  late = stopping(service("Late", 2, 1, 1430), 2, 21)
  early = stopping(Train { ..freight(), start: 0 }, 1, 1435)
  expect finder([early, late]).least_waiting(0) is none
  expect finder([early, late]).least_waiting(2) == 5
}

// Every way to make the train's calls from station `at` on, with at most this much waiting. This
// goes by the rules in README.md and NOTES.md, and knows nothing of shifts.
fn every_run(stations: [Station], train: Train, at: Size, most: Int) -> List<Train> {
  var calls: List<Call> = [train.calls[at]]
  if train.length <= stations[at].loop_length {
    calls.push(train.calls[at].with_wait(0))
    if at != train.origin and at != train.destination {
      before = at + (train.origin - at).sign()
      if (stations[at].position - stations[before].position).abs() >= train.length {
        for extra in 1..=most { calls.push(train.calls[at].with_wait(extra)) }
      }
    }
  }

  calls.flat_map(call => {
    var run = copy train
    run.calls[at] = call
    if at == train.destination { return List.filled(1, run) }
    every_run(stations, run, at + (train.destination - at).sign(), most - call.waiting)
  })
}

fn is_clear(day: Schedule, train: Size, run: Train) -> Bool {
  mine = Journey.of(day.plan.stations, run)
  for at in 0..day.plan.stations.size {
    for track in [Track.main_line(at), :passing_loop(at), :stretch(at)] {
      held = mine.hold(track) else continue
      for other, journey in day.journeys {
        if other != train and journey.hold(track)?.overlap(held) is not none { return false }
      }
    }
  }

  true
}

fn waiting(run: Train) -> Int { run.calls.sum(call => call.waiting) }

// Compares each start with a trial of every run, and returns the paths that were found.
fn expect_least_waiting(day: Schedule, train: Size, limits: Limits) -> List<Train> {
  booked = day.plan.trains[train].value
  own = Train { ..booked, calls: booked.calls.map(call => call.own()) }
  runs = every_run(day.plan.stations, own, own.origin, limits.most_waiting).sorted_by(waiting)
  found = Pathfinder(day, train, limits)
  var paths = List<Train>()
  for start in limits.earliest..=limits.latest {
    best = runs.first_where(run => is_clear(day, train, Train { ..run, start }))
    expect (start, found.least_waiting(start)) == (start, best.map(run => waiting(run)))
    if best is none { continue }

    run = found.run(start)
    expect (run.start, some(waiting(run))) == (start, found.least_waiting(start))
    expect runs.has(Train { ..run, start: own.start }) and is_clear(day, train, run)
    expect Path.checked(day, train, limits, run) is not none

    // It only leaves its own track to wait, or to avoid a conflict.
    for at, call in run.calls {
      var undiverted = copy run
      undiverted.calls[at] = call.own()
      if call.is_diverted and call.waiting == 0 { expect not is_clear(day, train, undiverted) }
    }

    paths.push(run)
  }

  paths
}

// Short stretches and trains as long as them, so that a few minutes' waiting is often the way
// through, and a tail often reaches back. The first train runs the whole line.
fn cramped_railway(seed: u64) -> Plan {
  var rng = random.new(seed), position = 0, trains = List<Frozen<Train>>()
  var stations = route(List.filled(4 + rng.below(2), LoopLength(0)))
  for edit station in stations {
    station.position = position
    station.loop_length = [0, 500, 1000, 1500, 1500, 1500][rng.below(6)]
    position += [499, 500, 999, 1000, 1500, 2000][rng.below(6)]
  }

  last = stations.size - 1
  for number in 0..3 + rng.below(4) {
    origin = if number == 0 { last * rng.below(2) } else { rng.below(stations.size) }
    reach = if number == 0 { last } else { 1 + rng.below(2) }
    end = if origin == last or (origin > 0 and rng.below(2) == 0) { -reach } else { reach }
    trains.push(Frozen.of(Train {
      ..service("T{number}", origin, (origin + end).clamp(0, last), rng.below(40)),
      length: [200, 500, 1000, 1500][rng.below(4)],
      speed: [25, 30, 60, 90][rng.below(4)],
      calls: List.filled_by(stations.size, _ => Call {
        minutes: if rng.below(3) == 0 { rng.below(5) } else { 0 },
        in_loop: rng.below(4) == 0,
      }),
    }))
  }

  partly_waits(Plan.new(stations, trains), seed)
}

test "the least waiting agrees with a trial of every run, on cramped railways" {
  set_time_limit(120s)
  limits = Limits { earliest: 0, latest: 30, most_waiting: 9 }
  var paths = List<Train>()
  for seed in 0..1500 {
    paths.append(expect_least_waiting(Schedule.of(cramped_railway(u64(seed))), 0, limits))
  }

  // This only checks that the days aren't all easy ones.
  expect paths.count(run => run.calls.count(call => call.waiting > 0) >= 2) >= 50
  expect paths.count(run => run.calls.any(call => call.is_diverted and call.waiting == 0)) >= 500
}

test "the least waiting agrees with a trial of every run, for any train and limits" (seed: u64) {
  var rng = random.stream(seed, 1)
  day = Schedule.of(each(cramped_railway(seed), partly_waits(uneven_railway(seed), seed)))
  earliest = rng.below(40)
  limits = Limits { earliest, latest: earliest + rng.below(12), most_waiting: rng.below(8) }
  _ = expect_least_waiting(day, rng.below(day.plan.trains.size), limits)
}

fn arrival(day: Schedule, run: Train) -> Minute {
  Journey.of(day.plan.stations, run).visit(run.destination)?.arrival else panic("it gets there")
}

// What's offered from the train's own start, with an hour's waiting.
fn offered(plan: Plan, train: Size = 0) -> List<Text> {
  day = Schedule.of(plan)
  limits = Limits { earliest: plan.trains[train].start, latest: 1439, most_waiting: 60 }
  offers(day, train, limits)
    .map(run => "{words.clock(run.start)} → {words.clock(arrival(day, run))} ({waiting(run)})")
}

test "the sample's freight is offered five paths" {
  expect offered(sample.railway(), 25) == [
    "10:27 → 12:57 (58)",
    "13:32 → 15:49 (45)",
    "15:27 → 17:00 (1)",
    "21:27 → 23:00 (1)",
    "22:25 → 23:57 (0)",
  ]
}

test "the sample's freight is offered six paths after a proposal, whose waits are ignored" {
  proposal = search.propose(Schedule.of(sample.railway()), 25) else panic("there's room")
  found = offered(proposal.after.plan, 25)
  expect found.size == 6 and found[..2] == ["10:27 → 12:15 (16)", "11:25 → 12:59 (2)"]
}

test "a path with a wait is offered only if the loop is long enough" {
  trains = [freight(), express()]
  expect offered(railway([800, each(800, 600), 800], trains))
    == ["09:49 → 10:31 (2)", "10:21 → 11:01 (0)"]
  expect offered(railway([800, 599, 800], trains)) == ["10:21 → 11:01 (0)"]
}

test "each start is offered unless a later one arrives as soon, or it repeats the minute before" (
  seed: u64,
) {
  var rng = random.stream(seed, 1)
  day = Schedule.of(each(cramped_railway(seed), uneven_railway(seed)))
  limits = Limits {
    earliest: rng.below(10),
    latest: 10 + rng.below(60),
    most_waiting: rng.below(40),
  }

  found = Pathfinder(day, 0, limits)
  best = List
    .filled_by(limits.latest + 1, start => start)
    .filter(start => found.least_waiting(start) is not none)
    .map(start => found.run(start))
  left = best.filter(
    run => not best.any(
      later => later.start > run.start and arrival(day, later) <= arrival(day, run)
    )
  )
  expect offers(day, 0, limits) == left.filter(
    run => not left.any(before => before.start == run.start - 1 and waiting(before) == waiting(run))
  )
}
