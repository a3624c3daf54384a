import ./fixtures { any_time, express, freight, railway, service, stopping }
import ./plan { Call, LoopLength }

fn day(loops: [LoopLength] = [800, 800, 800], others: [Train] = []) -> Schedule {
  Schedule.of(railway(loops, [freight(), express()] + others))
}

// The day's first train, with this start and these minutes of waiting at each of these stations.
fn run_of(day: Schedule, start: TimeOfDay, waits: [(Size, Int)]) -> Train {
  var run = Train { ..day.plan.trains[0].value, start }
  for (at, extra) in waits { run.calls[at] = run.calls[at].with_wait(extra) }
  run
}

fn passes(
  day: Schedule,
  start: TimeOfDay,
  waits: [(Size, Int)],
  limits: Limits = any_time,
) -> Bool {
  Path.checked(day, 0, limits, run_of(day, start, waits)) is not none
}

test "a run is a path only if it meets no other train" {
  expect passes(day(), 589, [(1, 2)]) and passes(day(), 621, [])
  expect not passes(day(), 589, [(1, 1)]) and not passes(day(), 620, [])
}

test "conflicts among other trains don't prevent a path" {
  busy = day(others: [service("P", 0, 2, 900), service("Q", 0, 2, 905)])
  path = Path.checked(busy, 0, any_time, run_of(busy, 621, [])) else panic("it's clear")
  expect path.after.conflicts.size == 2 and path.after.plan.trains[1..] == busy.plan.trains[1..]
}

test "a path's start and its waiting have to be within the limits" {
  expect passes(day(), 589, [(1, 2)], Limits { earliest: 589, latest: 589, most_waiting: 2 })
  expect not passes(
    day(),
    589,
    [(1, 2)],
    each(
      Limits { ..any_time, earliest: 590 },
      Limits { ..any_time, latest: 588 },
      Limits { ..any_time, most_waiting: 1 },
    ),
  )
}

test "a path may take any loop that's long enough, but waits at neither end" {
  at = each(0..3)
  expect passes(day([600, 600, 600]), 700, [(at, 0)])
  expect passes(day([600, 600, 600]), 700, [(at, 1)]) == (at == 1)
  expect not passes(day([599, 599, 599]), 700, [(at, each(0, 1))])
}

test "on a path, a train waits no nearer than its own length to the station before" {
  position = each(599, 600)
  near = day().plan.with_station(1, Station { name: "B", position, loop_length: 800 })
  expect passes(Schedule.of(near), 700, [(1, 1)]) == (position == 600)
}

test "a path can't change the train, or its own stops or tracks" {
  booked = Schedule.of(railway([800, 800, 800], [stopping(freight(), 1, 5, true)]))
  run = run_of(booked, 700, [])
  changed = each(
    Train { ..run, speed: 31 },
    Train { ..run, calls: [] },
    stopping(run, 1, 4, true),
    stopping(run, 1, 6, true),
    stopping(run, 1, 5, false),
    stopping(run, 0, 0, true),
  )
  expect Path.checked(booked, 0, any_time, changed) is none
}

test "a path's waits are listed in order of time" {
  up = Schedule.of(railway([800, 800, 800], [stopping(service("Up", 2, 0, 0), 1, 5)]))
  path = Path.checked(up, 0, any_time, run_of(up, 0, [(0, 0), (1, 3)])) else panic("it's alone")
  expect path.waits().map(wait => (wait.station, Int(wait.extra))) == [(1, 3), (0, 0)]
}
