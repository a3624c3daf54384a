// What makes a run of one train a path through the day. The search may try anything, since nothing
// reaches the planner without passing `Path.checked`.
import ./journey { Minute, Track, holds, is_on_run }
import ./plan { Plan, Station, TimeOfDay, Train, is_in_order, runs_on }
import ./proposal { Wait }
import ./schedule { Schedule }

pub const max_waiting = 600

pub type Waiting = Int where 0 <= it <= max_waiting  // minutes over a whole run

// When the planner will let the train start, and how long it may wait.
pub data Limits { earliest: TimeOfDay, latest: TimeOfDay, most_waiting: Waiting }
  where earliest <= latest

pub type Path { pub readonly train: Size, pub readonly after: Schedule }

// `run` is the train with another start and other waits. Returns none unless that's a path.
pub fn Path.checked(before: Schedule, train: Size, limits: Limits, run: Train) -> Path? {
  require train < before.plan.trains.size
  claim if result is some(path) {
    path.train == train and replaces_only(before.plan, path.after.plan, train, run)
  }

  claim if result is not none {
    is_within(limits, run)
      and only_adds_waits(before.plan.stations, before.plan.trains[train].value, run)
  }

  claim if result is some(path) {
    every conflict in path.after.conflicts { conflict.train != train and conflict.other != train }
  }

  if not limits.earliest <= run.start <= limits.latest { return none }
  if run.calls.sum(call => call.waiting) > limits.most_waiting { return none }
  if not is_allowed(before.plan.stations, before.plan.trains[train].value, run) { return none }
  changed = before.plan.with_train(train, run) catch _ { panic("waits leave a plan valid") }
  after = Schedule.of(changed)
  if after.conflicts.any(conflict => conflict.involves(train)) { return none }
  Path { train, after }
}

// In order of time. As in a proposal, one adds no minutes if the train only has to take the loop.
pub fn Path.waits(self) -> List<Wait> {
  run = @after.plan.trains[@train].value
  var found = List<Wait>()
  for step in 0..=run.last_step() {
    station = run.station_at_step(step)
    call = run.calls[station]
    if call != call.own() {
      found.push(Wait { train: @train, station, extra: call.waiting })
    }
  }

  found
}

pub fn can_take_loop(stations: [Station], train: Train, at: Size) -> Bool {
  train.reaches(at) and train.length <= stations[at].loop_length
}

// A train that waited any nearer to the station before would still have its tail there.
pub fn can_wait(stations: [Station], train: Train, at: Size) -> Bool {
  if not can_take_loop(stations, train, at) or at == train.origin or at == train.destination {
    return false
  }

  before = train.previous_station(at)
  (stations[at].position - stations[before].position).abs() >= train.length
}

fn is_allowed(stations: [Station], booked: Train, run: Train) -> Bool {
  proved require is_in_order(stations) and runs_on(booked, stations.size)
  claim result == only_adds_waits(stations, booked, run)

  if Train { ..run, start: booked.start, calls: booked.calls } != booked { return false }
  if run.calls.size != booked.calls.size { return false }
  for at, call in run.calls {
    if call.own() != booked.calls[at].own() { return false }
    if call.is_diverted and not can_take_loop(stations, run, at) { return false }
    if call.waiting > 0 and not can_wait(stations, run, at) { return false }
  }

  true
}

pub spec fn replaces_only(before: Plan, after: Plan, train: Int, run: Train) -> Bool {
  after.stations == before.stations
    and after.trains.size == before.trains.size
    and every at in 0..before.trains.size {
      after.trains[at].value == if at == train { run } else { before.trains[at].value }
    }
}

pub spec fn is_within(limits: Limits, run: Train) -> Bool {
  limits.earliest <= run.start <= limits.latest
    and run.calls.sum(call => call.waiting) <= limits.most_waiting
}

// It's the same train, with the same stops and tracks of its own. It's only sent into a loop that's
// long enough, and waits only where it may.
pub spec fn only_adds_waits(stations: [Station], booked: Train, run: Train) -> Bool {
  Train { ..run, start: booked.start, calls: booked.calls } == booked
    and run.calls.size == stations.size
    and booked.calls.size == stations.size
    and every at in 0..stations.size {
      (call, was) = (run.calls[at], booked.calls[at])
      fits = is_on_run(run, at) and run.length <= stations[at].loop_length
      call.minutes - call.waiting == was.minutes - was.waiting
        and (call.in_loop and not call.is_diverted) == (was.in_loop and not was.is_diverted)
        and (fits or not call.is_diverted)
        and (call.waiting == 0 or (fits and call.in_loop and is_place_to_wait(stations, run, at)))
    }
}

// It's between the ends of the run, and at least the train's length from the station before.
pub spec fn is_place_to_wait(stations: [Station], train: Train, at: Int) -> Bool {
  0 < at < stations.size - 1
    and if train.origin < at < train.destination {
      stations[at].position - stations[at - 1].position >= train.length
    } else {
      train.destination < at < train.origin
        and stations[at + 1].position - stations[at].position >= train.length
    }
}

// The harm to rule out, stated without the list of conflicts: on its path, a train never shares a
// track with another in any minute.
pub proof fn meets_no_other_train(
  before: Schedule,
  train: Size,
  limits: Limits,
  run: Train,
  other: Size,
  track: Track,
  minute: Minute,
) {
  require train < before.plan.trains.size, other < before.plan.trains.size, other != train
  require track.station() < before.plan.stations.size
  claim if Path.checked(before, train, limits, run) returns some(path) {
    not (holds(path.after.journeys[train].value, track, minute)
      and holds(path.after.journeys[other].value, track, minute))
  }
}
