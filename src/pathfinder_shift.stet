// The proof of what the search rests on: that a wait where a path allows one changes nothing behind
// it, and moves everything ahead by just its minutes. None of this is built.
part of pathfinder

// The station that's this many steps from the origin.
spec fn station_at(train: Train, step: Int) -> Int {
  if train.origin < train.destination { train.origin + step } else { train.origin - step }
}

spec fn last_step(train: Train) -> Int { (train.destination - train.origin).abs() }

// The minutes that a train waits at the first stations of its run.
spec fn waited(run: Train, steps: Int) -> Int {
  claim result >= 0

  at = station_at(run, steps - 1)
  if steps <= 0 or not 0 <= at < run.calls.size { return 0 }
  waited(run, steps - 1) + run.calls[at].waiting
}

// `run` is `own` with a start and some waits that a path allows, and these are their journeys.
spec fn is_shifted(
  stations: [Station],
  own: Train,
  unshifted: Journey,
  run: Train,
  shifted: Journey,
) -> Bool {
  is_in_order(stations)
    and own.start == 0
    and own.calls.all(call => call.waiting == 0 and not call.is_diverted)
    and only_adds_waits(stations, own, run)
    and is_journey_of(unshifted, stations, own)
    and is_journey_of(shifted, stations, run)
}

// The train comes to the station `before` minutes later, and leaves it `after` minutes later.
spec fn stops_later(
  unshifted: Journey,
  shifted: Journey,
  at: Int,
  before: Int,
  after: Int,
) -> Bool {
  0 <= at < min(unshifted.visits.size, shifted.visits.size)
    and unshifted.visits[at] is some(was)
    and shifted.visits[at] is some(now)
    and now.arrival == was.arrival + before
    and now.departure == was.departure + after
}

proof fn stop_is_shifted(
  stations: [Station],
  own: Train,
  unshifted: Journey,
  run: Train,
  shifted: Journey,
  step: Int,
) {
  require is_shifted(stations, own, unshifted, run, shifted), 0 <= step <= last_step(run)
  claim stops_later(
    unshifted,
    shifted,
    station_at(run, step),
    run.start + waited(run, step),
    run.start + waited(run, step + 1),
  )
  decreases step

  if step > 0 {
    stop_is_shifted(stations, own, unshifted, run, shifted, step - 1)
  }
}

// A train never waits with any of its length short of a station that it has come through.
proof fn waits_clear_of(stations: [Station], own: Train, run: Train, step: Int, later: Int) {
  require is_in_order(stations), runs_on(run, stations.size), only_adds_waits(stations, own, run)
  require 0 <= step <= later <= last_step(run)
  require still_to_go(stations, station_at(run, step), run.length, station_at(run, later)) > 0
  claim waited(run, later + 1) == waited(run, step + 1)
  decreases later

  if step < later { waits_clear_of(stations, own, run, step, later - 1) }
}

// So it has gone up to its own length past a station as much later as it has left there.
proof fn passing_is_shifted(
  stations: [Station],
  own: Train,
  unshifted: Journey,
  run: Train,
  shifted: Journey,
  step: Int,
  meters: Int,
  was: Minute,
  now: Minute,
) {
  require is_shifted(stations, own, unshifted, run, shifted), 0 <= step <= last_step(run)
  require meters <= run.length
  require is_that_far_past(unshifted, stations, own, station_at(run, step), meters, was)
  require is_that_far_past(shifted, stations, run, station_at(run, step), meters, now)
  claim now == was + run.start + waited(run, step + 1)

  at = station_at(run, step)
  prove every last in 0..stations.size {
    if is_last_short_of(stations, run, at, meters, last) {
      shifted.visits[last] is some(leaving)
        and unshifted.visits[last] is some(left)
        and leaving.departure == left.departure + run.start + waited(run, step + 1)
    }
  } by {
    if is_last_short_of(stations, run, at, meters, last) {
      waits_clear_of(stations, own, run, step, (last - run.origin).abs())
      stop_is_shifted(stations, own, unshifted, run, shifted, (last - run.origin).abs())
    }
  }
}

// It takes the station's track and gives up the stretch behind `before` minutes later, and gives up
// the station's track `after` minutes later.
spec fn holds_later(
  unshifted: Journey,
  shifted: Journey,
  at: Int,
  before: Int,
  after: Int,
) -> Bool {
  0 <= at < min(unshifted.visits.size, shifted.visits.size)
    and unshifted.visits[at] is some(was)
    and shifted.visits[at] is some(now)
    and now.entered == was.entered + before
    and now.cleared == was.cleared + before
    and now.vacated == was.vacated + after
}

proof fn visit_is_shifted(
  stations: [Station],
  own: Train,
  unshifted: Journey,
  run: Train,
  shifted: Journey,
  step: Int,
) {
  require is_shifted(stations, own, unshifted, run, shifted), 0 <= step <= last_step(run)
  claim holds_later(
    unshifted,
    shifted,
    station_at(run, step),
    run.start + waited(run, step),
    run.start + waited(run, step + 1),
  )

  at = station_at(run, step)
  stop_is_shifted(stations, own, unshifted, run, shifted, step)
  was = unshifted.visits[at] else return
  now = shifted.visits[at] else return
  if step > 0 {
    // It left the station before just as much later as it comes to this one.
    stop_is_shifted(stations, own, unshifted, run, shifted, step - 1)
    left = unshifted.visits[station_at(run, step - 1)] else return
    journey.drawing_in_is_unique(stations[at], own, run, was, now, left.departure)
  }

  passing_is_shifted(
    stations, own, unshifted, run, shifted, step, run.length, was.vacated, now.vacated,
  )
  overhang = run.length - stations[at].loop_length
  if step > 0 and overhang > 0 {
    passing_is_shifted(
      stations, own, unshifted, run, shifted, step, overhang, was.cleared, now.cleared,
    )
  }
}
