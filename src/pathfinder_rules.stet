// What the search has to find, and the proof that it misses nothing. None of this is built.
part of pathfinder

// `run` is a path for that train, by README.md and NOTES.md, and `times` is its journey.
pub spec fn is_path(day: Schedule, train: Int, limits: Limits, run: Train, times: Journey) -> Bool {
  0 <= train < day.plan.trains.size
    and is_within(limits, run)
    and only_adds_waits(day.plan.stations, day.plan.trains[train].value, run)
    and is_journey_of(times, day.plan.stations, run)
    and every other in 0..day.journeys.size {
      every track: Track, minute: Minute {
        other == train
          or not (holds(times, track, minute) and holds(day.journeys[other].value, track, minute))
      }
    }
}

pub spec fn total_waiting(run: Train) -> Int { run.calls.sum(call => call.waiting) }

// The train can take the track with one shift, and give it up with another.
spec fn is_clear(need: Need, coming: Int, going: Int) -> Bool {
  every span in need.taken {
    span.last < need.held.first + coming or need.held.last + going < span.first
  }
}

// The train can come to the station with this shift, and wait there for this long.
spec fn allows(stage: Stage, shift: Int, wait: Int) -> Bool {
  can_come = if stage.approach is some(stretch) { is_clear(stretch, shift, shift) } else { true }
  can_use_loop = stage.passing_loop is some(need)
    and 0 <= wait <= stage.longest_wait
    and is_clear(need, shift, shift + wait)
  can_come and (can_use_loop or (wait == 0 and is_clear(stage.own_track, shift, shift)))
}

// The choice leads to a way onward, and no wait that the stage allows leads to a better one.
spec fn is_best(choice: Choice?, stage: Stage, shift: Size, onward: [Choice?]) -> Bool {
  leads_on = if choice is some(best) {
    shift + best.wait < onward.size
      and onward[shift + best.wait] is some(next)
      and best.total == best.wait + next.total
  } else {
    true
  }

  leads_on and every wait in 0..onward.size - shift {
    if allows(stage, shift, wait) and onward[shift + wait] is some(next) {
      choice is some(best) and best.total <= wait + next.total
    }
  }
}

// The outlooks are right from step `first` on.
spec fn are_best(outlooks: [Outlook], stages: [Stage], shift_count: Int, first: Size) -> Bool {
  outlooks.size == stages.size + 1
    and outlooks.all(outlook => outlook.size == shift_count)
    and outlooks[stages.size].all(choice => choice is some(end) and end.total == 0)
    and every step in first..stages.size {
      every shift in 0..shift_count {
        is_best(outlooks[step][shift], stages[step], shift, outlooks[step + 1])
      }
    }
}

// Some other train holds the track for each of these spans.
spec fn are_taken(spans: [Span], day: Schedule, train: Int, track: Track) -> Bool {
  every span in spans {
    any other in 0..day.journeys.size { other != train and day.journeys[other].hold(track) == span }
  }
}

// The stage asks for no more than the train's own journey does, and leaves out no loop or wait.
spec fn is_stage_of(
  stage: Stage,
  day: Schedule,
  train: Int,
  own: Train,
  unshifted: Journey,
  most_waiting: Int,
  step: Int,
) -> Bool {
  (stations, at) = (day.plan.stations, stage.station)
  if at != station_at(own, step) or at >= min(stations.size, own.calls.size) { return false }
  visit = unshifted.visit(at) else return false
  stay = Span { first: visit.entered, last: visit.vacated }
  own_track: Track = if visit.in_loop { :passing_loop(at) } else { :main_line(at) }
  has_approach = if stage.approach is some(need) {
    upper = min(at, station_at(own, step - 1))
    step > 0
      and upper >= 0
      and unshifted.hold(:stretch(upper)) == need.held
      and are_taken(need.taken, day, train, :stretch(upper))
  } else {
    true
  }

  has_loop = stage.passing_loop is some(need)
    and need.held == stay
    and are_taken(need.taken, day, train, :passing_loop(at))
    and if is_place_to_wait(stations, own, at) {
      stage.longest_wait >= min(most_waiting, plan.max_stop - own.calls[at].minutes)
    }

  has_approach
    and stage.own_track.held == stay
    and are_taken(stage.own_track.taken, day, train, own_track)
    and (has_loop or own.length > stations[at].loop_length)
}

// A train's waits so far are no more than all of them.
proof fn waited_is_part(run: Train, steps: Int) {
  require runs_on(run, run.calls.size), 0 <= steps <= last_step(run) + 1
  claim waited(run, steps) <= total_waiting(run)

  waited_is_sum(run, steps)
}

proof fn waited_is_sum(run: Train, steps: Int) {
  require runs_on(run, run.calls.size), 0 <= steps <= last_step(run) + 1
  claim waited(run, steps)
    == if run.origin < run.destination {
      run.calls[run.origin..run.origin + steps].sum(call => call.waiting)
    } else {
      run.calls[run.origin + 1 - steps..run.origin + 1].sum(call => call.waiting)
    }

  decreases steps

  if steps > 0 { waited_is_sum(run, steps - 1) }
}

// What a path holds is clear of every span in which another train holds that track.
proof fn path_is_clear(
  day: Schedule,
  train: Size,
  limits: Limits,
  run: Train,
  times: Journey,
  track: Track,
  spans: [Span],
) {
  require is_path(day, train, limits, run, times), are_taken(spans, day, train, track)
  claim if times.hold(track) is some(held) {
    every span in spans { span.last < held.first or held.last < span.first }
  }

  held = times.hold(track) else return
  journey.holds_for_a_while(times, day.plan.stations, run, track)
  prove every other in 0..day.journeys.size {
    if other != train and day.journeys[other].hold(track) is some(span) {
      span.last < held.first or held.last < span.first
    }
  } by {
    // If the two spans overlapped, both trains would be there when the later one begins.
    theirs = day.journeys[other].value
    if other != train and theirs.hold(track) is some(span) {
      minute = max(span.first, held.first)
      prove not (holds(times, track, minute) and holds(theirs, track, minute))
    }
  }
}

// Each stage allows what a path does there.
proof fn stage_allows_path(
  stage: Stage,
  day: Schedule,
  train: Size,
  limits: Limits,
  own: Train,
  unshifted: Journey,
  run: Train,
  times: Journey,
  step: Int,
) {
  require is_path(day, train, limits, run, times), 0 <= step <= last_step(run)
  require is_shifted(day.plan.stations, own, unshifted, run, times)
  require is_stage_of(stage, day, train, own, unshifted, limits.most_waiting, step)
  claim allows(stage, run.start + waited(run, step), waited(run, step + 1) - waited(run, step))

  at = stage.station
  waited_is_part(run, step + 1)
  stop_is_shifted(day.plan.stations, own, unshifted, run, times, step)
  visit_is_shifted(day.plan.stations, own, unshifted, run, times, step)
  if stage.approach is some(need) {
    stop_is_shifted(day.plan.stations, own, unshifted, run, times, step - 1)
    upper = min(at, station_at(own, step - 1))
    path_is_clear(day, train, limits, run, times, :stretch(upper), need.taken)
  }

  if run.calls[at].waiting > 0 or run.calls[at].is_diverted {
    need = stage.passing_loop else return
    path_is_clear(day, train, limits, run, times, :passing_loop(at), need.taken)
  } else {
    visit = unshifted.visit(at) else return
    track: Track = if visit.in_loop { :passing_loop(at) } else { :main_line(at) }
    path_is_clear(day, train, limits, run, times, track, stage.own_track.taken)
  }
}

// If every stage allows what a run does there, its outlook is at least as good as the run.
proof fn outlook_is_no_worse(
  outlooks: [Outlook],
  stages: [Stage],
  limits: Limits,
  run: Train,
  step: Int,
) {
  require are_best(outlooks, stages, limits.latest + limits.most_waiting + 1, 0)
  require is_within(limits, run), runs_on(run, run.calls.size)
  require stages.size == last_step(run) + 1, 0 <= step <= stages.size
  require every each in 0..stages.size {
    allows(stages[each], run.start + waited(run, each), waited(run, each + 1) - waited(run, each))
  }

  claim run.start + waited(run, step) < outlooks[step].size
    and outlooks[step][run.start + waited(run, step)] is some(best)
    and waited(run, step) + best.total <= total_waiting(run)
  decreases stages.size - step

  waited_is_part(run, step)
  if step < stages.size { outlook_is_no_worse(outlooks, stages, limits, run, step + 1) }
}

// The harm to rule out: a path that the search misses, or that waits less than the one it finds.
proof fn misses_no_path(
  finder: Pathfinder,
  day: Schedule,
  train: Size,
  unshifted: Journey,
  run: Train,
  times: Journey,
) {
  require is_path(day, train, finder.limits, run, times)
  require is_shifted(day.plan.stations, finder.own, unshifted, run, times)
  require finder.stages.size == last_step(finder.own) + 1
  require every step, stage in finder.stages {
    is_stage_of(stage, day, train, finder.own, unshifted, finder.limits.most_waiting, step)
  }

  claim finder.least_waiting(run.start) is some(least) and least <= total_waiting(run)

  prove every step, stage in finder.stages {
    allows(stage, run.start + waited(run, step), waited(run, step + 1) - waited(run, step))
  } by {
    stage_allows_path(stage, day, train, finder.limits, finder.own, unshifted, run, times, step)
  }

  outlook_is_no_worse(finder.outlooks, finder.stages, finder.limits, run, 0)
}
