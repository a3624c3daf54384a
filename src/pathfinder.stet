// Finds the path with the least waiting for each start of one train. It misses none.
//
// A train only waits with its tail clear of the station before, so a wait changes nothing behind
// it, and moves everything ahead by just its minutes. So all that matters about a train's past is
// its shift: how much later it is than if it had started at 00:00 and never waited. The search
// works back from the destination, and finds the best that can follow each shift at each station.
part pathfinder_rules, pathfinder_shift

import ./journey {
  Journey, Minute, Span, Track, holds, is_journey_of, is_last_short_of, is_that_far_past,
  still_to_go,
}
import ./path { Limits, is_place_to_wait, is_within, only_adds_waits }
import ./plan { Station, Train, is_in_order, runs_on }
import ./schedule { Schedule }

// The train on each path that's worth offering, in order of start.
pub fn offers(day: Schedule, train: Size, limits: Limits) -> List<Train> {
  // If there's any path, there's an offer, and no path with an offer's start waits less.
  claim every run: Train, times: Journey {
    if is_path(day, train, limits, run, times) {
      not result.is_empty() and every offer in result {
        if offer.start == run.start { total_waiting(offer) <= total_waiting(run) }
      }
    }
  }

  finder = Pathfinder(day, train, limits)
  waiting = List.filled_by(limits.latest + 1, start => finder.least_waiting(start))
  first_of_each_kind(unbeaten(waiting)).map(start => finder.run(start))
}

// Takes each start's waiting, and leaves out a start if a later one arrives as soon or sooner. The
// rest of the run takes as long from any start, so it's enough to compare start plus waiting.
fn unbeaten(waiting: [Size?]) -> List<Size?> {
  claim result.size == waiting.size
  claim every start in 0..waiting.size {
    if result[start] is not none { result[start] == waiting[start] }
  }

  claim if waiting.any(each => each is not none) { result.any(each => each is not none) }

  var left = copy waiting, soonest: Int? = none
  for start in reverse 0..waiting.size {
    invariant if soonest is none {
      left == waiting and waiting[start..].all(each => each is none)
    } else {
      left[start..].any(each => each is not none)
    }

    arrival = start + (waiting[start] else continue)
    if soonest is some(later) and later <= arrival { left[start] = none } else { soonest = arrival }
  }

  left
}

// The starts that have a path, but for those that wait just as long as the minute before.
fn first_of_each_kind(waiting: [Size?]) -> List<Size> {
  claim every start in result { start < waiting.size and waiting[start] is not none }
  claim if waiting.any(each => each is not none) { not result.is_empty() }

  var starts = List<Size>()
  for start, minutes in waiting {
    if minutes is not none and (start == 0 or waiting[start - 1] != minutes) { starts.push(start) }
  }

  starts
}

// A track that the train would hold with no shift, and the times when other trains hold it.
data Need { held: Span, taken: List<Span> }

// How long the train could wait on the track, up to `most`. It's none if it can't even pass.
fn Need.room(self, shift: Size, most: Size) -> Size? {
  claim every wait: Size {
    (result is some(room) and wait <= room)
      == (wait <= most and is_clear(self, shift, shift + wait))
  }

  var room = Int(most)
  for span in @taken {
    if span.last >= @held.first + shift { room = min(room, span.first - 1 - @held.last - shift) }
  }

  Size.of(room)
}

fn Need.is_free(self, shift: Size) -> Bool { @room(shift, 0) is not none }

// One station of the run.
data Stage {
  station: Size,
  // The stretch that it comes by. There's none at its origin.
  approach: Need?,
  own_track: Need,
  // There's none unless it's long enough.
  passing_loop: Need?,
  longest_wait: Size,
}

// The longest that a train which comes with this shift could wait. It's none if it can't come then.
fn Stage.room(self, shift: Size) -> Size? {
  claim every wait: Size {
    if allows(self, shift, wait) { result is some(room) and wait <= room }
  }

  if @approach is some(stretch) and not stretch.is_free(shift) { return none }
  if @passing_loop?.room(shift, @longest_wait) is some(minutes) { return minutes }
  if @own_track.is_free(shift) { 0 } else { none }
}

// A wait at one station, and the total from there on.
data Choice { wait: Size, total: Size }

// For each shift at some point of the run, the choice with the least total, if there's a way on.
type Outlook = List<Choice?>

fn Stage.best_choice(self, shift: Size, onward: Outlook) -> Choice? {
  claim is_best(result, self, shift, onward)

  var best: Choice? = none
  for wait in 0..min(try @room(shift) + 1, onward.size - shift) {
    total = wait + (onward[shift + wait] else continue).total
    if best is some(known) and known.total <= total { continue }
    best = Choice { wait, total }
  }

  best
}

type Pathfinder {
  // The train without its waits.
  own: Train,
  limits: Limits,
  // From the origin to the destination.
  stages: List<Stage>,
  // One for coming to each stage, and a last for the end of the run.
  outlooks: List<Outlook>,
}
  claim are_best(@outlooks, @stages, @limits.latest + @limits.most_waiting + 1, 0)
  claim total_waiting(@own) == 0

fn Pathfinder.new(day: Schedule, train: Size, limits: Limits) -> Pathfinder {
  claim result.limits == limits
  claim every run: Train, times: Journey {
    if is_path(day, train, limits, run, times) {
      result.least_waiting(run.start) is some(least) and least <= total_waiting(run)
    }
  }

  booked = day.plan.trains[train].value
  own = Train { ..booked, start: 0, calls: booked.calls.map(call => call.own()) }
  unshifted = Journey.of(day.plan.stations, own)
  stages = List.filled_by(own.last_step() + 1, step => {
    stage_of(day, train, own, unshifted, limits.most_waiting, step)
  })

  shift_count = limits.latest + limits.most_waiting + 1
  finder = Pathfinder { own, limits, stages, outlooks: outlooks_of(stages, shift_count) }
  prove every run: Train, times: Journey {
    if is_path(day, train, limits, run, times) {
      finder.least_waiting(run.start) is some(least) and least <= total_waiting(run)
    }
  } by {
    misses_no_path(finder, day, train, unshifted, run, times)
  }

  finder
}

// It's none if no path has this start.
fn Pathfinder.least_waiting(self, start: Size) -> Size? {
  if not @limits.earliest <= start <= @limits.latest { return none }
  total = try @outlooks[0][start]?.total
  if total <= @limits.most_waiting { total } else { none }
}

// The train on its path with the least waiting, for a start that has one.
fn Pathfinder.run(self, start: Size) -> Train {
  require @least_waiting(start) is not none
  claim result.start == start
    and @least_waiting(start) is some(least)
    and total_waiting(result) == least

  var run = Train { ..@own, start }, shift = start
  for step, stage in @stages {
    invariant run.start == start and total_waiting(run) == shift - start
    invariant shift < @outlooks[step].size
      and @outlooks[step][shift] is some(best)
      and @least_waiting(start) is some(least)
      and least == shift - start + best.total

    choice = @outlooks[step][shift] else panic("each choice leads to another")
    if choice.wait > 0 or not stage.own_track.is_free(shift) {
      run.calls[stage.station] = run.calls[stage.station].with_wait(choice.wait)
    }

    shift += choice.wait
  }

  run
}

fn outlooks_of(stages: [Stage], shift_count: Size) -> List<Outlook> {
  claim are_best(result, stages, shift_count, 0)

  at_the_end = List.filled(shift_count, some(Choice { wait: 0, total: 0 }))
  var outlooks = List.filled(stages.size + 1, at_the_end)
  for step in reverse 0..stages.size {
    invariant are_best(outlooks, stages, shift_count, step)

    outlooks[step] =
      List.filled_by(shift_count, shift => stages[step].best_choice(shift, outlooks[step + 1]))
  }

  outlooks
}

fn stage_of(
  day: Schedule,
  train: Size,
  own: Train,
  unshifted: Journey,
  most_waiting: Size,
  step: Size,
) -> Stage {
  proved require runs_on(own, day.plan.stations.size) and step <= last_step(own)
  claim is_stage_of(result, day, train, own, unshifted, most_waiting, step)

  at = own.station_at_step(step)
  visit = unshifted.visit(at) else panic("it's on the train's run")
  stay = Span { first: visit.entered, last: visit.vacated }
  loop_need = Need { held: stay, taken: taken(day, train, :passing_loop(at)) }
  Stage {
    station: at,
    approach: if step == 0 {
      none
    } else {
      stretch = Track.stretch(own.stretch_into(at))
      held = unshifted.hold(stretch) else panic("it's on the train's run")
      Need { held, taken: taken(day, train, stretch) }
    },
    own_track: if visit.in_loop {
      loop_need
    } else {
      Need { held: stay, taken: taken(day, train, :main_line(at)) }
    },
    passing_loop: if path.can_take_loop(day.plan.stations, own, at) { loop_need } else { none },
    longest_wait: if path.can_wait(day.plan.stations, own, at) {
      min(most_waiting, plan.max_stop - own.calls[at].minutes)
    } else {
      0
    },
  }
}

// When the trains other than `train` hold the track.
fn taken(day: Schedule, train: Size, track: Track) -> List<Span> {
  claim are_taken(result, day, train, track)

  var spans = List<Span>()
  for other, journey in day.journeys {
    if other != train and journey.hold(track) is some(span) { spans.push(span) }
  }

  spans
}
