// What makes a set of waits safe to offer. The search may try anything, since nothing reaches the
// planner without passing `Proposal.checked`.
part proposal_delay

import ./journey { Journey, Minute, Span, holds, is_drawing_in, is_journey_of, is_on_run }
import ./plan { Plan, Station, StopMinutes, Train }
import ./schedule { Schedule }

// A train stands in a station's loop, for `extra` minutes more than it would have stopped there.
pub data Wait { train: Size, station: Size, extra: StopMinutes }

// When the train stands in the loop, including any stop that it already had there.
pub fn Wait.stay(self, after: Schedule) -> Span {
  visit = after.journeys[@train].visit(@station) else panic("a train waits on its own run")
  Span { first: visit.arrival, last: visit.departure }
}

pub type Proposal { pub readonly waits: List<Wait>, pub readonly after: Schedule }

// Returns none unless the waits are safe, and clear at least one conflict.
pub fn Proposal.checked(before: Schedule, waits: [Wait]) -> Proposal? {
  claim if result is some(proposal) {
    proposal.waits == waits and changes_only(before.plan, proposal.after.plan, waits)
  }

  claim if result is some(proposal) {
    every wait in waits {
      fits(proposal.after.plan, wait) and has_loop_to_itself(proposal.after, wait)
    }
  }

  claim if result is some(proposal) {
    proposal.after.conflicts.size < before.conflicts.size
      and every conflict in proposal.after.conflicts { before.conflicts.has(conflict) }
  }

  after = Schedule.of(with_waits(before.plan, waits))
  known = Set.of(before.conflicts)
  if after.conflicts.size >= before.conflicts.size { return none }
  if not after.conflicts.all(conflict => known.has(conflict)) { return none }
  for wait in waits {
    if not is_usable(after, wait) { return none }
  }

  Proposal { waits, after }
}

// How many minutes later each delayed train finishes, with the longest delay first.
pub fn Proposal.delays(self) -> List<(Size, Int)> {
  claim every (train, minutes) in result { minutes == total_extra(@waits, train) and minutes > 0 }
  claim every train: Size {
    if total_extra(@waits, train) > 0 { result.any(each => each.0 == train) }
  }

  claim every lower in 0..result.size {
    every upper in 0..lower {
      result[upper].0 != result[lower].0 and result[upper].1 >= result[lower].1
    }
  }

  var by_train = Map<Size, Int>()
  for at, wait in @waits {
    invariant every train: Size {
      (by_train.get(train) else 0) == total_extra(@waits[..at], train)
    }

    by_train.get_or_insert(wait.train, 0) += wait.extra
  }

  by_train
    .map((train, minutes) => (train, minutes))
    .filter(each => each.1 > 0)
    .sorted_by(each => -each.1)
}

fn is_usable(after: Schedule, wait: Wait) -> Bool {
  claim if result { fits(after.plan, wait) and has_loop_to_itself(after, wait) }

  if after.plan.trains[wait.train].length > after.plan.stations[wait.station].loop_length {
    return false
  }

  stay = after.journeys[wait.train].hold(:passing_loop(wait.station)) else return false
  for other, journey in after.journeys {
    if other != wait.train
        and journey.hold(:passing_loop(wait.station)) is some(span)
        and span.overlap(stay) is not none {
      return false
    }
  }

  true
}

fn with_waits(plan: Plan, waits: [Wait]) -> Plan {
  claim if succeeds { changes_only(plan, result, waits) }

  var trains = copy plan.trains
  for done, wait in waits {
    invariant trains.size == plan.trains.size and every at in 0..trains.size {
      differs_only(plan.trains[at].value, trains[at].value, at, waits[..done])
    }

    var train = copy trains[wait.train].value
    train.calls[wait.station] = train.calls[wait.station].with_wait(wait.extra)
    trains[wait.train] = Frozen.of(train)
  }

  Plan.new(plan.stations, trains) catch _ { panic("longer stops leave a plan valid") }
}

pub spec fn fits(plan: Plan, wait: Wait) -> Bool {
  wait.train < plan.trains.size
    and wait.station < plan.stations.size
    and plan.trains[wait.train].length <= plan.stations[wait.station].loop_length
}

// The train is in the loop, and no other train is there in any of the same minutes.
pub spec fn has_loop_to_itself(day: Schedule, wait: Wait) -> Bool {
  wait.train < day.journeys.size
    and day.journeys[wait.train].hold(:passing_loop(wait.station)) is some(stay)
    and every other in 0..day.journeys.size {
      every minute: Minute {
        if other != wait.train and stay.first <= minute <= stay.last {
          not holds(day.journeys[other].value, :passing_loop(wait.station), minute)
        }
      }
    }
}

pub spec fn changes_only(before: Plan, after: Plan, waits: [Wait]) -> Bool {
  after.stations == before.stations
    and after.trains.size == before.trains.size
    and every at in 0..before.trains.size {
      differs_only(before.trains[at].value, after.trains[at].value, at, waits)
    }
}

// Each stop grows by just the extra minutes that are listed for it, and all but the listed calls
// are as they were. None of that becomes the train's own.
pub spec fn differs_only(before: Train, after: Train, train: Int, waits: [Wait]) -> Bool {
  Train { ..after, calls: before.calls } == before
    and after.calls.size == before.calls.size
    and every station in 0..before.calls.size {
      after.calls[station].minutes
          == before.calls[station].minutes + extra_at(waits, train, station)
        and after.calls[station].minutes >= before.calls[station].minutes
        and after.calls[station].own() == before.calls[station].own()
        and (after.calls[station] == before.calls[station]
          or any wait in waits { wait.train == train and wait.station == station })
    }
}

pub spec fn extra_at(waits: [Wait], train: Int, station: Int) -> Int {
  waits.sum(wait => if wait.train == train and wait.station == station { wait.extra } else { 0 })
}

pub spec fn total_extra(waits: [Wait], train: Int) -> Int {
  waits.sum(wait => if wait.train == train { wait.extra } else { 0 })
}

// The harm to rule out, stated without the lists of conflicts: a proposal never brings two trains
// together on a track in a minute when they weren't already.
pub proof fn brings_no_trains_together(
  before: Schedule,
  waits: [Wait],
  train: Size,
  other: Size,
  track: journey.Track,
  minute: Minute,
) {
  claim if Proposal.checked(before, waits) returns some(proposal)
      and train < other < proposal.after.journeys.size
      and track.station() < before.plan.stations.size
      and holds(proposal.after.journeys[train].value, track, minute)
      and holds(proposal.after.journeys[other].value, track, minute) {
    other < before.journeys.size
      and holds(before.journeys[train].value, track, minute)
      and holds(before.journeys[other].value, track, minute)
  }
}

// The train is somewhere from beginning to draw into the station to having drawn out of it.
spec fn is_in_station(day: Schedule, train: Size, station: Size, minute: Minute) -> Bool {
  train < min(day.journeys.size, day.plan.trains.size)
    and day.journeys[train].visit(station) is some(visit)
    and (visit.arrival <= minute <= visit.vacated
      or is_drawing_in(
        day.journeys[train].value,
        day.plan.stations,
        day.plan.trains[train].value,
        station,
        minute,
      ))
}

// The harm to rule out: a wait in a loop that isn't free. While any of the waiting train is in the
// station, any other train that's there is on the main line.
pub proof fn sends_no_train_into_a_taken_loop(
  before: Schedule,
  waits: [Wait],
  wait: Wait,
  other: Size,
  minute: Minute,
) {
  require waits.has(wait), other != wait.train
  claim if Proposal.checked(before, waits) returns some(proposal)
      and is_in_station(proposal.after, wait.train, wait.station, minute)
      and is_in_station(proposal.after, other, wait.station, minute) {
    proposal.after.journeys[other].visit(wait.station) is some(visit) and not visit.in_loop
  }

  if Proposal.checked(before, waits) returns some(proposal) {
    prove has_loop_to_itself(proposal.after, wait)
    holds_its_track(proposal.after, wait.train, wait.station, minute)
    prove if is_in_station(proposal.after, wait.train, wait.station, minute)
        and other < proposal.after.journeys.size {
      not holds(proposal.after.journeys[other].value, :passing_loop(wait.station), minute)
    }
  }
}

proof fn holds_its_track(day: Schedule, train: Size, station: Size, minute: Minute) {
  claim if is_in_station(day, train, station, minute) {
    day.journeys[train].visit(station) is some(visit) and visit.entered <= minute <= visit.vacated
  }

  if train < day.journeys.size {
    (run, booked) = (day.journeys[train].value, day.plan.trains[train].value)
    if is_drawing_in(run, day.plan.stations, booked, station, minute) {
      journey.never_frees_station_under_its_head(run, day.plan.stations, booked, station, minute)
    }
  }
}
