// The proof that a previewed delay is the real one. None of this is built.
part of proposal

// The harm to rule out: a preview that makes a delay look smaller than it is, or larger. Each train
// ends its last stop later by just the minutes that `delays` gives it.
pub proof fn ends_as_late_as_previewed(before: Schedule, waits: [Wait], train: Size) {
  require train < before.plan.trains.size
  claim if Proposal.checked(before, waits) returns some(proposal) {
    last = before.plan.trains[train].destination
    is_later_by(
      before.journeys[train].value,
      proposal.after.journeys[train].value,
      last,
      total_extra(waits, train),
    )
  }

  if Proposal.checked(before, waits) returns some(proposal) {
    booked = before.plan.trains[train].value
    changed = proposal.after.plan.trains[train].value
    prove every wait in waits {
      if wait.train == train { is_on_run(booked, wait.station) }
    }

    delay_carries_on(
      before.plan.stations,
      booked,
      changed,
      before.journeys[train].value,
      proposal.after.journeys[train].value,
      train,
      waits,
      booked.destination,
    )
  }
}

// The train leaves the station that many minutes later than it did.
pub spec fn is_later_by(before: Journey, after: Journey, station: Int, minutes: Int) -> Bool {
  0 <= station < min(before.visits.size, after.visits.size)
    and before.visits[station] is some(booked)
    and after.visits[station] is some(changed)
    and changed.departure == booked.departure + minutes
}

spec fn extra_until(waits: [Wait], train: Int, origin: Int, station: Int) -> Int {
  waits.sum(
    wait => if wait.train == train
        and (origin <= wait.station <= station or station <= wait.station <= origin) {
      wait.extra
    } else {
      0
    }
  )
}

// At each station of its run, a train is late by the waits that it has had so far.
proof fn delay_carries_on(
  stations: [Station],
  booked: Train,
  changed: Train,
  before: Journey,
  after: Journey,
  train: Int,
  waits: [Wait],
  station: Int,
) {
  require is_journey_of(before, stations, booked), is_journey_of(after, stations, changed)
  require differs_only(booked, changed, train, waits), is_on_run(booked, station)
  claim is_later_by(before, after, station, extra_until(waits, train, booked.origin, station))
  decreases (station - booked.origin).abs()

  if station != booked.origin {
    previous = if booked.origin < station { station - 1 } else { station + 1 }
    delay_carries_on(stations, booked, changed, before, after, train, waits, previous)
    prove extra_until(waits, train, booked.origin, station)
      == extra_until(waits, train, booked.origin, previous) + extra_at(waits, train, station)
  }
}
