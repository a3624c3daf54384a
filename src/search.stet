// Looks for waits at passing loops that clear conflicts with little delay.
//
// It takes one pair of conflicting trains at a time. Either can give way, by waiting at its last
// loop before the conflict. That may put it in a third train's way, which is settled in the same
// manner, and so on until nothing new is left. A beam search keeps the cheapest few of those
// choices at each step. If some pair can't be parted, it begins again with all the conflicts at
// once. If that fails too, the pair is left just as it was. Last, it cuts each wait down.
import ./journey { Journey }
import ./plan { Plan, Priority, Train }
import ./proposal { Proposal, Wait }
import ./schedule { Conflict, Schedule }

// Work is counted and not timed, so the same plan always gets the same answer. This much takes
// about half a second.
const usual_effort = 30_000_000
const beam_widths = [1, 4, 16, 64]

// The plan with some waits added.
type Attempt {
  // Each call is the plan's own, or `Call.with_wait` of that. So its `waiting` is right, and counts
  // any wait that the plan already had.
  trains: List<Frozen<Train>>,
  journeys: List<Frozen<Journey>>,
  // The conflicts that have to be settled before these waits are of any use.
  open: List<Conflict>,
  cost: Int,
}

type Search {
  plan: Plan,
  // The plan's own conflicts that are still there, and that an attempt may leave alone.
  tolerated: Set<Conflict>,
  effort_left: Int,
}

// The conflicts of train `first` are tried first, so they never lose out on a crowded day.
pub fn propose(day: Schedule, first: Size, effort: Int = usual_effort) -> Proposal? {
  var search = Search { plan: day.plan, tolerated: Set.of(day.conflicts), effort_left: effort }
  unchanged = Attempt { trains: day.plan.trains, journeys: day.journeys, open: [], cost: 0 }
  var best = copy unchanged
  urgent_first = day.conflicts.sorted_by(conflict => not conflict.involves(first))
  for (train, other) in Set.of(urgent_first.map(conflict => (conflict.train, conflict.other))) {
    if search.effort_left <= 0 { break }
    if search.part(best, train, other) is some(better) { best = better }
  }

  if not search.tolerated.is_empty() and search.clear_all(unchanged, day.conflicts) is some(whole) {
    best = whole
  }

  if search.tolerated.size == day.conflicts.size { return none }
  Proposal.checked(day, search.waits(search.without_needless_waits(best)))
    else panic("the search only keeps waits that are safe")
}

// Adds to `base` so that the two trains no longer conflict, and nothing new does. One meeting can
// make several conflicts, and settling them separately could use up the loop that the rest need.
fn Search.part(edit self, base: Attempt, train: Size, other: Size) -> Attempt? {
  targets = schedule.conflicts_between(base.journeys, train, other, @plan.stations.size)
  if targets.is_empty() { return none }
  for target in targets { _ = @tolerated.swap_remove(target) }
  found = @settle(Attempt { ..base, open: targets }) else {
    @tolerated.extend(targets)
    return none
  }

  @effort_left -= @tolerated.size
  @tolerated.retain(
    each => schedule.conflict_on(found.journeys, each.train, each.other, each.track) == each
  )
  found
}

// Begins again, and settles all the conflicts together. The cheapest way to part one pair may have
// taken the loop that a later pair needed.
fn Search.clear_all(edit self, unchanged: Attempt, conflicts: [Conflict]) -> Attempt? {
  left = replace(edit @tolerated, Set())
  found = @settle(Attempt { ..unchanged, open: conflicts })
  if found is none { @tolerated = left }
  found
}

// The cheapest way that it can find to leave no conflict open.
fn Search.settle(edit self, start: Attempt) -> Attempt? {
  // A hopeless conflict mustn't use up the effort that the others need.
  reserve = @effort_left / 4 * 3
  var best: Attempt? = none
  for width in beam_widths {
    was_complete = @beam_search(start, width, reserve, edit best)
    if was_complete { break }
  }

  best
}

// Improves on `best` if it can. Returns true if a wider beam would have nothing more to try.
fn Search.beam_search(
  edit self,
  start: Attempt,
  width: Size,
  reserve: Int,
  edit best: Attempt?,
) -> Bool {
  var beam: List<Attempt> = [start], is_complete = true
  while not beam.is_empty() {
    if @effort_left <= reserve { return false }
    var next = beam.flat_map(attempt => @choices(attempt))
    for attempt in next {
      if attempt.open.is_empty() and is_cheaper(attempt, best) { best = copy attempt }
    }

    next.retain(attempt => is_cheaper(attempt, best))
    next.sort_by_int(attempt => attempt.cost + open_conflict_cost * attempt.open.size)
    if next.size > width { is_complete = false }
    next.truncate(width)
    beam = next
  }

  is_complete
}

// A guess at what it will cost to settle one more conflict.
const open_conflict_cost = 20

fn is_cheaper(attempt: Attempt, best: Attempt?) -> Bool {
  if best is some(known) { attempt.cost < known.cost } else { true }
}

// The ways to settle the earliest open conflict.
fn Search.choices(edit self, attempt: Attempt) -> List<Attempt> {
  conflict =
    attempt.open.min_by(each => each.span.first) else panic("a settled attempt leaves the beam")
  var found = List<Attempt>()
  for train in [conflict.train, conflict.other] {
    if conflict.track is :main_line(station) and @fits_in_loop(train, station) {
      // It only has to step aside. If it wasn't going to stop, it gets a minute, so that its
      // priority counts in the cost. The search then prefers to divert a train that's stopping
      // anyway, or else the less important one. The minute is cut at the end, unless it's needed.
      minutes = if attempt.trains[train].calls[station].minutes == 0 { 1 } else { 0 }
      if @with_longer_wait(attempt, train, station, minutes) is some(next) { found.push(next) }
    }

    if @giving_way(attempt, train, conflict) is some(next) { found.push(next) }
  }

  found
}

// Holds `train` at its last loop before the conflict, until the other train has left that track.
fn Search.giving_way(edit self, attempt: Attempt, train: Size, conflict: Conflict) -> Attempt? {
  booked = @plan.trains[train].value
  var station: Int = match conflict.track {
    :stretch(stretch) => booked.station_before_stretch(stretch)
    :main_line(at) | :passing_loop(at) => booked.previous_station(at)
  }

  while booked.reaches(station) and not @fits_in_loop(train, station) {
    station = booked.previous_station(station)
  }

  if not booked.reaches(station) { return none }

  @with_longer_wait(attempt, train, station, attempt.minutes_to_give_way(train, conflict))
}

// How much later `train` must come to the conflict's track, to find that the other has left it.
fn Attempt.minutes_to_give_way(self, train: Size, conflict: Conflict) -> Int {
  other = if conflict.train == train { conflict.other } else { conflict.train }
  wanted = @journeys[train].hold(conflict.track) else panic("both trains hold a conflict's track")
  taken = @journeys[other].hold(conflict.track) else panic("both trains hold a conflict's track")
  taken.last + 1 - wanted.first
}

fn Search.fits_in_loop(self, train: Size, station: Size) -> Bool {
  @plan.trains[train].length <= @plan.stations[station].loop_length
}

// Holds the train in the station's loop for `minutes` more. It's none if that's over a day in all.
fn Search.with_longer_wait(
  edit self,
  attempt: Attempt,
  train: Size,
  station: Size,
  minutes: Int,
) -> Attempt? {
  booked = @plan.trains[train].value
  var changed = copy attempt.trains[train].value
  if changed.calls[station].minutes + minutes > plan.max_stop { return none }
  changed.calls[station] = changed.calls[station].with_wait(minutes)

  // The train now reaches its later waits that much later, so they can be that much shorter.
  var surplus = minutes, at = Int(station)
  while surplus > 0 and at != booked.destination {
    at = booked.next_station(at)
    extra = changed.calls[at].minutes - booked.calls[at].minutes
    if surplus >= extra {
      changed.calls[at] = booked.calls[at]
    } else {
      changed.calls[at] = booked.calls[at].with_wait(extra - surplus)
    }

    surplus -= min(surplus, extra)
  }

  @with_train(attempt, train, changed)
}

// Puts another version of a train in the attempt, and works out its conflicts again.
fn Search.with_train(edit self, attempt: Attempt, train: Size, changed: Train) -> Attempt {
  booked = @plan.trains[train].value
  var next = copy attempt
  next.cost += cost_of(booked, changed) - cost_of(booked, attempt.trains[train].value)
  next.trains[train] = Frozen.of(changed)
  next.journeys[train] = Frozen.of(Journey.of(@plan.stations, changed))
  next.open.retain(conflict => not conflict.involves(train))

  station_count = @plan.stations.size
  @effort_left -= next.trains.size + attempt.open.size + 10 * station_count
  for other, journey in next.journeys {
    if other == train or journey.span.overlap(next.journeys[train].span) is none { continue }
    @effort_left -= station_count
    for conflict in schedule.conflicts_between(
      next.journeys,
      min(train, other),
      max(train, other),
      station_count,
    ) {
      if not @can_leave(next, conflict) { next.open.push(conflict) }
    }
  }

  next
}

// A conflict that the plan already had can stay, unless it's in a loop that a wait needs.
fn Search.can_leave(self, attempt: Attempt, conflict: Conflict) -> Bool {
  if conflict.track is :passing_loop(station)
      and (@is_waiting(attempt, conflict.train, station)
        or @is_waiting(attempt, conflict.other, station)) {
    return false
  }

  @tolerated.has(conflict)
}

fn Search.is_waiting(self, attempt: Attempt, train: Size, station: Size) -> Bool {
  attempt.trains[train].calls[station] != @plan.trains[train].calls[station]
}

// What a wait costs apart from its minutes, so that of two equal delays, the one with fewer waits
// wins. It's less than any train's minute.
const cost_per_wait = 1

// Each step up in priority doubles it.
fn cost_per_minute(priority: Priority) -> Int { 2 << (plan.lowest_priority - priority) }

fn cost_of(booked: Train, changed: Train) -> Int {
  var cost = 0
  for at, call in changed.calls {
    if call != booked.calls[at] {
      extra = call.minutes - booked.calls[at].minutes
      cost += cost_per_wait + extra * cost_per_minute(booked.priority)
    }
  }

  cost
}

// A wait may have been for a train that has since been held somewhere else, or for less long. So
// cutting one may let another be cut. The conflicts that are left stay just as they are.
fn Search.without_needless_waits(edit self, attempt: Attempt) -> Attempt {
  var best = copy attempt

  // Each cut takes away a wait or some minutes, so this ends.
  loop {
    var has_cut = false
    for wait in @waits(best) {
      best = @with_shorter_wait(best, wait) else continue
      has_cut = true
    }

    if not has_cut { return best }
  }
}

// Drops the wait, or else makes it as short as it can be. It's none if any cut opens a conflict.
fn Search.with_shorter_wait(edit self, attempt: Attempt, wait: Wait) -> Attempt? {
  booked = @plan.trains[wait.train].calls[wait.station]
  var train = copy attempt.trains[wait.train].value
  train.calls[wait.station] = booked
  dropped = @with_train(attempt, wait.train, train)
  if dropped.open.is_empty() { return dropped }

  var extra = 0
  while extra < wait.extra {
    train.calls[wait.station] = booked.with_wait(extra)
    shorter = @with_train(attempt, wait.train, train)

    // A longer wait can only end a conflict by letting the other train go first.
    needs = shorter.open.map(conflict => shorter.minutes_to_give_way(wait.train, conflict))
    extra += needs.max() else return shorter
  }

  none
}

// In order of time.
fn Search.waits(self, attempt: Attempt) -> List<Wait> {
  var found = List<Wait>()
  for train, changed in attempt.trains {
    for station, call in changed.calls {
      if @is_waiting(attempt, train, station) {
        found.push(Wait {
          train,
          station,
          extra: call.minutes - @plan.trains[train].calls[station].minutes,
        })
      }
    }
  }

  found.sorted_by(
    wait => attempt.journeys[wait.train].visit(wait.station)?.arrival
      else panic("a train waits on its own run")
  )
}
