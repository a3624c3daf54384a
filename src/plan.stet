// What the planner decides: the route, and the trains that run on it. Times at stations and
// conflicts are worked out from this, and are never stored.
import unicode

// The ranges are far beyond any real railway's. They're here to catch a slip of the finger.
pub const max_length = 10_000
pub const max_speed = 600
pub const lowest_priority = 5
pub const max_stop = 24 * 60

pub type Position = Int where -10_000_000 <= it <= 10_000_000  // meters along the line
pub type LoopLength = Int where 0 <= it <= max_length  // meters, or 0 for a station with no loop
pub type TrainLength = Int where 1 <= it <= max_length  // meters
pub type Speed = Int where 1 <= it <= max_speed  // km/h
pub type Priority = Int where 1 <= it <= lowest_priority  // 1 is the most important
pub type TimeOfDay = Int where 0 <= it < 24 * 60  // minutes after midnight
pub type StopMinutes = Int where 0 <= it <= max_stop

pub type Name = Text where is_name(it), "must be printable text that isn't blank"

fn is_name(text: Str) -> Bool {
  not unicode.trim(text).is_empty() and not text.char_list().any(char => char.is_unsafe_to_print())
}

pub data Station { name: Name, position: Position, loop_length: LoopLength }

// What a train does at one station. By default it runs through on the main line.
pub data Call {
  // The whole stop and its track, with any wait.
  minutes: StopMinutes = 0,
  in_loop: Bool = false,
  // How many of those minutes are a wait, and not the train's own stop.
  waiting: StopMinutes = 0,
  // Whether a wait has put it in the loop, where its own track is the main line.
  is_diverted: Bool = false,
} where waiting <= minutes and (in_loop or (waiting == 0 and not is_diverted))

// The train's own stop and track, without any wait.
pub fn Call.own(self) -> Call {
  Call {
    minutes: @minutes - @waiting,
    in_loop: @in_loop and not @is_diverted,
    waiting: 0,
    is_diverted: false,
  }
}

// The train takes the loop, and stands there for `extra` minutes more.
pub fn Call.with_wait(self, extra: StopMinutes) -> Call {
  claim result.in_loop and result.minutes == @minutes + extra and result.own() == @own()

  Call {
    minutes: @minutes + extra,
    in_loop: true,
    waiting: @waiting + extra,
    is_diverted: @is_diverted or not @in_loop,
  }
}

pub data Train {
  name: Name,
  origin: Size,
  destination: Size,
  // When it appears at its origin. It leaves after its stop there, if it has one.
  start: TimeOfDay,
  length: TrainLength,
  speed: Speed,
  priority: Priority,
  // One for each station of the route, even those that the train doesn't reach.
  calls: List<Call>,
}

// Whether the train runs down the chart, from the route's first station toward its last.
pub fn Train.runs_down(self) -> Bool { @origin < @destination }

// The station that's `count` farther on than `from`, the way that the train runs. That may be
// beyond either end of its run, or off the route.
fn Train.onward(self, from: Int, count: Int) -> Int {
  if @runs_down() { from + count } else { from - count }
}

pub fn Train.next_station(self, at: Int) -> Int { @onward(at, 1) }

pub fn Train.previous_station(self, at: Int) -> Int { @onward(at, -1) }

// Step 0 is its origin, and `last_step` is its destination.
pub fn Train.station_at_step(self, step: Int) -> Int { @onward(@origin, step) }

pub fn Train.last_step(self) -> Size { (@destination - @origin).abs() }

// The stretch that it comes to this station by. A stretch has the index of its upper station.
pub fn Train.stretch_into(self, at: Int) -> Int { min(at, @previous_station(at)) }

// The station that it leaves as it enters this stretch.
pub fn Train.station_before_stretch(self, stretch: Size) -> Size {
  if @runs_down() { stretch } else { stretch + 1 }
}

pub fn Train.reaches(self, station: Int) -> Bool {
  min(@origin, @destination) <= station <= max(@origin, @destination)
}

// Whether it has one of the priorities from 1 down to this one.
pub fn Train.is_chosen(self, down_to: Priority) -> Bool { @priority <= down_to }

// Why a plan or a change can't be accepted, in words for the planner.
pub data Refusal { reason: Text }

pub fn refusal(reason: Str) -> Refusal { Refusal { reason } }

// Trains are shared between versions of a plan, so that a long undo history stays small.
pub type Plan { pub readonly stations: List<Station>, pub readonly trains: List<Frozen<Train>> }
  claim @stations.size >= 2 and is_in_order(@stations)
  claim every train in @trains { runs_on(train.value, @stations.size) }

pub spec fn is_in_order(stations: [Station]) -> Bool {
  every lower in 0..stations.size {
    every upper in 0..lower { stations[upper].position < stations[lower].position }
  }
}

// The train goes from one of the route's stations to another, and has a call for each station.
pub spec fn runs_on(train: Train, station_count: Int) -> Bool {
  train.origin < station_count
    and train.destination < station_count
    and train.origin != train.destination
    and train.calls.size == station_count
}

// Every plan is made here, so every plan has passed these checks.
pub fn Plan.new(take stations: List<Station>, take trains: List<Frozen<Train>>) -> Plan {
  claim if succeeds {
    result.stations == old stations and result.trains == old trains
  }

  check_route(stations)
  check_unique("trains", trains.map(train => "{train.name}"))
  for train in trains { check_train(train.value, stations.size) }
  Plan { stations, trains }
}

pub fn Plan.train_names(self) -> List<Text> { @trains.map(train => "{train.name}") }

pub fn Plan.station_names(self) -> List<Text> { @stations.map(station => "{station.name}") }

pub fn Plan.with_train(self, at: Size, train: Train) -> Plan {
  var trains = copy @trains
  trains[at] = Frozen.of(train)
  Plan.new(@stations, trains)
}

pub fn Plan.adding_train(self, train: Train) -> Plan {
  Plan.new(@stations, @trains + [Frozen.of(train)])
}

pub fn Plan.without_train(self, at: Size) -> Plan {
  Plan.new(@stations, @trains[..at] + @trains[at + 1..])
}

pub fn Plan.with_station(self, at: Size, station: Station) -> Plan {
  var stations = copy @stations
  stations[at] = station
  Plan.new(stations, @trains)
}

// The index that a new station at this position would have.
pub fn Plan.place_for(self, position: Position) -> Size {
  @stations.count(station => station.position < position)
}

// Trains keep their ends and their stops, and run through the new station.
pub fn Plan.adding_station(self, station: Station) -> Plan {
  at = @place_for(station.position)
  if @stations.get(at) is some(existing) and existing.position == station.position {
    fail refusal("{existing.name} is already there.")
  }

  trains = @trains.map(train => Frozen.of(Train {
    ..train.value,
    origin: if train.origin >= at { train.origin + 1 } else { train.origin },
    destination: if train.destination >= at { train.destination + 1 } else { train.destination },
    calls: train.calls[..at] + [Call {}] + train.calls[at..],
  }))

  Plan.new(@stations[..at] + [station] + @stations[at..], trains)
}

// Trains lose their stops there. It's refused if one would lose its origin or its destination.
pub fn Plan.without_station(self, at: Size) -> Plan {
  if @trains.first_where(train => train.origin == at or train.destination == at) is some(train) {
    fail refusal("{train.name} starts or ends at {@stations[at].name}. Change that first.")
  }

  trains = @trains.map(train => Frozen.of(Train {
    ..train.value,
    origin: if train.origin > at { train.origin - 1 } else { train.origin },
    destination: if train.destination > at { train.destination - 1 } else { train.destination },
    calls: train.calls[..at] + train.calls[at + 1..],
  }))

  Plan.new(@stations[..at] + @stations[at + 1..], trains)
}

fn check_route(stations: [Station]) {
  claim if succeeds { stations.size >= 2 and is_in_order(stations) }

  if stations.size < 2 { fail refusal("A route needs at least two stations.") }
  check_unique("stations", stations.map(station => "{station.name}"))
  for at in 1..stations.size {
    if stations[at].position <= stations[at - 1].position {
      fail refusal("{stations[at].name} must be farther along than {stations[at - 1].name}.")
    }
  }
}

fn check_train(train: Train, station_count: Size) {
  if max(train.origin, train.destination) >= station_count or train.calls.size != station_count {
    fail refusal("{train.name} doesn't match the route's stations.")
  }

  if train.origin == train.destination {
    fail refusal("{train.name} must end at a different station from where it starts.")
  }
}

fn check_unique(kind: Str, names: [Text]) {
  var seen = Set<Text>()
  for name in names {
    key = unicode.name_key(name)
    if seen.has(key) { fail refusal("Two {kind} can't both be called {name}.") }
    seen.add(key)
  }
}
