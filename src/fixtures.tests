// Small railways for the tests.
import random
import ./path { Limits }
import ./plan { Call, LoopLength, Plan, Station, TimeOfDay, Train }

// Stations A, B, C and so on, 10 km apart, with loops of these lengths.
pub fn route(loops: [LoopLength]) -> List<Station> {
  List.filled_by(loops.size, at => Station {
    name: "{Char(u8('A' + at))}",
    position: at * 10_000,
    loop_length: loops[at],
  })
}

// A 200 m train that takes ten minutes from each station to the next, and doesn't stop.
pub fn service(name: Str, origin: Size, destination: Size, start: TimeOfDay) -> Train {
  Train { name, origin, destination, start, length: 200, speed: 60, priority: 3, calls: [] }
}

pub fn stopping(
  base: Train,
  station: Size,
  minutes: plan.StopMinutes,
  in_loop: Bool = false,
) -> Train {
  var train = base
  train.calls.grow_to(station + 1, Call {})
  train.calls[station] = Call { minutes, in_loop }
  train
}

pub fn railway(loops: [LoopLength], trains: [Train]) -> Plan {
  Plan.new(
    route(loops),
    trains.map(train => {
      var calls = copy train.calls
      calls.grow_to(loops.size, Call {})
      Frozen.of(Train { ..train, calls })
    }),
  )
}

// They'd meet head on between B and C. West reaches B at minute 10, and East at 14.
pub const west = service("West", 0, 2, 0)
pub const east = service("East", 2, 0, 4)

// West leaves at `start` and East four minutes later. They're the plan's first two trains.
pub fn meeting(
  start: TimeOfDay,
  loops: [LoopLength] = [500, 500, 500],
  others: [Train] = [],
) -> Plan {
  railway(loops, [Train { ..west, start }, Train { ..east, start: start + 4 }] + others)
}

// Goods' head stands at C from minute 11 to 41, with 400 m of the train still in B's loop.
pub fn tail_in_the_loop(other: Train) -> Plan {
  goods = Train { ..stopping(stopping(service("Goods", 0, 2, 0), 1, 0, true), 2, 30), length: 700 }
  railway([800, 800, 0], [goods, other])
    .with_station(2, Station { name: "C", position: 10_300, loop_length: 0 })
}

// A local and a freight that leave opposite ends five minutes apart, and both want the middle loop.
pub fn crossing(station_names: [Text], train_names: [Text], start: TimeOfDay) -> Plan {
  local = stopping(service(train_names[0], 0, 2, start), 1, 5, true)
  freight = stopping(service(train_names[1], 2, 0, start + 5), 1, 10, true)
  unnamed = railway([800, 800, 800], [local, Train { ..freight, length: 750, speed: 40 }])
  var stations = copy unnamed.stations
  for at, name in station_names { stations[at].name = name }
  Plan.new(stations, unnamed.trains)
}

pub fn highland_crossing() -> Plan {
  crossing(
    ["Inverness", "Georgemas Junction", "Kyle of Lochalsh"],
    ["2H83 Morning local", "6S99 Timber empties"],
    600,
  )
}

// What a generated railway is made from. The ranges are narrow so that trains often meet.
pub type Stop = Int where 0 <= it <= 4

pub data Sketch {
  origin: Stop,
  destination: Stop,
  start: u8,
  is_long: Bool,
  is_slow: Bool,
  priority: plan.Priority,
  stop: (Stop, Stop, Bool),
}

pub table Loop | length: LoopLength {
  long         | 800
  short        | 300
  missing      | 0
}

pub fn sketched(loops: [Loop; 5], sketches: [Sketch]) -> Plan {
  var trains = List<Train>()
  for at, sketch in sketches.first_items(8) {
    destination = if sketch.destination == sketch.origin {
      (sketch.origin + 4) % 5
    } else {
      sketch.destination
    }

    train = Train {
      ..service("T{at}", sketch.origin, destination, Int(sketch.start) % 90),
      length: if sketch.is_long { 700 } else { 200 },
      speed: if sketch.is_slow { 35 } else { 60 },
      priority: sketch.priority,
    }

    (station, minutes, in_loop) = sketch.stop
    trains.push(stopping(train, station, minutes * 4, in_loop))
  }

  railway(loops.map(each => each.length), trains)
}

// A number from 1 to `most`. Half are round, so that a tail often ends just at a station, or a run
// takes just a whole number of minutes.
fn amount(edit rng: random.Rng, round: Int, most: Int) -> Int {
  match rng.below(4) {
    0 => 1 + rng.below(most)
    1 => 1 + rng.below(4 * round)
    else => round * (1 + rng.below(4))
  }
}

// A railway with stretches of any length up to 20 km, and up to four trains of any length and speed
// that a plan allows, which may stop anywhere. Many are longer than several stretches.
pub fn uneven_railway(seed: u64) -> Plan {
  var rng = random.new(seed), stations = route(List.filled(2 + rng.below(5), LoopLength(0)))
  var position = -rng.below(5000)
  for edit station in stations {
    station.position = position
    station.loop_length = if rng.below(3) == 0 { 0 } else { amount(edit rng, 250, plan.max_length) }
    position += amount(edit rng, 500, 20_000)
  }

  var trains = List<Frozen<Train>>()
  for number in 0..1 + rng.below(4) {
    origin = rng.below(stations.size)
    destination = (origin + 1 + rng.below(stations.size - 1)) % stations.size
    trains.push(Frozen.of(Train {
      ..service("T{number}", origin, destination, rng.below(30)),
      length: amount(edit rng, 500, plan.max_length),
      speed: amount(edit rng, 15, plan.max_speed),
      calls: List.filled_by(stations.size, _ => Call {
        minutes: if rng.below(2) == 0 { 0 } else { rng.below(12) },
        in_loop: rng.below(2) == 0,
      }),
    }))
  }

  Plan.new(stations, trains)
}

// The same stops and tracks, but some of what's in the loops is now waits.
pub fn partly_waits(original: Plan, seed: u64) -> Plan {
  var rng = random.stream(seed, 2), trains = original.trains.map(train => train.value)
  for edit train in trains {
    for edit call in train.calls {
      if not call.in_loop { continue }
      extra = rng.below(call.minutes + 1)
      call = Call { minutes: call.minutes - extra, in_loop: rng.below(2) == 0 }.with_wait(extra)
    }
  }

  Plan.new(original.stations, trains.map(train => Frozen.of(train)))
}

// The same plan with trains of any priority.
pub fn reranked(original: Plan, seed: u64) -> Plan {
  var rng = random.stream(seed, 3)
  trains =
    original.trains.map(train => Frozen.of(Train { ..train.value, priority: 1 + rng.below(5) }))
  Plan.new(original.stations, trains)
}

// What a generated timetable is made from. All times are multiples of ten minutes, so that they
// often tie, and a train may stand anywhere, even at the ends of its run.
pub data Trip { ends: Ends, start: Start, stops: [Pause; 3] }

pub table Ends | origin: Size | destination: Size {
  a_to_b       | 0            | 1
  a_to_c       | 0            | 2
  b_to_a       | 1            | 0
  b_to_c       | 1            | 2
  c_to_a       | 2            | 0
  c_to_b       | 2            | 1
}

pub table Start | minute: TimeOfDay {
  midnight      | 0
  ten_past      | 10
  twenty_to     | 1420
  ten_to        | 1430
}

pub table Pause | minutes: plan.StopMinutes {
  no_stop       | 0
  ten           | 10
  twenty        | 20
  whole_day     | 1440
}

// The names count down, so that their order isn't the order in which the trains were added.
pub fn of_trips(trips: [Trip]) -> Plan {
  var trains = List<Train>()
  for at, trip in trips.first_items(30) {
    trains.push(Train {
      ..service("T{99 - at}", trip.ends.origin, trip.ends.destination, trip.start.minute),
      calls: trip.stops.map(stop => Call { minutes: stop.minutes, in_loop: stop.minutes > 0 }),
    })
  }

  railway([500, 500, 500], trains)
}

// The same plan with names of any length up to 70 letters. Some letters are two columns wide, and
// some are made of several characters.
pub fn renamed(original: Plan, seed: u64) -> Plan {
  var rng = random.new(seed), stations = copy original.stations, trains = List<Frozen<Train>>()
  longest = [8, 20, 70][rng.below(3)]
  for edit station in stations { station.name = "{station.name}{letters(edit rng, longest)}" }
  for train in original.trains {
    trains.push(Frozen.of(Train {
      ..train.value,
      name: "{train.name}{letters(edit rng, longest)}",
    }))
  }

  Plan.new(stations, trains)
}

fn letters(edit rng: random.Rng, most: Size) -> Text {
  alphabet = ["a", "W", " b", "e\u{301}", "東", "👍🏽"]
  List.filled_by(rng.below(most), _ => "{alphabet[rng.below(alphabet.size)]}").join("")
}

// A 600 m train that takes 20 minutes from each station to the next, from A at 09:40 to C.
pub fn freight() -> Train {
  Train { ..service("Freight", 0, 2, 580), length: 600, speed: 30 }
}

// It leaves C for A at 10:00, and passes B at 10:10.
pub fn express() -> Train { Train { ..service("Express", 2, 0, 600), priority: 1 } }

pub const any_time = Limits { earliest: 0, latest: 1439, most_waiting: 600 }
