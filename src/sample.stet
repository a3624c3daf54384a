// An invented railway to start from: the Skerrow Valley line.
import ./plan { Call, Plan, Priority, Speed, Station, StopMinutes, Train, TrainLength }

const stations: List<Station> = [
  Station { name: "Port Ellery", position: 0, loop_length: 800 },
  Station { name: "Marram", position: 13_000, loop_length: 400 },
  Station { name: "Otterby", position: 27_500, loop_length: 750 },
  Station { name: "Fell Halt", position: 37_000, loop_length: 0 },
  Station { name: "Skerrow", position: 46_000, loop_length: 450 },
  Station { name: "Tarn Cross", position: 60_500, loop_length: 700 },
  Station { name: "Highmoor", position: 74_000, loop_length: 800 },
]

table Kind | length: TrainLength | speed: Speed | priority: Priority | stop: StopMinutes {
  express  | 220                 | 110          | 1                  | 0
  local    | 90                  | 80           | 2                  | 1
  school   | 60                  | 80           | 3                  | 1
  mail     | 180                 | 90           | 3                  | 0
  timber   | 430                 | 60           | 4                  | 0
  stone    | 620                 | 50           | 4                  | 0
  ore      | 680                 | 50           | 5                  | 0
}

// `crossings` gives each station where the train stands in the loop, and for how long.
fn service(
  name: Str,
  kind: Kind,
  origin: Size,
  destination: Size,
  clock: (Int, Int),
  crossings: [(Int, Int)],
) -> Frozen<Train> {
  var calls = List.filled(stations.size, Call {})
  for at in min(origin, destination) + 1..max(origin, destination) { calls[at].minutes = kind.stop }
  for (at, minutes) in crossings { calls[at] = Call { minutes, in_loop: true } }
  Frozen.of(Train {
    name,
    origin,
    destination,
    start: clock.0 * 60 + clock.1,
    length: kind.length,
    speed: kind.speed,
    priority: kind.priority,
    calls,
  })
}

// A day that works, but for its last train: one more freight, which hasn't been fitted in yet.
pub fn railway() -> Plan {
  trains: List<Frozen<Train>> = [
    service("Mail 51", :mail, 0, 6, (4, 40), []),
    service("Local 21", :local, 0, 6, (6, 5), []),
    service("Local 22", :local, 6, 0, (6, 20), [(4, 2)]),
    service("School 41", :school, 0, 2, (7, 0), [(1, 4)]),
    service("Express 1", :express, 0, 6, (7, 30), []),
    service("Local 23", :local, 0, 6, (8, 15), [(4, 3)]),
    service("Express 2", :express, 6, 0, (8, 40), []),
    service("Local 24", :local, 6, 0, (8, 55), [(5, 3)]),
    service("Local 25", :local, 0, 6, (10, 5), []),
    service("Local 26", :local, 6, 0, (10, 20), [(4, 2)]),
    service("Timber 62", :timber, 6, 0, (11, 10), []),
    service("Express 3", :express, 0, 6, (12, 30), []),
    service("Local 27", :local, 0, 6, (13, 15), [(4, 3)]),
    service("Express 4", :express, 6, 0, (13, 40), []),
    service("Local 28", :local, 6, 0, (13, 55), [(5, 3)]),
    service("Local 29", :local, 0, 6, (15, 5), []),
    service("Local 30", :local, 6, 0, (15, 20), [(4, 2)]),
    service("School 42", :school, 2, 0, (16, 25), []),
    service("Express 5", :express, 0, 6, (17, 30), []),
    service("Local 31", :local, 0, 6, (18, 15), [(4, 3)]),
    service("Express 6", :express, 6, 0, (18, 40), []),
    service("Local 32", :local, 6, 0, (18, 55), [(5, 3)]),
    service("Ore 64", :ore, 6, 0, (19, 25), []),
    service("Local 33", :local, 0, 6, (21, 5), []),
    service("Local 34", :local, 6, 0, (21, 20), [(4, 2)]),
    service("Stone 77", :stone, 0, 6, (9, 20), []),
  ]

  Plan.new(stations, trains) catch _ { panic("the sample is a valid plan") }
}

// The least that a planner can build a railway of their own from.
pub fn bare_line() -> Plan {
  ends: List<Station> = [
    Station { name: "West End", position: 0, loop_length: 500 },
    Station { name: "East End", position: 20_000, loop_length: 500 },
  ]

  Plan.new(ends, []) catch _ { panic("two stations are a valid plan") }
}
