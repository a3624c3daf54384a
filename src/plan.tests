import ./fixtures { railway, route, service, stopping }

test "a route needs two stations, in order" {
  expect railway([0], []) fails refusal("A route needs at least two stations.")
  expect Plan.new(route([0, 0]).reversed(), []) fails refusal("A must be farther along than B.")
}

test "names are unique, whatever their case" {
  expect railway([0, 0], [service("Ore", 0, 1, 0), service("ORE", 1, 0, 0)]) fails refusal(
    "Two trains can't both be called ORE."
  )
}

test "a name can't be blank or hold control characters" {
  expect Name.of(each("", "  ", "a\nb", "\x1b[2J")) is none
  expect Name.of("Ås 2") is not none
}

test "a train runs between two stations of the route" {
  expect railway([0, 0], [service("X", 0, 2, 0)]) fails refusal(
    "X doesn't match the route's stations."
  )
  expect railway([0, 0], [service("X", 1, 1, 0)]) fails refusal(
    "X must end at a different station from where it starts."
  )
}

test "no number of waits changes a train's own stop" (minutes: u8, in_loop: Bool, extra: (u8, u8)) {
  own = Call { minutes, in_loop }
  call = own.with_wait(extra.0).with_wait(extra.1)
  expect call.own() == own and call.in_loop and call.minutes == own.minutes + extra.0 + extra.1
}

test "a train's stations and stretches follow its direction" {
  (train, stations, stretches) =
    each((service("Down", 1, 3, 0), [1, 2, 3], [1, 2]), (service("Up", 3, 1, 0), [3, 2, 1], [2, 1]))
  expect List.filled_by(train.last_step() + 1, step => train.station_at_step(step)) == stations
  for step, stretch in stretches {
    (from, to) = (stations[step], stations[step + 1])
    expect train.next_station(from) == to and train.previous_station(to) == from
    expect train.stretch_into(to) == stretch and train.station_before_stretch(stretch) == from
  }
}

fn both_ways() -> Plan {
  railway([0, 0, 0], [stopping(service("Down", 0, 2, 0), 1, 5), service("Up", 2, 0, 0)])
}

test "a new station leaves each train's ends and stops where they were" {
  position = each(-5000, 5000, 15_000, 25_000)
  longer = both_ways().adding_station(Station { name: "New", position, loop_length: 0 })
  (down, up) = (longer.trains[0], longer.trains[1])
  names = longer.stations.map(station => "{station.name}")
  expect names[down.origin] == "A" and names[down.destination] == "C"
  expect names[up.origin] == "C" and names[up.destination] == "A"
  expect down.calls.find_where(call => call.minutes == 5) == names.find("B")
  expect longer.without_station(both_ways().place_for(position)) == both_ways()
}

test "two stations can't be in one place" {
  expect both_ways()
    .adding_station(Station { name: "New", position: 0, loop_length: 0 }) fails refusal(
      "A is already there."
    )
}

test "a station can't be deleted from under a train, or from the shortest route" {
  expect both_ways().without_station(2) fails refusal(
    "Down starts or ends at C. Change that first."
  )
  expect railway([0, 0], []).without_station(0) fails refusal(
    "A route needs at least two stations."
  )
}
