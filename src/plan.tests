import ./fixtures { railway, route, service }

test "a route needs two stations, in order" {
  expect railway([0], []) fails refusal("A route needs at least two stations.")
  expect Plan.new(route([0, 0]).reversed(), []) fails refusal("A must be farther along than B.")
}

test "names are unique, whatever their case" {
  expect railway([0, 0], [service("Ore", 0, 1, 0), service("ORE", 1, 0, 0)]) fails refusal(
    "Two trains can't both be called ORE."
  )
}

test "a name can't be blank or hold control characters" {
  expect Name.of(each("", "  ", "a\nb", "\x1b[2J")) is none
  expect Name.of("Ås 2") is not none
}

test "a train runs between two stations of the route" {
  expect railway([0, 0], [service("X", 0, 2, 0)]) fails refusal(
    "X doesn't match the route's stations."
  )
  expect railway([0, 0], [service("X", 1, 1, 0)]) fails refusal(
    "X must end at a different station from where it starts."
  )
}
