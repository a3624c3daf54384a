import ./fixtures { Loop, Sketch, railway, service, sketched }

fn drawn(day: Schedule, focus: Focus, size: (Int, Int)) -> Frame {
  var frame = Frame.new(size)
  draw(edit frame, day, focus)
  frame
}

fn near_miss() -> Schedule {
  Schedule.of(railway([500, 0, 500], [service("Up", 1, 0, 610), service("Down", 0, 1, 600)]))
}

test "the chart has times, stations and named trains" {
  text = drawn(near_miss(), Focus { middle: 610, scale: 1 }, (70, 12)).text()
  expect text.contains(each("10:00", "10:15", "▸A", "500m", "Up", "Down"))
}

test "a conflict of one minute shows at every zoom" {
  expect drawn(near_miss(), Focus { middle: 610, scale: each(1..=60) }, (40, 8))
    .text()
    .contains("X")
}

test "a conflict that's out of sight shows as an arrow" {
  expect drawn(near_miss(), Focus { middle: 900, scale: 1 }, (40, 8)).text().contains("◀")
  expect drawn(near_miss(), Focus { middle: 100, scale: 1 }, (40, 8)).text().contains("▶")
  expect drawn(near_miss(), Focus { middle: 610, scale: 1, station: 2 }, (40, 2))
    .text()
    .contains("▲")
}

test "a chart of any size has a sign if there's a conflict, and only then" (
  loops: [Loop; 5],
  sketches: List<Sketch>,
  size: (u8, u8),
  middle: u8,
  scale: Scale,
  station: fixtures.Stop,
) {
  day = Schedule.of(sketched(loops, sketches))
  text = drawn(day, Focus { middle, scale, station }, (size.0 % 100 + 1, size.1 % 30 + 2)).text()
  expect ["X", "◀", "▶", "▲", "▼"].any(sign => text.contains(sign)) == not day.conflicts.is_empty()
}

test "a station's name doesn't cover a conflict in a narrow chart" {
  day = Schedule.of(railway([500, 500], [service("P", 0, 1, 0), service("Q", 0, 1, 0)]))
  expect drawn(day, Focus { middle: 0, scale: 1 }, (1, 2)).text().contains("X")
}
