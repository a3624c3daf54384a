import random
import ./fixtures {
  Loop, Sketch, east, railway, reranked, service, sketched, stopping, uneven_railway, west,
}
import ./path { Limits }
import ./plan { Plan, Priority, Train }
import ./schedule { Conflict }
import ./search
import ./viewport { Scale }

fn drawn(day: Schedule, focus: Focus, size: (Int, Int)) -> Frame {
  var frame = Frame.new(size)
  draw(edit frame, day, focus)
  frame
}

fn near_miss() -> Schedule {
  Schedule.of(railway([500, 0, 500], [service("Up", 1, 0, 610), service("Down", 0, 1, 600)]))
}

test "the chart has times, stations and named trains" {
  text = drawn(near_miss(), Focus { middle: 610, scale: 1 }, (70, 12)).text()
  expect text.contains(each("10:00", "10:15", "▸A", "500m", "Up", "Down"))
}

test "a conflict of one minute shows at every zoom" {
  expect drawn(near_miss(), Focus { middle: 610, scale: each(1..=60) }, (40, 8))
    .text()
    .contains("X")
}

test "a conflict that's out of sight shows as an arrow" {
  expect drawn(near_miss(), Focus { middle: 900, scale: 1 }, (40, 8)).text().contains("◀")
  expect drawn(near_miss(), Focus { middle: 100, scale: 1 }, (40, 8)).text().contains("▶")
  expect drawn(near_miss(), Focus { middle: 610, scale: 1, station: 2 }, (40, 2))
    .text()
    .contains("▲")
}

test "a chart of any size has a sign if there's a conflict, and only then" (
  loops: [Loop; 5],
  sketches: List<Sketch>,
  size: (u8, u8),
  middle: u8,
  scale: Scale,
  station: fixtures.Stop,
) {
  day = Schedule.of(sketched(loops, sketches))
  text = drawn(day, Focus { middle, scale, station }, (size.0 % 100 + 1, size.1 % 30 + 2)).text()
  expect ["X", "◀", "▶", "▲", "▼"].any(sign => text.contains(sign)) == not day.conflicts.is_empty()
}

test "a station's name doesn't cover a conflict in a narrow chart" {
  day = Schedule.of(railway([500, 500], [service("P", 0, 1, 0), service("Q", 0, 1, 0)]))
  expect drawn(day, Focus { middle: 0, scale: 1 }, (1, 2)).text().contains("X")
}

// A sign that a conflict calls for, somewhere in these cells of the frame.
data Wanted { sign: Char, columns: List<Int>, rows: List<Int> }

fn Wanted.covers(self, column: Int, row: Int) -> Bool { @columns.has(column) and @rows.has(row) }

// Works it out a minute and a row at a time, without the viewport's markers.
fn wanted(day: Schedule, focus: Focus, frame: Frame, conflict: Conflict) -> Wanted {
  left = margin(day.plan.stations, frame.columns)
  start = focus.start(frame.columns - left)
  var columns = List<Int>()
  for column in left..frame.columns {
    first = start + (column - left) * focus.scale
    if any minute in first..first + focus.scale { conflict.span.has(minute) } {
      columns.push(column)
    }
  }

  lines = station_lines(day, focus, frame)
  at = conflict.track.station()
  rows = List.filled_by(frame.rows - 1, row => row + 1).filter(row => {
    if conflict.track is :stretch(_) { lines[at] < row < lines[at + 1] } else { row == lines[at] }
  })

  (is_earlier, is_above) = (conflict.span.first < start, lines[at] < 1)
  Wanted {
    sign: if columns.is_empty() {
      if is_earlier { '◀' } else { '▶' }
    } else if rows.is_empty() {
      if is_above { '▲' } else { '▼' }
    } else {
      'X'
    },
    columns: if not columns.is_empty() {
      columns
    } else if is_earlier {
      [left]
    } else {
      [frame.columns - 1]
    },
    rows: if not rows.is_empty() { rows } else if is_above { [1] } else { [frame.rows - 1] },
  }
}

// Each station's row in the frame, whose first row has the times.
fn station_lines(day: Schedule, focus: Focus, frame: Frame) -> List<Int> {
  viewport.station_rows(day.plan.stations, frame.rows - 1, focus.station).map(row => row + 1)
}

// Each sign on the chart, with its column and row.
fn shown_signs(frame: Frame) -> List<(Char, Int, Int)> {
  var found = List<(Char, Int, Int)>()
  for row, line in frame.text().lines() {
    for column, char in line.char_list() {
      if char is 'X' | '◀' | '▶' | '▲' | '▼' { found.push((char, column, row)) }
    }
  }

  found
}

fn expect_signs(day: Schedule, focus: Focus, frame: Frame) {
  shown = shown_signs(frame)
  all_wanted = day.conflicts.map(conflict => wanted(day, focus, frame, conflict))
  for each in all_wanted {
    // An arrow may give up its cell to another conflict's sign, but an X never does.
    expect shown.any(
      ((sign, column, row)) => each.covers(column, row) and (sign == 'X' or each.sign != 'X')
    )
  }

  for (sign, column, row) in shown {
    expect all_wanted.any(each => each.sign == sign and each.covers(column, row))
  }
}

// A focus and a size. Most are zoomed in or short, so that conflicts lie beyond every edge.
fn drawn_view(seed: u64, day: Schedule) -> (Focus, (Int, Int)) {
  var rng = random.stream(seed, 1)
  focus = Focus {
    train: rng.below(day.plan.trains.size),
    station: rng.below(day.plan.stations.size),
    middle: rng.below(120),
    scale: 1 + rng.below(if rng.below(4) == 0 { 60 } else { 3 }),
  }

  (focus, (1 + rng.below(70), 2 + rng.below(18)))
}

test "each conflict has its sign in its place, and there are no other signs" (seed: u64) {
  day = Schedule.of(uneven_railway(seed))
  (focus, size) = drawn_view(seed, day)
  expect_signs(day, focus, drawn(day, focus, size))
}

test "just the cells of the conflicts in sight are lit up" (seed: u64) {
  day = Schedule.of(uneven_railway(seed))
  (focus, size) = drawn_view(seed, day)
  frame = drawn(day, focus, size)
  var lit = Set<(Int, Int)>(), expected = Set<(Int, Int)>()
  for row, runs in frame.runs() {
    for column, style in runs.flat_map(run => List.filled(run.text.char_count(), run.style)) {
      if style.background != :usual { lit.add((column, row)) }
    }
  }

  for (_, column, row) in shown_signs(frame) { expected.add((column, row)) }
  for each in day.conflicts.map(conflict => wanted(day, focus, frame, conflict)) {
    if each.sign != 'X' { continue }
    for row in each.rows { expected.extend(each.columns.map(column => (column, row))) }
  }

  expect lit == expected
}

test "a preview has signs for the conflicts that would be left, and no wait covers one" (
  seed: u64,
) {
  day = Schedule.of(uneven_railway(seed))
  proposal = search.propose(day, 0, effort: 100_000) else return
  (focus, size) = drawn_view(seed, day)
  var frame = Frame.new(size)
  draw(edit frame, day, focus, Preview.of_proposal(proposal))
  expect_signs(proposal.after, focus, frame)
}

test "a preview writes each wait's extra minutes just after its stay" {
  day = Schedule.of(railway([0, 500, 0], [stopping(west, 1, 2), east]))
  proposal = search.propose(day, 0) else panic("West can wait at B")
  var frame = Frame.new((50, 6))
  draw(edit frame, day, Focus { middle: 0, scale: 1 }, Preview.of_proposal(proposal))

  // West is in B's loop from minute 10 to 15, which is 3 minutes more than it had.
  after_stay = margin(day.plan.stations, 50) + 16
  expect frame.text().lines()[3].char_list()[after_stay..after_stay + 2] == ['+', '3']
}

test "a path is drawn just as a proposal with the same wait is" {
  day = Schedule.of(railway([0, 500, 0], [stopping(west, 1, 2), east]))
  proposal = search.propose(day, 0) else panic("West can wait at B")
  limits = Limits { earliest: 0, latest: 0, most_waiting: 3 }
  offered = Preview.of_paths(day, 0, limits, [proposal.after.plan.trains[0].value])
  var expected = Frame.new((50, 6)), frame = Frame.new((50, 6))
  draw(edit expected, day, Focus { middle: 0, scale: 1 }, Preview.of_proposal(proposal))
  draw(edit frame, day, Focus { middle: 0, scale: 1 }, offered)
  expect frame.runs() == expected.runs() and frame.text().contains("+3")
}

test "a wait's minutes aren't cut short by the edge of the chart" {
  day = Schedule.of(railway([0, 500, 0], [west, Train { ..east, start: 9 }]))
  proposal = search.propose(day, 0) else panic("West can wait at B")

  // West waits until minute 20, so there are two columns left for +10.
  var frame = Frame.new((margin(day.plan.stations, 50) + 23, 6))
  draw(edit frame, day, Focus { middle: 0, scale: 1 }, Preview.of_proposal(proposal))
  expect proposal.waits[0].extra == 10 and not frame.text().contains("+1")
}

// The words among the lines, the grid and the signs.
fn words_on_chart(day: Schedule, frame: Frame) -> List<Text> {
  left = margin(day.plan.stations, frame.columns)
  var text = ""
  for row, line in frame.text().lines() {
    for column, char in line.char_list() {
      is_written = row > 0 and column >= left and char is 'T' | '+' | '0'..='9'
      text.push_char(if is_written { char } else { ' ' })
    }

    text.push(' ')
  }

  text.words().map(word => "{word}")
}

// A part of one could be read as another, as +1 for +10, or Local 2 for Local 21.
test "each name and wait on the chart is written whole" (
  loops: [Loop; 5],
  sketches: List<Sketch>,
  seed: u64,
) {
  day = Schedule.of(each(sketched(loops, sketches), uneven_railway(seed)))
  if day.plan.trains.is_empty() { return }
  proposal = search.propose(day, 0, effort: 100_000)
  (focus, size) = drawn_view(seed, day)
  var frame = Frame.new(size)
  draw(edit frame, day, focus, proposal.map(found => Preview.of_proposal(found)))

  var whole = day.plan.trains.map(train => "{train.name}")
  if proposal is some(found) { whole.append(found.waits.map(wait => "+{wait.extra}")) }
  for word in words_on_chart(day, frame) { expect whole.has(word) }
}

test "the names and times that a sign is read against are in their places" (seed: u64) {
  day = Schedule.of(uneven_railway(seed))
  (focus, (columns, rows)) = drawn_view(seed, day)
  frame = drawn(day, focus, (30 + columns, rows))
  lines = frame.text().split('\n').list()
  for at, row in station_lines(day, focus, frame) {
    if 1 <= row < rows { expect lines[row].char_list()[1] == Char(u8('A' + at)) }
  }

  left = margin(day.plan.stations, frame.columns)
  for label in lines[0].words() {
    minute = words.read_time(label) else continue  // It's on a later day.
    column = lines[0].find_bytes(label) else panic("it's a word of this line")
    first = focus.start(frame.columns - left) + (column - left) * focus.scale
    expect first <= minute < first + focus.scale
  }
}

// Each train runs alone in its own hour, so there are no conflicts.
fn hourly(priorities: [Priority]) -> List<Train> {
  List.filled_by(min(priorities.size, 12), at => Train {
    ..service("T{at}", 2 * (at % 2), 2 - 2 * (at % 2), 60 * at),
    priority: priorities[at],
  })
}

test "a thinned chart looks as if the plan had just the chosen trains and the selected one" (
  priorities: List<Priority>,
  down_to: Priority,
  pick: u8,
) {
  trains = hourly(priorities)
  if trains.is_empty() { return }
  selected = Int(pick) % trains.size
  kept = trains.filter(train => train.priority <= down_to or train == trains[selected])
  place = kept.find(trains[selected]) else panic("it's kept")
  focus = Focus { middle: 0, scale: 10 }
  thinned = drawn(
    Schedule.of(railway([0, 0, 0], trains)),
    Focus { ..focus, train: selected, down_to },
    (90, 12),
  )
  expected = drawn(Schedule.of(railway([0, 0, 0], kept)), Focus { ..focus, train: place }, (90, 12))
  expect thinned.text() == expected.text()
}

test "each conflict keeps its sign, whichever trains are left off" (seed: u64, down_to: Priority) {
  day = Schedule.of(reranked(uneven_railway(seed), seed))
  (whole, size) = drawn_view(seed, day)
  expect_signs(day, whole, drawn(day, Focus { ..whole, down_to }, size))
}

test "a train that's left off has no shadow or wait in a preview, until it's selected" {
  chosen = Train { ..east, priority: 1 }
  day = Schedule.of(railway([0, 500, 0], [chosen, west]))
  proposal = Preview.of_proposal(search.propose(day, 1) else panic("West can wait at B"))
  focus = Focus { middle: 0, scale: 1, down_to: 1 }
  var thinned = Frame.new((50, 8)), selected = Frame.new((50, 8)), whole = Frame.new((50, 8))
  draw(edit thinned, day, focus, proposal)
  expect thinned.runs() == drawn(Schedule.of(railway([0, 500, 0], [chosen])), focus, (50, 8)).runs()

  draw(edit selected, day, Focus { ..focus, train: 1 }, proposal)
  draw(edit whole, day, Focus { ..focus, train: 1, down_to: 5 }, proposal)
  expect selected.runs() == whole.runs() and selected.text().contains("+5")
}
