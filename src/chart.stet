// The time and distance chart: time runs across, stations run down, and each train is a line.
import extra/tui { Color, Frame, Style }
import ./dots { Dots }
import ./focus { Focus }
import ./journey { Minute }
import ./plan { Station }
import ./preview { Preview }
import ./proposal { Wait }
import ./schedule { Schedule }
import ./viewport { Area, Direction, Marker, Viewport }
import ./words

// Red is kept for conflicts, and yellow for proposed waits.
const train_colors: [u8] = [39, 77, 177, 44, 215, 105, 149, 212, 73, 180]

pub fn train_color(train: Size) -> Color { :numbered(train_colors[train % train_colors.size]) }

pub const alarm = Style { color: :numbered(231), background: :numbered(160), bold: true }
pub const waiting = Style { color: :numbered(16), background: :numbered(220) }
const shadow = Style { color: :numbered(243), dim: true }
const grid = Style { color: :numbered(239) }

// The columns on the left that hold the stations' names and loops.
pub fn margin(stations: [Station], columns: Size) -> Size {
  longest = stations.map(station => tui.display_width(station.name)).max() else 0
  min(longest + 8, columns / 3)
}

// With a preview, it draws the previewed day, over a shadow of where the moved trains were.
pub fn draw(edit frame: Frame, booked: Schedule, focus: Focus, preview: read Preview? = none) {
  shown = preview else return draw_day(edit frame, booked, booked, focus, [], [])
  moved = shown.moved_trains().filter(train => focus.draws(booked, train))
  waits = shown.waits().filter(wait => focus.draws(booked, wait.train))
  draw_day(edit frame, booked, shown.after(), focus, moved, waits)
}

fn draw_day(
  edit frame: Frame,
  booked: Schedule,
  day: Schedule,
  focus: Focus,
  moved: [Size],
  waits: [Wait],
) {
  stations = day.plan.stations
  left = margin(stations, frame.columns)
  columns = viewport.Extent.of(frame.columns - left) else return
  rows = viewport.Extent.of(frame.rows - 1) else return
  view = Viewport {
    columns,
    rows,
    start: focus.start(columns),
    scale: focus.scale,
    station_rows: viewport.station_rows(stations, rows, focus.station),
  }

  var dots = Dots.new(columns, rows)
  for train in moved { trace_train(edit dots, view, booked, train, shadow) }

  for train in 0..day.journeys.size {
    if train != focus.train and focus.draws(day, train) {
      trace_train(edit dots, view, day, train, Style { color: train_color(train) })
    }
  }

  if focus.train < day.journeys.size {
    style = Style { color: train_color(focus.train), bold: true }
    trace_train(edit dots, view, day, focus.train, style, is_thick: true)
  }

  var plot = Frame.new((columns, rows))
  draw_grid(edit plot, view)
  dots.paint(edit plot)

  // Every conflict is marked, even between trains that aren't drawn.
  markers = conflict_markers(view, day)
  var room = Room.new(view, markers)
  draw_names(edit plot, edit room, view, dots, day, focus)
  draw_waits(edit plot, edit room, view, dots, day, waits)

  // Conflicts come last, so that nothing can cover them.
  draw_conflicts(edit plot, dots, markers)

  draw_times(edit frame, view, left)
  draw_stations(edit frame, view, left, stations, focus.station)
  frame.put_frame(left, 1, plot)
}

// The columns that have a time written above them, which are far enough apart to read.
fn ticks(view: Viewport) -> List<(Int, Minute)> {
  step = [15, 30, 60, 120, 180, 360].first_where(each => each >= 9 * view.scale) else 720
  var found = List<(Int, Minute)>(), minute = view.start.round_up(step)
  while view.column(minute) < view.columns {
    found.push((view.column(minute), minute))
    minute += step
  }

  found
}

fn draw_times(edit frame: Frame, view: Viewport, left: Size) {
  for (column, minute) in ticks(view) {
    label = words.clock(minute)
    if column + label.size <= view.columns {
      frame.put(left + column, 0, label, Style { dim: true })
    }
  }
}

fn draw_grid(edit plot: Frame, view: Viewport) {
  for (column, _) in ticks(view) {
    for row in 0..view.rows { plot.put(column, row, "┊", grid) }
  }

  rule = "┈".repeat(view.columns)
  for row in view.station_rows { plot.put(0, row, rule, grid) }
}

fn draw_stations(
  edit frame: Frame,
  view: Viewport,
  left: Size,
  stations: [Station],
  selected: Size,
) {
  for at, station in stations {
    row = view.station_rows[at]
    if row < 0 { continue }
    is_selected = at == selected
    name = tui.truncate(station.name, max(left - 8, 1))
    frame.put(0, row + 1, if is_selected { "▸{name}" } else { " {name}" }, Style {
      bold: is_selected,
    })

    if left > 8 {
      room = if station.loop_length == 0 { "-" } else { "{station.loop_length}m" }
      frame.put(left - 1 - room.size, row + 1, room, Style { dim: true })
    }
  }
}

// The dot for a station at some time.
fn dot(view: Viewport, station: Size, minute: Minute) -> (Int, Int) {
  ((2 * (minute - view.start)).floor_div(view.scale), 4 * view.station_rows[station] + 1)
}

fn trace_train(
  edit dots: Dots,
  view: Viewport,
  day: Schedule,
  train: Size,
  style: Style,
  is_thick: Bool = false,
) {
  journey = day.journeys[train].value
  if view.column(journey.span.last) < 0 or view.column(journey.span.first) >= view.columns {
    return
  }

  for station in 0..journey.visits.size {
    visit = journey.visit(station) else continue
    (arrival, departure) = (dot(view, station, visit.arrival), dot(view, station, visit.departure))
    dots.line(arrival, departure, style)

    // A stay in the loop is a second line, beside the main one.
    if visit.in_loop {
      dots.line((arrival.0, arrival.1 + 2), (departure.0, departure.1 + 2), style)
    }

    next = day.plan.trains[train].next_station(station)
    next_visit = journey.visit(next) else continue
    onward = dot(view, next, next_visit.arrival)
    dots.line(departure, onward, style)
    if is_thick {
      dots.line((departure.0 + 1, departure.1), (onward.0 + 1, onward.1), style)
    }
  }
}

// Where words can still go. A word is written whole or not at all, since +1 isn't +10.
type Room { columns: Size, rows: Size, taken: Set<(Int, Int)> }

// The conflicts' cells are kept clear from the start.
fn Room.new(view: Viewport, markers: [Marker]) -> Room {
  var taken = Set<(Int, Int)>()
  for area in Set.of(markers.map(marker => marker.area)) {
    for row in area.top..=area.bottom {
      for column in area.left..=area.right { taken.add((column, row)) }
    }
  }

  Room { columns: view.columns, rows: view.rows, taken }
}

fn Room.fits(self, column: Int, row: Int, width: Size) -> Bool {
  0 <= column <= @columns - width
    and 0 <= row < @rows
    and every each in column..column + width { not @taken.has((each, row)) }
}

// Takes a cell on each side too, so that words don't run together.
fn Room.write(edit self, edit plot: Frame, column: Int, row: Int, word: Str, style: Style) {
  width = tui.display_width(word)
  if not @fits(column, row, width) { return }
  for each in column - 1..column + width + 1 { @taken.add((each, row)) }
  plot.put(column, row, word, style)
}

// Writes each drawn train's name beside its line, where there's room. The selected train goes
// first, and is named even if that covers other lines.
fn draw_names(
  edit plot: Frame,
  edit room: Room,
  view: Viewport,
  dots: Dots,
  day: Schedule,
  focus: Focus,
) {
  selected = focus.train
  order = List
    .filled_by(day.journeys.size, at => at)
    .filter(train => focus.draws(day, train))
    .sorted_by(train => train != selected)
  for train in order {
    name = day.plan.trains[train].name
    width = tui.display_width(name)
    places =
      name_places(view, day, train, width).filter(((column, row)) => room.fits(column, row, width))
    blank = places.first_where(((column, row)) => every each in column..column + width {
      dots.is_blank(each, row)
    })

    (column, row) = blank
      else if train == selected { places.first() else continue } else { continue }
    style = Style { color: train_color(train), reverse: train == selected }
    room.write(edit plot, column, row, name, style)
  }
}

// Where a name could begin, on either side of the line in each stretch, starting from the origin.
fn name_places(view: Viewport, day: Schedule, train: Size, width: Size) -> List<(Int, Int)> {
  run = day.plan.trains[train].value
  journey = day.journeys[train].value
  var places = List<(Int, Int)>()
  for step in 0..run.last_step() {
    (from, to) = (run.station_at_step(step), run.station_at_step(step + 1))
    leaves = view.column(journey.visit(from)?.departure else panic("it's on the train's run"))
    arrives = view.column(journey.visit(to)?.arrival else panic("it's on the train's run"))
    (top, bottom) = (view.station_rows[from], view.station_rows[to])
    row = top + (bottom - top).sign()
    column = leaves + (arrives - leaves) / (bottom - top).abs()
    places.extend([
      (column + 2, row),
      (column + 3, row),
      (column - 1 - width, row),
      (column - 2 - width, row),
    ])
  }

  places
}

// Each wait lights up its stay in the loop, and has its extra minutes after it if there's room.
fn draw_waits(
  edit plot: Frame,
  edit room: Room,
  view: Viewport,
  dots: Dots,
  day: Schedule,
  waits: [Wait],
) {
  proved require viewport.has_row_for_each_stretch(view.station_rows)

  var in_sight = List<(Area, Int)>()
  for wait in waits {
    marker = view.marker(:passing_loop(wait.station), wait.stay(day))
    if marker.beyond is none { in_sight.push((marker.area, wait.extra)) }
  }

  for (area, _) in in_sight { tint(edit plot, dots, area, :numbered(58)) }
  for (area, extra) in in_sight {
    room.write(edit plot, area.right + 1, area.top, "+{extra}", waiting)
  }
}

table arrow(direction: Direction) -> Str {
  :earlier => "◀"
  :later   => "▶"
  :above   => "▲"
  :below   => "▼"
}

fn conflict_markers(view: Viewport, day: Schedule) -> List<Marker> {
  proved require viewport.has_row_for_each_stretch(view.station_rows)

  day.conflicts.map(conflict => view.marker(conflict.track, conflict.span))
}

// Each conflict tints the cells that it covers, and also gets a sign, which shows without color.
fn draw_conflicts(edit plot: Frame, dots: Dots, markers: [Marker]) {
  tinted = Set.of(markers.filter(marker => marker.beyond is none).map(marker => marker.area))
  for area in tinted { tint(edit plot, dots, area, :numbered(52)) }
  for (column, row), beyond in viewport.signs(markers) {
    plot.put(column, row, if beyond is some(direction) { arrow(direction) } else { "X" }, alarm)
  }
}

fn tint(edit plot: Frame, dots: Dots, area: Area, color: Color) {
  for row in area.top..=area.bottom {
    for column in area.left..=area.right { dots.paint_cell(edit plot, column, row, color) }
  }
}
