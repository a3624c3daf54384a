// The lines of text above and below the chart.
import extra/term_ui as ui
import extra/tui { Run, Style }
import ./app { App }
import ./chart
import ./plan { Plan, Priority, lowest_priority }
import ./preview { OfferedPaths, ProposedWaits }
import ./schedule { Conflict }
import ./words

const muted = Style { dim: true }
const good = Style { color: :green, bold: true }
pub const bad = Style { color: :numbered(203), bold: true }

// A screen that's narrower may have no room for a line's numbers, however short its names are.
const least_columns = 80

// The line of delays leaves a train out, sooner than make a name too short to tell.
const least_name_columns = 12

fn line(take runs: List<Run>) { ui.styled_text(runs, wraps: false) }

// Draws what `runs` makes of the names, once they've been shortened to leave room for the rest.
fn line_with_names(names: [Text], columns: Size, runs: fn([Text]) -> List<Run>) {
  room = columns - tui.row_width(runs(List.filled(names.size, Text())))
  widths = narrowed(names.map(name => tui.display_width(name)), room)
  line(runs(List.filled_by(names.size, at => tui.truncate(names[at], widths[at]))))
}

// The widest gives way first, and each keeps a column for its "…".
fn narrowed(widths: [Size], room: Int) -> List<Size> {
  claim result.size == widths.size
  claim result.sum() <= room or result.all(width => width <= 1)
  claim if widths.sum() <= room { result == widths }

  var kept = copy widths
  while kept.sum() > room {
    widest = kept.find_max_by(width => width) else break
    if kept[widest] <= 1 { break }
    kept[widest] -= 1
  }

  kept
}

// The count comes first, so that a narrow screen still shows it.
pub fn heading(app: App, columns: Size) {
  (count, booked) = (app.day().conflicts.size, app.history.present.conflicts.size)
  counts: List<Run> = [
    if count == 0 {
      Run { text: " No conflicts ", style: good }
    } else {
      Run { text: " {count.with_noun("conflict", "conflicts")} ", style: chart.alarm }
    },
    Run {
      text: if app.mode is :previewing(_) {
        if count < booked { " if accepted, down from {booked} " } else { " if accepted " }
      } else {
        ""
      },
      style: chart.waiting,
    },
    Run { text: " {trains_text(app.day().plan, app.focus.down_to)}", style: muted },
  ]

  zoom = Run { text: " · {app.focus.scale} min per column", style: muted }
  unsaved = Run { text: if app.has_unsaved_changes() { " · unsaved" } else { "" } }

  // In a preview at 80 columns, naming the priorities would push "unsaved" off the screen.
  whole = counts + [zoom, unsaved]
  is_crowded =
    app.focus.down_to < lowest_priority and whole.sum(run => tui.display_width(run.text)) > columns
  line(if is_crowded { counts + [unsaved] } else { whole })
}

fn trains_text(plan: Plan, down_to: Priority) -> Text {
  all = plan.trains.size.with_noun("train", "trains")
  if down_to == lowest_priority { return all }
  priorities = if down_to == 1 { "1" } else { "1-{down_to}" }
  "{plan.trains.count(train => train.is_chosen(down_to))} of {all}, priority {priorities}"
}

pub fn selected_train(app: App, columns: Size) {
  train =
    app.train() else return ui.label("There are no trains yet. Press a to add one.", style: muted)
  stations = app.day().plan.stations
  journey = app.day().journeys[app.focus.train]
  leaves = journey.visit(train.origin) else panic("a train visits its origin")
  arrives = journey.visit(train.destination) else panic("a train visits its destination")
  names: List<Text> = [train.name, stations[train.origin].name, stations[train.destination].name]
  line_with_names(names, max(columns, least_columns), shown => [
    Run {
      text: " {shown[0]} ",
      style: Style { color: chart.train_color(app.focus.train), reverse: true },
    },
    Run { text: " {shown[1]} {words.clock(leaves.departure)}" },
    Run { text: " → {shown[2]} {words.clock(arrives.arrival)}" },
    Run { text: "  {train.length} m, {train.speed} km/h, priority {train.priority}", style: muted },
  ])
}

pub fn selected_station(app: App, columns: Size) {
  station = app.day().plan.stations[app.focus.station]
  room = if station.loop_length == 0 { "no loop" } else { "loop {station.loop_length} m" }
  is_too_long = app.train() is some(train)
    and train.reaches(app.focus.station)
    and 0 < station.loop_length < train.length
  call = Run { text: call_text(app) + wait_text(app) }
  place = Run { text: "  km {words.kilometers(station.position)}, {room}", style: muted }
  warning = Run { text: if is_too_long { " (too short)" } else { "" }, style: bad }

  width = max(columns, least_columns)
  whole: List<Run> = [station_heading(station.name), call, place, warning]
  if tui.row_width(whole) <= width { return line(whole) }
  line_with_names([station.name], width, shown => [station_heading(shown[0]), call, warning])
}

fn station_heading(name: Str) -> Run { Run { text: "▸{name} ", style: Style { bold: true } } }

fn call_text(app: App) -> Text {
  journey = app.day().journeys.get(app.focus.train) else return ""
  visit = journey.visit(app.focus.station) else return "isn't on this train's run"
  track = if visit.in_loop { "in the loop" } else { "on the main line" }
  if visit.arrival == visit.departure { return "{words.clock(visit.arrival)}, no stop, {track}" }
  "{words.period(visit.arrival, visit.departure)}, {visit.departure - visit.arrival} min {track}"
}

fn wait_text(app: App) -> Text {
  train = app.train() else return ""
  if not train.reaches(app.focus.station) { return "" }
  call = train.calls[app.focus.station]
  if call.waiting > 0 { return " ({call.waiting} waiting)" }
  if call.is_diverted { " (diverted)" } else { "" }
}

// Lists conflicts from the one that the planner has stepped to, or else the selected train's first.
pub fn conflicts(app: App, rows: Size) {
  all = app.day().conflicts
  listed = if app.conflict is some(at) {
    all[at..].first_items(rows) + all[..at].first_items(rows)
  } else {
    all.filter(each => each.involves(app.focus.train)).first_items(rows)
      + all.filter(each => not each.involves(app.focus.train)).first_items(rows)
  }

  ui.column(height: :fixed(rows), () => {
    for conflict in listed.first_items(rows) {
      line([Run { text: " X ", style: bad }, Run { text: conflict_text(app.day().plan, conflict) }])
    }
  })
}

fn conflict_text(plan: Plan, conflict: Conflict) -> Text {
  place = match conflict.track {
    :stretch(at) => "between {plan.stations[at].name} and {plan.stations[at + 1].name}"
    :main_line(at) => "on the main line at {plan.stations[at].name}"
    :passing_loop(at) => "in the loop at {plan.stations[at].name}"
  }

  trains = "{plan.trains[conflict.train].name} and {plan.trains[conflict.other].name}"
  "{words.period(conflict.span.first, conflict.span.last)} {trains} {place}"
}

// Says how the delay spreads, and lists the waits from the selected one.
pub fn proposed_waits(proposed: ProposedWaits, rows: Size, columns: Size) {
  proposal = proposed.proposal
  plan = proposal.after.plan
  delays = proposal.delays()
  delayed_trains(plan, delays, columns)
  first = min(proposed.selected, max(proposal.waits.size - rows, 0))
  for at in first..first + rows {
    // The blank rows keep the chart the same height as it is outside the preview.
    if at >= proposal.waits.size {
      ui.label("")
      continue
    }

    wait = proposal.waits[at]
    stay = wait.stay(proposal.after)
    late = delays.first_where(each => each.0 == wait.train)?.1 else 0
    names: List<Text> = [plan.trains[wait.train].name, plan.stations[wait.station].name]
    line_with_names(names, max(columns, least_columns), shown => [
      Run {
        text: "{if at == proposed.selected { "▸" } else { " " }}{at + 1}/{proposal.waits.size} {words.period(stay.first, stay.last)} ",
      },
      Run { text: shown[0], style: Style { color: chart.train_color(wait.train) } },
      Run { text: " waits in {shown[1]} loop, +{wait.extra} min" },
      Run { text: ", ends {late} min late", style: muted },
    ])
  }
}

// The total, and then as many of the trains as there's room for.
fn delayed_trains(plan: Plan, delays: [(Size, Int)], columns: Size) {
  var names = List<Text>(), shortest = List<Text>()
  for (train, _) in delays {
    shortest.push(tui.truncate(plan.trains[train].name, least_name_columns))
    if tui.row_width(delay_runs(delays, shortest)) > columns { break }
    names.push(plan.trains[train].name)
  }

  line_with_names(names, columns, shown => delay_runs(delays, shown))
}

// `names` are for the first of the delays, and the rest are left out.
fn delay_runs(delays: [(Size, Int)], names: [Text]) -> List<Run> {
  var runs: List<Run> = [
    Run { text: " Delay {delays.sum(each => each.1)} min ", style: chart.waiting },
  ]
  for at, name in names {
    (train, minutes) = delays[at]
    runs.push(Run {
      text: "{if at == 0 { " " } else { "  " }}{name} +{minutes}",
      style: Style { color: chart.train_color(train) },
    })
  }

  if names.size < delays.size { runs.push(Run { text: " …" }) }
  runs
}

// The numbers come before the name, so that a long name can't hide them.
pub fn offered_path(offered: OfferedPaths) {
  (train, day) = (offered.path.train, offered.path.after)
  run = offered.run()
  arrives = day.journeys[train].visit(run.destination) else panic("a train visits its destination")
  waiting = run.calls.sum(call => call.waiting)
  line([
    Run { text: " Path {offered.shown + 1} of {offered.runs.size} ", style: chart.waiting },
    Run {
      text: " {words.clock(run.start)} → {words.clock(arrives.arrival)}, {waiting} min waiting  ",
    },
    Run { text: run.name, style: Style { color: chart.train_color(train) } },
  ])
}

// Shows the notice, or if there's none, as many of these keys as fit, and what they do.
pub fn footer(app: App, hints: [(Str, Str)], columns: Size) {
  match app.notice {
    some(:news(text)) => ui.text(text, style: good)
    some(:problem(text)) => ui.text(text, style: bad)
    none => line(fitting(hints, columns).flat_map(((keys, action)) => [
      Run { text: keys, style: Style { bold: true } },
      Run { text: " {action}  ", style: muted },
    ]))
  }
}

fn fitting(hints: [(Str, Str)], columns: Size) -> [(Str, Str)] {
  var used = 0
  for at, (keys, action) in hints {
    used += tui.display_width("{keys} {action}  ")
    if used > columns { return hints[..at] }
  }

  hints
}
