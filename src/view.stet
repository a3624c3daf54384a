// What the screen shows, and what each key does.
import extra/term_ui as ui
import extra/tui { Style }
import ./app { App }
import ./chart
import ./plan { lowest_priority }
import ./schedule { Schedule }
import ./status
import ./storage { SaveError }
import ./timetable { Sheet }

const chart_hints: [(Str, Str)] = [
  ("?", "help"),
  ("Tab", "train"),
  ("↑↓", "station"),
  ("←→", "move"),
  ("+-", "stop"),
  ("p", "propose"),
  ("s", "save"),
  ("q", "quit"),
  ("g", "path"),
  ("z x", "zoom"),
  ("l", "loop"),
  ("u", "undo"),
  ("e", "edit"),
  ("c", "next conflict"),
]

const proposal_hints: [(Str, Str)] = [
  ("Enter", "accept"),
  ("Esc", "discard"),
  ("Tab", "next wait"),
  ("z x", "zoom"),
  ("[ ]", "scroll"),
]

const path_hints: [(Str, Str)] = [
  ("Enter", "accept"),
  ("Esc", "discard"),
  ("Tab", "next path"),
  ("↑↓", "station"),
  ("z x", "zoom"),
  ("[ ]", "scroll"),
]

const help_lines: [(Str, Str)] = [
  ("Tab n, N", "select the next train, or the one before"),
  ("↑ ↓", "select a station"),
  ("← →, < >", "move the train's departure by 1 minute, or by 10"),
  ("+ -", "lengthen or shorten its stop at the station"),
  ("l", "put it in the station's loop, or back on the main line"),
  ("p", "propose waits at passing loops, and preview them"),
  ("g", "find a path for the train, and move no other train"),
  ("e a d", "edit, add or delete a train"),
  ("E A D", "edit, add or delete a station"),
  ("u r", "undo or redo"),
  ("c", "go to the next conflict"),
  ("t", "read the station's timetable"),
  ("z x, f", "zoom in or out, or fit the whole day"),
  ("[ ]", "scroll earlier or later"),
  ("1-5", "show the trains down to that priority; 5 shows them all"),
  ("s, q", "save the plan and the timetables, or quit"),
]

// This runs again after every key, so the state changes only inside a handler. `save` is told
// whether to replace a file that someone else has written.
pub fn show(edit app: App, save: fn(Schedule, Bool) fails SaveError) {
  ui.intercept_keys(event => {
    // Only a form's fields have a use for Alt.
    if event is :key(_, mods) and mods.has_alt { return app.mode is not :filling_in(_) }
    app.notice = none
    false
  })

  ui.with_size((columns, rows) => {
    app.columns = columns - chart.margin(app.day().plan.stations, columns)
    status.heading(app, columns)
    ui.canvas(
      (edit frame) => chart.draw(edit frame, app.history.present.value, app.focus, app.preview())
    )
    lines_below_chart(app, (rows / 8).clamp(1, 5), columns)
  })

  match app.mode {
    :charting => {
      chart_keys(edit app)
      if is_typed('s') { _ = app.save(day => save(day, false)) }
      if is_typed('S') { _ = app.save(day => save(day, true)) }
    }
    :confirming_quit => quit_dialog(edit app, day => save(day, false))
    :previewing(_) => preview_keys(edit app)
    :filling_in(_) => form_dialog(edit app)
    :reading(sheet) => timetable_dialog(edit app, copy sheet)
    :help => help_dialog(edit app)
  }
}

fn lines_below_chart(app: App, list_rows: Size, columns: Size) {
  match app.preview() {
    none => {
      status.selected_train(app, columns)
      status.selected_station(app, columns)
      status.conflicts(app, list_rows)
      status.footer(app, chart_hints, columns)
    }
    some(:proposal(proposed)) => {
      status.proposed_waits(proposed, list_rows + 1, columns)
      status.footer(app, proposal_hints, columns)
    }
    some(:paths(offered)) => {
      status.offered_path(offered)
      status.selected_station(app, columns)
      status.conflicts(app, list_rows)
      status.footer(app, path_hints, columns)
    }
  }
}

fn is_typed(char: Char) -> Bool { ui.is_pressed(:char(char)) }

fn chart_keys(edit app: App) {
  looking_keys(edit app)
  if ui.is_pressed(:tab) or is_typed('n') { app.step_train(1) }
  if ui.is_pressed(:tab, mods: :shift) or is_typed('N') { app.step_train(-1) }
  if ui.is_pressed(:left) { app.nudge(-1) }
  if ui.is_pressed(:right) { app.nudge(1) }
  if is_typed('<') { app.nudge(-10) }
  if is_typed('>') { app.nudge(10) }
  if is_typed('+') or is_typed('=') { app.lengthen_stop(1) }
  if is_typed('-') { app.lengthen_stop(-1) }
  if is_typed('l') { app.switch_track() }
  if is_typed('p') { app.propose() }
  if is_typed('g') { app.ask_for_path() }
  if is_typed('e') { app.edit_train() }
  if is_typed('a') { app.add_train() }
  if is_typed('d') { app.delete_train() }
  if is_typed('E') { app.edit_station() }
  if is_typed('A') { app.add_station() }
  if is_typed('D') { app.delete_station() }
  if is_typed('t') { app.open_timetable() }
  if is_typed('u') { app.undo() }
  if is_typed('r') { app.redo() }
  if is_typed('c') { app.next_conflict() }
  if is_typed('?') { app.mode = :help }
  if is_typed('q') {
    if app.has_unsaved_changes() { app.mode = :confirming_quit } else { ui.quit() }
  }
}

fn preview_keys(edit app: App) {
  looking_keys(edit app)
  if ui.is_pressed(:tab) or is_typed('n') { app.step_preview(1) }
  if ui.is_pressed(:tab, mods: :shift) or is_typed('N') { app.step_preview(-1) }
  if ui.is_pressed(:enter) { app.accept_preview() }
  if ui.is_pressed(:escape) or is_typed('q') { app.discard_preview() }
}

fn looking_keys(edit app: App) {
  if ui.is_pressed(:up) { app.step_station(-1) }
  if ui.is_pressed(:down) { app.step_station(1) }
  if is_typed('z') { app.zoom(-1) }
  if is_typed('x') { app.zoom(1) }
  if is_typed('f') { app.show_whole_day() }
  if is_typed('[') { app.scroll(-1) }
  if is_typed(']') { app.scroll(1) }
  for priority in 1..=lowest_priority {
    if is_typed(Char(u8('0' + priority))) { app.choose_priorities(priority) }
  }
}

fn form_dialog(edit app: App) {
  :filling_in(form) = edit app.mode else return
  var is_submitted = false, is_canceled = false
  ui.dialog("form", "{form.title}", width: :fixed(60), () => {
    for edit field in form.fields {
      ui.row(() => {
        ui.label(field.label, style: Style { dim: true }, width: :fixed(21))
        if ui.text_input("{field.label}", edit field.text) { is_submitted = true }
      })
    }

    ui.text(form.problem, style: status.bad)
    ui.label("↑↓ field  Ctrl-U clear  Enter apply  Esc cancel", style: Style { dim: true })
    if ui.is_pressed(:escape) { is_canceled = true }
  })

  if is_submitted { app.submit_form() }
  if is_canceled { app.mode = :charting }
}

fn timetable_dialog(edit app: App, sheet: Frozen<Sheet>) {
  title = "{app.day().plan.stations[app.focus.station].name} (↑↓ scroll, Esc closes this)"
  ui.dialog("timetable", title, width: :percent(96), height: :percent(85), () => {
    ui.with_size((columns, _) => {
      // The list keeps a column for its scroll bar. The heading has none, and may be one wider.
      text = sheet.value.fitted(columns - 1).text()
      lines = text.lines()
      ui.label(lines[0], style: Style { bold: true })
      ui.scroll_list("rows", lines.size - 1, at => ui.label(lines[at + 1]))
    })

    if ui.is_pressed(:escape) or is_typed('t') or is_typed('q') { app.mode = :charting }
  })
}

fn quit_dialog(edit app: App, save: fn(Schedule) fails SaveError) {
  ui.dialog("quit", "The plan has unsaved changes", width: :fixed(60), () => {
    if ui.is_pressed(:char('s'), help: "save and quit") {
      app.mode = :charting
      if app.save(save) { ui.quit() }
    }

    if ui.is_pressed(:char('d'), help: "discard and quit") { ui.quit() }
    if ui.is_pressed(:escape, help: "go back") { app.mode = :charting }
    ui.key_help()
  })
}

fn help_dialog(edit app: App) {
  ui.dialog("help", "Keys (Esc closes this)", width: :fixed(72), () => {
    for (keys, action) in help_lines {
      ui.row(() => {
        ui.label(keys, style: Style { bold: true }, width: :fixed(12))
        ui.label(action)
      })
    }

    ui.label("X marks a conflict, and ◀ ▶ ▲ ▼ point to those out of sight.", style: Style {
      dim: true,
    })

    if ui.is_pressed(:escape) or is_typed('?') or is_typed('q') { app.mode = :charting }
  })
}
