// timetable [FOLDER]
//
// Plans a day on a single-track railway, on a time and distance chart.
import cli
import io
import screen_io { ScreenIo }
import system
import terminal
import extra/term_ui as ui
import ./app { App }
import ./keyboard
import ./sample
import ./storage { Store }
import ./view

// Plans a day on a single-track railway. The plan and its station timetables are kept in FOLDER,
// which is ./railway unless you name another. If there's no plan there, it opens a sample.
data Options {
  folder: cli.File?,
  empty: Bool,  // if there's no plan, begin with two stations and no trains
}

Options is cli.Cli { folder as "FOLDER" }

// How long the program has to finish after a signal such as SIGTERM.
const time_to_stop = 5s

type State { app: App, store: Store }

// Takes over the terminal, runs the view until it ends, and then puts the terminal back.
fn run_on_screen(edit state: State) -> ui.Ending {
  (ending, received) = terminal.full_screen(time_to_stop, screen => with ScreenIo = screen.io() {
    with ScreenIo = keyboard.WithoutAltEscape {} {
      options = ui.Options { uses_mouse: false }
      ui.run(edit state, options, (edit draft, edit provider) => with ui.View = edit provider {
        view.show(edit draft.app, (day, overwrites) => draft.store.save(day, overwrites))
      })
    }
  })

  // If a signal stopped the program, it exits by that signal once main has returned.
  if received is some(signal) { Signals.exit_with_signal(signal) }
  ending
}

fn rescue_changes(state: State) {
  if not state.app.has_unsaved_changes() { return }
  name = state.store.rescue(state.app.history.present.plan) catch e {
    return Log.line("timetable: the unsaved changes are lost: {e}")
  }

  Log.line("timetable: the unsaved changes are in {name}. To use them, rename it to plan.json.")
}

fn main() -> u8 {
  options = cli.read<Options>("timetable") catch e { return cli.report(e) }
  folder: Path = if options.folder is some(named) { named.path() } else { "railway" }
  (store, saved) = storage.open(folder) catch e {
    return io.report(1, "timetable: {system.unquoted_line(e.reason)}")
  }

  plan = saved else if options.empty { sample.bare_line() } else { sample.railway() }
  var state = State { app: App.new(plan), store }
  ending = run_on_screen(edit state) catch e {
    rescue_changes(state)
    return io.report(1, "timetable: can't use the terminal: {e}")
  }

  // Quitting has already asked about unsaved changes.
  if ending is :quit { return 0 }
  rescue_changes(state)
  130  // as a shell reports Ctrl-C
}
