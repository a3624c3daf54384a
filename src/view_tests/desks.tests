// What the tests of the screen share: keys to press, a desk to press them at, and some small plans.
import extra/term_ui as ui
import ../app { App }
import ../fixtures { meeting, railway, service }
import ../plan { Plan, Train }
import ../schedule { Schedule }
import ../view

pub const up = "\x1b[A"
pub const down = "\x1b[B"
pub const right = "\x1b[C"
pub const left = "\x1b[D"
pub const shift_tab = "\x1b[Z"
pub const clear = "\x15"
pub const escape = "\x1b"

// The program's view, run with no terminal.
pub data Desk { app: App, session: ui.Session }

pub fn Desk.new(plan: Plan, size: (Int, Int) = (80, 24)) -> Desk {
  var desk = Desk { app: App.new(plan), session: ui.Session.new(size) }
  _ = desk.press("")
  desk
}

// Types the keys, and returns the text on the screen.
pub fn Desk.press(edit self, keys: Str) -> Text {
  @session.send_keys(keys)
  @session
    .render((edit provider) => with ui.View = edit provider {
      view.show(edit @app, (_, _) => {})
    })
    .text()
}

pub fn Desk.heading_after(edit self, keys: Str) -> Text { "{@press(keys).lines()[0].trim()}" }

pub fn Desk.selected_after(edit self, keys: Str) -> Text {
  _ = @press(keys)
  @app.train()?.name else panic("the plan has trains")
}

// The lines below the chart, on a screen of 24 rows.
pub fn Desk.lines_after(edit self, keys: Str) -> List<Text> {
  @press(keys).lines()[18..23].map(line => "{line.trim_end()}")
}

// The lines between a dialog's borders, without the blank ones.
pub fn dialog_lines(screen: Str) -> List<Text> {
  screen.lines()
    .filter_map(line => line.split_text("│").list().get(1).map(inside => "{inside.trim()}"))
    .filter(line => not line.is_empty())
}

// West's wait for East makes Next wait for West.
pub fn knock_on() -> Plan { meeting(600, [0, 500, 500], [service("Next", 2, 1, 622)]) }

// The first train is selected, and so is station B.
pub fn desk_at_b(trains: [Train]) -> Desk {
  var desk = Desk(railway([800, 800, 800], trains))
  desk.app.focus.train = 0
  _ = desk.press(up + up + down)
  desk
}

pub fn departure(day: Schedule, train: Size, station: Size) -> Int {
  day.journeys[train].visit(station)?.departure else panic("it's on the train's run")
}
