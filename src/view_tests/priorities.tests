// Thinning out the chart with 1 to 5, and where Tab goes then.
import ../fixtures { Trip, freight, meeting, of_trips, railway, reranked, service }
import ../focus { Focus }
import ../plan { Plan, Priority, Train }
import ../sample
import ./desks { Desk, clear, desk_at_b, dialog_lines, down, knock_on, shift_tab }

// The sample, opened afresh with Stone 77 on its third path. Stone 77 is selected.
fn fitted_in(size: (Int, Int) = (80, 24)) -> Desk {
  var fitting = Desk(sample.railway())
  _ = fitting.press("g\r\t\t\r")
  var desk = Desk(fitting.app.day().plan, size)
  expect desk.press("N".repeat(9)).contains("Stone 77  Port Ellery 15:27 → Highmoor 17:00")
  desk
}

test "1 to 5 count the chosen trains in the heading, and change nothing" {
  var desk = fitted_in()
  at_first = desk.press("")
  for (key, trains) in [
    ("1", "6 of 26 trains, priority 1"),
    ("2", "20 of 26 trains, priority 1-2"),
    ("3", "23 of 26 trains, priority 1-3"),
    ("4", "25 of 26 trains, priority 1-4"),
    ("5", "26 trains"),
  ] {
    expect desk.heading_after(key) == "No conflicts  {trains} · 3 min per column"
  }

  expect desk.press("") == at_first and desk.press("u").contains("nothing to undo")
}

test "the choice of priorities outlasts every other key, and digits in a form are just typed" {
  var desk = Desk(sample.railway())
  _ = desk.press(
    "2" + each("0", "6", "c", "\t", "fzx[]", ">ur", "d", "a\r", "p\r", "g\r\r", "s", "t1t", "?1?")
  )
  expect desk.press("e15\r").contains(" trains, priority 1-2 ")
  expect desk.app.train()?.name.ends_with("15") == true
}

test "a conflict between trains that are left off is still counted, marked and listed" {
  early = Train { ..service("Early", 0, 2, 540), priority: 1 }
  var desk = desk_at_b([early] + meeting(600).trains.map(train => train.value))
  screen = desk.press("1")
  expect screen.contains(each(" 1 conflict ", "X 10:10-10:14 West and East between B and C"))
  expect screen.count("X") == 2 and screen.count("West") == 1 and screen.count("East") == 1

  // Once it's selected, East is also named on the chart and on the line below.
  expect desk.press("c").count("East") == 3
}

test "a preview lists and visits the waits of trains that are left off" {
  var desk = Desk(knock_on())
  expect desk.press(each("1p", "p1"))
    .contains(each("0 of 3 trains", "Delay 9 min  West +5  Next +4"))
  expect desk.press("\t").contains("▸2/2 10:22-10:26 Next waits in C loop, +4 min")
}

test "a preview's heading still says unsaved when it names priorities" {
  var desk = Desk(sample.railway())
  counts = "No conflicts  if accepted, down from 3  20 of 26 trains, priority 1-2"
  expect desk.heading_after("eA\r2g\r") == "{counts} · unsaved"
  desk.session.resize((99, 24))
  expect desk.heading_after("") == "{counts} · 3 min per column · unsaved"
}

test "Tab and Shift-Tab skip the trains of other priorities" {
  var desk = fitted_in()
  (forward, back) = each(("\t", shift_tab), ("n", "N"))
  expect desk.selected_after("2" + forward) == "Express 5"
  expect desk.selected_after("3" + back) == "School 42"
  expect desk.selected_after(back) == "Local 30"
}

// Many of these trains start together, and the one that's selected at first may not be chosen.
test "Tab goes round every chosen train, in order of start and then of the plan" (
  trips: List<Trip>,
  seed: u64,
  down_to: Priority,
  pick: u8,
) {
  ranked = reranked(of_trips(trips.first_items(8)), seed)
  trains = ranked.trains
  if trains.is_empty() { return }
  var desk = Desk(ranked, (50, 16))
  desk.app.focus.train = Int(pick) % trains.size
  order = List.filled_by(trains.size, at => at).sorted_by(at => trains[at].start)
  place = order.find(desk.app.focus.train) else panic("every train is in the order")
  _ = desk.press("{down_to}")

  (key, step) = each(("\t", 1), (shift_tab, -1))
  for count in 1..=trains.size {
    train = trains[order[(place + count * step).floor_mod(order.size)]]
    if train.priority <= down_to { expect desk.selected_after(key) == train.name }
  }
}

test "Tab does nothing if no train is chosen, or there are none at all" {
  var desk = Desk(each(meeting(600), sample.bare_line()))
  screen = desk.press("1]]]")
  expect desk.press(each("\t", shift_tab)) == screen
}

// Compares the screen, below its heading, with that of a plan which has no other trains.
fn Desk.draws_just(edit self, names: [Text]) -> Bool {
  whole = copy @app.day().plan
  kept = whole.trains.filter(train => names.has(train.name))
  selected = kept.find(whole.trains[@app.focus.train]) else return false
  var bare = Desk(Plan.new(whole.stations, kept))
  bare.app.focus = Focus { ..@app.focus, train: selected, down_to: 5 }
  @press("").lines()[1..23] == bare.press("").lines()[1..23]
}

fn expresses(numbers: [Int] = [1, 2, 3, 4, 5, 6]) -> List<Text> {
  numbers.map(number => "Express {number}")
}

test "after 1, the freight is drawn with the expresses until Tab leaves it" {
  var desk = fitted_in()
  expect desk.selected_after("1f") == "Stone 77" and desk.draws_just(expresses() + ["Stone 77"])
  expect desk.selected_after("\t") == "Express 5" and desk.draws_just(expresses())
  expect not desk.press("").contains("Stone 77")
  expect desk.selected_after("\t") == "Express 6"
  expect desk.selected_after("\t") == "Express 1"
}

test "a train that's edited to another priority stays until it's left, and undo brings it back" {
  var desk = fitted_in()
  expect desk.press("1\te{down.repeat(6)}{clear}3\r").contains(" 5 of 26 trains, priority 1 ")
  expect desk.selected_after("") == "Express 5" and desk.draws_just(expresses())
  expect desk.selected_after("\t") == "Express 6" and desk.draws_just(expresses([1, 2, 3, 4, 6]))
  expect not desk.draws_just(expresses())
  expect desk.press("u").contains(" 6 of 26 trains, priority 1 ") and desk.draws_just(expresses())
}

test "a new train of another priority is drawn until Tab leaves it" {
  var desk = fitted_in()
  expect desk.press("1fa{down.repeat(3)}{clear}23:00\r").contains(" 6 of 27 trains, priority 1 ")
  expect desk.draws_just(expresses() + ["Freight 1"])
  expect desk.selected_after("\t") == "Express 1" and desk.draws_just(expresses())
}

test "f fits the same hours, whichever trains are chosen" {
  var thinned = fitted_in(), whole = fitted_in()
  expect thinned.press("1f5") == whole.press("f")
}

test "if no train is chosen, just the selected one is drawn" {
  trains = [service("First", 0, 2, 480), service("Second", 0, 2, 840)]
  var desk = Desk(railway([0, 0, 0], trains.map(train => Train { ..train, priority: 4 })))
  expect desk.press("1f").contains(" 0 of 2 trains, priority 1 ") and desk.draws_just(["First"])
  expect desk.selected_after("\t") == "First"
  expect desk.press("4").contains(" 2 of 2 trains, priority 1-4 ")
    and not desk.draws_just(["First"])
  expect desk.selected_after("\t") == "Second"
}

test "a timetable still has the trains that are left off the chart" {
  var desk = fitted_in((80, 40))
  screen = desk.press("1" + down + down + "t")
  expect screen.contains("Otterby (↑↓ scroll") and dialog_lines(screen).size == 1 + 26
  for train in sample.railway().trains { expect screen.contains(train.name) }
}
