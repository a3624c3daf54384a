// Asking for paths with `g`, and previewing, accepting and discarding them.
import ../fixtures { express, freight, partly_waits, service, stopping, uneven_railway }
import ../plan { Call, Train }
import ../sample
import ../words
import ./desks { Desk, clear, desk_at_b, departure, down, escape }

// The keys that ask for a path with this latest start and this much waiting.
fn asking(latest: Str, most_waiting: Int = 60) -> Text {
  "g{down}{clear}{latest}{down}{clear}{most_waiting}\r"
}

// Goes once round the offers, and returns what the screen says of each.
fn Desk.offers(edit self) -> List<Text> {
  :previewing(:paths(offers)) = copy @app.mode else return []
  var shown = List<Text>()
  for number in 1..=offers.runs.size {
    after_count =
      @press("").cut_text(" Path {number} of {offers.runs.size}  ").1 else panic("it's numbered")
    shown.push(after_count.cut_text(" min waiting").0)
    _ = @press("\t")
  }

  shown
}

test "g fits the sample's freight in, moves no other train, and is undone in one step" {
  var desk = Desk(sample.railway())
  expect desk.press("g").contains(each("Find a path for Stone 77", "09:20", "23:59"))
  expect desk.press("\r").contains("No conflicts  if accepted, down from 3")
  expect desk.offers() == [
    "10:27 → 12:57, 58",
    "13:32 → 15:49, 45",
    "15:27 → 17:00, 1",
    "21:27 → 23:00, 1",
    "22:25 → 23:57, 0",
  ]

  expect desk.press("\t\t\r").contains(each("No conflicts", "Port Ellery 15:27 → Highmoor 17:00"))
  expect desk.app.day().plan.trains[..25] == sample.railway().trains[..25]
  expect desk.press("u").contains(each(" 3 conflicts ", "Port Ellery 09:20 → "))
  expect desk.app.day().plan == sample.railway()
}

test "g says so if there's no path, and changes nothing" {
  var desk = Desk(sample.railway())
  expect desk.press(asking("12:20", 57)).contains("There's no path for Stone 77.")
  expect desk.press("u").contains("nothing to undo")
  _ = desk.press(asking("12:20", 58))
  expect desk.offers() == ["10:27 → 12:57, 58"]
}

test "a bad limit for a path is refused, and the form stays open" {
  var desk = Desk(sample.railway())
  (keys, reason) =
    each((asking("09:19"), "can't be before the earliest"), (asking("23:59", 601), "from 0 to 600"))
  expect desk.press(keys).contains(reason) and desk.app.mode is :filling_in(_)
}

test "Tab and Shift-Tab go round the offers, and Esc discards them" {
  var desk = Desk(sample.railway())
  expect desk.press("g\r\x1b[Z").contains("Path 5 of 5")
  expect desk.press("\t").contains("Path 1 of 5")

  // The keys that change the plan do nothing during a preview.
  _ = desk.press("\t\t>+ludpg")
  expect desk.press(escape).count("Stone 77") >= 2
    and not desk.press("").contains(each("◀", "Path"))
  expect desk.app.day().plan == sample.railway() and desk.press("u").contains("nothing to undo")
}

test "N goes back to the last offer, and q discards them and brings the train back into sight" {
  var desk = Desk(sample.railway())
  expect desk.press("g\rN").contains("Path 5 of 5  22:25 → 23:57, 0 min waiting")

  // Its name is on the chart, as well as in the lines below.
  expect desk.press("q").lines()[..18].any(line => line.contains("Stone 77"))
  expect not desk.session.has_quit()
  expect desk.lines_after("")[0].starts_with(" Stone 77  Port Ellery 09:20 → ")
  expect desk.lines_after("")[1].starts_with("▸Otterby 09:54, no stop")
}

test "each offer is brought into sight at any zoom, with its first wait marked" {
  var desk = Desk(sample.railway())
  _ = desk.press(each("", "zz", "xx") + "g\r")
  for _ in 0..4 {
    :previewing(:paths(offers)) = copy desk.app.mode else panic("it's previewing")
    expect desk.press("").contains("+{offers.path.waits()[0].extra}")
    _ = desk.press("\t")
  }

  expect desk.press("").count("Stone 77") == 2
}

test "an offer shows its wait in the loop" {
  var desk = desk_at_b([freight(), express()])
  expect desk.press("g\r").contains(each("▸B 10:09-10:11, 2 min in the loop (2 waiting)", "+2"))
  expect desk.offers() == ["09:49 → 10:31, 2", "10:21 → 11:01, 0"]
}

test "a stop that one path has moved to the loop is back on the main line in the next" {
  var desk = desk_at_b([stopping(freight(), 1, 5), express()])
  _ = desk.press("g\r")
  expect desk.offers() == ["09:46 → 10:31, 0", "10:21 → 11:06, 0"]
  expect desk.press("\r").contains("▸B 10:06-10:11, 5 min in the loop (diverted)")
  expect desk.press("g\r\t\r").contains("▸B 10:41-10:46, 5 min on the main line  km")
}

test "a wait goes when its cause has, unless the planner has made it the train's own" {
  var desk = desk_at_b([freight(), express()])
  _ = desk.press(asking("09:40"))
  expect desk.offers() == ["09:40 → 10:31, 11"]
  expect desk.press("\r\td").contains("Deleted Express.")
  (keys, offer, at_b) = each(
    ("", "09:40 → 10:20, 0", "▸B 10:00, no stop, on the main line  km"),
    ("+", "09:40 → 10:32, 0", "▸B 10:00-10:12, 12 min in the loop  km"),
  )
  expect desk.press(keys + asking("09:40")).contains(at_b) and desk.offers() == [offer]
}

test "a path may run through a loop without stopping" {
  var desk = desk_at_b([freight(), stopping(service("Parcels", 1, 2, 540), 1, 120)])
  expect desk.press(asking("09:40", 0)).contains("▸B 10:00, no stop, in the loop (diverted)")
  expect desk.offers() == ["09:40 → 10:20, 0"]
}

test "a path may run past midnight, and other trains' conflicts stay flagged" {
  var desk = desk_at_b([
    Train { ..freight(), start: 1410 },
    Train { ..express(), start: 1430 },
    service("First", 0, 2, 900),
    service("Second", 0, 2, 905),
  ])
  flag = each(
    " 2 conflicts ",
    "◀",
    "X 15:05-15:10 First and Second between A and B",
    "X 15:15-15:20 First and Second between B and C",
  )
  expect desk.press("g\r").contains(flag) and desk.offers() == ["23:39 → 00:21+1, 2"]
  expect desk.press("\r").contains(flag) and desk.app.day().plan.trains[0].start == 1419
}

test "accepting the path that a train is already on leaves nothing to undo" {
  var desk = desk_at_b([freight()])
  expect desk.press("g\r").starts_with(" No conflicts  if accepted  1 train")
  expect desk.press("\r").contains("Freight is already on that path.")
  expect desk.press("u").contains("nothing to undo")
}

test "a path replaces even the waits at stations that the train no longer reaches" {
  var desk = Desk(sample.railway())
  _ = desk.press("p\r")
  desk.app.focus.train = 25
  _ = desk.press("e{down}{clear}Tarn\r")
  expect desk.app.day().plan.trains[25].calls[0].waiting > 0
  _ = desk.press("g\r\r")
  expect desk.app.day().plan.trains[25].calls[0] == Call {}
}

// The numbers are worked out here from the two plans, and not taken from the offer.
test "any offer that's accepted is as it was shown, is clear, and changes only that train's waits" (
  seed: u64,
  presses: u8,
) {
  before = partly_waits(uneven_railway(seed), seed)
  var desk = Desk(before)
  at = desk.app.focus.train
  var screen = desk.press(each("g\r", asking(words.clock(before.trains[at].start), 5)))
  if desk.app.mode is :previewing(:paths(_)) { screen = desk.press("\t".repeat(presses % 4)) }
  _ = desk.press("\r")
  after = desk.app.day()
  if screen.contains("There's no path") {
    expect after.plan == before
    return
  }

  train = after.plan.trains[at].value
  expect after.plan == before.with_train(at, Train {
    ..before.trains[at].value,
    start: train.start,
    calls: train.calls,
  })

  expect train.calls.map(call => call.own()) == before.trains[at].calls.map(call => call.own())
  expect not after.conflicts.any(conflict => conflict.involves(at))

  arrival = departure(after, at, train.destination) - train.calls[train.destination].minutes
  waiting =
    train.calls.sum(call => call.minutes) - before.trains[at].calls.sum(call => call.own().minutes)
  expect screen.contains(
    "{words.clock(train.start)} → {words.clock(arrival)}, {waiting} min waiting"
  )
}
