// Selecting trains, stations and conflicts, and zooming and scrolling.
import ../fixtures { meeting, railway, service }
import ../sample
import ./desks { Desk, down, up }

test "Tab goes through the trains in order of time, and brings each into sight" {
  var desk = Desk(
    railway(
      [0, 0],
      [service("Noon", 0, 1, 720), service("Late", 0, 1, 1400), service("Early", 0, 1, 5)],
    )
  )
  expect desk.press("\t").count("Late") == 2
  expect desk.press("\t").count("Early") == 2
  expect desk.press("\x1b[Z").count("Late") == 2
}

test "the arrows select a station, and stop at the ends of the line" {
  var desk = Desk(meeting(600))
  expect desk.press(up.repeat(5)).contains("▸A 10:24, no stop")
  expect desk.press(down.repeat(5)).contains("▸C 10:04, no stop")
}

test "c steps through the conflicts, and comes round again" {
  var desk = Desk(sample.railway())
  _ = desk.press("cc")
  expect desk.app.conflict == 2
  _ = desk.press("c")
  expect desk.app.conflict == 0
}

test "zooming and scrolling never hide a conflict" {
  var desk = Desk(meeting(600))
  expect desk.press("z".repeat(20)).contains("1 min per column")
  expect desk.press("]]]").contains("◀")
  expect desk.press("[".repeat(99)).contains("▶")
  expect desk.press("x".repeat(20)).count("X") == 2
}

test "zooming in centers on the selected train, unless it's out of sight" {
  var desk = Desk(meeting(600))
  expect desk.app.focus.middle == 610
  _ = desk.press("z")
  expect desk.app.focus.middle == 614  // East is at B then.

  _ = desk.press("]]]]")
  scrolled_to = desk.app.focus.middle
  expect desk.press("z").contains("1 min per column") and desk.app.focus.middle == scrolled_to
}

test "f fits the whole day" {
  var desk = Desk(sample.railway())
  expect desk.press("f").contains(each("06:00", "18:00"))
}
