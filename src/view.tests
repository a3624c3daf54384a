// The screen as a whole. The tests of each subject are in view_tests/.
import ./fixtures { meeting }
import ./sample
import ./view_tests/desks { Desk, escape }

test "the sample opens on the freight that has to be fitted in" {
  var desk = Desk(sample.railway())
  expect desk.press("").contains(each("3 conflicts", "Stone 77  Port Ellery 09:20 → Highmoor"))
}

test "? shows the keys" {
  var desk = Desk(meeting(600))
  expect desk.press("?").contains(each("next conflict", "g           find a path"))
  expect not desk.press(escape).contains("next conflict")
}

test "q closes a timetable or the help, and doesn't quit" {
  var desk = Desk(sample.railway())
  at_first = desk.press("")
  expect desk.press(each("t", "?")) != at_first
  expect desk.press("q") == at_first and not desk.session.has_quit()
}

test "s says that the timetables are a draft only while there are conflicts" {
  var desk = Desk(sample.railway())
  expect desk.press("s")
    .lines()
    .map(line => line.trim())
    .join(" ")
    .contains("Saved plan.json and timetables.txt, which is marked as a draft for its conflicts.")
  expect desk.press("p\rs").contains("Saved plan.json and timetables.txt.")
}

test "a screen of any size can be drawn" (columns: u8, rows: u8) {
  var desk = Desk(sample.railway(), (columns, rows % 64))
  _ = desk.press(each("t", "g", "g\r"))
}

test "a wider screen has more hints, and none is cut short" {
  var narrow = Desk(meeting(600)), wide = Desk(meeting(600), (120, 24))
  expect narrow.press("").trim().ends_with("q quit") and wide.press("").contains("u undo")
}

test "the count of conflicts shows even if there's no room for the chart" {
  var desk = Desk(sample.railway(), (20, each(2..12)))
  expect desk.press("").contains("3 conflicts")
}

test "the help lists 1 to 5, and all of it fits 80 by 24" {
  var desk = Desk(meeting(600))
  screen = desk.press("?")
  expect screen.contains(
    each("Keys (Esc closes this)", "1-5         show the trains", "out of sight.", "╰")
  )
  for (_, action) in help_lines { expect screen.contains(action) }
}
