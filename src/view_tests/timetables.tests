// A station's timetable, as `t` shows it.
import unicode
import extra/tui
import ../fixtures {
  Trip, crossing, highland_crossing, meeting, of_trips, railway, renamed, service,
}
import ../sample
import ../timetable
import ./desks { Desk, dialog_lines, down, escape, up }

test "t shows the selected station's timetable" {
  var desk = Desk(meeting(600))
  expect desk.press("t").contains("passes   10:14    East")
  expect not desk.press(escape).contains("passes")
}

// Whether each of these rows is on the line below the one before.
fn shows_together(screen: Str, rows: [Str]) -> Bool {
  lines = screen.lines()
  top = lines.find_where(line => line.contains(rows[0])) else return false
  top + rows.size <= lines.size and every at in 0..rows.size { lines[top + at].contains(rows[at]) }
}

test "t shows the freight in its place, once it's fitted in and after an undo" {
  var desk = Desk(sample.railway())
  expect shows_together(desk.press("p\rs" + up.repeat(6) + "t"), [
    "starts   08:15    Local 23",
    "09:23    ends     Express 2",
    "10:00    ends     Local 24",
    "starts   10:05    Local 25",
    "starts   10:16    Stone 77",
    "11:24    ends     Local 26",
  ])
  expect shows_together(desk.press("tust"), [
    "starts   08:15    Local 23",
    "starts   09:20    Stone 77",
    "09:23    ends     Express 2",
  ])
}

test "t shows the rows that are saved, in the same order" (trips: List<Trip>) {
  var desk = Desk(of_trips(trips), (70, 44))
  _ = desk.press(up + up)
  saved = timetable.of_all_stations(desk.app.day())
  for section in saved.split_text("\n\n").list().last_items(3) {
    expect dialog_lines(desk.press("t")) == section.lines()[1..].map(line => "{line}")
    _ = desk.press("t" + down)
  }
}

test "t shortens From and To, to keep the track and the conflict in sight" {
  var desk = Desk(highland_crossing())
  expect dialog_lines(desk.press("t")) == [
    "Arrives  Departs  Train                From     To      Track",
    "10:10    10:15    2H83 Morning local   Invern…  Kyle …  loop   conflict",
    "10:20    10:30    6S99 Timber empties  Kyle o…  Inver…  loop   conflict",
  ]
}

test "t shortens a train's name once From and To are as narrow as their headings" {
  stations = ["A", "B", "C"].map(letter => letter.repeat(60))
  var desk = Desk(crossing(stations, ["L".repeat(60), "F".repeat(60)], 1430))
  expect dialog_lines(desk.press("t")) == [
    "Arrives  Departs  Train                       From  To  Track",
    "00:00+1  00:05+1  LLLLLLLLLLLLLLLLLLLLLLLLL…  AAA…  C…  loop   conflict",
    "00:10+1  00:20+1  FFFFFFFFFFFFFFFFFFFFFFFFF…  CCC…  A…  loop   conflict",
  ]
}

test "a timetable that just fits is left whole, and one letter more is shortened" {
  (letters, shown) = each((37, "L".repeat(37)), (38, "L".repeat(36) + "…"))
  var desk = Desk(railway([0, 0], [service("L".repeat(letters), 0, 1, 600)]))
  expect dialog_lines(desk.press("t")) == [
    "Arrives  Departs  Train                                  From  To  Track",
    "starts   10:00    {shown}  A     B   main",
  ]
}

test "a long timetable still scrolls to its last row" {
  trains = List.filled_by(40, at => service("T{at} {"x".repeat(60)}", 0, 1, at * 20))
  var desk = Desk(railway([0, 0], trains))
  expect dialog_lines(desk.press("t" + down.repeat(40))).last()?.contains("13:00    T39 x") == true
}

test "an open timetable follows the terminal's width" {
  var desk = Desk(highland_crossing(), (120, 24))
  whole = "6S99 Timber empties  Kyle of Lochalsh  Inverness         loop   conflict"
  expect desk.press("t").contains(whole)
  desk.session.resize((80, 24))
  expect desk.press("").count("…  loop   conflict") == 2
  desk.session.resize((120, 24))
  expect desk.press("").contains(whole)
}

// The lines of a timetable as cells, each cut from under its heading. The last has any "conflict".
fn under_headings(lines: [Text]) -> List<List<Text>> {
  starts = ["Arrives", "Departs", "Train", "From", "To", "Track"].filter_map(
    heading => lines[0].find_bytes(heading)
  )
  expect starts.size == 6
  lines.map(line => {
    var cells = List.filled(6, Text()), column = 0
    for letter in unicode.graphemes(line) {
      cells[starts.count(start => start <= column) - 1].add(letter)
      column += tui.display_width(letter)
    }

    cells.map(cell => "{cell.trim()}")
  })
}

fn is_whole_or_shortened(shown: Str, name: Str) -> Bool {
  shown == name or (shown.strip_suffix("…") is some(beginning) and name.starts_with(beginning))
}

// A sheet of more than 16 rows has a scroll bar.
test "at 80 columns or more, t shortens nothing but names, and From and To first" (
  trips: List<Trip>,
  names: u64,
  extra_columns: u8,
) {
  columns = each(80, 80 + extra_columns % 100)
  var desk = Desk(renamed(of_trips(trips), names), (columns, 24))
  _ = desk.press(up + up + down)
  file = timetable.of_all_stations(desk.app.day())
  saved = file.split_text("\n\n").list().last_items(2)[0].lines()[1..].map(line => "{line}")
  screen = desk.press("t")
  shown = dialog_lines(screen.replace("┃", " "))
  expect min(saved.size, 17) <= shown.size <= saved.size
  if saved == ["No trains."] { return }

  // A row has the dialog's width, less a margin on each side and the scroll bar's column.
  bottom = screen.lines().first_where(line => line.contains("╰")) else panic("it has a border")
  room = bottom.count("─") - 3
  widest = saved[1..].map(line => tui.display_width(line)).max() else 0
  if widest <= room { expect shown == saved[..shown.size] }

  wholes = under_headings(saved)
  for at, cells in under_headings(shown) {
    whole = wholes[at]
    expect (cells[0], cells[1], cells[5]) == (whole[0], whole[1], whole[5])
    for name in 2..5 { expect is_whole_or_shortened(cells[name], whole[name]) }
    if cells[2] != whole[2] { expect shown[0].ends_with("From  To  Track") }
  }
}
