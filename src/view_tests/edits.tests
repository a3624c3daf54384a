// Changing the plan by hand, with single keys and in forms, and what that does to a wait.
import ../fixtures { meeting, railway, service, stopping }
import ../plan { Call }
import ../sample
import ./desks { Desk, clear, desk_at_b, down, escape, up }

test "a change that can't be made says why, and leaves nothing to undo" {
  var desk = Desk(railway([0, 500, 500], [service("X", 0, 1, 5)]))
  expect desk.press("<").contains("must start between 00:00 and 23:59")
  expect desk.press("-").contains("It doesn't stop here.")
  expect desk.press("l").contains("A has no loop.")
  expect desk.press(down + down + "+").contains("X doesn't go to C.")
  expect desk.press("u").contains("nothing to undo")
}

test "= lengthens a stop as + does, and undo says so" {
  var desk = Desk(sample.railway())
  expect desk.lines_after("=")[1].starts_with("▸Port Ellery 09:20-09:21, 1 min on the main line")
  expect desk.press("u").contains("Undone: make Stone 77 stop 1 min at Port Ellery.")
}

test "a stop of a whole day can't be lengthened" {
  var desk = desk_at_b([stopping(service("Goods", 0, 2, 600), 1, 1440, true)])
  expect desk.lines_after("")[1].starts_with("▸B 10:10-10:10+1, 1440 min in the loop")
  expect desk.press("+").contains("A stop can't last over a day.")
  expect desk.press("u").contains("nothing to undo")
}

test "a train's speed is edited in a form, which stays open until it's right" {
  var desk = Desk(meeting(600))
  expect desk.press("e" + down.repeat(5) + clear + "0\r").contains("must be a whole number")
  expect desk.press(clear + "120\r").contains("C 10:04 → A 10:14  200 m, 120 km/h")
  expect desk.press("u").contains("Undone: edit East.")
}

test "a form that's canceled or untouched changes nothing" {
  var desk = Desk(meeting(600))
  _ = desk.press(each("eqd" + escape, "e\r"))
  expect desk.press("u").contains("nothing to undo") and not desk.session.has_quit()
}

test "trains can be added, and all of them deleted" {
  var desk = Desk(meeting(600))
  expect desk.press("a\r").contains("Freight 1  A 10:10 → C 10:30")
  expect desk.press("ddd").contains("There are no trains yet.")
  _ = desk.press("de>+l\tpgcfz")
  expect desk.press("uuu").contains("3 trains")
}

test "the first train on a bare line is a freight from end to end" {
  var desk = Desk(sample.bare_line())
  expect desk.lines_after("a\r")[0].trim()
    == "Freight 1  West End 08:00 → East End 08:20  400 m, 60 km/h, priority 4"
  expect desk.press("c").contains("There are no conflicts.")
}

test "a station that's added after the last is 10 km on, and has no trains" {
  var desk = Desk(sample.railway())
  expect desk.press(down.repeat(6) + "A")
    .contains(each("Position (km)        84 ", "Loop (m, 0 if none)  500 "))
  expect desk.lines_after("Quarry\r")[1] == "▸Quarry isn't on this train's run  km 84, loop 500 m"
  expect desk.press("t").contains("No trains.")
}

test "a station can be added, edited and deleted" {
  var desk = Desk(meeting(600))
  expect desk.press("AMoor\r").contains("▸Moor 10:09, no stop, on the main line  km 15, loop 500 m")
  expect desk.press("E" + down + down + clear + "150\r").contains("loop 150 m (too short)")
  expect desk.press("D").contains("Deleted Moor.") and desk.app.day().plan == meeting(600)
  expect desk.press("D").contains("West starts or ends at C.")
}

// West has a stop of its own on B's main line, and `p` has made it wait there for East.
fn after_waiting(own_minutes: plan.StopMinutes) -> Desk {
  day = meeting(600, [0, 500, 0])
  var desk = Desk(day.with_train(0, stopping(day.trains[0].value, 1, own_minutes)))
  _ = desk.press("p\r")
  desk
}

test "the station's line says how much of a stop is waiting, also after undo and redo" {
  var desk = after_waiting(2)
  expect desk.press("").contains("▸B 10:10-10:15, 5 min in the loop (3 waiting)  km 10")
  expect desk.press("u").contains("▸B 10:10-10:12, 2 min on the main line  km 10")
  expect desk.press("r").contains("▸B 10:10-10:15, 5 min in the loop (3 waiting)  km 10")
}

test "the station's line says so if a wait has only changed the track" {
  var desk = after_waiting(5)
  expect desk.press("").contains("▸B 10:10-10:15, 5 min in the loop (diverted)  km 10")
}

test "+, - or l makes the whole stop and its track the train's own" {
  var desk = after_waiting(2)
  (key, minutes, in_loop) = each(("+", 6, true), ("-", 4, true), ("l", 5, false))
  expect not desk.press(key).contains("waiting")
  expect desk.app.day().plan.trains[0].calls[1] == Call { minutes, in_loop }
  expect desk.press("u").contains("(3 waiting)")
}

test "a wait stays a wait when its train is moved or edited, or the route changes" {
  var desk = after_waiting(2)
  _ = desk.press(each(">", "e2\r", "E2\r", "AMoor\r" + up, up + "+" + down))
  expect desk.app.history.past.size == 2 and desk.press("").contains("(3 waiting)")
}
