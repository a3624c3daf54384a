// Previewing, accepting and discarding the waits that `p` proposes.
import ../fixtures { Loop, Sketch, railway, service, sketched, stopping }
import ../plan { Train }
import ../sample
import ../words
import ./desks { Desk, departure, escape, knock_on }

test "p previews how the delay spreads, and changes nothing yet" {
  var desk = Desk(knock_on())
  expect desk.press("p").contains(
    each(
      "No conflicts  if accepted, down from 1",
      "Delay 9 min  West +5  Next +4",
      "▸1/2 10:10-10:15 West waits in B loop, +5 min",
    )
  )
  expect desk.press("\t").contains("▸2/2 10:22-10:26 Next waits in C loop, +4 min")

  // The keys that change the plan do nothing during a preview.
  _ = desk.press(">+lu")
  expect desk.press(escape).contains(" 1 conflict ") and desk.app.day().plan == knock_on()
  expect desk.press("u").contains("nothing to undo")
}

test "n and N go round the waits, and q discards them and leaves the last one's train selected" {
  var desk = Desk(sample.railway())
  last = "▸3/3 11:39-11:41 Timber 62 waits in Skerrow loop"
  expect desk.press("pN").contains(last)
  expect desk.press("n").contains("▸1/3 ") and desk.press("N").contains(last)
  expect desk.heading_after("q").starts_with("3 conflicts") and not desk.session.has_quit()
  expect desk.selected_after("") == "Timber 62"
  expect desk.lines_after("")[1].starts_with("▸Skerrow 11:39, no stop")
}

test "discarding a proposal leaves the chart where it was scrolled to" {
  var desk = Desk(sample.railway())
  times = desk.press("p]]]]").lines()[1]
  expect desk.press(escape).lines()[1] == times
}

test "an accepted proposal is what was previewed, and is undone in one step" {
  var desk = Desk(knock_on())
  _ = desk.press("p")
  previewed = desk.app.day().plan
  expect desk.press("\r").contains("No conflicts") and desk.app.day().plan == previewed
  expect desk.press("u").contains("Undone: accept 2 proposed waits.")
  expect desk.app.day().plan == knock_on()
  expect desk.press("rp").contains("no waits are needed")
}

// The waits and the delays are worked out here from the two plans, and not taken from the proposal.
test "the preview shows just the waits and delays that accepting adds" (
  loops: [Loop; 5],
  sketches: List<Sketch>,
) {
  var desk = Desk(sketched(loops, sketches.first_items(5)), (120, 24))
  before = copy desk.app.day()
  var screens: List<Text> = [desk.press("p")]
  :previewing(:proposal(proposed)) = copy desk.app.mode else return
  for _ in 1..proposed.proposal.waits.size { screens.push(desk.press("\t")) }
  _ = desk.press("\r")
  after = desk.app.day()

  var total = 0, wait_count = 0
  for at, train in after.plan.trains {
    late = departure(after, at, train.destination) - departure(before, at, train.destination)
    total += late
    expect screens[0].contains(" {train.name} +") == (late > 0)
    expect late == 0 or screens[0].replace("\n", " ").contains(" {train.name} +{late} ")
    for station, call in train.calls {
      booked = before.plan.trains[at].calls[station]
      if call == booked { continue }
      wait_count += 1
      leaves = departure(after, at, station)
      line = "{words.period(leaves - call.minutes, leaves)} {train.name} waits in {after.plan.stations[station].name} loop, +{call.minutes - booked.minutes} min, ends {late} min late"
      expect screens.any(screen => screen.contains(line))
    }
  }

  expect screens[0].contains(" Delay {total} min") and screens.size == wait_count
}

test "a preview may take a train through a loop without stopping" {
  parked = Train { ..stopping(service("Parked", 1, 2, 600), 1, 60), length: 600 }
  var desk = Desk(railway([0, 500, 0], [service("West", 0, 2, 600), parked]))
  expect desk.press("p").contains("▸1/1 10:10 West waits in B loop, +0 min, ends 0 min late")
  expect desk.press("\r")
    .contains(each("No conflicts", "▸B 10:10, no stop, in the loop (diverted)"))
}

test "p says so if the search finds nothing" {
  var desk = Desk(railway([0, 0], [service("West", 0, 1, 0), service("East", 1, 0, 0)]))
  expect desk.press("p").contains("The search found no waits") and desk.app.mode is :charting
}
