// How conflicts show, as trains are moved and as they draw into stations.
import ../fixtures { meeting, railway, service, stopping }
import ../plan { Plan, TimeOfDay, Train }
import ./desks { Desk, left, right }

test "a conflict is described below the chart" {
  var desk = Desk(meeting(600))
  expect desk.press("").contains("10:10-10:14 West and East between B and C")
}

test "a conflict goes out as a train is moved clear, and lights up as it's moved back" {
  var desk = Desk(meeting(600))
  expect desk.press(">" + right.repeat(6)).contains("2 conflicts")
  expect desk.press(right).contains("No conflicts")
  expect desk.press(left + "<").contains("1 conflict")
}

test "a crossing can be made by hand, with a stop in the loop" {
  var desk = Desk(meeting(600))
  expect desk.press("\t+++++").contains("10:14 West and East on the main line at B")
  expect desk.press("l").contains(each("No conflicts", "10:10-10:15, 5 min in the loop"))
}

// It stands at B from 10:10 to 10:55.
fn local(in_loop: Bool = true) -> Train {
  Train { ..stopping(service("Local", 0, 2, 600), 1, 45, in_loop), priority: 1 }
}

// It takes 40 minutes from each station to the next, and 3 to go its own length.
fn slow(origin: Size, destination: Size, start: TimeOfDay) -> Train {
  Train { ..service("Slow", origin, destination, start), length: 750, speed: 15, priority: 5 }
}

fn with_slow_in_the_loop(train: Train) -> Plan {
  railway([800, 800, 800], [local(), stopping(train, 1, 10, true)])
}

test "a slow train that draws into a taken loop is flagged, and keeps its times" {
  var desk = Desk(with_slow_in_the_loop(slow(0, 2, 616)))
  expect desk.press("")
    .contains(each(" 1 conflict ", "X 10:53-10:55 Local and Slow in the loop at B"))
  expect desk.press("t").contains("10:56    11:06    Slow")
}

test "a slow train is clear if it begins to draw in a minute after the other has left" {
  var desk = Desk(with_slow_in_the_loop(slow(0, 2, 618)))
  expect desk.press("").contains(each(" 1 conflict ", "X 10:55 Local and Slow in the loop at B"))
  expect desk.press(right).contains("No conflicts")
}

test "p holds a slow train until it can draw into a free loop" {
  var desk = Desk(with_slow_in_the_loop(slow(0, 1, 612)))
  expect desk.press("")
    .contains(each(" 1 conflict ", "X 10:49-10:55 Local and Slow in the loop at B"))
  expect desk.press("p")
    .contains(each("No conflicts  if accepted", "1/1 10:12-10:19 Slow waits in A loop, +7 min"))
}

test "a train that's longer than the loop draws in for the loop's length, on the main line too" {
  var desk = Desk(railway([800, 400, 800], [local(in_loop: false), slow(0, 1, 616)]))
  expect desk.press("")
    .contains(each(" 1 conflict ", "X 10:55 Local and Slow on the main line at B"))
  expect desk.press(right).contains("No conflicts")
}

test "a train doesn't draw into its origin" {
  var desk = Desk(with_slow_in_the_loop(slow(1, 0, 656)))
  expect desk.press("").contains("No conflicts")
}
