import ./fixtures { Trip, of_trips, railway, service, stopping }
import ./plan { Plan, Train }

test "each station lists its trains in order of time" {
  trains = [service("East", 2, 0, 1424), stopping(service("West", 0, 2, 1420), 1, 5, true)]
  expect of_all_stations(Schedule.of(railway([0, 500, 0, 0], trains))) == """
    A (km 0)
    Arrives  Departs  Train  From  To  Track
    starts   23:40    West   A     C   main
    00:04+1  ends     East   C     A   main

    B (km 10)
    Arrives  Departs  Train  From  To  Track
    23:50    23:55    West   A     C   loop
    passes   23:54    East   C     A   main

    C (km 20)
    Arrives  Departs  Train  From  To  Track
    starts   23:44    East   C     A   main
    00:05+1  ends     West   A     C   main

    D (km 30)
    No trains.

    """
}

test "a plan with a conflict is marked as a draft, and so are the trains in it" {
  trains = [service("P", 0, 1, 0), service("Q", 1, 0, 5), service("R", 0, 1, 100)]
  text = of_all_stations(Schedule.of(railway([0, 0], trains)))
  expect text.starts_with("DRAFT: this plan has 1 conflict.\n")
  expect text.count("main   conflict") == 4
}

// The first three columns of a station's rows, on a line of three stations that all have loops.
fn listed(trains: [Train], station: Size) -> List<Text> {
  text = of_station(Schedule.of(railway([500, 500, 500], trains)), station)
  text.lines()[1..].map(line => line.words().list()[..3].join(" "))
}

test "a train that stands at its origin is listed by when it leaves" {
  trains = [stopping(service("Goods", 0, 2, 600), 0, 30, true), service("Flyer", 0, 2, 610)]
  expect listed(trains, 0) == ["starts 10:10 Flyer", "starts 10:30 Goods"]
}

test "a train that stands on its way is listed by when it arrives" {
  trains = [stopping(service("Goods", 0, 2, 600), 1, 30, true), service("Flyer", 0, 2, 615)]
  expect listed(trains, 1) == ["10:10 10:40 Goods", "passes 10:25 Flyer"]
}

test "a train that passes comes before one that's still standing at its origin" {
  trains = [stopping(service("Goods", 1, 2, 600), 1, 20, true), service("Flyer", 2, 0, 600)]
  expect listed(trains, 1) == ["passes 10:10 Flyer", "starts 10:20 Goods"]
}

test "a time after midnight comes after every time of the plan's own day" {
  trains = [
    stopping(service("Goods", 0, 2, 1420), 0, 30, true),
    service("Last", 2, 0, 1410),
    service("Early", 0, 2, 5),
  ]
  expect listed(trains, 0) == ["starts 00:05 Early", "23:50 ends Last", "starts 00:10+1 Goods"]
}

test "of two rows with the same times, the train that was added first comes first" {
  flyer = service("Flyer", 2, 0, 600)
  goods = stopping(service("Goods", 0, 2, 600), 0, 20, true)
  expect listed([flyer, goods], 0) == ["10:20 ends Flyer", "starts 10:20 Goods"]
  expect listed([goods, flyer], 0) == ["starts 10:20 Goods", "10:20 ends Flyer"]
  expect of_station(Schedule.of(railway([500, 500, 500], [flyer, goods])), 0).count("conflict") == 2
}

test "the last time that a row shows breaks a tie, and a stop at the end of a run isn't shown" {
  through = stopping(service("Through", 0, 2, 600), 1, 5)
  ending = stopping(service("Ending", 2, 1, 600), 1, 30, true)
  expect listed([through, ending], 1) == ["10:10 ends Ending", "10:10 10:15 Through"]
}

// Reads a cell such as 00:10+1 as staff would. A word such as "starts" isn't a time.
fn printed_minute(cell: Str) -> Int? {
  (clock, days_later) = cell.cut('+')
  days = if days_later is some(digits) { try digits.to_int() } else { 0 }
  days * 24 * 60 + try words.read_time(clock)
}

test "a printed timetable has each of the station's trains once, in order of the printed times" (
  trips: List<Trip>,
) {
  plan = of_trips(trips)
  day = Schedule.of(plan)
  for station in 0..plan.stations.size {
    var printed = List<(Int, Int, Int)>()
    for line in of_station(day, station).lines()[1..] {
      cells = line.words().list()
      times = cells[..2].filter_map(cell => printed_minute(cell))
      train = plan.trains.find_where(each => each.name == cells[2]) else panic("no such train")
      printed.push((times[0], times[times.size - 1], train))
    }

    expect printed == printed.sorted()
    for at, train in plan.trains {
      is_on_run =
        train.origin <= station <= train.destination or train.destination <= station <= train.origin
      expect printed.count(row => row.2 == at) == if is_on_run { 1 } else { 0 }
    }
  }
}

// The row that a train should have, from the plan alone, with its times in minutes. Each stretch
// takes these trains 10 minutes.
fn expected_row(plan: Plan, train: Train, station: Size) -> Text {
  step = (train.destination - train.origin).sign()
  var arrival = Int(train.start), at = Int(train.origin)
  while at != station {
    arrival += train.calls[at].minutes + 10
    at += step
  }

  call = train.calls[station]
  departure = arrival + call.minutes
  (arrives, departs): (Text, Text) = if station == train.origin {
    ("starts", "{departure}")
  } else if station == train.destination {
    ("{arrival}", "ends")
  } else if call.minutes == 0 {
    ("passes", "{departure}")
  } else {
    ("{arrival}", "{departure}")
  }

  (from, to) = (plan.stations[train.origin].name, plan.stations[train.destination].name)
  "{arrives} {departs} {train.name} {from} {to} {if call.in_loop { "loop" } else { "main" }}"
}

test "each printed row has its own train's times, ends and track" (trips: List<Trip>) {
  plan = of_trips(trips)
  day = Schedule.of(plan)
  for station in 0..plan.stations.size {
    for line in of_station(day, station).lines()[1..] {
      cells = line.words()
        .map(cell => if printed_minute(cell) is some(minute) { "{minute}" } else { "{cell}" })
      train = plan.trains.find_where(each => each.name == cells[2]) else panic("no such train")
      expect cells[..6].join(" ") == expected_row(plan, plan.trains[train].value, station)
      expect (cells[6..] == ["conflict"])
        == day.conflicts.any(each => each.train == train or each.other == train)
    }
  }
}

test "every minute of a long run is printed so that it reads back" {
  for minute in 0..11 * 24 * 60 { expect printed_minute(words.clock(minute)) == minute }
}
