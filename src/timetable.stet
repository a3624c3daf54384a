// Station timetables, as plain text.
import unicode
import ./schedule { Schedule }
import ./words

// Every train that's at this station, in order of time.
pub fn of_station(day: Schedule, station: Size) -> Text {
  plan = day.plan
  visits = List
    .filled_by(plan.trains.size, at => at)
    .filter_map(at => day.journeys[at].visit(station).map(visit => (at, visit)))
    .sorted_by(((_, visit)) => (visit.arrival, visit.departure))
  if visits.is_empty() { return "No trains.\n" }

  in_conflict = Set.of(day.conflicts.flat_map(conflict => [conflict.train, conflict.other]))
  var rows: List<List<Text>> = [["Arrives", "Departs", "Train", "From", "To", "Track"]]
  for (at, visit) in visits {
    train = plan.trains[at]
    runs_through = visit.arrival == visit.departure
    var row: List<Text> = [
      if station == train.origin {
        "starts"
      } else if runs_through and station != train.destination {
        "passes"
      } else {
        words.clock(visit.arrival)
      },
      if station == train.destination { "ends" } else { words.clock(visit.departure) },
      train.name,
      plan.stations[train.origin].name,
      plan.stations[train.destination].name,
      if visit.in_loop { "loop" } else { "main" },
    ]
    if in_conflict.has(at) { row.push("conflict") }
    rows.push(row)
  }

  unicode.format_table(rows, [])
}

// A plan that still has conflicts says so at the top, so that nobody takes it for a finished one.
pub fn of_all_stations(day: Schedule) -> Text {
  var sections = List<Text>()
  if not day.conflicts.is_empty() {
    sections.push("DRAFT: this plan has {day.conflicts.size.with_noun("conflict", "conflicts")}.\n")
  }

  for at, station in day.plan.stations {
    sections.push("{station.name} (km {words.kilometers(station.position)})\n{of_station(day, at)}")
  }

  sections.join("\n")
}
