// Station timetables, as plain text.
import unicode
import ./journey { Minute, Visit }
import ./plan { Train }
import ./schedule { Schedule }
import ./words

// The times that a row shows. They leave out any stop at either end of the train's run.
type Times =
  | starts(departure: Minute)
  | passes(Minute)
  | stops(arrival: Minute, departure: Minute)
  | ends(arrival: Minute)

fn Times.of(train: Train, station: Size, visit: Visit) -> Times {
  if station == train.origin { return :starts(visit.departure) }
  if station == train.destination { return :ends(visit.arrival) }
  if visit.arrival == visit.departure { return :passes(visit.arrival) }
  :stops(visit.arrival, visit.departure)
}

// The first and the last. A row with one time uses it for both.
fn Times.span(self) -> (Minute, Minute) {
  match self {
    :starts(only) | :passes(only) | :ends(only) => (only, only)
    :stops(arrival, departure) => (arrival, departure)
  }
}

// For the columns Arrives and Departs.
fn Times.cells(self) -> (Text, Text) {
  match self {
    :starts(departure) => ("starts", words.clock(departure))
    :passes(minute) => ("passes", words.clock(minute))
    :stops(arrival, departure) => (words.clock(arrival), words.clock(departure))
    :ends(arrival) => (words.clock(arrival), "ends")
  }
}

// `train` is an index in the plan, which keeps its trains in the order that they were added.
data Row { train: Size, times: Times, in_loop: Bool }

fn rows_at(day: Schedule, station: Size) -> List<Row> {
  // Reading down, the first time never goes back.
  claim every lower in 0..result.size {
    every upper in 0..lower { result[upper].times.span().0 <= result[lower].times.span().0 }
  }

  // The last time breaks a tie, and then the order of the plan's trains.
  claim every at in 1..result.size {
    (result[at - 1].times.span(), result[at - 1].train)
      < (result[at].times.span(), result[at].train)
  }

  // Each train that visits the station has one row, and there are no other rows.
  claim every train: Size {
    visits = train < day.journeys.size and day.journeys[train].visit(station) is not none
    result.count(row => row.train == train) == if visits { 1 } else { 0 }
  }

  // A row has its own train's times and track at this station.
  claim every row in result { is_true_to_its_train(row, day, station) }

  var rows = List<Row>()
  for train, journey in day.journeys {
    // Without these the proof takes a long search.
    invariant every lower in 0..rows.size {
      rows[lower].train < train
        and every upper in 0..lower { rows[upper].train < rows[lower].train }
    }

    invariant every each: Size {
      rows.count(row => row.train == each)
        == if each < train and day.journeys[each].visit(station) is not none { 1 } else { 0 }
    }

    visit = journey.visit(station) else continue
    times = Times.of(day.plan.trains[train].value, station, visit)
    rows.push(Row { train, times, in_loop: visit.in_loop })
  }

  rows.sorted_by(row => (row.times.span(), row.train))
}

spec fn is_true_to_its_train(row: Row, day: Schedule, station: Size) -> Bool {
  opaque
  train = day.plan.trains.get(row.train) else return false
  visit = day.journeys.get(row.train)?.visit(station) else return false
  is_on_its_way = station != train.origin and station != train.destination

  // These are what the rows are ordered by.
  first = if station == train.origin { visit.departure } else { visit.arrival }
  last = if station == train.destination { visit.arrival } else { visit.departure }
  row.times.span() == (first, last) and row.in_loop == visit.in_loop and match row.times {
    :starts(departure) => station == train.origin and departure == visit.departure
    :ends(arrival) => station == train.destination and arrival == visit.arrival
    :passes(minute) => is_on_its_way and minute == visit.arrival and minute == visit.departure
    :stops(arrival, departure) => is_on_its_way
      and arrival == visit.arrival
      and departure == visit.departure
      and arrival < departure
  }
}

// A row as it's printed.
data Line {
  arrives: Text,
  departs: Text,
  train: Text,
  from: Text,
  to: Text,
  track: Text,
  has_conflict: Bool = false,
}

const heading = Line {
  arrives: "Arrives",
  departs: "Departs",
  train: "Train",
  from: "From",
  to: "To",
  track: "Track",
}

// One station's timetable, before it's laid out in columns.
pub type Sheet { lines: List<Line> }

// Every train that's at this station, in order of the times that are shown.
pub fn Sheet.of(day: Schedule, station: Size) -> Sheet {
  plan = day.plan
  in_conflict = Set.of(day.conflicts.flat_map(conflict => [conflict.train, conflict.other]))
  lines = rows_at(day, station).map(row => {
    train = plan.trains[row.train]
    (arrives, departs) = row.times.cells()
    Line {
      arrives,
      departs,
      train: train.name,
      from: plan.stations[train.origin].name,
      to: plan.stations[train.destination].name,
      track: if row.in_loop { "loop" } else { "main" },
      has_conflict: in_conflict.has(row.train),
    }
  })

  Sheet { lines }
}

// The heading, and then the rows.
pub fn Sheet.text(self) -> Text {
  if @lines.is_empty() { return "No trains.\n" }
  unicode.format_table([heading.cells()] + @lines.map(line => line.cells()), [])
}

fn Line.cells(self) -> List<Text> {
  var cells: List<Text> = [@arrives, @departs, @train, @from, @to, @track]
  if @has_conflict { cells.push("conflict") }
  cells
}

// Shortens names until the rows fit in this many columns, or no name is wider than its heading.
pub fn Sheet.fitted(self, columns: Int) -> Sheet {
  widest = @text().lines()[1..].map(row => unicode.display_width(row)).max() else return self
  if widest <= columns { return self }

  least = NameWidths.of([heading])
  room = NameWidths.of([heading] + @lines).narrowed(widest - columns, least)
  lines = @lines.map(line => Line {
    ..line,
    train: unicode.truncate(line.train, room.train),
    from: unicode.truncate(line.from, room.from),
    to: unicode.truncate(line.to, room.to),
  })

  Sheet { lines }
}

// How many terminal columns each column of names takes.
data NameWidths { train: Size, from: Size, to: Size }

fn NameWidths.of(lines: [Line]) -> NameWidths {
  var widths = NameWidths { train: 0, from: 0, to: 0 }
  for line in lines {
    widths.train = max(widths.train, unicode.display_width(line.train))
    widths.from = max(widths.from, unicode.display_width(line.from))
    widths.to = max(widths.to, unicode.display_width(line.to))
  }

  widths
}

fn NameWidths.total(self) -> Int { @train + @from + @to }

// Gives up `excess` columns, as far as `least` allows. Of From and To, the wider gives way first.
fn NameWidths.narrowed(self, excess: Size, least: NameWidths) -> NameWidths {
  require least.train <= @train, least.from <= @from, least.to <= @to
  claim result.total() == max(@total() - excess, least.total())
  claim least.train <= result.train <= @train
    and least.from <= result.from <= @from
    and least.to <= result.to <= @to

  // The train's name is shortened only once From and To have nothing left to give.
  claim if result.train < @train { result.from == least.from and result.to == least.to }

  // From has half of what's left for the two, or as near to half as both of their limits allow.
  ends = max(@from + @to - excess, least.from + least.to)
  from = ends.ceil_div(2).clamp(max(least.from, ends - @to), min(@from, ends - least.to))
  NameWidths { train: max(@total() - excess - ends, least.train), from, to: ends - from }
}

fn of_station(day: Schedule, station: Size) -> Text { Sheet.of(day, station).text() }

// A plan that still has conflicts says so at the top, so that nobody takes it for a finished one.
pub fn of_all_stations(day: Schedule) -> Text {
  var sections = List<Text>()
  if not day.conflicts.is_empty() {
    sections.push("DRAFT: this plan has {day.conflicts.size.with_noun("conflict", "conflicts")}.\n")
  }

  for at, station in day.plan.stations {
    sections.push("{station.name} (km {words.kilometers(station.position)})\n{of_station(day, at)}")
  }

  sections.join("\n")
}
