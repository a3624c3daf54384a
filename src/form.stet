// Forms: fields of text for the planner to fill in, and what the planner has asked for in them.
import unicode
import ./path { Limits }
import ./plan { Call, Name, Plan, Station, TimeOfDay, Train, refusal }
import ./words

// What a form is about. A new train or station has no index yet.
pub type Subject = train(Size?) | station(Size?) | paths

pub data Field { label: Text, text: Text }
pub data Form { title: Text, subject: Subject, fields: List<Field>, problem: Text = "" }

// What a form asks for, once it's filled in.
pub type Request = change_train(Change) | change_station(Change) | find_paths(Limits)

// The plan as a form leaves it, and the index that the train or the station has there.
pub data Change { plan: Plan, index: Size, label: Text }

pub fn for_train(plan: Plan, at: Size) -> Form {
  train = plan.trains[at].value
  Form { title: "Edit {train.name}", subject: :train(at), fields: train_fields(plan, train) }
}

// A new train is a freight over the whole line, until the planner says otherwise.
pub fn for_new_train(plan: Plan, start: TimeOfDay) -> Form {
  var number = 1
  while plan.trains.any(
    train => unicode.name_key(train.name) == unicode.name_key("Freight {number}")
  ) {
    number += 1
  }

  train = Train {
    name: "Freight {number}",
    origin: 0,
    destination: plan.stations.size - 1,
    start,
    length: 400,
    speed: 60,
    priority: 4,
    calls: [],
  }

  Form { title: "Add a train", subject: :train(none), fields: train_fields(plan, train) }
}

fn train_fields(plan: Plan, train: Train) -> List<Field> {
  [
    Field { label: "Name", text: train.name },
    Field { label: "From", text: plan.stations[train.origin].name },
    Field { label: "To", text: plan.stations[train.destination].name },
    Field { label: "Start", text: words.clock(train.start) },
    Field { label: "Length (m)", text: "{train.length}" },
    Field { label: "Speed (km/h)", text: "{train.speed}" },
    Field { label: "Priority (1 is top)", text: "{train.priority}" },
  ]
}

pub fn for_station(plan: Plan, at: Size) -> Form {
  station = plan.stations[at]
  Form {
    title: "Edit {station.name}",
    subject: :station(at),
    fields: station_fields(station.name, station.position, station.loop_length),
  }
}

// It suggests halfway from station `after` to the next, or 10 km past the end of the line.
pub fn for_new_station(plan: Plan, after: Size) -> Form {
  here = plan.stations[after].position
  position = if plan.stations.get(after + 1) is some(next) {
    (here + next.position) / 2
  } else {
    here + 10_000
  }

  Form {
    title: "Add a station",
    subject: :station(none),
    fields: station_fields("", position, 500),
  }
}

fn station_fields(name: Str, position: Int, loop_length: Int) -> List<Field> {
  [
    Field { label: "Name", text: name },
    Field { label: "Position (km)", text: words.kilometers(position) },
    Field { label: "Loop (m, 0 if none)", text: "{loop_length}" },
  ]
}

pub fn for_path(train: Train) -> Form {
  Form {
    title: "Find a path for {train.name}",
    subject: :paths,
    fields: [
      Field { label: "Earliest start", text: words.clock(train.start) },
      Field { label: "Latest start", text: "23:59" },
      Field { label: "Most waiting (min)", text: "60" },
    ],
  }
}

// Fails with the reason if a field is wrong, or if the plan can't take the change.
pub fn Form.request(self, plan: Plan) -> Request {
  match @subject {
    :train(index) => :change_train(@train_change(plan, index))
    :station(index) => :change_station(@station_change(plan, index))
    :paths => :find_paths(@limits())
  }
}

fn Form.train_change(self, plan: Plan, index: Size?) -> Change {
  if index is some(at) {
    train = @train(plan.stations, plan.trains[at].calls)
    return Change { plan: plan.with_train(at, train), index: at, label: "edit {train.name}" }
  }

  train = @train(plan.stations, List.filled(plan.stations.size, Call {}))
  Change { plan: plan.adding_train(train), index: plan.trains.size, label: "add {train.name}" }
}

fn Form.station_change(self, plan: Plan, index: Size?) -> Change {
  station = @station()
  if index is some(at) {
    return Change { plan: plan.with_station(at, station), index: at, label: "edit {station.name}" }
  }

  Change {
    plan: plan.adding_station(station),
    index: plan.place_for(station.position),
    label: "add {station.name}",
  }
}

fn Form.limits(self) -> Limits {
  [from, until, most_waiting] = @fields else panic("a path has three limits")
  (earliest, latest) = (from.time(), until.time())
  if latest < earliest { fail refusal("{until.label} can't be before the earliest.") }
  Limits { earliest, latest, most_waiting: most_waiting.number(0, path.max_waiting) }
}

fn Form.train(self, stations: [Station], calls: [Call]) -> Train {
  [name, from, to, start, length, speed, priority] = @fields else panic("a train has seven fields")
  Train {
    name: name.name(),
    origin: from.station(stations),
    destination: to.station(stations),
    start: start.time(),
    length: length.number(1, plan.max_length),
    speed: speed.number(1, plan.max_speed),
    priority: priority.number(1, plan.lowest_priority),
    calls,
  }
}

fn Form.station(self) -> Station {
  [name, position, loop_length] = @fields else panic("a station has three fields")
  Station {
    name: name.name(),
    position: words.read_kilometers(position.text.trim())
      else fail refusal("Position must be from -10000 to 10000 km, to the nearest meter."),
    loop_length: loop_length.number(0, plan.max_length),
  }
}

fn Field.name(self) -> Name {
  Name.of(unicode.trim(@text)) else fail refusal("{@label} must be printable, and not blank.")
}

fn Field.time(self) -> TimeOfDay {
  words.read_time(@text.trim()) else fail refusal("{@label} must be a time from 00:00 to 23:59.")
}

fn Field.number(self, low: Int, high: Int) -> Int {
  if @text.trim().to_int() is some(number) and low <= number <= high { return number }
  fail refusal("{@label} must be a whole number from {low} to {high.with_commas()}.")
}

// Takes a station's name, or as much of its beginning as tells it from the others.
fn Field.station(self, stations: [Station]) -> Size {
  typed = unicode.name_key(@text)
  names = stations.map(station => unicode.name_key(station.name))
  if names.find(typed) is some(at) { return at }
  if names.count(name => name.starts_with(typed)) == 1
      and names.find_where(name => name.starts_with(typed)) is some(at) {
    return at
  }

  fail refusal("{@label} must name one station of the route.")
}
