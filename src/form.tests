import ./sample

fn filled(form: Form, texts: [(Size, Str)]) -> Form {
  var typed = copy form
  for (at, text) in texts { typed.fields[at].text = text }
  typed
}

fn Form.change(self, plan: Plan) -> Change {
  match @request(plan) {
    :change_train(change) | :change_station(change) => change
    :find_paths(_) => panic("this form is for a train or a station")
  }
}

fn edited_train(texts: [(Size, Str)]) -> Train {
  filled(for_train(sample.railway(), 2), texts).change(sample.railway()).plan.trains[2].value
}

test "a train's form that isn't touched changes nothing" {
  plan = sample.railway()
  expect for_train(plan, each(0..plan.trains.size)).change(plan).plan == plan
}

test "every field of a train can be changed, and its stops are kept" {
  expect edited_train([
    (0, " Milk "),
    (1, "ott"),
    (2, "TARN CROSS"),
    (3, "7:05"),
    (4, "310"),
    (5, "45"),
    (6, "5"),
  ])
    == Train {
      name: "Milk",
      origin: 2,
      destination: 5,
      start: 425,
      length: 310,
      speed: 45,
      priority: 5,
      calls: sample.railway().trains[2].calls,
    }
}

test "a train's fields are checked" {
  expect edited_train([(0, " ")]) fails refusal("Name must be printable, and not blank.")
  expect edited_train([(0, "mail 51")]) fails refusal("Two trains can't both be called mail 51.")
  expect edited_train([(1, each("", "Paris"))]) fails refusal(
    "From must name one station of the route."
  )
  expect edited_train([(3, "24:00")]) fails refusal("Start must be a time from 00:00 to 23:59.")
  expect edited_train([(5, each("0", "601", "fast"))]) fails refusal(
    "Speed (km/h) must be a whole number from 1 to 600."
  )
}

test "whatever is typed for a train is accepted or refused" (field: u8, text: Text) {
  _ = edited_train([(field % 7, text)]) catch _ {}
}

test "a new train gets a name that's free" {
  once = for_new_train(sample.railway(), 0).change(sample.railway()).plan
  expect for_new_train(once, 0).change(once).label == "add Freight 2"
}

fn edited_station(texts: [(Size, Str)]) -> Station {
  filled(for_station(sample.railway(), 2), texts).change(sample.railway()).plan.stations[2]
}

test "a station can be changed, but not moved past its neighbors" {
  expect edited_station([]) == sample.railway().stations[2]
  expect edited_station([(0, "Ås"), (1, "30.25"), (2, "0")])
    == Station { name: "Ås", position: 30_250, loop_length: 0 }
  expect edited_station([(1, "13")]) fails refusal("Otterby must be farther along than Marram.")
}

test "whatever is typed for a station is accepted or refused" (field: u8, text: Text) {
  _ = edited_station([(field % 3, text)]) catch _ {}
}

fn asked(texts: [(Size, Str)]) -> Limits {
  request = filled(for_path(sample.railway().trains[25].value), texts).request(sample.railway())
  :find_paths(limits) = request else panic("this form is for a path")
  limits
}

test "a path may start from the train's own start to the end of the day, and wait for an hour" {
  expect asked([]) == Limits { earliest: 560, latest: 1439, most_waiting: 60 }
  expect asked([(0, "0:00"), (1, " 00:00"), (2, "0")])
    == Limits { earliest: 0, latest: 0, most_waiting: 0 }
  expect asked([(2, "600")]).most_waiting == 600
}

test "a path's limits are checked" {
  expect asked([(0, "")]) fails refusal("Earliest start must be a time from 00:00 to 23:59.")
  expect asked([(1, "24:00")]) fails refusal("Latest start must be a time from 00:00 to 23:59.")
  expect asked([(1, "09:19")]) fails refusal("Latest start can't be before the earliest.")
  expect asked([(2, each("-1", "601", "1h"))]) fails refusal(
    "Most waiting (min) must be a whole number from 0 to 600."
  )
}

test "whatever is typed for a path is accepted or refused" (field: u8, text: Text) {
  _ = asked([(field % 3, text)]) catch _ {}
}
