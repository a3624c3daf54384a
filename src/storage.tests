import system { FakeDisk }
import ./fixtures {
  Loop, Sketch, partly_waits, railway, service, sketched, stopping, uneven_railway,
}
import ./plan { Name }
import ./sample

with Fs, Disk, FileInfo, FileControl = FakeDisk.new()

fn small() -> Plan { railway([0, 500], [service("X", 0, 1, 0)]) }

fn saved_plan() -> Plan? { open("line").1 }

fn store_with(plan: Plan) -> Store {
  var store = open("line").0
  store.save(Schedule.of(plan))
  store
}

test "a plan reads back as it was written" (loops: [Loop; 5], sketches: List<Sketch>) {
  expect decode(encode(sketched(loops, sketches)).bytes) == sketched(loops, sketches)
}

test "a plan with any distances, stops and name reads back as it was written" (
  seed: u64,
  name: Text,
) {
  plan = uneven_railway(seed)
  station = Station { ..plan.stations[0], name: Name.of(name) else `Ås "Nord" \ 駅` }
  renamed = plan.with_station(0, station) catch _ { plan }  // Another station has that name.
  expect decode(encode(renamed).bytes) == renamed
}

test "waits read back as waits" (seed: u64) {
  plan = partly_waits(uneven_railway(seed), seed)
  expect decode(encode(plan).bytes) == plan
}

// As it was written before waits were kept apart.
const earlier_file = concat([
  `{"stations":[{"name":"A","position":0,"loop_length":0},`,
  `{"name":"B","position":10000,"loop_length":500}],`,
  `"trains":[{"name":"X","origin":0,"destination":1,"start":0,"length":200,"speed":60,`,
  `"priority":3,"calls":[{"minutes":0,"in_loop":false},{"minutes":7,"in_loop":true}]}]}`,
])

test "in a plan that was saved earlier, every stop is the train's own" {
  expect decode(earlier_file) == railway([0, 500], [stopping(service("X", 0, 1, 0), 1, 7, true)])
}

test "a wait that's longer than its stop, or isn't in the loop, is refused" {
  bad = each(`true,"waiting":8`, `false,"waiting":1`, `false,"is_diverted":true`)
  expect decode(earlier_file.replace("true", bad)) fails plan.Refusal { .. }
}

test "saving makes the folder, the plan and the timetables" {
  expect saved_plan() is none
  _ = store_with(sample.railway())
  expect saved_plan() == sample.railway()
  expect io.read_text("line/timetables.txt").contains("Otterby (km 27.5)")
}

test "a file that breaks a plan's rules is refused" {
  (good, bad) = each(
    (`"speed":60`, `"speed":0`),
    (`"destination":1`, `"destination":7`),
    (`"X"`, `""`),
    (`"calls"`, `"cals"`),
    ("10000", "0"),
  )
  expect encode(small()).contains(good)
  expect decode(encode(small()).replace(good, bad).bytes) fails plan.Refusal { .. }
}

test "a damaged file is refused, or else is a plan that works" (position: u16, byte: u8) {
  var bytes = encode(small()).into_bytes()
  bytes[position % bytes.size] = byte
  _ = Schedule.of(decode(bytes) catch _ { return })
}

test "another planner's save isn't overwritten unless that's asked for" {
  var mine = store_with(small())
  _ = store_with(sample.railway())
  expect mine.save(Schedule.of(small())) fails :changed_elsewhere
  expect saved_plan() == sample.railway()

  mine.save(Schedule.of(small()), overwrites: true)
  mine.save(Schedule.of(small()))
  expect saved_plan() == small()
}

test "a full disk leaves the earlier plan" {
  var store = store_with(small())
  Fs.free_bytes = 0
  expect store.save(Schedule.of(sample.railway())) fails :plan_not_saved(_)
  expect saved_plan() == small()
}

test "a power cut during a save leaves the old plan or the new one" {
  var store = store_with(small())
  later = railway([0, 500], [service("X", 0, 1, 1)])
  Disk.power_loss_after = each(0..16)
  is_saved = {
    store.save(Schedule.of(later))
    true
  } catch _ {
    false
  }

  Disk.restart(each(0..10))
  expect saved_plan() == later or (saved_plan() == small() and not is_saved)
}

test "a rescued plan replaces nothing" {
  store = store_with(small())
  expect store.rescue(sample.railway()) == "unsaved-1.json"
    and store.rescue(small()) == "unsaved-2.json"
  expect decode(io.read("line/unsaved-1.json")) == sample.railway() and saved_plan() == small()
}

// What anyone may do to the folder while it's open here.
type Deed = save | save_anyway | write(File) | remove(File)

table File   | file_name: Str {
  plan       | "plan.json"
  timetables | "timetables.txt"
}

fn contents(file: File) -> Text? {
  io.read_text("line/{file.file_name}") catch io.Error { reason: :missing, .. } { return none }
}

test "a save replaces only its own plan, and timetables that lie beside one, unless it's told to" (
  has_timetables: Bool,
  deeds: List<Deed>,
) {
  io.make_folders("line")
  if has_timetables { io.save("line/timetables.txt", "my own") }
  var store = open("line").0, own_plan: Text? = none
  for at, deed in deeds.first_items(12) {
    match deed {
      :write(file) => io.save("line/{file.file_name}", "someone else's")
      :remove(file) => io.remove("line/{file.file_name}")
      :save | :save_anyway => {
        before = (contents(:plan), contents(:timetables))
        day = Schedule.of(railway([0, 500], [service("X", 0, 1, at)]))
        if deed is :save and before.0 is none and before.1 is not none {
          expect store.save(day) fails :foreign_timetables
        } else if deed is :save and before.0 != own_plan {
          expect store.save(day) fails :changed_elsewhere
        } else {
          store.save(day, overwrites: deed is :save_anyway)
          expect saved_plan() == day.plan
            and contents(:timetables) == timetable.of_all_stations(day)
          own_plan = contents(:plan)
          continue
        }

        expect (contents(:plan), contents(:timetables)) == before
      }
    }
  }
}
