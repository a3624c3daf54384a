import system { FakeDisk }
import ./fixtures { Loop, Sketch, railway, service, sketched, uneven_railway }
import ./plan { Name }
import ./sample

with Fs, Disk, FileInfo, FileControl = FakeDisk.new()

fn small() -> Plan { railway([0, 500], [service("X", 0, 1, 0)]) }

fn saved_plan() -> Plan? { open("line").1 }

fn store_with(plan: Plan) -> Store {
  var store = open("line").0
  store.save(Schedule.of(plan))
  store
}

test "a plan reads back as it was written" (loops: [Loop; 5], sketches: List<Sketch>) {
  expect decode(encode(sketched(loops, sketches)).bytes) == sketched(loops, sketches)
}

test "so does one with any distances, stops and name" (seed: u64, name: Text) {
  plan = uneven_railway(seed)
  station = Station { ..plan.stations[0], name: Name.of(name) else `Ås "Nord" \ 駅` }
  renamed = plan.with_station(0, station) catch _ { plan }  // Another station has that name.
  expect decode(encode(renamed).bytes) == renamed
}

test "saving makes the folder, the plan and the timetables" {
  expect saved_plan() is none
  _ = store_with(sample.railway())
  expect saved_plan() == sample.railway()
  expect io.read_text("line/timetables.txt").contains("Otterby (km 27.5)")
}

test "a file that breaks a plan's rules is refused" {
  (good, bad) = each(
    (`"speed":60`, `"speed":0`),
    (`"destination":1`, `"destination":7`),
    (`"X"`, `""`),
    (`"calls"`, `"cals"`),
    ("10000", "0"),
  )
  expect encode(small()).contains(good)
  expect decode(encode(small()).replace(good, bad).bytes) fails plan.Refusal { .. }
}

test "a damaged file is refused, or else is a plan that works" (position: u16, byte: u8) {
  var bytes = encode(small()).into_bytes()
  bytes[position % bytes.size] = byte
  _ = Schedule.of(decode(bytes) catch _ { return })
}

test "another planner's save isn't overwritten unless that's asked for" {
  var mine = store_with(small())
  _ = store_with(sample.railway())
  expect mine.save(Schedule.of(small())) fails :changed_elsewhere
  expect saved_plan() == sample.railway()

  mine.save(Schedule.of(small()), overwrites: true)
  mine.save(Schedule.of(small()))
  expect saved_plan() == small()
}

test "a full disk leaves the earlier plan" {
  var store = store_with(small())
  Fs.free_bytes = 0
  expect store.save(Schedule.of(sample.railway())) fails :plan_not_saved(_)
  expect saved_plan() == small()
}

test "a power cut during a save leaves the old plan or the new one" {
  var store = store_with(small())
  later = railway([0, 500], [service("X", 0, 1, 1)])
  Disk.power_loss_after = each(0..16)
  is_saved = {
    store.save(Schedule.of(later))
    true
  } catch _ {
    false
  }

  Disk.restart(each(0..10))
  expect saved_plan() == later or (saved_plan() == small() and not is_saved)
}

test "a rescued plan replaces nothing" {
  store = store_with(small())
  expect store.rescue(sample.railway()) == "unsaved-1.json"
    and store.rescue(small()) == "unsaved-2.json"
  expect decode(io.read("line/unsaved-1.json")) == sample.railway() and saved_plan() == small()
}
