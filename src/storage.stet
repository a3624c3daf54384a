// The folder that holds a plan and its timetables.
import file_changes { Snapshot }
import io
import json { Json }
import ./plan { Call, Plan, Station, Train, refusal }
import ./schedule { Schedule }
import ./timetable

// What plan.json holds. It isn't a Plan until it has passed `Plan.new`.
data SavedPlan { stations: List<Station>, trains: List<Train> }
SavedPlan is Json { is_saved = true }

fn encode(plan: Plan) -> Text {
  saved = SavedPlan { stations: plan.stations, trains: plan.trains.map(train => train.value) }
  "{json.encode(saved)}\n"
}

fn decode(bytes: [u8]) -> Plan {
  saved = json.decode_saved<SavedPlan>(bytes) catch e { fail refusal("{e}") }
  Plan.new(saved.stations, saved.trains.map(train => Frozen.of(train)))
}

// A saved plan never comes back as a different one. That it isn't refused is left to the tests.
pub proof fn reads_back(plan: Plan) {
  claim if decode(encode(plan).bytes) returns again { again == plan }
}

// `seen` is plan.json as it was last read or written here, to notice if someone else changes it.
pub type Store { folder: Path, seen: Frozen<Snapshot> }

// The plan is none if the folder doesn't hold one yet.
pub fn open(folder: Path) -> (Store, Plan?) {
  seen = file_changes.snapshot("{folder}/plan.json") catch e {
    fail refusal("can't read the plan: {e}")
  }

  store = Store { folder, seen: Frozen.of(seen) }
  bytes = seen.bytes else return (store, none)
  plan = decode(bytes) catch e {
    fail refusal("plan.json doesn't hold a valid plan: {e.reason}")
  }

  (store, plan)
}

pub type SaveError =
  | changed_elsewhere
  | foreign_timetables
  | plan_not_saved(Text)
  | timetables_not_saved(Text)

// Each file is replaced whole or not at all. The plan goes first, as the timetables follow from it.
pub fn Store.save(edit self, day: Schedule, overwrites: Bool = false) {
  if not overwrites {
    is_foreign = @has_foreign_timetables() catch e { fail SaveError.plan_not_saved("{e}") }
    if is_foreign { fail SaveError.foreign_timetables }
  }

  @save_plan(day.plan, overwrites) catch e {
    fail if e.reason is :changed {
      SaveError.changed_elsewhere
    } else {
      SaveError.plan_not_saved("{e}")
    }
  }

  io.save("{@folder}/timetables.txt", timetable.of_all_stations(day)) catch e {
    fail SaveError.timetables_not_saved("{e}")
  }
}

// A save writes the plan first, so timetables with no plan beside them may be anyone's.
fn Store.has_foreign_timetables(self) -> Bool {
  io.stat("{@folder}/plan.json") is none and io.stat("{@folder}/timetables.txt")?.kind == :file
}

fn Store.save_plan(edit self, plan: Plan, overwrites: Bool) {
  text = encode(plan)
  io.make_folders(@folder)
  if overwrites {
    io.save("{@folder}/plan.json", text)
  } else {
    @seen.replace_if_unchanged("{@folder}/plan.json", text)
  }

  @seen = Frozen.of(Snapshot { bytes: text.into_bytes() })
}

// Keeps a plan that the planner had no chance to save, beside the saved one. Returns its file name.
pub fn Store.rescue(self, plan: Plan) -> Text {
  io.make_folders(@folder)
  var number = 1
  while io.exists("{@folder}/unsaved-{number}.json") { number += 1 }
  io.save_new("{@folder}/unsaved-{number}.json", encode(plan))
  "unsaved-{number}.json"
}
