// The state of the interface, and what the planner can do to it. There are no ports here.
part app_edits, app_previews

import ./focus { Focus }
import ./form { Form }
import ./history { History, has_gained }
import ./path { Limits }
import ./pathfinder
import ./plan { Call, Plan, Priority, StopMinutes, TimeOfDay, Train }
import ./preview { Preview }
import ./schedule { Schedule }
import ./search
import ./selection { Step }
import ./storage { SaveError }
import ./timetable { Sheet }
import ./words

pub type Mode =
  | charting
  | help
  | confirming_quit
  | previewing(Preview)
  | filling_in(Form)
  | reading(Frozen<Sheet>)

// A line for the planner, which stays until the next key.
pub type Notice = news(Text) | problem(Text)

pub data App {
  history: History,
  // The plan as it was opened or last saved. After a failed save, the folder may not hold that.
  saved: Frozen<Plan>?,
  focus: Focus,
  // The width of the chart as it was last drawn.
  columns: Size = 60,
  // The conflict that the planner has stepped to.
  conflict: Size? = none,
  mode: Mode = :charting,
  notice: Notice? = none,
}

// Begins at the first conflict, if there is one, and otherwise at the first train.
pub fn App.new(plan: Plan) -> App {
  var app = App {
    history: History.new(plan),
    saved: Frozen.of(plan),
    focus: Focus { middle: 8 * 60, scale: 3 },
  }

  if app.day().conflicts.is_empty() { app.select_train(0) } else { app.next_conflict() }
  app
}

pub fn App.preview(self) -> read Preview? {
  if @mode is :previewing(preview) { preview } else { none }
}

// The day that's on show, which during a preview is the previewed one.
pub fn App.day(self) -> read Schedule {
  if @mode is :previewing(preview) { preview.after() } else { @history.present.value }
}

// This is none only if the plan has no trains.
pub fn App.train(self) -> Train? {
  @day().plan.trains.get(@focus.train).map(train => train.value)
}

// Selects the chosen train that starts next, or with a step of -1, the one before.
pub fn App.step_train(edit self, step: Step) {
  next = selection.next_train(@day().plan.trains, @focus.down_to, @focus.train, step) else return
  @select_train(next)
}

fn App.select_train(edit self, train: Size) {
  @focus.train = train
  @conflict = none
  @follow_train()
}

pub fn App.step_station(edit self, step: Int) {
  @focus.station = (@focus.station + step).clamp(0, @day().plan.stations.size - 1)
  @follow_train()
}

fn App.follow_train(edit self) { @focus = @focus.following_train(@day(), @columns) }

// Goes to the next conflict, and selects the train that would usually give way.
pub fn App.next_conflict(edit self) {
  count = @day().conflicts.size
  if count == 0 { return @tell("There are no conflicts.") }
  at = if @conflict is some(current) { (current + 1) % count } else { 0 }
  conflict = @day().conflicts[at]
  trains = @day().plan.trains
  is_lesser = trains[conflict.train].priority > trains[conflict.other].priority
  @focus = Focus {
    ..@focus,
    train: if is_lesser { conflict.train } else { conflict.other },
    station: conflict.track.station(),
    middle: conflict.span.first,
  }

  @conflict = at
}

pub fn App.choose_priorities(edit self, down_to: Priority) {
  // Nothing else changes: not the plan or its history, nor the selection, zoom or scroll.
  claim identical(self, App { ..old self, focus: Focus { ..old @focus, down_to } })

  @focus.down_to = down_to
}

pub fn App.zoom(edit self, step: Int) { @focus = @focus.zoomed(@day(), @columns, step) }

pub fn App.scroll(edit self, step: Int) { @focus = @focus.scrolled(@day(), @columns, step) }

pub fn App.show_whole_day(edit self) { @focus = @focus.on_whole_day(@day(), @columns) }

pub fn App.open_timetable(edit self) {
  @mode = :reading(Frozen.of(Sheet.of(@day(), @focus.station)))
}

// The history has come to this plan in one step, or was there already.
pub spec fn is_one_change(before: History, after: History, plan: Plan) -> Bool {
  after.present.plan == plan
    and if before.present.plan == plan {
      after == before
    } else {
      has_gained(after.past, before.past, before.present.plan)
    }
}

fn App.change(edit self, plan: Plan, label: Str) {
  claim is_one_change(old @history, @history, plan)

  if plan != @history.present.plan { @history.change(plan, label) }
  @refocus()
}

pub fn App.undo(edit self) {
  before = @history.present
  label = @history.undo() else return @warn("There's nothing to undo.")
  @carry_selection(before.plan)
  @tell("Undone: {label}.")
}

pub fn App.redo(edit self) {
  before = @history.present
  label = @history.redo() else return @warn("There's nothing to redo.")
  @carry_selection(before.plan)
  @tell("Redone: {label}.")
}

// Undo and redo may put a train or a station in or take one out, which shifts those after it.
fn App.carry_selection(edit self, before: Plan) {
  after = @history.present.plan
  @focus.train = selection.carried(before.train_names(), after.train_names(), @focus.train)
  @focus.station = selection.carried(before.station_names(), after.station_names(), @focus.station)
  @refocus()
}

pub fn App.has_unsaved_changes(self) -> Bool {
  saved = @saved else return true
  @history.present.plan != saved.value
}

// Returns whether both the plan and its timetables were written.
pub fn App.save(edit self, write: fn(Schedule) fails SaveError) -> Bool {
  // The planner can leave unasked after a save that worked, and never after one that didn't.
  claim @has_unsaved_changes() == not result

  write(@history.present.value) catch e {
    @warn(match e {
      :changed_elsewhere =>
        "Not saved, as plan.json has been changed elsewhere. Press S to replace it."
      :foreign_timetables =>
        "Not saved, as there's a timetables.txt here but no plan. Press S to replace it."
      :plan_not_saved(reason) => "Not saved: {reason}"
      :timetables_not_saved(reason) => "The plan was saved, but not the timetables: {reason}"
    })

    @saved = none
    return false
  }

  @saved = Frozen.of(@history.present.plan)
  @tell(
    if @day().conflicts.is_empty() {
      "Saved plan.json and timetables.txt."
    } else {
      "Saved plan.json and timetables.txt, which is marked as a draft for its conflicts."
    }
  )
  true
}

// Keeps the selection on something that exists, after the plan has changed.
fn App.refocus(edit self) {
  @focus.station = min(@focus.station, @day().plan.stations.size - 1)
  @select_train(min(@focus.train, max(@day().plan.trains.size - 1, 0)))
}

fn App.warn(edit self, text: Str) { @notice = :problem(text) }

fn App.tell(edit self, text: Str) { @notice = :news(text) }
