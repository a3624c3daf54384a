// The state of the interface, and what the planner can do to it. There are no ports here.
import ./focus { Focus }
import ./form { Form }
import ./history { History, has_gained }
import ./path { Limits }
import ./pathfinder
import ./plan { Call, Plan, Priority, StopMinutes, TimeOfDay, Train }
import ./preview { Preview }
import ./schedule { Schedule }
import ./search
import ./selection { Step }
import ./storage { SaveError }
import ./timetable { Sheet }
import ./words

pub type Mode =
  | charting
  | help
  | confirming_quit
  | previewing(Preview)
  | filling_in(Form)
  | reading(Frozen<Sheet>)

// A line for the planner, which stays until the next key.
pub type Notice = news(Text) | problem(Text)

pub data App {
  history: History,
  // The plan as it was opened or last saved. After a failed save, the folder may not hold that.
  saved: Frozen<Plan>?,
  focus: Focus,
  // The width of the chart as it was last drawn.
  columns: Size = 60,
  // The conflict that the planner has stepped to.
  conflict: Size? = none,
  mode: Mode = :charting,
  notice: Notice? = none,
}

// Begins at the first conflict, if there is one, and otherwise at the first train.
pub fn App.new(plan: Plan) -> App {
  var app = App {
    history: History.new(plan),
    saved: Frozen.of(plan),
    focus: Focus { middle: 8 * 60, scale: 3 },
  }

  if app.day().conflicts.is_empty() { app.select_train(0) } else { app.next_conflict() }
  app
}

pub fn App.preview(self) -> read Preview? {
  if @mode is :previewing(preview) { preview } else { none }
}

// The day that's on show, which during a preview is the previewed one.
pub fn App.day(self) -> read Schedule {
  if @mode is :previewing(preview) { preview.after() } else { @history.present.value }
}

// This is none only if the plan has no trains.
pub fn App.train(self) -> Train? {
  @day().plan.trains.get(@focus.train).map(train => train.value)
}

// Selects the chosen train that starts next, or with a step of -1, the one before.
pub fn App.step_train(edit self, step: Step) {
  next = selection.next_train(@day().plan.trains, @focus.down_to, @focus.train, step) else return
  @select_train(next)
}

fn App.select_train(edit self, train: Size) {
  @focus.train = train
  @conflict = none
  @follow_train()
}

pub fn App.step_station(edit self, step: Int) {
  @focus.station = (@focus.station + step).clamp(0, @day().plan.stations.size - 1)
  @follow_train()
}

fn App.follow_train(edit self) { @focus = @focus.following_train(@day(), @columns) }

// Goes to the next conflict, and selects the train that would usually give way.
pub fn App.next_conflict(edit self) {
  count = @day().conflicts.size
  if count == 0 { return @tell("There are no conflicts.") }
  at = if @conflict is some(current) { (current + 1) % count } else { 0 }
  conflict = @day().conflicts[at]
  trains = @day().plan.trains
  is_lesser = trains[conflict.train].priority > trains[conflict.other].priority
  @focus = Focus {
    ..@focus,
    train: if is_lesser { conflict.train } else { conflict.other },
    station: conflict.track.station(),
    middle: conflict.span.first,
  }

  @conflict = at
}

pub fn App.choose_priorities(edit self, down_to: Priority) {
  // Nothing else changes: not the plan or its history, nor the selection, zoom or scroll.
  claim identical(self, App { ..old self, focus: Focus { ..old @focus, down_to } })

  @focus.down_to = down_to
}

pub fn App.zoom(edit self, step: Int) { @focus = @focus.zoomed(@day(), @columns, step) }

pub fn App.scroll(edit self, step: Int) { @focus = @focus.scrolled(@day(), @columns, step) }

pub fn App.show_whole_day(edit self) { @focus = @focus.on_whole_day(@day(), @columns) }

// Moves the selected train's whole journey.
pub fn App.nudge(edit self, minutes: Int) {
  train = @train() else return
  start = TimeOfDay.of(train.start + minutes)
    else return @warn("A train must start between 00:00 and 23:59.")
  @change_train(Train { ..train, start }, "start {train.name} at {words.clock(start)}")
}

pub fn App.lengthen_stop(edit self, extra: Int) {
  call = @selected_call() else return
  minutes = StopMinutes.of(call.minutes + extra) else return @warn(
    if extra < 0 { "It doesn't stop here." } else { "A stop can't last over a day." }
  )

  @change_call(minutes, call.in_loop, "stop {minutes} min")
}

// Moves the selected train between the main line and the loop.
pub fn App.switch_track(edit self) {
  call = @selected_call() else return
  station = @day().plan.stations[@focus.station]
  if station.loop_length == 0 { return @warn("{station.name} has no loop.") }
  @change_call(
    call.minutes,
    not call.in_loop,
    if call.in_loop { "take the main line" } else { "take the loop" },
  )
}

// Warns the planner if the selected train doesn't go to the selected station.
fn App.selected_call(edit self) -> Call? {
  train = try @train()
  if train.reaches(@focus.station) { return train.calls[@focus.station] }
  @warn("{train.name} doesn't go to {@day().plan.stations[@focus.station].name}.")
  none
}

// What the planner sets by hand is all the train's own, even if some of it was a wait.
fn App.change_call(edit self, minutes: StopMinutes, in_loop: Bool, action: Str) {
  var train = @train() else panic("a call belongs to a train")
  train.calls[@focus.station] = Call { minutes, in_loop }
  label = "make {train.name} {action} at {@day().plan.stations[@focus.station].name}"
  @change_train(train, label)
}

fn App.change_train(edit self, train: Train, label: Str) {
  changed = @day().plan.with_train(@focus.train, train) catch e { return @warn(e.reason) }
  @change(changed, label)
}

// The history has come to this plan in one step, or was there already.
pub spec fn is_one_change(before: History, after: History, plan: Plan) -> Bool {
  after.present.plan == plan
    and if before.present.plan == plan {
      after == before
    } else {
      has_gained(after.past, before.past, before.present.plan)
    }
}

fn App.change(edit self, plan: Plan, label: Str) {
  claim is_one_change(old @history, @history, plan)

  if plan != @history.present.plan { @history.change(plan, label) }
  @refocus()
}

pub fn App.open_timetable(edit self) {
  @mode = :reading(Frozen.of(Sheet.of(@day(), @focus.station)))
}

pub fn App.edit_train(edit self) {
  if @train() is not none {
    @mode = :filling_in(form.for_train(@day().plan, @focus.train))
  }
}

// A new train starts at the time in the middle of the chart.
pub fn App.add_train(edit self) {
  @mode = :filling_in(form.for_new_train(@day().plan, @focus.middle.clamp(0, 24 * 60 - 1)))
}

// It doesn't ask first, since this can be undone.
pub fn App.delete_train(edit self) {
  train = @train() else return
  changed = @day().plan.without_train(@focus.train) catch e { return @warn(e.reason) }
  @change(changed, "delete {train.name}")
  @tell("Deleted {train.name}. Press u to undo.")
}

pub fn App.edit_station(edit self) {
  @mode = :filling_in(form.for_station(@day().plan, @focus.station))
}

pub fn App.add_station(edit self) {
  @mode = :filling_in(form.for_new_station(@day().plan, @focus.station))
}

pub fn App.delete_station(edit self) {
  name = @day().plan.stations[@focus.station].name
  changed = @day().plan.without_station(@focus.station) catch e { return @warn(e.reason) }
  @change(changed, "delete {name}")
  @tell("Deleted {name}. Press u to undo.")
}

// A form that's refused stays open, to be corrected.
pub fn App.submit_form(edit self) {
  :filling_in(typed) = edit @mode else return
  request = typed.request(@history.present.plan) catch e {
    typed.problem = e.reason
    return
  }

  @mode = :charting
  match request {
    :change_train(change) => {
      @focus.train = change.index
      @change(change.plan, change.label)
    }
    :change_station(change) => {
      @focus.station = change.index
      @change(change.plan, change.label)
    }
    :find_paths(limits) => @find_paths(limits)
  }
}

pub fn App.propose(edit self) {
  // It changes nothing yet, and it either shows a proposal or says why there's none.
  claim @history == old @history
  claim @mode is :previewing(:proposal(_)) or @notice is not none

  if @day().conflicts.is_empty() {
    return @tell("There are no conflicts, so no waits are needed.")
  }

  found = search.propose(@day(), @focus.train) else return @warn(
    "The search found no waits that clear a conflict without causing another. Try moving a train, or a longer loop."
  )

  @show_preview(Preview.of_proposal(found))
}

pub fn App.ask_for_path(edit self) {
  if @train() is some(train) { @mode = :filling_in(form.for_path(train)) }
}

fn App.find_paths(edit self, limits: Limits) {
  // It changes nothing yet, and it either shows a path or says that there's none.
  claim @history == old @history
  claim @mode is :previewing(:paths(_)) or @notice is not none

  runs = pathfinder.offers(@day(), @focus.train, limits)
  if runs.is_empty() {
    return @warn(
      "There's no path for {@day().plan.trains[@focus.train].name}. Try other starts, or more waiting."
    )
  }

  @show_preview(Preview.of_paths(@day(), @focus.train, limits, runs))
}

// Brings the preview's selected wait, or its path, into sight.
fn App.show_preview(edit self, take preview: Preview) {
  @focus = preview.focus_from(@focus)
  @mode = :previewing(preview)
  @select_train(@focus.train)
}

pub fn App.step_preview(edit self, step: Step) {
  preview = @preview() else return
  @show_preview(preview.stepped(@history.present.value, step))
}

pub fn App.accept_preview(edit self) {
  // The plan becomes the one that was previewed, and one undo takes all of that back.
  claim match old @mode {
    :previewing(:proposal(shown)) =>
      is_one_change(old @history, @history, shown.proposal.after.plan)
    :previewing(:paths(shown)) => is_one_change(old @history, @history, shown.path.after.plan)
    else => @history == old @history
  }

  :previewing(preview) = replace(edit @mode, :charting) else return
  if preview is :paths(offered) and preview.after().plan == @history.present.plan {
    return @tell("{offered.run().name} is already on that path.")
  }

  @change(preview.after().plan, "accept {preview.label()}")
  @tell("Accepted {preview.label()}. Press u to undo.")
}

pub fn App.discard_preview(edit self) {
  :previewing(preview) = replace(edit @mode, :charting) else return

  // A path may have been hours away, so the chart goes back to the train.
  if preview is :paths(_) { @follow_train() }
}

pub fn App.undo(edit self) {
  before = @history.present
  label = @history.undo() else return @warn("There's nothing to undo.")
  @carry_selection(before.plan)
  @tell("Undone: {label}.")
}

pub fn App.redo(edit self) {
  before = @history.present
  label = @history.redo() else return @warn("There's nothing to redo.")
  @carry_selection(before.plan)
  @tell("Redone: {label}.")
}

// Undo and redo may put a train or a station in or take one out, which shifts those after it.
fn App.carry_selection(edit self, before: Plan) {
  after = @history.present.plan
  @focus.train = selection.carried(before.train_names(), after.train_names(), @focus.train)
  @focus.station = selection.carried(before.station_names(), after.station_names(), @focus.station)
  @refocus()
}

pub fn App.has_unsaved_changes(self) -> Bool {
  saved = @saved else return true
  @history.present.plan != saved.value
}

// Returns whether both the plan and its timetables were written.
pub fn App.save(edit self, write: fn(Schedule) fails SaveError) -> Bool {
  // The planner can leave unasked after a save that worked, and never after one that didn't.
  claim @has_unsaved_changes() == not result

  write(@history.present.value) catch e {
    @warn(match e {
      :changed_elsewhere =>
        "Not saved, as plan.json has been changed elsewhere. Press S to replace it."
      :foreign_timetables =>
        "Not saved, as there's a timetables.txt here but no plan. Press S to replace it."
      :plan_not_saved(reason) => "Not saved: {reason}"
      :timetables_not_saved(reason) => "The plan was saved, but not the timetables: {reason}"
    })

    @saved = none
    return false
  }

  @saved = Frozen.of(@history.present.plan)
  @tell(
    if @day().conflicts.is_empty() {
      "Saved plan.json and timetables.txt."
    } else {
      "Saved plan.json and timetables.txt, which is marked as a draft for its conflicts."
    }
  )
  true
}

// Keeps the selection on something that exists, after the plan has changed.
fn App.refocus(edit self) {
  @focus.station = min(@focus.station, @day().plan.stations.size - 1)
  @select_train(min(@focus.train, max(@day().plan.trains.size - 1, 0)))
}

fn App.warn(edit self, text: Str) { @notice = :problem(text) }

fn App.tell(edit self, text: Str) { @notice = :news(text) }
