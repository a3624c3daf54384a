// Changing the plan by hand, with single keys and in forms.
part of app

// Moves the selected train's whole journey.
pub fn App.nudge(edit self, minutes: Int) {
  train = @train() else return
  start = TimeOfDay.of(train.start + minutes)
    else return @warn("A train must start between 00:00 and 23:59.")
  @change_train(Train { ..train, start }, "start {train.name} at {words.clock(start)}")
}

pub fn App.lengthen_stop(edit self, extra: Int) {
  call = @selected_call() else return
  minutes = StopMinutes.of(call.minutes + extra) else return @warn(
    if extra < 0 { "It doesn't stop here." } else { "A stop can't last over a day." }
  )

  @change_call(minutes, call.in_loop, "stop {minutes} min")
}

// Moves the selected train between the main line and the loop.
pub fn App.switch_track(edit self) {
  call = @selected_call() else return
  station = @day().plan.stations[@focus.station]
  if station.loop_length == 0 { return @warn("{station.name} has no loop.") }
  @change_call(
    call.minutes,
    not call.in_loop,
    if call.in_loop { "take the main line" } else { "take the loop" },
  )
}

// Warns the planner if the selected train doesn't go to the selected station.
fn App.selected_call(edit self) -> Call? {
  train = try @train()
  if train.reaches(@focus.station) { return train.calls[@focus.station] }
  @warn("{train.name} doesn't go to {@day().plan.stations[@focus.station].name}.")
  none
}

// What the planner sets by hand is all the train's own, even if some of it was a wait.
fn App.change_call(edit self, minutes: StopMinutes, in_loop: Bool, action: Str) {
  var train = @train() else panic("a call belongs to a train")
  train.calls[@focus.station] = Call { minutes, in_loop }
  label = "make {train.name} {action} at {@day().plan.stations[@focus.station].name}"
  @change_train(train, label)
}

fn App.change_train(edit self, train: Train, label: Str) {
  changed = @day().plan.with_train(@focus.train, train) catch e { return @warn(e.reason) }
  @change(changed, label)
}

pub fn App.edit_train(edit self) {
  if @train() is not none {
    @mode = :filling_in(form.for_train(@day().plan, @focus.train))
  }
}

// A new train starts at the time in the middle of the chart.
pub fn App.add_train(edit self) {
  @mode = :filling_in(form.for_new_train(@day().plan, @focus.middle.clamp(0, 24 * 60 - 1)))
}

// It doesn't ask first, since this can be undone.
pub fn App.delete_train(edit self) {
  train = @train() else return
  changed = @day().plan.without_train(@focus.train) catch e { return @warn(e.reason) }
  @change(changed, "delete {train.name}")
  @tell("Deleted {train.name}. Press u to undo.")
}

pub fn App.edit_station(edit self) {
  @mode = :filling_in(form.for_station(@day().plan, @focus.station))
}

pub fn App.add_station(edit self) {
  @mode = :filling_in(form.for_new_station(@day().plan, @focus.station))
}

pub fn App.delete_station(edit self) {
  name = @day().plan.stations[@focus.station].name
  changed = @day().plan.without_station(@focus.station) catch e { return @warn(e.reason) }
  @change(changed, "delete {name}")
  @tell("Deleted {name}. Press u to undo.")
}

// A form that's refused stays open, to be corrected.
pub fn App.submit_form(edit self) {
  :filling_in(typed) = edit @mode else return
  request = typed.request(@history.present.plan) catch e {
    typed.problem = e.reason
    return
  }

  @mode = :charting
  match request {
    :change_train(change) => {
      @focus.train = change.index
      @change(change.plan, change.label)
    }
    :change_station(change) => {
      @focus.station = change.index
      @change(change.plan, change.label)
    }
    :find_paths(limits) => @find_paths(limits)
  }
}
