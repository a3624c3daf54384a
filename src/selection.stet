// Where the selection goes, at Tab or Shift-Tab, and at undo or redo.
import ./plan { Priority, Train }

// What to select among the trains, or the stations, once one step has changed their names from
// `before` to `after`. A step that adds or removes one renames none, and any other step moves none.
// If the selected one is gone, its place stays selected, which may now be past the end.
pub fn carried(before: [Text], after: [Text], selected: Size) -> Size {
  claim if after.size == before.size { result == selected }
  claim if after.size > before.size { result < after.size and not before.has(after[result]) }
  claim if after.size < before.size {
    if after.has(before[selected]) {
      result < after.size and after[result] == before[selected]
    } else {
      result == selected
    }
  }

  if after.size == before.size { return selected }
  if after.size < before.size { return after.find(before[selected]) else selected }
  after.find_where(name => not before.has(name)) else panic("no two have the same name")
}

// Forward through the day, or back.
pub type Step = Int where it == 1 or it == -1

// The chosen train that starts next after train `from`, or with a step of -1, the one before. It
// comes round again at the end of the day, and `from` itself needn't be chosen.
pub fn next_train(trains: [Frozen<Train>], down_to: Priority, from: Size, step: Step) -> Size? {
  claim (result is none) == every train in trains { train.priority > down_to }
  claim if result is some(to) { is_next(trains, down_to, step, from, to) }

  chosen = List.filled_by(trains.size, at => at).filter(at => trains[at].is_chosen(down_to))
  chosen.min_by(at => turn(trains, from, step, at))
}

// The trains that are ahead of `from` have their turns first. Of two that start together, the one
// that was added first counts as the earlier.
fn turn(trains: [Frozen<Train>], from: Size, step: Step, at: Size) -> (Bool, Int, Int) {
  (minutes, places) = (step * (trains[at].start - trains[from].start), step * (at - from))
  ((minutes, places) <= (0, 0), minutes, places)
}

spec fn starts_before(trains: [Frozen<Train>], one: Int, other: Int) -> Bool {
  0 <= one < trains.size
    and 0 <= other < trains.size
    and (trains[one].start < trains[other].start
      or (trains[one].start == trains[other].start and one < other))
}

// Going round the day from train `from` to train `to` passes this one on the way.
spec fn is_passed(trains: [Frozen<Train>], step: Step, from: Int, to: Int, train: Int) -> Bool {
  (first, last) = if step == 1 { (from, to) } else { (to, from) }
  if starts_before(trains, first, last) {
    starts_before(trains, first, train) and starts_before(trains, train, last)
  } else {
    starts_before(trains, first, train) or starts_before(trains, train, last)
  }
}

// Train `to` is chosen, and no chosen train is passed on the way to it.
pub spec fn is_next(
  trains: [Frozen<Train>],
  down_to: Priority,
  step: Step,
  from: Size,
  to: Size,
) -> Bool {
  from < trains.size
    and to < trains.size
    and trains[to].priority <= down_to
    and every at in 0..trains.size {
      if is_passed(trains, step, from, to, at) { trains[at].priority > down_to }
    }
}

// The harm to rule out: a chosen train that the planner can't get to. `selected` has the train
// that's selected at first, and after each press. One press for each train is always enough.
pub proof fn reaches_every_chosen_train(
  trains: [Frozen<Train>],
  down_to: Priority,
  step: Step,
  selected: [Size],
  wanted: Size,
) {
  require wanted < trains.size < selected.size, trains[wanted].priority <= down_to
  require every at in 1..selected.size {
    is_next(trains, down_to, step, selected[at - 1], selected[at])
  }

  claim any at in 1..=trains.size { selected[at] == wanted }

  gets_nearer(trains, down_to, step, selected, wanted, trains.size)
}

// How many of the plan's first `count` trains are passed on the way.
spec fn passed_count(trains: [Frozen<Train>], step: Step, from: Int, to: Int, count: Int) -> Int {
  claim 0 <= result <= max(count, 0)
  claim if 0 <= to < count and not is_passed(trains, step, from, to, to) { result < count }

  if count <= 0 { return 0 }
  passed_count(trains, step, from, to, count - 1)
    + Int(is_passed(trains, step, from, to, count - 1))
}

// Until the wanted train is reached, each press leaves fewer trains on the way to it.
proof fn gets_nearer(
  trains: [Frozen<Train>],
  down_to: Priority,
  step: Step,
  selected: [Size],
  wanted: Size,
  presses: Int,
) {
  require wanted < trains.size, trains[wanted].priority <= down_to, 0 <= presses < selected.size
  require every at in 1..selected.size {
    is_next(trains, down_to, step, selected[at - 1], selected[at])
  }

  claim (any at in 1..=presses { selected[at] == wanted })
    or passed_count(trains, step, selected[presses], wanted, trains.size) + presses < trains.size

  if presses > 0 and selected[presses] != wanted {
    gets_nearer(trains, down_to, step, selected, wanted, presses - 1)

    // The last press didn't go past the wanted train, so it stopped on the way there.
    prove not is_passed(trains, step, selected[presses - 1], selected[presses], wanted)
    passes_fewer(trains, step, selected[presses - 1], selected[presses], wanted, trains.size)
  }
}

proof fn passes_fewer(
  trains: [Frozen<Train>],
  step: Step,
  from: Size,
  via: Size,
  to: Size,
  count: Int,
) {
  require from < trains.size, to < trains.size, is_passed(trains, step, from, to, via)
  claim passed_count(trains, step, via, to, count) + Int(via < count)
    <= passed_count(trains, step, from, to, count)

  if count > 0 { passes_fewer(trains, step, from, via, to, count - 1) }
}
