// Undo and redo: the plans that they bring back, and what they select.
import random
import ../fixtures { meeting, railway, service }
import ../plan { Plan }
import ../sample
import ./desks { Desk, clear, down, escape, knock_on, left, right, up }

test "undo and redo say what they did, and a new change ends the redoing" {
  var desk = Desk(meeting(600))
  expect desk.press(">+u").contains("Undone: make East stop 1 min at B.")
  expect desk.press("u").contains("Undone: start East at 10:14.")
    and desk.app.day().plan == meeting(600)
  expect desk.press("r").contains("Redone: start East at 10:14.")
  expect desk.press("lr").contains("nothing to redo")
}

// Single keys, and a few whole edits that random keys would seldom spell.
fn moves() -> List<List<Text>> {
  singles = "\tN<>+-lczxf[]pg\ruredED1357t?".char_list().map(char => "{char}")
    + [up, down, left, right, escape].map(key => "{key}")
  edits = ["p\r", "g\r", "g\r\r", "g\r\t\r", "a\r", "AP\r", "AQ\r", "e2\r", "E2\r"]
  singles.map(key => List.filled(1, key))
    + edits.map(keys => keys.char_list().map(char => "{char}"))
}

test "whatever is pressed, undo goes back through every version, and redo forward again" (
  choices: List<u8>,
) {
  var desk = Desk(knock_on(), (50, 16)), versions: List<Plan> = [knock_on()]
  all = moves()
  for choice in choices.first_items(40) {
    for key in all[choice % all.size] {
      is_undo = key == "u" and desk.app.mode is :charting
      _ = desk.press(key)
      plan = desk.app.history.present.plan
      if plan == versions[versions.size - 1] { continue }
      if is_undo { _ = versions.pop() } else { versions.push(plan) }
      expect plan == versions[versions.size - 1]
    }
  }

  _ = desk.press(escape)
  for version in reverse versions[..versions.size - 1] {
    _ = desk.press("u")
    expect desk.app.day().plan == version
  }

  expect desk.press("u").contains("nothing to undo")
  _ = desk.press("r".repeat(versions.size - 1))
  expect desk.app.day().plan == versions[versions.size - 1]
}

test "undo selects the train that it brings back, and redo leaves another selected" {
  var desk = Desk(sample.railway())
  expect desk.selected_after("1f\td\tu") == "Express 3"
  expect desk.selected_after("\t") == "Express 4" and desk.selected_after("r") == "Express 4"

  var afresh = Desk(sample.railway())
  expect afresh.selected_after("du") == "Stone 77"
}

test "undo selects the station that it brings back, and redo leaves another selected" {
  var desk = Desk(sample.railway())
  expect desk.press("{down.repeat(3)}D{down}u").contains("\n▸Fell Halt 10:06")
  expect desk.press(down).contains("\n▸Skerrow 10:17")
    and desk.press("r").contains("\n▸Skerrow 10:17")
}

test "undoing an addition leaves another station selected, and redo selects the new one" {
  var desk = Desk(sample.railway())
  expect desk.press("AQuay{down}{clear}6.5\r{down}").contains("\n▸Marram 09:36")
  expect desk.press("u").contains("\n▸Marram 09:36")
  expect desk.press("r").contains("\n▸Quay 09:28")
}

// A version's trains or stations, each by a number that it keeps whatever it's called.
type Ids = List<Int>

// Which of them should be selected, after undo or redo has gone from one version to the other.
fn due_selection(before: Ids, after: Ids, selected: Size) -> Size {
  if after.find_where(id => not before.has(id)) is some(brought_back) { return brought_back }
  if before.is_empty() or after.is_empty() { return 0 }
  after.find(before[selected]) else min(selected, after.size - 1)
}

// A deletion removes what was selected, and an addition selects what's new.
fn after_editing(ids: Ids, count: Size, was_selected: Size, selected: Size, new_id: Int) -> Ids {
  if count < ids.size { return ids[..was_selected] + ids[was_selected + 1..] }
  if count > ids.size { ids[..selected] + [new_id] + ids[selected..] } else { ids }
}

// The new names are few, so that one may pass from one train or station to another.
test "undo and redo select what they bring back, and otherwise keep what's selected" (seed: u64) {
  trains = [service("P", 0, 4, 700), service("Q", 4, 0, 500), service("R", 0, 4, 600)]
  var desk = Desk(railway([500, 500, 500, 500, 500], trains), (50, 16))
  var versions: List<(Ids, Ids)> = [([-1, -2, -3], [-1, -2, -3, -4, -5])], present = 0
  var rng = random.new(seed)
  for at in 0..200 {
    naming = "{clear}{Char(u8('P' + rng.below(3)))}\r{escape}"
    moves: List<Text> = ["\t", "N", up, down, "d", "D", ">", "u", "u", "u", "r", "r"]
    all = moves + ["a", "A", "e", "E"].map(key => "{key}{naming}")
    keys = all[rng.below(all.size)]
    (was, steps) = (desk.app.focus, desk.app.history.past.size)
    _ = desk.press(keys)
    if desk.app.history.past.size == steps { continue }

    (now, plan) = (desk.app.focus, desk.app.day().plan)
    (train_ids, station_ids) = copy versions[present]
    present = desk.app.history.past.size
    if keys == "u" or keys == "r" {
      expect now.train == due_selection(train_ids, versions[present].0, was.train)
      expect now.station == due_selection(station_ids, versions[present].1, was.station)
    } else {
      versions.truncate(present)
      versions.push(
        (
          after_editing(train_ids, plan.trains.size, was.train, now.train, at),
          after_editing(station_ids, plan.stations.size, was.station, now.station, at),
        )
      )
    }
  }
}
