// These tests run the real main on a fake terminal. Time is simulated, so waiting takes no time.
import sockets { FakeSignals }
import system { FakeDisk, FakeEnv, FakeLog, FakeStdin, FakeStdout }
import tasks
import unix { FakeTerminal }
import extra/tui
import ./fixtures { highland_crossing }
import ./plan
import ./schedule { Schedule }

with Env = FakeEnv.new(),
  Fs, Disk, FileInfo, FileControl = FakeDisk.new(),
  Log = FakeLog.new(),
  Signals = FakeSignals.new(),
  Stdin = FakeStdin { input: [], stays_open: true },
  Stdout, Console = FakeStdout.new(),
  Terminal = FakeTerminal.new()

test "q quits, and the terminal is put back" {
  // If the q were lost, the program would rightly keep running.
  run_as_written()
  Stdin.after(2s, "q")
  expect main() == 0 and Terminal.mode is :normal
  expect Stdout.out.contains("Otterby")
}

test "Ctrl-C isn't a success" {
  run_as_written()
  Stdin.after(1s, "\x03")
  expect main() == 130
}

test "the terminal is put back after SIGTERM" {
  run_as_written()  // If the signal were lost, the program would rightly keep running.
  Signals.after(1s, :term)
  _ = main()
  expect Terminal.mode is :normal and Signals.exit_signal == :term
}

test "the program says so if there's no terminal" {
  Terminal.attached = false
  expect main() == 1 and Log.lines.any(line => line.contains("can't use the terminal"))
}

// Runs the program, and types each group of keys a second after the one before.
fn run_typing(groups: [Text]) -> u8 {
  run_as_written()
  for at, keys in groups { Stdin.after(1s * (at + 1), keys) }
  main()
}

fn saved_conflicts() -> Size? { Schedule.of(try storage.open("railway").1).conflicts.size }

test "the freight is fitted in and saved, and is there the next time" {
  expect run_typing(["p\rs", "q"]) == 0 and saved_conflicts() == 0
  expect io.read_text("railway/timetables.txt").starts_with("Port Ellery (km 0)")
  expect run_typing(["p", "q"]) == 0 and Stdout.out.contains("no waits are needed")
}

fn saved_train(name: Str) -> plan.Train {
  saved = storage.open("railway").1 else panic("it has been saved")
  saved.trains.first_where(train => train.name == name)?.value else panic("it's in the sample")
}

test "waits are still waits after reopening, so g searches without them" {
  expect run_typing(["p\rs", "q"]) == 0
  expect saved_train("Stone 77").calls.sum(call => call.waiting) == 83
  expect saved_train("Stone 77").calls[0].in_loop

  // It reopens on Mail 51, and Stone 77 is the ninth to start.
  expect run_typing(["\t".repeat(8) + "g\r", "\rs", "q"]) == 0
  expect Stdout.out.contains(each("Path 1 of 6", "10:27 → 12:15, 16 min waiting"))
  expect saved_train("Stone 77").start == 627 and saved_train("Stone 77").calls[0] == plan.Call {}
  expect saved_train("Timber 62").calls.sum(call => call.waiting) == 2 and saved_conflicts() == 0
}

test "choosing priorities changes nothing that's saved, and is forgotten on reopening" {
  expect run_typing(["g\r\t\t\rs", "q"]) == 0
  before = (io.read_text("railway/plan.json"), io.read_text("railway/timetables.txt"))
  io.remove("railway/timetables.txt")
  expect run_typing(["N".repeat(9) + "1", "s", "q"]) == 0 and Stdout.out.contains("of 26 trains")
  expect (io.read_text("railway/plan.json"), io.read_text("railway/timetables.txt")) == before

  drawn_earlier = Stdout.out.size
  expect run_typing(["q"]) == 0 and Stdout.out[drawn_earlier..].contains(" 26 trains · ")
}

test "saving again mends timetables that are older than the plan" {
  expect run_typing(["s", "q"]) == 0
  stale = io.read_text("railway/timetables.txt")
  expect run_typing(["p\rs", "q"]) == 0
  fresh = io.read_text("railway/timetables.txt")

  // This is what a power cut between the two files leaves.
  io.save("railway/timetables.txt", stale)
  expect run_typing(["s", "q"]) == 0
  expect io.read_text("railway/timetables.txt") == fresh and fresh != stale
}

test "the saved timetables have whole names, even after t has shortened them" {
  var store = storage.open("railway").0
  store.save(Schedule.of(highland_crossing()))
  io.remove("railway/timetables.txt")
  expect run_typing(["t", "ts", "q"]) == 0
  expect io.read_text("railway/timetables.txt").contains("""
    Georgemas Junction (km 10)
    Arrives  Departs  Train                From              To                Track
    10:10    10:15    2H83 Morning local   Inverness         Kyle of Lochalsh  loop   conflict
    10:20    10:30    6S99 Timber empties  Kyle of Lochalsh  Inverness         loop   conflict
    """)
}

// The first three columns of Port Ellery's saved timetable.
fn saved_at_port_ellery() -> Text {
  text = io.read_text("railway/timetables.txt")
  port_ellery = text[..text.find_bytes("Marram (km") else panic("Marram has a timetable")]
  port_ellery.lines().map(line => line.first_bytes(28).trim()).join("\n")
}

test "the saved timetable has the freight in its place, once it's fitted in" {
  expect run_typing(["p\rs", "q"]) == 0
  expect saved_at_port_ellery().contains("""
    starts   08:15    Local 23
    09:23    ends     Express 2
    10:00    ends     Local 24
    starts   10:05    Local 25
    starts   10:16    Stone 77
    11:24    ends     Local 26
    """)
}

test "the saved timetable has the freight back in its old place after an undo, as a draft" {
  expect run_typing(["p\rs", "us", "q"]) == 0
  expect io.read_text("railway/timetables.txt").starts_with("DRAFT")
  expect saved_at_port_ellery().contains("""
    starts   08:15    Local 23
    starts   09:20    Stone 77
    09:23    ends     Express 2
    """)
}

test "quitting with unsaved changes asks first" {
  expect run_typing([">q", "\x1b", "qd"]) == 0 and saved_conflicts() is none
  expect run_typing(["p\rq", "s"]) == 0 and saved_conflicts() == 0
}

test "a save that fails says so, and doesn't quit" {
  Fs.free_bytes = 0
  expect run_typing([">q", "s", "\x03"]) == 130
  expect Stdout.out.contains("Not saved") and Log.lines.any(line => line.contains("are lost"))
}

test "a plan that another planner has replaced isn't given up without asking" {
  run_as_written()
  Stdin.after(1s, "ds")
  Stdin.after(3s, "sq")
  Stdin.after(4s, "\x03")
  (exit_code, _) = tasks.all(
    () => main(),
    () => {
      _ = tasks.sleep(2s)
      var other = storage.open("railway").0
      other.save(Schedule.of(sample.bare_line()))
    },
  )

  expect exit_code == 130 and Stdout.out.contains("The plan has unsaved changes")
  io.rename("railway/unsaved-1.json", "railway/plan.json")
  expect storage.open("railway").1 == sample.railway().without_train(25)
}

test "q asks first if the plan was saved but its timetables weren't" {
  io.make_folders("railway/timetables.txt")
  expect run_typing(["ds", "q", "d"]) == 0
  expect Stdout.out.contains(each("but not the timetables", "The plan has unsaved changes"))
}

test "unsaved changes outlive Ctrl-C or a hangup" {
  is_hangup = each(false, true)
  if is_hangup { Signals.after(2s, :hup) } else { Stdin.after(2s, "\x03") }
  _ = run_typing(["d"])
  io.rename("railway/unsaved-1.json", "railway/plan.json")
  expect saved_conflicts() == 0
}

test "a file that isn't a plan is left alone" {
  io.make_folders("railway")
  io.save("railway/plan.json", "shopping list")
  expect run_typing(["sq"]) == 1 and io.read_text("railway/plan.json") == "shopping list"
  expect Log.lines.any(line => line.contains("doesn't hold a valid plan"))
}

test "--empty begins a railway in the folder that's named"
    with Env = FakeEnv { vars: Map(), arguments: ["--empty", "branch"] } {
  expect run_typing(["sq"]) == 0 and storage.open("branch").1 == sample.bare_line()
}

// Types as `run_typing` does, ends with Ctrl-C, and returns the screen after each group.
fn screens_after(groups: [Text]) -> List<Text> {
  drawn_earlier = Stdout.out.size
  (exit_code, screens) = tasks.all(
    () => run_typing(groups + ["\x03"]),
    () => {
      var pane = tui.Pane.new(80, 24, 0), seen = drawn_earlier, shown = List<Text>()
      _ = tasks.sleep(500ms)
      for _ in groups {
        _ = tasks.sleep(1s)
        _ = pane.push(Stdout.out[seen..])
        seen = Stdout.out.size
        shown.push(pane.frame(0).text())
      }

      shown
    },
  )

  expect exit_code == 130
  screens
}

const escape = "\x1b"

test "Alt-B moves the cursor in a form, and what's typed next stays in the form" {
  expect run_typing(["s", "q"]) == 0
  before = (io.read_text("railway/plan.json"), io.read_text("railway/timetables.txt"))
  screens = screens_after(["e", "\x1bb", "Goods ", escape, "u"])
  expect screens[2].contains(each("Edit Stone 77", "Stone Goods 77"))
  expect not screens[3].contains("Edit Stone 77")
  expect screens[4].contains(each(" 3 conflicts  26 trains", "nothing to undo"))
  expect (io.read_text("railway/plan.json"), io.read_text("railway/timetables.txt")) == before
}

test "Alt-D and Alt-Backspace leave a form open" {
  (keys, alt_key, title) =
    each(("e", "\x1bd", "Edit Stone 77"), ("aSand", "\x1b\x7f", "Add a train"))
  expect screens_after([keys, alt_key])[1].contains(each(title, "26 trains"))
}

// Alt with every key. Terminals send Esc and then the key, or for some keys a sequence of its own.
fn alt_keys() -> List<Text> {
  characters = List.filled_by(128, code => "{Char(u8(code))}") + ["é", "東"]
  sequences = ["A", "B", "C", "D", "F", "H", "Z", "3~", "5~", "6~"].map(end => "\x1b[{end}")
  own_sequences = ["1;3A", "1;3B", "1;3C", "1;3D", "1;4C", "1;7D", "3;3~", "6;3~", "13;3u", "27;3u"]
  (characters + sequences).map(key => "{escape}{key}") + own_sequences.map(end => "\x1b[{end}")
}

fn has_saved() -> Bool {
  io.exists("railway/plan.json") or io.exists("railway/timetables.txt")
}

// The chart is tried with a message on show, too.
test "outside a form no Alt key does anything, and Esc still closes what's open" {
  (opening, sign) = each(
    ("", "Port Ellery 09:21"),
    ("r", "nothing to redo"),
    ("p", "next wait"),
    ("g\r", "Path 1 of"),
    ("t", "Esc closes this"),
    ("?", "Esc closes this"),
    ("q", "The plan has unsaved changes"),
  )
  keys = alt_keys()
  screens = screens_after(["\x1b[C{opening}"] + keys + [escape, "u", "u"])
  expect screens[0].contains(sign) and not has_saved()
  for at, key in keys { expect (key, screens[at + 1]) == (key, screens[0]) }

  [closed, undone, at_first] = screens.last_items(3) else panic("there are three")
  expect closed.contains(each("Tab train", " 3 conflicts "))
  expect undone.contains("Undone: start Stone 77 at 09:21.")
    and at_first.contains("nothing to undo")
}

// The line of the first field, which is the one that the keys are typed in, is left out.
fn around_field(screen: Str, label: Str) -> List<Text> {
  expect screen.count("│ {label}") == 1
  screen.lines().filter(line => not line.contains("│ {label}")).map(line => "{line}")
}

test "in a form, an Alt key edits the field or does nothing" {
  (opening, label) =
    each(("e", "Name"), ("a", "Name"), ("E", "Name"), ("A", "Name"), ("g", "Earliest start"))

  // Each key is followed by a letter, which has to go into the same field.
  keys = alt_keys().flat_map(key => [key, "d"])
  screens = screens_after(["{opening}"] + keys + [escape, "u"])
  for at, key in keys {
    expect (key, around_field(screens[at + 1], label)) == (key, around_field(screens[0], label))
  }

  expect screens[keys.size + 2].contains(each(" 3 conflicts  26 trains", "nothing to undo"))
  expect not has_saved()
}

test "a key within 50 ms of Esc is Alt, and a later one is a key of its own" {
  (gap, next, shown) = each(
    (45ms, "d", "Esc closes this"),
    (55ms, "d", "Deleted Stone 77."),
    (45ms, "\x1b[D", "Esc closes this"),
  )
  Stdin.after(2s + gap, next)
  expect screens_after(["?", escape])[1].contains(shown)
}

test "Alt and an arrow is still one key if it arrives in two pieces" {
  Stdin.after(2s + 10ms, "[D")
  screens = screens_after(["?", escape + escape])
  expect screens[1] == screens[0]
}

test "Alt-Esc just after Esc leaves the Esc to work" {
  Stdin.after(2s + 10ms, escape + escape)
  expect screens_after(["?", escape, "d"])[2].contains("Deleted Stone 77.")
}

test "a first save doesn't replace the planner's own timetables.txt, until S asks for that" {
  io.make_folders("railway")
  io.save("railway/timetables.txt", "my own")
  screens = screens_after(["\x1b[Cs", "q", "s"])
  expect screens[1].contains("The plan has unsaved changes")
  for screen in [screens[0], screens[2]] {
    expect screen.lines()[0].ends_with("unsaved")
    expect screen.contains("Not saved") and screen.contains("timetables.txt")
    expect screen.contains("Press S to replace it.")
  }

  expect io.read_text("railway/timetables.txt") == "my own" and not io.exists("railway/plan.json")

  saves = screens_after(["\x1b[CsS", "\x1b[Cs"])
  expect saves.all(screen => screen.contains("Saved plan.json and timetables.txt"))
  expect saved_train("Stone 77").start == 562
  expect io.read_text("railway/timetables.txt").contains("starts   09:22    Stone 77")
}
