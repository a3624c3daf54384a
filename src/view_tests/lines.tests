// How the lines below the chart keep their numbers when names are long.
import extra/tui
import ../fixtures { partly_waits, railway, renamed, service, uneven_railway }
import ../plan { Plan, Train }
import ../sample
import ./desks { Desk, clear, down, knock_on, up }

fn with_long_names() -> Desk {
  var trains = sample.railway().trains.map(train => train.value)
  trains[25].name = "Stone 77 Port Ellery to Highmoor"
  trains[10].name = "Timber 62 Highmoor to Port Ellery"
  Desk(Plan.new(sample.railway().stations, trains.map(train => Frozen.of(train))))
}

test "long names give way to the selected train's times, speed and priority" {
  var desk = with_long_names()
  expect desk.lines_after("")[0].contains(each("09:20", "10:52", "620 m, 50 km/h, priority 4"))
}

test "long names give way to a proposal's minutes" {
  var desk = with_long_names()
  lines = desk.lines_after("p")
  expect lines[1].ends_with("+56 min, ends 83 min late")
  expect lines[2].ends_with("+27 min, ends 83 min late")
  expect lines[3].ends_with("+2 min, ends 2 min late")
}

test "a station's km and loop length give way to its warning" {
  var desk = each(Desk(sample.railway()), with_long_names())
  expect desk.lines_after("p\rE{down}{down}{clear}100\r")[1]
    == "▸Port Ellery 09:20-10:16, 56 min in the loop (56 waiting) (too short)"
}

// Whether `shown` is `whole`, but that some of these names in it are cut short and end in "…".
fn has_only_names_shortened(shown: Str, whole: Str, names: [Text]) -> Bool {
  name = names.first() else return shown == whole
  (before, some(after)) = whole.cut_text(name) else return false
  from_name = shown.strip_prefix(before) else return false
  if from_name.strip_prefix(name) is some(rest)
      and has_only_names_shortened(rest, after, names[1..]) {
    return true
  }

  (beginning, some(rest)) = from_name.cut_text("…") else return false
  name.starts_with(beginning) and has_only_names_shortened(rest, after, names[1..])
}

fn expect_fitted(shown: Str, whole: Str, names: [Text], columns: Size) {
  if tui.display_width(whole) <= columns {
    expect shown == whole
  } else {
    expect (shown, has_only_names_shortened(shown, whole, names)) == (shown, true)

    // No more is cut than has to be, but for half of a wide letter in each name.
    expect tui.display_width(shown) >= columns - names.size
  }
}

// Each train is so close behind the last that `p` delays nearly all of them, past midnight.
fn convoy(count: Size) -> Plan {
  railway([500, 0, 500], List.filled_by(count, at => service("T{at}", 0, 2, 1400 + at)))
}

// The lines at this width, and on a screen that's wide enough for any of these names.
fn Desk.lines_and_wholes(edit self, keys: Str, columns: Size) -> (List<Text>, List<Text>) {
  @session.resize((520, 24))
  wholes = @lines_after(keys)
  @session.resize((columns, 24))
  (@lines_after(""), wholes)
}

test "at 80 columns or more, the train's line and the station's lose nothing that matters" {
  set_time_limit(120s)
  for seed in 0..150 {
    columns = 80 + seed % 3 * seed % 50
    named = renamed(partly_waits(uneven_railway(u64(seed)), u64(seed)), u64(seed))
    var desk = Desk(named)
    for keys in [up.repeat(5), down, down + "\t"] {
      (lines, wholes) = desk.lines_and_wholes(keys, columns)
      train = named.trains[desk.app.focus.train]
      ends = [train.origin, train.destination].map(at => "{named.stations[at].name}")
      expect_fitted(lines[0], wholes[0], ["{train.name}"] + ends, columns)

      warning = if wholes[1].ends_with(" (too short)") { " (too short)" } else { "" }
      brief = "{wholes[1].cut_text("  km ").0}{warning}"
      whole = if tui.display_width(wholes[1]) <= columns { wholes[1] } else { brief }
      expect_fitted(lines[1], whole, [named.stations[desk.app.focus.station].name], columns)
    }
  }
}

test "at 80 columns or more, the lines of waits and delays lose nothing without saying so" {
  set_time_limit(120s)
  for seed in 0..150 {
    columns = 80 + seed % 3 * seed % 50
    named = renamed(
      if seed % 2 == 0 { convoy(2 + seed % 11) } else { uneven_railway(u64(seed)) },
      u64(seed),
    )
    var desk = Desk(named)
    (lines, wholes) = desk.lines_and_wholes("p", columns)
    :previewing(:proposal(proposed)) = desk.app.mode else continue
    for at, wait in proposed.proposal.waits.first_items(4) {
      names: List<Text> = [named.trains[wait.train].name, named.stations[wait.station].name]
      expect_fitted(lines[at + 1], wholes[at + 1], names, columns)
    }

    delays = proposed.proposal.delays()
    listed = delays.first_items(lines[0].count(" +"))
    whole = " Delay {delays.sum(each => each.1)} min"
      + listed.map(each => "  {named.trains[each.0].name} +{each.1}").join("")
      + if listed.size < delays.size { " …" } else { "" }
    names = listed.map(each => "{named.trains[each.0].name}")
    expect (lines[0], has_only_names_shortened(lines[0], whole, names)) == (lines[0], true)
    expect listed.size >= min(delays.size, 2)
    if tui.display_width(wholes[0]) <= columns { expect lines[0] == wholes[0] }
  }
}

test "in a line below the chart, the widest name gives way first" {
  var desk = with_long_names()
  expect desk.lines_after("p")[..2] == [
    " Delay 85 min  Stone 77 Port Ellery to Hig… +83  Timber 62 Highmoor to Port … +2",
    "▸1/3 09:20-10:16 Stone 77 … waits in Port Ellery loop, +56 min, ends 83 min late",
  ]
}

test "the line of delays is whole if it just fits, and otherwise leaves out a train" {
  (columns, shown) = each((30, " Delay 9 min  West +5  Next +4"), (29, " Delay 9 min  West +5 …"))
  var desk = Desk(knock_on(), (columns, 24))
  expect desk.lines_after("p")[0] == shown
}

test "a wait's line has room for a wait of most of a day" {
  crawler = Train { ..service("Crawler from afar", 0, 2, 1439), speed: 1, priority: 1 }
  var desk = Desk(railway([0, 0, 500], [crawler, service("Held for a whole day", 2, 0, 1439)]))
  expect desk.lines_after("p")[1]
    == "▸1/1 23:59-20:00+1 Held for a wh… waits in C loop, +1201 min, ends 1201 min late"
}
