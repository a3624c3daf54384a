// A change that's on show for the planner to accept or discard: the waits that `p` proposes, or the
// paths that `g` offers. The plan hasn't changed yet.
import ./focus { Focus }
import ./path { Limits, Path }
import ./plan { Train }
import ./proposal { Proposal, Wait }
import ./schedule { Schedule }
import ./words

pub type Preview = proposal(ProposedWaits) | paths(OfferedPaths)

// A proposal, and which of its waits is selected.
pub data ProposedWaits { proposal: Frozen<Proposal>, selected: Size = 0 }

// The runs that are offered for one train, and the path of the one that's on show.
pub data OfferedPaths { limits: Limits, runs: Frozen<List<Train>>, shown: Size, path: Frozen<Path> }

pub fn Preview.of_proposal(take proposal: Proposal) -> Preview {
  claim result is :proposal(_)

  :proposal(ProposedWaits { proposal: Frozen.of(proposal) })
}

// Begins with the first of the runs.
pub fn Preview.of_paths(
  booked: Schedule,
  train: Size,
  limits: Limits,
  take runs: List<Train>,
) -> Preview {
  claim result is :paths(_)

  :paths(OfferedPaths(booked, train, limits, Frozen.of(runs), 0))
}

fn OfferedPaths.new(
  booked: Schedule,
  train: Size,
  limits: Limits,
  runs: Frozen<List<Train>>,
  shown: Size,
) -> OfferedPaths {
  path = Path.checked(booked, train, limits, runs.value[shown])
    else panic("the search only finds runs that are paths")
  OfferedPaths { limits, runs, shown, path: Frozen.of(path) }
}

// The day as it would be if this were accepted.
pub fn Preview.after(self) -> read Schedule {
  match self {
    :proposal(proposed) => proposed.proposal.after
    :paths(offered) => offered.path.after
  }
}

// The trains that would run at other times.
pub fn Preview.moved_trains(self) -> List<Size> {
  match self {
    :proposal(proposed) => proposed.proposal.delays().map(((train, _)) => train)
    :paths(offered) => [offered.path.train]
  }
}

pub fn Preview.waits(self) -> List<Wait> {
  match self {
    :proposal(proposed) => proposed.proposal.waits
    :paths(offered) => offered.path.waits()
  }
}

// What it's called once it has been accepted.
pub fn Preview.label(self) -> Text {
  match self {
    :proposal(proposed) => proposed.proposal.waits.size.with_noun("proposed wait", "proposed waits")
    :paths(offered) => "the {words.clock(offered.run().start)} path for {offered.run().name}"
  }
}

// Goes round a proposal's waits, or round the paths.
pub fn Preview.stepped(self, booked: Schedule, step: Int) -> Preview {
  match self {
    :proposal(proposed) => {
      selected = (proposed.selected + step).floor_mod(proposed.proposal.waits.size)
      :proposal(ProposedWaits { ..proposed, selected })
    }
    :paths(offered) => {
      shown = (offered.shown + step).floor_mod(offered.runs.size)
      :paths(OfferedPaths(booked, offered.path.train, offered.limits, offered.runs, shown))
    }
  }
}

// Selects a proposal's selected wait. For a path, it centers the chart, and selects the first wait.
pub fn Preview.focus_from(self, focus: Focus) -> Focus {
  match self {
    :proposal(proposed) => {
      wait = proposed.proposal.waits[proposed.selected]
      Focus { ..focus, train: wait.train, station: wait.station }
    }
    :paths(offered) => {
      Train { origin, destination, .. } = offered.run()
      span = offered.path.after.journeys[offered.path.train].span
      station = offered.path.waits().first()?.station
        else focus.station.clamp(min(origin, destination), max(origin, destination))
      Focus { ..focus, station, middle: (span.first + span.last) / 2 }
    }
  }
}

// The train on the path that's on show.
pub fn OfferedPaths.run(self) -> read Train { @runs.value[@shown] }
