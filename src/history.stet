// The plan, and every version of it that undo and redo can bring back.
import ./plan { Plan }
import ./schedule { Schedule }

// A version of the plan, and the change that lies between it and its neighbor nearer the present.
pub data Step { plan: Plan, label: Text }

// The interface copies its state at every key, so the large parts are shared.
pub type History {
  pub readonly present: Frozen<Schedule>,
  pub readonly past: List<Frozen<Step>> = [],
  pub readonly future: List<Frozen<Step>> = [],
}

pub fn History.new(plan: Plan) -> History { History { present: Frozen.of(Schedule.of(plan)) } }

// This is the only way to change the plan, so there's no change that can't be undone.
pub fn History.change(edit self, plan: Plan, label: Str) {
  claim @present.plan == plan and @future.is_empty()
  claim has_gained(@past, old @past, old @present.plan)

  @past.push(Frozen.of(Step { plan: @present.plan, label }))
  @future.clear()
  @present = Frozen.of(Schedule.of(plan))
}

// Returns what was undone, or none if nothing is left to undo.
pub fn History.undo(edit self) -> Text? {
  claim (result is none) == (old @past).is_empty()
  claim if result is none {
    self == old self
  } else {
    has_gained(old @past, @past, @present.plan)
      and has_gained(@future, old @future, old @present.plan)
  }

  step = try @past.pop()
  @future.push(Frozen.of(Step { plan: @present.plan, label: step.label }))
  @present = Frozen.of(Schedule.of(step.plan))
  step.label
}

pub fn History.redo(edit self) -> Text? {
  claim (result is none) == (old @future).is_empty()
  claim if result is none {
    self == old self
  } else {
    has_gained(old @future, @future, @present.plan)
      and has_gained(@past, old @past, old @present.plan)
  }

  step = try @future.pop()
  @past.push(Frozen.of(Step { plan: @present.plan, label: step.label }))
  @present = Frozen.of(Schedule.of(step.plan))
  step.label
}

// `longer` is `shorter` with one more step, which holds this plan.
pub spec fn has_gained(longer: [Frozen<Step>], shorter: [Frozen<Step>], plan: Plan) -> Bool {
  longer.size == shorter.size + 1
    and longer[..shorter.size] == shorter
    and longer[shorter.size].plan == plan
}
