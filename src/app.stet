// The state of the interface, and what the planner can do to it. There are no ports here.
import ./chart { Focus }
import ./plan { Plan }
import ./schedule { Schedule }

pub data App { day: Frozen<Schedule>, focus: Focus }

pub fn App.new(plan: Plan) -> App {
  App { day: Frozen.of(Schedule.of(plan)), focus: Focus { middle: 10 * 60, scale: 3 } }
}
