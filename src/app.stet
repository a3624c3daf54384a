// The state of the interface, and what the planner can do to it. There are no ports here.
import ./plan { Plan }

pub data App { plan: Plan }

pub fn App.new(take plan: Plan) -> App { App { plan } }
