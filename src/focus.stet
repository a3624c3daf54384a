// Where the planner is looking, and how zooming and scrolling change that. `columns` is always the
// width of the chart.
import ./journey { Minute }
import ./plan { Priority, lowest_priority }
import ./schedule { Schedule }
import ./viewport { Scale }

const scales: [Scale] = [1, 2, 3, 5, 10, 15, 20, 30, 60]

// The part of the chart that the planner is looking at, and what's selected in it.
pub data Focus {
  train: Size = 0,
  station: Size = 0,
  middle: Minute,
  scale: Scale,
  // The planner has chosen the priorities from 1 down to this one.
  down_to: Priority = lowest_priority,
}

// The selected train is drawn whatever its priority.
pub fn Focus.draws(self, day: Schedule, train: Size) -> Bool {
  train == @train or day.plan.trains[train].is_chosen(@down_to)
}

// The first minute that's in sight.
pub fn Focus.start(self, columns: Size) -> Minute {
  max(@middle / @scale - columns / 2, 0) * @scale
}

fn Focus.is_in_sight(self, columns: Size, minute: Minute) -> Bool {
  start = @start(columns)
  start <= minute < start + columns * @scale
}

// When the selected train leaves the selected station, if it goes there.
fn Focus.departure(self, day: Schedule) -> Minute? {
  day.journeys.get(@train)?.visit(@station)?.departure
}

// Scrolls, if need be, to where the selected train is at the selected station, or else starts.
pub fn Focus.following_train(self, day: Schedule, columns: Size) -> Focus {
  journey = day.journeys.get(@train) else return self
  minute = @departure(day) else journey.span.first
  if @is_in_sight(columns, minute) { self } else { Focus { ..self, middle: minute } }
}

// A step of -1 zooms in, on the selected train if that's in sight, and 1 zooms out.
pub fn Focus.zoomed(self, day: Schedule, columns: Size, step: Int) -> Focus {
  at = scales.find(@scale) else panic("the scale is always one of the list")
  scale = scales[(at + step).clamp(0, scales.size - 1)]
  if step < 0 and @departure(day) is some(minute) and @is_in_sight(columns, minute) {
    return Focus { ..self, scale, middle: minute }
  }

  Focus { ..self, scale }
}

// Scrolls by a quarter of the chart for each step.
pub fn Focus.scrolled(self, day: Schedule, columns: Size, step: Int) -> Focus {
  half = columns / 2 * @scale
  middle = @start(columns) + half + step * max(columns / 4, 1) * @scale
  Focus { ..self, middle: middle.clamp(0, max(last_minute(day), 24 * 60)) }
}

pub fn Focus.on_whole_day(self, day: Schedule, columns: Size) -> Focus {
  first = day.journeys.map(journey => journey.span.first).min() else 0
  last = last_minute(day)
  Focus {
    ..self,
    scale: scales.first_where(scale => (columns - 2) * scale > last - first) else 60,
    middle: (first + last) / 2,
  }
}

fn last_minute(day: Schedule) -> Minute {
  day.journeys.map(journey => journey.span.last).max() else (24 * 60)
}
