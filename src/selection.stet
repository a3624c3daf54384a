// Which train Tab or Shift-Tab goes to.
import ./plan { Priority, Train }

// Forward through the day, or back.
pub type Step = Int where it == 1 or it == -1

// The chosen train that starts next after train `from`, or with a step of -1, the one before. It
// comes round again at the end of the day, and `from` itself needn't be chosen.
pub fn next_train(trains: [Frozen<Train>], down_to: Priority, from: Size, step: Step) -> Size? {
  chosen = List.filled_by(trains.size, at => at).filter(at => trains[at].is_chosen(down_to))
  chosen.min_by(at => turn(trains, from, step, at))
}

// The trains that are ahead of `from` have their turns first. Of two that start together, the one
// that was added first counts as the earlier.
fn turn(trains: [Frozen<Train>], from: Size, step: Step, at: Size) -> (Bool, Int, Int) {
  (minutes, places) = (step * (trains[at].start - trains[from].start), step * (at - from))
  ((minutes, places) <= (0, 0), minutes, places)
}
