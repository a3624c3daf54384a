import ./fixtures { meeting, railway, service, stopping, tail_in_the_loop }
import ./plan { Call, LoopLength }

fn with_loop_at_b(length: LoopLength, others: [Train] = []) -> Schedule {
  Schedule.of(meeting(0, [500, length, 500], others))
}

fn west_waits(extra: StopMinutes) -> List<Wait> { [Wait { train: 0, station: 1, extra }] }

test "a wait that clears the conflict passes the check" {
  proposal = Proposal.checked(with_loop_at_b(200), west_waits(5)) else panic("it's safe")
  expect proposal.after.conflicts.is_empty()
  expect proposal.after.plan.trains[0].calls[1]
    == Call { minutes: 5, in_loop: true, waiting: 5, is_diverted: true }
}

test "waits that don't clear a conflict are rejected" {
  expect Proposal.checked(with_loop_at_b(200), each(List<Wait>(), west_waits(4))) is none
}

test "a loop that's missing or too short is rejected" {
  expect Proposal.checked(with_loop_at_b(each(0, 199)), west_waits(5)) is none
}

test "a short loop is rejected even where the tail would block nobody" {
  day = Schedule.of(railway([199, 500], [service("West", 0, 1, 0), service("East", 1, 0, 0)]))
  expect Proposal.checked(day, [Wait { train: 0, station: 0, extra: 11 }]) is none
}

test "a loop that's taken is rejected, even if the two trains already shared it" {
  trains = [
    stopping(service("West", 1, 2, 0), 1, 5, true),
    stopping(service("Parked", 1, 0, 0), 1, 2, true),
    service("East", 2, 1, 0),
  ]
  day = Schedule.of(railway([500, 500, 500], trains))
  expect Proposal.checked(day, west_waits(6)) is none
}

test "a wait is rejected if another train's tail is still in its loop" {
  // Local would wait at B for Goods.
  day = Schedule.of(tail_in_the_loop(service("Local", 0, 2, 15)))
  expect Proposal.checked(day, [Wait { train: 1, station: 1, extra: 17 }]) is none
}

test "a wait is rejected if its loop isn't free yet when the train begins to draw in" {
  // Slow draws into B from minute 53, and would wait there from 56 until East has come in at 60.
  slow = Train { ..service("Slow", 0, 2, 16), length: 750, speed: 15 }
  parked_until = each(52, 53, 55)
  parked = stopping(service("Parked", 0, 1, 0), 1, parked_until - 10, true)
  day = Schedule.of(railway([800, 800, 800], [slow, parked, service("East", 2, 1, 50)]))
  expect (Proposal.checked(day, [Wait { train: 0, station: 1, extra: 5 }]) is none)
    == (parked_until >= 53)
}

test "a wait that puts its train in another's way is rejected" {
  expect Proposal.checked(with_loop_at_b(200, [service("Next", 2, 1, 25)]), west_waits(5)) is none
  expect Proposal.checked(with_loop_at_b(200, [service("Next", 2, 1, 26)]), west_waits(5))
    is not none
}
