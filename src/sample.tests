import ./schedule { Schedule }

test "only the extra freight has conflicts" {
  day = Schedule.of(railway())
  freight = day.plan.trains.size - 1
  expect day.conflicts.size > 1 and day.conflicts.all(conflict => conflict.involves(freight))
}
