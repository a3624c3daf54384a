// How times and other quantities are written for the planner.
import ./journey { Minute }

const day = 24 * 60

pub fn time_of_day(minute: Minute) -> Text {
  "{(minute.floor_mod(day) / 60).zero_pad(2)}:{minute.floor_mod(60).zero_pad(2)}"
}

// A time on a later day says how many days later, as in 00:30+1.
pub fn clock(minute: Minute) -> Text {
  if minute < day { time_of_day(minute) } else { "{time_of_day(minute)}+{minute / day}" }
}

expect clock(545) == "09:05" and clock(1439) == "23:59" and clock(1470) == "00:30+1"

pub fn period(first: Minute, last: Minute) -> Text {
  if first == last { clock(first) } else { "{clock(first)}-{clock(last)}" }
}

type Kilometers = Decimal(3)

pub fn kilometers(meters: Int) -> Text { Kilometers.units(meters).text().without_trailing_zeros() }

expect kilometers(27_500) == "27.5" and kilometers(10_000) == "10" and kilometers(0) == "0"
