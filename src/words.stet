// How times and other quantities are written for the planner.
import ./journey { Minute }
import ./plan { Position, TimeOfDay }

const day = 24 * 60

pub fn time_of_day(minute: Minute) -> Text {
  "{(minute.floor_mod(day) / 60).zero_pad(2)}:{minute.floor_mod(60).zero_pad(2)}"
}

// A time on a later day says how many days later, as in 00:30+1.
pub fn clock(minute: Minute) -> Text {
  if minute < day { time_of_day(minute) } else { "{time_of_day(minute)}+{minute / day}" }
}

expect clock(545) == "09:05" and clock(1439) == "23:59" and clock(1470) == "00:30+1"

// Reads a time such as 9:05 or 09:05.
pub fn read_time(text: Str) -> TimeOfDay? {
  (hour_digits, some(minute_digits)) = text.cut(':') else return none
  if hour_digits.size > 2 or minute_digits.size != 2 { return none }
  (hours, minutes) = (try hour_digits.parse_digits(10), try minute_digits.parse_digits(10))
  if minutes < 60 { TimeOfDay.of(Int(hours) * 60 + Int(minutes)) } else { none }
}

expect read_time(each("9:05", "09:05")) == 545
expect read_time(each("", "9", "9:5", "9:60", "24:00", "-1:00", ":30")) is none

pub fn period(first: Minute, last: Minute) -> Text {
  if first == last { clock(first) } else { "{clock(first)}-{clock(last)}" }
}

type Kilometers = Decimal(3)

pub fn kilometers(meters: Int) -> Text { Kilometers.units(meters).text().without_trailing_zeros() }

expect kilometers(27_500) == "27.5" and kilometers(10_000) == "10" and kilometers(0) == "0"

pub fn read_kilometers(text: Str) -> Position? { Position.of((try Kilometers.read(text)).units) }

expect read_kilometers("27.5") == 27_500 and read_kilometers("-3") == -3000
expect read_kilometers(each("", "0.0001", "10001", "far")) is none
