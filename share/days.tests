// A scene starts on Monday, March 1, at five in the afternoon in the province.
pub fn march(day: Int) -> Date { Date.of(2027, 3, day) else panic("March has no such day") }

test "a day begins at midnight in the Philippines" {
  expect today(march(1).start_of_day() + 16h - 1s) == march(1)
  expect today(march(1).start_of_day() + 16h) == march(2)
}

expect time_of_day(march(1).start_of_day() + 23h) == TimeOfDay.of(7, 0, 0)

test "a time is reached at that very moment, on its own date" {
  (seven, moment) = (TimeOfDay.of(7, 0, 0) else never, march(1).start_of_day() + 23h)
  expect is_reached(march(2), seven, moment) and not is_reached(march(2), seven, moment - 1ms)
  expect is_reached(march(1), seven, moment - 1h) and not is_reached(march(3), seven, moment + 1h)
}

test "weeks are counted from today, in both directions" {
  expect week_of(march(each(10, 16)), march(10)) == march(10).through(march(16))
  expect week_of(march(17), march(10)) == march(17).through(march(23))
  expect week_of(march(9), march(10)) == march(3).through(march(9))
}

expect name(march(1)) == "Mon, Mar 1"
