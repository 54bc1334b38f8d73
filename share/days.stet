// The province's calendar.
import time { Date, TimeOfDay }
import zone

// Philippine time, which has no daylight saving.
const utc_offset = 8h

pub const max_days_ahead = 60

pub fn today(now: Moment) -> Date { time.date(now + utc_offset) }
pub fn time_of_day(now: Moment) -> TimeOfDay { time.time_of_day(now + utc_offset) }

pub fn is_reached(date: Date, clock: TimeOfDay, now: Moment) -> Bool {
  (date, clock) <= (today(now), time_of_day(now))
}

// Weeks are counted from today, and not from a Monday, so that the first is all still to come.
pub fn week_of(date: Date, today_is: Date) -> List<Date> {
  claim result.has(date)

  place = (date.day_number() - today_is.day_number()).floor_mod(7)
  offsets = List.filled_by(7, i => i - place)
  prove offsets[place] == 0 and date.plus_days(0) == date
  offsets.filter_map(offset => date.plus_days(offset))
}

// As in "Mon, Mar 1".
pub fn name(date: Date) -> Text { zone.format("%a, %b %-d", date.start_of_day()) }
