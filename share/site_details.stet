// What an engineer says about a repair site. A form shows the message that follows each `where`.
import time
import ./kinds { Count, Recipe }

// The most pressing comes first.
pub table Priority | label: Str {
  urgent           | "Urgent"
  high             | "High"
  routine          | "Routine"
}

pub type Line = Text where not it.is_blank() and it.char_count() <= 80, "Enter 1 to 80 characters."
pub type Note = Text where it.char_count() <= 500, "Keep this to 500 characters."
pub type CrewsADay = Int where 1 <= it <= 20, "Enter a number from 1 to 20."

// How many of a site's crews can be accepted at once.
pub const max_together = 30

pub data SiteDetails {
  name: Line,
  town_id: Text,
  work: Note = "",
  priority: Priority = :high,
  needs: Recipe,
  crew_days: Count = 1,        // How much work there is in all, counting what's been done.
  crews_a_day: CrewsADay = 1,  // How many crews can work there at once.
  meeting_place: Line,
  meeting_time: time.TimeOfDay,
  first_day: time.Date? = none,  // No crew can work there before this.
}

// The first day, if it's after `date`.
pub fn SiteDetails.start_after(self, date: time.Date) -> time.Date? {
  first = try @first_day
  if first > date { first } else { none }
}

pub fn SiteDetails.has_started(self, date: time.Date) -> Bool { @start_after(date) is none }
