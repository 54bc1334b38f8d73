// A site's priority, progress, first day and forecast, as its screens word them.
import time { Date }
import ../../share/days
import ../../share/site_details { Priority }
import ../../src/forecasts { Forecast }

pub view PriorityBadge(priority: Priority) {
  <span class="badge" class.danger={priority is :urgent} class.primary={priority is :high}>
    {priority.label}
  </span>
}

pub view WorkProgress(accepted: Int, total: Int) {
  <span class="kind work-progress">
    <progress aria-label="Crew-days accepted" value={accepted} max={total}></progress>
    "{accepted} of {total}"
  </span>
}

pub fn when_it_ends(forecast: Forecast) -> Text {
  match forecast {
    :last_crew(date) => "Last crew {days.name(date)}"
    :gap(count) => "{count.with_noun("crew-day has", "crew-days have")} no crew yet"
  }
}

pub fn when_it_starts(first_day: Date) -> Text { "Starts {days.name(first_day)}" }

pub view StartBadge(first_day: Date) {
  <span class="badge warning starts">{when_it_starts(first_day)}</span>
}
