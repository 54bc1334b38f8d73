// Moving between weeks.
import icons { Icon }
import locale
import time { Date }

// `on.choose` gets the first date of another week.
pub view WeekPicker(dates: [Date], today: Date, on.choose: Date) {
  first = dates.first() else return
  last = dates.last() else return

  <div class="row week-picker">
    if first != today {
      <button class="small" on.click={on.choose(today)}>"Back to today"</button>
    }
    <button
      class="ghost icon"
      aria-label="Earlier week"
      on.click={on.choose(first.plus_days(-7) else first)}
    >
      <Icon name={icons.chevron_left}/>
    </button>
    <span>"{locale.date(first, :month_and_day)} – {locale.date(last, :month_and_day)}"</span>
    <button
      class="ghost icon"
      aria-label="Later week"
      on.click={on.choose(first.plus_days(7) else first)}
    >
      <Icon name={icons.chevron_right}/>
    </button>
  </div>
}
