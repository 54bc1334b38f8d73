// A week of dates to choose from, each with its count of whole crews.
import time { Date }
import ../../share/days
import ../../src/board { Board, Crews }

pub view DayStrip(shown: Board, on.choose: Date) {
  <div class="days" role="group" aria-label="Dates">
    for day in shown.week {
      whole = day.crews.accepted + day.crews.ready
      <button
        class="plain day"
        aria-pressed={day.date == shown.date}
        on.click={on.choose(day.date)}
      >
        <span class="day-name">
          if day.date == shown.today { "Today " } else { "{days.name(day.date)} " }
        </span>
        <span class="whole">
          <strong>"{whole}"</strong> if whole == 1 { " whole crew " } else { " whole crews " }
        </span>
        <CrewBar crews={day.crews}/>
        <small>"{day.crews.accepted} accepted · {day.crews.ready} ready"</small>
      </button>
    }
  </div>
}

// The bar's full width is all the accepted, ready and short crews.
view CrewBar(crews: Crews) {
  live in_all = max(1, crews.accepted + crews.ready + crews.short)

  <svg class="bar" viewBox="0 0 {@in_all} 1" preserveAspectRatio="none" aria-hidden="true">
    <rect class="is-accepted" width={crews.accepted} height="1"/>
    <rect class="is-ready" x={crews.accepted} width={crews.ready} height="1"/>
  </svg>
}
