// Accepted crews, and the towns that make up each.
import locale
import widgets/dialog
import widgets/toasts
import ../../share/days
import ../../share/kinds
import ../../src/crews
import ../../src/rosters { Roster }
import ./parts { ChangeMark }

pub view CrewList(accepted: [Roster]) {
  <ul class="crew-list">
    for roster in accepted { <CrewRow roster={roster}/> }
  </ul>
}

view CrewRow(roster: Roster) {
  <li class.is-called-off={roster.is_called_off}>
    <div>
      <small>
        "{days.name(roster.date)}, {locale.time(roster.meeting_time)} · accepted by {roster.engineer.name}"
      </small>
      <p class="place">{roster.meeting_place}</p>
      if roster.was is some(was) { <ChangeMark was={was}/> }
      <p class="shares">
        for share in roster.shares {
          <span class="share">
            <a href="/towns/{share.town_id}">{share.town}</a>" {kinds.describe(share.parts)}"
          </span>
        }
      </p>
    </div>
    if roster.is_called_off { <span class="badge danger">"Called off"</span> }
    if roster.may_call_off {
      <button class="ghost small" on.click={await call_off(roster)}>"Call off"</button>
    }
  </li>
}

fn call_off(roster: Roster) {
  senders = kinds.in_words(roster.shares.map(share => copy share.town))
  detail = "Its parts go back on offer. The board won't ring anyone, so tell {senders} if they may have set out."
  if await dialog.confirm(
    "Call off this crew?",
    detail: detail,
    accept: "Call it off",
    decline: "Keep it",
    is_destructive: true,
  ) {
    await Server.crews.call_off(roster.id)
    toasts.show("The crew is called off.")
  }
}
