// Where a town's people and machines should report.
import icons { Icon }
import locale
import widgets/toasts
import ../../share/days
import ../../share/kinds
import ../../src/rosters { Roster, Share }
import ./change_mark { ChangeMark, what_it_was }
import ./contact_line { ContactLine }

pub view Orders(town_id: Str, crews: [Roster]) {
  <section class="stack">
    <div class="row">
      <h2>"Where to report"</h2>
      if not crews.is_empty() {
        <button class="ghost end screen-only" on.click={Window.print()}>
          <Icon name={icons.printer}/>"Print"
        </button>
      }
    </div>
    if crews.is_empty() { <p class="empty">"Nobody has to report anywhere yet."</p> }
    <div class="halves">
      for roster in crews {
        share = roster.shares.first_where(it => it.town_id == town_id) else continue
        <Order roster={roster} share={share}/>
      }
    </div>
  </section>
}

view Order(roster: Roster, share: Share) {
  live others =
    roster.shares.filter(it => it != share).map(it => "{kinds.describe(it.parts)} from {it.town}")

  <article class="card order" class.is-called-off={roster.is_called_off}>
    <p class="when">
      <strong>{days.name(roster.date)}</strong>" {locale.time(roster.meeting_time)}"
    </p>
    <div class="stack">
      if roster.is_called_off { <strong class="danger">"Called off. Don't send:"</strong> }
      if roster.was is some(was) { <ChangeMark was={was}/> }
      <h3>{kinds.describe(share.parts)}</h3>
      <p class="kind place"><Icon name={icons.map_pin}/>{roster.meeting_place}</p>
      <p><a href="/sites/{roster.site_id}">{roster.site}</a></p>
      if not roster.is_called_off {
        if not roster.work.is_blank() { <p class="work">{roster.work}</p> }
        if not @others.is_empty() { <p class="muted">"With {@others.join("; ")}"</p> }
      }
      <div class="row">
        <span class="muted">"Engineer: " <ContactLine contact={roster.engineer}/></span>
        <button class="small end screen-only" on.click={await copy_message(roster, share)}>
          "Copy as a text"
        </button>
      </div>
    </div>
  </article>
}

// Drivers and laborers have no accounts, so a coordinator passes this on to them.
fn copy_message(roster: Roster, share: Share) {
  prefix = if roster.is_called_off {
    "CALLED OFF: "
  } else if roster.was is none {
    ""
  } else {
    "CHANGED: "
  }

  start = "{days.name(roster.date)}, {locale.time(roster.meeting_time)}"
  order = "{kinds.describe(share.parts)} to {roster.meeting_place}, for {roster.site}"
  earlier = if roster.was is some(was) { " {what_it_was(was)}." } else { "" }
  engineer = "{roster.engineer.name} {roster.engineer.phone else ""}"
  if await Clipboard.write("{prefix}{start}: {order}.{earlier} Engineer: {engineer.trim()}") {
    toasts.show("Copied. Paste it into a text message.")
  } else {
    toasts.show("This browser wouldn't copy it.", kind: :error)
  }
}
