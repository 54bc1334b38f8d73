// Accepted crews, and the towns that make up each.
import locale
import widgets/dialog { AlertDialog }
import widgets/toasts
import ../../share/days
import ../../share/kinds
import ../../src/crews
import ../../src/rosters { Roster }
import ./change_mark { ChangeMark }

pub view CrewList(accepted: [Roster]) {
  <ul class="crew-list">
    for roster in accepted { <CrewRow roster={roster}/> }
  </ul>
}

view CrewRow(roster: Roster) {
  var is_asking = false

  <li class.is-called-off={roster.is_called_off}>
    <div>
      <small>
        "{days.name(roster.date)}, {locale.time(roster.meeting_time)} · accepted by {roster.engineer.name}"
      </small>
      <p class="place">{roster.meeting_place}</p>
      if roster.was is some(was) { <ChangeMark was={was}/> }
      <p class="shares">
        for share in roster.shares {
          <span class="share">
            <a href="/towns/{share.town_id}">{share.town}</a>" {kinds.describe(share.parts)}"
          </span>
        }
      </p>
    </div>
    if roster.is_called_off { <span class="badge danger">"Called off"</span> }
    if roster.may_call_off {
      <button class="ghost small" on.click={@is_asking = true}>"Call off"</button>
    }
    if @is_asking {
      <CallOffDialog roster={roster} on.close={@is_asking = false}/>
    }
  </li>
}

// This isn't `dialog.confirm`, whose words can't change while it's open.
view CallOffDialog(roster: Roster, on.close) {
  live senders = kinds.in_words(roster.shares.map(share => copy share.town))

  // The row may be a few seconds old, and the time may have been reached since.
  task catch_up { Server.refresh() }

  <AlertDialog aria-label="Call off this crew?" on.close={on.close()}>
    <form
      on.submit={
        await Server.crews.call_off(roster.id)
        toasts.show("The crew is called off.")
        await on.close()
      }
    >
      <h2>"Call off this crew?"</h2>
      <p>
        "Its parts go back on offer. The board won't ring anyone, so tell {@senders} if they may have set out."
      </p>
      if roster.is_time_reached {
        <p class="alert warning" role="alert">
          "Its meeting time has passed, so this crew may already be working. Its crew-day goes back to the site."
        </p>
      }
      <footer>
        <button class="danger">"Call it off"</button>
        <button type="button" autofocus on.click={on.close()}>"Keep it"</button>
      </footer>
    </form>
  </AlertDialog>
}
