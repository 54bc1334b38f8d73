// The button and the dialog with which an engineer accepts several of a site's crews at once.
import time { Date }
import widgets/dialog { Dialog }
import widgets/toasts
import ../../share/days
import ../../share/kinds
import ../../src/crews { Pick }
import ../../src/forecasts { Prospects }
import ../../src/proposals { ReadyCrews }

pub view AcceptTogether(site_id: Text, name: Str, prospects: Prospects) {
  // This doesn't follow later changes, so the engineer commits just the crews that they saw.
  var listed: ReadyCrews? = none

  if prospects.ready.any(date => date >= prospects.first_in_time) {
    <button class="primary" on.click={@listed = await Server.proposals.ready_at(site_id)}>
      "Accept ready crews"
    </button>
  }
  if @listed is some(listed) {
    <Dialog class="together" aria-label="Accept ready crews" on.close={@listed = none}>
      <div class="stack">
        <hgroup>
          <h2>"Ready crews for {name}"</h2>
          <p>"The ticked crews are all committed, with just these parts, or none is."</p>
        </hgroup>
        <CrewsForm
          site_id={site_id}
          listed={listed}
          prospects={prospects}
          on.close={@listed = none}
        />
      </div>
    </Dialog>
  }
}

view CrewsForm(site_id: Text, listed: ReadyCrews, prospects: Prospects, on.close) {
  var ticks = List.filled(listed.crews.size, true)
  live picks = ticked(listed.crews, @ticks)

  <form
    data-never-store=""
    on.submit={
      ids = await Server.crews.accept_together(site_id, listed.needs, @picks)
      accepted = ids.size.with_noun("crew is", "crews are")
      toasts.show("{accepted} accepted, and the towns can see where to report.", kind: :success)
      await on.close()
    }
  >
    <div class="ready-crews">
      for i, crew in listed.crews key i {
        <label class="ready-crew">
          <input type="checkbox" checked={edit @ticks[i]}/>
          <strong>"{days.name(crew.date)} "</strong>
          <span class="shares">
            for share in crew.shares {
              <span><b>{share.town}</b>" {kinds.describe(share.parts)} "</span>
            }
          </span>
        </label>
      }
    </div>
    <Warnings dates={@picks.map(pick => pick.date)} prospects={prospects}/>
    if listed.crews.is_empty() {
      <p class="empty">"No crew is ready any more."</p>
    } else if @picks.is_empty() {
      <p class="alert" role="status">"Tick at least one crew."</p>
    }
    <footer>
      <button class="primary" disabled={@picks.is_empty()}>
        "Commit {@picks.size.with_noun("crew", "crews")}"
      </button>
      <button type="button" on.click={on.close()}>"Cancel"</button>
    </footer>
  </form>
}

fn ticked(listed: [Pick], ticks: [Bool]) -> List<Pick> {
  var picks = List<Pick>()
  for i, crew in listed {
    if ticks[i] { picks.push(crew) }
  }

  picks
}

// `dates` has the date of each ticked crew.
view Warnings(dates: [Date], prospects: Prospects) {
  live late = dates.filter(date => date < prospects.first_in_time)
  live out_of_turn =
    dates.filter(date => dates.count(it => it == date) > prospects.ready.count(it => it == date))

  if not @late.is_empty() {
    <p class="alert warning" role="alert">
      "The meeting time on {named(@late)} has passed. The board won't ring anyone, so you must ring the towns."
    </p>
  }
  if not @out_of_turn.is_empty() {
    <p class="alert warning" role="alert">
      "A ticked crew is no longer ready on {named(@out_of_turn)}. If it can still be accepted, it's out of turn, and other ready crews will change."
    </p>
  }
}

fn named(dates: [Date]) -> Text {
  var names = List<Text>()
  for date in Set.of(dates) { names.push(days.name(date)) }
  kinds.in_words(names)
}
