// The button and the dialog with which an engineer accepts a crew.
import calls
import time { Date }
import widgets/dialog { Dialog }
import widgets/toasts
import ../../share/days
import ../../share/kinds { Count, Need }
import ../../src/board { Standing }
import ../../src/crews { Part }
import ../../src/proposals { Proposal, Source }
import ./kind_icons { KindIcon }

pub view AcceptButton(standing: Standing, ...button) {
  live is_ready = standing.crews.ready > 0
  live label = if @is_ready { "Accept a crew" } else { "Accept out of turn" }

  if @is_ready or standing.can_go_first {
    <button
      class.primary={@is_ready}
      aria-label="{@label} for {standing.name} on {days.name(standing.date)}"
      ...
    >
      {@label}
    </button>
  }
}

// The screen draws this apart from the button, so that it stays open if the button goes.
pub view AcceptDialog(site_id: Text, date: Date, on.close) {
  live proposal = Server.proposals.for_site(site_id, date)

  <Dialog class="accepting" aria-label="Accept a crew" on.close={on.close()}>
    <div class="stack">
      if @proposal is some(proposal) {
        standing = proposal.standing
        <hgroup>
          <h2>"A crew for {standing.name}"</h2><p>"{days.name(date)} · {standing.town}"</p>
        </hgroup>
        if standing.is_finished_earlier {
          <p class="alert warning">
            "Earlier ready crews would finish this site. If you accept this one, other ready crews will change."
          </p>
        } else if standing.can_go_first {
          <p class="alert warning">
            "This takes parts that the board has counted for other sites, so at least one of their crews will no longer be ready."
          </p>
        }
        if proposal.is_late {
          <p class="alert warning" role="alert">
            "The meeting time has passed. The board won't ring anyone, so you must ring this crew's towns."
          </p>
        }
        <CrewForm proposal={proposal} on.close={on.close()}/>
      } else {
        <p role="status">{@proposal.failure?.message else "Finding the parts…"}</p>
      }
    </div>
  </Dialog>
}

view CrewForm(proposal: Proposal, on.close) {
  live decision = calls.deciding_on(proposal.request)

  // These don't follow a later proposal, so the engineer commits just the towns that they saw.
  var chosen = proposal.sources.filter_map(source => part_from(source, source.suggested))
  live crew = still_offered(@chosen, proposal.sources)

  <form
    on.submit={
      _ = await Server.crews.accept(@decision.seen, @crew)
      toasts.show("The crew is accepted, and its towns can see where to report.", kind: :success)
      await on.close()
    }
  >
    if proposal.request.number > 1 {
      <p class="alert">
        "This site already has {(proposal.request.number - 1).with_noun("crew", "crews")} on that date."
      </p>
    }
    for need in proposal.request.needs {
      <NeedSources need={need} sources={proposal.sources} chosen={edit @chosen}/>
    }
    <footer>
      <button
        class="primary"
        disabled={proposal.request.needs.any(need => total(@crew, need) != need.count)}
      >
        "Commit all parts"
      </button>
      <button type="button" on.click={on.close()}>"Cancel"</button>
    </footer>
  </form>
}

fn part_from(source: Source, count: Int) -> Part? {
  Part { town_id: source.town_id, kind: source.kind, count: try Count.of(count) }
}

fn is_from(part: Part, source: Source) -> Bool {
  part.town_id == source.town_id and part.kind == source.kind
}

fn total(chosen: [Part], need: Need) -> Int {
  chosen.filter(part => part.kind == need.kind).sum(part => part.count)
}

// A town may withdraw its offer while the dialog is open, and its field then goes.
fn still_offered(chosen: [Part], sources: [Source]) -> List<Part> {
  chosen.filter(part => sources.any(source => is_from(part, source)))
}

view NeedSources(need: Need, sources: [Source], edit chosen: List<Part>) {
  live found = total(still_offered(@chosen, sources), need)

  fn choose(source: Source, count: Int) {
    @chosen.retain(part => not is_from(part, source))
    if part_from(source, count) is some(part) { @chosen.push(part) }
  }

  <div class="need">
    <div class="row">
      <span class="kind"><KindIcon kind={need.kind}/>{need.kind.heading()}</span>
      <span class="badge" class.success={@found == need.count} class.warning={@found != need.count}>
        "{@found} of {need.count}"
      </span>
    </div>
    <div class="sources">
      for source in sources if source.kind == need.kind key source.town_id {
        count: Int = @chosen.first_where(part => is_from(part, source))?.count else 0
        <SourceField source={source} count={count} on.choose={choose(source, value)}/>
      }
    </div>
  </div>
}

view SourceField(source: Source, count: Int, on.choose: Int) {
  var typed: Int? = count

  <label class="source" class.is-chosen={count > 0}>
    <span>
      "{source.town} " <small class.danger={count > source.free}>"{source.free} free"</small>
    </span>
    <input
      type="number"
      min="0"
      aria-label="{source.kind.heading()} from {source.town}"
      value={edit @typed}
      on.input={on.choose(@typed else 0)}
    />
  </label>
}
