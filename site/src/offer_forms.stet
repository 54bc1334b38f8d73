// The dialogs in which a town makes an offer or withdraws one.
import calls
import time { Date }
import widgets/dialog { Dialog }
import widgets/toasts
import ../../share/days
import ../../share/kinds { Kind }
import ../../src/board { Piece }
import ../../src/offers { Lot, Offer }
import ./form_controls { Field, FormButtons }

// What the form for an offer starts with.
pub data Suggestion { date: Date, kind: Kind = :laborer, count: Int = 1 }

// A button for each kind that the piece lacks.
pub view OfferButtons(piece: Piece, on.offer: Suggestion) {
  <span class="row kind-choices">
    for need in piece.missing {
      <button
        class="small"
        on.click={on.offer(Suggestion { date: piece.date, kind: need.kind, count: need.count })}
      >
        "Offer {need.kind.counted(need.count)}"
      </button>
    }
  </span>
}

pub view OfferDialog(town_id: Str, suggested: Suggestion, on.close) {
  // The last day follows the first until the person changes it. A default wouldn't do, since a
  // field goes back to following that whenever the two are equal.
  var last_day: Text = "{suggested.date}"
  var is_last_chosen = false

  <Dialog aria-label="New offer" on.close={on.close()}>
    // allow(unchecked-edit): An offer only adds, and its fields start from a suggestion.
    <form
      on.submit={
        await Server.offers.add(town_id, form)
        toasts.show("Your offer is on the board.", kind: :success)
        await on.close()
      }
    >
      <hgroup>
        <h2>"What can you spare?"</h2><p>"This adds to what you've already offered."</p>
      </hgroup>
      <div class="pair">
        <label>
          "What"
          <select name="kind" value={suggested.kind.name}>
            <optgroup label="Machines"><KindOptions is_machine={true}/></optgroup>
            <optgroup label="People"><KindOptions is_machine={false}/></optgroup>
          </select>
        </label>
        <Field
          label="How many each day"
          name="count"
          type="number"
          min="1"
          value="{suggested.count}"
          required
        />
      </div>
      <div class="pair">
        <Field
          label="First day"
          name="first"
          type="date"
          value="{suggested.date}"
          on.input={if not @is_last_chosen { @last_day = value }}
          required
        />
        <Field
          label="Last day"
          name="last"
          type="date"
          value={edit @last_day}
          on.input={@is_last_chosen = true}
          required
        />
      </div>
      <FormButtons submit="Offer" on.cancel={on.close()}/>
    </form>
  </Dialog>
}

view KindOptions(is_machine: Bool) {
  for kind in Kind.all if kind.is_machine == is_machine {
    <option value={kind.name}>{kind.heading()}</option>
  }
}

pub view WithdrawDialog(offer: Offer, on.withdraw_onward: Lot, on.offer_more, on.close) {
  live decision = calls.deciding_on(offer.offered)
  live free = offer.offered - offer.committed

  // This doesn't follow `free`, so if a crew takes some meanwhile, the town is told of that.
  var suggested_count = max(1, offer.offered - offer.committed)

  fn withdraw_onward() {
    question = "Withdraw all free {offer.lot.kind.plural}?"
    detail = "This is for {days.name(offer.lot.date)} and every later date."
    if await dialog.confirm(
      question,
      detail: detail,
      accept: "Withdraw them",
      is_destructive: true,
    ) {
      await on.withdraw_onward(offer.lot)
      await on.close()
    }
  }

  <Dialog aria-label="Your offer" on.close={on.close()}>
    <form
      on.submit={
        await Server.offers.withdraw(offer.lot, @decision.seen, form)
        await on.close()
      }
    >
      <h2>"{offer.lot.kind.heading()} on {days.name(offer.lot.date)}"</h2>
      <dl class="facts figures">
        <div><dt>"Offered"</dt><dd>"{offer.offered}"</dd></div>
        <div><dt>"Committed"</dt><dd>"{offer.committed}"</dd></div>
        <div><dt>"Still free"</dt><dd>"{@free}"</dd></div>
      </dl>
      if offer.committed > 0 {
        <p class="muted">"To get back what's committed, ask an engineer to call off its crew."</p>
      }
      if @free > 0 {
        <Field
          label="How many to withdraw"
          name="count"
          type="number"
          min="1"
          value="{@suggested_count}"
          required
        />
      }
      <button type="button" class="link" on.click={await withdraw_onward()}>
        "Withdraw all free {offer.lot.kind.plural} from this day on"
      </button>
      <footer>
        if @free > 0 { <button class="danger">"Withdraw"</button> }
        <button type="button" on.click={on.offer_more()}>"Offer more"</button>
        <button type="button" on.click={on.close()}>"Close"</button>
      </footer>
    </form>
  </Dialog>
}
