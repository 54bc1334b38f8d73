// A week of one town's offers, and the dialogs that change them.
import time { Date }
import ../../src/offers { Lot, Week }
import ./offer_forms { OfferDialog, Suggestion, WithdrawDialog }
import ./offer_table { OfferTable }
import ./still_committed { Kept, StillCommitted, record_withdrawal }
import ./week { WeekPicker }

pub view TownOffers(town_id: Str, shown: Week, on.choose: Date) {
  var suggested: Suggestion? = none
  var opened: Lot? = none

  // This doesn't follow the offers, since it's when a crew is called off that the town has to act.
  var kept = List<Kept>()

  fn withdraw_onward(first: Lot) {
    latest = await Server.offers.withdraw_onward(first)
    record_withdrawal(edit @kept, first, latest)
  }

  // The dialog goes with its offer, and mustn't come back if that's offered again.
  task forget_opened {
    run while @opened is some(lot) and not shown.offers.any(it => it.lot == lot)

    @opened = none
  }

  <div class="stack">
    for one in @kept {
      <StillCommitted kept={one} on.dismiss={@kept.retain(it => it.id != one.id)}/>
    }
    <div class="row">
      <WeekPicker dates={shown.dates} today={shown.today} on.choose={on.choose(value)}/>
      if shown.may_change {
        date = max(shown.dates.first() else shown.today, shown.today)
        <button class="primary end" on.click={@suggested = Suggestion { date }}>
          "Make an offer"
        </button>
      }
    </div>
    <OfferTable
      town_id={town_id}
      shown={shown}
      on.offer={@suggested = value}
      on.open={@opened = value}
    />
  </div>
  if @suggested is some(suggested) {
    <OfferDialog town_id={town_id} suggested={suggested} on.close={@suggested = none}/>
  }
  for offer in shown.offers if offer.lot == @opened key offer.lot.kind {
    <WithdrawDialog
      offer={offer}
      on.withdraw_onward={await withdraw_onward(value)}
      on.offer_more={
        (@opened, @suggested) = (none, Suggestion { date: offer.lot.date, kind: offer.lot.kind })
      }
      on.close={@opened = none}
    />
  }
}
