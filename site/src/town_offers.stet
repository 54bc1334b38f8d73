// A week of one town's offers, with a row for each kind and a column for each date.
import fields
import icons { Icon }
import page
import time { Date }
import extra/data_table
import ../../share/days
import ../../share/kinds { Kind }
import ../../src/offers { Lot, Offer, Week }
import ./kind_icons { KindIcon }
import ./lasting_warning { LastingWarning }
import ./offer_forms { OfferDialog, Suggestion, WithdrawDialog }
import ./week { WeekPicker }

data KindRow { kind: Kind }

KindRow is fields.Fields

// What withdrawing onward has left committed of one kind. Each withdrawal gives it a new id, so
// that its warning comes into view again.
data Kept { key id: Text, kind: Kind, offers: List<Offer> }

pub view TownOffers(town_id: Str, shown: Week, on.choose: Date) {
  live rows = Kind.all
    .filter(kind => shown.offers.any(it => it.lot.kind == kind))
    .map(kind => KindRow { kind })
  live date_columns =
    shown.dates.map(date => data_table.column("{date}", days.name(date), has_data: false))
  live columns = [data_table.column("kind", "Offered", sortable: false)] + @date_columns
  live table = data_table.table(@rows, row => row.kind.name, @columns)
  var suggested: Suggestion? = none
  var opened: Lot? = none

  // This doesn't follow the offers, since it's when a crew is called off that the town has to act.
  var kept = List<Kept>()

  fn withdraw_onward(first: Lot) {
    latest = await Server.offers.withdraw_onward(first)
    earlier = @kept.filter(it => it.kind == first.kind).flat_map(it => copy it.offers)
    offers = earlier.filter(it => it.lot.date < first.date) + latest
    @kept.retain(it => it.kind != first.kind)
    if not offers.is_empty() {
      @kept.push(Kept { id: page.uuid(), kind: first.kind, offers })
    }
  }

  // The dialog goes with its offer, and mustn't come back if that's offered again.
  task forget_opened {
    run while @opened is some(lot) and not shown.offers.any(it => it.lot == lot)

    @opened = none
  }

  <div class="stack">
    for one in @kept {
      <StillCommitted kept={one} on.dismiss={@kept.retain(it => it.id != one.id)}/>
    }
    <div class="row">
      <WeekPicker dates={shown.dates} today={shown.today} on.choose={on.choose(value)}/>
      if shown.may_change {
        date = max(shown.dates.first() else shown.today, shown.today)
        <button class="primary end" on.click={@suggested = Suggestion { date }}>
          "Make an offer"
        </button>
      }
    </div>
    <data_table.Table
      table={@table}
      label="Offers"
      empty="Nothing is offered for this week."
      cards={false}
      class="offers pin-first"
    >
      view cell(row, field) {
        if Date.parse(field) is some(date) {
          lot = Lot { date, town_id, kind: row.kind }
          offer = shown.offers.first_where(it => it.lot == lot)
          <OfferCell
            lot={lot}
            offer={offer}
            disabled={not shown.may_change or date < shown.today}
            on.click={
              if offer is none {
                @suggested = Suggestion { date, kind: row.kind }
              } else {
                @opened = lot
              }
            }
          />
        } else {
          <span class="kind"><KindIcon kind={row.kind}/>{row.kind.heading()}</span>
        }
      }
    </data_table.Table>
    if shown.may_change and not @rows.is_empty() {
      <p class="muted">"Choose a number to withdraw some of it, or to offer more."</p>
    }
  </div>
  if @suggested is some(suggested) {
    <OfferDialog town_id={town_id} suggested={suggested} on.close={@suggested = none}/>
  }
  for offer in shown.offers if offer.lot == @opened key offer.lot.kind {
    <WithdrawDialog
      offer={offer}
      on.withdraw_onward={await withdraw_onward(value)}
      on.offer_more={
        (@opened, @suggested) = (none, Suggestion { date: offer.lot.date, kind: offer.lot.kind })
      }
      on.close={@opened = none}
    />
  }
}

view StillCommitted(kept: Kept, on.dismiss) {
  live counts = kept.offers.map(it => "{it.committed} on {days.name(it.lot.date)}").join("; ")

  <LastingWarning about={kept.kind.plural} on.dismiss={on.dismiss()}>
    "{kept.kind.heading()} that stay committed: {@counts}. If you can't send them, ask an engineer to call those crews off. Then withdraw again, since calling off puts them back on offer."
  </LastingWarning>
}

view OfferCell(lot: Lot, offer: Offer?, ...button) {
  <button class="plain offer-cell" class.is-offered={offer is not none} ...>
    <span class="sr-only">"{lot.kind.heading()} on {days.name(lot.date)}: "</span>
    if offer is some(made) {
      <strong>"{made.offered}"</strong>
      if made.committed > 0 { <small>" {made.committed} committed"</small> }
    } else {
      <span class="sr-only">"none"</span>
      <Icon name={icons.plus}/>
    }
  </button>
}
