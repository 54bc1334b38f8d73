// The table of a town's offers, with a row for each kind and a column for each date.
import fields
import icons { Icon }
import time { Date }
import extra/data_table
import ../../share/days
import ../../share/kinds { Kind }
import ../../src/offers { Lot, Offer, Week }
import ./kind_icons { KindIcon }
import ./offer_forms { Suggestion }

data KindRow { kind: Kind }

KindRow is fields.Fields

// Choosing an empty cell calls `on.offer`, and choosing any other calls `on.open`.
pub view OfferTable(town_id: Str, shown: Week, on.offer: Suggestion, on.open: Lot) {
  live rows = Kind.all
    .filter(kind => shown.offers.any(it => it.lot.kind == kind))
    .map(kind => KindRow { kind })
  live date_columns =
    shown.dates.map(date => data_table.column("{date}", days.name(date), has_data: false))
  live columns = [data_table.column("kind", "Offered", sortable: false)] + @date_columns
  live table = data_table.table(@rows, row => row.kind.name, @columns)

  <data_table.Table
    table={@table}
    label="Offers"
    empty="Nothing is offered for this week."
    cards={false}
    class="offers pin-first"
  >
    view cell(row, field) {
      if Date.parse(field) is some(date) {
        lot = Lot { date, town_id, kind: row.kind }
        offer = shown.offers.first_where(it => it.lot == lot)
        <OfferCell
          lot={lot}
          offer={offer}
          disabled={not shown.may_change or date < shown.today}
          on.click={
            if offer is none { on.offer(Suggestion { date, kind: row.kind }) } else { on.open(lot) }
          }
        />
      } else {
        <span class="kind"><KindIcon kind={row.kind}/>{row.kind.heading()}</span>
      }
    }
  </data_table.Table>
  if shown.may_change and not @rows.is_empty() {
    <p class="muted">"Choose a number to withdraw some of it, or to offer more."</p>
  }
}

view OfferCell(lot: Lot, offer: Offer?, ...button) {
  <button class="plain offer-cell" class.is-offered={offer is not none} ...>
    <span class="sr-only">"{lot.kind.heading()} on {days.name(lot.date)}: "</span>
    if offer is some(made) {
      <strong>"{made.offered}"</strong>
      if made.committed > 0 { <small>" {made.committed} committed"</small> }
    } else {
      <span class="sr-only">"none"</span>
      <Icon name={icons.plus}/>
    }
  </button>
}
