// What a town is told stays committed, after it withdraws a kind from a day on.
import page
import ../../share/days
import ../../share/kinds { Kind }
import ../../src/offers { Lot, Offer }
import ./lasting_warning { LastingWarning }

// What withdrawing onward has left committed of one kind. Each withdrawal gives it a new id, so
// that its warning comes into view again.
pub data Kept { key id: Text, kind: Kind, offers: List<Offer> }

// `latest` is what the server kept from the first lot's date on. It replaces just those dates of
// that kind.
pub fn record_withdrawal(edit kept: List<Kept>, first: Lot, latest: [Offer]) {
  earlier = kept.filter(it => it.kind == first.kind).flat_map(it => copy it.offers)
  offers = earlier.filter(it => it.lot.date < first.date) + latest
  kept.retain(it => it.kind != first.kind)
  if not offers.is_empty() {
    kept.push(Kept { id: page.uuid(), kind: first.kind, offers })
  }
}

pub view StillCommitted(kept: Kept, on.dismiss) {
  live counts = kept.offers.map(it => "{it.committed} on {days.name(it.lot.date)}").join("; ")

  <LastingWarning about={kept.kind.plural} on.dismiss={on.dismiss()}>
    "{kept.kind.heading()} that stay committed: {@counts}. If you can't send them, ask an engineer to call those crews off. Then withdraw again, since calling off puts them back on offer."
  </LastingWarning>
}
