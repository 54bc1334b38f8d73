// Accepting a crew, which commits all of its parts, and calling one off, which frees them. Each
// mutation is one transaction, so a refusal partway through saves nothing.
import calls { Seen }
import time { Date }
import server/backend { Tx, User }
import ../share/days
import ../share/kinds { Count, Kind, Need, Recipe }
import ./access
import ./offers { check_not_past }
import ./state { Commitment, Crew, Lot, Offer, Site, State }
import ./tally { needed }

// The crew that an engineer saw was wanted. `number` is 1 for the site's first of the day, so two
// engineers who both accept that one don't send two.
pub data Request { site_id: Text, date: Date, needs: Recipe, number: Int }

pub fn Request.new(db: State, site_id: Str, site: Site, date: Date) -> Request {
  Request { site_id, date, needs: site.details.needs, number: db.crews_at(site_id, date) + 1 }
}

// What one town gives to a crew, of one kind.
pub data Part { town_id: Text, kind: Kind, count: Count }

export mutation accept(
  user: User,
  edit db: State,
  edit tx: Tx,
  seen: Seen<Request>,
  parts: List<Part>,
) -> Text {
  Request { site_id, date, .. } = seen.value
  site = access.site_to_manage(db, user, site_id)
  check_not_past(date, tx.now)
  seen.check_unchanged(
    Request(db, site_id, site, date),
    message: "Another engineer has just changed this site or its crews. Nothing was committed.",
  )
  if db.crews_wanted(site_id, site, date) == 0 {
    fail calls.invalid("{site.details.name} doesn't need another crew on {days.name(date)}.")
  }

  check_whole(site.details.needs, parts)
  id = tx.new_id()
  db.crews.insert(id, Crew { site_id, date, needs: site.details.needs, accepted_by: user.id })
  for position, part in parts {
    invariant every key: state.LotKey {
      key.0 == date.day_number() or db.offers.row(key) == (old db).offers.row(key)
    }

    invariant every key: (Text, Int) {
      if key.0 == id and 0 <= key.1 < position {
        (old db).commitments.row(key) is none and db.commitments.row(key)?.lot.date == date
      } else {
        db.commitments.row(key) == (old db).commitments.row(key)
      }
    }

    commit(
      edit db,
      (id, position),
      Lot { date, town_id: part.town_id, kind: part.kind },
      part.count,
    )
  }

  id
}

fn check_whole(needs: [Need], parts: [Part]) {
  claim succeeds == (every kind: Kind {
    parts.sum(part => if part.kind == kind { part.count } else { 0 })
      == needs.sum(need => if need.kind == kind { need.count } else { 0 })
  })

  for kind in Kind.all {
    chosen = parts.sum(part => if part.kind == kind { part.count } else { 0 })
    if chosen != needed(needs, kind) {
      fail calls.invalid(
        "A whole crew has {kind.counted(needed(needs, kind))}, and this one has {chosen}."
      )
    }
  }
}

fn commit(edit db: State, key: (Text, Int), lot: Lot, count: Count) {
  offer = db.offer(lot)
  if count > offer.free() {
    town = db.towns.get(lot.town_id)?.name else "That town"
    fail calls.invalid(
      "{town} no longer has {lot.kind.counted(count)} free on {days.name(lot.date)}. Nothing was committed."
    )
  }

  db.put_offer(lot, Offer { offered: offer.offered, committed: offer.committed + count })
  db.commitments.insert(key, Commitment { lot, count })
}

// A crew never changes, except to be called off, so its id says all that the engineer decided on.
export mutation call_off(user: User, edit db: State, edit tx: Tx, id: Text) {
  crew = access.crew_to_manage(db, user, id)
  if crew.is_called_off { return }
  check_not_past(crew.date, tx.now)
  db.crews.put(id, Crew { ..crew, is_called_off: true })
  for key in db.commitments.all().under(id).keys() {
    part = db.commitments.get(key) else panic("the walk has just found it")
    if part.is_released or part.lot.date != crew.date { panic("a crew's parts agree with it") }
    offer = db.offer(part.lot)
    db.put_offer(part.lot, Offer {
      offered: offer.offered,
      committed: offer.committed - part.count,
    })

    db.commitments.put(key, Commitment { ..part, is_released: true })
  }
}
