// Accepting a crew, which commits all of its parts, and calling one off, which frees them. Each
// mutation is one transaction, so a refusal partway through saves nothing.
part crew_claims
part pick_claims

import calls { Seen }
import time { Date }
import server/backend { Tx, User }
import ../share/days
import ../share/kinds { Count, Kind, Need, Recipe }
import ../share/roles
import ../share/site_details { max_together }
import ./access
import ./offers { check_not_past }
import ./rosters { Share }
import ./state { Commitment, Crew, Lot, LotKey, Offer, PartKey, Site, State }
import ./tally { needed }

// The crew that an engineer chose to accept. `number` is 1 for the site's first of the day, so two
// engineers who both accept that one don't send two.
pub data Request { site_id: Text, date: Date, needs: Recipe, number: Int }

pub fn Request.new(db: State, site_id: Str, site: Site, date: Date) -> Request {
  Request { site_id, date, needs: site.details.needs, number: db.crews_accepted(site_id, date) + 1 }
}

// What one town gives to a crew, of one kind.
pub data Part { town_id: Text, kind: Kind, count: Count }

export mutation accept(
  user: User,
  edit db: State,
  edit tx: Tx,
  seen: Seen<Request>,
  parts: List<Part>,
) -> Text {
  // Every valid crew is accepted, and no other.
  claim succeeds
    == (roles.with_rank(user.role) is :engineer | :admin
      and seen.value.date >= days.today(old tx.now)
      and fits_its_site(old db, seen.value)
      and is_whole(seen.value.needs, parts)
      and are_free(old db, seen.value.date, parts))

  // What's saved is the crew that was asked for, and it takes just the parts that were chosen.
  claim if succeeds {
    db.crews.row(result) == Crew {
      site_id: seen.value.site_id,
      date: seen.value.date,
      needs: seen.value.needs,
      accepted_by: user.id,
      meeting: db.sites.row(seen.value.site_id).map(site => site.meeting()),
    }
  }

  claim if succeeds { has_saved(old db, db, result, seen.value.date, parts) }
  claim if succeeds { has_taken(old db, db, seen.value.date, parts) }
  claim if succeeds {
    has_one_more_at_most(old db, db, seen.value.site_id, seen.value.date)
  }

  claim if succeeds { changes_only_offers_from(days.today(old tx.now), old db, db) }
  claim if succeeds { has_matching_totals(old db, db) }
  claim if succeeds and (old db).has_whole_crews() { db.has_whole_crews() } by {
    state.one_more_whole_crew(old db, db, result)
  }

  Request { site_id, date, .. } = seen.value
  site = access.site_to_manage(db, user, site_id)
  check_has_started(site, date)
  check_not_past(date, tx.now)
  seen.check_unchanged(
    Request(db, site_id, site, date),
    message: "Another engineer has just changed this site or its crews. Nothing was committed.",
  )
  if db.crews_that_fit(site_id, site, date) == 0 {
    fail calls.invalid("{site.details.name} doesn't need another crew on {days.name(date)}.")
  }

  check_whole(site.details.needs, parts)
  id = tx.new_id()
  db.crews.insert(id, Crew {
    site_id,
    date,
    needs: site.details.needs,
    accepted_by: user.id,
    meeting: site.meeting(),
  })

  commit_all(edit db, id, date, parts)
  id
}

// One of several crews that are accepted together. `beside` has the ids of the crews that its site
// had on that date when it was proposed.
pub data Pick { date: Date, beside: List<Text>, shares: List<Share> }

pub fn Pick.parts(self) -> List<Part> {
  claim result == parts_in(self)

  @shares.flat_map(share => share.parts.map(it => Part {
    town_id: share.town_id,
    kind: it.kind,
    count: it.count,
  }))
}

pub type Picks = List<Pick>
  where 1 <= it.size <= max_together and it.is_sorted_by(pick => pick.date),
    "Choose 1 to 30 crews, earliest first."

// Accepts several crews for one site, whose needs the engineer saw as `needs`.
export mutation accept_together(
  user: User,
  edit db: State,
  edit tx: Tx,
  site_id: Text,
  needs: Recipe,
  picks: Picks,
) -> List<Text> {
  // Each becomes a new crew with just its parts, and no other crew or part changes. If any is
  // refused the call fails, and so nothing is saved.
  claim if succeeds {
    result.size == picks.size and has_accepted(old db, db, user.id, site_id, needs, result, picks)
  }

  claim if succeeds { has_grown(old db, db, site_id, picks) }

  // The site has the needs that were seen, and each date had just the crews that were seen.
  claim if succeeds {
    (old db).sites.row(site_id)?.details.needs == needs and every pick in picks {
      every id: Text {
        pick.beside.has(id) == (old db).stands_on(id, site_id, pick.date)
      }
    }
  }

  site = access.site_to_manage(db, user, site_id)
  check_has_started(site, picks[0].date)
  if needs != site.details.needs { fail changed("needs", site, picks[0].date) }
  stale = first_stale_date(db, site_id, picks)
  ids = accept_each(user, edit db, edit tx, site_id, site, picks)

  // This comes last, so that a date which can't be accepted is the one that a refusal names.
  if stale is some(date) { fail changed("crews", site, date) }

  // The store's rules go row by row, and need these two facts about each one that has changed.
  prove every key: PartKey {
    db.commitments.row(key) == (old db).commitments.row(key)
      or ((old db).commitments.row(key) is none and (old db).crews.row(key.0) is none)
  }

  prove every id: Text {
    if (old db).crews.row(id) is none and db.crews.row(id) is some(crew) {
      crew.site_id == site_id
        and crew.needs == needs
        and site.is_open
        and not db.is_before_first_day(site_id, crew.date)
        and db.accepted_on(site_id, crew.date) <= site.details.crews_a_day
        and db.accepted_in_all(site_id) <= site.details.crew_days
    }
  }

  ids
}

fn first_stale_date(db: State, site_id: Text, picks: [Pick]) -> Date? {
  claim if result is none {
    every pick in picks {
      every id: Text { pick.beside.has(id) == db.stands_on(id, site_id, pick.date) }
    }
  }

  for pick in picks {
    if pick.beside != db.accepted_crew_ids(site_id, pick.date) { return pick.date }
  }

  none
}

fn accept_each(
  user: User,
  edit db: State,
  edit tx: Tx,
  site_id: Text,
  site: Site,
  picks: [Pick],
) -> List<Text> {
  proved require db.sites.row(site_id) == site and access.is_engineer(user)
  claim if are_acceptable(old db, site_id, site, picks, days.today(old tx.now)) { succeeds }
  claim identical(db, State {
    ..old db,
    offers: db.offers,
    crews: db.crews,
    commitments: db.commitments,
  })

  claim if succeeds {
    result.size == picks.size
      and has_accepted(old db, db, user.id, site_id, site.details.needs, result, picks)
      and has_grown(old db, db, site_id, picks)
      and have_fitted(db, site_id, site, picks, days.today(old tx.now))
      and has_matching_totals(old db, db)
      and changes_only_offers_from(days.today(old tx.now), old db, db)
  }

  claim if succeeds and (old db).has_whole_crews() { db.has_whole_crews() }

  var ids = List<Text>()
  for done, pick in picks {
    invariant identical(db, State {
      ..old db,
      offers: db.offers,
      crews: db.crews,
      commitments: db.commitments,
    })

    invariant tx.now == old tx.now and ids.size == done
    invariant has_accepted(old db, db, user.id, site_id, site.details.needs, ids, picks)
    invariant has_grown(old db, db, site_id, picks[..done])
    invariant have_fitted(db, site_id, site, picks[..done], days.today(old tx.now))
    invariant has_matching_totals(old db, db)
    invariant changes_only_offers_from(days.today(old tx.now), old db, db)
    invariant if (old db).has_whole_crews() { db.has_whole_crews() }

    proof next_pick(old db, db, site_id, site, picks, done, days.today(old tx.now))
    spec earlier = db
    request = Request(db, site_id, site, pick.date)
    ids.push(accept(user, edit db, edit tx, Seen.of(request), pick.parts()))
    proof grows_again(old db, earlier, db, site_id, picks, done)
  }

  ids
}

// This is checked first, so that the refusal gives the first day whatever else has changed.
fn check_has_started(site: Site, date: Date) {
  first = site.details.start_after(date) else return
  fail calls.invalid(
    "{site.details.name} starts {days.name(first)}, so it can't have a crew on {days.name(date)}. Nothing was committed."
  )
}

fn changed(what: Str, site: Site, date: Date) -> calls.CallError {
  calls.invalid(
    "{site.details.name}'s {what} for {days.name(date)} have changed since this list was made. Nothing was committed."
  )
}

fn commit_all(edit db: State, id: Text, date: Date, parts: [Part]) {
  claim succeeds == are_free(old db, date, parts)
  claim identical(db, State { ..old db, offers: db.offers, commitments: db.commitments })
  claim if succeeds { has_saved(old db, db, id, date, parts) }
  claim if succeeds { has_counted(old db, db, id, parts) }
  claim if succeeds { has_taken(old db, db, date, parts) }
  claim if succeeds { changes_only_offers_from(date, old db, db) }
  claim if succeeds { has_matching_totals(old db, db) }

  for position, part in parts {
    invariant has_saved(old db, db, id, date, parts[..position])
    invariant has_counted(old db, db, id, parts[..position])
    invariant has_taken(old db, db, date, parts[..position])
    invariant changes_only_offers_from(date, old db, db)
    invariant has_matching_totals(old db, db)
    invariant every key: LotKey {
      key.0 == date.day_number() or db.offers.row(key) == (old db).offers.row(key)
    }

    proof next_part(parts, position, date)
    commit(
      edit db,
      (id, position),
      Lot { date, town_id: part.town_id, kind: part.kind },
      part.count,
    )
  }
}

fn check_whole(needs: [Need], parts: [Part]) {
  claim succeeds == is_whole(needs, parts)

  for kind in Kind.all {
    chosen = parts.sum(part => if part.kind == kind { part.count } else { 0 })
    if chosen != needed(needs, kind) {
      fail calls.invalid(
        "A whole crew has {kind.counted(needed(needs, kind))}, and this one has {chosen}."
      )
    }
  }
}

fn commit(edit db: State, key: PartKey, lot: Lot, count: Count) {
  claim if succeeds {
    every crew_id: Text {
      every kind: Kind {
        db.units_in(crew_id, kind)
          == (old db).units_in(crew_id, kind)
            + if key.0 == crew_id and lot.kind == kind { count } else { 0 }
      }
    }
  }

  offer = db.offer(lot)
  if count > offer.free() {
    town = db.towns.get(lot.town_id)?.name else "That town"
    fail calls.invalid(
      "{town} no longer has {lot.kind.counted(count)} free on {days.name(lot.date)}. Nothing was committed."
    )
  }

  db.put_offer(lot, Offer { offered: offer.offered, committed: offer.committed + count })
  db.commitments.insert(key, Commitment { lot, count })
}

// A crew's date, site and parts never change, so its id says all that the engineer decided on.
export mutation call_off(user: User, edit db: State, edit tx: Tx, id: Text) {
  claim succeeds
    == (roles.with_rank(user.role) is :engineer | :admin
      and (old db).crews.row(id) is some(was)
      and (was.is_called_off or was.date >= days.today(old tx.now)))
  claim if succeeds { db.crews.row(id)?.is_called_off == true }
  claim every other: Text {
    other == id or db.crews.row(other) == (old db).crews.row(other)
  }

  crew = access.crew_to_manage(db, user, id)
  if crew.is_called_off { return }
  check_not_past(crew.date, tx.now)
  db.crews.put(id, Crew { ..crew, is_called_off: true })
  keys = db.commitments.all().under(id).keys()
  for done, key in keys {
    invariant every i in 0..done { db.commitments.row(keys[i])?.is_released == true }
    invariant every other: PartKey {
      db.commitments.row(other) == (old db).commitments.row(other)
        or (other.0 == id
          and (old db).commitments.row(other) is some(was)
          and db.commitments.row(other) == Commitment { ..was, is_released: true })
    }

    invariant every crew_id: Text {
      every kind: Kind {
        db.units_in(crew_id, kind) == (old db).units_in(crew_id, kind)
      }
    }

    part = db.commitments.get(key) else panic("the walk has just found it")
    if part.is_released or part.lot.date != crew.date { panic("a crew's parts agree with it") }
    offer = db.offer(part.lot)
    db.put_offer(part.lot, Offer {
      offered: offer.offered,
      committed: offer.committed - part.count,
    })

    db.commitments.put(key, Commitment { ..part, is_released: true })
  }
}
