// What a town can spare, and on which dates.
import calls { Seen }
import time { Date }
import server/backend { Now, User }
import ../share/days
import ../share/kinds { Count, Kind }
import ../share/roles
import ./access
import ./state { Amount, LotKey, State }

pub type Lot = state.Lot

pub data Offer { lot: Lot, offered: Int, committed: Int }

pub data Week { today: Date, dates: List<Date>, offers: List<Offer>, may_change: Bool }

// A town's offers in the week that has `date`, or else in this one.
export query week(user: User, now: Now, db: State, town_id: Text, date: Date?) -> Week {
  viewer = access.viewer(user)
  today = days.today(now)
  dates = days.week_of(date else today, today)
  var offers = List<Offer>()
  for day in dates {
    for (lot, saved) in access.offers_on(db, viewer, day) {
      if lot.town_id == town_id { offers.push(shown(lot, saved)) }
    }
  }

  Week { today, dates, offers, may_change: access.may_act_for(db, user, town_id) }
}

fn shown(lot: Lot, saved: state.Offer) -> Offer {
  Offer { lot, offered: saved.offered, committed: saved.committed }
}

// Adds `count` to what the town offers on each date from `first` to `last`.
export mutation add(
  user: User,
  now: Now,
  edit db: State,
  town_id: Text,
  kind: Kind,
  count: Count,
  first: Date,
  last: Date,
) {
  // It makes `count` more of this kind free on those dates, and changes nothing else on the board.
  claim identical(db, State { ..old db, offers: db.offers })
  claim if succeeds {
    has_added(old db, db, kind, count, first.day_number(), last.day_number() + 1)
  }

  claim every key: LotKey {
    key.1 == town_id or db.offers.row(key) == (old db).offers.row(key)
  }

  access.check_acts_for(db, user, town_id)
  check_not_past(first, now)
  check_last_day(first, last, days.today(now))
  for day in first.day_number()..last.day_number() + 1 {
    invariant has_added(old db, db, kind, count, first.day_number(), day)
    invariant every key: LotKey {
      key.1 == town_id or db.offers.row(key) == (old db).offers.row(key)
    }

    lot = Lot { date: Date.from_day_number(day), town_id, kind }
    saved = db.offer(lot)
    offered = Amount.of(saved.offered + count) else fail calls.invalid(
      "A town can offer up to {kinds.max_count} {kind.plural} on one date.",
      field: "count",
    )
    spec earlier = db
    db.offers.put(lot.key(), state.Offer { offered, committed: saved.committed })
    prove lot.key().0 == day
    prove has_added(earlier, db, kind, count, day, day + 1)
  }
}

spec fn has_added(
  before: State,
  after: State,
  kind: Kind,
  count: Int,
  from_day: Int,
  to_day: Int,
) -> Bool {
  every date: Date {
    every other: Kind {
      after.uncommitted(date, other)
        == before.uncommitted(date, other)
          + if other == kind and from_day <= date.day_number() < to_day { count } else { 0 }
    }
  }
}

pub fn check_not_past(date: Date, now: Moment) {
  if date < days.today(now) { fail calls.invalid("{days.name(date)} has already passed.") }
}

fn check_last_day(first: Date, last: Date, today: Date) {
  if last < first {
    fail calls.invalid("The last day can't be before the first.", field: "last")
  }

  if last.day_number() - today.day_number() > days.max_days_ahead {
    fail calls.invalid("You can offer up to {days.max_days_ahead} days ahead.", field: "last")
  }
}

// `seen` is how many were offered, so two people who each withdraw the same broken truck don't take
// two off the board.
export mutation withdraw(
  user: User,
  now: Now,
  edit db: State,
  lot: Lot,
  seen: Seen<Int>,
  count: Count,
) {
  spec key = lot.key()
  spec role = roles.with_rank(user.role)
  claim succeeds
    == ((role is :admin
        or (role is not :waiting and (old db).coordinators.row(user.id) == lot.town_id))
      and (old db).towns.has(lot.town_id)
      and lot.date >= days.today(now)
      and seen.value == (old db).offered(key)
      and (old db).committed(key) + count <= (old db).offered(key))
  claim if succeeds {
    every other: LotKey {
      db.offered(other) == (old db).offered(other) - if other == key { count } else { 0 }
    }
  }

  access.check_acts_for(db, user, lot.town_id)
  check_not_past(lot.date, now)
  saved = db.offer(lot)
  seen.check_unchanged(saved.offered)
  db.put_offer(lot, without(saved, count))
}

// Withdraws all that's free of this kind, on the lot's date and every later one, as when a machine
// has broken down. It returns the offers that crews keep, earliest first.
export mutation withdraw_onward(user: User, now: Now, edit db: State, first: Lot) -> List<Offer> {
  claim if succeeds {
    has_withdrawn(old db, db, first, days.today(now).day_number() + days.max_days_ahead + 1)
  }

  claim if succeeds {
    lists_committed(result, db, first, days.today(now).day_number() + days.max_days_ahead + 1)
  }

  access.check_acts_for(db, user, first.town_id)
  check_not_past(first.date, now)
  var kept = List<Offer>()
  for day in first.date.day_number()..days.today(now).day_number() + days.max_days_ahead + 1 {
    invariant has_withdrawn(old db, db, first, day)
    invariant lists_committed(kept, old db, first, day)

    lot = Lot { ..first, date: Date.from_day_number(day) }
    committed = db.offer(lot).committed
    db.put_offer(lot, state.Offer { offered: committed, committed })
    if committed > 0 { kept.push(shown(lot, db.offer(lot))) }
  }

  kept
}

// Up to `to_day`, the town has only what's committed of that kind. No other offer has changed.
spec fn has_withdrawn(before: State, after: State, first: Lot, to_day: Int) -> Bool {
  every key: LotKey {
    after.committed(key) == before.committed(key)
      and after.offered(key)
        == if is_among(key, first, to_day) { before.committed(key) } else { before.offered(key) }
  }
}

// It has each of those lots that crews have a part of, once and with how many, and nothing else.
spec fn lists_committed(listed: [Offer], db: State, first: Lot, to_day: Int) -> Bool {
  (every i in 1..listed.size { listed[i - 1].lot.date < listed[i].lot.date })
    and (every offer in listed {
      is_among(offer.lot.key(), first, to_day)
        and offer.committed > 0
        and offer.committed == db.committed(offer.lot.key())
    })
    and (every key: LotKey {
      if is_among(key, first, to_day) and db.committed(key) > 0 {
        any offer in listed { offer.lot.key() == key }
      }
    })
}

spec fn is_among(key: LotKey, first: Lot, to_day: Int) -> Bool {
  first.date.day_number() <= key.0 < to_day and key.1 == first.town_id and key.2 == first.kind.name
}

fn without(offer: state.Offer, count: Count) -> state.Offer {
  // A town can withdraw whatever is uncommitted, and nothing else.
  claim succeeds == (offer.committed + count <= offer.offered)
  claim if succeeds {
    result.offered == offer.offered - count and result.committed == offer.committed
  }

  if count > offer.free() {
    fail calls.invalid(
      "Crews have {offer.committed} of the {offer.offered} that you offered, so you can withdraw {offer.free()} at most.",
      field: "count",
    )
  }

  state.Offer { offered: offer.offered - count, committed: offer.committed }
}
