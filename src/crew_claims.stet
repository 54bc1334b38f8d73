// What the claims about accepting one crew mean. pick_claims.stet builds on these for several.
part of crews

// ## When a crew can be accepted

// The site is open, has started by then, still has these needs, and has both room and work for
// it.
spec fn fits_its_site(db: State, request: Request) -> Bool {
  db.sites.row(request.site_id) is some(site)
    and site.is_open
    and not db.is_before_first_day(request.site_id, request.date)
    and request.needs == site.details.needs
    and request.number == db.crews_accepted(request.site_id, request.date) + 1
    and request.number <= site.details.crews_a_day
    and db.crew_days_accepted(request.site_id) < site.details.crew_days
}

spec fn is_whole(needs: [Need], parts: [Part]) -> Bool {
  every kind: Kind {
    units(parts, kind) == needs.sum(need => if need.kind == kind { need.count } else { 0 })
  }
}

// Parts that name the same lot count together.
spec fn are_free(db: State, date: Date, parts: [Part]) -> Bool {
  every key: LotKey {
    db.committed(key) + drawn(parts, date, key) <= db.offered(key)
  }
}

// ## What accepting it changes

// This crew has just these parts, in order and on its date, and they're all new.
spec fn has_parts(before: State, after: State, id: Text, date: Date, parts: [Part]) -> Bool {
  every key: PartKey {
    if key.0 == id {
      if parts.get(key.1) is some(part) {
        before.commitments.row(key) is none
          and after.commitments.row(key) == Commitment {
            lot: Lot { date, town_id: part.town_id, kind: part.kind },
            count: part.count,
          }
      } else {
        after.commitments.row(key) == before.commitments.row(key)
      }
    }
  }
}

// It has its parts, and no other crew's have changed.
spec fn has_saved(before: State, after: State, id: Text, date: Date, parts: [Part]) -> Bool {
  has_parts(before, after, id, date, parts) and every key: PartKey {
    key.0 == id or after.commitments.row(key) == before.commitments.row(key)
  }
}

spec fn has_counted(before: State, after: State, id: Text, parts: [Part]) -> Bool {
  every crew_id: Text {
    every kind: Kind {
      after.units_in(crew_id, kind)
        == before.units_in(crew_id, kind) + if crew_id == id { units(parts, kind) } else { 0 }
    }
  }
}

spec fn has_taken(before: State, after: State, date: Date, parts: [Part]) -> Bool {
  every key: LotKey {
    after.offered(key) == before.offered(key)
      and after.committed(key) == before.committed(key) + drawn(parts, date, key)
  }
}

spec fn has_one_more_at_most(before: State, after: State, site_id: Text, date: Date) -> Bool {
  after.accepted_in_all(site_id) <= before.accepted_in_all(site_id) + 1 and every other: Date {
    after.accepted_on(site_id, other)
      <= before.accepted_on(site_id, other) + if other == date { 1 } else { 0 }
  }
}

// No offer is added, and none before this date is changed.
spec fn changes_only_offers_from(first: Date, before: State, after: State) -> Bool {
  every key: LotKey {
    after.offers.row(key) == before.offers.row(key)
      or (before.offers.row(key) is not none and key.0 >= first.day_number())
  }
}

// What each offer has committed has grown by as much as the parts that take from it.
spec fn has_matching_totals(before: State, after: State) -> Bool {
  every key: LotKey {
    after.commitments.sum_change(
      before.commitments,
      part => if part.lot.key() == key and not part.is_released { part.count } else { 0 },
    ) == after.committed(key) - before.committed(key)
  }
}

// ## Adding up its parts

spec fn units(parts: [Part], kind: Kind) -> Int {
  parts.sum(part => if part.kind == kind { part.count } else { 0 })
}

spec fn drawn(parts: [Part], date: Date, key: LotKey) -> Int {
  parts.sum(
    part => if key.0 == date.day_number() and key.1 == part.town_id and key.2 == part.kind.name {
      part.count
    } else {
      0
    }
  )
}

proof fn next_part(parts: [Part], done: Int, date: Date) {
  require 0 <= done < parts.size

  spec part = parts[done]
  claim every kind: Kind {
    units(parts[..done + 1], kind)
      == units(parts[..done], kind) + if part.kind == kind { part.count } else { 0 }
  }

  claim every key: LotKey {
    drawn(parts[..done + 1], date, key)
      == drawn(parts[..done], date, key) + drawn([part], date, key)
  }

  claim every key: LotKey {
    drawn(parts[..done + 1], date, key) <= drawn(parts, date, key)
  }
}
