// What the claims about accepting crews together mean, and their proof.
part of crews

// Each is whole, and on a date that hasn't passed and isn't before the site's first day. The site
// has the room and the work for them all, and all their parts are free at once.
spec fn are_acceptable(db: State, site_id: Text, site: Site, picks: [Pick], today: Date) -> Bool {
  site.is_open
    and db.accepted_in_all(site_id) + picks.size <= site.details.crew_days
    and (every pick in picks {
      pick.date >= today
        and not db.is_before_first_day(site_id, pick.date)
        and is_whole(site.details.needs, parts_in(pick))
        and db.accepted_on(site_id, pick.date) + picked_on(picks, pick.date)
          <= site.details.crews_a_day
    })
    and every key: LotKey { db.committed(key) + drawn_by(picks, key) <= db.offered(key) }
}

// These picks have been accepted, and the site has the room and the work for them.
spec fn have_fitted(db: State, site_id: Text, site: Site, picks: [Pick], today: Date) -> Bool {
  every pick in picks {
    pick.date >= today
      and site.is_open
      and not db.is_before_first_day(site_id, pick.date)
      and db.accepted_on(site_id, pick.date) <= site.details.crews_a_day
      and db.accepted_in_all(site_id) <= site.details.crew_days
  }
}

// The offers have committed just these picks' parts, and the site has no other new crews.
spec fn has_grown(before: State, after: State, site_id: Text, picks: [Pick]) -> Bool {
  after.accepted_in_all(site_id) <= before.accepted_in_all(site_id) + picks.size
    and (every date: Date {
      after.accepted_on(site_id, date) <= before.accepted_on(site_id, date) + picked_on(picks, date)
    })
    and every key: LotKey {
      after.offered(key) == before.offered(key)
        and after.committed(key) == before.committed(key) + drawn_by(picks, key)
    }
}

spec fn picked_on(picks: [Pick], date: Date) -> Int { picks.count(pick => pick.date == date) }

spec fn drawn_by(picks: [Pick], key: LotKey) -> Int {
  picks.sum(pick => drawn(parts_in(pick), pick.date, key))
}

// `ids` are new crews for the first of these picks, with just their parts. Nothing else has changed
// among the crews and their parts.
spec fn has_accepted(
  before: State,
  after: State,
  user_id: Text,
  site_id: Text,
  needs: Recipe,
  ids: [Text],
  picks: [Pick],
) -> Bool {
  ids.size <= picks.size
    and ids.all_distinct(id => id)
    and (every i in 0..ids.size {
      before.crews.row(ids[i]) is none
        and after.crews.row(ids[i]) == Crew {
          site_id,
          date: picks[i].date,
          needs,
          accepted_by: user_id,
          meeting: before.sites.row(site_id).map(site => site.meeting()),
        }
        and has_parts(before, after, ids[i], picks[i].date, parts_in(picks[i]))
    })
    and (every id: Text { ids.has(id) or after.crews.row(id) == before.crews.row(id) })
    and (every key: PartKey {
      ids.has(key.0) or after.commitments.row(key) == before.commitments.row(key)
    })
}

spec fn parts_in(pick: Pick) -> [Part] {
  pick.shares.flat_map(share => share.parts.map(it => Part {
    town_id: share.town_id,
    kind: it.kind,
    count: it.count,
  }))
}

// ## One pick at a time

proof fn next_pick(
  before: State,
  db: State,
  site_id: Text,
  site: Site,
  picks: [Pick],
  done: Int,
  today: Date,
) {
  require 0 <= done < picks.size and has_grown(before, db, site_id, picks[..done])

  spec pick = picks[done]
  spec fits = site.is_open
    and pick.date >= today
    and not before.is_before_first_day(site_id, pick.date)
    and db.accepted_in_all(site_id) < site.details.crew_days
    and db.accepted_on(site_id, pick.date) < site.details.crews_a_day
    and is_whole(site.details.needs, parts_in(pick))
    and are_free(db, pick.date, parts_in(pick))
  claim if are_acceptable(before, site_id, site, picks, today) { fits }

  one_more_pick(picks, done)
}

proof fn one_more_pick(picks: [Pick], done: Int) {
  require 0 <= done < picks.size

  spec pick = picks[done]
  claim every date: Date {
    picked_on(picks[..done], date) + (if date == pick.date { 1 } else { 0 })
      == picked_on(picks[..done + 1], date)
      <= picked_on(picks, date)
  }

  claim every key: LotKey {
    drawn_by(picks[..done], key) + drawn(parts_in(pick), pick.date, key)
      == drawn_by(picks[..done + 1], key)
      <= drawn_by(picks, key)
  }
}

proof fn grows_again(
  before: State,
  earlier: State,
  after: State,
  site_id: Text,
  picks: [Pick],
  done: Int,
) {
  require 0 <= done < picks.size and has_grown(before, earlier, site_id, picks[..done])
  require has_one_more_at_most(earlier, after, site_id, picks[done].date)
  require has_taken(earlier, after, picks[done].date, parts_in(picks[done]))
  claim has_grown(before, after, site_id, picks[..done + 1])

  one_more_pick(picks, done)
}
