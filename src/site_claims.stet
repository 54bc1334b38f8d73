// What the claims about editing a site mean. `before` and `after` are the saved data on either side
// of the edit, and `id` is the site's.
part of sites

// ## The site

// It has these details, and who posted it and whether it's open are as they were.
spec fn saves_just_the_details(
  before: State,
  after: State,
  id: Text,
  details: SiteDetails,
) -> Bool {
  if before.sites.row(id) is some(earlier) {
    after.sites.row(id) == state.Site { ..earlier, details }
  }
}

// ## Its meeting

// A new meeting goes to just this site's crews to come, and any other edit changes no crew.
spec fn moves_just_the_crews_to_come(before: State, after: State, id: Text, now: Moment) -> Bool {
  if before.sites.row(id) is some(earlier) and after.sites.row(id) is some(site) {
    every crew_id: Text {
      if before.crews.row(crew_id) is some(crew) {
        if crew.site_id != id or site.meeting() == earlier.meeting() {
          after.crews.row(crew_id) == crew
        } else {
          after.crews.row(crew_id)?.meeting
            == if crew.is_to_come(earlier, now) { site.meeting() } else { crew.meeting_at(earlier) }
        }
      }
    }
  }
}

// Its engineer has to ring the towns that they already had to, and just those whose orders changed.
spec fn adds_just_the_moved_towns(before: State, after: State, user_id: Text, id: Text) -> Bool {
  if before.sites.row(id) is some(earlier) {
    every key: ReminderKey {
      every town_id: Text {
        after.has_to_ring(key, town_id)
          == (before.has_to_ring(key, town_id)
            or (key == (user_id, id) and any crew_id: Text {
              has_moved(before, after, crew_id, earlier) and after.sends_to(town_id, crew_id)
            }))
      }
    }
  }
}

spec fn has_moved(before: State, after: State, crew_id: Text, site: state.Site) -> Bool {
  before.crews.row(crew_id) is some(crew)
    and after.crews.row(crew_id) is some(later)
    and later.meeting_at(site) != crew.meeting_at(site)
}

// ## Its work, room and first day

// It has as many accepted crews as it had, in all and on each date.
spec fn has_same_counts(before: State, after: State, site_id: Str) -> Bool {
  after.crews.rows_with(it => it.standing, site_id).size()
      == before.crews.rows_with(it => it.standing, site_id).size()
    and every date: time.Date {
      after.crews.rows_with(it => it.standing_on, (site_id, date)).size()
        == before.crews.rows_with(it => it.standing_on, (site_id, date)).size()
    }
}

spec fn crowds_no_crew_out(
  before: State,
  after: State,
  id: Text,
  edited: SiteDetails,
  now: Moment,
) -> Bool {
  if before.sites.row(id) is some(earlier) {
    every crew_id: Text {
      if after.crews.row(crew_id) is some(crew) and crew.site_id == id {
        not crowds_out(after, crew, earlier, edited, now)
      }
    }
  }
}

// This crew is to come, and no longer fits once the edit lowers the site's work or room, or puts
// its first day later.
spec fn crowds_out(
  db: State,
  crew: Crew,
  site: state.Site,
  edited: SiteDetails,
  now: Moment,
) -> Bool {
  in_all = db.crews.rows_with(it => it.standing, crew.site_id).size()
  that_day = db.crews.rows_with(it => it.standing_on, (crew.site_id, crew.date)).size()
  crew.is_to_come(site, now)
    and (edited.crew_days < min(site.details.crew_days, in_all)
      or edited.crews_a_day < min(site.details.crews_a_day, that_day)
      or (crew.date >= (site.details.first_day else crew.date)
        and crew.date < (edited.first_day else crew.date)))
}

// No town is left to report to a site before anyone can work there.
spec fn leaves_no_crew_too_early(before: State, after: State, id: Text, now: Moment) -> Bool {
  if after.sites.row(id) is some(site) {
    every crew_id: Text {
      if after.crews.row(crew_id) is some(crew)
          and crew.site_id == id
          and crew.is_to_come(site, now) {
        before.is_before_first_day(id, crew.date) or not after.is_before_first_day(id, crew.date)
      }
    }
  }
}
