// Posting, editing and closing repair sites.
import calls { Edit, Seen }
import server/backend { Now, Tx, User }
import ../share/days
import ../share/site_details { SiteDetails }
import ./access { Viewer }
import ./account
import ./state { Crew, Meeting, State }
import ./towns

// A site as someone saw it when they decided to close or reopen it.
pub data Site { id: Text, details: SiteDetails, is_open: Bool }

pub data ListedSite { site: Site, town: Text, posted_by: Text, crew_days_accepted: Int }

// Open sites come first, and the most urgent of those.
export query list(user: User, db: State) -> List<ListedSite> {
  viewer = access.viewer(user)
  sites = access.sites(db, viewer).map((id, saved) => listed(db, viewer, id, saved))
  sites.sorted_by(it => (not it.site.is_open, Int(it.site.details.priority)))
}

export query one(user: User, db: State, id: Text) -> ListedSite {
  viewer = access.viewer(user)
  listed(db, viewer, id, access.site(db, viewer, id))
}

fn shown(id: Str, saved: state.Site) -> Site {
  Site { id, details: saved.details, is_open: saved.is_open }
}

fn listed(db: State, viewer: Viewer, id: Str, saved: state.Site) -> ListedSite {
  ListedSite {
    site: shown(id, saved),
    town: access.town(db, viewer, saved.details.town_id).name,
    posted_by: account.name_of(db, saved.posted_by),
    crew_days_accepted: db.crew_days_accepted(id),
  }
}

export mutation post(user: User, edit db: State, edit tx: Tx, details: SiteDetails) -> Text {
  access.check_engineer(user)
  check_town(db, details)
  id = tx.new_id()
  db.sites.insert(id, state.Site { details, posted_by: user.id })
  id
}

export mutation update(
  user: User,
  now: Now,
  edit db: State,
  id: Text,
  change: Edit<SiteDetails>,
) -> SiteDetails {
  saved = access.site_to_manage(db, user, id)
  edited = state.Site { ..saved, details: change.over(saved.details) }
  check_town(db, edited.details)
  check_crews_fit(db, id, saved, edited.details, now)
  moved = move_crews(edit db, id, saved, edited.meeting(), now)
  db.last_moved.put((id, user.id), moved)
  db.sites.put(id, edited)
  edited.details
}

// Only what's being lowered is checked, so a site that already has too many crews can be edited.
fn check_crews_fit(db: State, id: Str, site: state.Site, wanted: SiteDetails, now: Moment) {
  SiteDetails { crew_days, crews_a_day, .. } = wanted
  lacks_work = crew_days < site.details.crew_days and crew_days < db.crew_days_accepted(id)
  lowers_room = crews_a_day < site.details.crews_a_day
  in_the_way = crews_to_come(db, id, site, now)
    .filter(crew => lacks_work or (lowers_room and crews_a_day < db.crews_at(id, crew.date)))
  first = in_the_way.min_by(crew => crew.date) else return
  lack = if lacks_work { "work" } else { "room" }
  fail calls.invalid(
    "That leaves too little {lack} for the crews due on {days.name(first.date)}. Call one off first."
  )
}

fn crews_to_come(db: State, id: Str, site: state.Site, now: Moment) -> List<Crew> {
  db.crews.all_with_key(it => it.standing, id).values().filter(crew => crew.is_to_come(site, now))
}

// The crews that are still to come take the new meeting, and the rest keep what they had. Returns
// the ids of those that moved.
fn move_crews(
  edit db: State,
  site_id: Str,
  site: state.Site,
  to: Meeting,
  now: Moment,
) -> List<Text> {
  var moved = List<Text>()
  if to == site.meeting() { return moved }
  for id in db.crews.all_with_key(it => it.site, site_id).keys() {
    crew = db.crews.get(id) else panic("the walk has just found it")
    meeting = crew.meeting_at(site)
    if crew.is_to_come(site, now) and meeting != to {
      db.crews.put(id, Crew { ..crew, meeting: to, was: meeting })
      moved.push(id)
    } else if crew.meeting is none {
      db.crews.put(id, Crew { ..crew, meeting })
    }
  }

  moved
}

// The towns whose orders the user's latest edit of a site changed. `update` can't return these,
// since its result has to be the form's value.
export query towns_to_tell(user: User, db: State, id: Text) -> List<Text> {
  viewer = access.viewer(user)
  var town_ids = Set<Text>()
  for crew_id in access.last_moved(db, user, id) {
    for part in access.parts_of(db, viewer, crew_id) { town_ids.add(part.lot.town_id) }
  }

  towns.list(user, db).filter(town => town_ids.has(town.id)).map(town => town.name)
}

export mutation set_open(user: User, now: Now, edit db: State, seen: Seen<Site>, is_open: Bool) {
  id = seen.value.id
  saved = access.site_to_manage(db, user, id)
  seen.check_unchanged(shown(id, saved))
  if not is_open and crews_to_come(db, id, saved, now).first() is some(crew) {
    fail calls.invalid("A crew is due here on {days.name(crew.date)}. Call it off first.")
  }

  db.sites.put(id, state.Site { ..saved, is_open })
}

fn check_town(db: State, details: SiteDetails) {
  if not db.towns.has(details.town_id) {
    fail calls.invalid("Choose the town that the site is in.")
  }
}
