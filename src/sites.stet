// Posting, editing and closing repair sites.
import calls { Edit, Seen }
import server/backend { Now, Tx, User }
import ../share/days
import ../share/site_details { SiteDetails }
import ./access { Viewer }
import ./account
import ./state { State }

// A site as someone saw it when they decided to close or reopen it.
pub data Site { id: Text, details: SiteDetails, is_open: Bool }

pub data ListedSite { site: Site, town: Text, posted_by: Text, crew_days_accepted: Int }

// Open sites come first, and the most urgent of those.
export query list(user: User, db: State) -> List<ListedSite> {
  viewer = access.viewer(user)
  sites = access.sites(db, viewer).map((id, saved) => listed(db, viewer, id, saved))
  sites.sorted_by(it => (not it.site.is_open, Int(it.site.details.priority)))
}

export query one(user: User, db: State, id: Text) -> ListedSite {
  viewer = access.viewer(user)
  listed(db, viewer, id, access.site(db, viewer, id))
}

fn shown(id: Str, saved: state.Site) -> Site {
  Site { id, details: saved.details, is_open: saved.is_open }
}

fn listed(db: State, viewer: Viewer, id: Str, saved: state.Site) -> ListedSite {
  ListedSite {
    site: shown(id, saved),
    town: access.town(db, viewer, saved.details.town_id).name,
    posted_by: account.name_of(db, saved.posted_by),
    crew_days_accepted: db.crew_days_accepted(id),
  }
}

export mutation post(user: User, edit db: State, edit tx: Tx, details: SiteDetails) -> Text {
  access.check_engineer(user)
  check_town(db, details)
  id = tx.new_id()
  db.sites.insert(id, state.Site { details, posted_by: user.id })
  id
}

export mutation update(
  user: User,
  edit db: State,
  id: Text,
  change: Edit<SiteDetails>,
) -> SiteDetails {
  var saved = access.site_to_manage(db, user, id)
  saved.details = change.over(saved.details)
  check_town(db, saved.details)
  db.sites.put(id, saved)
  saved.details
}

export mutation set_open(user: User, now: Now, edit db: State, seen: Seen<Site>, is_open: Bool) {
  id = seen.value.id
  saved = access.site_to_manage(db, user, id)
  seen.check_unchanged(shown(id, saved))
  crews = db.crews.all_with_key(it => it.standing, id).values()
  clock = (days.today(now), days.time_of_day(now))
  due = crews.first_where(crew => (crew.date, saved.details.meeting_time) > clock)
  if not is_open and due is some(crew) {
    fail calls.invalid("A crew is due here on {days.name(crew.date)}. Call it off first.")
  }

  db.sites.put(id, state.Site { ..saved, is_open })
}

fn check_town(db: State, details: SiteDetails) {
  if not db.towns.has(details.town_id) {
    fail calls.invalid("Choose the town that the site is in.")
  }
}
