// Who may see and do what. Queries get their rows from these functions, and mutations ask here
// first. Neither tests the user itself.
import calls
import time { Date }
import server/backend { User }
import server/members { Members }
import server/private_rows
import ../share/roles { Role }
import ./state { Commitment, Crew, Lot, Offer, PhoneNumber, Reminder, Site, State, Town }

// Someone who has been let in. Only this module can make one, so a query that needs a Viewer can't
// skip the check.
pub check Viewer { pub readonly id: Text, role: Role }

pub fn viewer(user: User) -> Viewer {
  role = roles.with_rank(user.role)
  if role is :waiting {
    fail calls.forbidden("An admin hasn't let you in yet.").with_code("waiting")
  }

  Viewer { id: user.id, role }
}

// ## What people may do

pub fn is_admin(user: User) -> Bool { user.role >= Role.admin.rank() }

pub fn check_admin(user: User) {
  if not is_admin(user) { fail calls.forbidden("Only an admin can do that.") }
}

// An admin may do all that an engineer may.
pub fn is_engineer(user: User) -> Bool { roles.with_rank(user.role) is :engineer | :admin }

pub fn check_engineer(user: User) {
  if not is_engineer(user) { fail calls.forbidden("Only an engineer can do that.") }
}

pub fn site_to_manage(db: State, user: User, id: Str) -> Site {
  check_engineer(user)
  site(db, viewer(user), id)
}

pub fn crew_to_manage(db: State, user: User, id: Str) -> Crew {
  check_engineer(user)
  crew(db, viewer(user), id)
}

// An admin may act for any town, since one with no signal has to radio its offers in.
pub fn may_act_for(db: State, user: User, town_id: Str) -> Bool {
  is_admin(user) or own_town_id(db, user) == town_id
}

pub fn check_acts_for(db: State, user: User, town_id: Str) {
  if not may_act_for(db, user, town_id) {
    fail calls.forbidden("Only a town's coordinator can change its offers.")
  }

  _ = town(db, viewer(user), town_id)
}

// ## What people may see

pub fn towns(db: State, _viewer: Viewer) -> Map<Text, Town> { db.towns.all().to_map() }

pub fn town(db: State, _viewer: Viewer, id: Str) -> Town {
  db.towns.get(id) else fail calls.not_found("There's no such town.")
}

// The id of the town that the user coordinates.
pub fn own_town_id(db: State, user: User) -> Text? { db.coordinators.get(user.id) }

pub fn sites(db: State, _viewer: Viewer) -> Map<Text, Site> { db.sites.all().to_map() }

pub fn site(db: State, _viewer: Viewer, id: Str) -> Site {
  db.sites.get(id) else fail calls.not_found("There's no such site.")
}

pub fn offers_on(db: State, _viewer: Viewer, date: Date) -> List<(Lot, Offer)> {
  db.offers_on(date)
}

pub fn day_after_offers(db: State, _viewer: Viewer) -> Int { db.day_after_offers() }

fn crew(db: State, _viewer: Viewer, id: Str) -> Crew {
  db.crews.get(id) else fail calls.not_found("There's no such crew.")
}

pub fn crews_on(db: State, _viewer: Viewer, date: Date) -> Map<Text, Crew> {
  db.crews.all_with_key(it => it.day, Int(date.day_number())).to_map()
}

pub fn crews_from(db: State, _viewer: Viewer, first: Date) -> Map<Text, Crew> {
  claim every id: Text {
    result.has(id) == (db.crews.row(id) is some(crew) and crew.date >= first)
  }

  claim every id, crew in result { db.crews.row(id) == crew }

  db.crews.all_by(it => it.day).from(Int(first.day_number())).to_map()
}

pub fn crews_for(db: State, _viewer: Viewer, site_id: Str) -> Map<Text, Crew> {
  db.crews.all_with_key(it => it.site, site_id).to_map()
}

// The date of a site's latest crew that isn't called off.
pub fn last_crew_date(db: State, _viewer: Viewer, site_id: Str) -> Date? {
  db.crews.all_by(it => it.standing_on).under(site_id).reversed().limit(1).values().first()?.date
}

pub fn parts_of(db: State, _viewer: Viewer, crew_id: Str) -> List<Commitment> {
  db.parts_of(crew_id)
}

// The viewer's own, each with its site's id.
pub fn reminders(db: State, viewer: Viewer) -> List<(Text, Reminder)> {
  db.reminders.all().under(viewer.id).map(row => (row.key().1, row.value()))
}

pub fn coordinator_ids(db: State, _viewer: Viewer, town_id: Str) -> List<Text> {
  db.coordinators.all().keys().filter(id => db.coordinators.get(id) == town_id)
}

pub fn phone(db: State, accounts: Members, reader: Viewer, user_id: Str) -> PhoneNumber? {
  claim if result is not none { reader.id == user_id or reader.role is :engineer | :admin }

  if not is_let_in(accounts, user_id) { return none }
  if reader.id != user_id and reader.role.rank() < Role.engineer.rank() { return none }
  stored = try db.phones.get(user_id)
  stored.read(private_rows.read_as(user_id))?.number
}

// Whoever accepts a crew can be rung about it.
pub fn phone_for_crew(db: State, accounts: Members, _viewer: Viewer, crew_id: Str) -> PhoneNumber? {
  crew = try db.crews.get(crew_id)
  if not is_let_in(accounts, crew.accepted_by) { return none }
  stored = try db.phones.get(crew.accepted_by)
  stored.read(private_rows.read_as(crew.accepted_by))?.number
}

// Someone who is disabled or waiting can't remove their number, so nobody is shown it.
fn is_let_in(accounts: Members, user_id: Str) -> Bool {
  member = accounts.get(user_id) else return false
  not member.disabled and roles.with_rank(member.role) is not :waiting
}
