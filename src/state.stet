// What the server saves. Rows are held in memory, and each change is synced to a log on disk before
// the reply is sent.
part rules
part whole_crews

import time { Date, TimeOfDay }
import server/members
import server/private_rows { Private }
import server/saved_state
import server/store
import ../share/days
import ../share/kinds { Count, Kind, Recipe }
import ../share/roles
import ../share/roles { Role }
import ../share/site_details { Line, SiteDetails }

// A form shows the message that follows each `where`.
pub type UserName = Text
  where not it.is_blank() and it.char_count() <= 100, "Enter a name of up to 100 characters."

pub type TownName = Text
  where not it.is_blank() and it.char_count() <= 40, "Enter a name of up to 40 characters."

// Earlier releases saved any such text. A new one also has to pass `phone_numbers.dialed`.
pub type PhoneNumber = Text
  where 5 <= it.size <= 24 and it.bytes.all(c => c is '0'..='9' | '+' | '-' | ' ' | '(' | ')'),
    "Enter one Philippine number, such as 0917 555 0123."

pub data Phone { number: PhoneNumber }
pub data Town { name: TownName }

pub data Site { details: SiteDetails, posted_by: Text, is_open: Bool = true }

// Where and when a crew reports.
pub data Meeting { place: Line, town_id: Text, time: TimeOfDay }

pub fn Site.meeting(self) -> Meeting {
  Meeting { place: @details.meeting_place, town_id: @details.town_id, time: @details.meeting_time }
}

// One town's machines or people of one kind, on one date. Any of them can stand in for another.
pub data Lot { date: Date, town_id: Text, kind: Kind }

// A key has the date's day number, and the kind's name, which stays the same if kinds are added.
pub type LotKey = (Int, Text, Text)

pub fn Lot.key(self) -> LotKey { (@date.day_number(), @town_id, @kind.name) }

pub fn Lot.from_key(key: LotKey) -> Lot {
  Lot {
    date: Date.from_day_number(key.0),
    town_id: key.1,
    kind: Kind.from_name(key.2) else panic("a kind was removed"),
  }
}

pub type Amount = Int where 0 <= it <= kinds.max_count

pub data Offer { offered: Amount = 0, committed: Amount = 0 } where committed <= offered

pub fn Offer.free(self) -> Amount { @offered - @committed }

// `needs` is what the site asked for when the crew was accepted.
pub data Crew {
  site_id: Text,
  date: Date,
  needs: Recipe,
  accepted_by: Text,
  is_called_off: Bool = false,
  // An earlier release saved none. Such a crew has its site's, and gets a copy before that changes.
  meeting: Meeting? = none,
  was: Meeting? = none,  // Its meeting just before the latest change, if there has been one.
}

pub fn Crew.meeting_at(self, site: Site) -> Meeting { @meeting else site.meeting() }

pub fn Crew.is_to_come(self, site: Site, now: Moment) -> Bool {
  not @is_called_off and not days.is_reached(@date, @meeting_at(site).time, now)
}

// The two `standing` indexes leave out crews that were called off.
pub data CrewIndexes {
  site: store.Index<Text>,
  day: store.Index<Int>,  // by day number, since a proof can't follow a range of Dates
  standing: store.Index<Text>,
  standing_on: store.Index<(Text, Date)>,
}

pub CrewIndexes is store.Indexes<Text, Crew> {
  fn add_keys(edit self, _id: Text, crew: Crew) {
    @site.add(crew.site_id)
    @day.add(crew.date.day_number())
    if crew.is_called_off { return }
    @standing.add(crew.site_id)
    @standing_on.add((crew.site_id, crew.date))
  }
}

// What a crew takes from one lot. It's released if the crew is called off.
pub data Commitment { lot: Lot, count: Count, is_released: Bool = false }

// A commitment's key: its crew's id, and its position in that crew.
pub type PartKey = (Text, Int)

// The towns whose orders an engineer has changed at one site, and the latest edit that changed any.
pub data Reminder { town_ids: Set<Text>, edit_id: Text }

// A reminder's key: the id of the user who has to ring, and the site's id.
pub type ReminderKey = (Text, Text)

pub type State {
  // By user id. Show these to others, and not email addresses.
  pub names: store.Table<Text, UserName> = store.Table(),
  pub phones: store.Table<Text, Private<Phone>> = store.Table(),  // by user id
  pub towns: store.Table<Text, Town> = store.Table(),             // by id
  // The id of each coordinator's town, by user id.
  pub coordinators: store.Table<Text, Text> = store.Table(),
  pub sites: store.Table<Text, Site> = store.Table(),  // by id, which is the order of posting
  pub offers: store.Table<LotKey, Offer> = store.Table(),
  pub crews: store.Table<Text, Crew, store.InMemory, CrewIndexes> = store.Table(),  // by id
  pub commitments: store.Table<PartKey, Commitment> = store.Table(),  // under their crew's id
  // A row stays until its user dismisses it.
  pub reminders: store.Table<ReminderKey, Reminder> = store.Table(),
}

// An earlier release's table `last_moved` fed its message about whom to ring, which `reminders` has
// replaced. It has to stay listed here, so that data which still has that table opens.
pub State is store.Tables { removed = ["last_moved"] }

// A lot of which nothing is offered has no row.
pub fn State.offer(self, lot: Lot) -> Offer { @offers.get(lot.key()) else Offer {} }

pub spec fn State.offered(self, key: LotKey) -> Int { @offers.row(key)?.offered else 0 }
pub spec fn State.committed(self, key: LotKey) -> Int { @offers.row(key)?.committed else 0 }

// What all the towns have offered of a kind on a date, and no crew has.
pub spec fn State.uncommitted(self, date: Date, kind: Kind) -> Int {
  day = Int(date.day_number())
  @offers.entries().sum(((key, offer)) => {
    if key.0 == day and key.2 == kind.name { offer.offered - offer.committed } else { 0 }
  })
}

pub fn State.offers_on(self, date: Date) -> List<(Lot, Offer)> {
  claim every kind: Kind { free_in(result, kind) == @uncommitted(date, kind) }

  day = Int(date.day_number())
  rows = @offers.all().under(day).to_list()
  prove every row in rows { row.0.0 == day }
  prove every row in rows { @offers.entries().has(row) }
  proof same_members_sorted(
    rows,
    @offers.entries().filter(row => row.0.0 == day),
    (a, b) => a.0 < b.0,
  )
  prove every kind: Kind { free_in_rows(rows, kind) == @uncommitted(date, kind) }

  var offers = List<(Lot, Offer)>()
  for done, (key, offer) in rows {
    invariant every kind: Kind { free_in(offers, kind) == free_in_rows(rows[..done], kind) }

    offers.push((Lot.from_key(key), offer))
  }

  offers
}

// The day number from which nothing is offered.
pub fn State.day_after_offers(self) -> Int {
  claim every key: LotKey { key.0 < result or @offers.row(key) is none }

  last = @offers.all().reversed().limit(1).keys().first() else return 0
  last.0 + 1
}

pub spec fn free_in(offers: [(Lot, Offer)], kind: Kind) -> Int {
  offers.sum(((lot, offer)) => if lot.kind == kind { offer.offered - offer.committed } else { 0 })
}

spec fn free_in_rows(rows: [(LotKey, Offer)], kind: Kind) -> Int {
  rows.sum(((key, offer)) => if key.2 == kind.name { offer.offered - offer.committed } else { 0 })
}

pub fn State.put_offer(edit self, lot: Lot, offer: Offer) {
  if offer.offered == 0 { @offers.remove(lot.key()) } else { @offers.put(lot.key(), offer) }
}

pub fn State.parts_of(self, crew_id: Str) -> List<Commitment> {
  claim result == @saved_parts(crew_id)

  rows = @commitments.all().under(crew_id).to_list()
  proof same_members_sorted(
    rows,
    @commitments.entries().filter(row => row.0.0 == crew_id),
    (a, b) => a.0 < b.0,
  )
  rows.map(row => row.1)
}

pub spec fn State.saved_parts(self, crew_id: Str) -> [Commitment] {
  @commitments.entries().filter(row => row.0.0 == crew_id).map(row => row.1)
}

// One of the crew's parts is from that town.
pub spec fn State.sends_to(self, town_id: Text, crew_id: Str) -> Bool {
  any part in @saved_parts(crew_id) { part.lot.town_id == town_id }
}

pub spec fn State.has_to_ring(self, key: ReminderKey, town_id: Text) -> Bool {
  @reminders.row(key) is some(reminder) and reminder.town_ids.has(town_id)
}

pub fn State.crews_accepted(self, site_id: Str, date: Date) -> Int {
  spec counted = @crews.rows_with(it => it.standing_on, (site_id, date))
  claim result == min(counted.size(), 1 << 50)  // The store counts no further.
  claim every id: Text {
    counted.has(id) == (@stands_at(id, site_id) and @crews.row(id)?.date == date)
  }

  @crews.count_by(it => it.standing_on, (site_id, date))
}

pub fn State.accepted_crew_ids(self, site_id: Str, date: Date) -> List<Text> {
  claim every id: Text { result.has(id) == @stands_on(id, site_id, date) }

  @crews.all_with_key(it => it.standing_on, (site_id, date)).keys()
}

pub fn State.crew_days_accepted(self, site_id: Str) -> Int {
  spec counted = @crews.rows_with(it => it.standing, site_id)
  claim result == min(counted.size(), 1 << 50)
  claim every id: Text { counted.has(id) == @stands_at(id, site_id) }

  @crews.count_by(it => it.standing, site_id)
}

// What `crews_accepted` and `crew_days_accepted` give, for claims that can't call code.
pub spec fn State.accepted_on(self, site_id: Str, date: Date) -> Int {
  min(@crews.rows_with(it => it.standing_on, (site_id, date)).size(), 1 << 50)
}

pub spec fn State.accepted_in_all(self, site_id: Str) -> Int {
  min(@crews.rows_with(it => it.standing, site_id).size(), 1 << 50)
}

pub spec fn State.stands_on(self, crew_id: Text, site_id: Str, date: Date) -> Bool {
  @stands_at(crew_id, site_id) and @crews.row(crew_id)?.date == date
}

spec fn State.stands_at(self, crew_id: Text, site_id: Str) -> Bool {
  @crews.row(crew_id) is some(crew) and crew.site_id == site_id and not crew.is_called_off
}

// Claims use this and not `SiteDetails.start_after`, so that one slip can't change both.
pub spec fn State.is_before_first_day(self, site_id: Text, date: Date) -> Bool {
  @sites.row(site_id) is some(site) and site.details.first_day is some(first) and date < first
}

// How many more crews could be accepted for a site on a date, since it has both room and work for
// them. Ready crews reserve nothing.
pub fn State.crews_that_fit(self, site_id: Str, site: Site, date: Date) -> Size {
  if not site.is_open or not site.details.has_started(date) { return 0 }
  room = site.details.crews_a_day - @crews_accepted(site_id, date)
  work = site.details.crew_days - @crew_days_accepted(site_id)
  max(0, min(room, work))
}

pub const database = saved_state.Database<State>.new()

// Users sign in with an email address that they've shown is theirs. Their session is in a cookie.
pub const store_options: saved_state.Options = saved_state.Options {
  members: members.Options {
    token_transport: :cookie,
    names: :confirmed_emails,
    // So that an admin who leaves can be removed by another.
    top_role: Role.admin.rank(),
  },
}
