// Counts the dates in order from today, since a site's ready crews on one use up work for the next.
part schedule_claims

import time { Date }
import ../share/days
import ../share/kinds { Kind }
import ./access { Viewer }
import ./planning { Slot, Wanted, crews_at }
import ./state { Site, State }
import ./tally { Tally }

pub type Schedule {
  pub readonly now: Moment,
  sites: Map<Text, Site>,
  // Each crew that an open site has room for on an empty day, in the order of serving.
  queue: List<Slot>,
  // For each date from today, how many crews are ready at each site, by its id.
  ready: List<Map<Text, Int>> = [],
}

// This counts the dates before `end`, or else all of them. None is ready after the last offer.
pub fn Schedule.new(db: State, viewer: Viewer, now: Moment, end: Date? = none) -> Schedule {
  claim result.now == now and result.is_true_of(db)
  claim every date: Date {
    if date <= (end else date) { result.reaches(db, date) }
  }

  sites = access.sites(db, viewer)
  var schedule = Schedule { now, queue: planning.in_order(room_at(sites)), sites }
  after_offers = access.day_after_offers(db, viewer)
  for day in days.today(now).day_number()..min(after_offers, end?.day_number() else after_offers) {
    date = Date.from_day_number(day)
    free = free_on(db, viewer, date)
    schedule.ready.push(planning.count_ready(free, schedule.queue, schedule.numbers_on(db, date)))
  }

  schedule
}

fn room_at(sites: Map<Text, Site>) -> List<Slot> {
  var slots = List<Slot>()
  for site_id, Site { details, is_open, .. } in sites {
    if not is_open { continue }
    slots.append(List.filled_by(details.crews_a_day, i => Slot {
      site_id,
      priority: details.priority,
      number: i + 1,
      needs: details.needs,
    }))
  }

  slots
}

pub fn free_on(db: State, viewer: Viewer, date: Date) -> Tally {
  claim every kind: Kind { result.count(kind) == db.uncommitted(date, kind) }

  var free = Tally()
  offers = access.offers_on(db, viewer, date)
  for done, (lot, offer) in offers {
    invariant every kind: Kind { free.count(kind) == state.free_in(offers[..done], kind) }

    free.add(lot.kind, offer.free())
  }

  free
}

pub fn Schedule.today(self) -> Date { days.today(@now) }

// The crews that are wanted on a date, which mustn't be after the schedule's end.
pub fn Schedule.wanted_on(self, db: State, date: Date) -> List<Slot> {
  if date < @today() { return [] }
  numbers = @numbers_on(db, date)
  @queue.filter(slot => slot.is_among(numbers))
}

fn Schedule.numbers_on(self, db: State, date: Date) -> Map<Text, Wanted> {
  var numbers = Map<Text, Wanted>()
  for id, site in @sites {
    accepted = db.crews_at(id, date)
    work = site.details.crew_days - db.crew_days_accepted(id) - @work_used(id, site, date)
    numbers[id] = Wanted { first: accepted + 1, last: accepted + work }
  }

  numbers
}

// The date of each of a site's ready crews, earliest first.
pub fn Schedule.ready_at(self, site_id: Str) -> List<Date> {
  var dates = List<Date>()
  for ahead, ready in @ready { dates.grow_by(ready.get(site_id) else 0, @date(ahead)) }
  dates
}

// The same, without the late ones.
pub fn Schedule.ready_in_time(self, site_id: Str, site: Site) -> List<Date> {
  first = @first_in_time(site)
  @ready_at(site_id).filter(date => date >= first)
}

// The first date on which a crew at this site wouldn't be late.
pub fn Schedule.first_in_time(self, site: Site) -> Date { @date(@late_days(site)) }

fn Schedule.late_days(self, site: Site) -> Int {
  if days.is_reached(@today(), site.details.meeting_time, @now) { 1 } else { 0 }
}

fn Schedule.date(self, ahead: Int) -> Date { Date.from_day_number(@today().day_number() + ahead) }

// A site's ready crews before `date`, leaving out late ones.
fn Schedule.work_used(self, site_id: Str, site: Site, date: Date) -> Int {
  var used = 0
  for ahead in @late_days(site)..min(@ready.size, date.day_number() - @today().day_number()) {
    used += @ready[ahead].get(site_id) else 0
  }

  used
}
