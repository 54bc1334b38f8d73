// Counts the dates in order from today, since a site's ready crews on one use up work for the next.
part schedule_claims

import time { Date }
import ../share/days
import ../share/kinds { Kind }
import ./access { Viewer }
import ./planning { Slot, Wanted, count_at }
import ./state { Site, State }
import ./tally { Tally }

pub type Schedule {
  pub readonly now: Moment,
  sites: Map<Text, Site>,
  // Each crew that an open site has room for on an empty day, in the order of serving. A site's are
  // here even before its first day.
  queue: List<Slot>,
  // For each date from today, how many crews are ready at each site, by its id.
  ready: List<Map<Text, Int>> = [],
}

// This counts the dates before `end`, or else all of them. None is ready after the last offer.
pub fn Schedule.new(db: State, viewer: Viewer, now: Moment, end: Date? = none) -> Schedule {
  claim result.now == now and result.is_true_of(db)
  claim every date: Date {
    if date <= (end else date) { result.reaches(db, date) }
  }

  sites = access.sites(db, viewer)
  var schedule = Schedule { now, queue: planning.in_order(room_at(sites)), sites }
  prove is_queue_of(schedule.queue, db)
  after_offers = access.day_after_offers(db, viewer)
  for day in days.today(now).day_number()..min(after_offers, end?.day_number() else after_offers) {
    invariant schedule.now == now and schedule.ready.size == day - days.today(now).day_number()
    invariant schedule.is_true_of(db)

    date = Date.from_day_number(day)
    free = free_on(db, viewer, date)
    counts = planning.count_ready(free, schedule.queue, schedule.numbers_on(db, date))
    prove Kind.all.map(kind => Int(free.count(kind))) == stock_on(db, date)
    prove are_counts_of(counts, ready(date, schedule.queue, db, now))
    schedule.ready.push(counts)
  }

  schedule
}

fn room_at(sites: Map<Text, Site>) -> List<Slot> {
  claim planning.has_no_repeats(result)
  claim every slot: Slot {
    result.has(slot) == (sites.get(slot.site_id) is some(site) and is_room_at(slot, site))
  }

  var slots = List<Slot>()
  for site_id, site in sites {
    invariant planning.has_no_repeats(slots)
    invariant every slot: Slot {
      slots.has(slot)
        == (sites.get(slot.site_id) is some(it)
          and is_room_at(slot, it)
          and not _rest.has(slot.site_id))
    }

    slots.append(slots_at(site_id, site))
  }

  slots
}

fn slots_at(site_id: Text, site: Site) -> List<Slot> {
  claim planning.has_no_repeats(result)
  claim every slot: Slot {
    result.has(slot) == (slot.site_id == site_id and is_room_at(slot, site))
  }

  if not site.is_open { return [] }
  slots = List.filled_by(site.details.crews_a_day, i => Slot {
    site_id,
    priority: site.details.priority,
    number: i + 1,
    needs: site.details.needs,
  })

  prove every slot: Slot {
    if slot.site_id == site_id and is_room_at(slot, site) { slots.get(slot.number - 1) == slot }
  }

  slots
}

pub fn free_on(db: State, viewer: Viewer, date: Date) -> Tally {
  claim every kind: Kind { result.count(kind) == db.uncommitted(date, kind) }

  var free = Tally()
  offers = access.offers_on(db, viewer, date)
  for done, (lot, offer) in offers {
    invariant every kind: Kind { free.count(kind) == state.free_in(offers[..done], kind) }

    free.add(lot.kind, offer.free())
  }

  free
}

pub fn Schedule.today(self) -> Date { days.today(@now) }

// The crews that are wanted on a date: those that fit their sites, less any whose work an earlier
// ready crew would do. The date mustn't be after the schedule's end.
pub fn Schedule.wanted_on(self, db: State, date: Date) -> List<Slot> {
  proved require @is_true_of(db) and @reaches(db, date)
  claim result == wanted(date, @queue, db, @now)
  claim are_wanted(result, db, date, @now)
  claim every slot in result { db.sites.row(slot.site_id) is not none }
  claim planning.is_in_order(result) and planning.has_one_recipe_each(result)

  proof wanted_is_in_order(date, @queue, db, @now)
  if date < @today() { return [] }
  numbers = @numbers_on(db, date)
  @queue.filter(slot => slot.is_among(numbers))
}

fn Schedule.numbers_on(self, db: State, date: Date) -> Map<Text, Wanted> {
  proved require @is_true_of(db) and @reaches(db, date) and date >= @today()
  spec earlier = ready_before(date, @queue, db, @now)
  claim planning.among(@queue, result) == wanted(date, @queue, db, @now)

  var numbers = Map<Text, Wanted>()
  for id, site in @sites {
    invariant every slot: Slot {
      if @sites.has(slot.site_id) and not _rest.has(slot.site_id) {
        slot.is_among(numbers) == has_work(slot, db, date, earlier)
      }
    }

    invariant every other: Text { not (_rest.has(other) and numbers.has(other)) }

    if not site.details.has_started(date) { continue }
    proof adds_up(self, db, date, id, site)
    accepted = db.crews_accepted(id, date)
    work = site.details.crew_days - db.crew_days_accepted(id) - @work_used(id, site, date)
    numbers[id] = Wanted { first: accepted + 1, last: accepted + work }
  }

  prove every slot in @queue { @queue.has(slot) and @sites.has(slot.site_id) }
  proof filter_same(
    @queue,
    slot => slot.is_among(numbers),
    slot => has_work(slot, db, date, earlier),
  )
  numbers
}

// The date of each of a site's ready crews, earliest first.
pub fn Schedule.ready_dates(self, site_id: Str) -> List<Date> {
  var dates = List<Date>()
  for ahead, ready in @ready { dates.grow_by(ready.get(site_id) else 0, @date(ahead)) }
  dates
}

// The same, without the late ones.
pub fn Schedule.ready_dates_in_time(self, site_id: Str, site: Site) -> List<Date> {
  first = @first_in_time(site)
  @ready_dates(site_id).filter(date => date >= first)
}

// The first date on which a crew at this site wouldn't be late.
pub fn Schedule.first_in_time(self, site: Site) -> Date { @date(@late_days(site)) }

fn Schedule.late_days(self, site: Site) -> Int {
  if days.is_reached(@today(), site.details.meeting_time, @now) { 1 } else { 0 }
}

fn Schedule.date(self, ahead: Int) -> Date { Date.from_day_number(@today().day_number() + ahead) }

// A site's ready crews before `date`, leaving out late ones.
fn Schedule.work_used(self, site_id: Text, site: Site, date: Date) -> Int {
  claim result == total(@ready, site_id, @late_days(site), min(@ready.size, @days_to(date)))

  var used = 0
  for ahead in @late_days(site)..min(@ready.size, date.day_number() - @today().day_number()) {
    invariant used == total(@ready, site_id, @late_days(site), ahead)

    used += @ready[ahead].get(site_id) else 0
  }

  used
}
