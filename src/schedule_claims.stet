// What it means to count the dates in order, in terms of the saved data, and what follows from it.
part of schedule

// `queue` has each crew that an open site has room for once it has started, in the order of
// serving.
pub spec fn is_queue_of(queue: [Slot], db: State) -> Bool {
  opaque
  planning.is_in_order(queue) and every slot: Slot { queue.has(slot) == has_room(slot, db) }
}

spec fn has_room(slot: Slot, db: State) -> Bool {
  db.sites.row(slot.site_id) is some(site) and is_room_at(slot, site)
}

spec fn is_room_at(slot: Slot, site: Site) -> Bool {
  site.is_open
    and slot.needs == site.details.needs
    and slot.priority == site.details.priority
    and 1 <= slot.number <= site.details.crews_a_day
}

// The crew-days that a site's accepted crews leave, on whatever dates they are.
pub spec fn work_left(site_id: Text, db: State) -> Int {
  (db.sites.row(site_id)?.details.crew_days else 0) - db.accepted_in_all(site_id)
}

// The crew's site has started, it comes after those that are accepted on its date, and the
// `earlier` ready crews leave its site the work for it.
spec fn has_work(slot: Slot, db: State, date: Date, earlier: [Slot]) -> Bool {
  not db.is_before_first_day(slot.site_id, date)
    and 0
      < slot.number - db.accepted_on(slot.site_id, date)
      <= work_left(slot.site_id, db) - count_at(earlier, slot.site_id)
}

pub spec fn is_late(site_id: Text, db: State, date: Date, now: Moment) -> Bool {
  db.sites.row(site_id) is some(site)
    and date == days.today(now)
    and days.time_of_day(now) >= site.details.meeting_time
}

pub spec fn stock_on(db: State, date: Date) -> [Int] {
  Kind.all.map(kind => db.uncommitted(date, kind))
}

spec fn wanted_after(earlier: [Slot], queue: [Slot], db: State, date: Date) -> [Slot] {
  queue.filter(slot => has_work(slot, db, date, earlier))
}

spec fn day_before(date: Date, today: Date) -> Date {
  Date.from_day_number(max(date.day_number() - 1, today.day_number()))
}

// The ready crews that have used up work before this date.
pub spec fn ready_before(date: Date, queue: [Slot], db: State, now: Moment) -> [Slot] {
  decreases date.day_number() - days.today(now).day_number()

  if date.day_number() <= days.today(now).day_number() { return [] }
  last = day_before(date, days.today(now))
  earlier = ready_before(last, queue, db, now)
  crews = planning.served(stock_on(db, last), wanted_after(earlier, queue, db, last))
  earlier + crews.filter(slot => not is_late(slot.site_id, db, last, now))
}

pub spec fn wanted(date: Date, queue: [Slot], db: State, now: Moment) -> [Slot] {
  opaque
  if date < days.today(now) { return [] }
  wanted_after(ready_before(date, queue, db, now), queue, db, date)
}

pub spec fn ready(date: Date, queue: [Slot], db: State, now: Moment) -> [Slot] {
  opaque
  planning.served(stock_on(db, date), wanted(date, queue, db, now))
}

// These are just the crews that are wanted on that date, once the earlier dates have been served.
pub spec fn are_wanted(slots: [Slot], db: State, date: Date, now: Moment) -> Bool {
  opaque
  any queue: List<Slot> {
    is_queue_of(queue, db) and slots == wanted(date, queue, db, now)
  }
}

// ## What a Schedule holds

pub spec fn Schedule.is_true_of(self, db: State) -> Bool {
  opaque
  is_queue_of(@queue, db)
    and (every id: Text { @sites.get(id) == db.sites.row(id) })
    and every date: Date {
      if @ready.get(@days_to(date)) is some(counts) {
        are_counts_of(counts, ready(date, @queue, db, @now))
      }
    }
}

spec fn are_counts_of(counts: Map<Text, Int>, crews: [Slot]) -> Bool {
  every id: Text { (counts.get(id) else 0) == count_at(crews, id) }
}

spec fn Schedule.days_to(self, date: Date) -> Int { date.day_number() - @today().day_number() }

// Each earlier date from today has been counted, or has nothing to count.
pub spec fn Schedule.reaches(self, db: State, date: Date) -> Bool {
  every other: Date {
    if @ready.size <= @days_to(other) < @days_to(date) {
      every kind: Kind { db.uncommitted(other, kind) == 0 }
    }
  }
}

spec fn total(counts: [Map<Text, Int>], site_id: Text, from: Int, to: Int) -> Int {
  decreases max(0, to - from)

  if to <= from { return 0 }
  total(counts, site_id, from, to - 1) + (counts.get(to - 1)?.get(site_id) else 0)
}

proof fn adds_up(counted: Schedule, db: State, date: Date, id: Text, site: Site) {
  require counted.is_true_of(db) and counted.reaches(db, date) and db.sites.row(id) == site
  decreases counted.days_to(date)
  claim count_at(ready_before(date, counted.queue, db, counted.now), id) == total(
    counted.ready,
    id,
    counted.late_days(site),
    min(counted.ready.size, counted.days_to(date)),
  )

  if counted.days_to(date) > 0 {
    spec last = day_before(date, counted.today())
    adds_up(counted, db, last, id, site)
    next_day(last, date, counted.queue, db, counted.now, id)
    prove is_late(id, db, last, counted.now) == (counted.days_to(last) < counted.late_days(site))
    if counted.days_to(last) >= counted.ready.size {
      planning.none_served(stock_on(db, last), wanted(last, counted.queue, db, counted.now))
    }
  }
}

// ## One date after another

pub spec fn in_time(crews: Int, site_id: Text, db: State, date: Date, now: Moment) -> Int {
  if is_late(site_id, db, date, now) { 0 } else { crews }
}

proof fn next_day(date: Date, next: Date, queue: [Slot], db: State, now: Moment, id: Text) {
  require date >= days.today(now) and next.day_number() == date.day_number() + 1
  claim count_at(ready_before(next, queue, db, now), id)
    == count_at(ready_before(date, queue, db, now), id)
      + in_time(count_at(ready(date, queue, db, now), id), id, db, date, now)

  spec crews = ready(date, queue, db, now)
  spec kept = crews.filter(slot => not is_late(slot.site_id, db, date, now))
  prove day_before(next, days.today(now)) == date
  prove ready_before(next, queue, db, now) == ready_before(date, queue, db, now) + kept
  leave_out_late(crews, db, date, now, id)
}

proof fn leave_out_late(crews: [Slot], db: State, date: Date, now: Moment, id: Text) {
  claim count_at(crews.filter(slot => not is_late(slot.site_id, db, date, now)), id)
    == in_time(count_at(crews, id), id, db, date, now)
}

proof fn wanted_is_in_order(date: Date, queue: [Slot], db: State, now: Moment) {
  require is_queue_of(queue, db)

  spec slots = wanted(date, queue, db, now)
  claim planning.is_in_order(slots) and planning.has_one_recipe_each(slots)
  claim every slot in slots {
    has_room(slot, db) and has_work(slot, db, date, ready_before(date, queue, db, now))
  }

  prove every slot in slots { queue.has(slot) and has_room(slot, db) }
}

// ## No site is counted more crews than it has work for

// The work that's used up before a date is within what the site has.
pub proof fn stays_within_work(date: Date, queue: [Slot], db: State, now: Moment, id: Text) {
  require is_queue_of(queue, db)
  decreases max(0, date.day_number() - days.today(now).day_number())

  spec used = count_at(ready_before(date, queue, db, now), id)
  claim used + count_at(ready(date, queue, db, now), id) <= max(0, work_left(id, db))

  fits_one_day(date, queue, db, now, id)
  if date > days.today(now) {
    spec last = day_before(date, days.today(now))
    stays_within_work(last, queue, db, now, id)
    next_day(last, date, queue, db, now, id)
    prove used <= max(0, work_left(id, db))
  } else {
    prove used == 0
  }
}

// A date's ready crews fit the room that its accepted ones leave, and the work that's still left.
pub proof fn fits_one_day(date: Date, queue: [Slot], db: State, now: Moment, id: Text) {
  require is_queue_of(queue, db)

  spec work = work_left(id, db) - count_at(ready_before(date, queue, db, now), id)
  claim count_at(ready(date, queue, db, now), id) <= max(0, min(work, room_left(id, db, date)))

  spec slots = wanted(date, queue, db, now)
  spec accepted = db.accepted_on(id, date)
  wanted_is_in_order(date, queue, db, now)
  planning.only_the_queue_is_served(stock_on(db, date), slots, id)
  planning.one_crew_per_number(slots, id, accepted, accepted + min(work, room_left(id, db, date)))
}

pub spec fn room_left(site_id: Text, db: State, date: Date) -> Int {
  (db.sites.row(site_id)?.details.crews_a_day else 0) - db.accepted_on(site_id, date)
}

// A date's crews that aren't late have used up work before every later date.
pub proof fn counts_later(
  date: Date,
  later: Date,
  queue: [Slot],
  db: State,
  now: Moment,
  id: Text,
) {
  require date < later
  decreases later.day_number() - date.day_number()
  claim count_at(ready_before(date, queue, db, now), id)
      + in_time(count_at(ready(date, queue, db, now), id), id, db, date, now)
    <= count_at(ready_before(later, queue, db, now), id)

  spec last = Date.from_day_number(later.day_number() - 1)
  if date < days.today(now) {
    prove ready(date, queue, db, now).size == 0
  } else {
    next_day(last, later, queue, db, now, id)
    if date < last { counts_later(date, last, queue, db, now, id) }
  }
}

// ## No crew is wanted before its site's first day

pub proof fn none_too_early(slots: [Slot], db: State, date: Date, now: Moment, id: Text) {
  require are_wanted(slots, db, date, now) and db.is_before_first_day(id, date)
  claim count_at(slots, id) == 0

  prove every queue: List<Slot> {
    if is_queue_of(queue, db) { count_at(wanted(date, queue, db, now), id) == 0 }
  } by {
    wanted_is_in_order(date, queue, db, now)
  }
}

// ## What a date's count depends on

// The two have the same sites, crews and earlier offers, and no day has ended and no site's meeting
// time has been reached between the two moments.
pub spec fn agree_before(date: Date, db: State, now: Moment, later: State, then: Moment) -> Bool {
  identical(later.sites, db.sites)
    and identical(later.crews, db.crews)
    and days.today(then) == days.today(now)
    and (every id: Text {
      is_late(id, later, days.today(now), then) == is_late(id, db, days.today(now), now)
    })
    and every earlier: Date {
      every kind: Kind {
        earlier >= date or later.uncommitted(earlier, kind) == db.uncommitted(earlier, kind)
      }
    }
}

pub proof fn same_queue(queue: [Slot], db: State, other: [Slot], later: State) {
  require is_queue_of(queue, db) and is_queue_of(other, later) and identical(later.sites, db.sites)
  claim queue == other

  prove every slot: Slot { queue.has(slot) == other.has(slot) }

  planning.same_order(queue, other)
}

pub proof fn by_any_queue(slots: [Slot], date: Date, queue: [Slot], db: State, now: Moment) {
  require are_wanted(slots, db, date, now) and is_queue_of(queue, db)
  claim slots == wanted(date, queue, db, now)

  prove every other: List<Slot> {
    if is_queue_of(other, db) { other == queue }
  } by {
    same_queue(other, db, queue, db)
  }
}

proof fn same_history(
  date: Date,
  queue: [Slot],
  db: State,
  now: Moment,
  later: State,
  then: Moment,
) {
  require agree_before(date, db, now, later, then)
  decreases max(0, date.day_number() - days.today(now).day_number())
  claim ready_before(date, queue, later, then) == ready_before(date, queue, db, now)

  if date > days.today(now) {
    spec last = day_before(date, days.today(now))
    spec earlier = ready_before(last, queue, db, now)
    same_history(last, queue, db, now, later, then)
    prove stock_on(later, last) == stock_on(db, last)
    same_work(earlier, queue, db, later, last)
    filter_same(
      planning.served(stock_on(db, last), wanted_after(earlier, queue, db, last)),
      slot => not is_late(slot.site_id, later, last, then),
      slot => not is_late(slot.site_id, db, last, now),
    )
  }
}

proof fn same_work(earlier: [Slot], queue: [Slot], db: State, later: State, date: Date) {
  require identical(later.sites, db.sites) and identical(later.crews, db.crews)
  claim wanted_after(earlier, queue, later, date) == wanted_after(earlier, queue, db, date)

  filter_same(
    queue,
    slot => has_work(slot, later, date, earlier),
    slot => has_work(slot, db, date, earlier),
  )
}

// What's offered on a date, or after it, makes no difference to the crews that are wanted on it.
pub proof fn same_are_wanted(
  date: Date,
  slots: [Slot],
  db: State,
  now: Moment,
  others: [Slot],
  later: State,
  then: Moment,
) {
  require agree_before(date, db, now, later, then)
  require are_wanted(slots, db, date, now) and are_wanted(others, later, date, then)
  claim others == slots

  prove every queue: List<Slot> {
    every other: List<Slot> {
      if is_queue_of(queue, db) and is_queue_of(other, later) {
        wanted(date, other, later, then) == wanted(date, queue, db, now)
      }
    }
  } by {
    same_queue(queue, db, other, later)
    same_history(date, queue, db, now, later, then)
    same_work(ready_before(date, queue, db, now), queue, db, later, date)
  }
}
