// What it means to count the dates in order, in terms of the saved data.
part of schedule

// `queue` has each crew that an open site has room for, in the order of serving.
pub spec fn is_queue_of(queue: [Slot], db: State) -> Bool {
  planning.is_in_order(queue) and every slot: Slot { queue.has(slot) == has_room(slot, db) }
}

spec fn has_room(slot: Slot, db: State) -> Bool {
  db.sites.row(slot.site_id) is some(site)
    and site.is_open
    and slot.needs == site.details.needs
    and slot.priority == site.details.priority
    and 1 <= slot.number <= site.details.crews_a_day
}

// The crew comes after those that are accepted on its date, and its site has work for it beside all
// its accepted crews and the `earlier` ready ones.
spec fn has_work(slot: Slot, db: State, date: Date, earlier: [Slot]) -> Bool {
  site = db.sites.row(slot.site_id) else return false
  accepted = db.crews_at(slot.site_id, date)
  accepted < slot.number
    and db.crew_days_accepted(slot.site_id)
        + crews_at(earlier, slot.site_id)
        + slot.number
        - accepted
      <= site.details.crew_days
}

spec fn is_late(site_id: Text, db: State, date: Date, now: Moment) -> Bool {
  db.sites.row(site_id) is some(site)
    and date == days.today(now)
    and days.time_of_day(now) >= site.details.meeting_time
}

spec fn stock_on(db: State, date: Date) -> [Int] {
  Kind.all.map(kind => db.uncommitted(date, kind))
}

spec fn wanted_after(earlier: [Slot], queue: [Slot], db: State, date: Date) -> [Slot] {
  queue.filter(slot => has_work(slot, db, date, earlier))
}

// The ready crews that have used up work before the day with this number.
spec fn ready_before(day: Int, queue: [Slot], db: State, now: Moment) -> [Slot] {
  if day <= days.today(now).day_number() { return [] }
  date = Date.from_day_number(day - 1)
  earlier = ready_before(day - 1, queue, db, now)
  ready = planning.served(stock_on(db, date), wanted_after(earlier, queue, db, date))
  earlier + ready.filter(slot => not is_late(slot.site_id, db, date, now))
}

pub spec fn wanted(date: Date, queue: [Slot], db: State, now: Moment) -> [Slot] {
  if date < days.today(now) { return [] }
  wanted_after(ready_before(date.day_number(), queue, db, now), queue, db, date)
}

spec fn ready(date: Date, queue: [Slot], db: State, now: Moment) -> [Slot] {
  planning.served(stock_on(db, date), wanted(date, queue, db, now))
}

pub spec fn Schedule.is_true_of(self, db: State) -> Bool {
  is_queue_of(@queue, db)
    and (every id: Text { @sites.get(id) == db.sites.row(id) })
    and every ahead in 0..@ready.size {
      date = Date.from_day_number(@today().day_number() + ahead)
      every id: Text {
        (@ready[ahead].get(id) else 0) == crews_at(ready(date, @queue, db, @now), id)
      }
    }
}

// Each earlier date from today has been counted, or has nothing to count.
pub spec fn Schedule.reaches(self, db: State, date: Date) -> Bool {
  every other: Date {
    if @today().day_number() + @ready.size <= other.day_number() < date.day_number() {
      every kind: Kind { db.uncommitted(other, kind) == 0 }
    }
  }
}
