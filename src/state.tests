// These tests break each rule in `State.rules` on purpose. The mutations never do, so nothing else
// would notice if a rule were weakened or removed.
import ../share/days { march }
import ./province { at, digging_in, recipe }

// Ben coordinates Bato, which has offered eight laborers on March 1, 2 and 3. On the first two
// days, a crew whose id is the day's number has four of them. The third day's crew was called off.
fn starting_state() -> State {
  var db = State {}
  db.towns.put("bato", Town { name: "Bato" })
  db.towns.put("viga", Town { name: "Viga" })
  db.coordinators.put("ben", "bato")
  db.coordinators.put("vic", "viga")
  db.sites.put("bridge", bridge())
  for day in 1..=3 { db.put_offer(laborers(day), Offer { offered: 8 }) }
  for day in 1..=3 { add_crew(edit db, "{day}", day) }
  set_called_off(edit db, 3, true)
  db
}

fn add_crew(edit db: State, id: Str, day: Int, count: Count = 4, from_day: Int? = none) {
  lot = laborers(from_day else day)
  db.crews.put(id, Crew {
    site_id: "bridge",
    date: march(day),
    needs: bridge().details.needs,
    accepted_by: "eva",
    meeting: bridge().meeting(),
  })

  db.commitments.put((id, 0), Commitment { lot, count })
  db.put_offer(lot, Offer { offered: 8, committed: db.offer(lot).committed + count })
}

fn bridge() -> Site {
  details = SiteDetails { ..digging_in("bato", "Bridge"), needs: recipe([(4, :laborer)]) }
  Site { details, posted_by: "eva" }
}

fn laborers(day: Int) -> Lot { Lot { date: march(day), town_id: "bato", kind: :laborer } }

// Returns the name of the rule that stops `user_id` from making this edit on March 2, if one does.
fn broken_rule(before: State, user_id: Str, role: Int, make_edit: fn(edit State)) -> Text? {
  var after = copy before, tx = saved_state.fake_tx(user_id, march(2).start_of_day(), role)
  make_edit(edit after)
  saved_state.run_rules(before, after, edit tx)
  tx.broken_rule.map(rule => "{rule.text()}")
}

fn is_allowed(user_id: Str, role: Int = 0, make_edit: fn(edit State)) -> Bool {
  broken_rule(starting_state(), user_id, role, make_edit) is none
}

fn stops_an_admin(make_edit: fn(edit State)) -> Text? {
  broken_rule(starting_state(), "ann", Role.admin.rank(), make_edit)
}

fn stops_an_engineer(before: State, make_edit: fn(edit State)) -> Text? {
  broken_rule(before, "eva", Role.engineer.rank(), make_edit)
}

test "only an admin sets someone else's name" {
  expect is_allowed("ann", current => current.names.put("ann", "Ann"))
  expect not is_allowed("bo", current => current.names.put("ann", "Ann"))
  expect is_allowed("bo", Role.admin.rank(), current => current.names.put("ann", "Ann"))
}

test "nobody sets someone else's phone number" {
  phone = Private("ben", Phone { number: "12345" })
  expect is_allowed("ben", db => db.phones.put("ben", phone))
  expect stops_an_admin(db => db.phones.put("ben", phone)) is not none
}

test "nobody changes someone else's reminder" {
  key: ReminderKey = ("eva", "bridge")
  reminder = Reminder { town_ids: Set.of(["bato"]), edit_id: "1" }
  rule = "nobody changes someone else's reminder"
  expect is_allowed("eva", db => db.reminders.put(key, reminder))
  expect stops_an_admin(db => db.reminders.put(key, reminder)) == rule

  var before = starting_state()
  before.reminders.put(key, reminder)
  expect broken_rule(before, "ann", Role.admin.rank(), db => db.reminders.remove(key)) == rule
}

test "only an admin changes towns and their coordinators" {
  role = each(Role.all)
  is_admin = role is :admin
  expect is_allowed("ann", role.rank(), db => db.towns.put("1", Town { name: "Bato" })) == is_admin
  expect is_allowed("ann", role.rank(), db => db.coordinators.put("ann", "viga")) == is_admin
}

test "only an engineer changes sites and crews" {
  rank = each(0..=Role.admin.rank())
  may = rank == Role.engineer.rank() or rank == Role.admin.rank()
  expect is_allowed("eva", rank, db => db.sites.put("new", bridge())) == may
  expect is_allowed("eva", rank, db => add_crew(edit db, "new", 3)) == may
}

test "only a town or an admin changes what it offers" {
  (user_id, role) = each(
    ("ben", Role.coordinator),
    ("vic", Role.coordinator),
    ("eva", Role.engineer),
    ("ann", Role.admin),
  )
  offer = Offer { offered: each(4, 9), committed: 4 }
  expect is_allowed(user_id, role.rank(), db => db.put_offer(laborers(2), offer))
    == (user_id is "ben" | "ann")
}

test "nothing changes once its date has passed" {
  rule = "nothing changes once its date has passed"
  expect stops_an_admin(db => db.put_offer(laborers(1), Offer { offered: 4, committed: 4 })) == rule
  expect stops_an_admin(db => db.crews.remove("1")) == rule
  expect stops_an_admin(db => add_crew(edit db, "new", 1, from_day: 3)) == rule
  expect stops_an_admin(db => split_part(edit db, 1)) == rule
  expect stops_an_admin(db => db.commitments.remove(("1", 0))) == rule
  expect stops_an_admin(db => {
    db.commitments.put(("1", 1), Commitment { lot: laborers(1), count: 1, is_released: true })
  }) == rule
}

test "a past crew that has no meeting of its own can be given just the one that it shows" {
  var before = starting_state()
  _ = before.crews.update("1", crew => { crew.meeting = none })
  hour = each(7, 8)
  rule = stops_an_engineer(before, db => {
    _ = db.crews.update("1", crew => {
      crew.meeting = Meeting { ..bridge().meeting(), time: at(hour) }
    })
  })

  expect rule == if hour == 7 { none } else { some("nothing changes once its date has passed") }
}

test "a new crew fits its site" {
  var site = bridge()
  match each(0..5) {
    0 => site.is_open = false
    1 => site.details.needs = recipe([(3, :laborer)])
    2 => site.details.crews_a_day = 1
    3 => site.details.crew_days = 2
    else => site.details.first_day = march(3)
  }

  expect stops_an_admin(db => add_crew(edit db, "new", 2)) is none
  rule = stops_an_admin(db => {
    db.sites.put("bridge", site)
    add_crew(edit db, "new", 2)
  })

  expect rule == "a new crew fits its site"
}

test "what a crew has can't be withdrawn, or marked as free" {
  offer = Offer { offered: each(0, 8) }
  expect stops_an_admin(db => db.put_offer(laborers(2), offer))
    == "what an offer has committed is what its crews take"
}

test "a crew has all of its parts on its date, or frees them all" {
  rule = "a crew has all of its parts on its date, or frees them all"
  expect stops_an_admin(db => add_crew(edit db, "new", 3, count: each(3, 5))) == rule
  expect stops_an_admin(db => add_crew(edit db, "new", 3, from_day: 2)) == rule
  expect stops_an_admin(db => {
    add_crew(edit db, "new", 3)
    db.crews.remove("new")
  }) == rule

  expect stops_an_admin(db => {
    _ = db.crews.update("2", crew => { crew.is_called_off = true })
  }) == rule

  expect stops_an_admin(db => {
    _ = db.commitments.update(("2", 0), part => { part.is_released = true })
    db.put_offer(laborers(2), Offer { offered: 8 })
  }) == rule
}

// Gives a crew of four laborers only three, and keeps the offer's total right.
fn shrink_part(edit db: State, day: Int) {
  db.commitments.put(("{day}", 0), Commitment { lot: laborers(day), count: 3 })
  db.put_offer(laborers(day), Offer { offered: 8, committed: 3 })
}

// This leaves the crew and the offer just as they were.
fn split_part(edit db: State, day: Int) {
  for position in 0..2 {
    db.commitments.put(("{day}", position), Commitment { lot: laborers(day), count: 2 })
  }
}

fn set_called_off(edit db: State, day: Int, is_called_off: Bool) {
  _ = db.crews.update("{day}", crew => { crew.is_called_off = is_called_off })
  _ = db.commitments.update(("{day}", 0), part => { part.is_released = is_called_off })
  db.put_offer(laborers(day), Offer { offered: 8, committed: if is_called_off { 0 } else { 4 } })
}

test "a crew changes only by being called off or moved" {
  rule = "a crew changes only by being called off or moved"
  expect stops_an_admin(db => set_called_off(edit db, 2, true)) is none
  expect stops_an_admin(db => set_called_off(edit db, 3, false)) == rule
  expect stops_an_admin(db => db.crews.remove("2")) == rule
  expect stops_an_admin(db => {
    _ = db.crews.update("2", crew => { crew.accepted_by = "ben" })
  }) == rule

  expect stops_an_admin(db => {
    db.sites.put("road", bridge())
    _ = db.crews.update("2", crew => { crew.site_id = "road" })
  }) == rule

  expect stops_an_admin(db => {
    _ = db.crews.update("2", crew => { crew.needs = recipe([(3, :laborer)]) })
    shrink_part(edit db, 2)
  }) == rule
}

// A crew that meets at nine is still to come, since edits are made at 8:00 in the province.
fn meeting_at(hour: Int) -> Meeting { Meeting { ..bridge().meeting(), time: at(hour) } }

fn set_meeting(edit db: State, id: Str, meeting: Meeting?, was: Meeting? = none) {
  _ = db.crews.update(id, crew => {
    crew.meeting = meeting
    crew.was = was
  })
}

test "a crew is marked just when its meeting changes" {
  rule = "a crew is marked just when its meeting changes"
  (first, second, third) = (meeting_at(9), meeting_at(10), meeting_at(11))
  var before = starting_state()
  set_meeting(edit before, "2", second, was: first)
  expect stops_an_engineer(before, db => set_meeting(edit db, "2", third, was: second)) is none
  was = each(none, some(first))
  expect stops_an_engineer(before, db => set_meeting(edit db, "2", each(some(third), none), was))
    == rule
  expect stops_an_engineer(
    before,
    db => set_meeting(edit db, "2", second, each(none, some(second))),
  ) == rule
  expect stops_an_admin(db => {
    add_crew(edit db, "new", 3)
    set_meeting(edit db, "new", meeting_at(7), was: first)
  }) == rule
}

test "only a crew that's still to come is moved" {
  var before = starting_state()
  (id, hour) = each(("2", 7), ("2", 8), ("3", 9))
  set_meeting(edit before, id, meeting_at(hour))
  expect stops_an_engineer(before, db => set_meeting(edit db, id, meeting_at(11), meeting_at(hour)))
    == "only a crew that's still to come is moved"
}

test "a crew isn't moved to a time that's reached" {
  var before = starting_state()
  set_meeting(edit before, "2", meeting_at(10))
  hour = each(7, 8, 9)
  rule = "a crew isn't moved to a time that's reached"
  expect stops_an_engineer(
    before,
    db => set_meeting(edit db, "2", meeting_at(hour), meeting_at(10)),
  ) == if hour == 9 { none } else { some(rule) }
}

test "a site's meeting moves with its crews to come, and no other" {
  var before = starting_state(), moved = bridge()
  moved.details.meeting_place = "School"
  expect stops_an_engineer(before, db => db.sites.put("bridge", moved)) is none
  (id, meeting) = each(("2", some(meeting_at(9))), ("1", none), ("2", none), ("3", none))
  set_meeting(edit before, id, meeting)
  expect stops_an_engineer(before, db => db.sites.put("bridge", moved))
    == "a site's meeting moves with its crews to come, and no other"
}

test "a crew's parts change only by being freed" {
  rule = "a crew's parts change only by being freed"
  expect stops_an_admin(db => split_part(edit db, 2)) == rule
  expect stops_an_admin(db => {
    from_viga = Lot { ..laborers(2), town_id: "viga" }
    db.commitments.put(("2", 0), Commitment { lot: from_viga, count: 4 })
    db.put_offer(from_viga, Offer { offered: 4, committed: 4 })
    db.put_offer(laborers(2), Offer {})
  }) == rule

  expect stops_an_admin(db => db.commitments.remove(("2", 0))) == rule
  expect stops_an_admin(db => {
    db.commitments.put(("2", 1), Commitment { lot: laborers(2), count: 1 })
  }) == rule
}

test "sites and towns are never removed" {
  rule = "sites and towns are never removed"
  expect stops_an_admin(db => db.sites.remove("bridge")) == rule
  expect stops_an_admin(db => db.towns.remove("viga")) == rule
}

test "a site isn't closed with a crew after today, unless that was called off" {
  var before = starting_state()
  closed = Site { ..bridge(), is_open: false }
  expect stops_an_engineer(before, db => db.sites.put("bridge", closed)) is none
  add_crew(edit before, "due", 3)
  expect stops_an_engineer(before, db => db.sites.put("bridge", closed))
    == "a site with a crew to come isn't closed"
}

test "a site isn't closed before today's crew has reported" {
  var before = starting_state(), site = bridge()
  hour = each(7, 8, 9)  // The edit is made at 8:00 in the province.
  has_own_meeting = each(true, false)
  own = if has_own_meeting { some(Meeting { ..site.meeting(), time: at(hour) }) } else { none }
  site.details.meeting_time = at(if has_own_meeting { each(7, 9) } else { hour })
  before.sites.put("bridge", site)
  _ = before.crews.update("2", crew => { crew.meeting = own })
  closed = Site { ..site, is_open: false }
  expect stops_an_engineer(before, db => db.sites.put("bridge", closed))
    == if hour == 9 { some("a site with a crew to come isn't closed") } else { none }
}

test "lowering a site's work or room leaves enough for its crews to come" {
  var before = starting_state(), lowered = bridge()
  add_crew(edit before, "second", 2)
  hour = each(8, 9)
  set_meeting(edit before, "second", meeting_at(hour))
  (crew_days, crews_a_day, is_enough) = each((3, 2, true), (2, 2, false), (3, 1, false))
  lowered.details.crew_days = crew_days
  lowered.details.crews_a_day = crews_a_day
  rule = "an edit leaves a site the work, room and first day for its crews to come"
  expect stops_an_engineer(before, db => db.sites.put("bridge", lowered))
    == if is_enough or hour == 8 { none } else { some(rule) }
}

test "a later first day leaves no crew to come before it" {
  var before = starting_state(), later = bridge()
  (hour, first_day) = (each(8, 9), each(2, 3))
  set_meeting(edit before, "2", meeting_at(hour))
  later.details.first_day = march(first_day)
  rule = "an edit leaves a site the work, room and first day for its crews to come"
  expect stops_an_engineer(before, db => db.sites.put("bridge", later))
    == if first_day == 2 or hour == 8 { none } else { some(rule) }
}

test "each site, offer and coordinator has a town" {
  rule = "each site, offer and coordinator has a town"
  site = Site { details: digging_in("nowhere", "Road"), posted_by: "eva" }
  lot = Lot { ..laborers(2), town_id: "nowhere" }
  expect stops_an_admin(db => db.sites.put(each("bridge", "new"), site)) == rule
  expect stops_an_admin(db => db.put_offer(lot, Offer { offered: 1 })) == rule
  expect stops_an_admin(db => db.coordinators.put("ben", "nowhere")) == rule
}
