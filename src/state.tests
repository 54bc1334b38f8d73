// These tests break each rule in `State.rules` on purpose. The mutations never do, so nothing else
// would notice if a rule were weakened or removed.
import ../share/days { march }
import ./province { digging_in }

// Ben coordinates Bato, which has offered six laborers on March 1 and on March 2.
fn starting_state() -> State {
  var db = State {}
  db.coordinators.put("ben", "bato")
  db.coordinators.put("vic", "viga")
  for day in 1..=2 { db.put_offer(laborers(day), Offer { offered: 6 }) }
  db
}

fn laborers(day: Int) -> Lot { Lot { date: march(day), town_id: "bato", kind: :laborer } }

// Returns whether the rules let `user_id` make this edit to that province, on March 2.
fn is_allowed(user_id: Str, role: Int = 0, make_edit: fn(edit State)) -> Bool {
  before = starting_state()
  var after = copy before, tx = saved_state.fake_tx(user_id, march(2).start_of_day(), role)
  make_edit(edit after)
  saved_state.run_rules(before, after, edit tx)
  tx.broken_rule is none  // It's an Error, whose text() is the rule's message, or else its name.
}

test "only an admin sets someone else's name" {
  expect is_allowed("ann", current => current.names.put("ann", "Ann"))
  expect not is_allowed("bo", current => current.names.put("ann", "Ann"))
  expect is_allowed("bo", Role.admin.rank(), current => current.names.put("ann", "Ann"))
}

test "only an admin changes towns and their coordinators" {
  role = each(Role.all)
  is_admin = role is :admin
  expect is_allowed("ann", role.rank(), db => db.towns.put("1", Town { name: "Bato" })) == is_admin
  expect is_allowed("ann", role.rank(), db => db.coordinators.put("ann", "1")) == is_admin
}

fn bridge() -> Site {
  Site { details: digging_in("bato", "Bridge"), posted_by: "eva" }
}

test "only an engineer changes sites" {
  role = each(Role.all)
  expect is_allowed("eva", role.rank(), db => db.sites.put("new", bridge()))
    == (role is :engineer | :admin)
}

test "only a town or an admin changes what it offers" {
  (user_id, role) = each(
    ("ben", Role.coordinator),
    ("vic", Role.coordinator),
    ("eva", Role.engineer),
    ("ann", Role.admin),
  )
  offer = Offer { offered: each(0, 5, 7) }
  expect is_allowed(user_id, role.rank(), db => db.put_offer(laborers(2), offer))
    == (user_id is "ben" | "ann")
}

test "an offer doesn't change once its date has passed" {
  expect not is_allowed("ben", Role.coordinator.rank(), db => db.put_offer(laborers(1), Offer {}))
}
