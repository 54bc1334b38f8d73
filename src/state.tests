// These tests break each rule in `State.rules` on purpose. The mutations never do, so nothing else
// would notice if a rule were weakened or removed.
import ./province { digging_in }

// Returns whether the rules let `user_id` make this edit.
fn is_allowed(user_id: Str, role: Int = 0, make_edit: fn(edit State)) -> Bool {
  before = State {}
  var after = copy before, tx = saved_state.fake_tx(user_id, Moment.epoch(), role)
  make_edit(edit after)
  saved_state.run_rules(before, after, edit tx)
  tx.broken_rule is none  // It's an Error, whose text() is the rule's message, or else its name.
}

test "only an admin sets someone else's name" {
  expect is_allowed("ann", current => current.names.put("ann", "Ann"))
  expect not is_allowed("bo", current => current.names.put("ann", "Ann"))
  expect is_allowed("bo", Role.admin.rank(), current => current.names.put("ann", "Ann"))
}

test "only an admin changes towns and their coordinators" {
  role = each(Role.all)
  is_admin = role is :admin
  expect is_allowed("ann", role.rank(), db => db.towns.put("1", Town { name: "Bato" })) == is_admin
  expect is_allowed("ann", role.rank(), db => db.coordinators.put("ann", "1")) == is_admin
}

fn bridge() -> Site {
  Site { details: digging_in("bato", "Bridge"), posted_by: "eva" }
}

test "only an engineer changes sites" {
  role = each(Role.all)
  expect is_allowed("eva", role.rank(), db => db.sites.put("new", bridge()))
    == (role is :engineer | :admin)
}
