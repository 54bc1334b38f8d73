// The proof that a phone number stays private. Nothing calls this code.
import server/backend { User }
import server/members { Members }
import server/private_rows { Private }
import ../share/roles
import ./access
import ./state { Phone, State }

// Setting, changing or removing someone's number makes no difference to what anyone else is given,
// unless they're an engineer or an admin, or ask about a crew that its owner accepted. While its
// owner is disabled or waiting, it makes none to anyone at all. main.stet claims that only the two
// functions that are called here can read a number.
pub fn a_hidden_number_changes_nothing(
  edit db: State,
  accounts: Members,
  user: User,
  asked_id: Str,
  crew_id: Str,
  owner_id: Str,
  other: Private<Phone>?,
) -> Bool fails nothing {
  claim result

  has_left = accounts.get(owner_id) is some(owner)
    and (owner.disabled or roles.with_rank(owner.role) is :waiting)
  if not has_left {
    if user.id == owner_id or roles.with_rank(user.role) is :engineer | :admin { return true }
    if db.crews.get(crew_id)?.accepted_by == owner_id { return true }
  }

  viewer = access.viewer(user) catch _ { return true }  // Neither can be called without one.

  before = (
    access.phone(db, accounts, viewer, asked_id),
    access.phone_for_crew(db, accounts, viewer, crew_id),
  )
  match other {
    some(phone) => db.phones.put(owner_id, phone)
    none => db.phones.remove(owner_id)
  }

  before
    == (
      access.phone(db, accounts, viewer, asked_id),
      access.phone_for_crew(db, accounts, viewer, crew_id),
    )
}
