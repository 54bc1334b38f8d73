// The number that each person can be rung on. access.stet says who may see it.
import calls { Edit }
import server/backend { Request, Tx, User }
import server/private_rows { Private }
import ../share/phone_numbers
import ./access
import ./state { database, Phone, State }

pub type PhoneNumber = state.PhoneNumber

// `phone` is none if they haven't given one, or if the user may not see it.
pub data Contact { name: Text, phone: Text? }

export query mine(request: Request, user: User) -> PhoneNumber? {
  accounts = database.members()
  database.read(request, db => access.phone(db, accounts, access.viewer(user), user.id))
}

export mutation set(
  user: User,
  edit db: State,
  edit tx: Tx,
  change: Edit<PhoneNumber?>,
) -> PhoneNumber? {
  // What's saved is what it answers, and that's nothing or a number that can be dialed.
  claim if succeeds {
    match result {
      some(number) => phone_numbers.dialed(number) is not none
        and identical(db.phones.row(user.id), some(Private(user.id, Phone { number })))
      none => db.phones.row(user.id) is none
    }
  }

  typed = change.over(access.phone(db, tx.members, access.viewer(user), user.id))
  if typed is some(number) and phone_numbers.dialed(number) is none {
    fail calls.invalid("Enter one Philippine number, such as 0917 555 0123.")
  }

  match typed {
    some(number) => db.phones.put(user.id, Private(user.id, Phone { number }))
    none => db.phones.remove(user.id)
  }

  typed
}
