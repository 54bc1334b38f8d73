// What admins do to other people's accounts. They can also demote or disable each other. Nobody can
// change their own, so an admin is always left.
//
// Nothing here sets a password or an address, since whoever can do that can sign in as anyone, and
// read what's private to them. People choose their own passwords, by a link that's mailed to them.
import calls { Edit }
import server/backend { After, Staff, Tx }
import server/members
import server/password_reset
import ../share/roles
import ../share/roles { Role }
import ./account
import ./account { UserName }
import ./account_mail
import ./state { database, State }

// If the role went to whoever joined first, a stranger could take over a new server. If no admin
// can sign in, a new ADMIN_EMAIL adds another, who can then disable the old ones.
pub fn add_first_admin() {
  members.add_admin_from_env_with(
    "ADMIN_EMAIL",
    "ADMIN_PASSWORD",
    database,
    Role.admin.rank(),
    (draft, admin) => { draft.state.names.insert(admin.id, "Admin") },
  )
}

// What someone does. Only a coordinator has a town.
pub data Post { role: Role, town_id: Text? = none }

pub data Person {
  key id: Text,
  name: Text,
  email: Text,
  post: Post,
  is_invited: Bool,
  is_disabled: Bool,
  may_change: Bool,
}

export query list(staff: Staff) -> List<Person> {
  database.members().list().items.map(member => Person {
    id: member.id,
    name: account.name_of(database.state(), member.id),
    email: member.name,
    post: post_of(database.state(), member),
    is_invited: member.invited,
    is_disabled: member.disabled,
    may_change: member.id != staff.id,
  })
}

fn post_of(db: State, member: members.Member) -> Post {
  Post { role: roles.with_rank(member.role), town_id: db.coordinators.get(member.id) }
}

// Adds a member, and mails them a link. Until they've used it, inviting them again sends a new one.
// Checking the mail settings needs a port, which a transaction can't use. So this returns `After`,
// and Invitation's `save` is the transaction.
export mutation invite(_: Staff, name: UserName, email: Text, post: Post) -> After<Invitation, ()> {
  account_mail.check_can_send()
  After(Invitation { name, email, post })
}

data Invitation { name: UserName, email: Text, post: Post }

Invitation is backend.Change {
  fn save(self, staff: Staff, edit db: State, edit tx: Tx) {
    member = password_reset.invite(edit tx, @email, members.as_staff(staff), database)
    appoint(staff, edit db, edit tx, member.id, @post)
    db.names.put(member.id, @name)
  }
}

// Removes someone who hasn't accepted, which ends their link and frees their address.
export mutation withdraw(staff: Staff, edit db: State, edit tx: Tx, id: Text) {
  members.withdraw_invitation(edit tx, id, members.as_staff(staff), database)
  db.names.remove(id)
  db.coordinators.remove(id)
}

export mutation set_post(
  staff: Staff,
  edit db: State,
  edit tx: Tx,
  id: Text,
  change: Edit<Post>,
) -> Post {
  member = tx.members.get(id) else fail calls.not_found("That account has been deleted.")
  post = change.over(post_of(db, member))
  appoint(staff, edit db, edit tx, id, post)
  Post { role: post.role, town_id: db.coordinators.get(id) }
}

fn appoint(staff: Staff, edit db: State, edit tx: Tx, id: Str, post: Post) {
  members.set_role(edit tx, id, post.role.rank(), members.as_staff(staff), database)
  if post.role is not :coordinator { return db.coordinators.remove(id) }
  if tx.members.get(id)?.disabled == true { fail calls.invalid("Enable their account first.") }
  if post.town_id is some(town_id) and db.towns.has(town_id) {
    db.coordinators.put(id, town_id)
  } else {
    fail calls.invalid("Choose the town that they coordinate.")
  }
}

// For someone who has left. They're signed out and can't sign in, and their rows stay. A
// coordinator also loses their town, so that engineers don't go on ringing them.
export mutation set_disabled(
  staff: Staff,
  edit db: State,
  edit tx: Tx,
  id: Text,
  is_disabled: Bool,
) {
  if is_disabled {
    if db.coordinators.has(id) {
      appoint(staff, edit db, edit tx, id, Post { role: :waiting })
    }

    members.disable(edit tx, id, members.as_staff(staff), database)
  } else {
    members.enable(edit tx, id, members.as_staff(staff), database)
  }
}
