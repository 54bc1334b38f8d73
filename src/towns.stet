// The province's towns.
import calls { Edit }
import unicode
import server/backend { Now, Request, Tx, User }
import server/members { Members }
import ../share/days
import ./access
import ./account
import ./phones { Contact }
import ./state { database, State }

pub type TownName = state.TownName

pub data Town { key id: Text, name: TownName }

export query list(user: User, db: State) -> List<Town> {
  towns = access.towns(db, access.viewer(user)).map((id, town) => Town { id, name: town.name })
  towns.sorted_by(town => unicode.name_key(town.name))
}

// `offered` and `committed` are totals for the next seven days.
pub data TownSummary {
  town: Town,
  coordinators: List<Contact>,
  offered: Int = 0,
  committed: Int = 0,
}

export query summaries(request: Request, user: User, now: Now) -> List<TownSummary> {
  accounts = database.members()
  database.read(request, db => summaries_in(db, accounts, user, now))
}

fn summaries_in(db: State, accounts: Members, user: User, now: Moment) -> List<TownSummary> {
  (viewer, today) = (access.viewer(user), days.today(now))
  var by_id = Map.of(
    list(user, db),
    town => (
      town.id,
      TownSummary { town, coordinators: contacts_in(db, accounts, viewer, town.id) },
    ),
  )
  for date in days.week_of(today, today) {
    for (lot, offer) in access.offers_on(db, viewer, date) {
      edit summary = by_id.get(lot.town_id) else panic("towns are never deleted")
      summary.offered += offer.offered
      summary.committed += offer.committed
    }
  }

  by_id.values()
}

fn contacts_in(db: State, accounts: Members, viewer: access.Viewer, town_id: Str) -> List<Contact> {
  ids = access.coordinator_ids(db, viewer, town_id)
  ids.map(id => Contact {
    name: account.name_of(db, id),
    phone: access.phone(db, accounts, viewer, id),
  })
}

export query one(user: User, db: State, id: Text) -> Town {
  Town { id, name: access.town(db, access.viewer(user), id).name }
}

export mutation add(user: User, edit db: State, edit tx: Tx, name: TownName) -> Text {
  access.check_admin(user)
  id = tx.new_id()
  check_name_is_free(db, id, name)
  db.towns.insert(id, state.Town { name })
  id
}

export mutation rename(user: User, edit db: State, id: Text, name: Edit<TownName>) -> TownName {
  access.check_admin(user)
  new_name = name.over(access.town(db, access.viewer(user), id).name)
  check_name_is_free(db, id, new_name)
  db.towns.put(id, state.Town { name: new_name })
  new_name
}

fn check_name_is_free(db: State, id: Str, name: Str) {
  reading = as_it_reads(name)
  for row in db.towns.all() {
    if row.key() != id and as_it_reads(row.value().name) == reading {
      fail calls.invalid("There's already a town with that name.", field: "name")
    }
  }
}

// A browser shows any run of spaces as one, and some characters not at all.
fn as_it_reads(name: Str) -> Text {
  var shown = ""
  for c in unicode.nfkc(name).chars {
    if not unicode.is_default_ignorable(c) { shown.push_char(c) }
  }

  unicode.name_key(shown.words().list().join(" "))
}
