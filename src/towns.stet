// The province's towns.
import calls
import unicode
import server/backend { Tx, User }
import ./access
import ./state { State }

pub type TownName = state.TownName

pub data Town { key id: Text, name: TownName }

export query list(_user: User, db: State) -> List<Town> {
  towns = db.towns.all().map(row => Town { id: row.key(), name: row.value().name })
  towns.sorted_by(town => unicode.name_key(town.name))
}

export mutation add(user: User, edit db: State, edit tx: Tx, name: TownName) -> Text {
  access.check_admin(user)
  id = tx.new_id()
  check_name_is_free(db, id, name)
  db.towns.insert(id, state.Town { name })
  id
}

fn check_name_is_free(db: State, id: Str, name: Str) {
  for row in db.towns.all() {
    if row.key() != id and unicode.name_key(row.value().name) == unicode.name_key(name) {
      fail calls.invalid("There's already a town with that name.", field: "name")
    }
  }
}
