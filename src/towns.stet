// The province's towns.
import calls { Edit }
import unicode
import server/backend { Tx, User }
import ./access
import ./state { State }

pub type TownName = state.TownName

pub data Town { key id: Text, name: TownName }

export query list(user: User, db: State) -> List<Town> {
  towns = access.towns(db, access.viewer(user)).map((id, town) => Town { id, name: town.name })
  towns.sorted_by(town => unicode.name_key(town.name))
}

export query one(user: User, db: State, id: Text) -> Town {
  Town { id, name: access.town(db, access.viewer(user), id).name }
}

export mutation add(user: User, edit db: State, edit tx: Tx, name: TownName) -> Text {
  access.check_admin(user)
  id = tx.new_id()
  check_name_is_free(db, id, name)
  db.towns.insert(id, state.Town { name })
  id
}

export mutation rename(user: User, edit db: State, id: Text, name: Edit<TownName>) -> TownName {
  access.check_admin(user)
  new_name = name.over(access.town(db, access.viewer(user), id).name)
  check_name_is_free(db, id, new_name)
  db.towns.put(id, state.Town { name: new_name })
  new_name
}

fn check_name_is_free(db: State, id: Str, name: Str) {
  for row in db.towns.all() {
    if row.key() != id and unicode.name_key(row.value().name) == unicode.name_key(name) {
      fail calls.invalid("There's already a town with that name.", field: "name")
    }
  }
}
