// Which towns an engineer has to ring, since their edits changed those towns' orders. These are
// saved with the edit, so they don't depend on its reply or on the screen that sent it.
import calls { Seen }
import server/backend { User }
import ./access
import ./state { State }
import ./towns

pub data Reminder { key site_id: Text, site: Text, towns: List<Text>, edit_id: Text }

// The oldest site comes first.
export query mine(user: User, db: State) -> List<Reminder> {
  viewer = access.viewer(user)
  saved = access.reminders(db, viewer)
  if saved.is_empty() { return [] }  // Every screen asks, and most people have none.
  all_towns = towns.list(user, db)
  saved.map(((site_id, reminder)) => Reminder {
    site_id,
    site: access.site(db, viewer, site_id).details.name,
    towns: all_towns.filter(town => reminder.town_ids.has(town.id)).map(town => town.name),
    edit_id: reminder.edit_id,
  })
}

// `seen` is the edit's id, so that a late press doesn't clear what a later edit has raised.
export mutation dismiss(user: User, edit db: State, site_id: Text, seen: Seen<Text>) {
  key = (access.viewer(user).id, site_id)
  saved = db.reminders.get(key) else return
  seen.check_unchanged(
    saved.edit_id,
    message: "You've changed those orders again, so that message wasn't dismissed.",
  )
  db.reminders.remove(key)
}

// Adds the towns of the crews that an edit has moved to any that its engineer already has to ring.
pub fn raise(edit db: State, key: (Text, Text), crew_ids: [Text], edit_id: Text) {
  var town_ids = db.reminders.get(key)?.town_ids else Set<Text>()
  for crew_id in crew_ids {
    for part in db.parts_of(crew_id) { town_ids.add(part.lot.town_id) }
  }

  db.reminders.put(key, state.Reminder { town_ids, edit_id })
}
