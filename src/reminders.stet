// Which towns an engineer has to ring, since their edits changed those towns' orders. These are
// saved with the edit, so they don't depend on its reply or on the screen that sent it.
import calls { Seen }
import server/backend { User }
import ./access
import ./state { Commitment, Reminder, ReminderKey, State }
import ./towns

// A saved Reminder as the page gets it, with names in place of ids.
pub data ListedReminder { key site_id: Text, site: Text, towns: List<Text>, edit_id: Text }

// The oldest site comes first.
export query mine(user: User, db: State) -> List<ListedReminder> {
  viewer = access.viewer(user)
  saved = access.reminders(db, viewer)
  if saved.is_empty() { return [] }  // Every screen asks, and most people have none.
  all_towns = towns.list(user, db)
  saved.map(((site_id, reminder)) => ListedReminder {
    site_id,
    site: access.site(db, viewer, site_id).details.name,
    towns: all_towns.filter(town => reminder.town_ids.has(town.id)).map(town => town.name),
    edit_id: reminder.edit_id,
  })
}

// `seen` is the edit's id, so that a late press doesn't clear what a later edit has raised.
export mutation dismiss(user: User, edit db: State, site_id: Text, seen: Seen<Text>) {
  // It clears just that reminder, and only if no later edit has added to it.
  claim if succeeds {
    every other: ReminderKey {
      db.reminders.row(other)
        == if other == (user.id, site_id) { none } else { (old db).reminders.row(other) }
    }
  }

  claim if succeeds and (old db).reminders.row((user.id, site_id)) is some(earlier) {
    earlier.edit_id == seen.value
  }

  key = (access.viewer(user).id, site_id)
  saved = db.reminders.get(key) else return
  seen.check_unchanged(
    saved.edit_id,
    message: "You've changed those orders again, so that message wasn't dismissed.",
  )
  db.reminders.remove(key)
}

// Adds the towns of the crews that an edit has moved to any that its engineer already has to ring.
pub fn raise(edit db: State, key: ReminderKey, crew_ids: [Text], edit_id: Text) {
  claim identical(db, State { ..old db, reminders: db.reminders })
  claim db.reminders.differs_only_at((old db).reminders, key)
  claim db.reminders.row(key)?.edit_id == edit_id
  claim every town_id: Text {
    db.has_to_ring(key, town_id)
      == ((old db).has_to_ring(key, town_id) or any id in crew_ids { db.sends_to(town_id, id) })
  }

  var town_ids = db.reminders.get(key)?.town_ids else Set<Text>()
  for done, crew_id in crew_ids {
    invariant every town_id: Text {
      town_ids.has(town_id)
        == (db.has_to_ring(key, town_id) or any id in crew_ids[..done] { db.sends_to(town_id, id) })
    }

    add_senders(edit town_ids, db.parts_of(crew_id))
  }

  db.reminders.put(key, Reminder { town_ids, edit_id })
}

fn add_senders(edit town_ids: Set<Text>, parts: [Commitment]) {
  claim every id: Text {
    town_ids.has(id) == ((old town_ids).has(id) or any part in parts { part.lot.town_id == id })
  }

  for part in parts { town_ids.add(part.lot.town_id) }
}
