// What the board's claims mean, in terms of the saved data.
part of board

// The plan has just the date's uncommitted offers, and just the crews that are wanted on it.
spec fn is_plan_for(plan: Plan, db: State, date: Date, today: Date) -> Bool {
  (every kind: Kind { plan.free(kind) == db.uncommitted(date, kind) })
    and (every slot: Slot {
      plan.queue().has(slot) == (date >= today and is_wanted(slot, db, date))
    })
    and plan.is_in_order()
    and plan.has_one_recipe_per_site()
}

// An open site wants each crew that it has both room and work for, after those that are accepted.
spec fn is_wanted(slot: Slot, db: State, date: Date) -> Bool {
  site = db.sites.row(slot.site_id) else return false
  accepted = db.crews_at(slot.site_id, date)
  site.is_open
    and slot.needs == site.details.needs
    and slot.priority == site.details.priority
    and accepted < slot.number <= site.details.crews_a_day
    and db.crew_days_accepted(slot.site_id) + slot.number - accepted <= site.details.crew_days
}
