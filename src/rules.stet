// The rules that every change to the saved data has to keep.
part of state

pub State is saved_state.Stored {
  keeps_members = true
  keeps_jobs = true
  staff_role = Role.admin.rank()  // The lowest rank for an export that takes `Staff`.

  // This runs after every change. If a rule is broken, nothing is saved. A rule that has a `proved`
  // line, here or in one of these groups, is also proved for every mutation. Their order only
  // decides which rule the log names if several are broken.
  fn rules(before: State, after: State, edit tx: saved_state.Tx) {
    keep_access_rules(before, after, edit tx)
    keep_past_rules(before, after, edit tx)
    keep_crew_rules(before, after, edit tx)
    keep_meeting_rules(before, after, edit tx)
    keep_site_rules(before, after, edit tx)

    if not tx.skips_proof {
      // This has no guard, which would read all of each moved crew's parts once more.
      proved require is_told_of_moves(tx.user_id, before, after)

      // No mutation relies on the guard in `invariants` to keep crews whole.
      proved require if before.has_whole_crews() { after.has_whole_crews() }
    }
  }

  // These run after every change too, and a release tests them on the rows that it starts with.
  fn invariants(before: State, after: State, edit checks: saved_state.Checks) {
    State { offers, commitments, .. } = after

    // The screens name each row's town, and wouldn't open if one were missing.
    towns_exist = new_rows_have_towns(before, after)
    kept_towns = checks.keeps_rule("each site, offer and coordinator has a town", towns_exist)
    proved require kept_towns

    // An Offer can't have more committed than offered. So with this, nothing is in two crews at
    // once, and nothing that's in a crew is withdrawn.
    adds_up = commitments.totals_match(
      before.commitments,
      key: part => part.lot.key(),
      amount: part => if part.is_released { 0 } else { part.count },
      totals: offers,
      totals_before: before.offers,
      total: offer => offer.committed,
    )
    kept_adds_up = checks.keeps_rule("what an offer has committed is what its crews take", adds_up)
    proved require kept_adds_up

    are_whole = changed_crews_are_whole(before, after)
    checks.guard_rule("a crew has all of its parts on its date, or frees them all", are_whole)

    // At a start, `before` is empty, and this gives the proof in `rules` whole crews to begin from.
    guard_start(edit checks, starts_whole(before, after))
    proved require if before.has_whole_crews() and checks.have_passed() { after.has_whole_crews() }
  }
}

// Among all the other guards, the start's proof doesn't reliably find this fact by itself.
fn guard_start(edit checks: saved_state.Checks, is_whole: Bool) {
  claim if checks.have_passed() { is_whole }

  checks.guard_rule("the saved crews are whole", is_whole)
}

fn new_rows_have_towns(before: State, after: State) -> Bool {
  State { towns, coordinators, sites, offers, .. } = after
  sites.all_new_values(before.sites, site => site.details.town_id, id => towns.has(id))
    and coordinators.all_new_values(before.coordinators, id => id, id => towns.has(id))
    and offers.all_changes(before.offers, ((_, town_id, _), old_offer, _) => {
      old_offer is not none or towns.has(town_id)
    })
}

// ## Who may change what

fn keep_access_rules(before: State, after: State, edit tx: saved_state.Tx) {
  // A new table won't compile until it's listed here.
  State { names, phones, towns, coordinators, sites, offers, crews, commitments, reminders } = after
  is_admin = tx.role >= Role.admin.rank()
  is_engineer = roles.with_rank(tx.role) is :engineer | :admin

  only_own_name = names.all_changes(before.names, (id, _, _) => id == tx.user_id)
  tx.guard_rule("only an admin sets someone else's name", only_own_name or is_admin)

  only_own_phone = phones.all_changes(before.phones, (id, _, _) => id == tx.user_id)
  kept_phones = tx.keeps_rule("nobody sets someone else's phone number", only_own_phone)
  proved require kept_phones

  only_own_reminder = reminders.all_changes(before.reminders, ((id, _), _, _) => id == tx.user_id)
  kept_reminders = tx.keeps_rule("nobody changes someone else's reminder", only_own_reminder)
  proved require kept_reminders

  same_towns = towns.all_changes(before.towns, (_, _, _) => false)
    and coordinators.all_changes(before.coordinators, (_, _, _) => false)
  kept_towns =
    tx.keeps_rule("only an admin changes towns and their coordinators", same_towns or is_admin)
  proved require kept_towns

  same_sites = sites.all_changes(before.sites, (_, _, _) => false)
    and crews.all_changes(before.crews, (_, _, _) => false)
    and commitments.all_changes(before.commitments, (_, _, _) => false)
  kept_sites = tx.keeps_rule("only an engineer changes sites and crews", same_sites or is_engineer)
  proved require kept_sites

  own_offers = offers.all_changes(before.offers, ((_, town_id, _), old_offer, new_offer) => {
    (old_offer?.offered else 0) == (new_offer?.offered else 0)
      or before.coordinators.get(tx.user_id) == town_id
  })

  kept_offers =
    tx.keeps_rule("only a town or an admin changes what it offers", own_offers or is_admin)
  proved require kept_offers
}

// ## The past

fn keep_past_rules(before: State, after: State, edit tx: saved_state.Tx) {
  State { offers, crews, commitments, .. } = after
  today = days.today(tx.now)
  past_is_fixed = offers.all_changes(
    before.offers,
    ((day, _, _), _, _) => day >= today.day_number(),
  )
    and crews.all_changes(before.crews, (_, old_crew, new_crew) => {
      crew = old_crew else return true
      crew.date >= today or new_crew == Crew { ..crew, meeting: before.meeting_of(crew) }
    })
    and crews.all_new_values(before.crews, crew => crew.date, date => date >= today)
    and commitments.all_old_rows(before.commitments, part => part.lot.date >= today)
    and commitments.all_new_values(before.commitments, part => part.lot.date, date => date >= today)
  kept_past = tx.keeps_rule("nothing changes once its date has passed", past_is_fixed)
  proved require kept_past
}

// ## Crews

fn keep_crew_rules(before: State, after: State, edit tx: saved_state.Tx) {
  State { crews, commitments, .. } = after

  only_off_or_moved = crews.all_changes(before.crews, (_, old_crew, new_crew) => {
    earlier = old_crew else return true
    crew = new_crew else return false
    is_called_off = earlier.is_called_off or crew.is_called_off
    crew == Crew { ..earlier, is_called_off, meeting: crew.meeting, was: crew.was }
  })

  kept_crews = tx.keeps_rule("a crew changes only by being called off or moved", only_off_or_moved)
  proved require kept_crews

  only_freed = commitments.all_changes(before.commitments, ((crew_id, _), old_part, new_part) => {
    match old_part {
      some(part) => new_part == Commitment { ..part, is_released: true }
      none => not before.crews.has(crew_id)
    }
  })

  kept_parts = tx.keeps_rule("a crew's parts change only by being freed", only_freed)
  proved require kept_parts

  new_crews_fit = crews.all_changes(before.crews, (_, old_crew, new_crew) => {
    old_crew is not none or (new_crew is some(crew) and after.fits_its_site(crew))
  })

  kept_new_crews = tx.keeps_rule("a new crew fits its site", new_crews_fit)
  proved require kept_new_crews
}

// The crew has already been saved, so the counts include it.
fn State.fits_its_site(self, crew: Crew) -> Bool {
  site = @sites.get(crew.site_id) else return false
  site.is_open
    and not is_too_early(crew, site.details)
    and crew.needs == site.details.needs
    and @crews_accepted(crew.site_id, crew.date) <= site.details.crews_a_day
    and @crew_days_accepted(crew.site_id) <= site.details.crew_days
}

// ## Meetings

fn keep_meeting_rules(before: State, after: State, edit tx: saved_state.Tx) {
  State { sites, crews, .. } = after

  are_marked = crews.all_changes(before.crews, (_, old_crew, new_crew) => {
    crew = new_crew else return true
    earlier = old_crew else return crew.was is none
    meeting = before.meeting_of(earlier)
    crew.was == if after.meeting_of(crew) == meeting { earlier.was } else { meeting }
  })

  kept_marks = tx.keeps_rule("a crew is marked just when its meeting changes", are_marked)
  proved require kept_marks

  moved_in_time = crews.all_changes(before.crews, (_, old_crew, new_crew) => {
    (some(earlier), some(crew)) = (old_crew, new_crew) else return true
    after.meeting_of(crew) == before.meeting_of(earlier) or before.is_to_come(earlier, tx.now)
  })

  kept_meetings = tx.keeps_rule("only a crew that's still to come is moved", moved_in_time)
  proved require kept_meetings

  moved_ahead = crews.all_changes(before.crews, (_, old_crew, new_crew) => {
    (some(earlier), some(crew)) = (old_crew, new_crew) else return true
    after.meeting_of(crew) == before.meeting_of(earlier) or after.is_to_come(crew, tx.now)
  })

  kept_ahead = tx.keeps_rule("a crew isn't moved to a time that's reached", moved_ahead)
  proved require kept_ahead

  // A crew with no meeting of its own would move with its site though its row didn't change, and
  // the rules that look at changed crews would miss that.
  none_left_behind = sites.all_changes(before.sites, (id, old_site, new_site) => {
    (some(earlier), some(site)) = (old_site, new_site) else return true
    site.meeting() == earlier.meeting() or after.crews_of(id).all((_, crew) => {
      crew.meeting is some(own) and (own == site.meeting() or not after.is_to_come(crew, tx.now))
    })
  })

  kept_together =
    tx.keeps_rule("a site's meeting moves with its crews to come, and no other", none_left_behind)
  proved require kept_together
}

// Whoever changes where or when a crew reports has to ring each town that has a part in it.
spec fn is_told_of_moves(user_id: Text, before: State, after: State) -> Bool {
  every crew_id: Text {
    if before.crews.row(crew_id) is some(earlier) and after.crews.row(crew_id) is some(crew) {
      if before.meeting_of(earlier) is some(meeting) and after.meeting_of(crew) != meeting {
        every town_id: Text {
          if after.sends_to(town_id, crew_id) {
            after.has_to_ring((user_id, crew.site_id), town_id)
          }
        }
      }
    }
  }
}

// ## Sites and towns

fn keep_site_rules(before: State, after: State, edit tx: saved_state.Tx) {
  State { towns, sites, .. } = after

  none_removed = sites.all_changes(before.sites, (_, _, site) => site is not none)
    and towns.all_changes(before.towns, (_, _, town) => town is not none)
  kept_places = tx.keeps_rule("sites and towns are never removed", none_removed)
  proved require kept_places

  none_stranded = sites.all_changes(before.sites, (id, old_site, new_site) => {
    is_closing = old_site?.is_open == true and new_site?.is_open == false
    not (is_closing and after.crews_of(id).any((_, crew) => after.is_to_come(crew, tx.now)))
  })

  kept_open = tx.keeps_rule("a site with a crew to come isn't closed", none_stranded)
  proved require kept_open

  none_crowded_out = sites.all_changes(before.sites, (id, old_site, new_site) => {
    (some(earlier), some(site)) = (old_site, new_site) else return true
    after.crews_of(id).all((_, crew) => {
      not after.is_to_come(crew, tx.now) or after.still_fits(crew, earlier.details, site.details)
    })
  })

  kept_fit = tx.keeps_rule(
    "an edit leaves a site the work, room and first day for its crews to come",
    none_crowded_out,
  )
  proved require kept_fit
}

fn State.still_fits(self, crew: Crew, earlier: SiteDetails, site: SiteDetails) -> Bool {
  site.crew_days >= min(earlier.crew_days, @crew_days_accepted(crew.site_id))
    and site.crews_a_day >= min(earlier.crews_a_day, @crews_accepted(crew.site_id, crew.date))
    and (is_too_early(crew, earlier) or not is_too_early(crew, site))
}

// ## What several rules use
// The rules don't share these with the mutations, so that one slip can't change both.

fn is_too_early(crew: Crew, site: SiteDetails) -> Bool {
  site.first_day is some(first) and crew.date < first
}

fn State.crews_of(self, site_id: Str) -> Map<Text, Crew> {
  claim every id, crew in result { @crews.row(id) == crew and crew.site_id == site_id }

  @crews.all_with_key(it => it.site, site_id).to_map()
}

fn State.meeting_of(self, crew: Crew) -> Meeting? {
  if crew.meeting is not none { return crew.meeting }
  site = try @sites.get(crew.site_id)
  site.meeting()
}

fn State.is_to_come(self, crew: Crew, now: Moment) -> Bool {
  today = days.today(now)
  is_early = @meeting_of(crew) is some(meeting) and days.time_of_day(now) < meeting.time
  not crew.is_called_off and (crew.date > today or (crew.date == today and is_early))
}
