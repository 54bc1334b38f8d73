// What the board's claims mean in terms of the saved data, and the proof that its pieces come true.
part of board

// `before` and `after` are any two replies of `day` for one date. If just a listed piece was
// offered between them, each site has gained exactly the ready crews that the piece promised it.
pub proof fn a_piece_comes_true(
  db: State,
  now: Moment,
  before: Board,
  piece: Piece,
  later: State,
  after: Board,
) {
  require before.is_true_of(db, now) and after.is_true_of(later, now) and before.pieces.has(piece)
  require after.date == before.date
  require identical(later.sites, db.sites) and identical(later.crews, db.crews)
  require every kind: Kind {
    later.uncommitted(before.date, kind)
      == db.uncommitted(before.date, kind) + tally.needed(piece.missing, kind)
  }

  require every date: Date {
    every kind: Kind {
      date >= before.date or later.uncommitted(date, kind) == db.uncommitted(date, kind)
    }
  }

  claim has_gained(before, after, piece)

  prove every old_plan: Plan {
    every new_plan: Plan {
      if is_plan_for(old_plan, db, before.date, now)
          and before.shows(old_plan)
          and is_plan_for(new_plan, later, after.date, now)
          and after.shows(new_plan) {
        has_gained(before, after, piece)
      }
    }
  } by {
    compare_boards(before, old_plan, piece, after, new_plan)
  }
}

spec fn has_gained(before: Board, after: Board, piece: Piece) -> Bool {
  opaque
  every was in before.sites {
    every now in after.sites {
      now.site_id != was.site_id
        or now.crews.ready == was.crews.ready + promised(piece.helps, was.site_id)
    }
  }
}

pub spec fn Board.is_true_of(self, db: State, now: Moment) -> Bool {
  any plan: Plan { is_plan_for(plan, db, @date, now) and @shows(plan) }
}

pub spec fn Piece.is_true_of(self, db: State, now: Moment) -> Bool {
  any plan: Plan { is_plan_for(plan, db, @date, now) and @is_kept_by(plan) }
}

pub spec fn helps_first_short_crew_on(date: Date, pieces: [Piece], db: State, now: Moment) -> Bool {
  any plan: Plan {
    is_plan_for(plan, db, date, now)
      and helps_first_short_crew(pieces.filter(piece => piece.date == date), plan)
  }
}

// ## What a plan is given

// The plan has just the date's uncommitted offers, and just the crews that are wanted on it.
spec fn is_plan_for(plan: Plan, db: State, date: Date, now: Moment) -> Bool {
  opaque
  (every kind: Kind { plan.free(kind) == db.uncommitted(date, kind) })
    and (any queue: List<Slot> {
      schedule.is_queue_of(queue, db) and plan.queue() == schedule.wanted(date, queue, db, now)
    })
    and plan.is_in_order()
    and plan.has_one_recipe_per_site()
}

// ## What's shown of a plan

spec fn Board.shows(self, plan: Plan) -> Bool {
  opaque
  (every standing in @sites { standing.counts(plan) })
    and (every slot in plan.queue() { is_listed(slot.site_id, @sites) })
    and (every piece in @pieces { piece.date == @date and piece.is_kept_by(plan) })
    and helps_first_short_crew(@pieces, plan)
}

spec fn Standing.counts(self, plan: Plan) -> Bool {
  @crews.ready == crews_at(plan.ready, @site_id)
    and @crews.short == crews_at(plan.waiting, @site_id)
}

spec fn is_listed(site_id: Text, sites: [Standing]) -> Bool {
  any standing in sites { standing.site_id == site_id }
}

spec fn Piece.is_kept_by(self, plan: Plan) -> Bool {
  any ask: Ask { plan.would_keep(ask) and @shows(ask) }
}

spec fn Piece.shows(self, ask: Ask) -> Bool {
  @missing == ask.missing and every site_id: Text {
    promised(@helps, site_id) == crews_at(ask.completes, site_id)
  }
}

spec fn promised(helps: [Help], site_id: Text) -> Int {
  helps.sum(help => if help.site_id == site_id { help.crews } else { 0 })
}

spec fn helps_first_short_crew(pieces: [Piece], plan: Plan) -> Bool {
  if plan.waiting.first() is some(first) {
    any piece in pieces {
      piece.is_next_in_line and promised(piece.helps, first.site_id) > 0
    }
  }
}

proof fn compare_boards(before: Board, old_plan: Plan, piece: Piece, after: Board, new_plan: Plan) {
  require before.shows(old_plan) and after.shows(new_plan) and before.pieces.has(piece)
  require old_plan.is_in_order() and new_plan.is_in_order()
  require every slot: Slot { new_plan.queue().has(slot) == old_plan.queue().has(slot) }
  require every kind: Kind {
    new_plan.free(kind) == old_plan.free(kind) + tally.needed(piece.missing, kind)
  }

  claim has_gained(before, after, piece)

  prove piece.is_kept_by(old_plan)
  prove every ask: Ask {
    if old_plan.would_keep(ask) and piece.shows(ask) { has_gained(before, after, piece) }
  } by {
    planning.recount(old_plan, new_plan, ask)
  }
}
