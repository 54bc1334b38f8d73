// What the board's claims mean in terms of the saved data, and the proofs that its pieces come true
// and that its ready crews fit their sites.
part of board

// `before` and `after` are any two replies of `day` for one date. If just a listed piece was
// offered between them, each site has gained exactly the ready crews that the piece promised it.
pub proof fn a_piece_comes_true(
  db: State,
  now: Moment,
  before: Board,
  piece: Piece,
  later: State,
  then: Moment,
  after: Board,
) {
  require before.is_true_of(db, now) and after.is_true_of(later, then) and before.pieces.has(piece)
  require after.date == before.date and schedule.agree_before(before.date, db, now, later, then)
  require every kind: Kind {
    later.uncommitted(before.date, kind)
      == db.uncommitted(before.date, kind) + tally.needed(piece.missing, kind)
  }

  claim has_gained(before, after, piece.helps)

  prove every old_plan: Plan {
    every new_plan: Plan {
      if is_plan_for(old_plan, db, before.date, now)
          and before.shows(old_plan)
          and is_plan_for(new_plan, later, after.date, then)
          and after.shows(new_plan) {
        has_gained(before, after, piece.helps)
      }
    }
  } by {
    schedule.same_are_wanted(before.date, old_plan.queue(), db, now, new_plan.queue(), later, then)
    compare_boards(before, old_plan, piece, after, new_plan)
  }
}

// Whatever is offered or withdrawn for later dates between two replies, no site's counts change.
pub proof fn later_offers_change_nothing(
  db: State,
  now: Moment,
  before: Board,
  later: State,
  then: Moment,
  after: Board,
) {
  require before.is_true_of(db, now) and after.is_true_of(later, then)
  require after.date == before.date and schedule.agree_before(before.date, db, now, later, then)
  require every kind: Kind {
    later.uncommitted(before.date, kind) == db.uncommitted(before.date, kind)
  }

  claim has_gained(before, after, [])

  prove every old_plan: Plan {
    every new_plan: Plan {
      if is_plan_for(old_plan, db, before.date, now)
          and before.shows(old_plan)
          and is_plan_for(new_plan, later, after.date, then)
          and after.shows(new_plan) {
        has_gained(before, after, [])
      }
    }
  } by {
    schedule.same_are_wanted(before.date, old_plan.queue(), db, now, new_plan.queue(), later, then)
    planning.plan_serves(old_plan, schedule.stock_on(db, before.date))
    planning.plan_serves(new_plan, schedule.stock_on(db, before.date))
    planning.ready_and_short_add_up(old_plan)
    planning.ready_and_short_add_up(new_plan)
  }
}

// Just these crews have gone from short to ready.
spec fn has_gained(before: Board, after: Board, helps: [Help]) -> Bool {
  opaque
  every was in before.sites {
    every now in after.sites {
      now.site_id != was.site_id
        or (now.crews.ready == was.crews.ready + promised(helps, was.site_id)
          and now.crews.short == was.crews.short - promised(helps, was.site_id))
    }
  }
}

// `shown` is how one site stands on the boards for any dates, earliest first. Late ones aside, its
// ready crews on all of them fit the work that its accepted crews leave.
pub proof fn ready_crews_have_work(db: State, now: Moment, site_id: Text, shown: [Standing]) {
  require shown.strictly_sorted((a, b) => a.date < b.date)
  require every standing in shown {
    standing.site_id == site_id and standing.is_on_a_board(db, now)
  }

  claim total_in_time(shown, db, now) <= max(0, schedule.work_left(site_id, db))

  if shown.last() is some(last) {
    has_a_queue(last, db, now)
    prove every queue: List<Slot> {
      if schedule.is_queue_of(queue, db) {
        total_in_time(shown, db, now) <= max(0, schedule.work_left(site_id, db))
      }
    } by {
      prove every standing in shown { standing.is_counted(queue, db, now) } by {
        board_is_counted(standing, queue, db, now)
      }

      add_up_boards(shown, queue, db, now, site_id)
      schedule.stays_within_work(last.date, queue, db, now, site_id)
    }
  }
}

// On each date they also fit the room that its accepted crews leave.
pub proof fn ready_crews_have_room(db: State, now: Moment, standing: Standing) {
  require standing.is_on_a_board(db, now)

  spec room = schedule.room_left(standing.site_id, db, standing.date)
  claim standing.crews.ready <= max(0, room)

  has_a_queue(standing, db, now)
  prove every queue: List<Slot> {
    if schedule.is_queue_of(queue, db) { standing.crews.ready <= max(0, room) }
  } by {
    board_is_counted(standing, queue, db, now)
    schedule.fits_one_day(standing.date, queue, db, now, standing.site_id)
  }
}

// Before its first day, a site has no crew ready or short.
pub proof fn no_crews_before_first_day(db: State, now: Moment, standing: Standing) {
  require standing.is_on_a_board(db, now)
    and db.is_before_first_day(standing.site_id, standing.date)
  claim standing.crews.ready == 0 and standing.crews.short == 0

  has_a_plan(standing, db, now)
  prove every plan: Plan {
    if is_plan_for(plan, db, standing.date, now) {
      count_at(plan.ready, standing.site_id) + count_at(plan.short, standing.site_id) == 0
    }
  } by {
    planning.ready_and_short_add_up(plan)
    schedule.none_too_early(plan.queue(), db, standing.date, now, standing.site_id)
  }
}

spec fn total_in_time(shown: [Standing], db: State, now: Moment) -> Int {
  shown.sum(it => schedule.in_time(it.crews.ready, it.site_id, db, it.date, now))
}

pub spec fn Standing.is_on_a_board(self, db: State, now: Moment) -> Bool {
  opaque
  any board: Board { board.is_true_of(db, now) and board.sites.has(self) }
}

pub spec fn Board.is_true_of(self, db: State, now: Moment) -> Bool {
  any plan: Plan { is_plan_for(plan, db, @date, now) and @shows(plan) }
}

pub spec fn Piece.is_true_of(self, db: State, now: Moment) -> Bool {
  any plan: Plan { is_plan_for(plan, db, @date, now) and @is_kept_by(plan) }
}

pub spec fn helps_first_short_crew_on(date: Date, pieces: [Piece], db: State, now: Moment) -> Bool {
  any plan: Plan {
    is_plan_for(plan, db, date, now)
      and helps_first_short_crew(pieces.filter(piece => piece.date == date), plan)
  }
}

// ## What a plan is given

// The plan has just the date's uncommitted offers, and just the crews that are wanted on it.
spec fn is_plan_for(plan: Plan, db: State, date: Date, now: Moment) -> Bool {
  opaque
  (every kind: Kind { plan.free(kind) == db.uncommitted(date, kind) })
    and schedule.are_wanted(plan.queue(), db, date, now)
    and plan.is_in_order()
    and plan.has_one_recipe_per_site()
}

// ## What's shown of a plan

spec fn Board.shows(self, plan: Plan) -> Bool {
  opaque
  (every standing in @sites { standing.date == @date and standing.counts(plan) })
    and (every slot in plan.queue() { is_listed(slot.site_id, @sites) })
    and (every piece in @pieces { piece.date == @date and piece.is_kept_by(plan) })
    and helps_first_short_crew(@pieces, plan)
}

spec fn Standing.counts(self, plan: Plan) -> Bool {
  @crews.ready == count_at(plan.ready, @site_id) and @crews.short == count_at(plan.short, @site_id)
}

spec fn is_listed(site_id: Text, sites: [Standing]) -> Bool {
  any standing in sites { standing.site_id == site_id }
}

spec fn Piece.is_kept_by(self, plan: Plan) -> Bool {
  any planned: PlannedPiece { plan.would_keep(planned) and @shows(planned) }
}

spec fn Piece.shows(self, planned: PlannedPiece) -> Bool {
  @missing == planned.missing and every site_id: Text {
    promised(@helps, site_id) == count_at(planned.completes, site_id)
  }
}

spec fn promised(helps: [Help], site_id: Text) -> Int {
  helps.sum(help => if help.site_id == site_id { help.crews } else { 0 })
}

spec fn helps_first_short_crew(pieces: [Piece], plan: Plan) -> Bool {
  if plan.short.first() is some(first) {
    any piece in pieces {
      piece.is_next_in_line and promised(piece.helps, first.site_id) > 0
    }
  }
}

proof fn compare_boards(before: Board, old_plan: Plan, piece: Piece, after: Board, new_plan: Plan) {
  require before.shows(old_plan) and after.shows(new_plan) and before.pieces.has(piece)
  require old_plan.is_in_order() and new_plan.is_in_order()
  require new_plan.queue() == old_plan.queue()
  require every kind: Kind {
    new_plan.free(kind) == old_plan.free(kind) + tally.needed(piece.missing, kind)
  }

  claim has_gained(before, after, piece.helps)

  planning.ready_and_short_add_up(old_plan)
  planning.ready_and_short_add_up(new_plan)
  prove piece.is_kept_by(old_plan)
  prove every planned: PlannedPiece {
    if old_plan.would_keep(planned) and piece.shows(planned) {
      has_gained(before, after, piece.helps)
    }
  } by {
    planning.recount(old_plan, new_plan, planned)
  }
}

// ## Adding up the boards

spec fn Standing.is_counted(self, queue: [Slot], db: State, now: Moment) -> Bool {
  @crews.ready == count_at(schedule.ready(@date, queue, db, now), @site_id)
}

proof fn has_a_plan(standing: Standing, db: State, now: Moment) {
  require standing.is_on_a_board(db, now)
  claim any plan: Plan {
    is_plan_for(plan, db, standing.date, now) and standing.counts(plan)
  }
}

proof fn has_a_queue(standing: Standing, db: State, now: Moment) {
  require standing.is_on_a_board(db, now)
  claim any queue: List<Slot> { schedule.is_queue_of(queue, db) }

  has_a_plan(standing, db, now)
}

proof fn board_is_counted(standing: Standing, queue: [Slot], db: State, now: Moment) {
  require standing.is_on_a_board(db, now) and schedule.is_queue_of(queue, db)
  claim standing.is_counted(queue, db, now)

  has_a_plan(standing, db, now)
  prove every plan: Plan {
    if is_plan_for(plan, db, standing.date, now) {
      plan.ready == schedule.ready(standing.date, queue, db, now)
    }
  } by {
    planning.plan_serves(plan, schedule.stock_on(db, standing.date))
    schedule.by_any_queue(plan.queue(), standing.date, queue, db, now)
  }
}

proof fn add_up_boards(shown: [Standing], queue: [Slot], db: State, now: Moment, site_id: Text) {
  require shown.size > 0 and shown.strictly_sorted((a, b) => a.date < b.date)
  require every standing in shown {
    standing.site_id == site_id and standing.is_counted(queue, db, now)
  }

  spec last = shown[shown.size - 1]
  claim total_in_time(shown, db, now)
    <= count_at(schedule.ready_before(last.date, queue, db, now), site_id)
      + schedule.in_time(last.crews.ready, site_id, db, last.date, now)

  if shown.size > 1 {
    add_up_boards(shown[..shown.size - 1], queue, db, now, site_id)
    schedule.counts_later(shown[shown.size - 2].date, last.date, queue, db, now, site_id)
  }
}
