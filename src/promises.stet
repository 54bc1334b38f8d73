// The proof that offering a piece gives the crews that it promised. It follows a fresh count turn
// by turn, and shows that it differs from the old one by the promised crews alone.
part of planning

// If two plans serve the same crews and one has the piece too, each site gains just the crews that
// it was promised. `a_piece_comes_true`, in board_claims.stet, carries this on to two boards.
pub proof fn recount(before: Plan, after: Plan, piece: PlannedPiece) {
  require before.would_keep(piece) and before.is_in_order() and after.is_in_order()
  require every slot: Slot { after.queue().has(slot) == before.queue().has(slot) }
  require every kind: Kind {
    after.free(kind) == before.free(kind) + needed(piece.missing, kind)
  }

  claim every site_id: Text {
    count_at(after.ready, site_id)
      == count_at(before.ready, site_id) + count_at(piece.completes, site_id)
  }

  same_order(before.queue(), after.queue())
  prove is_recount(before, after, piece.missing)
  prove differs_by(before, after, piece.completes, before.turns.size)
}

// This adds two things to `recount`, though no other proof uses it. It calls `plan` itself, on
// crews in any order and even with repeats. And it says outright that a piece has no unit to spare,
// which `a_piece_comes_true` doesn't.
pub proof fn promises_are_kept(free: Tally, slots: [Slot], piece: PlannedPiece) {
  require has_one_recipe_each(slots)
  require plan(free, slots) returns _ and free.plus(piece.missing) returns _
  require plan(free.plus(piece.missing), slots) returns _

  spec before = plan(free, slots)
  spec after = plan(free.plus(piece.missing), slots)

  require before.pieces() returns _ and before.pieces().has(piece)

  // Each site gains just the crews that it was promised, so none loses any.
  claim every site_id: Text {
    count_at(after.ready, site_id)
      == count_at(before.ready, site_id) + count_at(piece.completes, site_id)
  }

  // With one unit fewer, those crews couldn't all be made beside the ready ones.
  claim every kind: Kind {
    needed(piece.missing, kind)
      == max(0, used(before.ready, kind) + used(piece.completes, kind) - free.count(kind))
  }

  prove before.would_keep(piece)
  prove is_recount(before, after, piece.missing)
  prove differs_by(before, after, piece.completes, before.turns.size)
}

// ## What it means to keep a promise

// `after` serves the same crews in the same order, with `offer` added.
spec fn is_recount(before: Plan, after: Plan, offer: [Need]) -> Bool {
  after.turns.size == before.turns.size
    and (every i in 0..before.turns.size { after.turns[i].slot == before.turns[i].slot })
    and (every kind: Kind { after.free(kind) == before.free(kind) + needed(offer, kind) })
}

spec fn differs_by(before: Plan, after: Plan, crews: [Slot], done: Int) -> Bool {
  (every kind: Kind {
    taken(after.turns[..done], kind) == taken(before.turns[..done], kind) + used(crews, kind)
  })
    and (every site_id: Text {
      ready_turns_at(after.turns[..done], site_id)
        == ready_turns_at(before.turns[..done], site_id) + count_at(crews, site_id)
    })
}

// Through the first `done` turns, the offer adds these crews and changes no other.
spec fn Plan.adds_just(self, offer: [Need], crews: [Slot], done: Int) -> Bool {
  opaque
  every after: Plan {
    if is_recount(self, after, offer) { differs_by(self, after, crews, done) }
  }
}

// The offer adds just these crews, and is just what they lack.
spec fn Plan.is_exact(self, offer: [Need], crews: [Slot]) -> Bool {
  @adds_just(offer, crews, @turns.size) and every kind: Kind {
    needed(offer, kind) == max(0, used(crews, kind) - @idle.count(kind))
  }
}

pub spec fn Plan.would_keep(self, piece: PlannedPiece) -> Bool {
  @is_exact(piece.missing, piece.completes)
}

// If no site is ahead, offering what's missing completes this crew. It doesn't say who is ahead.
spec fn Plan.is_right(self, shortfall: Shortfall) -> Bool {
  shortfall.ahead is not none or @is_exact(shortfall.missing, [shortfall.slot])
}

spec fn is_only(offer: [Need], kind: Kind, least: Int, most: Int) -> Bool {
  least <= needed(offer, kind) <= most
    and every other: Kind { other == kind or needed(offer, other) == 0 }
}

spec fn is_enough(stock: Tally, offer: [Need], crews: [Slot]) -> Bool {
  every kind: Kind { used(crews, kind) <= stock.count(kind) + needed(offer, kind) }
}

// Some rival lacks no more than this crew does at its turn.
spec fn stands_for(rivals: [Rival], turn: Turn) -> Bool {
  any rival in rivals {
    every kind: Kind {
      rival.gap.count(kind) <= max(0, needed(turn.slot.needs, kind) - turn.left.count(kind))
    }
  }
}

// ## One turn at a time

proof fn recount_step(before: Plan, after: Plan, offer: [Need], crews: [Slot], done: Int) {
  require 0 <= done < before.turns.size
  require is_recount(before, after, offer) and differs_by(before, after, crews, done)

  spec turn = before.turns[done]
  claim if stays(before, offer, crews, turn) { differs_by(before, after, crews, done + 1) }
  claim if joins(before, offer, crews, turn) {
    differs_by(before, after, crews + [turn.slot], done + 1)
  }

  at_turn(before, done)
  at_turn(after, done)
  prove after.turns[done].slot == turn.slot
  prove every kind: Kind {
    after.turns[done].left.count(kind)
      == turn.left.count(kind) + needed(offer, kind) - used(crews, kind)
  }

  prove every kind: Kind {
    used(crews + [turn.slot], kind) == used(crews, kind) + needed(turn.slot.needs, kind)
  }

  prove if stays(before, offer, crews, turn) { after.turns[done].is_ready == turn.is_ready }
  prove if joins(before, offer, crews, turn) { after.turns[done].is_ready }
}

// With the offer made and `crews` added, this crew is still ready, or still short.
spec fn stays(before: Plan, offer: [Need], crews: [Slot], turn: Turn) -> Bool {
  if turn.is_ready {
    is_enough(before.idle, offer, crews)
  } else {
    not is_enough(turn.left, offer, crews + [turn.slot])
  }
}

// This short crew can be added too, without any ready crew's parts.
spec fn joins(before: Plan, offer: [Need], crews: [Slot], turn: Turn) -> Bool {
  not turn.is_ready and is_enough(before.idle, offer, crews + [turn.slot])
}

proof fn step(before: Plan, offer: [Need], crews: [Slot], done: Int) {
  require 0 <= done < before.turns.size and before.adds_just(offer, crews, done)

  spec turn = before.turns[done]
  claim if stays(before, offer, crews, turn) { before.adds_just(offer, crews, done + 1) }
  claim if joins(before, offer, crews, turn) {
    before.adds_just(offer, crews + [turn.slot], done + 1)
  }

  prove every after: Plan {
    if is_recount(before, after, offer) {
      (if stays(before, offer, crews, turn) { differs_by(before, after, crews, done + 1) })
        and (if joins(before, offer, crews, turn) {
          differs_by(before, after, crews + [turn.slot], done + 1)
        })
    }
  } by {
    recount_step(before, after, offer, crews, done)
  }
}

proof fn steps(before: Plan, offer: [Need], crews: [Slot], from: Int, to: Int) {
  require 0 <= from <= to <= before.turns.size and before.adds_just(offer, crews, from)
  require every i in from..to { stays(before, offer, crews, before.turns[i]) }
  claim before.adds_just(offer, crews, to)

  if from < to {
    steps(before, offer, crews, from, to - 1)
    step(before, offer, crews, to - 1)
  }
}

// ## A piece of one kind

// The crews lack just `least` of this kind, and any offer of it up to `most` would add just them.
spec fn Plan.would_all_add(
  self,
  kind: Kind,
  least: Int,
  most: Int,
  crews: [Slot],
  done: Int,
) -> Bool {
  opaque
  least <= most
    and least == gap(@idle, crews, kind)
    and has_other_kinds(@idle, crews, kind)
    and every offer: List<Need> {
      if is_only(offer, kind, least, most) { @adds_just(offer, crews, done) }
    }
}

spec fn gap(stock: Tally, crews: [Slot], kind: Kind) -> Int {
  max(0, used(crews, kind) - stock.count(kind))
}

spec fn has_other_kinds(stock: Tally, crews: [Slot], kind: Kind) -> Bool {
  every other: Kind { other == kind or used(crews, other) <= stock.count(other) }
}

proof fn pass_over(
  planned: Plan,
  kind: Kind,
  least: Int,
  most: Int,
  new_most: Int,
  crews: [Slot],
  done: Int,
) {
  require 0 <= done < planned.turns.size and planned.would_all_add(kind, least, most, crews, done)

  spec turn = planned.turns[done]

  require least <= new_most <= most
  require turn.is_ready
    or not has_other_kinds(turn.left, crews + [turn.slot], kind)
    or new_most < gap(turn.left, crews + [turn.slot], kind)

  claim planned.would_all_add(kind, least, new_most, crews, done + 1)

  prove every offer: List<Need> {
    if is_only(offer, kind, least, new_most) { planned.adds_just(offer, crews, done + 1) }
  } by {
    step(planned, offer, crews, done)
  }
}

proof fn take_in(planned: Plan, kind: Kind, least: Int, most: Int, crews: [Slot], done: Int) {
  require 0 <= done < planned.turns.size and planned.would_all_add(kind, least, most, crews, done)

  spec turn = planned.turns[done]
  spec enough = gap(planned.idle, crews + [turn.slot], kind)

  require not turn.is_ready
    and has_other_kinds(planned.idle, crews + [turn.slot], kind)
    and enough <= most

  claim planned.would_all_add(kind, enough, most, crews + [turn.slot], done + 1)

  prove least <= enough
  prove every offer: List<Need> {
    if is_only(offer, kind, enough, most) {
      planned.adds_just(offer, crews + [turn.slot], done + 1)
    }
  } by {
    prove is_only(offer, kind, least, most)
    prove joins(planned, offer, crews, turn)
    step(planned, offer, crews, done)
  }
}

// Each claim is for one way through the loop in `piece_of`.
proof fn next_turn_for_kind(
  planned: Plan,
  kind: Kind,
  least: Int,
  most: Int,
  crews: [Slot],
  done: Int,
) {
  require 0 <= done < planned.turns.size and planned.would_all_add(kind, least, most, crews, done)

  spec turn = planned.turns[done]
  spec together = crews + [turn.slot]
  spec enough = gap(planned.idle, together, kind)
  spec safe = min(most, gap(turn.left, together, kind) - 1)
  spec is_rival = not turn.is_ready and has_other_kinds(turn.left, together, kind)
  spec can_join =
    not turn.is_ready and has_other_kinds(planned.idle, together, kind) and enough <= most
  claim if can_join {
    planned.would_all_add(kind, enough, most, together, done + 1)
  }

  claim if is_rival { planned.would_all_add(kind, least, safe, crews, done + 1) }
  claim if not is_rival { planned.would_all_add(kind, least, most, crews, done + 1) }

  if can_join { take_in(planned, kind, least, most, crews, done) }
  if is_rival {
    at_turn(planned, done)
    prove every other: Kind {
      used(crews, other) >= 0
        and used(together, other) == used(crews, other) + needed(turn.slot.needs, other)
    }

    pass_over(planned, kind, least, most, safe, crews, done)
  } else {
    pass_over(planned, kind, least, most, most, crews, done)
  }
}

// ## A piece for one crew

proof fn later_crew(planned: Plan, rivals: [Rival], first: Int, later: Int) {
  require 0 <= first < later < planned.turns.size
  require planned.turns[first].slot.needs == planned.turns[later].slot.needs
  require stands_for(rivals, planned.turns[first])
  claim stands_for(rivals, planned.turns[later])

  prove planned.turns[first..] == planned.turns[first..later] + planned.turns[later..]
  prove every kind: Kind {
    taken(planned.turns[first..later], kind) >= 0
      and taken(planned.turns[first..], kind)
        == taken(planned.turns[first..later], kind) + taken(planned.turns[later..], kind)
  }

  prove every kind: Kind {
    planned.turns[later].left.count(kind) <= planned.turns[first].left.count(kind)
  }
}

proof fn one_crew(planned: Plan, rivals: [Rival], at: Int, offer: [Need]) {
  require 0 <= at < planned.turns.size and not planned.turns[at].is_ready

  spec slot = planned.turns[at].slot

  require every kind: Kind {
    needed(offer, kind) == max(0, needed(slot.needs, kind) - planned.idle.count(kind))
  }

  require every i in 0..at {
    planned.turns[i].is_ready or stands_for(rivals, planned.turns[i])
  }

  require every rival in rivals {
    any kind: Kind { rival.gap.count(kind) > needed(offer, kind) }
  }

  claim planned.is_exact(offer, [slot])

  prove planned.adds_just(offer, [], 0)
  prove every i in 0..at { stays(planned, offer, [], planned.turns[i]) }
  steps(planned, offer, [], 0, at)  // Nothing changes before its turn, since no rival is served.
  step(planned, offer, [], at)
  prove every i in at + 1..planned.turns.size {
    stays(planned, offer, [slot], planned.turns[i])
  } by {
    at_turn(planned, i)
  }

  steps(planned, offer, [slot], at + 1, planned.turns.size)
}

// ## The first short crew

spec fn are_all_ready(turns: [Turn]) -> Bool {
  every turn in turns { turn.is_ready }
}

// No site is ahead of it.
spec fn Plan.has_first_short_crew(self, shortfalls: Map<Text, Shortfall>) -> Bool {
  if @short.first() is some(first) {
    shortfalls.get(first.site_id) is some(shortfall)
      and shortfall.slot == first
      and shortfall.ahead is none
      and every kind: Kind { needed(shortfall.missing, kind) == gap(@idle, [first], kind) }
  }
}

// One town can offer all that a crew needs of a kind, so that limit never rules this crew out.
proof fn first_short_crew(planned: Plan, done: Int) {
  require 0 <= done < planned.turns.size

  spec turn = planned.turns[done]
  spec is_first = are_all_ready(planned.turns[..done])
  claim are_all_ready(planned.turns[..done + 1]) == (is_first and turn.is_ready)
  claim if is_first and not turn.is_ready { planned.short.first() == turn.slot }
  claim every kind: Kind { needed(turn.slot.needs, kind) <= max_count }

  prove every kind: Kind { needed(turn.slot.needs, kind) <= max_count } by {
    prove Kind.all[Int(kind)] == kind
    prove turn.slot.needs.count(need => need.kind == kind) <= 1
    bounded_by_entries(turn.slot.needs, kind)
  }
}

proof fn bounded_by_entries(needs: [Need], kind: Kind) {
  claim needed(needs, kind) <= max_count * needs.count(need => need.kind == kind)

  if needs.size > 0 { bounded_by_entries(needs[..needs.size - 1], kind) }
}

proof fn lacks_one_kind(idle: Tally, slot: Slot, missing: [Need]) {
  require every kind: Kind { needed(missing, kind) == gap(idle, [slot], kind) }
  claim missing.size > 1 or any kind: Kind { has_other_kinds(idle, [slot], kind) }

  prove missing.size > 1 or has_other_kinds(idle, [slot], missing.first()?.kind else Kind.laborer)
}
