// What the claims about a plan mean, and what follows from them for any plan. serving.stet ties a
// plan to the quick count of ready crews, and promises.stet proves that its pieces come true.
part of planning

// ## Counting

// How many of these crews are for that site.
pub spec fn count_at(crews: [Slot], site_id: Text) -> Int {
  crews.count(slot => slot.site_id == site_id)
}

spec fn ready_turns_at(turns: [Turn], site_id: Text) -> Int {
  turns.count(turn => turn.is_ready and turn.slot.site_id == site_id)
}

// How many of a kind these crews need in all.
spec fn used(crews: [Slot], kind: Kind) -> Int { crews.sum(slot => needed(slot.needs, kind)) }

// The same, for the crews that are ready at these turns.
spec fn taken(turns: [Turn], kind: Kind) -> Int {
  turns.sum(turn => if turn.is_ready { needed(turn.slot.needs, kind) } else { 0 })
}

// How many of a kind the plan started with.
pub spec fn Plan.free(self, kind: Kind) -> Int { taken(@turns, kind) + @idle.count(kind) }

spec fn slots_that(turns: [Turn], are_ready: Bool) -> [Slot] {
  turns.filter(turn => turn.is_ready == are_ready).map(turn => turn.slot)
}

// ## The order of serving

pub spec fn Plan.queue(self) -> [Slot] { @turns.map(turn => turn.slot) }
pub spec fn Plan.is_in_order(self) -> Bool { is_in_order(@queue()) }
pub spec fn is_in_order(queue: [Slot]) -> Bool { queue.strictly_sorted(goes_before) }

spec fn goes_before(a: Slot, b: Slot) -> Bool {
  if a.priority != b.priority { return a.priority is :urgent or b.priority is :routine }
  if a.number != b.number { a.number < b.number } else { a.site_id < b.site_id }
}

pub spec fn has_no_repeats(slots: [Slot]) -> Bool {
  slots.all_distinct(slot => (slot.site_id, slot.number))
}

pub spec fn has_one_recipe_each(slots: [Slot]) -> Bool {
  every a in slots {
    every b in slots { a.site_id != b.site_id or a.needs == b.needs }
  }
}

pub spec fn Plan.has_one_recipe_per_site(self) -> Bool {
  every a in @turns {
    every b in @turns {
      a.slot.site_id != b.slot.site_id or a.slot.needs == b.slot.needs
    }
  }
}

// At each turn, what's left is idle or goes to that crew or a later one, and decides if it's ready.
spec fn is_served_in_order(turns: [Turn], idle: Tally) -> Bool {
  every i in 0..turns.size {
    turns[i].is_ready == turns[i].left.covers(turns[i].slot.needs) and every kind: Kind {
      turns[i].left.count(kind) == idle.count(kind) + taken(turns[i..], kind)
    }
  }
}

// ## The order of pieces

spec fn matters_more(a: PlannedPiece, b: PlannedPiece) -> Bool {
  if extra(a, b, :urgent) != 0 { return extra(a, b, :urgent) > 0 }
  if extra(a, b, :high) != 0 { return extra(a, b, :high) > 0 }
  if extra(a, b, :routine) != 0 { return extra(a, b, :routine) > 0 }
  a.missing.sum(need => need.count) < b.missing.sum(need => need.count)
}

// How many more crews of this priority `a` completes than `b`.
spec fn extra(a: PlannedPiece, b: PlannedPiece, priority: Priority) -> Int {
  a.completes.count(slot => slot.priority == priority)
    - b.completes.count(slot => slot.priority == priority)
}

// ## What follows

proof fn serve_next(turns: [Turn], turn: Turn, idle: Tally) {
  require is_served_in_order(turns, turn.left)
    and turn.is_ready == turn.left.covers(turn.slot.needs)
  require every kind: Kind {
    turn.left.count(kind) == idle.count(kind) + taken([turn], kind)
  }

  claim is_served_in_order(turns + [turn], idle)
}

proof fn at_turn(planned: Plan, done: Int) {
  require 0 <= done < planned.turns.size

  spec turn = planned.turns[done]
  claim turn.is_ready
    == (every kind: Kind { needed(turn.slot.needs, kind) <= turn.left.count(kind) })
  claim every kind: Kind {
    turn.left.count(kind) == planned.free(kind) - taken(planned.turns[..done], kind)
  }

  claim every kind: Kind {
    turn.left.count(kind) >= planned.idle.count(kind) + taken([turn], kind)
  }
}

pub proof fn ready_and_short_add_up(planned: Plan) {
  claim every site_id: Text {
    count_at(planned.ready, site_id) + count_at(planned.short, site_id)
      == count_at(planned.queue(), site_id)
  }
}

pub proof fn one_crew_per_number(queue: [Slot], site_id: Text, after: Int, last: Int) {
  require is_in_order(queue)
  require every a in queue {
    every b in queue { a.site_id != b.site_id or a.priority == b.priority }
  }

  require every slot in queue { slot.site_id != site_id or after < slot.number <= last }
  claim count_at(queue, site_id) <= max(0, last - after)

  if queue.last() is some(slot) {
    spec rest = queue[..queue.size - 1]
    prove every other in rest { goes_before(other, slot) }
    one_crew_per_number(
      rest,
      site_id,
      after,
      if slot.site_id == site_id { slot.number - 1 } else { last },
    )
  }
}

pub proof fn same_order(queue: [Slot], other: [Slot]) {
  require is_in_order(queue) and is_in_order(other)
  require every slot: Slot { queue.has(slot) == other.has(slot) }
  claim queue == other

  prove every slot in queue { queue.has(slot) and other.has(slot) }
  prove every slot in other { other.has(slot) and queue.has(slot) }

  same_members_sorted(queue, other, goes_before)
}
