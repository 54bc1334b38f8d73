// How many whole crews one date's offers would make, and what's missing for more. Nothing here
// reads the store or commits anything.
part planning_claims
part promises
part serving

import ../share/kinds { Kind, Need, Recipe, max_count }
import ../share/site_details { Priority }
import ./tally { Tally, needed }

// One crew that a site wants. `number` is 1 for its first crew of the day, counting accepted ones.
pub data Slot { site_id: Text, priority: Priority, number: Int, needs: Recipe }

// A crew's place in the order of serving. `left` is what the ready crews before it haven't taken.
data Turn { slot: Slot, left: Tally, is_ready: Bool }

// `idle` is what's left once the ready crews have their parts.
pub type Plan {
  pub readonly ready: List<Slot>,
  pub readonly short: List<Slot>,
  pub readonly idle: Tally,
  turns: List<Turn>,
}
  claim is_served_in_order(@turns, @idle)
  claim @ready == slots_that(@turns, true) and @short == slots_that(@turns, false)

// If just `missing` were offered, these crews would be ready too, and no other crew would change.
// The board sends it as a `board.Piece`, with its date and its sites' names.
pub data PlannedPiece { missing: List<Need>, completes: List<Slot> }

// What a site lacks for its next crew. `ahead` is the id of the first site that would get a crew
// before it, if just that were offered.
pub data Shortfall { slot: Slot, missing: List<Need>, ahead: Text? }

// The first and last `number` of the crews that a site wants on a date.
pub data Wanted { first: Int, last: Int }

pub fn Slot.is_among(self, wanted: Map<Text, Wanted>) -> Bool {
  wanted.get(@site_id) is some(numbers) and numbers.first <= @number <= numbers.last
}

// Within a priority, each site gets its first crew before any gets a second. Ids sort by age.
pub fn in_order(slots: [Slot]) -> List<Slot> {
  claim is_permutation(result, slots)
  claim if has_no_repeats(slots) { is_in_order(result) }
  claim if is_in_order(slots) { result == slots }
  claim every i in 1..result.size { not goes_before(result[i], result[i - 1]) }

  slots.sorted_by(slot => (Int(slot.priority), slot.number, slot.site_id[..]))
}

// How many crews `plan` would find ready at each site, by its id. This keeps no record of the
// turns, so it's quick enough to run for every date.
pub fn count_ready(free: Tally, queue: [Slot], wanted: Map<Text, Wanted>) -> Map<Text, Int> {
  spec stock = Kind.all.map(kind => Int(free.count(kind)))
  claim every site_id: Text {
    (result.get(site_id) else 0) == count_at(served(stock, among(queue, wanted)), site_id)
  }

  var ready = Map<Text, Int>(), idle = copy free
  for done, slot in queue {
    invariant every site_id: Text {
      (ready.get(site_id) else 0) == count_at(served(stock, among(queue[..done], wanted)), site_id)
    }

    invariant every kind: Kind {
      used(served(stock, among(queue[..done], wanted)), kind) + idle.count(kind) == free.count(kind)
    }

    proof next_wanted(free, idle, queue, wanted, done)
    if slot.is_among(wanted) and idle.covers(slot.needs) {
      idle = idle.without(slot.needs)
      ready.get_or_insert(slot.site_id, 0) += 1
    }
  }

  ready
}

pub fn plan(free: Tally, slots: [Slot]) -> Plan {
  // Each wanted crew is either ready or short, and each machine or person is used once or idle.
  claim is_permutation(result.ready + result.short, slots)
  claim every kind: Kind {
    used(result.ready, kind) + result.idle.count(kind) == free.count(kind)
  }

  claim every kind: Kind { result.free(kind) == free.count(kind) }
  claim is_permutation(result.queue(), slots)
  claim if has_no_repeats(slots) { result.is_in_order() }
  claim if is_in_order(slots) { result.queue() == slots }
  claim every i in 1..result.turns.size {
    not goes_before(result.turns[i].slot, result.turns[i - 1].slot)
  }

  claim if has_one_recipe_each(slots) { result.has_one_recipe_per_site() }

  queue = in_order(slots)
  prove if has_one_recipe_each(slots) { has_one_recipe_each(queue) }
  fill(free, queue)
}

fn fill(free: Tally, queue: [Slot]) -> Plan {
  // Nobody is counted twice: each machine or person is in one ready crew, or else idle.
  claim every kind: Kind {
    used(result.ready, kind) + result.idle.count(kind) == free.count(kind)
  }

  // No crew is forgotten, or left short while all of its parts are idle.
  claim is_permutation(result.ready + result.short, queue)
  claim every slot in result.short { not result.idle.covers(slot.needs) }

  // The turns record this queue and these offers, and agree with `ready`.
  claim every kind: Kind { result.free(kind) == free.count(kind) }
  claim result.queue() == queue and result.turns.size == queue.size
  claim every i in 0..queue.size { result.turns[i].slot == queue[i] }
  claim every site_id: Text {
    count_at(result.ready, site_id) == ready_turns_at(result.turns, site_id)
  }

  var ready = List<Slot>(), short = List<Slot>(), idle = copy free, turns = List<Turn>()
  for done, slot in queue {
    invariant turns.size == done and every i in 0..done { turns[i].slot == queue[i] }
    invariant is_served_in_order(turns, idle)
    invariant ready == slots_that(turns, true) and short == slots_that(turns, false)
    invariant is_permutation(ready + short, queue[..done])
    invariant every kind: Kind { taken(turns, kind) + idle.count(kind) == free.count(kind) }
    invariant every site_id: Text { count_at(ready, site_id) == ready_turns_at(turns, site_id) }

    invariant every crew in short {
      any kind: Kind { needed(crew.needs, kind) > idle.count(kind) }
    }

    spec earlier = turns
    is_ready = idle.covers(slot.needs)
    turns.push(Turn { slot, left: idle, is_ready })
    if is_ready {
      idle = idle.without(slot.needs)
      ready.push(slot)
    } else {
      short.push(slot)
    }

    proof serve_next(earlier, turns[done], idle)
  }

  Plan { ready, short: short, idle, turns }
}

// The piece that matters most comes first. Each is counted by itself, so two of them may rely on
// the same idle parts.
pub fn Plan.pieces(self) -> List<PlannedPiece> {
  // While any crew is short, some piece is for the first one, and no piece is for nothing.
  claim if @short.first() is some(first) {
    any piece in result { piece.completes.has(first) }
  }

  claim every piece in result { not piece.completes.is_empty() }
  claim every i in 1..result.size { not matters_more(result[i], result[i - 1]) }
  claim if @has_one_recipe_per_site() {
    every piece in result { @would_keep(piece) }
  }

  pieces = Kind.all.filter_map(kind => @piece_of(kind)) + @pieces_of_several_kinds()
  prove if @short.first() is some(first) {
    any piece in pieces { piece.completes.has(first) }
  }

  pieces.sorted_by(
    piece => (-piece.crews(:urgent), -piece.crews(:high), -piece.crews(:routine), piece.units())
  )
}

// Finds the crews that only this kind holds up. A short crew that isn't one of them could still
// take the offer, along with parts that later crews are counting on. So the piece stays too small
// for any such crew, and within what one town can offer.
fn Plan.piece_of(self, kind: Kind) -> PlannedPiece? {
  claim if result is some(piece) { @would_keep(piece) and not piece.completes.is_empty() }
  claim if @short.first() is some(first) and has_other_kinds(@idle, [first], kind) {
    result is some(piece) and piece.completes.has(first)
  }

  var completes = List<Slot>(), promised = Tally(), count = 0, limit = max_count
  for done, turn in @turns {
    invariant limit <= max_count and @would_all_add(kind, count, limit, completes, done)
    invariant every other: Kind { promised.count(other) == used(completes, other) }
    invariant if are_all_ready(@turns[..done]) {
      completes.is_empty() and limit == max_count
    } else if @short.first() is some(first) and has_other_kinds(@idle, [first], kind) {
      completes.has(first)
    }

    proof first_short_crew(self, done)
    proof next_turn_for_kind(self, kind, count, limit, completes, done)
    if turn.is_ready { continue }
    together = promised.plus(turn.slot.needs)
    prove every other: Kind {
      together.count(other) == used(completes + [turn.slot], other)
    }

    if @idle.lacks_only(kind, together) is some(enough) and enough <= limit {
      completes.push(turn.slot)
      (promised, count) = (together, enough)
    } else if turn.left.lacks_only(kind, together) is some(too_many) {
      limit = min(limit, too_many - 1)
    }
  }

  if completes.is_empty() { return none }
  PlannedPiece { missing: [Need { kind, count }], completes }
}

// A site that lacks several kinds has a piece with all that its next crew needs, unless another is
// ahead.
fn Plan.pieces_of_several_kinds(self) -> List<PlannedPiece> {
  claim every piece in result { not piece.completes.is_empty() }
  claim if @short.first() is some(first) {
    (any kind: Kind { has_other_kinds(@idle, [first], kind) })
      or any piece in result { piece.completes.has(first) }
  }

  claim if @has_one_recipe_per_site() {
    every piece in result { @would_keep(piece) }
  }

  shortfalls = @shortfalls()
  proof {
    if @short.first() is some(first) and shortfalls.get(first.site_id) is some(shortfall) {
      lacks_one_kind(@idle, first, shortfall.missing)
      prove shortfalls.values().has(shortfall)
    }
  }

  shortfalls.values()
    .filter(it => it.missing.size > 1 and it.ahead is none)
    .map(it => PlannedPiece { missing: it.missing, completes: [it.slot] })
}

// A short crew, and what it lacks at its own turn. An offer that includes that completes it.
data Rival { site_id: Text, gap: Tally }

// By site id, for each site that has a short crew. Only a site's first such crew can be ahead of
// another, since its later ones need the same parts and have no more left to them.
pub fn Plan.shortfalls(self) -> Map<Text, Shortfall> {
  claim @has_first_short_crew(result)
  claim if @has_one_recipe_per_site() {
    every _, shortfall in result { @is_right(shortfall) }
  }

  var shortfalls = Map<Text, Shortfall>(), rivals = List<Rival>()
  for done, Turn { slot, left, is_ready } in @turns {
    invariant every site_id, _ in shortfalls {
      any i in 0..done { not @turns[i].is_ready and @turns[i].slot.site_id == site_id }
    }

    invariant if are_all_ready(@turns[..done]) {
      shortfalls.size == 0 and rivals.is_empty()
    } else {
      @has_first_short_crew(shortfalls)
    }

    invariant if @has_one_recipe_per_site() {
      every i in 0..done { @turns[i].is_ready or stands_for(rivals, @turns[i]) }
    }

    prove every i in 0..done {
      if @turns[i].slot.needs == slot.needs and stands_for(rivals, @turns[i]) {
        stands_for(rivals, @turns[done])
      }
    } by {
      later_crew(self, rivals, i, done)
    }

    proof first_short_crew(self, done)
    if is_ready or shortfalls.has(slot.site_id) { continue }
    missing = @idle.lacks(slot.needs)
    offer = Tally().plus(missing)
    ahead = rivals.first_where(rival => offer.includes(rival.gap))?.site_id
    prove if @has_one_recipe_per_site() and ahead is none { @is_exact(missing, [slot]) } by {
      one_crew(self, rivals, done, missing)
    }

    shortfalls[slot.site_id] = Shortfall { slot, missing, ahead }
    rivals.push(Rival { site_id: slot.site_id, gap: Tally().plus(left.lacks(slot.needs)) })
  }

  shortfalls
}

fn PlannedPiece.crews(self, priority: Priority) -> Int {
  @completes.count(slot => slot.priority == priority)
}

fn PlannedPiece.units(self) -> Int { @missing.sum(need => need.count) }
