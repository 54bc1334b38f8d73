// How many whole crews one date's offers would make, and what's missing for more. Nothing here
// reads the store or commits anything.
import ../share/kinds { Kind, Need, Recipe, max_count }
import ../share/site_details { Priority }
import ./tally { Tally, needed }

// One crew that a site wants. `number` is 1 for its first crew of the day, counting accepted ones.
pub data Slot { site_id: Text, priority: Priority, number: Int, needs: Recipe }

// A crew's place in the order of serving. `left` is what the ready crews before it haven't taken.
pub data Turn { slot: Slot, left: Tally, is_ready: Bool }

// `idle` is what's left once the ready crews have their parts.
pub data Plan { ready: List<Slot>, waiting: List<Slot>, idle: Tally, turns: List<Turn> }

// If just `missing` were offered, these crews would be ready too, and no other crew would change.
pub data Ask { missing: List<Need>, completes: List<Slot> }

// What a site lacks for its next crew. `ahead` is the id of the first site that would get a crew
// before it, if just that were offered.
pub data Shortfall { slot: Slot, missing: List<Need>, ahead: Text? }

// Within a priority, each site gets its first crew before any gets a second. Ids sort by age.
pub fn plan(free: Tally, slots: [Slot]) -> Plan {
  fill(free, slots.sorted_by(slot => (Int(slot.priority), slot.number, slot.site_id[..])))
}

fn fill(free: Tally, queue: [Slot]) -> Plan {
  // Nobody is counted twice: each machine or person is in one ready crew, or else idle.
  claim every kind: Kind {
    used(result.ready, kind) + result.idle.count(kind) == free.count(kind)
  }

  // No crew is forgotten, or kept waiting while all of its parts are idle.
  claim result.ready.size + result.waiting.size == queue.size
  claim every slot in result.waiting { not result.idle.covers(slot.needs) }

  var ready = List<Slot>(), waiting = List<Slot>(), idle = copy free, turns = List<Turn>()
  for slot in queue {
    is_ready = idle.covers(slot.needs)
    turns.push(Turn { slot, left: idle, is_ready })
    if is_ready {
      idle = idle.without(slot.needs)
      ready.push(slot)
    } else {
      waiting.push(slot)
    }
  }

  Plan { ready, waiting, idle, turns }
}

spec fn used(crews: [Slot], kind: Kind) -> Int { crews.sum(slot => needed(slot.needs, kind)) }

// The ask that matters most comes first. Each is counted by itself, so two of them may rely on the
// same idle parts.
pub fn Plan.asks(self) -> List<Ask> {
  asks = Kind.all.filter_map(kind => @ask_for(kind)) + @asks_for_several_kinds()
  asks.sorted_by(ask => (-ask.crews(:urgent), -ask.crews(:high), -ask.crews(:routine), ask.units()))
}

// Finds the crews that only this kind holds up. A waiting crew that isn't one of them could still
// take the offer, along with parts that later crews are counting on. So the ask stays too small for
// any such crew, and within what one town can offer.
fn Plan.ask_for(self, kind: Kind) -> Ask? {
  var completes = List<Slot>(), promised = Tally(), count = 0, limit = max_count
  for turn in @turns {
    if turn.is_ready { continue }
    wanted = promised.plus(turn.slot.needs)
    if @idle.lacks_only(kind, wanted) is some(enough) and enough <= limit {
      completes.push(turn.slot)
      (promised, count) = (wanted, enough)
    } else if turn.left.lacks_only(kind, wanted) is some(too_many) {
      limit = min(limit, too_many - 1)
    }
  }

  if completes.is_empty() { return none }
  Ask { missing: [Need { kind, count }], completes }
}

// A site that lacks several kinds asks for all that its next crew needs, unless another is ahead.
fn Plan.asks_for_several_kinds(self) -> List<Ask> {
  @shortfalls()
    .values()
    .filter(it => it.missing.size > 1 and it.ahead is none)
    .map(it => Ask { missing: it.missing, completes: [it.slot] })
}

// A waiting crew, and what it lacks at its own turn. Any offer that includes that would complete
// it.
data Rival { site_id: Text, gap: Tally }

// By site id, for each site that has a short crew. Only a site's first such crew can be ahead of
// another, since its later ones need the same parts and have no more left to them.
pub fn Plan.shortfalls(self) -> Map<Text, Shortfall> {
  var shortfalls = Map<Text, Shortfall>(), rivals = List<Rival>()
  for Turn { slot, left, is_ready } in @turns {
    if is_ready or shortfalls.has(slot.site_id) { continue }
    missing = @idle.lacks(slot.needs)
    offer = Tally().plus(missing)
    ahead = rivals.first_where(rival => offer.includes(rival.gap))?.site_id
    shortfalls[slot.site_id] = Shortfall { slot, missing, ahead }
    rivals.push(Rival { site_id: slot.site_id, gap: Tally().plus(left.lacks(slot.needs)) })
  }

  shortfalls
}

fn Ask.crews(self, priority: Priority) -> Int {
  @completes.count(slot => slot.priority == priority)
}

fn Ask.units(self) -> Int { @missing.sum(need => need.count) }
