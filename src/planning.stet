// How many whole crews one date's offers would make, and what's missing for more. Nothing here
// reads the store or commits anything.
import ../share/kinds { Kind, Need, Recipe, max_count }
import ../share/site_details { Priority }
import ./tally { Tally, needed }

// One crew that a site wants. `number` is 1 for its first crew of the day, counting accepted ones.
pub data Slot { site_id: Text, priority: Priority, number: Int, needs: Recipe }

// `idle` is what's left once the ready crews have their parts.
pub data Plan { ready: List<Slot>, waiting: List<Slot>, idle: Tally }

// If `missing` were offered, these crews could be made as well as the ready ones.
pub data Ask { missing: List<Need>, completes: List<Slot> }

// Within a priority, each site gets its first crew before any gets a second. Ids sort by age.
pub fn plan(free: Tally, slots: [Slot]) -> Plan {
  fill(free, slots.sorted_by(slot => (Int(slot.priority), slot.number, slot.site_id[..])))
}

fn fill(free: Tally, queue: [Slot]) -> Plan {
  // Nobody is counted twice: each machine or person is in one ready crew, or else idle.
  claim every kind: Kind {
    used(result.ready, kind) + result.idle.count(kind) == free.count(kind)
  }

  // No crew is forgotten, or kept waiting while all of its parts are idle.
  claim result.ready.size + result.waiting.size == queue.size
  claim every slot in result.waiting { not result.idle.covers(slot.needs) }

  var ready = List<Slot>(), waiting = List<Slot>(), idle = copy free
  for slot in queue {
    if idle.covers(slot.needs) {
      idle = idle.without(slot.needs)
      ready.push(slot)
    } else {
      waiting.push(slot)
    }
  }

  Plan { ready, waiting, idle }
}

spec fn used(crews: [Slot], kind: Kind) -> Int { crews.sum(slot => needed(slot.needs, kind)) }

// The ask that matters most comes first. Each is counted by itself, so two of them may rely on the
// same idle parts.
pub fn Plan.asks(self) -> List<Ask> {
  asks = Kind.all.filter_map(kind => @ask_for(kind)) + @asks_for_several_kinds()
  asks.sorted_by(ask => (-ask.crews(:urgent), -ask.crews(:high), -ask.crews(:routine), ask.units()))
}

// Finds the crews that only this kind holds up, by trying the largest offer that a town could make.
fn Plan.ask_for(self, kind: Kind) -> Ask? {
  var plenty = copy @idle
  plenty.add(kind, max_count)
  completes = fill(plenty, @waiting).ready
  if completes.is_empty() { return none }
  count = completes.sum(slot => needed(slot.needs, kind)) - @idle.count(kind)
  Ask { missing: [Need { kind, count }], completes }
}

// A site that lacks several kinds asks for all that its next crew needs.
fn Plan.asks_for_several_kinds(self) -> List<Ask> {
  var asks = Map<Text, Ask>()
  for slot in @waiting {
    if asks.has(slot.site_id) { continue }
    asks[slot.site_id] = Ask { missing: @idle.lacks(slot.needs), completes: [slot] }
  }

  asks.values().filter(ask => ask.missing.size > 1)
}

fn Ask.crews(self, priority: Priority) -> Int {
  @completes.count(slot => slot.priority == priority)
}

fn Ask.units(self) -> Int { @missing.sum(need => need.count) }
