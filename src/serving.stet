// What it means to serve a queue, which both a plan and the quick count of ready crews do.
part of planning

// The crews that are ready, if each in turn takes its parts when they're all left. `stock` has how
// many are free of each kind.
pub spec fn served(stock: [Int], queue: [Slot]) -> [Slot] {
  last = queue.last() else return []
  earlier = served(stock, queue[..queue.size - 1])
  if has_its_parts(last, earlier, stock) { earlier + [last] } else { earlier }
}

spec fn has_its_parts(slot: Slot, earlier: [Slot], stock: [Int]) -> Bool {
  every kind: Kind {
    used(earlier, kind) + needed(slot.needs, kind) <= (stock.get(Int(kind)) else 0)
  }
}

pub spec fn among(queue: [Slot], wanted: Map<Text, Wanted>) -> [Slot] {
  queue.filter(slot => slot.is_among(wanted))
}

proof fn serve_one(stock: [Int], queue: [Slot], slot: Slot) {
  spec earlier = served(stock, queue)
  claim served(stock, queue + [slot])
    == if has_its_parts(slot, earlier, stock) { earlier + [slot] } else { earlier }
}

proof fn next_wanted(
  free: Tally,
  idle: Tally,
  queue: [Slot],
  wanted: Map<Text, Wanted>,
  done: Int,
) {
  require 0 <= done < queue.size

  spec stock = Kind.all.map(kind => Int(free.count(kind)))
  spec earlier = served(stock, among(queue[..done], wanted))
  spec slot = queue[done]

  require every kind: Kind { used(earlier, kind) + idle.count(kind) == free.count(kind) }

  claim served(stock, among(queue[..done + 1], wanted))
    == if slot.is_among(wanted) and idle.covers(slot.needs) { earlier + [slot] } else { earlier }

  serve_one(stock, among(queue[..done], wanted), slot)
  prove every kind: Kind { stock.get(Int(kind)) == Int(free.count(kind)) }
  prove has_its_parts(slot, earlier, stock) == idle.covers(slot.needs)
  prove among(queue[..done + 1], wanted)
    == if slot.is_among(wanted) {
      among(queue[..done], wanted) + [slot]
    } else {
      among(queue[..done], wanted)
    }
}

pub proof fn none_served(stock: [Int], queue: [Slot]) {
  require every kind: Kind { stock.get(Int(kind)) == 0 }
  claim served(stock, queue).size == 0

  if queue.last() is some(last) {
    none_served(stock, queue[..queue.size - 1])
    prove needed(last.needs, last.needs[0].kind) > 0
  }
}

pub proof fn plan_serves(planned: Plan, stock: [Int]) {
  require every kind: Kind { stock.get(Int(kind)) == planned.free(kind) }
  claim planned.ready == served(stock, planned.queue())

  turns_serve(planned, stock, planned.turns.size)
}

proof fn turns_serve(planned: Plan, stock: [Int], done: Int) {
  require 0 <= done <= planned.turns.size
  require every kind: Kind { stock.get(Int(kind)) == planned.free(kind) }

  spec ready = slots_that(planned.turns[..done], true)
  claim ready == served(stock, planned.queue()[..done])
  claim every kind: Kind { used(ready, kind) == taken(planned.turns[..done], kind) }

  if done > 0 {
    spec turn = planned.turns[done - 1]
    spec earlier = slots_that(planned.turns[..done - 1], true)
    turns_serve(planned, stock, done - 1)
    at_turn(planned, done - 1)
    prove turn.is_ready == has_its_parts(turn.slot, earlier, stock)
    prove ready == if turn.is_ready { earlier + [turn.slot] } else { earlier }
    prove planned.queue()[..done] == planned.queue()[..done - 1] + [turn.slot]
    serve_one(stock, planned.queue()[..done - 1], turn.slot)
  }
}

pub proof fn only_the_queue_is_served(stock: [Int], queue: [Slot], site_id: Text) {
  claim count_at(served(stock, queue), site_id) <= count_at(queue, site_id)

  if queue.size > 0 {
    only_the_queue_is_served(stock, queue[..queue.size - 1], site_id)
  }
}
