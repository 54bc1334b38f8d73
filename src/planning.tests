import random
import ../share/kinds { Count }
import ./province { recipe }

fn tally_of(offered: [(Size, Kind)]) -> Tally {
  var free = Tally()
  for (count, kind) in offered { free.add(kind, count) }
  free
}

fn wanted(site_id: Str, priority: Priority, crews: Size, needs: [(Count, Kind)]) -> List<Slot> {
  List.filled_by(crews, i => Slot { site_id, priority, number: i + 1, needs: recipe(needs) })
}

fn site_ids(slots: [Slot]) -> Text { slots.map(slot => slot.site_id).join(" ") }

fn pieces_in_words(planned: Plan) -> List<Text> {
  planned.pieces().map(piece => "{kinds.describe(piece.missing)}: {site_ids(piece.completes)}")
}

test "the scarcest part sets the number of crews" {
  digging = wanted("a", :high, 5, [(1, :excavator), (1, :operator), (4, :laborer)])
  planned = plan(tally_of([(3, :excavator), (2, :operator), (11, :laborer)]), digging)
  expect planned.ready.size == 2
  expect pieces_in_words(planned) == ["1 operator and 1 laborer: a"]
}

test "urgent sites go first, and equals take turns, oldest first" {
  slots = wanted("c", :high, 2, [(1, :mason)])
    + wanted("a", :routine, 1, [(1, :mason)])
    + wanted("b", :high, 2, [(1, :mason)])
    + wanted("d", :urgent, 2, [(1, :mason)])
  expect site_ids(plan(tally_of([(5, :mason)]), slots).ready) == "d d b c b"
}

test "an urgent site that can't have a whole crew holds nothing back from the others" {
  slots = wanted("a", :urgent, 1, [(1, :excavator), (4, :laborer)])
    + wanted("b", :routine, 1, [(4, :laborer)])
  planned = plan(tally_of([(5, :laborer)]), slots)
  expect site_ids(planned.ready) == "b"
  expect pieces_in_words(planned) == ["1 excavator and 3 laborers: a"]
}

test "a piece matters by how urgent its crews are, then how many, then how small it is" {
  slots = wanted("a", :routine, 3, [(1, :chainsaw)])
    + wanted("b", :high, 1, [(2, :driver)])
    + wanted("c", :high, 1, [(1, :mason)])
    + wanted("d", :high, 2, [(2, :welder)])
    + wanted("e", :urgent, 1, [(1, :boom_truck), (9, :lineman)])
  expect pieces_in_words(plan(tally_of([(1, :welder)]), slots)) == [
    "1 boom truck and 9 linemen: e",
    "3 welders: d d",
    "1 mason: c",
    "2 drivers: b",
    "3 chainsaws: a a a",
  ]
}

test "one idle machine isn't promised to two crews that a piece would complete" {
  needs: List<(Count, Kind)> = [(1, :excavator), (1, :operator)]
  slots = wanted("a", :high, 1, needs) + wanted("b", :high, 1, needs)
  expect pieces_in_words(plan(tally_of([(1, :excavator)]), slots)) == ["1 operator: a"]
}

test "a piece stops one short of what an earlier crew would take" {
  slots = wanted("a", :urgent, 1, [(3, :excavator), (4, :laborer)])
    + wanted("b", :high, 1, [(4, :laborer)])
    + wanted("c", :high, 1, [(3, :excavator)])
    + wanted("d", :routine, 5, [(1, :excavator)])
  expect pieces_in_words(plan(tally_of([(4, :laborer)]), slots))
    == ["3 excavators and 4 laborers: a", "2 excavators: d d"]
}

test "a piece doesn't give a site's second crew the parts of a ready one" {
  slots = wanted("a", :urgent, 2, [(1, :excavator), (1, :operator)])
    + wanted("b", :high, 1, [(1, :operator)])
    + wanted("c", :routine, 1, [(1, :excavator)])
  expect pieces_in_words(plan(tally_of([(2, :operator)]), slots)) == ["1 excavator: a"]
}

test "with no sites, nothing is ready or missing" {
  planned = plan(tally_of([(4, :laborer)]), [])
  expect planned.ready.is_empty() and planned.pieces().is_empty()
}

// Few kinds and small numbers make the sites compete.
type Few = Int where 1 <= it <= 4
type Stock = Int where 0 <= it <= 20
data DrawnSite { priority: Priority, crews: Few, has_truck: Bool, machines: Few, laborers: Few }

fn slots_of(sites: [DrawnSite]) -> List<Slot> {
  var slots = List<Slot>()
  for i, site in sites {
    machine: Kind = if site.has_truck { :dump_truck } else { :loader }
    slots.append(wanted("{i}", site.priority, site.crews, [
      (site.machines, machine),
      (site.laborers, :laborer),
    ]))
  }

  slots
}

test "each piece is just enough for its crews and the ready ones" (
  sites: List<DrawnSite>,
  trucks: Stock,
  loaders: Stock,
  laborers: Stock,
) {
  free = tally_of([(trucks, :dump_truck), (loaders, :loader), (laborers, :laborer)])
  planned = plan(free, slots_of(sites))
  expect planned.pieces().is_empty() == planned.short.is_empty()
  for piece in planned.pieces() {
    parts = (planned.ready + piece.completes).flat_map(slot => slot.needs)
    for kind in Kind.all {
      total = parts.filter(part => part.kind == kind).sum(part => part.count)
      expect (piece.missing.first_where(it => it.kind == kind)?.count else 0)
        == max(0, total - free.count(kind))
    }
  }
}

test "accepting a ready crew leaves the others ready" (
  sites: List<DrawnSite>,
  trucks: Stock,
  loaders: Stock,
  laborers: Stock,
) {
  free = tally_of([(trucks, :dump_truck), (loaders, :loader), (laborers, :laborer)])
  slots = slots_of(sites)
  ready = plan(free, slots).ready
  for accepted in ready {
    afterward = plan(free.without(accepted.needs), slots.filter(slot => slot != accepted))
    expect afterward.ready == ready.filter(slot => slot != accepted)
  }
}

// ## Promises
// A promise only breaks when several sites compete in just the right way, so each seed draws many
// small dates.

data DrawnDate { free: Tally, slots: List<Slot> }

const contested: List<Kind> = [:excavator, :operator, :laborer]

fn drawn_dates(seed: u64) -> List<DrawnDate> {
  var rng = random.new(seed), dates = List<DrawnDate>()
  for _ in 0..50 {
    scale = [1, 1, 333][rng.below(3)]  // Large crews reach the limit of what a town can offer.
    var free = Tally(), slots = List<Slot>()
    for kind in contested { free.add(kind, scale * rng.below(7)) }
    for site in 0..rng.below(7) {
      var needs = List<Need>()
      for kind in contested {
        if rng.below(3) > 0 { needs.push(Need { kind, count: scale * (1 + rng.below(3)) }) }
      }

      if needs.is_empty() { continue }
      rng.shuffle(edit needs)
      (priority, accepted) = (Priority.all[rng.below(3)], rng.below(2))
      for crew in 1..=1 + rng.below(3) {
        slots.push(Slot { site_id: "{site}", priority, number: accepted + crew, needs })
      }
    }

    dates.push(DrawnDate { free, slots })
  }

  dates
}

// The date is counted afresh, as it is when a town makes an offer.
fn DrawnDate.after_offer(self, offered: [Need]) -> Plan {
  var free = copy @free
  for need in offered { free.add(need.kind, need.count) }
  plan(free, @slots)
}

fn sites_of(crews: [Slot]) -> List<Text> { crews.map(slot => slot.site_id).sorted() }

test "offering a piece adds just the crews that it promised, and takes none away" (seed: u64) {
  for date in drawn_dates(seed) {
    planned = plan(date.free, date.slots)
    for piece in planned.pieces() {
      expect not piece.completes.is_empty()
      expect sites_of(date.after_offer(piece.missing).ready)
        == sites_of(planned.ready + piece.completes)
    }
  }
}

test "no piece has a unit to spare" (seed: u64) {
  for date in drawn_dates(seed) {
    planned = plan(date.free, date.slots)
    for piece in planned.pieces() {
      parts = (planned.ready + piece.completes).flat_map(slot => slot.needs)
      for Need { kind, count } in piece.missing {
        expect parts.filter(part => part.kind == kind).sum(part => part.count)
          == date.free.count(kind) + count
      }
    }
  }
}

test "no piece is listed twice, and one is for the first short crew" (seed: u64) {
  for date in drawn_dates(seed) {
    planned = plan(date.free, date.slots)
    pieces = planned.pieces()
    expect Set.of(pieces.map(piece => piece.missing)).size == pieces.size
    if planned.short.first() is some(first) {
      expect pieces.count(piece => piece.completes.has(first)) == 1
    }
  }
}

test "the site that's ahead is the first to gain when a site's gap is offered" (seed: u64) {
  for date in drawn_dates(seed) {
    planned = plan(date.free, date.slots)
    shortfalls = planned.shortfalls()
    expect Set.of(shortfalls.keys()) == Set.of(sites_of(planned.short))
    for site_id, Shortfall { slot, missing, ahead } in shortfalls {
      expect slot.site_id == site_id and missing == planned.idle.lacks(slot.needs)
      gained = date.after_offer(missing).ready.filter(crew => not planned.ready.has(crew))
      expect ahead == if gained[0] == slot { none } else { some(gained[0].site_id) }
    }
  }
}

// The pieces that the idle parts alone suggest, whether or not they'd come true.
fn hopeful_pieces(planned: Plan) -> List<PlannedPiece> {
  var pieces = List<PlannedPiece>(), seen = Set<Text>()
  for kind in contested {
    completes = plan(planned.idle.plus([Need { kind, count: 999 }]), planned.short).ready
    if completes.is_empty() { continue }
    pieces.push(PlannedPiece {
      missing: planned.idle.lacks(completes.flat_map(slot => slot.needs)),
      completes,
    })
  }

  for slot in planned.short {
    missing = planned.idle.lacks(slot.needs)
    if missing.size > 1 and not seen.has(slot.site_id) {
      pieces.push(PlannedPiece { missing, completes: [slot] })
    }

    seen.add(slot.site_id)
  }

  pieces
}

test "every piece that would come true is listed, and the rest only shrink or go" (seed: u64) {
  for date in drawn_dates(seed) {
    planned = plan(date.free, date.slots)
    (hopeful, listed) = (hopeful_pieces(planned), planned.pieces())
    for piece in hopeful {
      comes_true =
        sites_of(date.after_offer(piece.missing).ready) == sites_of(planned.ready + piece.completes)
      expect listed.has(piece) == comes_true
    }

    for piece in listed.filter(it => not hopeful.has(it)) {
      expect piece.missing is [need]
        and hopeful.any(
          it => it.missing is [larger] and larger.kind == need.kind and larger.count > need.count
        )
    }
  }
}
