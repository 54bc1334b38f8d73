// A count of machines and people by kind, whichever towns they're from.
import ../share/kinds { Kind, Need }

const kind_count = Kind.all.size

// A plan keeps one for every crew, so it's an array, which is cheap to copy and to read.
pub type Tally { counts: [Size; kind_count] }

pub fn Tally.new() -> Tally { Tally { counts: [0; kind_count] } }

pub fn Tally.count(self, kind: Kind) -> Size { @counts[Int(kind)] }

pub fn Tally.add(edit self, kind: Kind, count: Size) { @counts[Int(kind)] += count }

// How many of `kind` a crew needs.
pub fn needed(needs: [Need], kind: Kind) -> Int {
  needs.sum(need => if need.kind == kind { need.count } else { 0 })
}

pub fn Tally.covers(self, needs: [Need]) -> Bool {
  claim result == (every kind: Kind { needed(needs, kind) <= @count(kind) })

  var rest = copy self
  for done, need in needs {
    invariant every kind: Kind {
      rest.count(kind) == @count(kind) - needed(needs[..done], kind)
    }

    if need.count > rest.count(need.kind) { return false }
    rest.counts[Int(need.kind)] -= need.count
  }

  true
}

pub fn Tally.without(self, needs: [Need]) -> Tally {
  require @covers(needs)
  claim every kind: Kind { result.count(kind) == @count(kind) - needed(needs, kind) }

  var rest = copy self
  for need in needs { rest.counts[Int(need.kind)] -= need.count }
  rest
}

pub fn Tally.plus(self, more: [Need]) -> Tally {
  claim every kind: Kind { result.count(kind) == @count(kind) + needed(more, kind) }

  var total = copy self
  for need in more { total.add(need.kind, need.count) }
  total
}

pub fn Tally.includes(self, other: Tally) -> Bool {
  claim result == (every kind: Kind { other.count(kind) <= @count(kind) })

  Kind.all.all(kind => other.count(kind) <= @count(kind))
}

// How many of `kind` would have to be added to reach `target`, or none if another kind is short.
pub fn Tally.lacks_only(self, kind: Kind, target: Tally) -> Int? {
  claim (result is none)
    == (any other: Kind { other != kind and target.count(other) > @count(other) })
  claim if result is some(count) { count == max(0, target.count(kind) - @count(kind)) }

  if Kind.all.any(other => other != kind and target.count(other) > @count(other)) { return none }
  max(0, target.count(kind) - @count(kind))
}

// What would have to be added to make this crew.
pub fn Tally.lacks(self, needs: [Need]) -> List<Need> {
  // It's enough, and with any one fewer it wouldn't be.
  claim every kind: Kind {
    needed(result, kind) == max(0, needed(needs, kind) - @count(kind))
  }

  var missing = List<Need>()
  for done, kind in Kind.all {
    invariant every other: Kind {
      needed(missing, other)
        == if Int(other) < done { max(0, needed(needs, other) - @count(other)) } else { 0 }
    }

    count = needed(needs, kind) - @count(kind)
    if count > 0 { missing.push(Need { kind, count }) }
  }

  missing
}
