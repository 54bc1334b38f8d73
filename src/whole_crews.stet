// What it means for the saved crews to be whole. rules.stet proves that they always are.
part of state

pub spec fn State.has_whole_crews(self) -> Bool {
  opaque
  (every crew_id: Text { @has_what_it_needs(crew_id) })
    and (every key: PartKey { @agrees_with_its_crew(key) })
}

pub proof fn new_state_has_whole_crews() { claim State {}.has_whole_crews() }

spec fn State.has_what_it_needs(self, crew_id: Text) -> Bool {
  if @crews.row(crew_id) is some(crew) {
    every kind: Kind { @units_in(crew_id, kind) == crew.needed(kind) }
  }
}

spec fn State.agrees_with_its_crew(self, key: PartKey) -> Bool {
  if @commitments.row(key) is some(part) {
    @crews.row(key.0) is some(crew)
      and part.lot.date == crew.date
      and part.is_released == crew.is_called_off
  }
}

// How many machines or people of one kind a crew's parts add up to.
pub spec fn State.units_in(self, crew_id: Text, kind: Kind) -> Int {
  opaque
  @commitments.entries()
    .sum(((key, part)) => if key.0 == crew_id and part.lot.kind == kind { part.count } else { 0 })
}

spec fn Crew.needed(self, kind: Kind) -> Int {
  @needs.sum(need => if need.kind == kind { need.count } else { 0 })
}

// A crew that has changed is checked once, and not again for each of its parts.
fn changed_crews_are_whole(before: State, after: State) -> Bool {
  after.crews.all_changes(before.crews, (id, _, _) => after.is_whole(id))
    and after.commitments.all_changes(before.commitments, ((id, _), _, _) => {
      after.crews.get(id) != before.crews.get(id) or after.is_whole(id)
    })
}

// A start checks every crew, so that the proofs also cover rows that another release saved.
fn starts_whole(before: State, after: State) -> Bool {
  claim if result and before.crews.size() == 0 { after.has_whole_crews() }

  before.crews.size() > 0 or after.are_all_whole()
}

fn State.are_all_whole(self) -> Bool {
  claim if result { @has_whole_crews() }

  ids = @crews.all().keys()
  for done, id in ids {
    invariant every i in 0..done {
      @has_what_it_needs(ids[i])
        and every key: PartKey { key.0 != ids[i] or @agrees_with_its_crew(key) }
    }

    if not @is_whole(id) { return false }
  }

  @commitments.all().keys().all(key => @crews.has(key.0))
}

fn State.is_whole(self, crew_id: Text) -> Bool {
  claim if result { @crews.has(crew_id) and @has_what_it_needs(crew_id) }
  claim if result {
    every key: PartKey { key.0 != crew_id or @agrees_with_its_crew(key) }
  }

  crew = @crews.get(crew_id) else return false
  parts = @parts_of(crew_id)
  for done, kind in Kind.all {
    invariant every other: Kind {
      if Int(other) < done { @units_in(crew_id, other) == crew.needed(other) }
    }

    units = parts.filter(part => part.lot.kind == kind).sum(part => part.count)
    proof sum_of_own_parts(@commitments.entries(), crew_id, kind)
    prove units == @units_in(crew_id, kind)
    if units != crew.needs.sum(need => if need.kind == kind { need.count } else { 0 }) {
      return false
    }

    prove units == crew.needed(kind)
  }

  parts.all(part => part.lot.date == crew.date and part.is_released == crew.is_called_off)
}

proof fn sum_of_own_parts(rows: [(PartKey, Commitment)], crew_id: Text, kind: Kind) {
  claim rows.sum(((key, part)) => if key.0 == crew_id and part.lot.kind == kind {
    part.count
  } else {
    0
  })
    == rows
      .filter(row => row.0.0 == crew_id)
      .map(row => row.1)
      .filter(part => part.lot.kind == kind)
      .sum(part => part.count)
}

proof fn no_parts_without_a_crew(db: State, crew_id: Text) {
  require db.has_whole_crews() and db.crews.row(crew_id) is none
  claim every kind: Kind { db.units_in(crew_id, kind) == 0 }

  prove every row in db.commitments.entries() {
    db.agrees_with_its_crew(row.0) and row.0.0 != crew_id
  }
}

pub proof fn one_more_whole_crew(before: State, after: State, id: Text) {
  require before.has_whole_crews() and before.crews.row(id) is none
  require every other: Text {
    other == id or after.crews.row(other) == before.crews.row(other)
  }

  require after.crews.row(id) is some(crew) and every crew_id: Text {
    every kind: Kind {
      after.units_in(crew_id, kind)
        == before.units_in(crew_id, kind) + if crew_id == id { crew.needed(kind) } else { 0 }
    }
  }

  require every key: PartKey {
    after.commitments.row(key) == before.commitments.row(key) or after.agrees_with_its_crew(key)
  }

  claim after.has_whole_crews()

  no_parts_without_a_crew(before, id)
  prove every crew_id: Text {
    before.has_what_it_needs(crew_id) and after.has_what_it_needs(crew_id)
  }

  prove every key: PartKey {
    before.agrees_with_its_crew(key) and after.agrees_with_its_crew(key)
  }
}

pub proof fn moved_crews_stay_whole(before: State, after: State) {
  require before.has_whole_crews() and identical(after.commitments, before.commitments)
  require every id: Text {
    after.crews.row(id).map(crew => Crew { ..crew, meeting: none, was: none })
      == before.crews.row(id).map(crew => Crew { ..crew, meeting: none, was: none })
  }

  claim after.has_whole_crews()

  prove every crew_id: Text {
    before.has_what_it_needs(crew_id) and after.has_what_it_needs(crew_id)
  }

  prove every key: PartKey {
    before.agrees_with_its_crew(key) and after.agrees_with_its_crew(key)
  }
}
