// The board: what each date's offers would make, and what's missing for more.
part board_claims

import time { Date }
import server/backend { Now, User }
import ../share/days
import ../share/kinds { Kind, Need }
import ../share/site_details { Priority }
import ./access { Viewer }
import ./planning { Plan, PlannedPiece, Shortfall, Slot, count_at }
import ./schedule { Schedule }
import ./state { Site, State }
import ./tally { Tally }

// How many crews there are in each state. `short` ones are wanted, and lack some part.
pub data Crews { accepted: Int, ready: Int, short: Int }

pub data Day { key date: Date, crews: Crews }

// How one site stands on one date.
pub data Standing {
  key site_id: Text,
  date: Date,
  name: Text,
  town: Text,
  priority: Priority,
  needs: List<Need>,
  crews: Crews,
  missing: List<Need>,  // This is for one more crew, and is empty if no more are wanted.
  // The name of the first site that would get a crew before it, if just `missing` were offered.
  ahead: Text?,
  // It wants no crew, and only because its ready crews on earlier dates use up its work.
  is_finished_earlier: Bool,
  // It has no ready crew, but could have one if other ready crews gave way.
  can_go_first: Bool,
  starts: Date?,  // Its first day, if that's after this date.
}

// Something that's missing, and the crews that it would complete.
pub data Piece {
  date: Date,
  missing: List<Need>,
  helps: List<Help>,
  is_next_in_line: Bool,  // It would complete the first short crew in the order of serving.
}

pub data Help { key site_id: Text, name: Text, priority: Priority, crews: Int }

// Where one kind's offers go. The three numbers add up to what's offered.
pub data Supply { key kind: Kind, committed: Int, in_ready_crews: Int, idle: Int }

pub data Board {
  today: Date,
  date: Date,
  week: List<Day>,
  sites: List<Standing>,
  pieces: List<Piece>,
  supply: List<Supply>,
}

// The board for `date`, or else for today.
export query day(user: User, now: Now, db: State, date: Date?) -> Board {
  claim if succeeds {
    result.today == days.today(now) and result.date == (date else result.today)
  }

  claim if succeeds { result.is_true_of(db, now) }

  (viewer, today) = (access.viewer(user), days.today(now))
  week = days.week_of(date else today, today)
  counted = Schedule(db, viewer, now, end: week.max())
  outlook = Outlook(db, viewer, counted, date else today)
  board = Board {
    today,
    date: outlook.date,
    week: week.map(other => Outlook(db, viewer, counted, other).totals()),
    sites: outlook.standings(db, viewer),
    pieces: outlook.pieces(db, viewer),
    supply: outlook.supply(),
  }

  prove is_plan_for(outlook.plan, db, board.date, now) and board.shows(outlook.plan)
  board
}

// A query that takes `now` is asked again every two seconds, so this spares a long list from that.
export query date_today(user: User, now: Now) -> Date {
  _ = access.viewer(user)
  days.today(now)
}

// How a site stands on each of the next seven days.
export query site_week(user: User, now: Now, db: State, site_id: Text) -> List<Standing> {
  (viewer, today) = (access.viewer(user), days.today(now))
  site = access.site(db, viewer, site_id)
  week = days.week_of(today, today)
  counted = Schedule(db, viewer, now, end: week.max())
  week.map(date => standing_on(db, viewer, counted, site_id, site, date))
}

pub fn standing_on(
  db: State,
  viewer: Viewer,
  counted: Schedule,
  site_id: Str,
  site: Site,
  date: Date,
) -> Standing {
  proved require counted.is_true_of(db) and counted.reaches(db, date)

  outlook = Outlook(db, viewer, counted, date)
  outlook.standing(db, viewer, site_id, site, outlook.plan.shortfalls().get(site_id))
}

// For each of the next seven days, the piece that matters most, and the one that's next in line.
// These aren't wanted crews, but open tabs call it by this name.
export query most_wanted(user: User, now: Now, db: State) -> List<Piece> {
  claim if succeeds {
    every piece in result { piece.is_true_of(db, now) }
  }

  claim if succeeds {
    every date: Date {
      if 0 <= date.day_number() - days.today(now).day_number() < 7 {
        helps_first_short_crew_on(date, result, db, now)
      }
    }
  }

  (viewer, today) = (access.viewer(user), days.today(now))
  counted = Schedule(db, viewer, now, end: today.plus_days(6))
  var pieces = List<Piece>()
  for ahead in 0..7 {
    invariant every piece in pieces { piece.is_true_of(db, now) }
    invariant every date: Date {
      if 0 <= date.day_number() - today.day_number() < ahead {
        helps_first_short_crew_on(date, pieces, db, now)
      }
    }

    pieces.append(
      top_pieces_on(db, viewer, counted, Date.from_day_number(today.day_number() + ahead))
    )
  }

  pieces
}

fn top_pieces_on(db: State, viewer: Viewer, counted: Schedule, date: Date) -> List<Piece> {
  proved require counted.is_true_of(db) and counted.reaches(db, date)
  claim if succeeds {
    every piece in result { piece.is_true_of(db, counted.now) }
  }

  claim if succeeds { helps_first_short_crew_on(date, result, db, counted.now) }

  outlook = Outlook(db, viewer, counted, date)
  ranked = outlook.pieces(db, viewer)
  pieces = ranked.filter(piece => piece == ranked.first() or piece.is_next_in_line)
  prove is_plan_for(outlook.plan, db, date, counted.now)
    and helps_first_short_crew(pieces.filter(piece => piece.date == date), outlook.plan)
  pieces
}

// All that's worked out for one date. `accepted_at` has the site's id for each accepted crew.
type Outlook {
  date: Date,
  is_past: Bool,
  free: Tally,
  committed: Tally,
  accepted_at: List<Text>,
  plan: Plan,
}

fn Outlook.new(db: State, viewer: Viewer, counted: Schedule, date: Date) -> Outlook {
  proved require counted.is_true_of(db) and counted.reaches(db, date)
  claim result.date == date and is_plan_for(result.plan, db, date, counted.now)
  claim every slot in result.plan.queue() { db.sites.row(slot.site_id) is not none }

  free = schedule.free_on(db, viewer, date)
  var committed = Tally()
  for (lot, offer) in access.offers_on(db, viewer, date) {
    committed.add(lot.kind, offer.committed)
  }

  accepted = access.crews_on(db, viewer, date).values().filter(crew => not crew.is_called_off)
  plan = planning.plan(free, counted.wanted_on(db, date))
  Outlook {
    date,
    is_past: date < counted.today(),
    free,
    committed,
    accepted_at: accepted.map(crew => crew.site_id),
    plan,
  }
}

fn Outlook.totals(self) -> Day {
  Day {
    date: @date,
    crews: Crews { accepted: @accepted_at.size, ready: @plan.ready.size, short: @plan.short.size },
  }
}

// The sites that have a crew or want one, with the most urgent first, and then those that earlier
// ready crews would finish.
fn Outlook.standings(self, db: State, viewer: Viewer) -> List<Standing> {
  claim if succeeds {
    every standing in result { standing.date == @date and standing.counts(@plan) }
  }

  claim if succeeds {
    every slot in @plan.queue() {
      db.sites.row(slot.site_id) is none or is_listed(slot.site_id, result)
    }
  }

  shortfalls = @plan.shortfalls()
  sites = access.sites(db, viewer)
  standings = sites.map((id, site) => @standing(db, viewer, id, site, shortfalls.get(id)))
  prove every id, _ in sites { is_listed(id, standings) }
  busy = standings.filter(
    it => it.is_finished_earlier or it.crews != Crews { accepted: 0, ready: 0, short: 0 }
  )
  prove every slot in @plan.queue() {
    if is_listed(slot.site_id, standings) { is_listed(slot.site_id, busy) }
  } by {
    planning.ready_and_short_add_up(@plan)
    prove count_at(@plan.queue(), slot.site_id) > 0
    prove every it in standings {
      it.site_id != slot.site_id or it.crews.ready + it.crews.short > 0
    }

    if standings.first_where(it => it.site_id == slot.site_id) is some(own) { prove busy.has(own) }
  }

  busy.sorted_by(it => (it.is_finished_earlier, Int(it.priority)))
}

fn Outlook.standing(
  self,
  db: State,
  viewer: Viewer,
  site_id: Str,
  site: Site,
  shortfall: read Shortfall?,
) -> Standing {
  claim if succeeds {
    result.site_id == site_id and result.date == @date and result.counts(@plan)
  }

  needs = site.details.needs
  crews = Crews {
    accepted: @accepted_at.count(id => id == site_id),
    ready: @plan.ready.count(slot => slot.site_id == site_id),
    short: @plan.short.count(slot => slot.site_id == site_id),
  }

  may_accept = not @is_past and db.crews_that_fit(site_id, site, @date) > 0
  Standing {
    site_id,
    date: @date,
    name: site.details.name,
    town: access.town(db, viewer, site.details.town_id).name,
    priority: site.details.priority,
    needs,
    crews,
    missing: shortfall?.missing else [],
    ahead: if shortfall?.ahead is some(id) {
      access.site(db, viewer, id).details.name
    } else {
      none
    },
    is_finished_earlier: may_accept and crews.ready + crews.short == 0,
    can_go_first: may_accept and crews.ready == 0 and @free.covers(needs),
    starts: site.details.start_after(@date),
  }
}

fn Outlook.pieces(self, db: State, viewer: Viewer) -> List<Piece> {
  claim if succeeds and @plan.has_one_recipe_per_site() {
    every piece in result { piece.date == @date and piece.is_kept_by(@plan) }
  }

  claim if succeeds { helps_first_short_crew(result, @plan) }

  ranked = @plan.pieces()
  pieces = ranked.map(planned => @piece(db, viewer, planned))
  proof {
    if @plan.short.first() is some(first)
        and ranked.find_where(planned => planned.completes.has(first)) is some(at) {
      prove count_at(ranked[at].completes, first.site_id) > 0
      prove pieces[at].is_next_in_line and promised(pieces[at].helps, first.site_id) > 0
    }
  }

  pieces
}

fn Outlook.piece(self, db: State, viewer: Viewer, planned: PlannedPiece) -> Piece {
  Piece {
    date: @date,
    missing: planned.missing,
    helps: helped_by(db, viewer, planned),
    is_next_in_line: @plan.short.first() is some(first) and planned.completes.has(first),
  }
}

fn helped_by(db: State, viewer: Viewer, planned: PlannedPiece) -> List<Help> {
  claim if succeeds {
    every site_id: Text {
      promised(result, site_id) == count_at(planned.completes, site_id)
    }
  }

  var helps = Map<Text, Help>()
  for done, Slot { site_id, priority, .. } in planned.completes {
    invariant every id, help in helps { help.site_id == id }
    invariant every id: Text {
      promised(helps.values(), id) == count_at(planned.completes[..done], id)
    }

    name = access.site(db, viewer, site_id).details.name
    helps.get_or_insert(site_id, Help { site_id, name, priority, crews: 0 }).crews += 1
  }

  helps.values()
}

fn Outlook.supply(self) -> List<Supply> {
  offered = Kind.all.filter(kind => @free.count(kind) + @committed.count(kind) > 0)
  offered.map(kind => Supply {
    kind,
    committed: @committed.count(kind),
    in_ready_crews: @free.count(kind) - @plan.idle.count(kind),
    idle: @plan.idle.count(kind),
  })
}
