// Runs drawn days of work on both the server and a plain model that's written from NOTES.md. After
// each step they have to agree on whether it was allowed, and on what everyone is then shown.
import calls { Edit, ExportCall, Seen }
import random
import time
import server/scenarios { TestClient, kill, start, wait }
import ../share/days { march }
import ../share/kinds { Kind, Need }
import ../share/site_details { Priority, SiteDetails }
import ./board { Crews, Supply }
import ./crews { Part, Pick }
import ./forecasts { Forecast }
import ./main { play }
import ./offers
import ./proposals
import ./province { Hall, Province }
import ./rosters
import ./sites
import ./reminders

// With few kinds and days, the sites and steps keep running into each other.
const contested: List<Kind> = [:excavator, :laborer]
const last_day = 3
const hour_now = 17  // Each day's steps are taken just after five in the afternoon.

// ## The model

// `to_ring` has the ids of the towns whose orders have changed since Eva last dismissed that.
data ModelSite { id: Text, details: SiteDetails, is_open: Bool = true, to_ring: Set<Text> = Set() }
data Order { place: Text, town_id: Text, hour: Int }

data ModelCrew {
  id: Text,
  site: Int,
  day: Int,
  parts: List<Part>,
  order: Order,
  was: Order? = none,
  is_off: Bool = false,
}

data Model {
  today: Int = 1,
  offered: Map<(Int, Text, Kind), Int> = Map(),
  sites: List<ModelSite> = [],
  crews: List<ModelCrew> = [],
}

fn given(parts: [Part], town_id: Str, kind: Kind) -> Int {
  parts.filter(part => part.town_id == town_id and part.kind == kind).sum(part => part.count)
}

fn Model.offer(self, day: Int, town_id: Text, kind: Kind) -> Int {
  @offered.get((day, town_id, kind)) else 0
}

fn Model.committed(self, day: Int, town_id: Str, kind: Kind) -> Int {
  @crews
    .filter(crew => crew.day == day and not crew.is_off)
    .sum(crew => given(crew.parts, town_id, kind))
}

fn Model.free(self, day: Int, town_id: Text, kind: Kind) -> Int {
  @offer(day, town_id, kind) - @committed(day, town_id, kind)
}

fn Model.crews_for(self, site: Int) -> List<ModelCrew> {
  @crews.filter(crew => crew.site == site and not crew.is_off)
}

fn Model.accepted(self, site: Int, day: Int) -> Int {
  @crews_for(site).count(crew => crew.day == day)
}

fn order_for(site: SiteDetails) -> Order {
  Order { place: site.meeting_place, town_id: site.town_id, hour: site.meeting_time.hour }
}

// When a crew reports, as a day and an hour.
fn ModelCrew.start(self) -> (Int, Int) { (@day, @order.hour) }

fn ModelCrew.is_to_come(self, today: Int) -> Bool { not @is_off and @start() > (today, hour_now) }

fn is_too_early(site: SiteDetails, day: Int) -> Bool {
  site.first_day is some(first) and march(day) < first
}

fn Model.crews_that_fit(self, site: Int, day: Int) -> Int {
  ModelSite { details, is_open, .. } = @sites[site]
  if day < @today or not is_open or is_too_early(details, day) { return 0 }
  max(0, min(details.crews_a_day - @accepted(site, day), details.crew_days - @crews_for(site).size))
}

// The site's ready crews on earlier dates, but for today's once its meeting time is reached.
fn Model.work_used(self, halls: [Hall], site: Int, day: Int) -> Int {
  is_late = @sites[site].details.meeting_time.hour <= hour_now
  var used = 0
  for earlier in @today + (if is_late { 1 } else { 0 })..day {
    used += @serve(halls, earlier).0[site].ready
  }

  used
}

fn Model.wanted(self, halls: [Hall], site: Int, day: Int) -> Int {
  work = @sites[site].details.crew_days - @crews_for(site).size - @work_used(halls, site, day)
  max(0, min(@crews_that_fit(site, day), work))
}

fn Model.may_edit(self, site: Int, edited: SiteDetails) -> Bool {
  (saved, crews) = (@sites[site].details, @crews_for(site))
  coming = crews.filter(crew => crew.is_to_come(@today))
  if order_for(edited) != order_for(saved) and edited.meeting_time.hour <= hour_now {
    if coming.any(crew => crew.day == @today) { return false }
  }

  if coming.any(crew => is_too_early(edited, crew.day)) { return false }
  if edited.crew_days < saved.crew_days and edited.crew_days < crews.size {
    if not coming.is_empty() { return false }
  }

  edited.crews_a_day >= saved.crews_a_day
    or coming.all(crew => @accepted(site, crew.day) <= edited.crews_a_day)
}

// Returns each site's crews, and what's left idle.
fn Model.serve(self, halls: [Hall], day: Int) -> (List<Crews>, Map<Kind, Int>) {
  var idle = Map.of(contested, kind => (kind, halls.sum(hall => @free(day, hall.id, kind))))
  var counts = List.filled_by(@sites.size, site => Crews {
    accepted: @accepted(site, day),
    ready: 0,
    short: @wanted(halls, site, day),
  })

  for priority in [Priority.urgent, :high, :routine] {
    for round in 0..3 {
      for site, ModelSite { details, .. } in @sites {
        edit count = counts[site]
        is_its_turn = details.priority == priority and count.accepted + count.ready == round
        if is_its_turn and count.short > 0 and details.needs.all(it => it.count <= idle[it.kind]) {
          for need in details.needs { idle[need.kind] -= need.count }
          count.ready += 1
          count.short -= 1
        }
      }
    }
  }

  (counts, idle)
}

// The day of each of a site's ready crews that isn't late.
fn Model.ready_in_time(self, halls: [Hall], site: Int) -> List<Int> {
  var ready = List<Int>()
  for day in @today..=last_day {
    if day == @today and @sites[site].details.meeting_time.hour <= hour_now { continue }
    ready.grow_by(@serve(halls, day).0[site].ready, day)
  }

  ready
}

fn Model.forecast(self, halls: [Hall], site: Int) -> Forecast? {
  if not @sites[site].is_open { return none }
  crew_days = @crews_for(site).map(crew => crew.day) + @ready_in_time(halls, site)
  gap = @sites[site].details.crew_days - crew_days.size
  if gap > 0 { Forecast.gap(gap) } else { Forecast.last_crew(march(crew_days.max() else never)) }
}

// ## Steps

type Trial { province: Province, rng: random.Rng, model: Model = Model {} }

fn Trial.halls(self) -> List<Hall> { [@province.bato, @province.viga] }

fn Trial.name_of(self, id: Str) -> Text {
  if id == @province.bato.id { "Bato" } else { "Viga" }
}

fn Trial.draw_hall(edit self) -> Hall { @halls()[@rng.below(2)] }
fn Trial.draw_kind(edit self) -> Kind { contested[@rng.below(contested.size)] }
fn Trial.draw_day(edit self) -> Int { 1 + @rng.below(last_day) }

// It's usually blank, so that plenty of crews are still accepted. It may be after every offer.
fn Trial.draw_first_day(edit self) -> time.Date? {
  if @rng.below(3) > 0 { none } else { march(1 + @rng.below(last_day + 1)) }
}

fn Trial.draw_details(edit self) -> SiteDetails {
  var needs = contested.map(kind => Need { kind, count: 1 + @rng.below(3) })
  if @rng.below(3) == 0 { needs.remove(@rng.below(needs.size)) }
  SiteDetails {
    ..@province.digging("Site {@rng.below(1000)}"),
    needs,
    priority: Priority.all[@rng.below(3)],
    crew_days: 1 + @rng.below(6),
    crews_a_day: 1 + @rng.below(3),
    town_id: @draw_hall().id,
    meeting_place: "Gate {@rng.below(2)}",
    meeting_time: time.TimeOfDay.of([7, 16, 17, 18][@rng.below(4)], 0, 0) else never,
    first_day: @draw_first_day(),
  }
}

// A refusal has to be the mutation's own, and not the 500 of a broken rule.
fn attempt<T: Owned>(client: TestClient, call: ExportCall<T>, is_allowed: Bool) -> Bool {
  expect client.post_call(call).status() == if is_allowed { 200 } else { 400 }
  is_allowed
}

fn Trial.offer(edit self) {
  (hall, kind, count) = (@draw_hall(), @draw_kind(), 1 + @rng.below(4))
  first = @draw_day()
  last = first + @rng.below(last_day - first + 1)
  call = Server.offers.add(hall.id, kind, count, march(first), march(last))
  if attempt(hall.client, call, first >= @model.today) {
    for day in first..=last {
      @model.offered.get_or_insert((day, hall.id, kind), 0) += count
    }
  }
}

fn Trial.withdraw(edit self) {
  (hall, kind, day, count) = (@draw_hall(), @draw_kind(), @draw_day(), 1 + @rng.below(3))
  offered = @model.offer(day, hall.id, kind)
  call = Server.offers.withdraw(hall.lot(day, kind), Seen.of(offered), count)
  if attempt(hall.client, call, day >= @model.today and count <= @model.free(day, hall.id, kind)) {
    @model.offered[(day, hall.id, kind)] = offered - count
  }
}

fn Trial.withdraw_onward(edit self) {
  (hall, kind, first) = (@draw_hall(), @draw_kind(), @draw_day())
  call = Server.offers.withdraw_onward(hall.lot(first, kind))
  if first < @model.today {
    _ = attempt(hall.client, call, false)
    return
  }

  var kept = List<(offers.Lot, Int)>()
  for day in first..=last_day {
    committed = @model.committed(day, hall.id, kind)
    @model.offered[(day, hall.id, kind)] = committed
    if committed > 0 { kept.push((hall.lot(day, kind), committed)) }
  }

  expect hall.client.send(call).map(it => (it.lot, it.committed)) == kept
}

// Each unit comes from either town, whatever it has offered, and now and then one is left out.
fn Trial.draw_parts(edit self, needs: [Need]) -> List<Part> {
  var parts = List<Part>()
  for Need { kind, count } in needs {
    for _ in 0..count {
      parts.push(Part { town_id: @draw_hall().id, kind, count: 1 })
    }
  }

  if @rng.below(5) == 0 { parts.remove(0) }
  parts
}

// A proposal has all that the crew needs of each kind, or else all that's free.
fn Trial.proposed_parts(self, site: ModelSite, day: Int) -> List<Part> {
  sources = @province.eva.send(Server.proposals.for_site(site.id, march(day))).sources
  expect sources.all(
    it => it.suggested <= it.free and it.free == @model.free(day, it.town_id, it.kind)
  )
  for Need { kind, count } in site.details.needs {
    expect sources.filter(it => it.kind == kind).sum(it => it.suggested)
      == min(count, @halls().sum(hall => @model.free(day, hall.id, kind)))
  }

  sources
    .filter(it => it.suggested > 0)
    .map(it => Part { town_id: it.town_id, kind: it.kind, count: it.suggested })
}

fn Trial.accept(edit self, site: Int) {
  (saved, day) = (copy @model.sites[site], @draw_day())
  needs = saved.details.needs
  parts = if @rng.below(3) == 0 { @draw_parts(needs) } else { @proposed_parts(saved, day) }
  is_valid = @model.crews_that_fit(site, day) > 0
    and needs.all(need => need.count == @halls().sum(hall => given(parts, hall.id, need.kind)))
    and parts.all(it => given(parts, it.town_id, it.kind) <= @model.free(day, it.town_id, it.kind))
  call = @province.accepting(saved.id, day, parts, number: @model.accepted(site, day) + 1)
  if is_valid {
    id = @province.eva.send(call)
    @model.crews.push(ModelCrew { id, site, day, parts, order: order_for(saved.details) })
  } else {
    _ = attempt(@province.eva, call, false)
  }
}

// The list has the site's ready crews, and any of them can be accepted together, unless a town has
// withdrawn one's part since.
fn Trial.accept_together(edit self, site: Int) {
  saved = copy @model.sites[site]
  listed = @province.eva.send(Server.proposals.ready_at(saved.id))
  expect listed.crews.map(it => Int(it.date.day)) == @model.ready_in_time(@halls(), site)
  var picks = List<Pick>()
  for crew in listed.crews {
    if @rng.below(4) > 0 { picks.push(crew) }
  }

  if picks.is_empty() { return }
  is_stale = @rng.below(3) == 0
  if is_stale { @withdraw_onward() }
  are_free = picks.all(pick => pick.parts().all(part => {
    that_day = picks.filter(it => it.date == pick.date).flat_map(it => it.parts())
    given(that_day, part.town_id, part.kind) <= @model.free(pick.date.day, part.town_id, part.kind)
  }))

  expect are_free or is_stale
  call = Server.crews.accept_together(saved.id, listed.needs, picks)
  if not are_free {
    _ = attempt(@province.eva, call, false)
    return
  }

  for i, id in @province.eva.send(call) {
    (day, parts) = (Int(picks[i].date.day), picks[i].parts())
    @model.crews.push(ModelCrew { id, site, day, parts, order: order_for(saved.details) })
  }
}

fn Trial.call_off(edit self) {
  if @model.crews.is_empty() { return }
  position = @rng.below(@model.crews.size)
  edit crew = @model.crews[position]
  is_allowed = crew.is_off or crew.day >= @model.today
  if attempt(@province.eva, Server.crews.call_off(crew.id), is_allowed) { crew.is_off = true }
}

fn Trial.set_open(edit self, site: Int) {
  is_open = @rng.below(2) == 0
  call = @province.setting_open(@model.sites[site].id, is_open)
  is_allowed = is_open or not @model.crews_for(site).any(crew => crew.is_to_come(@model.today))
  if attempt(@province.eva, call, is_allowed) { @model.sites[site].is_open = is_open }
}

fn Trial.set_first_day(edit self, site: Int) {
  first_day = @draw_first_day()
  @edit_site(site, SiteDetails { ..@model.sites[site].details, first_day })
}

fn Trial.edit_site(edit self, site: Int, take details: SiteDetails) {
  is_allowed = @model.may_edit(site, details)
  edit saved = @model.sites[site]
  call = Server.sites.update(saved.id, Edit.of(saved.details, details))
  if not attempt(@province.eva, call, is_allowed) { return }
  is_moved = order_for(details) != order_for(saved.details)
  saved.details = details
  today = @model.today
  for edit crew in @model.crews {
    if is_moved and crew.site == site and crew.is_to_come(today) {
      crew.was = replace(edit crew.order, order_for(details))
      for part in crew.parts { saved.to_ring.add(part.town_id) }
    }
  }
}

fn Trial.dismiss(edit self, site: Int) {
  edit saved = @model.sites[site]
  shown = @province.eva.send(Server.reminders.mine()).first_where(it => it.site_id == saved.id)
  @province.eva.send(Server.reminders.dismiss(saved.id, Seen.of(shown?.edit_id else "")))
  saved.to_ring = Set()
}

fn Trial.step(edit self) {
  site = @rng.below(@model.sites.size)
  match @rng.below(22) {
    0..=3 => @offer()
    4..=5 => @withdraw()
    6 => @withdraw_onward()
    7 => @call_off()
    8..=9 => @set_open(site)
    10 => @edit_site(site, @draw_details())
    11..=13 => @accept_together(site)
    14..=15 => @set_first_day(site)
    16 => @dismiss(site)
    else => @accept(site)
  }
}

// ## What everyone is shown

fn Trial.check_offers(self, hall: Hall) {
  shown = hall.offers()
  expect shown.size == @model.offered.count(
    (key, count) => key.0 >= @model.today and key.1 == hall.id and count > 0
  )
  for offers.Offer { lot, offered, committed } in shown {
    expect offered == @model.offer(lot.date.day, hall.id, lot.kind)
    expect committed == @model.committed(lot.date.day, hall.id, lot.kind)
  }
}

fn Trial.in_words(self, order: Order) -> (Text, Int) {
  ("{order.place}, {@name_of(order.town_id)}", order.hour)
}

fn Trial.check_meeting(self, roster: rosters.Roster, crew: ModelCrew) {
  expect (roster.meeting_place, roster.meeting_time.hour) == @in_words(crew.order)
  expect roster.was.map(it => (it.place, it.time.hour))
    == if crew.is_off { none } else { crew.was.map(order => @in_words(order)) }
}

// A site's list has its past crews too.
fn Trial.check_crews_at(self, site: ModelSite) {
  for roster in @province.eva.send(Server.rosters.at_site(site.id)) {
    @check_meeting(roster, @model.crews.first_where(it => it.id == roster.id) else never)
  }
}

fn Trial.check_orders(self, hall: Hall) {
  shown = hall.client.send(Server.rosters.for_town(hall.id))
  due = @model.crews
    .filter(crew => crew.day >= @model.today and crew.parts.any(part => part.town_id == hall.id))
    .sorted_by(crew => crew.start())
  expect shown.map(it => (it.id, it.date, it.is_called_off))
    == due.map(it => (it.id, march(it.day), it.is_off))
  for i, roster in shown {
    @check_meeting(roster, due[i])
    expect roster.shares.first_where(share => share.town_id == hall.id)?.parts
      == due[i].parts
        .filter(it => it.town_id == hall.id)
        .sorted_by(it => Int(it.kind))
        .map(it => Need { kind: it.kind, count: it.count })
  }
}

fn Trial.check_board(self, day: Int) {
  shown = @province.eva.send(Server.board.day(march(day)))
  (counts, idle) = @model.serve(@halls(), day)
  expect shown.week.first_where(it => it.date == march(day))?.crews == Crews {
    accepted: counts.sum(it => it.accepted),
    ready: counts.sum(it => it.ready),
    short: counts.sum(it => it.short),
  }

  for site, ModelSite { id, details, .. } in @model.sites {
    standing = shown.sites.first_where(it => it.site_id == id)
    gaps = details.needs.filter(need => counts[site].short > 0 and need.count > idle[need.kind])
    expect (standing?.crews else Crews { accepted: 0, ready: 0, short: 0 }) == counts[site]
    expect (standing?.missing else [])
      == gaps.map(it => Need { kind: it.kind, count: it.count - idle[it.kind] })
    one_fits = @model.crews_that_fit(site, day) > 0
    are_free = details.needs.all(
      need => need.count <= @halls().sum(hall => @model.free(day, hall.id, need.kind))
    )
    expect (standing?.is_finished_earlier else false)
      == (one_fits and @model.wanted(@halls(), site, day) == 0)
    expect (standing?.can_go_first else false)
      == (one_fits and counts[site].ready == 0 and are_free)
    if day < @model.today { continue }
    on_screen = @province.eva.send(Server.board.site_week(id))[day - @model.today]
    if standing is some(on_board) { expect on_screen == on_board }
    expect on_screen.starts == if is_too_early(details, day) { details.first_day } else { none }
    if is_too_early(details, day) {
      expect not on_screen.can_go_first
      expect shown.pieces.all(piece => piece.helps.all(help => help.site_id != id))
    }
  }

  supply = contested.map(kind => Supply {
    kind,
    committed: @halls().sum(hall => @model.committed(day, hall.id, kind)),
    in_ready_crews: @halls().sum(hall => @model.free(day, hall.id, kind)) - idle[kind],
    idle: idle[kind],
  })

  expect shown.supply == supply.filter(it => it.committed + it.in_ready_crews + it.idle > 0)
}

fn Trial.check_forecasts(self) {
  shown = @province.eva.send(Server.forecasts.all())
  for site, ModelSite { id, .. } in @model.sites {
    expect shown.get(id) == @model.forecast(@halls(), site)
  }
}

fn Trial.check_reminders(self) {
  expect @province.eva.send(Server.reminders.mine()).map(it => (it.site, it.towns))
    == @model.sites.filter(site => not site.to_ring.is_empty()).map(site => {
      halls = @halls().filter(hall => site.to_ring.has(hall.id))
      (Text(site.details.name), halls.map(hall => @name_of(hall.id)))
    })
}

test "the server agrees with a plain model, through midnights and restarts" (seed: u64)
    with scenarios {
  set_time_limit(5m)
  play(() => {
    var trial = Trial { province: Province(), rng: random.new(seed) }
    for _ in 0..3 {
      details = trial.draw_details()
      trial.model.sites.push(ModelSite { id: trial.province.post(details), details })
    }

    for _ in 0..8 { trial.offer() }
    for _ in 1..=last_day {
      for _ in 0..12 {
        trial.step()
        for hall in trial.halls() {
          trial.check_offers(hall)
          trial.check_orders(hall)
        }

        trial.check_board(trial.draw_day())
        trial.check_forecasts()
        trial.check_reminders()
      }

      for site in trial.model.sites { trial.check_crews_at(site) }
      kill()
      wait(24h)
      start([])
      trial.model.today += 1
    }
  })
}

// This knows nothing of how crews are counted. It only takes the boards at their word.
test "late ones aside, all the ready crews on all dates can be accepted" (seed: u64)
    with scenarios {
  set_time_limit(5m)
  play(() => {
    var trial = Trial { province: Province(), rng: random.new(seed) }
    for _ in 0..4 {
      details = trial.draw_details()
      trial.model.sites.push(ModelSite { id: trial.province.post(details), details })
    }

    for _ in 0..12 { trial.offer() }
    for _ in 0..6 { trial.step() }
    eva = trial.province.eva
    var ready = List<(Text, time.Date)>()
    for day in 1..=last_day {
      for standing in eva.send(Server.board.day(march(day))).sites {
        if eva.send(Server.proposals.for_site(standing.site_id, standing.date)).is_late { continue }
        ready.grow_by(standing.crews.ready, (standing.site_id, standing.date))
      }
    }

    trial.rng.shuffle(edit ready)
    for (site_id, date) in ready {
      proposal = eva.send(Server.proposals.for_site(site_id, date))
      parts = proposal.sources
        .filter(it => it.suggested > 0)
        .map(it => Part { town_id: it.town_id, kind: it.kind, count: it.suggested })
      expect eva.post_call(Server.crews.accept(Seen.of(proposal.request), parts)).status() == 200
    }
  })
}
