// Which towns a crew's parts could come from. A proposal holds nothing, and accepting it checks
// whatever the engineer makes of it.
import time { Date }
import server/backend { Now, User }
import ../share/days
import ../share/kinds { Count, Kind, Need, Recipe }
import ../share/site_details { max_together }
import ./access { Viewer }
import ./board { Standing }
import ./crews { Pick, Request }
import ./rosters
import ./schedule { Schedule }
import ./state { Commitment, Lot, Site, State }

// One town's offer of a kind that the crew needs, and how much of it to take.
pub data Source { town_id: Text, town: Text, kind: Kind, free: Int, suggested: Int = 0 }

// `is_late` is whether the site's meeting time has been reached on that date.
pub data Proposal { request: Request, standing: Standing, sources: List<Source>, is_late: Bool }

export query for_site(user: User, now: Now, db: State, site_id: Text, date: Date) -> Proposal {
  (site, viewer) = (access.site_to_manage(db, user, site_id), access.viewer(user))
  sources = suggested(sources_for(db, viewer, site, date), site)
  Proposal {
    request: Request(db, site_id, site, date),
    standing: board.standing_on(
      db,
      viewer,
      Schedule(db, viewer, now, end: date),
      site_id,
      site,
      date,
    ),
    sources: sources.sorted_by(source => source.town[..]),
    is_late: days.is_reached(date, site.details.meeting_time, now),
  }
}

pub data ReadyCrews { needs: Recipe, crews: List<Pick> }

// A site's earliest ready crews that aren't late. Each is proposed from what those above it leave.
export query ready_at(user: User, now: Now, db: State, site_id: Text) -> ReadyCrews {
  (site, viewer) = (access.site_to_manage(db, user, site_id), access.viewer(user))
  var dates = Schedule(db, viewer, now).ready_dates_in_time(site_id, site)
  dates.truncate(max_together)
  var listed = List<Pick>(), taken = Map<Lot, Int>()
  for date in dates {
    var sources = sources_for(db, viewer, site, date), parts = List<Commitment>()
    for edit source in sources { source.free -= taken.get(source.lot(date)) else 0 }
    for source in suggested(sources, site) {
      count = Count.of(source.suggested) else continue
      taken.get_or_insert(source.lot(date), 0) += count
      parts.push(Commitment { lot: source.lot(date), count })
    }

    shares = rosters.shares_in(db, viewer, parts)
    listed.push(Pick { date, beside: db.accepted_crew_ids(site_id, date), shares })
  }

  ReadyCrews { needs: site.details.needs, crews: listed }
}

fn Source.lot(self, date: Date) -> Lot { Lot { date, town_id: @town_id, kind: @kind } }

fn sources_for(db: State, viewer: Viewer, site: Site, date: Date) -> List<Source> {
  var sources = access.offers_on(db, viewer, date).map(((lot, offer)) => Source {
    town_id: lot.town_id,
    town: access.town(db, viewer, lot.town_id).name,
    kind: lot.kind,
    free: offer.free(),
  })

  sources.retain(source => site.details.needs.any(need => need.kind == source.kind))
  sources
}

fn suggested(take sources: List<Source>, site: Site) -> List<Source> {
  for need in site.details.needs { suggest(edit sources, need, site.details.town_id) }
  sources
}

// To save travel, this draws on the site's own town, then on towns that are already sending
// something, and then on whoever has most.
fn suggest(edit sources: List<Source>, need: Need, home_id: Str) {
  sending =
    Set.of(sources.filter(source => source.suggested > 0).map(source => copy source.town_id))
  sources.sort_by(
    source => (source.town_id != home_id, not sending.has(source.town_id), -source.free)
  )
  var left: Int = need.count
  for edit source in sources {
    if source.kind != need.kind { continue }
    source.suggested = min(left, source.free)
    left -= source.suggested
  }
}
