// Which towns a crew's parts could come from. A proposal holds nothing, and `crews.accept` checks
// whatever the engineer makes of it.
import time { Date }
import server/backend { Now, User }
import ../share/days
import ../share/kinds { Kind, Need }
import ./access
import ./board { Standing }
import ./crews { Request }
import ./schedule { Schedule }
import ./state { State }

// One town's offer of a kind that the crew needs, and how much of it to take.
pub data Source { town_id: Text, town: Text, kind: Kind, free: Int, suggested: Int = 0 }

// `is_late` is whether the site's meeting time has been reached on that date.
pub data Proposal { request: Request, standing: Standing, sources: List<Source>, is_late: Bool }

export query for_site(user: User, now: Now, db: State, site_id: Text, date: Date) -> Proposal {
  (site, viewer) = (access.site_to_manage(db, user, site_id), access.viewer(user))
  var sources = access.offers_on(db, viewer, date).map(((lot, offer)) => Source {
    town_id: lot.town_id,
    town: access.town(db, viewer, lot.town_id).name,
    kind: lot.kind,
    free: offer.free(),
  })

  sources.retain(source => site.details.needs.any(need => need.kind == source.kind))
  for need in site.details.needs { suggest(edit sources, need, site.details.town_id) }
  Proposal {
    request: Request(db, site_id, site, date),
    standing: board.standing_on(
      db,
      viewer,
      Schedule(db, viewer, now, end: date),
      site_id,
      site,
      date,
    ),
    sources: sources.sorted_by(source => source.town[..]),
    is_late: days.is_reached(date, site.details.meeting_time, now),
  }
}

// To save travel, this draws on the site's own town, then on towns that are already sending
// something, and then on whoever has most.
fn suggest(edit sources: List<Source>, need: Need, home_id: Str) {
  sending =
    Set.of(sources.filter(source => source.suggested > 0).map(source => copy source.town_id))
  sources.sort_by(
    source => (source.town_id != home_id, not sending.has(source.town_id), -source.free)
  )
  var left: Int = need.count
  for edit source in sources {
    if source.kind != need.kind { continue }
    source.suggested = min(left, source.free)
    left -= source.suggested
  }
}
