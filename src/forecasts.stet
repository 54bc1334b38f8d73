// When each repair would end, if all its ready crews were accepted.
import time { Date }
import server/backend { Now, User }
import ./access { Viewer }
import ./schedule { Schedule }
import ./state { Site, State }

// `gap` is how many crew-days have no crew yet.
pub type Forecast = last_crew(Date) | gap(Int)

// For each open site, by its id.
export query all(user: User, now: Now, db: State) -> Map<Text, Forecast> {
  viewer = access.viewer(user)
  counted = Schedule(db, viewer, now)
  var forecasts = Map<Text, Forecast>()
  for id, site in access.sites(db, viewer) {
    if site.is_open { forecasts[id] = forecast(db, viewer, counted, id, site) }
  }

  forecasts
}

pub data Prospects {
  forecast: Forecast?,  // A closed site has none.
  ready: List<Date>,    // The date of each ready crew.
  first_in_time: Date,  // A crew before this date is late.
}

export query at_site(user: User, now: Now, db: State, site_id: Text) -> Prospects {
  viewer = access.viewer(user)
  (site, counted) = (access.site(db, viewer, site_id), Schedule(db, viewer, now))
  Prospects {
    forecast: if site.is_open { forecast(db, viewer, counted, site_id, site) } else { none },
    ready: counted.ready_dates(site_id),
    first_in_time: counted.first_in_time(site),
  }
}

fn forecast(db: State, viewer: Viewer, counted: Schedule, site_id: Str, site: Site) -> Forecast {
  ready = counted.ready_dates_in_time(site_id, site)
  gap = site.details.crew_days - db.crew_days_accepted(site_id) - ready.size
  if gap > 0 { return :gap(gap) }
  latest = [ready.last(), access.last_crew_date(db, viewer, site_id)].filter_map(date => date)
  :last_crew(latest.max() else panic("a site has at least one crew-day"))
}
