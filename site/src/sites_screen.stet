// The list of every repair site.
import fields
import time { Date }
import extra/data_table { DataTable }
import ../../share/kinds
import ../../share/site_details { Priority }
import ../../src/account
import ../../src/board
import ../../src/forecasts { Forecast }
import ../../src/sites { ListedSite }
import ./layout { Shell }
import ./site_status { PriorityBadge, StartBadge, WorkProgress, when_it_ends }

data SiteRow {
  id: Text,
  name: Text,
  town: Text,
  priority: Priority,
  crew: Text,
  accepted: Int,
  crew_days: Int,
  forecast: Text,
  status: Text,
  starts: Date?,
}

SiteRow is fields.Fields

fn SiteRow.new(listed: ListedSite, forecast: read Forecast?, today: Date) -> SiteRow {
  details = listed.site.details
  SiteRow {
    id: listed.site.id,
    name: details.name,
    town: listed.town,
    priority: details.priority,
    crew: kinds.describe(details.needs),
    accepted: listed.crew_days_accepted,
    crew_days: details.crew_days,
    forecast: if forecast is some(it) { when_it_ends(it) } else { "" },
    status: if listed.site.is_open { "Open" } else { "Closed" },
    starts: if listed.site.is_open { details.start_after(today) } else { none },
  }
}

view SitesScreen() at "/sites" in Shell {
  live me = await Server.account.me()
  live listed = await Server.sites.list()
  live ends = await Server.forecasts.all()
  live today = await Server.board.date_today()
  live columns = [
    data_table.column("name", "Site", cell_class: "wrap"),
    data_table.column("town", "Town", filter: true),
    data_table.column("priority", "Priority", filter: true),
    data_table.column("crew", "One crew", sortable: false, cell_class: "wrap"),
    data_table.column("accepted", "Crew-days accepted"),
    data_table.column("forecast", "Forecast", sortable: false, cell_class: "wrap"),
    data_table.column("status", "Status", filter: true),
  ]
  live rows = @listed.map(it => SiteRow(it, @ends.get(it.site.id), @today))
  live table = data_table.table(@rows, row => row.id, @columns)

  <title>"Repair sites"</title>
  <header>
    <hgroup>
      <h1>"Repair sites"</h1><p>"What has to be fixed, and what one crew needs for a day there."</p>
    </hgroup>
    if @me.is_engineer {
      <a class="button primary" href="/sites/new">"Post a site"</a>
    }
  </header>
  <DataTable table={@table} label="Repair sites" empty="No engineer has posted a site yet.">
    view cell(row, field) {
      match field {
        "name" => {
          <a class="row-link" href="/sites/{row.id}">{row.name}</a>
          if row.starts is some(first_day) { " " <StartBadge first_day={first_day}/> }
        }
        "priority" => <PriorityBadge priority={row.priority}/>
        "accepted" => <WorkProgress accepted={row.accepted} total={row.crew_days}/>
        "forecast" if not row.forecast.is_empty() => <span class="forecast">{row.forecast}</span>
        else => "{@table.cell_text(row, field)}"
      }
    }
  </DataTable>
}
