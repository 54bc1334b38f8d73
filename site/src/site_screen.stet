// One repair site.
import calls
import locale
import time { Date }
import ../../share/days
import ../../src/account
import ../../src/board { Standing }
import ../../src/forecasts
import ../../src/rosters
import ../../src/sites { Site }
import ./accepting { AcceptButton, AcceptDialog }
import ./accepting_together { AcceptTogether }
import ./crew_list { CrewList }
import ./kind_icons { NeedList }
import ./layout { Shell }
import ./site_status { PriorityBadge, StartBadge, WorkProgress, when_it_ends }
import ./standing { CrewBadges, Verdict }

view SiteScreen(id: Text) at "/sites/{id}" in Shell {
  live me = await Server.account.me()
  live listed = await Server.sites.one(id)
  live week = await Server.board.site_week(id)
  live prospects = await Server.forecasts.at_site(id)
  live accepted = await Server.rosters.at_site(id)
  live details = @listed.site.details

  <title>{@details.name}</title>
  <header>
    <hgroup>
      <h1>{@details.name}</h1>
      <p>
        if @listed.site.is_open {
          <PriorityBadge priority={@details.priority}/>
          if @week.first()?.starts is some(first_day) { " " <StartBadge first_day={first_day}/> }
        } else {
          <span class="badge">"Closed"</span>
        }
        " {@listed.town} · posted by {@listed.posted_by}"
      </p>
    </hgroup>
    if @me.is_engineer {
      <div class="row">
        <AcceptTogether site_id={id} name={@details.name} prospects={@prospects}/>
        <SiteButtons site={@listed.site}/>
      </div>
    }
  </header>
  <div class="card stack">
    if not @details.work.is_blank() { <p class="work">{@details.work}</p> }
    <dl class="facts">
      <div><dt>"One crew"</dt><dd><NeedList needs={@details.needs}/></dd></div>
      <div>
        <dt>"Report to"</dt>
        <dd>"{@details.meeting_place}, {locale.time(@details.meeting_time)}"</dd>
      </div>
      <div>
        <dt>"Room for"</dt><dd>"{@details.crews_a_day.with_noun("crew", "crews")} a day"</dd>
      </div>
      <div>
        <dt>"Crew-days accepted"</dt>
        <dd><WorkProgress accepted={@listed.crew_days_accepted} total={@details.crew_days}/></dd>
      </div>
      if @prospects.forecast is some(forecast) {
        <div><dt>"Forecast"</dt><dd class="forecast">{when_it_ends(forecast)}</dd></div>
      }
    </dl>
  </div>
  if @listed.site.is_open {
    <SiteWeek site_id={id} week={@week} may_accept={@me.is_engineer}/>
  }
  <section class="stack">
    <h2>"Accepted crews"</h2>
    if @accepted.is_empty() {
      <p class="empty">"No crew has been accepted yet."</p>
    } else {
      <CrewList accepted={@accepted}/>
    }
  </section>
}

view SiteWeek(site_id: Text, week: [Standing], may_accept: Bool) {
  var reviewed: Date? = none

  <section>
    <h2>"The next seven days"</h2>
    <ul class="list">
      for day in week key day.date.day_number() {
        <li class="site-day">
          <strong>{days.name(day.date)}</strong>
          <Verdict standing={day}/>
          <CrewBadges crews={day.crews}/>
          if may_accept {
            <AcceptButton standing={day} class="small" on.click={@reviewed = day.date}/>
          }
        </li>
      }
    </ul>
  </section>
  if @reviewed is some(date) {
    <AcceptDialog site_id={site_id} date={date} on.close={@reviewed = none}/>
  }
}

view SiteButtons(site: Site) {
  live decision = calls.deciding_on(site)

  <div class="row">
    <a class="button" href="/sites/{site.id}/edit">"Edit"</a>
    <button on.click={await Server.sites.set_open(@decision.seen, not site.is_open)}>
      if site.is_open { "Close site" } else { "Reopen site" }
    </button>
  </div>
}
