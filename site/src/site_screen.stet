// One repair site.
import calls
import locale
import ../../src/account
import ../../src/sites { Site }
import ./layout { Shell }
import ./parts { NeedList, PriorityBadge }

view SiteScreen(id: Text) at "/sites/{id}" in Shell {
  live me = await Server.account.me()
  live listed = await Server.sites.one(id)
  live details = @listed.site.details

  <title>{@details.name}</title>
  <header>
    <hgroup>
      <h1>{@details.name}</h1>
      <p>
        if @listed.site.is_open {
          <PriorityBadge priority={@details.priority}/>
        } else {
          <span class="badge">"Closed"</span>
        }
        " {@listed.town} · posted by {@listed.posted_by}"
      </p>
    </hgroup>
    if @me.is_engineer { <SiteButtons site={@listed.site}/> }
  </header>
  <div class="card stack">
    if not @details.work.is_blank() { <p class="work">{@details.work}</p> }
    <dl class="facts">
      <div><dt>"One crew"</dt><dd><NeedList needs={@details.needs}/></dd></div>
      <div>
        <dt>"Report to"</dt>
        <dd>"{@details.meeting_place}, {locale.time(@details.meeting_time)}"</dd>
      </div>
      <div>
        <dt>"Room for"</dt><dd>"{@details.crews_a_day.with_noun("crew", "crews")} a day"</dd>
      </div>
    </dl>
  </div>
}

view SiteButtons(site: Site) {
  live decision = calls.deciding_on(site)

  <a class="button" href="/sites/{site.id}/edit">"Edit"</a>
  <button on.click={await Server.sites.set_open(@decision.seen, not site.is_open)}>
    if site.is_open { "Close site" } else { "Reopen site" }
  </button>
}
