// The screens on which an engineer posts a site or edits one.
import drafts
import editing { Draft }
import icons { Icon }
import router
import time
import ../../share/kinds { Kind, Need }
import ../../share/site_details { Priority, SiteDetails }
import ../../src/sites
import ../../src/towns { Town }
import ./form_controls { Field, FormButtons, TownOptions }
import ./kind_icons { KindIcon }
import ./layout { Shell }

const usual_start = time.TimeOfDay { hour: 7, minute: 0, second: 0, ms: 0 }

view NewSite() at "/sites/new" in Shell {
  live all_towns = await Server.towns.list()
  var draft = Draft<SiteDetails>.blank().preset((edit new) => new.meeting_time.set(usual_start))

  <title>"Post a site"</title>
  <h1>"Post a site"</h1>
  <form
    class="wide-form"
    edits={edit @draft}
    key={1}
    on.submit={
      id = await Server.sites.post(form)
      router.push("/sites/{id}")
    }
  >
    <SiteFields site={edit @draft} all_towns={@all_towns}/>
    <drafts.Autosave name="new site"/>
    <FormButtons submit="Post site" on.cancel={router.push("/sites")}/>
  </form>
}

view EditSite(id: Text) at "/sites/{id}/edit" in Shell {
  live all_towns = await Server.towns.list()
  live listed = await Server.sites.one(id)
  var draft = Draft.of(@listed.site.details)

  <title>"Edit a site"</title>
  <hgroup>
    <h1>"Edit a site"</h1>
    <p>"Accepted crews keep their parts. Those still to come take a new meeting place or time."</p>
  </hgroup>
  <form
    class="wide-form"
    edits={edit @draft}
    key={id}
    on.submit={
      await Server.sites.update(id, form)
      router.push("/sites/{id}")
    }
  >
    <SiteFields site={edit @draft} all_towns={@all_towns}/>
    <drafts.Autosave name="site {id}"/>
    <FormButtons submit="Save" on.cancel={router.push("/sites/{id}")}/>
  </form>
}

view SiteFields(edit site: Draft<SiteDetails>, all_towns: [Town]) {
  <div class="halves">
    <section class="card stack">
      <h2>"The site"</h2>
      <Field label="Name" value={edit @site.name} placeholder="Landslide at Km 14" required/>
      <div class="pair">
        <div>
          <label>
            "Town"
            <select value={edit @site.town_id} required>
              <TownOptions all_towns={all_towns}/>
            </select>
          </label>
        </div>
        <label>
          "Priority"
          <select value={edit @site.priority}>
            for priority in Priority.all { <option value={priority.name}>{priority.label}</option> }
          </select>
        </label>
      </div>
      <div><label>"Work to do" <textarea value={edit @site.work}></textarea></label></div>
      <div class="pair">
        <Field label="Where to report" value={edit @site.meeting_place} required/>
        <Field label="When to report" type="time" value={edit @site.meeting_time} required/>
      </div>
      <div>
        <Field label="First day" type="date" value={edit @site.first_day}/>
        <small class="muted">"Optional. No crew is counted or accepted for an earlier date."</small>
      </div>
    </section>
    <section class="card stack">
      <h2>"What one crew needs for a day"</h2>
      <NeedFields site={edit @site}/>
      <div class="pair">
        <Field
          label="Crew-days of work in all"
          type="number"
          min="1"
          value={edit @site.crew_days}
          required
        />
        <Field
          label="Most crews on one day"
          type="number"
          min="1"
          value={edit @site.crews_a_day}
          required
        />
      </div>
    </section>
  </div>
}

view NeedFields(edit site: Draft<SiteDetails>) {
  live unused = Kind.all.filter(kind => not @site.needs.any(need => need.kind.value() == kind))

  for i, need in @site.needs {
    kind = need.kind.value() else continue
    <div class="row count-row">
      <KindIcon kind={kind}/>
      <span>{kind.heading()}</span>
      <input
        type="number"
        min="1"
        aria-label={kind.heading()}
        value={edit @site.needs[i].count}
        required
      />
      <button
        type="button"
        class="ghost icon"
        aria-label="Remove {kind.plural}"
        on.click={_ = @site.needs.remove(i)}
      >
        <Icon name={icons.x}/>
      </button>
    </div>
  }
  <div class="row kind-choices" role="group" aria-label="Add to the crew">
    for kind in @unused {
      <button
        type="button"
        class="small"
        aria-label="Add {kind.plural}"
        on.click={@site.needs.push(Draft.of(Need { kind, count: 1 }))}
      >
        <Icon name={icons.plus}/>{kind.singular}
      </button>
    }
  </div>
}
