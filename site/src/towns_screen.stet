// The towns, with whom to ring in each and how much it's giving.
import editing { Draft }
import fields
import extra/data_table { DataTable }
import widgets/dialog { Dialog }
import ../../src/account
import ../../src/towns { Town, TownSummary }
import ./contact_line { ContactLine }
import ./form_controls { Field, FormButtons }
import ./layout { Shell }

data TownRow { summary: TownSummary }

TownRow is fields.Fields

view TownsScreen() at "/towns" in Shell {
  live me = await Server.account.me()
  live summaries = await Server.towns.summaries()
  live columns = [
    data_table.column("summary.town.name", "Town"),
    data_table.column("coordinators", "Coordinators", cell_class: "wrap", has_data: false),
    data_table.column("summary.offered", "Offered"),
    data_table.column("summary.committed", "Committed"),
    data_table.actions_column("Actions", width: 110),
  ]
  live table = data_table.table(
    @summaries.map(summary => TownRow { summary }),
    row => row.summary.town.id,
    @columns,
  )
  var renaming_id: Text? = none

  <title>"Towns"</title>
  <header>
    <hgroup>
      <h1>"Towns"</h1>
      <p>"Figures are for the next seven days, counting each machine or person once a day."</p>
    </hgroup>
    if @me.is_admin { <NewTownForm/> }
  </header>
  <DataTable table={@table} label="Towns" empty="No town has been added yet.">
    view cell(row, field) {
      town = row.summary.town
      match field {
        "summary.town.name" => <a href="/towns/{town.id}">{town.name}</a>
        "coordinators" => <Coordinators summary={row.summary}/>
        "actions" => if @me.is_admin {
          <button
            class="ghost small"
            aria-label="Rename {town.name}"
            on.click={@renaming_id = town.id}
          >
            "Rename"
          </button>
        }
        else => "{@table.cell_text(row, field)}"
      }
    }
  </DataTable>
  if @summaries.first_where(it => it.town.id == @renaming_id) is some(summary) {
    <RenameDialog town={summary.town} on.close={@renaming_id = none}/>
  }
}

view Coordinators(summary: TownSummary) {
  <div>
    if summary.coordinators.is_empty() { <span class="muted">"Nobody yet"</span> }
    for i, contact in summary.coordinators key i { <div><ContactLine contact={contact}/></div> }
  </div>
}

view NewTownForm() {
  <form
    class="row"
    on.submit={
      _ = await Server.towns.add(form)
      form.reset()
    }
  >
    <div><input name="name" aria-label="New town" placeholder="A town's name" required/></div>
    <button class="primary">"Add town"</button>
  </form>
}

view RenameDialog(town: Town, on.close) {
  var draft = Draft.of(town.name)

  <Dialog aria-label="Rename a town" on.close={on.close()}>
    <form
      edits={edit @draft}
      key={town.id}
      on.submit={
        await Server.towns.rename(town.id, form)
        await on.close()
      }
    >
      <h2>"Rename a town"</h2>
      <Field label="Name" value={edit @draft} required/>
      <FormButtons submit="Save" on.cancel={on.close()}/>
    </form>
  </Dialog>
}
