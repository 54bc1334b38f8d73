// The dialogs in which an admin invites someone, or changes what they do.
import editing { Draft }
import widgets/dialog { Dialog }
import ../../share/roles { Role }
import ../../src/people { Person }
import ../../src/towns { Town }
import ./form_controls { Field, FormButtons, TownOptions }

pub view InviteDialog(all_towns: [Town], on.close) {
  var needs_town = true

  <Dialog aria-label="Invitation" on.close={on.close()}>
    <form
      on.submit={
        await Server.people.invite(form)
        await on.close()
      }
    >
      <h2>"Invite someone by email"</h2>
      <Field label="Their name" name="name" required autocomplete="off"/>
      <Field label="Their email" name="email" type="email" required autocomplete="off"/>
      <label>
        "Their role"
        <select
          name="role"
          value="coordinator"
          on.change={@needs_town = value == Role.coordinator.name}
        >
          for role in Role.all if role is not :waiting {
            <option value={role.name}>{role.label()}</option>
          }
        </select>
      </label>
      if @needs_town {
        <label>
          "Their town" <select name="town_id"><TownOptions all_towns={all_towns}/></select>
        </label>
      }
      <FormButtons submit="Invite" on.cancel={on.close()}/>
    </form>
  </Dialog>
}

pub view PostDialog(person: Person, all_towns: [Town], on.close) {
  var draft = Draft.of(person.post)

  <Dialog aria-label="Role of {person.name}" on.close={on.close()}>
    <form
      edits={edit @draft}
      key={person.id}
      on.submit={
        await Server.people.set_post(person.id, form)
        await on.close()
      }
    >
      <hgroup><h2>"What does {person.name} do?"</h2><p>{person.email}</p></hgroup>
      <label>
        "Their role"
        <select value={edit @draft.role}>
          for role in Role.all { <option value={role.name}>{role.label()}</option> }
        </select>
      </label>
      if @draft.role.value() is some(:coordinator) {
        <label>
          "Their town"
          <select value={edit @draft.town_id}><TownOptions all_towns={all_towns}/></select>
        </label>
      }
      if @draft.role.value() is some(:admin) {
        <p class="muted">"An admin can demote or disable any other admin, including you."</p>
      }
      <FormButtons submit="Save" on.cancel={on.close()}/>
    </form>
  </Dialog>
}
