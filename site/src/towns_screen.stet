// The list of towns, which an admin adds to.
import ../../src/towns
import ./layout { Shell }

view TownsScreen() at "/towns" in Shell {
  live all_towns = await Server.towns.list()

  <header>
    <h1>"Towns"</h1>
  </header>
  <NewTownForm/>
  <ul class="list">
    for town in @all_towns { <li><a href="/towns/{town.id}">{town.name}</a></li> }
  </ul>
}

view NewTownForm() {
  <form
    class="row"
    on.submit={
      _ = await Server.towns.add(form)
      form.reset()
    }
  >
    <div><input name="name" aria-label="New town" placeholder="A town's name" required/></div>
    <button class="primary">"Add town"</button>
  </form>
}
