// The page. Each screen is a view with an address. To add one, write it in a file of its own and
// import that file here.
import calls { CallError }
import site
import ./account_screen
import ./board_screen
import ./layout { Layout }
import ./people_screen
import ./reset_screens
import ./site_form
import ./site_screen
import ./sites_screen
import ./town_screen
import ./towns_screen
import ./welcome { Welcome }

// The page's settings, which an ordinary app leaves as they are.
const config = site.Config {}

// This takes a screen's place if there's no such address, or if a query that the screen awaits is
// refused.
view ErrorPage(error: CallError) at else in Layout {
  // If a session has just ended, the layout is already offering a sign-in.
  if error.kind is :signed_out and not Server.session_ended {
    <Welcome/>
  } else {
    <main class="gate">
      <div class="card stack sign-in">
        <h1>{error.message}</h1>
        if error.code == "waiting" {
          <Waiting/>
        } else {
          <a class="button" href="/">"Go to the board"</a>
        }
      </div>
    </main>
  }
}

view Waiting() {
  task live { await Server.follow_changes() }

  <p>
    "Tell the provincial office that you've joined, and which town you work for. The board will open here as soon as they let you in."
  </p>
  <button on.click={Server.sign_out("/")}>"Sign out"</button>
}
