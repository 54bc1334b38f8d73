// What an admin sees on the board until there's a town.
import widgets/dialog
import ../../src/sample

pub view FirstRun() {
  <div class="card stack">
    <h2>"Set up your province"</h2>
    <ol>
      <li><a href="/towns">"Add the towns"</a>" that have repairs or can lend a hand."</li>
      <li><a href="/people">"Invite"</a>" the engineers, and a coordinator for each town."</li>
      <li>"Engineers post sites, towns make offers, and the crews appear here."</li>
    </ol>
    <div class="row">
      <button
        on.click={
          detail = "It adds five towns with made-up sites and offers. Towns can't be deleted, so use a practice board."
          if await dialog.confirm("Load the sample?", detail: detail, accept: "Load it") {
            await Server.sample.load()
          }
        }
      >
        "Load a sample province"
      </button>
    </div>
  </div>
}
