// Scenes run the real main on a simulated network, disk and clock.
import server/members
import server/scenarios
import ./account { signed_in }  // so that stet eval has it
import ./province { digging_in }
import ./sites
import ./towns

// Starts the server and runs a scene.
pub fn play(scene: fn()) {
  settings: [Str] = [
    "ADMIN_EMAIL=admin@example.com",
    "ADMIN_PASSWORD=a-password",
    "SMTP={scenarios.mail_relay_address("smtp")}",
    "MAIL_FROM=app@example.com",
    "SITE_URL=https://app.example",
  ]

  scenarios.run(main, settings: settings, scene)
}

// Starts on the data of a later release, in which Ann was given a role that this one doesn't have.
fn main_after_going_back(rank: Int) -> u8 {
  with saved_state.Store = database.open(state.store_options) {
    members.add_admin_from_env("ANN", "ADMIN_PASSWORD", database, rank)
  }

  main()
}

test "someone whose rank has no role can't post a site" with scenarios {
  rank = each(3, 4)
  settings: [Str] = [
    "ADMIN_EMAIL=admin@example.com",
    "ADMIN_PASSWORD=a-password",
    "ANN=ann@example.com",
  ]

  scenarios.run(() => main_after_going_back(rank), settings: settings, () => {
    details = digging_in(signed_in("admin").send(Server.towns.add("Bato")), "Bridge")
    expect signed_in("ann").send(Server.sites.post(details)) fails e and e.kind is :forbidden
  })
}
