// Scenes run the real main on a simulated network, disk and clock.
import test_tabs { css }
import server/members
import server/scenarios
import ../share/roles { Role }
import ./account { signed_in }  // so that stet eval has it
import ./province { digging_in }
import ./sites
import ./starting_points { Repairs }
import ./towns

// Starts the server and runs a scene.
pub fn play(scene: fn()) { play_on(main, scene) }

fn play_on(program: concurrent fn() -> u8, scene: fn()) {
  settings: [Str] = [
    "ADMIN_EMAIL=admin@example.com",
    "ADMIN_PASSWORD=a-password",
    "SMTP={scenarios.mail_relay_address("smtp")}",
    "MAIL_FROM=app@example.com",
    "SITE_URL=https://app.example",
  ]

  scenarios.run(program, settings: settings, scene)
}

// Starts on the data of an earlier release, which saved this as the admin's number.
pub fn play_with_old_number(number: state.PhoneNumber, scene: fn()) {
  play_on(() => main_with_old_number(number), scene)
}

fn main_with_old_number(number: state.PhoneNumber) -> u8 {
  with saved_state.Store = database.open(state.store_options) {
    members.add_admin_from_env_with(
      "ADMIN_EMAIL",
      "ADMIN_PASSWORD",
      database,
      Role.admin.rank(),
      (draft, admin) => {
        draft.state.names.put(admin.id, "Admin")
        draft.state.phones.put(admin.id, private_rows.Private(admin.id, state.Phone { number }))
      },
    )
  }

  main()
}

// Starts on the data of a later release, in which Ann was given a role that this one doesn't have.
fn main_after_going_back(rank: Int) -> u8 {
  with saved_state.Store = database.open(state.store_options) {
    members.add_admin_from_env("ANN", "ADMIN_PASSWORD", database, rank)
  }

  main()
}

test "someone whose rank has no role can't post a site" with scenarios {
  rank = each(3, 4)
  settings: [Str] = [
    "ADMIN_EMAIL=admin@example.com",
    "ADMIN_PASSWORD=a-password",
    "ANN=ann@example.com",
  ]

  scenarios.run(() => main_after_going_back(rank), settings: settings, () => {
    details = digging_in(signed_in("admin").send(Server.towns.add("Bato")), "Bridge")
    expect signed_in("ann").send(Server.sites.post(details)) fails e and e.kind is :forbidden
  })
}

test "an address that's missing or forbidden says so, and leads back to the board"
    with scenarios, test_tabs {
  play(() => {
    (address, reason) = each(
      ("/sites/nowhere", "There's no such site."),
      ("/towns/nowhere", "There's no such town."),
      ("/people", "You don't have permission to do that."),
    )
    tab = Repairs().province.bato.client.open_tab(address)
    expect tab.texts(css("h1")) == [reason]
    tab.click("Go to the board")
    expect tab.address() == "/" and tab.texts(css("h1")) == ["Repair board"]
  })
}
