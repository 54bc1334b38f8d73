import test_tabs { BrowserTab, css }
import server/scenarios { TestClient, anonymous, wait }
import server/two_worlds
import ../share/roles { Role }
import ./main { play, play_with_old_number }
import ./people { Post, id_of }
import ./province { Province }
import ./rosters
import ./starting_points { Bridge, Repairs, tuesdays_crew, working_province }

test "a town can ring the engineer who accepted its crew, until they remove their number"
    with scenarios, test_tabs {
  play(() => {
    Province { eva, bato, .. } = working_province().0
    office = eva.open_tab("/account")
    office.type("Mobile number", "ask me")
    office.click("Save number")
    expect office.is_visible(ask_for_one)
    office.type("Mobile number", "+63 917 555 0101")
    office.click("Save number")
    hall = bato.client.open_tab("/towns/{bato.id}")
    expect hall.texts(css(".phone")) == ["+63 917 555 0101"]
    expect hall.attribute(css(".phone"), "href") == "tel:+639175550101"
    hall.click("Copy as a text")
    expect (hall.copied() else "").ends_with("Engineer: eva +63 917 555 0101")

    office.type("Mobile number", "")
    office.click("Save number")
    hall.reload()
    expect hall.count(css(".phone")) == 0
  })
}

fn set_role(admin: TestClient, id: Text, from: Role, to: Role) {
  _ = admin.send(Server.people.set_post(id, Edit.of(Post { role: from }, Post { role: to })))
}

test "an engineer's number is hidden while they're disabled or waiting, and their name stays"
    with scenarios, test_tabs {
  play(() => {
    Bridge { province, id, .. } = Bridge()
    Province { admin, eva, bato, .. } = province
    (eva_id, number) = (id_of(admin, "eva"), "0917 555 0101")
    _ = eva.send(Server.phones.set(Edit.of(none, Text(number))))
    hall = bato.client.open_tab("/towns/{bato.id}")
    for step, is_shown in [false, true, false, true] {
      if step < 2 {
        admin.send(Server.people.set_disabled(eva_id, not is_shown))
      } else if is_shown {
        set_role(admin, eva_id, :waiting, :engineer)
      } else {
        set_role(admin, eva_id, :engineer, :waiting)
      }

      wait(3s)
      expect hall.has_text(css("main"), "Engineer: eva")
        and hall.screen().contains(number) == is_shown
      hall.click(css(".order:first-child button"))
      expect (hall.copied() else "").ends_with(if is_shown { "eva {number}" } else { "eva" })
      for call in [
        Server.rosters.for_town(bato.id),
        Server.rosters.at_site(id),
        Server.rosters.on_date(none),
      ] {
        for reader in [bato.client, admin] {
          reply = reader.post_call(call)
          expect reply.contains(`"eva"`) and reply.contains(number) == is_shown
        }
      }
    }
  })
}

test "not even an admin can tell what a disabled engineer's number is" with scenarios {
  set_time_limit(5m)
  two_worlds.run(play, worlds => {
    Province { admin, eva, bato, .. } = working_province().0
    _ = worlds.secretly(
      owner: eva,
      outsiders: [admin, bato.client],
      () => eva.post_call(Server.phones.set(Edit.of(none, "0917 555 0101"))),
    )
    _ = eva.send(Server.phones.mine())  // The test has to see that the two worlds differ.
    admin.send(Server.people.set_disabled(id_of(admin, "eva"), true))
  })
}

test "a country code in brackets is dialed with its plus sign" with scenarios, test_tabs {
  play(() => {
    Province { eva, bato, .. } = Province()
    _ = bato.client.send(Server.phones.set(Edit.of(none, "(+63) 917 555 0102")))
    expect eva.open_tab("/towns").attribute(css(".phone"), "href") == "tel:+639175550102"
  })
}

test "another town can't tell what a coordinator's number is" with scenarios {
  set_time_limit(5m)
  two_worlds.run(play, worlds => {
    Province { bato, viga, .. } = working_province().0
    _ = worlds.secretly(
      owner: bato.client,
      outsiders: [viga.client, anonymous()],
      () => bato.client.post_call(Server.phones.set(Edit.of(none, "0917 555 0102"))),
    )
  })
}

// ## One Philippine number

const ask_for_one = "Enter one Philippine number, such as 0917 555 0123."

fn save_number(tab: BrowserTab, typed: Str) {
  tab.type("Mobile number", typed)
  tab.click("Save number")
  wait(3s)
}

test "an order links to one Philippine number, and anything else is refused and changes nothing"
    with scenarios, test_tabs {
  play(() => {
    Province { eva, bato, .. } = tuesdays_crew().0.province
    (office, hall) = (eva.open_tab("/account"), bato.client.open_tab("/towns/{bato.id}"))
    for (typed, link) in [
      ("0917 555 0101", "tel:09175550101"),
      ("(+63) 917-555-0101", "tel:+639175550101"),
      ("(+63)  917 - 555 - 01 01", "tel:+639175550101"),
      ("(052) 811 1234", "tel:0528111234"),
    ] {
      save_number(office, typed)
      expect hall.texts(css(".phone")) == [typed.replace("  ", " ")]
        and hall.attribute(css(".phone"), "href") == link
    }

    for typed in [
      "+63 (0)917 555 0101",
      "09175550101 09185550102",
      "63 917 555 0101",
      "0917+5550101",
      "0917 555",
      "-----",
      "(+63)  917 - 555 - 01  01",
    ] {
      save_number(office, typed)
      expect hall.texts(css(".phone")) == ["(052) 811 1234"] and office.is_visible(ask_for_one)
    }

    save_number(office, each("", "  "))
    expect hall.count(css(".phone")) == 0
  })
}

test "two numbers that an earlier release saved are shown with no link, and can be put right"
    with scenarios, test_tabs {
  two = "09175550101 09185550102"
  play_with_old_number(two, () => {
    repairs = Repairs()
    Province { admin, bato, .. } = repairs.province
    _ = admin.send(repairs.province.accepting(repairs.bridge, 2, repairs.pick(2).parts()))
    hall = bato.client.open_tab("/towns/{bato.id}")
    expect hall.texts(css(".phone")) == [two] and hall.count(css("a.phone")) == 0
    hall.click("Copy as a text")
    expect (hall.copied() else "").ends_with("Engineer: Admin {two}")

    office = admin.open_tab("/account")
    expect office.value("Mobile number") == two
    typed = each("0917 555 0101", "")
    save_number(office, typed)
    expect hall.texts(css("a.phone")).join("") == typed and not hall.screen().contains(two)
  })
}

test "whatever is saved as a number, an order links to just that" with scenarios, test_tabs {
  set_time_limit(120s)
  play(() => {
    Province { eva, bato, .. } = tuesdays_crew().0.province
    hall = bato.client.open_tab("/towns/{bato.id}")
    var saved: PhoneNumber? = none
    for prefix in ["0", "+63", "", "+", "00", "63", "+630", "+1"] {
      for rest in ["52811123", "528111234", "9175550101", "91755501012", "917+555010"] {
        typed: PhoneNumber = "({prefix}) {rest}"
        is_one = prefix is "0" | "+63" and rest is "528111234" | "9175550101"
        expect eva.post_call(Server.phones.set(Edit.of(saved, typed))).status()
          == if is_one { 200 } else { 400 }
        if is_one {
          saved = typed
          hall.reload()
          expect hall.attribute(css(".phone"), "href") == Text("tel:") + prefix + rest
        }

        expect eva.send(Server.phones.mine()) == saved
      }
    }
  })
}
