import test_tabs { css }
import server/scenarios { anonymous }
import server/two_worlds
import ./main { play }
import ./province { Province }
import ./rosters { working_province }

test "a town can ring the engineer who accepted its crew, until they remove their number"
    with scenarios, test_tabs {
  play(() => {
    Province { eva, bato, .. } = working_province().0
    office = eva.open_tab("/account")
    office.type("Mobile number", "ask me")
    office.click("Save number")
    expect office.is_visible("Enter a number such as 0917 555 0123.")
    office.type("Mobile number", "+63 917 555 0101")
    office.click("Save number")
    hall = bato.client.open_tab("/towns/{bato.id}")
    expect hall.texts(css(".phone")) == ["+63 917 555 0101"]
    expect hall.attribute(css(".phone"), "href") == "tel:+639175550101"
    hall.click("Copy as a text")
    expect (hall.copied() else "").ends_with("Engineer: eva +63 917 555 0101")

    office.type("Mobile number", "")
    office.click("Save number")
    hall.reload()
    expect hall.count(css(".phone")) == 0
  })
}

test "a country code in brackets is dialed with its plus sign" with scenarios, test_tabs {
  play(() => {
    Province { eva, bato, .. } = Province()
    _ = bato.client.send(Server.phones.set(Edit.of(none, "(+63) 917 555 0102")))
    expect eva.open_tab("/towns").attribute(css(".phone"), "href") == "tel:+639175550102"
  })
}

test "another town can't tell what a coordinator's number is" with scenarios {
  set_time_limit(5m)
  two_worlds.run(play, worlds => {
    Province { bato, viga, .. } = working_province().0
    _ = worlds.secretly(
      owner: bato.client,
      outsiders: [viga.client, anonymous()],
      () => bato.client.post_call(Server.phones.set(Edit.of(none, "0917 555 0102"))),
    )
  })
}
