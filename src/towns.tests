import test_tabs { css }
import server/scenarios
import ./account { signed_in }
import ./main { play }
import ./province { Province }
import ./starting_points { working_province }

test "an admin adds towns, which are listed by name, each once" with scenarios, test_tabs {
  play(() => {
    tab = signed_in("admin").open_tab("/towns")
    for name in ["Virac", "Bato", " bato"] {
      tab.type("New town", name)
      tab.click("Add town")
    }

    expect tab.is_visible("There's already a town with that name.")
    expect tab.texts(css("td a")) == ["Bato", "Virac"]
    tab.click("Rename Virac")
    tab.type("Name", "BATO")
    tab.click("Save")
    expect tab.has_text(css("dialog"), "There's already a town with that name.")
    tab.type("Name", "Baras")
    tab.click("Save")
    expect tab.texts(css("td a")) == ["Baras", "Bato"]
  })
}

test "a second space doesn't make another town" with scenarios {
  play(() => {
    admin = signed_in("admin")
    _ = admin.send(Server.towns.add("San Jose"))
    expect admin.send(Server.towns.add("San  Jose")) fails e
      and e.message == "There's already a town with that name."
  })
}

const gaps: List<Text> = [" ", "  ", "\t", "\n ", "\u{a0}", "\u{3000}", " \u{200b}", "\u{ad} "]

test "a name is taken if it reads the same, whatever its spaces" {
  var db = State {}
  db.towns.put("1", state.Town { name: "La Paz" })
  (before, between, after) = (each(gaps), each(gaps), each(gaps))
  expect check_name_is_free(db, "2", "{before}LA{between}paz{after}") fails _
  expect check_name_is_free(db, "1", "{before}LA{between}paz{after}") succeeds
  expect check_name_is_free(db, "2", "{before}Lapaz{after}") succeeds
}

test "the list totals each town's week, and gives engineers its phone numbers"
    with scenarios, test_tabs {
  play(() => {
    Province { eva, bato, viga, .. } = working_province().0
    bato.offer(8, [(50, :laborer)])
    _ = bato.client.send(Server.phones.set(Edit.of(none, "0917 555 0102")))
    cells = css("td:not(:last-child)")
    expect eva.open_tab("/towns").texts(cells)
      == ["Bato", "ben 0917 555 0102", "6", "4", "Viga", "vic", "4", "4"]
    expect viga.client.open_tab("/towns").texts(cells)[1] == "ben"
  })
}

test "only an admin adds or renames a town" with scenarios {
  play(() => {
    Province { eva, bato, .. } = Province()
    for outsider in [eva, copy bato.client] {
      expect outsider.send(Server.towns.add("Baras")) fails e and e.kind is :forbidden
      expect outsider.send(Server.towns.rename(bato.id, Edit.of("Bato", "Baras"))) fails e
        and e.kind is :forbidden
    }
  })
}
