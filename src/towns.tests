import test_tabs { css }
import server/scenarios
import ./account { signed_in }
import ./main { play }

test "an admin adds towns, which are listed by name, each once" with scenarios, test_tabs {
  play(() => {
    tab = signed_in("admin").open_tab("/towns")
    for name in ["Virac", "Bato", " bato"] {
      tab.type("New town", name)
      tab.click("Add town")
    }

    expect tab.is_visible("There's already a town with that name.")
    expect tab.texts(css("li")) == ["Bato", "Virac"]
  })
}
