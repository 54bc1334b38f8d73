// An engineer whose edit changed orders is told which towns to ring, until they dismiss that.
import test_tabs { BrowserTab, css }
import server/scenarios { becomes_true, kill, start, wait }
import ./main { play }
import ./province { tuesdays_crew }

fn told(tab: BrowserTab) -> List<Text> {
  tab.texts(css("main p")).filter(it => it.contains("changed the orders"))
}

fn to_ring(site: Str, towns: Str) -> Text {
  "{site}: Your edit changed the orders for {towns}. The board won't ring anyone, so tell them."
}

type Leaving = by_a_link | by_reloading | by_closing

test "an engineer who moves on during a slow save is told whom to ring, and nobody else is"
    with scenarios, test_tabs {
  play(() => {
    (repairs, _) = tuesdays_crew()
    (eva, leaving) = (repairs.province.eva, each(Leaving.all))
    var tab = eva.open_tab("/sites/{repairs.bridge}/edit")
    tab.type("Where to report", "School")
    tab.set_network(:late_reply(1.5s))
    tab.click("Save")
    wait(700ms)
    match leaving {
      :by_a_link => tab.click("Board")
      :by_reloading => tab.reload()
      :by_closing => {
        tab.close()
        tab = eva.open_tab("/")
      }
    }

    wait(5s)
    expect told(tab) == [to_ring("Bridge", "Bato and Viga")]
    expect tab.address()
      == if leaving is :by_reloading { "/sites/{repairs.bridge}/edit" } else { "/" }
    for other in [repairs.province.admin, repairs.province.bato.client] {
      expect told(other.open_tab("/sites/{repairs.bridge}")).is_empty()
    }
  })
}

test "the message outlasts another edit and a restart, and once dismissed takes a new move"
    with scenarios, test_tabs {
  play(() => {
    (repairs, _) = tuesdays_crew()
    tab = repairs.province.eva.open_tab("/sites/{repairs.bridge}")
    save(tab, "Where to report", "School")
    save(tab, "Priority", "High")
    kill()
    start([])
    tab.reload()
    expect told(tab) == [to_ring("Bridge", "Bato and Viga")]
    tab.click("Dismiss the message about Bridge")
    expect told(tab).is_empty()
    tab.reload()
    save(tab, "Priority", "Routine")
    expect told(tab).is_empty()
    save(tab, "Where to report", "Chapel")
    expect told(tab) == [to_ring("Bridge", "Bato and Viga")]
  })
}

// From a site's screen.
fn save(tab: BrowserTab, field: Str, text: Str) {
  tab.click("Edit")
  tab.type(field, text)
  tab.click("Save")
}
