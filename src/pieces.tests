// Scenes in which sites compete for the missing pieces. All of them are on March 1.
import test_tabs { BrowserTab, css }
import server/scenarios
import ../share/kinds { Count, Kind }
import ../share/site_details { CrewsADay, Line, Priority, SiteDetails }
import ./main { play }
import ./province { Province, recipe }

fn post(
  province: Province,
  name: Line,
  needs: [(Count, Kind)],
  crews: CrewsADay = 1,
  priority: Priority = :high,
) -> Text {
  province.post(SiteDetails {
    ..province.digging(name),
    priority,
    needs: recipe(needs),
    crews_a_day: crews,
  })
}

// Canal's crews have all the laborers, whom Slide would take if it had an excavator. This returns
// Canal's id.
fn post_rivals(province: Province) -> Text {
  _ = post(province, "Slide", [(1, :excavator), (8, :laborer)])
  canal = post(province, "Canal", [(4, :laborer)], crews: 2)
  _ = post(province, "Culvert", [(1, :excavator), (1, :operator)])
  province.viga.offer(1, [(8, :laborer), (1, :operator)])
  canal
}

fn pieces(tab: BrowserTab) -> List<Text> { tab.texts(css(".top-piece p, .piece > div")) }

// What each site's card says that it lacks, and who is ahead.
fn gaps(tab: BrowserTab) -> List<Text> { tab.texts(css(".site-card h3, .verdict strong, .ahead")) }

fn whole_crews(tab: BrowserTab) -> Text { tab.texts(css(".day strong"))[0] }

test "offering the piece that matters most adds its crew, and costs no other"
    with scenarios, test_tabs {
  play(() => {
    province = Province()
    _ = post_rivals(province)
    tab = province.bato.client.open_tab("/")
    expect whole_crews(tab) == "2" and tab.texts(css(".crews")) == ["", "2 ready", ""]
    for button in tab.texts(css(".top-piece button")) {
      tab.click(css(".top-piece button", text: button))
      tab.click("Offer")
    }

    expect whole_crews(tab) == "3"
    expect tab.texts(css(".crews")) == ["1 ready", "2 ready", ""]
    expect pieces(tab) == ["1 excavator would complete 1 crew for Culvert"]
    expect gaps(tab) == ["Slide", "Canal", "Culvert", "1 excavator"]
  })
}

test "neither the board nor a town's screen asks for a piece that another site would take"
    with scenarios, test_tabs {
  play(() => {
    province = Province()
    _ = post_rivals(province)
    tab = province.bato.client.open_tab("/")
    expect pieces(tab) == ["1 excavator and 8 laborers would complete 1 crew for Slide"]
    tab.visit("/towns/{province.bato.id}")
    expect pieces(tab)[0] == "Mon, Mar 1 1 excavator and 8 laborers would complete 1 crew for Slide"
  })
}

test "a piece is made smaller if the rest of it would go elsewhere" with scenarios, test_tabs {
  play(() => {
    province = Province()
    _ = post(province, "Ditch", [(1, :excavator)])
    _ = post_rivals(province)
    tab = province.eva.open_tab("/")
    expect pieces(tab) == ["1 excavator would complete 1 crew for Ditch"]
    expect gaps(tab) == [
      "Ditch",
      "1 excavator",
      "Slide",
      "1 excavator and 8 laborers",
      "Ditch is ahead for these parts.",
      "Canal",
      "Culvert",
      "1 excavator",
      "Ditch is ahead for these parts.",
    ]
  })
}

test "two sites that lack the same parts ask for them once" with scenarios, test_tabs {
  play(() => {
    province = Province()
    needs: List<(Count, Kind)> = [(1, :excavator), (1, :operator), (4, :laborer)]
    _ = post(province, "Road", needs, priority: :routine)
    _ = post(province, "Bridge", needs, priority: :urgent)
    province.viga.offer(1, [(4, :laborer)])
    tab = province.eva.open_tab("/")
    expect pieces(tab) == ["1 excavator and 1 operator would complete 1 crew for Bridge"]
    lacked = "1 excavator and 1 operator"
    expect gaps(tab) == ["Bridge", lacked, "Road", lacked, "Bridge is ahead for these parts."]
  })
}

test "a site says who is ahead for what it lacks, on the board and on its own screen"
    with scenarios, test_tabs {
  play(() => {
    province = Province()
    _ = post_rivals(province)
    tab = province.eva.open_tab("/")
    expect gaps(tab) == [
      "Slide",
      "1 excavator and 8 laborers",
      "Canal",
      "Culvert",
      "1 excavator",
      "Slide is ahead for these parts.",
    ]
    tab.click("Culvert")
    expect tab.texts(css(".site-day:first-child p"))
      == ["Missing for a crew: 1 excavator", "Slide is ahead for these parts."]
    expect tab.count(css(".ahead")) == 1  // On the other dates, Slide has no laborers.
  })
}

test "a site isn't ahead once the parts that it would take are committed"
    with scenarios, test_tabs {
  play(() => {
    province = Province()
    canal = post_rivals(province)
    for number in 1..=2 {
      _ = province.accept(canal, 1, province.viga.parts([(4, :laborer)]), number: number)
    }

    tab = province.bato.client.open_tab("/")
    expect pieces(tab) == [
      "1 excavator would complete 1 crew for Culvert",
      "1 excavator and 8 laborers would complete 1 crew for Slide",
    ]
    expect gaps(tab) == ["Slide", "1 excavator and 8 laborers", "Canal", "Culvert", "1 excavator"]
    tab.click(css(".top-piece button"))
    tab.click("Offer")
    expect whole_crews(tab) == "3" and tab.texts(css(".crews")) == ["", "2 accepted", "1 ready"]
  })
}

test "the board shows the piece for the first short crew, however low it ranks"
    with scenarios, test_tabs {
  play(() => {
    province = Province()
    _ = post(province, "Slide", [(1, :excavator), (8, :laborer)])
    for kind in [Kind.driver, :carpenter, :mason, :plumber, :welder] {
      _ = post(province, kind.heading(), [(1, kind)])
    }

    expect province.eva.open_tab("/").texts(css(".top-piece strong, .piece strong"))
      == ["1 driver", "1 carpenter", "1 mason", "1 plumber", "1 excavator and 8 laborers"]
  })
}

test "a town's screen shows the piece for the first short crew, however low it ranks"
    with scenarios, test_tabs {
  play(() => {
    province = Province()
    _ = post(province, "Slide", [(1, :excavator), (8, :laborer)], priority: :urgent)
    _ = post(province, "Pier", [(1, :welder)], priority: :urgent)
    _ = post(province, "Wall", [(1, :mason)])
    expect pieces(province.bato.client.open_tab("/towns/{province.bato.id}"))[..3] == [
      "Mon, Mar 1 1 welder would complete 1 crew for Pier",
      "Mon, Mar 1 1 excavator and 8 laborers would complete 1 crew for Slide",
      "Tue, Mar 2 1 welder would complete 1 crew for Pier",
    ]
  })
}

// ## On a phone

fn right_edge(tab: BrowserTab, selector: Str) -> F64 {
  tab.bounding_boxes(css(selector)).map(box => box.x + box.width).max() else panic("nothing shows")
}

test "three Offer buttons stay inside the margin of a town's screen" with scenarios, test_tabs {
  play(() => {
    province = Province()
    _ = province.post(province.digging("Bridge"))
    tab = province.bato.client.open_tab("/towns/{province.bato.id}")
    tab.resize(390, 800)
    expect right_edge(tab, ".piece button") <= right_edge(tab, "main > header")
  })
}

test "every screen that shows what's missing fits a phone, however many kinds that is"
    with scenarios, test_tabs {
  set_time_limit(120s)
  play(() => {
    province = Province()
    needs: List<(Count, Kind)> = Kind.all[..each(1, 4, 18)].map(kind => (Count(999), kind))
    _ = post(province, "Bridge".repeat(13), needs)
    road = post(province, "Road", needs)
    tab = province.bato.client.open_tab("/")
    tab.resize(390, 800)
    for address in ["/towns/{province.bato.id}", "/sites/{road}", "/"] {
      tab.visit(address)
      expect right_edge(tab, ".kind-choices button, .outlook p") <= right_edge(tab, "main > header")
      expect not tab.overflows_horizontally(css("html"))
    }

    // Now Bridge's piece moves down the board, to a row.
    _ = post(province, "Ditch", [(1, :laborer)], priority: :urgent)
    tab.reload()
    expect right_edge(tab, ".kind-choices button") <= right_edge(tab, "main > header")
  })
}
