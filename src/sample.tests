import test_tabs { css }
import server/scenarios
import ./account { signed_in }
import ./main { play }
import ./people { invited }

test "an admin loads the sample, once, and an engineer can't" with scenarios, test_tabs {
  play(() => {
    (admin, (eva, _)) = (signed_in("admin"), invited("eva"))
    expect not eva.open_tab("/").is_visible("Load a sample province")
    expect eva.send(Server.sample.load()) fails e and e.kind is :forbidden
    tab = admin.open_tab("/")
    tab.click("Load a sample province")
    tab.click("Load it")
    expect tab.texts(css(".day strong")) == ["2", "3", "5", "6", "3", "1", "1"]
    expect tab.texts(css(".top-piece p"))
      == ["1 operator would complete 1 crew for Landslide at Km 31"]
    expect tab.texts(css(".piece strong")) == ["1 boom truck", "2 carpenters", "1 mason"]
    expect tab.count(css(".ahead")) == 0
    expect admin.send(Server.sample.load()) fails e
      and e.message == "The sample can only be loaded before any town is added."
  })
}

test "README.md's example ends with the order that it describes" with scenarios, test_tabs {
  play(() => {
    tab = signed_in("admin").open_tab("/")
    tab.click("Load a sample province")
    tab.click("Load it")
    tab.click(css(".day", showing: "Tue, Mar 2"))
    tab.click("Accept a crew for Landslide at Km 31 on Tue, Mar 2")
    tab.click("Commit all parts")
    tab.click("Towns")
    tab.click("Baras")
    expect tab.texts(css(".when, .order h3, .place"))
      == ["Tue, Mar 2 6:30 AM", "4 laborers", "Km 30 waiting shed, Baras"]
    expect tab.is_visible("With 1 excavator from Bato; 1 operator from San Miguel")
  })
}
