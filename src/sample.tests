import test_tabs { css }
import server/scenarios
import ./account { signed_in }
import ./main { play }
import ./people { invited }

test "an admin loads the sample, once, and an engineer can't" with scenarios, test_tabs {
  play(() => {
    (admin, (eva, _)) = (signed_in("admin"), invited("eva"))
    expect not eva.open_tab("/").is_visible("Load a sample province")
    expect eva.send(Server.sample.load()) fails e and e.kind is :forbidden
    tab = admin.open_tab("/")
    tab.click("Load a sample province")
    tab.click("Load it")
    expect tab.texts(css(".day strong")) == ["2", "3", "5", "6", "3", "1", "1"]
    expect tab.texts(css(".top-piece p"))
      == ["1 operator would complete 1 crew for Landslide at Km 31"]
    expect tab.texts(css(".piece strong")) == ["1 boom truck", "2 carpenters", "1 mason"]
    expect tab.count(css(".ahead")) == 0
    expect admin.send(Server.sample.load()) fails e
      and e.message == "The sample can only be loaded before any town is added."
  })
}
