// A meeting place or a name that has nowhere to break still has to be read on a phone.
import test_tabs { BrowserTab, css }
import server/scenarios
import ./main { play }
import ./province { tuesdays_crew }

const map_link = "Waiting shed, https://maps.app.goo.gl/Xy12AbCdEfGh34567"

// Nothing is cut off, spills out of its card or has to be scrolled to.
fn check_it_fits(tab: BrowserTab) {
  for selector in [
    "html",
    "main",
    ".card",
    ".card :is(div, p, li, dd, h3)",
    ".crew-list :is(li, div, p)",
  ] {
    expect tab.count(css(selector)) == 0 or not tab.overflows_horizontally(css(selector))
  }
}

test "a map link and 80 letters are whole on a phone and in print, and so is the place before"
    with scenarios, test_tabs {
  set_time_limit(120s)
  play(() => {
    (repairs, _) = tuesdays_crew()
    bato = repairs.province.bato
    tab = bato.client.open_tab("/")
    tab.resize(390, 800)
    tab.set_printing(each(false, true))
    for (was, place) in [("Plaza", Text(map_link)), (map_link, "W".repeat(80))] {
      repairs.move_bridge(place)
      for address in ["/towns/{bato.id}", "/sites/{repairs.bridge}", "/?day=2027-03-02"] {
        tab.visit(address)
        expect tab.texts(css(".place")) == ["{place}, Bato"]
        expect tab.texts(css(".change")) == ["Changed Was 7:00 AM at {was}, Bato"]
        check_it_fits(tab)
      }
    }
  })
}
