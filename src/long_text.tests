// A meeting place or a name that has nowhere to break still has to be read on a phone.
import calls { Edit }
import test_tabs { BrowserTab, css }
import server/scenarios
import ./main { play }
import ./people { invited }
import ./province { Province }
import ./phones
import ./towns
import ./crews
import ./starting_points { tuesdays_crew }

const map_link = "Waiting shed, https://maps.app.goo.gl/Xy12AbCdEfGh34567"

// Nothing is cut off, spills out of its card or has to be scrolled to.
fn check_it_fits(tab: BrowserTab) {
  for selector in [
    "html",
    "main",
    ".card",
    ".card :is(div, p, li, dd, h3)",
    ".crew-list :is(li, div, p)",
  ] {
    expect tab.count(css(selector)) == 0 or not tab.overflows_horizontally(css(selector))
  }
}

test "a map link and 80 letters are whole on a phone and in print, and so is the place before"
    with scenarios, test_tabs {
  set_time_limit(120s)
  play(() => {
    (repairs, _) = tuesdays_crew()
    bato = repairs.province.bato
    tab = bato.client.open_tab("/")
    tab.resize(390, 800)
    tab.set_printing(each(false, true))
    for (was, place) in [("Plaza", Text(map_link)), (map_link, "W".repeat(80))] {
      repairs.province.move_meeting(repairs.bridge, place)
      for address in ["/towns/{bato.id}", "/sites/{repairs.bridge}", "/?day=2027-03-02"] {
        tab.visit(address)
        expect tab.texts(css(".place")) == ["{place}, Bato"]
        expect tab.texts(css(".change")) == ["Changed Was 7:00 AM at {was}, Bato"]
        check_it_fits(tab)
      }
    }
  })
}

// W is the widest letter.
fn unbroken(size: Int, last: Str = "W") -> Text { "W".repeat(size - 1) + last }

test "with every text at its longest and unbroken, each screen that has an order still fits"
    with scenarios, test_tabs {
  set_time_limit(5m)
  play(() => {
    var repairs = tuesdays_crew().0
    Province { admin, bato, viga, .. } = copy repairs.province
    repairs.province.eva = invited("will", full_name: unbroken(100)).0
    _ = repairs.province.eva.send(Server.phones.set(Edit.of(none, "(+63) 917 - 555 - 01 01 ")))
    _ = admin.send(Server.towns.rename(bato.id, Edit.of("Bato", unbroken(40, "B"))))
    _ = admin.send(Server.towns.rename(viga.id, Edit.of("Viga", unbroken(40, "V"))))
    repairs.province.edit_site(repairs.bridge, site => {
      site.name = unbroken(80)
      site.work = unbroken(500)
      site.meeting_place = unbroken(80, "A")
    })

    admin.send(Server.crews.call_off(repairs.accept(repairs.bridge, 3)))
    _ = repairs.accept(repairs.bridge, 4)
    repairs.province.move_meeting(repairs.bridge, unbroken(80, "B"))
    tab = each(bato.client, repairs.province.eva).open_tab("/")
    for address in ["/towns/{bato.id}", "/sites/{repairs.bridge}", "/?day=2027-03-04"] {
      tab.visit(address)
      for width in [390, 1000] {
        tab.resize(width, 800)
        for is_printing in [true, false] {
          tab.set_printing(is_printing)
          expect tab.has_text(css(".place"), unbroken(80, "B"))
          check_it_fits(tab)
        }
      }
    }
  })
}
