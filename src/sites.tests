import server/scenarios
import ./main { play }
import ./province { Province }

test "sites are listed by priority, with closed ones last" with scenarios {
  play(() => {
    province = Province()
    bridge = province.post(SiteDetails { ..province.digging("Bridge"), priority: :urgent })
    _ = province.post(SiteDetails { ..province.digging("Canal"), priority: :routine })
    _ = province.post(province.digging("Road"))
    province.eva.send(Server.sites.set_open(Seen.of(province.site(bridge)), false))
    names = province.viga.client.send(Server.sites.list()).map(it => it.site.details.name)
    expect names == ["Road", "Canal", "Bridge"]
  })
}

test "a site has to be in a town that exists" with scenarios {
  play(() => {
    province = Province()
    details = province.digging("Bridge")
    lost = SiteDetails { ..details, town_id: "nowhere" }
    expect province.post(lost) fails e and e.message == "Choose the town that the site is in."
    moving = Server.sites.update(province.post(details), Edit.of(details, lost))
    expect province.eva.send(moving) fails e and e.message == "Choose the town that the site is in."
  })
}

test "a site can't be edited or closed from a screen that's out of date" with scenarios {
  play(() => {
    province = Province()
    seen = province.site(province.post(province.digging("Bridge")))
    change = Edit.of(seen.details, SiteDetails { ..seen.details, crew_days: 9 })
    _ = province.admin.send(Server.sites.update(seen.id, change))
    expect province.eva.send(Server.sites.update(seen.id, change)) fails e
      and e.code == "changed_elsewhere"
    expect province.eva.send(Server.sites.set_open(Seen.of(seen), false)) fails e
      and e.code == "changed_elsewhere"
  })
}

test "a coordinator can't post, edit or close a site, even in their own town" with scenarios {
  play(() => {
    province = Province()
    (ben, seen) = (province.bato.client, province.site(province.post(province.digging("Bridge"))))
    change = Edit.of(seen.details, SiteDetails { ..seen.details, priority: :urgent })
    expect ben.send(Server.sites.post(seen.details)) fails e and e.kind is :forbidden
    expect ben.send(Server.sites.update(seen.id, change)) fails e and e.kind is :forbidden
    expect ben.send(Server.sites.set_open(Seen.of(seen), false)) fails e and e.kind is :forbidden
  })
}
