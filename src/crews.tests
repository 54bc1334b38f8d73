import tasks
import server/scenarios { kill, start, wait }
import ../share/site_details { SiteDetails }
import ./main { play }
import ./province { Province, recipe }
import ./sites

// On March 2 Bato has the machine and five laborers, and Viga has the operator.
fn offer_one_crew(province: Province) -> List<Part> {
  province.bato.offer(2, [(1, :excavator), (5, :laborer)])
  province.viga.offer(2, [(1, :operator)])
  province.bato.parts([(1, :excavator), (4, :laborer)]) + province.viga.parts([(1, :operator)])
}

test "a crew commits parts from two towns, once, even across a restart" with scenarios {
  play(() => {
    province = Province()
    accepting =
      province.accepting(province.post(province.digging("Bridge")), 2, offer_one_crew(province))
    same_call = province.eva.with_header("idempotency-key", "k1")
    id = same_call.send(accepting)
    kill()
    start([])
    expect same_call.send(accepting) == id
    expect province.bato.committed() == 5 and province.viga.committed() == 1
  })
}

test "if the last part is only free on another date, none is committed" with scenarios {
  play(() => {
    province = Province()
    parts = offer_one_crew(province)
    province.bato.offer(3, [(1, :excavator), (4, :laborer)])
    expect province.accept(province.post(province.digging("Bridge")), 3, parts) fails e
      and e.message == "Viga no longer has 1 operator free on Wed, Mar 3. Nothing was committed."
    expect province.bato.committed() == 0 and province.viga.committed() == 0
  })
}

test "a crew with too few parts or too many is refused" with scenarios {
  play(() => {
    province = Province()
    (bridge, parts) = (province.post(province.digging("Bridge")), offer_one_crew(province))
    expect province.accept(bridge, 2, parts[..2]) fails e
      and e.message == "A whole crew has 1 operator, and this one has 0."
    expect province.accept(bridge, 2, parts + province.bato.parts([(1, :laborer)])) fails e
      and e.message == "A whole crew has 4 laborers, and this one has 5."
  })
}

test "naming the same two laborers twice doesn't make four" with scenarios {
  play(() => {
    province = Province()
    province.bato.offer(2, [(1, :excavator), (1, :operator), (2, :laborer)])
    parts = province.bato.parts([(1, :excavator), (1, :operator), (2, :laborer), (2, :laborer)])
    expect province.accept(province.post(province.digging("Bridge")), 2, parts) fails e
      and e.message.starts_with("Bato no longer has 2 laborers free")
  })
}

test "of two engineers and a withdrawal that race for one operator, just one wins" with scenarios {
  play(() => {
    simulate(only: [], () => {
      province = Province()
      parts = offer_one_crew(province)
      bridge = province.accepting(province.post(province.digging("Bridge")), 2, parts)
      road = province.accepting(province.post(province.digging("Road")), 2, parts)
      withdrawing = Server.offers.withdraw(province.viga.lot(2, :operator), Seen.of(1), 1)
      replies = tasks.map_index(3, i => match i {
        0 => province.eva.post_call(bridge)
        1 => province.admin.post_call(road)
        else => province.viga.client.post_call(withdrawing)
      })

      expect replies.map(reply => reply.status()).sorted() == [200, 400, 400]
      expect province.bato.committed() == if replies[2].status() == 200 { 0 } else { 5 }
    })
  })
}

test "two engineers who accept a site's first crew don't send it two" with scenarios {
  play(() => {
    province = Province()
    _ = offer_one_crew(province)
    accepting =
      province.accepting(province.post(province.digging("Bridge")), 2, offer_one_crew(province))
    _ = province.eva.send(accepting)
    expect province.admin.send(accepting) fails e
      and e.message.starts_with("Another engineer has just")
  })
}

test "a crew isn't accepted if its site has since asked for something else" with scenarios {
  play(() => {
    province = Province()
    details = province.digging("Bridge")
    bridge = province.post(details)
    accepting = province.accepting(bridge, 2, offer_one_crew(province))
    masonry = SiteDetails { ..details, needs: recipe([(2, :mason)]) }
    _ = province.admin.send(Server.sites.update(bridge, calls.Edit.of(details, masonry)))
    expect province.eva.send(accepting) fails e and e.code == "changed_elsewhere"
  })
}

test "a site gets no more crews than it has room or work for" with scenarios {
  play(() => {
    province = Province()
    (crew_days, crews_a_day) = each((1, 2), (2, 1))
    bridge = province.post(SiteDetails { ..province.digging("Bridge"), crew_days, crews_a_day })
    _ = province.accept(bridge, 2, offer_one_crew(province))
    expect province.accept(bridge, 2, offer_one_crew(province), number: 2) fails e
      and e.message == "Bridge doesn't need another crew on Tue, Mar 2."
  })
}

test "a site isn't closed with a crew still to come, and gets none once it is" with scenarios {
  play(() => {
    province = Province()
    (bridge, parts) = (province.post(province.digging("Bridge")), offer_one_crew(province))
    crew = province.accept(bridge, 2, parts)
    closing = province.setting_open(bridge, false)
    expect province.eva.send(closing) fails e
      and e.message == "A crew is due here on Tue, Mar 2. Call it off first."
    province.eva.send(Server.crews.call_off(crew))
    province.eva.send(closing)
    expect province.accept(bridge, 2, parts) fails e and e.message.contains("doesn't need")
  })
}

test "a site isn't closed on the morning that its crew is due, until the crew has reported"
    with scenarios {
  play(() => {
    province = Province()
    bridge = province.post(province.digging("Bridge"))
    _ = province.accept(bridge, 2, offer_one_crew(province))
    closing = province.setting_open(bridge, false)
    wait(14h - 1m)  // It's now 6:59, and the crew reports at 7:00.
    expect province.eva.send(closing) fails e
      and e.message == "A crew is due here on Tue, Mar 2. Call it off first."
    wait(1m)
    province.eva.send(closing)
    expect province.bato.committed() == 5
  })
}

test "a town withdraws only what's uncommitted, until the crew is called off" with scenarios {
  play(() => {
    province = Province()
    crew = province.accept(province.post(province.digging("Bridge")), 2, offer_one_crew(province))
    (ben, laborers) = (province.bato.client, province.bato.lot(2, :laborer))
    expect ben.send(Server.offers.withdraw(laborers, Seen.of(5), 2)) fails e
      and e.message == "Crews have 4 of the 5 that you offered, so you can withdraw 1 at most."
    if each(true, false) {
      ben.send(Server.offers.withdraw(laborers, Seen.of(5), 1))
    } else {
      _ = ben.send(Server.offers.withdraw_onward(laborers))
    }

    expect province.bato.offers().map(it => (it.offered, it.committed)) == [(1, 1), (4, 4)]
    province.eva.send(Server.crews.call_off(crew))
    ben.send(Server.offers.withdraw(laborers, Seen.of(4), 4))
    expect province.bato.offers().map(it => (it.offered, it.committed)) == [(1, 0)]
  })
}

test "calling a crew off again doesn't free parts that another crew now has" with scenarios {
  play(() => {
    province = Province()
    parts = offer_one_crew(province)
    crew = province.accept(province.post(province.digging("Bridge")), 2, parts)
    province.eva.send(Server.crews.call_off(crew))
    _ = province.accept(province.post(province.digging("Road")), 2, parts)
    province.admin.send(Server.crews.call_off(crew))
    expect province.bato.committed() == 5 and province.viga.committed() == 1
  })
}

test "nobody accepts or calls off a crew for a past date, and a coordinator never does"
    with scenarios {
  play(() => {
    province = Province()
    bridge = province.post(province.digging("Bridge"))
    calling_off = Server.crews.call_off(province.accept(bridge, 2, offer_one_crew(province)))
    accepting = province.accepting(bridge, 2, offer_one_crew(province), number: 2)
    expect province.bato.client.send(accepting) fails e and e.kind is :forbidden
    expect province.bato.client.send(calling_off) fails e and e.kind is :forbidden
    wait(31h)
    expect province.eva.send(accepting) fails e and e.message == "Tue, Mar 2 has already passed."
    expect province.eva.send(calling_off) fails e and e.message == "Tue, Mar 2 has already passed."
  })
}
