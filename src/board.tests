import server/scenarios { wait }
import ../share/days { march }
import ../share/site_details { SiteDetails }
import ./main { play }
import ./province { Province, recipe }

// On March 2 there's one crew for Bridge, which is urgent and wants two. Road wants the same parts,
// and Canal wants masons whom nobody has offered.
pub fn busy_province() -> Province {
  province = Province()
  masonry = recipe([(2, :mason), (7, :laborer)])
  _ = province.post(SiteDetails {
    ..province.digging("Canal"),
    priority: :routine,
    needs: masonry,
    crew_days: 1,
  })

  _ = province.post(SiteDetails {
    ..province.digging("Road"),
    town_id: province.viga.id,
    crews_a_day: 1,
  })

  _ = province.post(SiteDetails { ..province.digging("Bridge"), priority: :urgent })
  province.bato.offer(2, [(3, :excavator), (3, :laborer)])
  province.viga.offer(2, [(1, :operator), (7, :laborer)])
  province.viga.offer(3, [(5, :operator)])
  province
}

test "offers combine across towns, and never across dates" with scenarios {
  play(() => {
    shown = busy_province().eva.send(Server.board.day(march(2)))
    expect shown.week.map(it => it.crews.ready) == [0, 1, 0, 0, 0, 0, 0]
    expect shown.sites.map(it => "{it.name}: {kinds.describe(it.missing)}")
      == ["Bridge: 1 operator", "Road: 1 operator", "Canal: 2 masons and 1 laborer"]
    expect shown.sites.map(it => it.can_go_first) == [false, true, false]
  })
}

test "nothing is ready or missing on a date that has passed" with scenarios {
  play(() => {
    eva = busy_province().eva
    wait(31h)
    shown = eva.send(Server.board.day(march(2)))
    expect shown.today == march(3) and shown.sites.is_empty() and shown.pieces.is_empty()
  })
}

test "the board opens at either end of the calendar" with scenarios {
  play(() => {
    date = Date.parse(each("0000-01-01", "9999-12-31"))
    expect busy_province().eva.send(Server.board.day(date)).week.any(it => it.date == date)
  })
}
