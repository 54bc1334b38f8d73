import calls { Edit, Seen }
import server/access_test { Customer }
import server/request_search
import server/scenarios { TestClient, anonymous }
import server/two_worlds
import ../share/days { march }
import ../share/site_details { Line, SiteDetails }
import ./account { joined, signed_in }
import ./crews { Pick, Request }
import ./main { play }
import ./offers
import ./people { Post, invited }
import ./province { Hall, digging_in }
import ./sites
import ./towns
import ./reminders
import ./phones

// This finds each export by itself, and fails if it lets in a role that `set_up_users` says it
// shouldn't. Everyone who has been let in shares one board.
test "each route refuses the roles that may not use it" with scenarios {
  set_time_limit(5m)
  access_test.run(play, set_up_users, [:shared("/*")])
}

// This sends made-up calls, moves the clock and restarts the server. It fails on a panic, or if a
// mutation leaves it to the store's rules to refuse something. Each seed takes about half a minute.
test "no request breaks a rule" with scenarios {
  set_time_limit(10m)
  request_search.run(play, u8(each(0..4)), set_up_users)
}

// This plays a scene twice, changing only a secret, and fails if any route then sends an outsider
// something different.
test "only an admin can tell what a member's email address is" with scenarios {
  set_time_limit(5m)
  two_worlds.run(play, worlds => {
    (admin, (bo, _)) = (signed_in("admin"), invited("bo"))
    do_some_work(bo, Hall { id: admin.send(Server.towns.add("Bato")), client: admin })
    _ = worlds.secretly_either(
      owner: admin,
      outsiders: [bo, anonymous()],
      () => admin.post_call(Server.people.invite("Ann", "ann@example.com", Post {
        role: :engineer,
      })),
      () => admin.post_call(Server.people.invite("Ann", "amy@example.com", Post {
        role: :engineer,
      })),
    )
  })
}

// Each role's list has what it may use after `except`, so a route that's added later is refused
// too.
const not_if_waiting = """
  /_calls/* except /_calls/account/join /_calls/account/sign_in /_calls/account/change_password
  /_calls/reset/* /_calls/session /_calls/sign_out
  """

const for_everyone = """
  /_calls/account/me /_calls/towns/list /_calls/towns/one
  /_calls/sites/list /_calls/sites/one /_calls/offers/week /_calls/board/*
  /_calls/rosters/* /_calls/towns/summaries /_calls/phones/* /_calls/forecasts/*
  /_calls/reminders/*
  """

// This is called for each of two names, on one server.
fn set_up_users(name: Str) -> Customer {
  admin = signed_in("admin")
  town_id = admin.send(Server.towns.add(name))
  (coordinator, _) = invited(name, :coordinator, town_id)
  (engineer, _) = invited("engineer-{name}")
  do_some_work(engineer, Hall { id: town_id, client: coordinator })
  for client in [coordinator, engineer] {
    _ = client.send(Server.phones.set(Edit.of(none, "0917 555 0101")))

    // so that it can be replayed
    _ = client.send(Server.phones.set(Edit.of("0917 555 0101", none)))
  }

  (leaver, leaver_id) = invited("left-{name}")
  move = Edit.of(Post { role: :engineer }, Post { role: :coordinator, town_id })
  _ = admin.send(Server.people.set_post(leaver_id, move))
  admin.send(Server.people.set_disabled(leaver_id, true))
  admin.send(Server.people.invite(name, "asked-{name}@example.com", Post { role: :engineer }))
  (signed_out, _) = invited("old-{name}")
  expect signed_out.post("/_calls/sign_out", "").status() == 204
  Customer {
    people: [copy coordinator],
    staff: [admin, copy engineer],
    staff_only: ["/_calls/people/*", "/_calls/sample/load"],
    refused: [
      (signed_out, for_everyone),
      (leaver, not_if_waiting),
      (joined("new-{name}"), not_if_waiting),
      (coordinator, "{not_if_waiting} {for_everyone} /_calls/offers/*"),
      (
        engineer,
        "{not_if_waiting} {for_everyone} /_calls/sites/* /_calls/crews/* /_calls/proposals/*",
      ),
    ],
  }
}

// Sends the calls whose arguments have to agree, which the tests can't make up by themselves.
fn do_some_work(engineer: TestClient, hall: Hall) {
  details = digging_in(hall.id, "Bridge")
  site_id = engineer.send(Server.sites.post(details))
  _ = engineer.send(Server.sites.update(site_id, Edit.of(details, digging_in(hall.id, "Road"))))
  for is_open in [false, true] {
    site = engineer.send(Server.sites.one(site_id)).site
    engineer.send(Server.sites.set_open(Seen.of(site), is_open))
  }

  hall.offer(2, [(3, :excavator), (3, :operator), (13, :laborer)])
  hall.client.send(Server.offers.withdraw(hall.lot(2, :laborer), Seen.of(13), 1))
  hall.offer(2, [(1, :laborer)])  // so that the withdrawal works again if it's replayed
  request = Request { site_id, date: march(2), needs: details.needs, number: 1 }
  parts = hall.parts([(1, :excavator), (1, :operator), (4, :laborer)])
  first = engineer.send(Server.crews.accept(Seen.of(request), parts))
  share = hall.share([(1, :excavator), (1, :operator), (4, :laborer)])
  second = Pick { date: march(2), beside: [first], shares: [share] }
  _ = engineer.send(Server.crews.accept_together(site_id, details.needs, [second]))

  for place in ["School", "Chapel"] {
    seen = engineer.send(Server.sites.one(site_id)).site.details
    moved = SiteDetails { ..seen, meeting_place: Line(place) }
    _ = engineer.send(Server.sites.update(site_id, Edit.of(seen, moved)))
    if place == "School" {
      reminder = engineer.send(Server.reminders.mine())[0]
      engineer.send(Server.reminders.dismiss(site_id, Seen.of(reminder.edit_id)))
    }
  }
}
