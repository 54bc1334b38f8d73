import random
import test_tabs { css }
import server/scenarios { TestClient, anonymous, becomes_true, checkpoint }
import ../share/roles { Role }
import ./account { joined, mailed_code, signed_in }
import ./main { play }
import ./people
import ./reset
import ./starting_points { Repairs }
import ./towns

// Returns someone whom the admin has invited, and their account's id. `name` begins their address,
// and is what the board calls them unless there's a `full_name`.
pub fn invited(
  name: Str,
  role: Role = :engineer,
  town_id: Text? = none,
  full_name: Text? = none,
) -> (TestClient, Text) {
  (admin, since) = (signed_in("admin"), checkpoint())
  admin.send(Server.people.invite(full_name else name, "{name}@example.com", Post {
    role,
    town_id,
  }))

  anonymous().send(Server.reset.set_password(mailed_code(name, since), "a-password"))
  (signed_in(name), id_of(admin, name))
}

pub fn id_of(staff: TestClient, name: Str) -> Text {
  everyone = staff.send(Server.people.list())
  copy (everyone.first_where(it => it.email == "{name}@example.com") else panic("not listed")).id
}

test "an admin invites a coordinator, makes them an engineer, and disables them"
    with scenarios, test_tabs {
  play(() => {
    admin = signed_in("admin")
    bato = admin.send(Server.towns.add("Bato"))
    (office, since) = (admin.open_tab("/people"), checkpoint())
    office.click("Invite someone")
    office.type("Their name", "ann")
    office.type("Their email", "ann@example.com")
    office.type("Their town", "Bato")
    office.click("Invite")
    anonymous().send(Server.reset.set_password(mailed_code("ann", since), "a-password"))

    ann = signed_in("ann")
    expect ann.send(Server.account.me()).town_id == bato
    expect office.texts(css("td.post")) == ["Admin", "Coordinator for Bato"]
    office.click("Manage ann@example.com")
    office.click("Change role")
    office.type("Their role", "Engineer")
    office.click("Save")
    expect ann.send(Server.account.me()).town_id is none
    expect office.texts(css("td.post")) == ["Admin", "Engineer"]
    office.click("Manage ann@example.com")
    office.click("Disable")
    expect ann.send(Server.account.me()) fails e and e.kind is :signed_out
  })
}

test "a withdrawn invitation leaves no trace, its link is dead, and its address is free"
    with scenarios, test_tabs {
  play(() => {
    (office, since) = (Repairs().province.admin.open_tab("/towns"), checkpoint())
    office.type("New town", "Baras")
    office.click("Add town")
    office.click("People")
    office.click("Invite someone")
    office.type("Their name", "Ann")
    office.type("Their email", "ann@example.com")
    office.type("Their town", "Baras")
    office.click("Invite")
    code = mailed_code("ann", since)
    expect office.is_visible(css("td", text: "Ann Invited"))
    office.click("Towns")
    expect office.texts(css("td"))[..2] == ["Baras", "Ann"]

    office.click("People")
    office.click("Manage ann@example.com")
    office.click("Withdraw invitation")
    expect not office.screen().contains("Ann") and not office.screen().contains("ann@example.com")
    office.click("Towns")
    expect office.texts(css("td"))[..2] == ["Baras", "Nobody yet"]
    expect anonymous().send(Server.reset.set_password(code, "a-password")) fails e
      and e.kind is :invalid
    expect invited("ann", :engineer).0.send(Server.account.me()).title == "Engineer"
  })
}

test "someone who joins sees nothing until an admin lets them in" with scenarios, test_tabs {
  play(() => {
    (ann, office) = (joined("ann"), signed_in("admin").open_tab("/people"))
    tab = ann.open_tab("/")
    expect tab.is_visible("An admin hasn't let you in yet.")
    expect ann.send(Server.towns.list()) fails e and e.kind is :forbidden
    office.click("Let ann@example.com in")
    office.type("Their role", "Engineer")
    office.click("Save")
    expect becomes_true(15s, () => tab.is_visible(css(".brand")))
  })
}

test "a coordinator who is disabled is no longer their town's contact" with scenarios {
  play(() => {
    admin = signed_in("admin")
    (_, ben_id) = invited("ben", :coordinator, admin.send(Server.towns.add("Bato")))
    admin.send(Server.people.set_disabled(ben_id, true))
    expect admin.send(Server.towns.summaries())[0].coordinators.is_empty()
  })
}

test "someone who is disabled isn't made a town's contact until they're enabled"
    with scenarios, test_tabs {
  play(() => {
    admin = signed_in("admin")
    (_, ben_id) = invited("ben", :coordinator, admin.send(Server.towns.add("Bato")))
    admin.send(Server.people.set_disabled(ben_id, true))
    office = admin.open_tab("/people")
    office.click("Manage ben@example.com")
    office.click("Change role")
    office.type("Their role", "Town coordinator")
    office.type("Their town", "Bato")
    office.click("Save")
    expect admin.send(Server.towns.summaries())[0].coordinators.is_empty()
    expect office.is_visible("Enable their account first.")

    office.click("Cancel")
    expect not office.is_visible("Let ben@example.com in")
    office.click("Manage ben@example.com")
    office.click("Enable")
    expect office.is_visible("Let ben@example.com in")
  })
}

test "whatever an admin does to accounts, a town's contacts are its enabled coordinators" (
  seed: u64,
) with scenarios {
  play(() => {
    var rng = random.new(seed)
    admin = signed_in("admin")
    town_ids = [admin.send(Server.towns.add("Bato")), admin.send(Server.towns.add("Viga"))]
    _ = invited("ben")
    for _ in 0..40 {
      others = admin.send(Server.people.list()).filter(it => it.may_change)
      Person { id, post, .. } = others[rng.below(others.size)]
      drawn = Post { role: Role.all[rng.below(Role.all.size)], town_id: town_ids[rng.below(2)] }
      reply = match rng.below(6) {
        0 => admin.post_call(Server.people.invite("cy", "cy@example.com", drawn))
        1 => admin.post_call(Server.people.withdraw(id))
        2..=3 => admin.post_call(Server.people.set_disabled(id, rng.below(2) == 0))
        else => admin.post_call(Server.people.set_post(id, Edit.of(post, drawn)))
      }

      expect reply.status() < 500
      able = admin.send(Server.people.list())
        .filter(it => it.post.role is :coordinator and not it.is_disabled)
      for summary in admin.send(Server.towns.summaries()) {
        expect summary.coordinators.map(it => it.name).sorted()
          == able.filter(it => it.post.town_id == summary.town.id).map(it => it.name).sorted()
      }
    }
  })
}

test "a coordinator has to have a town that exists" with scenarios {
  play(() => {
    post = Post { role: :coordinator, town_id: each(none, some("nowhere")) }
    expect signed_in("admin").send(Server.people.invite("cy", "cy@example.com", post)) fails e
      and e.message == "Choose the town that they coordinate."
  })
}

test "an engineer can't invite anyone, give a role or disable an account" with scenarios {
  play(() => {
    ((ann, ann_id), (_, bo_id)) = (invited("ann"), invited("bo"))
    inviting = Server.people.invite("cy", "cy@example.com", Post { role: :engineer })
    expect ann.send(inviting) fails e and e.kind is :forbidden
    promotion = Edit.of(Post { role: :engineer }, Post { role: :admin })
    expect ann.send(Server.people.set_post(ann_id, promotion)) fails e and e.kind is :forbidden
    expect ann.send(Server.people.set_disabled(bo_id, true)) fails e and e.kind is :forbidden
  })
}

test "an admin can disable another, even the first, but not themselves" with scenarios {
  play(() => {
    ((ann, ann_id), first) = (invited("ann", :admin), signed_in("admin"))
    ann.send(Server.people.set_disabled(id_of(ann, "admin"), true))
    expect first.send(Server.people.list()) fails e and e.kind is :signed_out
    expect ann.send(Server.people.set_disabled(ann_id, true)) fails e and e.kind is :forbidden
  })
}
