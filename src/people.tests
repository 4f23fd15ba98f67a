import test_tabs { css, open_tab }
import server/scenarios { TestClient, anonymous, becomes_true, checkpoint }
import ../share/fit { visit }
import ./account { join_by_form, joined, mailed_code, signed_in }
import ./main { play }
import ./people
import ./reset
import ./reviews { write_review }
import ./roles { Role }
import ./yards { add_yard }

// Returns someone whom the admin has invited, and their account's id. Their address is made from
// `name`, which is also how they're shown unless `shown_as` is given.
pub fn invited(name: Str, role: Role = :driver, shown_as: Str? = none) -> (TestClient, Text) {
  (admin, since) = (signed_in("admin"), checkpoint())
  admin.send(Server.people.invite(shown_as else name, "{name.lower_ascii()}@example.com", role))
  anonymous().send(Server.reset.set_password(mailed_code(name, since), "a-password"))
  (signed_in(name), id_of(admin, name.lower_ascii()))
}

pub fn driver(name: Str) -> TestClient { invited(name, :driver).0 }
pub fn dispatcher(name: Str) -> TestClient { invited(name, :dispatcher).0 }

pub fn id_of(staff: TestClient, name: Str) -> Text {
  everyone = staff.send(Server.people.list())
  copy (everyone.first_where(it => it.email == "{name}@example.com") else panic("not listed")).id
}

test "an admin invites someone as a dispatcher, demotes them, and disables them"
    with scenarios, test_tabs {
  play(() => {
    (office, since) = (signed_in("admin").open_tab("/account"), checkpoint())
    office.click("People")
    office.type("Their name", "ann")
    office.type("Their email", "ann@example.com")
    office.type("Their role", "dispatcher")
    office.click("Invite")
    anonymous().send(Server.reset.set_password(mailed_code("ann", since), "a-password"))

    ann = signed_in("ann")
    expect ann.send(Server.people.list()).size == 2
    office.click("Change ann@example.com")
    office.click("Make driver")
    expect ann.send(Server.people.list()) fails e and e.kind is :forbidden
    office.click("Change ann@example.com")
    office.click("Disable")
    expect ann.send(Server.people.list()) fails e and e.kind is :signed_out
  })
}

test "a dispatcher can't give a role, or change their equals or an admin" with scenarios {
  play(() => {
    ((ann, _), _) = (invited("ann", :dispatcher), invited("bo", :dispatcher))
    inviting = Server.people.invite("cy", "cy@example.com", :dispatcher)
    expect ann.send(inviting) fails e and e.kind is :forbidden
    for person in ann.send(Server.people.list()) {
      expect ann.send(Server.people.set_disabled(person.id, true)) fails e and e.kind is :forbidden
    }
  })
}

test "an admin can disable another, even the first, but not themselves" with scenarios {
  play(() => {
    ((ann, ann_id), first) = (invited("ann", :admin), signed_in("admin"))
    ann.send(Server.people.set_disabled(id_of(ann, "admin"), true))
    expect first.send(Server.people.list()) fails e and e.kind is :signed_out
    expect ann.send(Server.people.set_disabled(ann_id, true)) fails e and e.kind is :forbidden
  })
}

test "someone who joins sees no yards until a dispatcher lets them in" with scenarios, test_tabs {
  play(() => {
    dee = dispatcher("dee")
    _ = add_yard(dee, "Mill Lane")
    newcomer = open_tab("/")
    join_by_form(newcomer, "ann")
    expect newcomer.is_visible("A dispatcher has to let you in first.")
    expect not newcomer.received_text().contains("Mill Lane")

    dee.open_tab("/people").click("Let in ann@example.com")
    expect becomes_true(15s, () => newcomer.screen().contains("Mill Lane"))
    expect signed_in("ann").send(Server.account.me()).role is :driver
  })
}

test "nobody lets themselves in, and a late welcome doesn't demote anyone" with scenarios {
  play(() => {
    (ann, admin) = (joined("ann"), signed_in("admin"))
    letting_in = Server.people.let_in(id_of(admin, "ann"))
    for outsider in [copy ann, driver("bo")] {
      expect outsider.send(letting_in) fails e and e.kind is :forbidden
    }

    admin.send(Server.people.set_role(id_of(admin, "ann"), :dispatcher))
    admin.send(letting_in)
    expect ann.send(Server.account.me()).role is :dispatcher
  })
}

test "a dispatcher is offered only drivers to change, and turns a stranger away"
    with scenarios, test_tabs {
  play(() => {
    (mal, _) = (joined("mal"), driver("ann"))
    tab = dispatcher("dee").open_tab("/people")
    expect tab.texts(css("tbody td:nth-child(2)"))
      == ["Admin", "Driver", "Dispatcher", "Not let in"]
    expect not tab.is_visible("Change admin@example.com")
      and tab.texts(css("form option")) == ["Driver"]
    tab.click("Change ann@example.com")
    expect tab.texts(css("[role=menuitem]")) == ["Disable"]
    tab.press("escape")

    tab.click("Turn away mal@example.com")
    expect tab.count(css(".newcomer")) == 0
    expect mal.send(Server.account.me()) fails e and e.kind is :signed_out
  })
}

test "an invitation that's withdrawn can't be accepted" with scenarios, test_tabs {
  play(() => {
    (dee, since) = (dispatcher("dee"), checkpoint())
    dee.send(Server.people.invite("ann", "ann@example.com", :driver))
    accepting = Server.reset.set_password(mailed_code("ann", since), "a-password")
    tab = dee.open_tab("/people")
    tab.click("Change ann@example.com")
    tab.click("Withdraw invitation")
    expect not tab.is_visible("ann@example.com") and anonymous().send(accepting) fails _
  })
}

test "an invitation can't rename or remove a driver who has accepted theirs" with scenarios {
  play(() => {
    ((ann, ann_id), dee) = (invited("ann"), dispatcher("dee"))
    if each(false, true) {
      _ = write_review(ann, add_yard(ann, "Mill Lane"), visit(:easy, 12, :dark))
    }

    expect dee.send(Server.people.invite("Bo", "ann@example.com", :driver)) fails e
      and e.code == "taken"
    expect dee.send(Server.people.withdraw(ann_id)) fails e and e.code == "in_use"
    expect ann.send(Server.account.me()).name == "ann"
  })
}

test "inviting someone again corrects their name" with scenarios {
  play(() => {
    dee = dispatcher("dee")
    for name in ["Anne", "Ann"] {
      dee.send(Server.people.invite(name, "ann@example.com", :driver))
    }

    expect dee.send(Server.people.list()).filter(it => it.is_invited).map(it => it.name) == ["Ann"]
  })
}

test "only an admin enables an account, whoever disabled it" with scenarios, test_tabs {
  play(() => {
    ((_, ann_id), (_, cy_id)) = (invited("ann"), invited("cy"))
    (admin, dee) = (signed_in("admin"), dispatcher("dee"))
    admin.send(Server.people.set_disabled(ann_id, true))
    tab = dee.open_tab("/people")
    tab.click("Change cy@example.com")
    tab.click("Disable")
    for id in [ann_id, cy_id] {
      expect dee.send(Server.people.set_disabled(id, false)) fails e and e.kind is :forbidden
    }

    office = admin.open_tab("/people")
    for name in ["ann", "cy"] {
      expect not tab.is_visible("Change {name}@example.com")
      office.click("Change {name}@example.com")
      office.click("Enable")
      expect signed_in(name).send(Server.account.me()).role is :driver
    }
  })
}

// A new invitation to the same address would undo the admin's decision.
test "only an admin withdraws an invitation that's disabled" with scenarios, test_tabs {
  play(() => {
    (admin, dee) = (signed_in("admin"), dispatcher("dee"))
    dee.send(Server.people.invite("Bo", "bo2@example.com", :driver))
    id = id_of(admin, "bo2")
    admin.send(Server.people.set_disabled(id, true))
    expect dee.send(Server.people.withdraw(id)) fails e and e.kind is :forbidden
    expect not dee.open_tab("/people").is_visible("Change bo2@example.com")
    expect admin.send(Server.people.withdraw(id)) succeeds
  })
}

type Standpoint = has_joined | is_invited | drives
type Move = enable | disable | let_in | make_driver | invite | withdraw

test "no two moves by a dispatcher bring back an address that an admin disabled" with scenarios {
  set_time_limit(2m)
  (standpoint, first) = (each(Standpoint.all), each(Move.all))
  play(() => {
    (admin, dee) = (signed_in("admin"), dispatcher("dee"))
    inviting = Server.people.invite("Bo", "bo@example.com", :driver)
    match standpoint {
      :has_joined => _ = joined("bo")
      :is_invited => dee.send(inviting)
      :drives => _ = driver("bo")
    }

    id = id_of(admin, "bo")
    admin.send(Server.people.set_disabled(id, true))
    for move in Move.all.flat_map(second => [first, second]) {
      _ = match move {
        :enable => dee.post_call(Server.people.set_disabled(id, false))
        :disable => dee.post_call(Server.people.set_disabled(id, true))
        :let_in => dee.post_call(Server.people.let_in(id))
        :make_driver => dee.post_call(Server.people.set_role(id, :driver))
        :invite => dee.post_call(inviting)
        :withdraw => dee.post_call(Server.people.withdraw(id))
      }

      holders = admin.send(Server.people.list()).filter(it => it.email == "bo@example.com")
      expect holders.map(it => it.is_disabled) == [true]
    }
  })
}
