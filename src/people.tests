import test_tabs { open_tab }
import server/scenarios { TestClient, anonymous, checkpoint, start }
import ./account { mailed_code, signed_in }
import ./main { play }
import ./people
import ./reset
import ./roles { Role }

// Returns someone whom the admin has invited, and their account's id.
pub fn invited(name: Str, role: Role = :engineer) -> (TestClient, Text) {
  (admin, since) = (signed_in("admin"), checkpoint())
  admin.send(Server.people.invite(name, "{name.lower_ascii()}@example.com", role))
  anonymous().send(Server.reset.set_password(mailed_code(name, since), "a-password"))
  (signed_in(name), id_of(admin, name))
}

pub fn id_of(staff: TestClient, name: Str) -> Text {
  everyone = staff.send(Server.people.list())
  copy (everyone.first_where(it => it.name == name) else panic("not listed")).id
}

test "an admin invites someone as a lead, demotes them, and disables them"
    with scenarios, test_tabs {
  play(() => {
    (office, since) = (signed_in("admin").open_tab("/"), checkpoint())
    office.click("People")
    office.type("Their name", "ann")
    office.type("Their email", "ann@example.com")
    office.type("Their role", "lead")
    office.click("Invite")
    anonymous().send(Server.reset.set_password(mailed_code("ann", since), "a-password"))

    ann = signed_in("ann")
    expect ann.send(Server.people.list()).size == 2
    office.click("Change ann@example.com")
    office.click("Make engineer")
    expect ann.send(Server.people.list()) fails e and e.kind is :forbidden
    office.click("Change ann@example.com")
    office.click("Disable")
    expect ann.send(Server.people.list()) fails e and e.kind is :signed_out
  })
}

test "a lead can't give a role, or change their equals or an admin" with scenarios {
  play(() => {
    ((ann, _), _) = (invited("ann", :lead), invited("bo", :lead))
    inviting = Server.people.invite("cy", "cy@example.com", :lead)
    expect ann.send(inviting) fails e and e.kind is :forbidden
    for person in ann.send(Server.people.list()) {
      expect ann.send(Server.people.set_disabled(person.id, true)) fails e and e.kind is :forbidden
    }
  })
}

test "an admin can disable another, even the first, but not themselves" with scenarios {
  play(() => {
    ((ann, ann_id), first) = (invited("ann", :admin), signed_in("admin"))
    ann.send(Server.people.set_disabled(id_of(ann, "Admin"), true))
    expect first.send(Server.people.list()) fails e and e.kind is :signed_out
    expect ann.send(Server.people.set_disabled(ann_id, true)) fails e and e.kind is :forbidden
  })
}

test "each admin that ADMIN_EMAIL adds has a name of their own" with scenarios {
  play(() => {
    signed_in("admin").send(Server.people.invite("admin 2", "ann@example.com", :engineer))
    for login in ["second", "third"] { start(["ADMIN_EMAIL={login}@example.com"]) }
    expect signed_in("third").send(Server.people.list()).map(it => it.name)
      == ["Admin", "admin 2", "Admin 3", "Admin 4"]
  })
}

// Either would take away or change the name that's shown on their ballots.
test "someone who has joined can't be invited again, or have their invitation withdrawn"
    with scenarios {
  play(() => {
    ((lea, _), (bo, bo_id)) = (invited("Lea", :lead), invited("Bo"))
    expect lea.send(Server.people.invite("Not Bo", "bo@example.com", :engineer)) fails _
    expect lea.send(Server.people.withdraw(bo_id)) fails _
    expect bo.send(Server.account.my_name()) == "Bo"
  })
}

test "a lead invites and disables an engineer, but can't take over an admin's invitation"
    with scenarios {
  play(() => {
    lea = invited("Lea", :lead).0
    signed_in("admin").send(Server.people.invite("Di", "di@example.com", :admin))
    expect lea.send(Server.people.invite("Di", "di@example.com", :engineer)) fails e
      and e.kind is :forbidden
    expect lea.send(Server.people.withdraw(id_of(lea, "Di"))) fails e and e.kind is :forbidden

    lea.send(Server.people.invite("Bo", "bo@example.com", :engineer))
    lea.send(Server.people.withdraw(id_of(lea, "Bo")))
    lea.send(Server.people.set_disabled(invited("Bo").1, true))
    listed = lea.send(Server.people.list()).map(it => (it.name, it.role, it.is_disabled))
    expect listed.has(("Di", :admin, false))
      and listed.has(("Bo", :engineer, true))
      and listed.size == 4
  })
}
