import test_tabs
import server/scenarios { TestClient, anonymous, checkpoint }
import ./account { mailed_code, signed_in }
import ./main { play }
import ./people
import ./reset
import ./roles { Role }

// Returns someone whom the director has invited, and their account's id.
pub fn invited(name: Str, role: Role = :staff) -> (TestClient, Text) {
  (admin, since) = (signed_in("admin"), checkpoint())
  admin.send(Server.people.invite(name, "{name}@example.com", role))
  anonymous().send(Server.reset.set_password(mailed_code(name, since), "a-password"))
  (signed_in(name), id_of(admin, name))
}

fn id_of(staff: TestClient, name: Str) -> Text {
  everyone = staff.send(Server.people.list())
  copy (everyone.first_where(it => it.email == "{name}@example.com") else panic("not listed")).id
}

test "a director invites another, demotes them, and disables them" with scenarios, test_tabs {
  play(() => {
    (office, since) = (signed_in("admin").open_tab("/account"), checkpoint())
    office.click("People")
    office.type("Their name", "ann")
    office.type("Their email", "ann@example.com")
    office.type("Their role", "director")
    office.click("Invite")
    anonymous().send(Server.reset.set_password(mailed_code("ann", since), "a-password"))

    ann = signed_in("ann")
    expect ann.send(Server.account.my_role()) is :director
    office.click("More for ann@example.com")
    office.click("Make staff")
    expect ann.send(Server.account.allowed()) == [:keep_book]
    office.click("More for ann@example.com")
    office.click("Disable")
    expect ann.send(Server.account.allowed()) fails e and e.kind is :signed_out
  })
}

test "staff can't see the accounts, invite anyone, give a role or disable anyone" with scenarios {
  play(() => {
    ((ann, _), (_, bo_id)) = (invited("ann"), invited("bo", each(:waiting, :staff, :director)))
    inviting = Server.people.invite("cy", "cy@example.com", :waiting)
    expect ann.send(inviting) fails e and e.message == "Only a director can manage accounts."
    expect ann.send(Server.people.list()) fails e and e.kind is :forbidden
    expect ann.send(Server.people.set_role(bo_id, :staff)) fails e and e.kind is :forbidden
    expect ann.send(Server.people.set_disabled(bo_id, true)) fails e and e.kind is :forbidden
  })
}

test "a director can disable another, even the first, but not themselves" with scenarios {
  play(() => {
    ((ann, ann_id), first) = (invited("ann", :director), signed_in("admin"))
    ann.send(Server.people.set_disabled(id_of(ann, "admin"), true))
    expect first.send(Server.people.list()) fails e and e.kind is :signed_out
    expect ann.send(Server.people.set_disabled(ann_id, true)) fails e and e.kind is :forbidden
  })
}
