import test_tabs { css, open_tab }
import server/scenarios { TestClient, anonymous, checkpoint }
import ./account { mailed_code, sign_in_by_form, signed_in }
import ./main { play }
import ./office { awaiting_mary }
import ./people
import ./reset
import ./roles { Role }

// Returns someone whom the director has invited, and their account's id.
pub fn invited(name: Str, role: Role = :staff) -> (TestClient, Text) {
  (admin, since) = (signed_in("admin"), checkpoint())
  admin.send(Server.people.invite(name, "{name}@example.com", role))
  anonymous().send(Server.reset.set_password(mailed_code(name, since), "a-password"))
  (signed_in(name), id_of(admin, name))
}

fn id_of(staff: TestClient, name: Str) -> Text {
  everyone = staff.send(Server.people.list())
  copy (everyone.first_where(it => it.email == "{name}@example.com") else panic("not listed")).id
}

test "a director invites another, demotes them, and disables them" with scenarios, test_tabs {
  play(() => {
    (office, since) = (signed_in("admin").open_tab("/account"), checkpoint())
    office.click("People")
    office.type("Their name", "ann")
    office.type("Their email", "ann@example.com")
    office.type("Their role", "director")
    office.click("Invite")
    anonymous().send(Server.reset.set_password(mailed_code("ann", since), "a-password"))

    ann = signed_in("ann")
    expect ann.send(Server.account.my_role()) is :director
    office.click("More for ann@example.com")
    office.click("Make staff")
    expect ann.send(Server.account.allowed()) == [:keep_book]
    office.click("More for ann@example.com")
    office.click("Disable")
    expect ann.send(Server.account.allowed()) fails e and e.kind is :signed_out
  })
}

test "staff can't see the accounts, invite anyone, give a role or disable anyone" with scenarios {
  play(() => {
    ((ann, _), (_, bo_id)) = (invited("ann"), invited("bo", each(:waiting, :staff, :director)))
    inviting = Server.people.invite("cy", "cy@example.com", :waiting)
    expect ann.send(inviting) fails e and e.message == "Only a director can manage accounts."
    expect ann.send(Server.people.list()) fails e and e.kind is :forbidden
    expect ann.send(Server.people.set_role(bo_id, :staff)) fails e and e.kind is :forbidden
    expect ann.send(Server.people.set_disabled(bo_id, true)) fails e and e.kind is :forbidden
  })
}

test "a director can disable another, even the first, but not themselves" with scenarios {
  play(() => {
    ((ann, ann_id), first) = (invited("ann", :director), signed_in("admin"))
    ann.send(Server.people.set_disabled(id_of(ann, "admin"), true))
    expect first.send(Server.people.list()) fails e and e.kind is :signed_out
    expect ann.send(Server.people.set_disabled(ann_id, true)) fails e and e.kind is :forbidden
  })
}

test "only a director withdraws an invitation, which ends its link" with scenarios, test_tabs {
  play(() => {
    (office, since) = (awaiting_mary(), checkpoint())
    office.director.send(Server.people.invite("Bo", "bo@example.com", :staff))
    code = mailed_code("bo", since)
    expect office.ann.send(Server.people.withdraw(id_of(office.director, "bo"))) fails e
      and e.message == "Only a director can manage accounts."

    tab = office.director.open_tab("/people")
    expect tab.texts(css(".list strong")).sorted() == ["Bo", "Director", "ann"]
    for step in ["More for bo@example.com", "Withdraw the invitation"] { tab.click(step) }
    expect tab.texts(css(".list strong")).sorted() == ["Director", "ann"]
    expect anonymous().send(Server.reset.set_password(code, "a-password")) fails e
      and e.message == "This link has been used or has expired."
    expect anonymous().send(Server.account.sign_in("bo@example.com", "a-password")) fails e
      and e.message == "Those details don't match an account."
  })
}

test "someone who is enabled again has her password, her role and the book"
    with scenarios, test_tabs {
  play(() => {
    office = awaiting_mary()
    (people_tab, anns) =
      (office.director.open_tab("/people"), open_tab("/families/{office.id}", browser: "Ann's"))
    for step in ["More for ann@example.com", "Disable"] { people_tab.click(step) }
    sign_in_by_form(anns, "ann", "a-password")
    expect anns.texts(css("[role=alert]")) == ["That account has been disabled."]

    for step in ["More for ann@example.com", "Enable"] { people_tab.click(step) }
    sign_in_by_form(anns, "ann", "a-password")
    expect anns.texts(css("h1")) == ["Walter Hale"]
      and anns.texts(css(".whoami small")) == ["staff"]
  })
}
