import test_tabs { css }
import server/scenarios { becomes_true, wait }
import ../share/consent { Stance }
import ./book { Person }
import ./main { play }
import ./office { Office, race, usual_order, with_first }
import ./ranking
import ./relatives
import ./screens { move_up }

// A brother has authorized a cremation and a viewing. A niece hasn't been asked.
fn authorized_by_brother() -> Office {
  office = Office()
  office.list([("Sam", "sibling"), ("Nia", "niece")])
  office.arrange("Cremation")
  office.arrange("Viewing")
  office.answer("Sam", :consents, [0, 1])
  office
}

const refusal = "Cremation isn't authorized, so it hasn't been marked as carried out. Still needs the consent of Cal."

test "a closer relative suspends every authorization that isn't carried out" with scenarios {
  play(() => {
    office = authorized_by_brother()
    office.arrange("Embalming")
    office.arrange("Flowers")
    office.answer("Sam", :consents, [2])
    office.director.send(office.marking(2))
    office.list([("Cal", "child")])
    expect office.statuses() == [:suspended, :suspended, :carried_out, :awaiting]
    expect office.history()[0]
      == "Added Cal (Adult child).\nCremation is suspended.\nViewing is suspended."
  })
}

test "it's suspended even though the director's screen still shows it as ready"
    with scenarios, test_tabs {
  play(() => {
    office = authorized_by_brother()
    tab = office.directors_tab()
    tab.click("Carry out Cremation")
    tab.set_network(:late_request(5s))
    tab.click("Mark as carried out")
    expect tab.texts(css(".badge")) == ["Ready", "Ready"]
    office.list([("Cal", "child")])
    wait(30s)
    expect tab.is_visible(refusal)
    expect office.statuses() == [:suspended, :suspended]
  })
}

test "a director who is about to confirm is told, and sees why" with scenarios, test_tabs {
  play(() => {
    office = authorized_by_brother()
    tab = office.directors_tab()
    tab.click("Carry out Cremation")
    office.list([("Cal", "child")])
    expect becomes_true(15s, () => tab.is_disabled("Mark as carried out"))
    expect tab.is_visible("This is no longer authorized. Still needs the consent of Cal.")
    tab.click("Cancel")
    expect tab.texts(css(".badge")) == ["Suspended", "Suspended"]
    expect tab.texts(css(".suspension p"))[0] == "Added Cal (Adult child)."
    expect not tab.is_visible("Carry out Cremation")
  })
}

test "if both happen at once, it's either carried out first or refused" with scenarios {
  play(() => {
    office = authorized_by_brother()
    adding = Server.relatives.add(office.id, Person { name: "Cal", kinship: "child" })
    race([(office.director, office.marking()), (office.ann, adding)])
    expect office.history()[0].starts_with("Added Cal")
    was_in_time = office.history()[1].starts_with("Marked Cremation")
    expect office.statuses() == [if was_in_time { :carried_out } else { :suspended }, :suspended]
  })
}

test "the newcomer's answer settles a suspension" with scenarios {
  play(() => {
    office = authorized_by_brother()
    office.list([("Cal", "child")])
    office.answer("Cal", :objects, [1])
    if each(some(Stance.consents), some(:steps_aside), none) is some(stance) {
      office.answer("Cal", stance)
    } else {
      office.miss("Cal")
      office.pass_over_early("Cal")
    }

    expect office.statuses() == [:ready, :opposed] and office.file().arrangements[0].remark is none
    expect office.history()[0].ends_with("\nCremation is authorized.")
  })
}

test "a newcomer is compared with those who decide each arrangement" with scenarios {
  play(() => {
    office = authorized_by_brother()
    office.answer("Sam", :steps_aside, [1])
    office.answer("Nia", :consents, [1])
    office.list([("Gus", "grandchild")])
    expect office.statuses() == [:ready, :suspended]
  })
}

test "any other change that takes the majority away suspends it too" with scenarios {
  play(() => {
    office = authorized_by_brother()
    match each(0..4) {
      0 => office.list([("Sue", "sibling")])
      1 => _ = office.ann.send(office.correcting("Nia", it => { it.other_kinship = "agent" }))
      2 => office.remove("Sam", "A friend")
      else => office.director.send(Server.ranking.reorder(usual_order(), with_first("niece")))
    }

    expect office.statuses() == [:suspended, :suspended]
  })
}

test "a director sees whose decisions a new order would hand over" with scenarios, test_tabs {
  play(() => {
    office = authorized_by_brother()
    office.list([("Gus", "grandchild")])
    office.director.send(office.marking(1))
    tab = office.director.open_tab("/ranking")
    move_up(tab, "Parent")
    expect tab.is_visible("It wouldn't change who decides any open arrangement.")
    move_up(tab, "Adult grandchild")
    expect tab.texts(css(".handovers strong")) == ["Cremation for Walter Hale"]
    expect tab.is_visible("From Sam to Gus") and office.statuses() == [:ready, :carried_out]
    tab.click("Save this order")
    expect office.history()[0]
      == "Changed the ranking, which changes who decides.\nCremation is suspended."
  })
}
