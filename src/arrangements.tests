import test_tabs { css }
import server/scenarios { wait }
import ./main { play }
import ./office { day, Office }

test "a new arrangement shows who decides it, as relatives are listed" with scenarios, test_tabs {
  play(() => {
    office = Office()
    tab = office.anns_tab()
    tab.click("Add an arrangement")
    tab.type("Arrangement", "Cremation")
    tab.click("Add")
    expect tab.texts(css(".badge")) == ["Nobody to decide"]
    expect tab.is_visible("List the relatives to see who decides.")

    office.list([("Sam", "sibling"), ("Cal", "child"), ("Dee", "child"), ("Eli", "child")])
    wait(5s)
    expect tab.texts(css(".badge")) == ["Awaiting consent"]
    expect tab.texts(css(".entitled strong")) == ["Cal", "Dee", "Eli"]
    expect tab.is_visible("Still needs 2 consents from among Cal, Dee and Eli.")
    expect tab.is_visible("1 further in line, with no say for now")
  })
}

test "a date that has passed is pointed out, and one before the death is refused"
    with scenarios, test_tabs {
  play(() => {
    office = Office()
    office.arrange("Burial")
    tab = office.anns_tab()
    tab.click("More for Burial")
    tab.click("Edit")
    tab.type("Planned for", "2027-02-25")
    tab.click("Save")
    expect tab.is_visible("It can't be planned for before the date of death.")
    (typed, shown) = each(("2027-02-26", "Feb 26, 2027 (passed)"), ("2027-03-01", "Mar 1, 2027"))
    tab.type("Planned for", typed)
    tab.click("Save")
    expect tab.is_visible(shown)
  })
}

test "the same thing can only be asked again once it's been withdrawn" with scenarios, test_tabs {
  play(() => {
    office = Office()
    office.arrange("Burial")
    expect office.arrange("burial") fails e
      and e.message == "This family is already being asked about Burial."
    tab = office.anns_tab()
    tab.click("More for Burial")
    tab.click("Withdraw")
    tab.type("Reason", "Wrong cemetery")
    tab.click("Withdraw it")
    expect tab.texts(css(".badge")) == ["Withdrawn"]
      and tab.has_text(css(".closed"), "Wrong cemetery")

    dated = Plan { title: "Burial", planned_for: day("2027-03-05") }
    expect office.ann.send(office.replanning(0, dated)) fails e
      and e.message == "Burial has been withdrawn."
    office.arrange("Burial")
  })
}

test "an arrangement that has changed isn't withdrawn from an old screen" with scenarios {
  play(() => {
    (office, burial) = (Office(), Plan { title: "Burial" })
    office.arrange("Burial")
    _ = office.ann.send(office.replanning(0, Plan { title: "Cremation" }))
    expect office.director.send(
      Server.arrangements.withdraw(office.id, 0, Seen.of(burial), "No")
    ) fails e and e.code == "changed_elsewhere"
  })
}
