import test_tabs { css, open_tab }
import server/scenarios { anonymous, becomes_true }
import ./account { join_by_form, signed_in }
import ./main { play }
import ./office { deceased, Office, widowed }

test "someone who joins sees the book only once a director lets them in" with scenarios, test_tabs {
  play(() => {
    expect anonymous().send(Server.families.list(Query {})) fails e and e.kind is :signed_out
    tab = open_tab("/families")
    join_by_form(tab, "ann")
    expect tab.texts(css("h1")) == ["A director has to let you in before you can use the book."]
    signed_in("admin").open_tab("/people").click("Let in ann@example.com")
    expect becomes_true(15s, () => tab.is_visible("No files have been opened yet."))
  })
}

test "staff open a file and correct it, and its history says who did" with scenarios, test_tabs {
  play(() => {
    tab = Office().ann.open_tab("/")
    tab.click("Open a file")
    tab.type("Name of the deceased", "Ida Mos")
    tab.type("Date of death", "2027-03-02")
    tab.click("Open the file")
    expect tab.is_visible("The date of death can't be in the future.")
    tab.type("Date of death", "2027-03-01")
    tab.click("Open the file")
    expect tab.texts(css("h1")) == ["Ida Mos"] and tab.is_visible("Died March 1, 2027")

    tab.click("Edit file")
    tab.type("Name of the deceased", "Ida Moss")
    tab.click("Save")
    tab.click("History")
    expect tab.texts(css(".history p")) == [
      "Changed the file to Ida Moss, who died on 2027-03-01.",
      "Opened the file of Ida Mos, who died on 2027-03-01.",
    ]
    expect tab.texts(css(".history small")).all(stamp => stamp.starts_with("ann · Mar 1, 2027"))
  })
}

test "one death has one file, but a namesake has another" with scenarios {
  play(() => {
    office = Office()
    refusal = "There's already a file for Walter Hale, who died that day."
    expect office.another_file(deceased("walter  hale")) fails e and e.message == refusal
    namesake = office.another_file(deceased("Walter Hale", "2026-01-01"))
    expect office.ann.send(namesake.correcting_file(deceased("Walter Hale"))) fails e
      and e.message == refusal
  })
}

test "a correction doesn't undo a colleague's" with scenarios {
  play(() => {
    office = Office()
    late = office.correcting_file(deceased("Wally Hale"))
    _ = office.director.send(office.correcting_file(deceased("Walt Hale")))
    expect office.ann.send(late) fails e and e.code == "changed_elsewhere"
    expect office.file().deceased.name == "Walt Hale"
  })
}

test "a correction can't move the death into the future" with scenarios {
  play(() => {
    office = Office()
    later = deceased("Walter Hale", each("2027-03-02", "9999-12-31"))
    expect office.ann.send(office.correcting_file(later)) fails e
      and e.message == "The date of death can't be in the future."
  })
}

test "once a relative has answered, only a director can change who has died" with scenarios {
  play(() => {
    (office, walter) = (widowed(), deceased("Walter Hale"))
    office.answer("Eve", :consents)
    noted = Deceased { ..walter, notes: "A veteran" }
    _ = office.ann.send(office.correcting_file(noted))

    other = each(deceased("Ida Moss"), deceased("Walter Hale", "2027-01-05"))
    changing = office.correcting_file(other)
    expect office.ann.send(changing) fails e
      and e.message == "Only a director can change who has died, once an answer is on record."
    expect office.director.send(changing) == other and office.statuses() == [:ready]
  })
}

test "once an attempt is logged, only a director can change who has died" with scenarios {
  play(() => {
    (office, walt) = (Office(), deceased("Walt Hale"))
    office.list([("Eve", "spouse")])
    _ = office.ann.send(office.correcting_file(walt))
    if each(true, false) { office.reach("Eve") } else { office.miss("Eve") }
    if each(false, true) { office.remove("Eve") }
    for other in [deceased("Ida Moss"), deceased("Walt Hale", "2027-01-05")] {
      expect office.ann.send(office.correcting_file(other)) fails e
        and e.message
          == "Only a director can change who has died, once an attempt to reach a relative is logged."
    }

    noted = Deceased { ..walt, notes: "A veteran" }
    expect office.ann.send(office.correcting_file(noted)) == noted
    ida = Deceased { ..deceased("Ida Moss", "2027-01-05"), notes: "A nurse" }
    expect office.director.send(office.correcting_file(ida)) == ida
  })
}

test "an answer from an old screen doesn't land on someone else's death" with scenarios {
  play(() => {
    office = widowed()
    late_consent = office.answering("Eve", :consents)
    other = each(deceased("Ida Moss"), deceased("Walter Hale", "2027-01-05"))
    _ = office.ann.send(office.correcting_file(other))
    expect office.ann.send(late_consent) fails e and e.code == "changed_elsewhere"
  })
}
