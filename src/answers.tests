import tasks
import test_tabs { BrowserTab, css }
import server/scenarios { wait }
import ./book { Plan }
import ./main { play }
import ./office { awaiting_mary, day, mary, Office }

// A widow, three children and a brother are asked about a cremation.
fn hales() -> Office {
  office = Office()
  office.list([
    ("Eve", "spouse"), ("Cal", "child"), ("Dee", "child"), ("Eli", "child"), ("Sam", "sibling"),
  ])
  office.arrange("Cremation")
  office
}

fn record_by_form(tab: BrowserTab, name: Str, stance: Stance) {
  tab.click("Record {name} on Cremation")
  tab.click(stance.label)
  tab.click("Record the answer")
}

test "the card follows each answer, from the widow to a majority of the children"
    with scenarios, test_tabs {
  play(() => {
    office = hales()
    office.answer("Sam", :objects)
    tab = office.anns_tab()
    expect tab.is_visible("Still needs the consent of Eve.")
    expect tab.is_visible("4 further in line, with no say for now (1 objection)")

    record_by_form(tab, "Eve", :steps_aside)
    record_by_form(tab, "Eli", :consents)
    expect tab.texts(css(".passed-over strong")) == ["Eve"]
    expect tab.is_visible("Still needs 1 consent from among Cal and Dee.")

    record_by_form(tab, "Dee", :objects)
    expect tab.is_visible("Still needs the consent of Cal.")
    expect tab.is_visible("1 of 3 consent · a majority is 2")
    expect tab.texts(css(".entitled .status")) == ["No answer yet", "Objects", "Consents"]

    record_by_form(tab, "Cal", :consents)
    expect tab.texts(css(".badge")) == ["Ready"] and tab.is_visible("Authorized by Cal and Eli.")
    expect tab.count(css(".meter span")) == 3 and tab.count(css(".seat-consents")) == 2
    expect tab.count(css(".seat-objects")) == 1

    record_by_form(tab, "Cal", :objects)
    expect tab.texts(css(".badge")) == ["Opposed"]
    expect tab.is_visible("There can be no majority over the objection of Cal and Dee.")
  })
}

test "one answer covers just what's ticked" with scenarios, test_tabs {
  play(() => {
    office = hales()
    office.arrange("Embalming")
    office.arrange("Viewing")
    tab = office.anns_tab()
    tab.click("Record Eve on Viewing")
    tab.click("Steps aside")
    tab.click("About Cremation")
    tab.type("Note", "Too upset")
    tab.click("Record the answer")
    expect office.file().arrangements.map(item => item.tally.entitled.size) == [3, 1, 3]
    expect tab.texts(css(".passed-over .note")) == ["Too upset", "Too upset"]
    expect tab.texts(css(".passed-over small"))[0].starts_with("Recorded by ann · Mar 1, 2027")
    expect office.history()[0] == "Eve steps aside from Cremation, Viewing. “Too upset”"
  })
}

test "nobody can record Can't be reached as an answer" with scenarios, test_tabs {
  play(() => {
    office = hales()
    office.search_fully("Eve")
    for caller in [office.ann, office.director] {
      expect caller.send(office.answering("Eve", :unreachable, note: "Rang once")) fails e
        and e.message == "“Can't be reached” isn't an answer. Log an attempt to reach them instead."
    }

    tab = office.directors_tab()
    tab.click("Record Eve on Cremation")
    expect tab.count(css("dialog [type=radio]")) == 4 and not tab.is_visible("Can't be reached")
    expect office.deciding() == ["Eve"] and office.tried("Eve").size == 3
  })
}

test "unticking the arrangement that the form began with leaves it unanswered"
    with scenarios, test_tabs {
  play(() => {
    office = hales()
    office.arrange("Viewing")
    tab = office.anns_tab()
    tab.click("Record Eve on Cremation")
    for target in ["Consents", "About Cremation", "About Viewing", "Record the answer"] {
      tab.click(target)
    }

    expect office.statuses() == [:awaiting, :ready]
  })
}

test "an answer is refused whole unless all that it's about exists" with scenarios {
  play(() => {
    office = hales()
    expect office.answer("Eve", :consents, []) fails e
      and e.message == "Tick what the answer is about."
    expect office.answer("Eve", :consents, [0, 0]) fails e
      and e.message == "Name each arrangement only once."
    expect office.answer("Eve", :consents, [0, 1]) fails e
      and e.message == "There's no such arrangement."
    expect office.statuses() == [:awaiting]
  })
}

test "consenting twice counts once" with scenarios {
  play(() => {
    office = hales()
    office.answer("Eve", :steps_aside)
    office.answer("Cal", :consents)
    office.answer("Cal", :consents)
    expect office.statuses() == [:awaiting]
  })
}

test "a consent doesn't silently replace an objection that came in meanwhile"
    with scenarios, test_tabs {
  play(() => {
    office = hales()
    tab = office.anns_tab()
    tab.click("Record Eve on Cremation")
    tab.click("Consents")
    office.answer("Eve", :objects)
    wait(each(0s, 10s))  // The page may have heard of the objection, or not.
    tab.click("Record the answer")
    expect tab.has_text(css("body"), "changed since") and office.statuses() == [:opposed]
  })
}

test "answers from different relatives can be recorded at the same time" with scenarios {
  play(() => {
    office = hales()
    recordings = [
      office.answering("Eve", :steps_aside), office.answering("Cal", :consents),
      office.answering("Dee", :consents),
    ]
    simulate(only: [], () => {
      _ = tasks.map_index(3, i => office.ann.post_call(recordings[i]))
    })

    expect office.statuses() == [:ready]
  })
}

test "an answer stays with the wording that it was given to" with scenarios {
  play(() => {
    office = hales()
    (cremation, burial) = (Plan { title: "Cremation" }, Plan { title: "Burial" })
    late_consent = office.answering("Eve", :consents)
    _ = office.ann.send(office.replanning(0, burial))
    expect office.ann.send(late_consent) fails e and e.code == "changed_elsewhere"

    expect office.file().arrangements[0].may_reword
    office.answer("Eve", :consents)
    expect not office.file().arrangements[0].may_reword
    rewording = office.replanning(0, each(cremation, Plan { ..burial, details: "At sea" }))
    expect office.ann.send(rewording) fails e
      and e.message.starts_with("A relative has answered this as it's worded.")
    _ = office.ann.send(office.replanning(0, Plan { ..burial, planned_for: day("2027-03-09") }))
    expect office.statuses() == [:ready]
  })
}

test "only a director can rename someone who has answered" with scenarios {
  play(() => {
    office = hales()
    office.answer("Eve", :consents)
    renaming = office.renaming("Eve", "Ava")
    expect office.ann.send(renaming) fails e
      and e.message == "Only a director can rename someone whose answer is on record."
    expect office.director.send(renaming).name == "Ava"
  })
}

test "a relative who has been removed no longer counts, and can't answer" with scenarios {
  play(() => {
    office = hales()
    office.answer("Eve", :consents)
    late = office.answering("Eve", :consents)
    office.remove("Eve", "Divorced")
    expect office.ann.send(late) fails e
      and e.message == "That relative is no longer listed in this family."
    office.list([("Eve", "spouse")])
    expect office.file().arrangements[0].tally.consenting().is_empty()
  })
}

test "a widow who has been found is no longer passed over for anything that's open" with scenarios {
  play(() => {
    office = hales()
    for title in ["Viewing", "Embalming", "Flowers"] { office.arrange(title) }
    office.answer("Eve", :steps_aside, [3])
    office.miss("Eve")
    for number in 0..3 { office.pass_over_early("Eve", number) }
    for name in ["Cal", "Dee"] { office.answer(name, :consents, [0, 2, 3]) }
    office.director.send(office.marking(2))

    office.answer("Eve", each(:consents, :objects, :steps_aside, :undecided), [1])
    statuses = office.statuses()
    expect statuses[0] is :suspended and statuses[2..] == [:carried_out, :ready]
    expect office.director.send(office.marking(0)) fails e
      and e.message.ends_with("Still needs the consent of Eve.")
    expect office.history()[0].lines()[1..3]
      == ["They're no longer passed over.", "Cremation is suspended."]
  })
}

test "an objection stands when its maker stops answering the phone" with scenarios {
  play(() => {
    office = hales()
    for name in ["Cal", "Dee"] { office.answer(name, :consents) }
    office.answer("Eve", :objects)
    office.arrange("Viewing")
    office.miss("Eve")
    expect office.answer("Eve", :unreachable, each([0], [1, 0])) fails e and e.kind is :invalid
    expect office.pass_over_early("Eve", 0) fails e
      and e.message == "Eve has answered about Cremation, and that answer stands."
    expect office.statuses() == [:opposed, :awaiting]

    office.pass_over_early("Eve", 1)
    expect office.file().arrangements.map(item => item.tally.entitled.size) == [1, 3]
  })
}

test "once everyone has stepped aside nobody decides, until another relative is listed"
    with scenarios, test_tabs {
  play(() => {
    office = awaiting_mary()
    for name in ["Cal", "Dee", "Eli", mary] { office.answer(name, :steps_aside) }
    outlook = "Every relative who is listed has stepped aside or can't be reached."
    tab = office.directors_tab()
    expect tab.texts(css(".badge")) == ["Nobody to decide"] and tab.is_visible(outlook)
    expect office.director.send(office.marking()) fails e
      and e.message
        == "Cremation isn't authorized, so it hasn't been marked as carried out. {outlook}"

    office.list([("Sam", "sibling")])
    tab.reload()
    expect tab.texts(css(".badge")) == ["Awaiting consent"]
    expect tab.is_visible("Still needs the consent of Sam.")
  })
}
