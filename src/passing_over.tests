import test_tabs { BrowserTab, css }
import server/scenarios { becomes_true, kill, start, wait }
import ../share/consent { Stance }
import ./book { Plan, Standard }
import ./desk
import ./main { play }
import ./office { awaiting_mary, day, mary, race, too_soon, usual_order }
import ./ranking

test "it takes a director, and a complete search, which waiting doesn't make" with scenarios {
  play(() => {
    office = awaiting_mary()
    office.miss(mary)
    wait(1h)
    office.miss(mary)
    wait(46h + 59m)
    office.miss(mary, :letter)
    wait(48h)
    expect office.pass_over(mary) fails e and e.message == too_soon
    office.miss(mary, :visit)
    expect office.statuses() == [:awaiting] and office.deciding() == [mary]
    for call in [office.passing_over(mary), office.passing_over_early(mary)] {
      expect office.ann.send(call) fails e
        and e.message == "Only a director can pass a relative over."
    }

    office.pass_over(mary)
    kill()
    start([])
    expect office.statuses() == [:ready] and office.count() == "2 of 3"
    expect office.ann.send(Server.desk.list()).map(row => row.status) == [:ready]
    expect office.history()[0].lines() == [
      "Passed over Mary Hale, after 4 failed attempts. “Moved abroad, no address”",
      "Cremation is authorized.",
    ]
    expect office.pass_over(mary) fails e and e.message == "Mary Hale has already been passed over."
  })
}

test "it covers what's added later, and reaching her ends it everywhere" with scenarios {
  play(() => {
    office = awaiting_mary()
    office.search_fully(mary)
    office.pass_over(mary)
    office.arrange("Ashes")
    expect office.deciding(1) == ["Cal", "Dee", "Eli"] and office.file().arrangements[1].may_reword
    last_look = office.marking()
    if each(true, false) { office.reach(mary) } else { office.answer(mary, :undecided, [1]) }
    expect office.statuses() == [:suspended, :awaiting]
    expect office.history()[0].lines()[1..]
      == ["They're no longer passed over.", "Cremation is suspended."]
    expect office.director.send(last_look) fails e
      and e.message.ends_with("Still needs the consent of Mary Hale.")
    for item in office.file().arrangements {
      expect item.tally.entitled.map(voice => (voice.name, voice.stance())) == [(mary, :undecided)]
    }

    office.miss(mary)
    expect office.tried(mary) == [:phone]
    expect office.pass_over(mary) fails e and e.message == too_soon
  })
}

test "where she has consented, objected or stepped aside, that stands" with scenarios {
  play(() => {
    office = awaiting_mary()
    stance = each(Stance.objects, :consents, :steps_aside)
    office.answer(mary, stance)
    before = copy office.file().arrangements[0]
    office.agree_on("Direct cremation")
    office.search_fully(mary)
    expect office.pass_over_early(mary) fails e
      and e.message == "Mary Hale has answered about Cremation, and that answer stands."
    office.pass_over(mary)
    expect office.file().arrangements[0] == before
    expect office.statuses() == [if stance is :objects { :opposed } else { :ready }, :ready]
    expect office.count(1) == "2 of 3"
    if stance is :consents { expect office.count() == "1 of 1" }
  })
}

test "passing over early takes one attempt, covers one arrangement and fixes its wording"
    with scenarios {
  play(() => {
    office = awaiting_mary()
    office.agree_on("Embalming")
    expect office.pass_over_early(mary, 1) fails e
      and e.message == "Log at least one failed attempt to reach Mary Hale first."
    office.miss(mary)
    office.pass_over_early(mary, 1)
    expect office.history()[0]
      .starts_with("Passed over Mary Hale early for Embalming, after 1 failed attempt.")
    expect office.pass_over_early(mary, 1) fails e
      and e.message == "Mary Hale has already been passed over for Embalming."
    office.arrange("Viewing")
    expect office.statuses() == [:awaiting, :ready, :awaiting] and office.count(1) == "2 of 3"
    expect office.deciding(0) == [mary] and office.deciding(2) == [mary]

    office.pass_over_early(mary, 2)
    if each(false, true) {
      office.reach(mary)
      expect office.statuses()[1] is :suspended and office.deciding(2) == [mary]
    }

    viewing = Plan { title: "Viewing" }
    for plan in [Plan { title: "Burial" }, Plan { ..viewing, details: "Open casket" }] {
      expect office.ann.send(office.replanning(2, plan)) fails e
        and e.message.starts_with("A relative was passed over early for this as it's worded.")
    }

    dated = Plan { ..viewing, planned_for: day("2027-03-09") }
    _ = office.ann.send(office.replanning(2, dated))
    expect not office.file().arrangements[2].may_reword
  })
}

test "a closer relative needs a search of his own, and has none if he's listed again"
    with scenarios {
  play(() => {
    (office, gus) = (awaiting_mary(), "Gus Price")
    office.search_fully(mary)
    office.pass_over(mary)
    office.list([(gus, "agent")])
    expect office.statuses() == [:suspended]
    office.search_fully(gus)
    expect office.statuses() == [:suspended]
    expect office.ann.send(office.renaming(gus, "Al Price")) fails e and e.kind is :forbidden
    office.pass_over(gus)
    expect office.statuses() == [:ready] and office.count() == "2 of 3"
    office.remove(gus)
    office.list([(gus, "agent")])
    expect office.statuses() == [:suspended] and office.search(gus) is none
  })
}

test "it's judged by the standard at that moment, and a new one undoes nothing" with scenarios {
  play(() => {
    office = awaiting_mary()
    office.set_standard(Standard { attempts: 1, means: 1, hours: 0 })
    office.miss(mary)
    first_look = office.passing_over(mary)
    office.miss(mary)
    expect office.director.send(first_look) fails e and e.code == "changed_elsewhere"
    fresh_look = office.passing_over(mary)
    office.set_standard(Standard { attempts: 3, means: 1, hours: 0 })
    expect office.director.send(fresh_look) fails e and e.message == too_soon
    office.set_standard(Standard { attempts: 1, means: 1, hours: 0 })
    office.director.send(fresh_look)

    last_look = office.marking()
    office.set_standard(Standard { attempts: 5, means: 3, hours: 72 })
    expect office.statuses() == [:ready]
    office.director.send(last_look)
  })
}

test "it's refused if her name, her search or her objections aren't as shown" with scenarios {
  play(() => {
    office = awaiting_mary()
    office.arrange("Viewing")
    office.answer(mary, :objects, [1])
    office.search_fully(mary)
    stale = [office.passing_over(mary), office.passing_over_early(mary)]
    match each(0..4) {
      0 => _ = office.director.send(office.renaming(mary, "Mary Ann Hale"))
      1 => office.miss(mary)
      2 => office.reach(mary)
      else => office.withdraw(1)
    }

    for call in stale {
      expect office.director.send(call) fails e and e.code == "changed_elsewhere"
    }
  })
}

test "passing over early doesn't land on what has been reworded or withdrawn" with scenarios {
  play(() => {
    office = awaiting_mary()
    office.arrange("Viewing")
    office.miss(mary)
    (stale, viewing) = (office.passing_over_early(mary, 1), Plan { title: "Viewing" })
    plan = each(Plan { title: "Embalming" }, Plan { ..viewing, details: "Open casket" })
    _ = office.ann.send(office.replanning(1, plan))
    expect office.director.send(stale) fails e and e.code == "changed_elsewhere"
    office.withdraw(1)
    expect office.pass_over_early(mary, 1) fails e and e.message.ends_with("has been withdrawn.")
  })
}

test "a new ranking counts her as passed over too" with scenarios {
  play(() => {
    office = awaiting_mary()
    office.list([("Sam", "sibling")])
    office.miss(mary)
    office.pass_over_early(mary)
    order = ["spouse", "sibling"] + usual_order().filter(id => id != "spouse" and id != "sibling")
    expect office.director.send(Server.ranking.preview(order)).map(it => it.to) == ["Sam"]
    office.director.send(Server.ranking.reorder(usual_order(), order))
    expect office.statuses() == [:suspended]
  })
}

test "if she's reached just as she's passed over, she keeps her say" with scenarios {
  play(() => {
    office = awaiting_mary()
    office.search_fully(mary)
    race([
      (office.director, each(office.passing_over(mary), office.passing_over_early(mary))),
      (office.ann, office.logging(mary, :phone, was_reached: true)),
    ])
    was_in_time = office.history()[1].starts_with("Passed over")
    expect office.history()[0].starts_with("Reached") and office.deciding() == [mary]
    expect office.statuses() == [if was_in_time { :suspended } else { :awaiting }]
  })
}

const in_full_button = "Pass over Mary Hale"
const early_button = "Pass over Mary Hale early for Viewing"

test "the page offers it only to a director, and only where it would be accepted"
    with scenarios, test_tabs {
  play(() => {
    office = awaiting_mary()
    office.answer(mary, :objects)
    office.arrange("Viewing")
    expect offers(office.directors_tab()).is_empty()
    office.miss(mary)
    expect offers(office.directors_tab()) == ["Pass over early…"]
    office.search_fully(mary)
    expect offers(office.directors_tab()) == ["Pass over early…", "Pass over…"]
    expect offers(office.anns_tab()).is_empty()
    office.pass_over(mary)
    expect offers(office.directors_tab()).is_empty()
    expect office.anns_tab().texts(css(".search .status")) == ["Passed over"]
  })
}

// This closes the tab.
fn offers(tab: BrowserTab) -> List<Text> {
  labels = tab.texts(css("button")).filter(label => label.starts_with("Pass over"))
  tab.close()
  labels
}

test "the director is shown the search and her objections, and has to give a reason"
    with scenarios, test_tabs {
  play(() => {
    office = awaiting_mary()
    office.ann.send(office.answering(mary, :objects, note: "Not yet"))
    office.ann.send(office.answering(mary, :undecided, note: "Thinking"))
    office.ann.send(office.answering(mary, :objects, note: "He wanted burial"))
    office.agree_on("Viewing")
    office.search_fully(mary)
    (opening, accepting, was_early) =
      each((in_full_button, "Pass them over", false), (early_button, "Pass them over early", true))
    tab = office.directors_tab()
    tab.click(opening)
    expect tab.is_focused(css("dialog h2"))  // so that it hasn't scrolled past them
    expect tab.texts(css("dialog .attempts .event > p:first-child"))
      == ["Not reached by phone", "Not reached by letter", "Not reached by phone"]
    expect tab.texts(css("dialog .objection p")) == [
      "Objected to Cremation", "Not yet", "Replaced by “No answer yet”", "Thinking",
      "Objects to Cremation", "He wanted burial",
    ]

    tab.click(accepting)
    expect tab.is_visible("Give a reason, in up to 1,000 characters.")
    tab.type("Reason", "Moved abroad")
    tab.click(accepting)
    expect tab.texts(css(".badge")) == ["Opposed", "Ready"] and tab.count(css("dialog")) == 0
    passing = copy office.file().arrangements[1].absences[0].passing
    expect passing?.reason.text == "Moved abroad" and passing?.was_early == was_early
  })
}

test "if the search changes under the director's eyes, their first press is stopped"
    with scenarios, test_tabs {
  play(() => {
    office = awaiting_mary()
    office.agree_on("Viewing")
    office.set_standard(Standard { attempts: 1, means: 1, hours: 0 })
    office.miss(mary)
    (opening, accepting) =
      each((in_full_button, "Pass them over"), (early_button, "Pass them over early"))
    tab = office.directors_tab()
    tab.click(opening)
    tab.type("Reason", "Moved abroad")
    office.miss(mary)
    expect becomes_true(15s, () => tab.count(css("dialog .attempts .event")) == 2)
    tab.click(accepting)
    expect tab.has_text(css("body"), "has changed since") and office.statuses()[1] is :awaiting
    if each(true, false) {
      tab.click(accepting)
      expect office.statuses()[1] is :ready
    } else {
      office.reach(mary)
      expect becomes_true(
        15s,
        () => tab.is_visible("They've been reached since, so their search has ended."),
      )
    }
  })
}
