import test_tabs { css }
import server/scenarios { kill, start, wait }
import ../share/means { Means }
import ./carrying_out
import ./main { play }
import ./office { awaiting_mary, mary, Office }
import ./screens { passed_over_on_each_screen }

test "the card, the last look and the record give the search, the reason and the director"
    with scenarios, test_tabs {
  play(() => {
    office = awaiting_mary()
    for (means, pause) in [
      (Means.phone, 1h),
      (Means.phone, 46h + 59m),
      (Means.letter, 48h),
      (Means.visit, 1h),
    ] {
      office.miss(mary, means)
      wait(pause)
    }

    office.pass_over(mary)
    kill()
    start([])
    expected = [
      "Mary Hale · Spouse or partner",
      "Passed over after a complete search Moved abroad, no address Decided by Director · Mar 5, 2027, 9:59 AM",
      "Not reached by phone No reply Recorded by ann · Mar 1, 2027, 9:00 AM",
      "Not reached by phone No reply Recorded by ann · Mar 1, 2027, 10:00 AM",
      "Not reached by letter No reply Recorded by ann · Mar 3, 2027, 8:59 AM",
      "Not reached by a visit No reply Recorded by ann · Mar 5, 2027, 8:59 AM",
    ]
    expect passed_over_on_each_screen(office, "Cremation") == [expected.join(" ")]
  })
}

test "they give her objection to another arrangement with her search" with scenarios, test_tabs {
  play(() => {
    office = awaiting_mary()
    office.ann.send(office.answering(mary, :objects, note: "He wanted burial"))
    office.agree_on("Direct cremation")
    office.search_fully(mary)
    office.pass_over(mary)
    expect office.statuses() == [:opposed, :ready]
    [hers] = passed_over_on_each_screen(office, "Direct cremation") else panic("not just one")
    expect hers.ends_with(
      "9:00 AM Their objections in this family Objects to Cremation He wanted burial Recorded by ann · Mar 1, 2027, 9:00 AM"
    )
  })
}

test "they say if it was early, unless she has since been passed over in full"
    with scenarios, test_tabs {
  play(() => {
    office = awaiting_mary()
    office.agree_on("Embalming")
    office.miss(mary)
    office.pass_over_early(mary, 1)
    (is_in_full, grounds, attempts) = each(
      (false, "Passed over early, for this arrangement alone It can't wait", 1),
      (true, "Passed over after a complete search Moved abroad, no address", 4),
    )

    if is_in_full {
      office.search_fully(mary)
      office.pass_over(mary)
    }

    [hers] = passed_over_on_each_screen(office, "Embalming") else panic("not just one")
    expect hers.contains(grounds) and hers.split_text("Not reached").list().size == attempts + 1
  })
}

fn passing_on(office: Office, number: Int = 0) -> PassingOver {
  item = copy office.file().arrangements[number]
  item.absences[0].passing else panic("no search on record")
}

test "her objections are all that she has made in this family, oldest first" with scenarios {
  play(() => {
    office = awaiting_mary()
    for title in ["Viewing", "Flowers", "Ashes", "Embalming", "Music"] { office.arrange(title) }
    office.answer(mary, :objects, [5])
    office.remove(mary)
    office.list([("MARY HALE", "child"), ("Sam", "sibling")])
    for number in [4, 3, 2, 1] {
      wait(1m)
      office.answer("MARY HALE", :objects, [number])
    }

    office.answer("Sam", :objects, [1])
    office.answer("MARY HALE", :steps_aside, [2])
    office.withdraw(3)
    for name in ["Cal", "Dee", "Eli"] { office.answer(name, :consents, [4]) }
    office.director.send(office.marking(4))
    office.miss("MARY HALE")
    shown = copy office.dossier("MARY HALE").objections
    office.pass_over_early("MARY HALE")
    expect passing_on(office).objections == shown
    expect shown.map(it => it.title) == ["Music", "Embalming", "Ashes", "Flowers", "Viewing"]
    expect shown.map(it => it.ending)
      is [some(:removed(_)), none, some(:withdrawn(_)), some(:replaced(_)), none]
  })
}

test "it isn't carried out on a search or an objection that the director wasn't shown"
    with scenarios {
  play(() => {
    office = awaiting_mary()
    office.arrange("Viewing")
    office.answer(mary, :objects, [1])
    office.search_fully(mary)
    office.pass_over_early(mary)
    from_old_screen = office.marking()
    match each(0..3) {
      0 => office.miss(mary)
      1 => office.pass_over(mary)
      else => office.withdraw(1)
    }

    expect office.director.send(from_old_screen) fails e and e.code == "changed_elsewhere"
    shown = passing_on(office)
    office.director.send(office.marking())
    expect passing_on(office) == shown
  })
}

test "a record keeps its search, whatever is logged afterwards" with scenarios {
  play(() => {
    office = awaiting_mary()
    office.search_fully(mary)
    office.pass_over(mary)
    office.director.send(office.marking())
    fixed = office.director.send(Server.carrying_out.record(office.id, 0))
    for was_reached in [false, true] {
      office.ann.send(office.logging(mary, :phone, was_reached: was_reached))
      expect office.director.send(Server.carrying_out.record(office.id, 0)) == fixed
    }

    expect passing_on(office).attempts.size == 3
    office.arrange("Ashes")
    expect office.statuses() == [:carried_out, :awaiting] and office.deciding(1) == [mary]
  })
}

test "once she's further in line too, only the card gives her search" with scenarios, test_tabs {
  play(() => {
    office = awaiting_mary()
    office.search_fully(mary)
    office.pass_over(mary)
    office.list([("Gus Price", "agent")])
    office.answer("Gus Price", :consents)
    expect office.statuses() == [:ready] and office.count() == "1 of 1"

    tab = office.directors_tab()
    tab.click("4 further in line, with no say for now")
    expect tab.texts(css(".in-line strong"))[0] == mary
    expect tab.texts(css(".in-line li:first-child .event")) == [
      "Passed over after a complete search Moved abroad, no address Decided by Director · Mar 3, 2027, 9:00 AM",
      "Not reached by phone No reply Recorded by ann · Mar 1, 2027, 9:00 AM",
      "Not reached by letter No reply Recorded by ann · Mar 1, 2027, 10:00 AM",
      "Not reached by phone No reply Recorded by ann · Mar 3, 2027, 9:00 AM",
    ]

    tab.click("Carry out Cremation")
    expect tab.has_text(css("dialog"), "Gus Price") and not tab.has_text(css("dialog"), "Mary")
    for step in ["Mark as carried out", "Record of Cremation"] { tab.click(step) }
    expect tab.has_text(css(".record"), "Gus Price") and not tab.has_text(css(".record"), "Mary")
  })
}
