import tasks
import test_tabs { css }
import server/scenarios { kill, start, wait }
import ../share/consent { Stance }
import ./main { play }
import ./office { awaiting_mary, mary, Office }
import ./screens { log_by_form }

test "the file and the first screen show what a search still lacks" with scenarios, test_tabs {
  play(() => {
    office = awaiting_mary()
    for (pause, means, progress) in [
      (0s, Means.phone, "lacks 2 attempts, 1 means and an attempt from Mar 3, 2027, 9:00 AM on"),
      (1h, Means.phone, "lacks 1 attempt, 1 means and an attempt from Mar 3, 2027, 9:00 AM on"),
      (46h + 59m, Means.letter, "lacks an attempt from Mar 3, 2027, 9:00 AM on"),
      (48h, Means.visit, "complete"),
    ] {
      wait(pause)
      tab = office.anns_tab()
      log_by_form(tab, means)
      expect tab.texts(css(".search > p")) == ["Search {progress}."]
      tab.visit("/")
      expect tab.texts(css(".sought")) == ["Mary Hale: Search {progress}."]
      tab.close()  // An open one would ask for news all through the pause.
    }

    file = office.anns_tab()
    file.click("4 failed attempts")
    expect file.texts(css(".search .event"))[2]
      == "Not reached by letter No reply Recorded by ann · Mar 3, 2027, 8:59 AM"
    expect file.texts(css(".badge")) == ["Awaiting consent"]

    // Eli is further in line, so his search is in the file alone.
    office.miss("Eli")
    log_by_form(file, :message, outcome: "Reached")
    expect file.count(css(".search")) == 1 and not office.ann.open_tab("/").is_visible("Searches")
  })
}

test "the form asks for a note" with scenarios, test_tabs {
  play(() => {
    office = awaiting_mary()
    tab = office.anns_tab()
    for target in ["Log an attempt to reach Mary Hale", "Phone", "Not reached", "Log the attempt"] {
      tab.click(target)
    }

    expect tab.is_visible("Say what happened, in up to 1,000 characters.")
    expect office.search(mary) is none
  })
}

test "an attempt needs a note but no open arrangement, and goes in the history" with scenarios {
  play(() => {
    office = Office()
    office.list([(mary, "spouse")])
    office.ann.send(office.logging(mary, :letter, note: "Returned unopened"))
    office.director.send(office.logging(mary, :visit, was_reached: true, note: "At her sister's"))
    lines = office.ann.send(Server.history.of_family(office.id))
    expect lines[..2].map(line => "{line.stamp.name}: {line.text}") == [
      "Director: Reached Mary Hale by a visit. “At her sister's”",
      "ann: Couldn't reach Mary Hale by letter. “Returned unopened”",
    ]

    expect AttemptNote.of(each("", " ", "\u{a0}")) is none
  })
}

test "a search alone takes nobody's place away" with scenarios {
  play(() => {
    office = awaiting_mary()
    office.search_fully(mary)
    kill()
    start([])
    expect office.search(mary) is some(search) and search.shortfall is none
    expect office.tried(mary) == [:phone, :letter, :phone] and office.tried("Cal").is_empty()
    expect office.statuses() == [:awaiting] and office.deciding() == [mary]
  })
}

test "reaching her, or any answer, ends her search and nobody else's" with scenarios {
  play(() => {
    office = awaiting_mary()
    for name in [mary, mary, "Eli"] { office.miss(name) }
    match each(none, some(Stance.consents), some(:objects), some(:steps_aside), some(:undecided)) {
      some(stance) => office.answer(mary, stance)
      none => office.reach(mary)
    }

    expect office.search(mary) is none and office.tried("Eli") == [:phone]
    office.miss(mary, :visit)
    expect office.tried(mary) == [:visit]
  })
}

test "only a director renames someone who has ever had an attempt logged" with scenarios {
  play(() => {
    office = awaiting_mary()
    for was_reached in each([false][..], [true][..], [false, true][..]) {
      office.ann.send(office.logging(mary, :phone, was_reached: was_reached))
    }

    expect office.ann.send(office.renaming(mary, "Ava")) fails e
      and e.message == "Only a director can rename someone once an attempt to reach them is logged."
    expect office.ann.send(office.renaming("Eli", "Elias")).name == "Elias"
    tried = office.tried(mary)
    _ = office.director.send(office.renaming(mary, "Ava"))
    expect office.tried("Ava") == tried
  })
}

test "an attempt doesn't land on someone who has been renamed or removed meanwhile" with scenarios {
  play(() => {
    office = awaiting_mary()
    late = office.logging(mary, :phone)
    _ = office.ann.send(office.renaming(mary, "Ava"))
    expect office.ann.send(late) fails e and e.code == "changed_elsewhere"
    office.remove("Ava")
    expect office.ann.send(late) fails e
      and e.message == "That relative is no longer listed in this family."
  })
}

test "attempts that are logged at the same time are all kept" with scenarios {
  play(() => {
    office = awaiting_mary()
    attempts = [
      office.logging(mary, :phone),
      office.logging(mary, :letter),
      office.logging("Eli", :visit),
    ]
    simulate(only: [], () => {
      _ = tasks.map_index(3, i => office.ann.post_call(attempts[i]))
    })

    expect office.tried(mary).sorted_by(means => Int(means)) == [:phone, :letter]
    expect office.tried("Eli") == [:visit]
  })
}
