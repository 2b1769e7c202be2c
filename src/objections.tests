import calls { Edit, Seen }
import test_tabs { css }
import server/scenarios { becomes_true, kill, start, wait }
import ../share/consent { Stance }
import ./arrangements
import ./carrying_out
import ./main { play }
import ./office { Office, race }
import ./ranking

// The widow objects to the cremation, and the son consents.
fn opposed() -> Office {
  office = Office()
  office.list([("Mary Hale", "spouse"), ("Cal Hale", "child")])
  office.arrange("Cremation")
  mary_says(office, :objects, "He wanted burial")
  office.answer("Cal Hale", :consents)
  office
}

fn go_ahead_without_mary(office: Office, number: Int) {
  office.miss("Mary Hale")
  office.pass_over_early("Mary Hale", number)
}

fn mary_says(office: Office, stance: Stance, note: Str) {
  office.ann.send(office.answering("Mary Hale", stance, note: note))
}

// An arrangement's earlier objections, each as one line.
fn lines(office: Office, number: Int = 0) -> List<Text> {
  office.file().arrangements[number].earlier_objections.map(it => {
    ending: Text = match it.ending {
      :replaced(answer) => "{answer.stance.label} by {answer.stamp.name}: {answer.note}"
      :removed(remark) => "Removed by {remark.stamp.name}: {remark.text}"
      :withdrawn(remark) => "Withdrawn by {remark.stamp.name}: {remark.text}"
    }

    "{it.name}, {it.relationship}, {it.title}: {it.objection.note}. {ending}"
  })
}

const marys = "Mary Hale, Spouse or partner, Cremation: He wanted burial."

test "however an objection ends, the director is shown it and the record prints it"
    with scenarios, test_tabs {
  play(() => {
    office = opposed()
    wait(1h)
    ending = match each("reset", "removed", "withdrawn") {
      "reset" => {
        mary_says(office, :undecided, "Thinking it over")
        go_ahead_without_mary(office, 0)
        "Replaced by “No answer yet” Thinking it over Recorded by ann"
      }
      "removed" => {
        office.remove("Mary Hale", "Divorced in 2019")
        "Ended by their removal from the family Divorced in 2019 Recorded by Director"
      }
      else => {
        office.withdraw(0, "Start again")
        office.arrange("Cremation")
        go_ahead_without_mary(office, 1)
        office.answer("Cal Hale", :consents, [1])
        "Ended by the arrangement's withdrawal Start again Recorded by ann"
      }
    }

    objection = "Objected to Cremation He wanted burial Recorded by ann · Mar 1, 2027, 9:00 AM"
    expected: List<Text> = [
      "Earlier objections Mary Hale · Spouse or partner {objection} {ending} · Mar 1, 2027, 10:00 AM",
    ]

    tab = office.directors_tab()
    expect tab.texts(css(".earlier-objections")) == expected
    tab.click("Carry out Cremation")
    expect tab.texts(css("dialog .earlier-objections")) == expected
    expect tab.is_focused(css("dialog h2"))  // so that it hasn't scrolled past them
    tab.click("Mark as carried out")
    tab.click("Record of Cremation")
    expect tab.texts(css(".record .earlier-objections")) == expected
    expect tab.is_visible("1 of 1 entitled to decide")
  })
}

test "with no earlier objections, there's no heading" with scenarios, test_tabs {
  play(() => {
    office = opposed()
    office.list([("Al", "agent")])
    office.answer("Al", :consents)
    tab = office.directors_tab()
    for step in ["Carry out Cremation", "Mark as carried out", "Record of Cremation"] {
      tab.click(step)
      expect not tab.is_visible("Earlier objections")
    }

    expect tab.texts(css(".outranked strong")) == ["Mary Hale"]
  })
}

test "an objection that's set to No answer yet is kept, through a restart too" with scenarios {
  play(() => {
    office = opposed()
    expect office.statuses() == [:opposed] and lines(office).is_empty()
    mary_says(office, :undecided, "Thinking it over")
    go_ahead_without_mary(office, 0)
    expected: List<Text> = ["{marys} No answer yet by ann: Thinking it over"]
    expect office.statuses() == [:ready] and office.deciding() == ["Cal Hale"]
    expect lines(office) == expected

    if each(false, true) { office.director.send(office.marking()) }
    kill()
    start([])
    expect lines(office) == expected
  })
}

test "an objection outlasts its maker's removal, and listing her again" with scenarios {
  play(() => {
    office = opposed()
    office.remove("Mary Hale", "Divorced in 2019")
    expected: List<Text> = ["{marys} Removed by Director: Divorced in 2019"]
    expect office.statuses() == [:ready] and lines(office) == expected

    office.list([("Mary Hale", "spouse")])
    expect office.statuses() == [:suspended] and lines(office) == expected
    expect office.file().arrangements[0].tally.entitled.map(it => (it.name, it.answer))
      == [("Mary Hale", none)]
  })
}

test "an objection to something withdrawn shows throughout that family, and no other"
    with scenarios {
  play(() => {
    office = opposed()
    mosses = office.another_file()
    mosses.arrange("Cremation")
    office.withdraw(0, "Start again")
    office.arrange("Direct cremation")
    go_ahead_without_mary(office, 1)
    office.answer("Cal Hale", :consents, [1])
    expected: List<Text> = ["{marys} Withdrawn by ann: Start again"]
    expect office.statuses() == [:withdrawn, :ready] and lines(office, 1) == expected

    office.director.send(office.marking(1))
    expect lines(office, 1) == expected and lines(mosses).is_empty()
  })
}

test "an objection that's repeated still stands, and each one that ends is listed" with scenarios {
  play(() => {
    office = opposed()
    mary_says(office, :objects, "Still no")
    expect lines(office).is_empty()
    mary_says(office, :consents, "All right")
    mary_says(office, :objects, "Changed my mind")
    mary_says(office, :consents, "Go ahead")
    expect office.statuses() == [:ready] and office.deciding() == ["Mary Hale"]
    expect lines(office) == [
      "Mary Hale, Spouse or partner, Cremation: Still no. Consents by ann: All right",
      "Mary Hale, Spouse or partner, Cremation: Changed my mind. Consents by ann: Go ahead",
    ]
  })
}

// Mary has come round to the cremation, and Cal objects to a viewing.
fn with_viewing() -> Office {
  office = opposed()
  office.answer("Mary Hale", :consents)
  office.arrange("Viewing")
  office.answer("Cal Hale", :objects, [1])
  office
}

const cals = "Cal Hale, Adult child, Viewing: By phone. Withdrawn by ann: Not wanted"

test "it isn't carried out on earlier objections that the director wasn't shown" with scenarios {
  play(() => {
    office = with_viewing()
    hers: Text = "{marys} Consents by ann: By phone"
    expect office.statuses()[0] is :ready and lines(office) == [hers]
    from_old_screen = office.marking()
    office.withdraw(1, "Not wanted")
    expect office.director.send(from_old_screen) fails e and e.code == "changed_elsewhere"
    expect lines(office) == [hers, cals]
    office.director.send(office.marking())
    expect office.statuses()[0] is :carried_out and lines(office) == [hers, cals]
  })
}

test "if one appears under the director's eyes, their first press is stopped"
    with scenarios, test_tabs {
  play(() => {
    office = with_viewing()
    (tab, objectors) = (office.directors_tab(), css("dialog .earlier-objections strong"))
    tab.click("Carry out Cremation")
    expect tab.texts(objectors) == ["Mary Hale"]
    office.withdraw(1, "Not wanted")
    expect becomes_true(15s, () => tab.texts(objectors) == ["Mary Hale", "Cal Hale"])
    tab.click("Mark as carried out")
    expect tab.has_text(css("body"), "has changed since") and office.statuses()[0] is :ready
    tab.click("Mark as carried out")
    expect tab.is_visible("Relied on Mary Hale.")
  })
}

test "if it's carried out as another is withdrawn, it's either first or refused" with scenarios {
  play(() => {
    office = with_viewing()
    viewing = Seen.of(office.file().arrangements[1].plan)
    withdrawing = Server.arrangements.withdraw(office.id, 1, viewing, "Not wanted")
    race([(office.director, office.marking()), (office.ann, withdrawing)])
    expect office.history()[0].starts_with("Withdrew Viewing")
    was_in_time = office.history()[1].starts_with("Marked Cremation")
    expect (office.statuses()[0], lines(office).size)
      == if was_in_time { (:carried_out, 1) } else { (:ready, 2) }
  })
}

test "a record keeps its earlier objections, and doesn't pass them on" with scenarios {
  play(() => {
    office = opposed()
    office.answer("Mary Hale", :steps_aside)
    office.director.send(office.marking())
    fixed = office.director.send(Server.carrying_out.record(office.id, 0))
    _ = office.director.send(office.renaming("Mary Hale", "Mary Ann Hale"))
    office.arrange("Viewing")
    office.answer("Cal Hale", :objects, [1])
    office.withdraw(1, "Not wanted")
    office.arrange("Ashes")
    expect office.director.send(Server.carrying_out.record(office.id, 0)) == fixed
    expect lines(office) == ["{marys} Steps aside by ann: By phone"] and lines(office, 2) == [cals]
  })
}

test "an objection is listed once, with what first ended it" with scenarios {
  play(() => {
    office = opposed()
    (steps, ending) = each(
      ("reset withdraw", "No answer yet by ann: Unsure"),
      ("reset remove withdraw", "No answer yet by ann: Unsure"),
      ("remove withdraw", "Removed by Director: Divorced"),
      ("withdraw remove", "Withdrawn by ann: Start again"),
    )

    for step in steps.words() {
      match step {
        "reset" => mary_says(office, :undecided, "Unsure")
        "remove" => office.remove("Mary Hale", "Divorced")
        else => office.withdraw(0, "Start again")
      }
    }

    office.arrange("Cremation")
    expect lines(office, 1) == ["{marys} {ending}"]
  })
}

test "its maker is named as she's listed now, or was when she was removed" with scenarios {
  play(() => {
    office = opposed()
    office.withdraw(0, "Start again")
    office.arrange("Cremation")
    _ = office.director.send(office.renaming("Mary Hale", "Mary Ann Hale"))
    _ = office.director.send(
      Server.ranking.rename("spouse", Edit.of("Spouse or partner", "Spouse"))
    )
    expected: List<Text> = [
      "Mary Ann Hale, Spouse, Cremation: He wanted burial. Withdrawn by ann: Start again",
    ]
    expect lines(office, 1) == expected

    office.remove("Mary Ann Hale", "Divorced")
    office.director.send(Server.ranking.remove("spouse", Seen.of("Spouse")))
    expect lines(office, 1) == expected
  })
}

test "it can be carried out with more earlier objections than an ordinary request holds"
    with scenarios {
  set_time_limit(2m)
  play(() => {
    office = opposed()
    (numbers, note) = (List.filled_by(20, i => i + 1), "🕯".repeat(1_000))
    for number in numbers { office.arrange("Service {number}") }
    for _ in 0..13 {
      for stance in [Stance.objects, :undecided] {
        office.ann.send(office.answering("Cal Hale", stance, numbers, note))
      }
    }

    for item in office.file().arrangements[1..] {
      office.ann.send(
        Server.arrangements.withdraw(office.id, item.number, Seen.of(item.plan), "No")
      )
    }

    // Passing Cal over sends all of his back too.
    office.search_fully("Cal Hale")
    expect office.dossier("Cal Hale").objections.size == 260
    office.pass_over("Cal Hale")

    mary_says(office, :consents, "")
    office.director.send(office.marking())
    expect office.director.send(Server.carrying_out.record(office.id, 0)).earlier_objections.size
      == 261
  })
}
