import calls { Edit }
import test_tabs { css }
import server/scenarios { becomes_true, kill, start }
import ./arrangements
import ./book { Person }
import ./main { play }
import ./office { awaiting_mary, deceased, mary, Office, usual_order, with_first }
import ./ranking
import ./file

// The widow has stepped aside, and two of three children consent. A brother objects too.
fn authorized() -> Office {
  office = Office()
  office.list([("Eve", "spouse"), ("Cal", "child"), ("Dee", "child"), ("Eli", "child")])
  office.list([("Sam", "sibling"), ("Nia", "niece")])
  office.arrange("Cremation")
  office.answer("Eve", :steps_aside)
  for name in ["Cal", "Eli", "Nia"] { office.answer(name, :consents) }
  for name in ["Dee", "Sam"] { office.answer(name, :objects) }
  office
}

test "a director carries it out, and the record names who was relied on" with scenarios, test_tabs {
  play(() => {
    tab = authorized().directors_tab()
    tab.click("Carry out Cremation")
    expect tab.texts(css("dialog .relied-on strong")) == ["Cal", "Eli"]
    tab.type("Note for the record", "Certificate 114")
    tab.click("Mark as carried out")
    expect tab.texts(css(".badge")) == ["Carried out"] and tab.is_visible("Relied on Cal and Eli.")

    tab.click("Record of Cremation")
    expect tab.texts(css("h1")) == ["Cremation for Walter Hale"]
    expect tab.is_visible("2 of 3 entitled to decide") and tab.is_visible("Certificate 114")
    expect tab.texts(css(".relied-on strong")) == ["Cal", "Eli"]
    expect tab.texts(css(".outvoted strong")) == ["Dee"]
    expect tab.texts(css(".passed-over strong")) == ["Eve"]
    expect tab.texts(css(".outranked strong")) == ["Sam"]
  })
}

test "staff can't carry anything out" with scenarios, test_tabs {
  play(() => {
    office = authorized()
    expect not office.anns_tab().is_visible("Carry out Cremation")
    expect office.ann.send(office.marking()) fails e
      and e.message == "Only a director can mark an arrangement as carried out."
    expect office.ann.send(Server.carrying_out.record(office.id, 0)) fails e
      and e.kind is :not_found
  })
}

test "it isn't carried out after a consent is taken back" with scenarios {
  play(() => {
    office = authorized()
    from_old_screen = office.marking()
    office.answer("Eli", :undecided)
    expect office.director.send(each(from_old_screen, office.marking())) fails e
      and e.message
        == "Cremation isn't authorized, so it hasn't been marked as carried out. Still needs the consent of Eli."
  })
}

test "it isn't carried out on names that the director wasn't shown" with scenarios {
  play(() => {
    office = authorized()
    from_old_screen = office.marking()
    office.answer("Eve", :consents)
    expect office.director.send(from_old_screen) fails e and e.code == "changed_elsewhere"
    office.director.send(office.marking())
    expect office.history()[0] == "Marked Cremation as carried out, relying on Eve."
  })
}

test "nothing that happens later changes the record" with scenarios {
  play(() => {
    office = authorized()
    Office { director, id, .. } = office
    (late_objection, marking) = (office.answering("Cal", :objects), office.marking())
    director.send(marking)
    fixed = director.send(Server.carrying_out.record(id, 0))
    for late in [
      late_objection,
      marking,
      Server.arrangements.withdraw(id, 0, Seen.of(fixed.plan), "Oops"),
    ] {
      expect director.send(late) fails e and e.message == "Cremation has already been carried out."
    }

    office.list([("Al", "agent")])
    office.remove("Cal", "Not his son")
    _ = director.send(office.correcting("Eli", it => {
      it = Person { name: "Elias", kinship: "niece" }
    }))

    _ = director.send(office.correcting_file(deceased("Walt Hale")))
    director.send(Server.ranking.reorder(usual_order(), with_first("sibling")))
    _ = director.send(Server.ranking.rename("child", Edit.of("Adult child", "Child")))
    kill()
    start([])
    expect director.send(Server.carrying_out.record(id, 0)) == fixed
  })
}

test "it's carried out once, even if the server crashes or its disk fails" with scenarios {
  set_time_limit(3m)
  play(() => {
    office = authorized()
    (same_call, marking) =
      (office.director.with_header("idempotency-key", "first"), office.marking())
    _ = simulate(() => same_call.post_call(marking))
    same_call.send(marking)
    expect office.statuses() == [:carried_out]
    expect office.history().count(line => line.starts_with("Marked")) == 1
  })
}

test "if the names change under the director's eyes, their first press is stopped"
    with scenarios, test_tabs {
  play(() => {
    office = authorized()
    tab = office.directors_tab()
    tab.click("Carry out Cremation")
    office.answer("Eve", :consents)
    expect becomes_true(15s, () => tab.texts(css("dialog .relied-on strong")) == ["Eve"])
    tab.click("Mark as carried out")
    expect tab.has_text(css("body"), "has changed since") and office.statuses() == [:ready]
    tab.click("Mark as carried out")
    expect tab.is_visible("Relied on Eve.")
  })
}

test "a niece who is made the agent decides, and the widow's objection is still given"
    with scenarios, test_tabs {
  play(() => {
    office = awaiting_mary()
    office.list([("Nia", "niece")])
    office.answer("Nia", :consents)
    office.ann.send(office.answering(mary, :objects, note: "He wanted burial"))
    expect office.statuses() == [:opposed]
    _ = office.ann.send(office.correcting("Nia", it => { it.other_kinship = "agent" }))
    expect office.statuses() == [:ready] and office.count() == "1 of 1"

    tab = office.directors_tab()
    tab.click("Carry out Cremation")
    for screen in ["dialog", ".record"] {
      if screen == ".record" {
        for step in ["Mark as carried out", "Record of Cremation"] { tab.click(step) }
      }

      expect tab.texts(css("{screen} .relied-on strong")) == ["Nia"]
      expect tab.texts(css("{screen} .outranked h4")) == ["Objections from further in line"]
      expect tab.texts(css("{screen} .outranked strong")) == [mary]
      expect tab.texts(css("{screen} .outranked .note")) == ["He wanted burial"]
    }
  })
}

test "a tally goes to the page under the names that it has always had" with scenarios {
  play(() => {
    office = authorized()
    reply = office.ann.post_call(Server.file.show(office.id))
    expect reply.text_at("arrangements.0.tally.passed_over.0.name") == "Eve"
  })
}
