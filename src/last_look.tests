// What the director has in sight when they're about to take a step that can't be undone. These
// scenes need a layout, so they run in Chromium.
import random
import test_tabs { BrowserTab, css }
import server/scenarios
import ./arrangements
import ./book { Plan }
import ./chance { any_answer }
import ./main { play }
import ./office { awaiting_mary, mary }

// Whether all of it is within the part of the dialog that shows.
fn is_in_sight(tab: BrowserTab, target: Str) -> Bool {
  (frame, box) = (tab.bounding_box(css("dialog[open]")), tab.bounding_box(target))
  max(frame.y, 0.0) <= box.y and box.y + box.height <= frame.y + frame.height
}

test "the last look opens at its top, with the consents and any objection before its button"
    with scenarios, test_tabs {
  play(() => {
    (office, is_opposed) = (awaiting_mary(), each(true, false))
    office.list([("Fay", "child"), ("Gus", "child")])
    for name in [mary, "Fay", "Gus"] { office.answer(name, :steps_aside) }
    office.answer("Eli", :consents)
    if is_opposed {
      office.ann.send(office.answering("Cal", :objects, note: "He wanted burial"))
    }

    expect office.statuses() == [:ready]
    expect office.count() == if is_opposed { "2 of 3" } else { "3 of 3" }

    tab = office.directors_tab()
    for (width, height) in [(390, 664), (1366, 657)] {
      tab.resize(width, height)
      tab.click("Carry out Cremation")
      expect is_in_sight(tab, css("dialog h2", text: "Cremation for Walter Hale"))
      var on_the_way = ["Cal", "Dee", "Eli"].map(name => css("dialog strong", text: name))
      if is_opposed {
        on_the_way.push(css("dialog .note", text: "He wanted burial"))
      }

      button = tab.bounding_box("Mark as carried out")
      for target in on_the_way {
        box = tab.bounding_box(target)
        expect 0.0 < box.y and box.y + box.height < button.y
      }

      tab.click("Cancel")
    }
  })
}

test "whatever it holds, each look before a director's decision opens at its top"
    with scenarios, test_tabs {
  set_time_limit(5m)
  seed = each(0..6)
  play(() => {
    var dice = random.new(seed)
    office = awaiting_mary()
    plan = Plan { title: "Burial", details: "In the family plot. ".repeat(dice.below(50)) }
    office.ann.send(Server.arrangements.add(office.id, plan))
    office.list([("Sam", "sibling"), ("Nia", "niece")])
    for _ in 0..dice.below(6) {
      name = ["Eli", "Sam", "Nia"][dice.below(3)]
      note = "So they said. ".repeat(dice.below(70))
      office.ann.send(office.answering(name, any_answer(edit dice), [0, 1], note))
    }

    for name in ["Cal", "Dee"] { office.answer(name, :consents, [1]) }
    is_passed_over = dice.below(2) == 0
    if not is_passed_over { office.answer(mary, :steps_aside, [1]) }
    office.search_fully(mary)
    tab = office.directors_tab()
    tab.resize(320 + dice.below(1_100), 360 + dice.below(400))
    for opener in ["Pass over Mary Hale", "Pass over Mary Hale early for Cremation"] {
      expect_to_open_at_top(tab, opener)
    }

    if is_passed_over { office.pass_over(mary) }
    tab.reload()
    expect_to_open_at_top(tab, "Carry out Burial")
  })
}

// It does so again after it was left at its bottom, with something typed.
fn expect_to_open_at_top(tab: BrowserTab, opener: Str) {
  for _ in 0..2 {
    tab.click(opener)
    expect is_in_sight(tab, css("dialog h2"))
    tab.type(css("dialog textarea"), "Not yet")
    tab.click("Cancel")
  }
}
