// What the director has in sight when they're about to take a step that can't be undone. These
// scenes need a layout, so they run in Chromium.
import test_tabs { BrowserTab, css }
import server/scenarios
import ./main { play }
import ./office { awaiting_mary, mary }

// Whether all of it is within the part of the dialog that shows.
fn is_in_sight(tab: BrowserTab, target: Str) -> Bool {
  (frame, box) = (tab.bounding_box(css("dialog[open]")), tab.bounding_box(target))
  max(frame.y, 0.0) <= box.y and box.y + box.height <= frame.y + frame.height
}

test "the last look opens at its top, with the consents and any objection before its button"
    with scenarios, test_tabs {
  play(() => {
    (office, is_opposed) = (awaiting_mary(), each(true, false))
    office.list([("Fay", "child"), ("Gus", "child")])
    for name in [mary, "Fay", "Gus"] { office.answer(name, :steps_aside) }
    office.answer("Eli", :consents)
    if is_opposed {
      office.ann.send(office.answering("Cal", :objects, note: "He wanted burial"))
    }

    expect office.statuses() == [:ready]
    expect office.count() == if is_opposed { "2 of 3" } else { "3 of 3" }

    tab = office.directors_tab()
    for (width, height) in [(390, 664), (1366, 657)] {
      tab.resize(width, height)
      tab.click("Carry out Cremation")
      expect is_in_sight(tab, css("dialog h2", text: "Cremation for Walter Hale"))
      var on_the_way = ["Cal", "Dee", "Eli"].map(name => css("dialog strong", text: name))
      if is_opposed {
        on_the_way.push(css("dialog .note", text: "He wanted burial"))
      }

      button = tab.bounding_box("Mark as carried out")
      for target in on_the_way {
        box = tab.bounding_box(target)
        expect 0.0 < box.y and box.y + box.height < button.y
      }

      tab.click("Cancel")
    }
  })
}
