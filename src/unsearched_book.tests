// These scenes start on a book that was saved while "Can't be reached" was still an answer. It
// holds two files, in which each such answer has the note "Rang once":
// - Walter Hale's. Mary can't be reached about Cremation, and Cal and Dee consent.
// - Ian Moss's. Eve can't be reached about Cremation, Viewing or Embalming, and steps aside from
//   Flowers. Cal and Dee consent to all but Viewing, and Embalming was carried out. A brother, Sam,
//   can't be reached about Cremation.
import test_tabs { css }
import server/scenarios { kill, start }
import ./office { mary, wait_until }
import ./older_books { file_of, play_on }
import ./screens { passed_over_on_each_screen }

const journal: [u8] = embed "unsearched_book.journal"

fn play(scene: fn()) { play_on(journal, scene) }

test "it opens with every status as it was" with scenarios {
  play(() => {
    expect file_of("Walter Hale").statuses() == [:ready]
    expect file_of("Ian Moss").statuses() == [:ready, :awaiting, :carried_out, :ready]
  })
}

test "a saved answer is marked as having no search, there and on a new record"
    with scenarios, test_tabs {
  play(() => {
    office = file_of("Walter Hale")
    if each(false, true) { office.search_fully(mary) }
    expect office.count() == "2 of 3"
    expect passed_over_on_each_screen(office, "Cremation") == [
      "Mary Hale · Spouse or partner No search on record Rang once Recorded by ann · Mar 1, 2027, 9:00 AM",
    ]
  })
}

test "it's marked further in line too, but not on a record that was already fixed"
    with scenarios, test_tabs {
  play(() => {
    tab = file_of("Ian Moss").directors_tab()
    tab.click(css("[aria-label='Cremation'] summary"))
    expect tab.texts(css(".in-line p.warning")) == ["No search on record"]
    tab.click("Record of Embalming")
    expect tab.texts(css(".passed-over li")) == [
      "Eve · Spouse or partner Rang once Recorded by ann · Mar 1, 2027, 9:00 AM Can't be reached",
    ]
  })
}

test "it counts for its own arrangement, until she's reached" with scenarios {
  play(() => {
    office = file_of("Walter Hale")
    office.arrange("Ashes")
    expect office.statuses() == [:ready, :awaiting] and office.deciding(1) == [mary]
    office.reach(mary)
    expect office.statuses() == [:suspended, :awaiting] and office.deciding() == [mary]
    expect office.history()[0].lines() == [
      "Reached Mary Hale by phone. “Picked up”",
      "Now that they've been reached, they have yet to decide on Cremation.",
      "Cremation is suspended.",
    ]
  })
}

test "once a director passes her over, her search takes the mark's place"
    with scenarios, test_tabs {
  play(() => {
    office = file_of("Walter Hale")
    office.search_fully(mary)
    if each(false, true) { office.pass_over(mary) } else { office.pass_over_early(mary) }
    [hers] = passed_over_on_each_screen(office, "Cremation") else panic("not just one")
    expect hers.contains("Decided by Director") and not hers.contains("No search on record")
  })
}

test "it doesn't count as having reached her" with scenarios {
  play(() => {
    office = file_of("Walter Hale")
    office.miss(mary, made: "02-28T12:00")
    expect office.tried(mary) == [:phone]
  })
}

test "an attempt that ends it reached her when it was made, and not when it was logged"
    with scenarios {
  play(() => {
    office = file_of("Walter Hale")
    wait_until("03-03T12:00")
    office.reach(mary, made: "03-01T12:00")
    kill()
    start([])
    office.miss(mary, :phone, made: "03-02T12:00")
    office.miss(mary, :visit, made: "03-01T11:00")
    expect office.tried(mary) == [:phone]

    // Staff may type the very words that the app put in its place.
    note = each("By phone", "Has since been reached.")
    office.ann.send(office.answering(mary, :undecided, note: note))
    office.miss(mary, :letter, made: "03-03T11:00")
    expect office.search(mary) is none
  })
}

test "any answer ends it on everything that's open" with scenarios {
  play(() => {
    office = file_of("Ian Moss")
    office.answer("Eve", each(:consents, :objects, :steps_aside, :undecided), [1])
    statuses = office.statuses()
    expect statuses[0] is :suspended and statuses[2..] == [:carried_out, :ready]
    expect office.director.send(office.marking(0)) fails e
      and e.message.ends_with("Still needs the consent of Eve.")
    expect office.history()[0].lines()[1..3] == [
      "Now that they've been reached, they have yet to decide on Cremation.",
      "Cremation is suspended.",
    ]
  })
}
