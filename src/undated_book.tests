// These scenes start on a book that was saved while an attempt could only be dated when it was
// logged. All of it was done on Monday, March 1, and it holds two files:
// - Walter Hale's. Mary wasn't reached by phone at 9:01, or by letter at 10:01. Eli was reached by
//   phone at 10:01, and not by message at 11:01.
// - Ian Moss's. Eve was passed over in full under a lower standard, after a call at 9:00 and a
//   visit at 9:01. Cremation was then carried out, and Ashes is still open.
import test_tabs { css }
import server/scenarios
import ./office { mary, wait_until }
import ./older_books { file_of, play_on }

const journal: [u8] = embed "undated_book.journal"

fn play(scene: fn()) { play_on(journal, scene) }

test "a search under way is as it was, with one time for each attempt" with scenarios, test_tabs {
  play(() => {
    office = file_of("Walter Hale")
    expect office.statuses() == [:awaiting] and office.deciding() == [mary]
    tab = office.anns_tab()
    expect tab.texts(css(".search > p")) == [
      "Search lacks 1 attempt and an attempt from Mar 3, 2027, 9:01 AM on.",
      "Search lacks 2 attempts, 1 means and an attempt from Mar 3, 2027, 11:01 AM on.",
    ]

    tab.click("2 failed attempts")
    expect tab.texts(css(".search .event")) == [
      "Not reached by phone No reply Recorded by ann · Mar 1, 2027, 9:01 AM",
      "Not reached by letter No reply Recorded by ann · Mar 1, 2027, 10:01 AM",
    ]

    tab.click("History")
    expect tab.texts(css(".history li"))[..2] == [
      "Couldn't reach Eli by message. “No reply” ann · Mar 1, 2027, 11:01 AM",
      "Reached Eli by phone. “Picked up” ann · Mar 1, 2027, 10:01 AM",
    ]
  })
}

test "its hours are counted between the minutes that it shows" with scenarios {
  play(() => {
    office = file_of("Walter Hale")
    wait_until("03-03T10:00")
    office.miss(mary, :visit, made: "03-03T09:01")
    office.pass_over(mary)
    expect office.search(mary)?.is_passed_over_in_full == true
  })
}

test "a passing over and a record are as they were" with scenarios, test_tabs {
  play(() => {
    office = file_of("Ian Moss")
    expect office.statuses() == [:carried_out, :ready]
    grounds: List<Text> = [
      "Passed over after a complete search Moved abroad, no address Decided by Director · Mar 1, 2027, 9:01 AM",
      "Not reached by phone No reply Recorded by ann · Mar 1, 2027, 9:00 AM",
      "Not reached by a visit No reply Recorded by ann · Mar 1, 2027, 9:01 AM",
    ]

    tab = office.directors_tab()
    expect tab.texts(css("[aria-label='Ashes'] .passed-over .event")) == grounds
    tab.click("Record of Cremation")
    expect tab.texts(css(".record .passed-over .event")) == grounds
  })
}

test "an earlier attempt can be written up, but not from before someone was reached"
    with scenarios {
  play(() => {
    office = file_of("Walter Hale")
    for name in [mary, "Eli"] {
      office.miss(name, :visit, made: "02-27T09:00")
      office.miss(name, :phone, made: "03-01T10:02")
    }

    expect office.tried(mary) == [:visit, :phone, :letter, :phone]
    expect office.tried("Eli") == [:phone, :message]
  })
}
