// Attempts that are written up after the event. The scenes start on Monday, March 1.
import test_tabs { css, open_blank_tab }
import server/scenarios { kill, start, wait }
import ./account { sign_in_by_form }
import ./main { play }
import ./office { awaiting_mary, mary, moment, Office, too_soon, wait_until }
import ./screens { log_by_form, passed_over_on_each_screen, screen_in }

// What the file says of the search for Mary, which the first screen has to say too.
fn progress_in(office: Office) -> Text {
  tab = office.anns_tab()
  [progress] = tab.texts(css(".search > p")) else panic("not just one")
  tab.visit("/")
  expect tab.texts(css(".sought")) == ["Mary Hale: {progress}"]
  tab.close()
  progress
}

test "Monday's call, written up on Tuesday, shows both times and counts from Monday"
    with scenarios, test_tabs {
  play(() => {
    office = awaiting_mary()
    wait_until("03-02T09:00")
    tab = office.anns_tab()
    log_by_form(tab, :phone, made: "2027-03-01T18:00")
    both = "Attempt made Mar 1, 2027, 6:00 PM Recorded by ann · Mar 2, 2027, 9:00 AM"
    tab.click("1 failed attempt")
    expect tab.texts(css(".search .event")) == ["Not reached by phone No reply {both}"]
    tab.click("History")
    expect tab.texts(css(".history li"))[0]
      == "Couldn't reach Mary Hale by phone. “No reply” {both}"
    expect progress_in(office)
      == "Search lacks 2 attempts, 1 means and an attempt from Mar 3, 2027, 6:00 PM on."
  })
}

test "the time and the day are those of the sender's screen" with scenarios, test_tabs {
  play(() => {
    office = awaiting_mary()
    (zone, midnight) = each(("Asia/Tokyo", "02-25T15:00"), ("America/New_York", "02-26T05:00"))
    tab = open_blank_tab()
    tab.set_time_zone(zone)
    tab.visit("/families/{office.id}")
    sign_in_by_form(tab, "ann", "a-password")
    log_by_form(tab, :phone, made: "2027-02-25T23:59")
    expect tab.texts(css(".field-error"))
      == ["An attempt can't have been made on a day before the death."]
    tab.type("When it was made, if not just now", "2027-02-26T00:00")
    tab.click("Log the attempt")
    expect office.dossier(mary).attempts.map(it => it.made_at()) == [moment(midnight)]
    tab.click("1 failed attempt")
    expect tab.texts(css(".search .made")) == ["Attempt made Feb 26, 2027, 12:00 AM"]
  })
}

test "a time that the clocks skipped moves forward" with scenarios, test_tabs {
  play(() => {
    office = awaiting_mary()
    wait_until("03-14T16:00")
    tab = screen_in("America/New_York", "ann")
    tab.visit("/families/{office.id}")
    log_by_form(tab, :phone, made: "2027-03-14T02:30")
    tab.click("1 failed attempt")
    expect tab.texts(css(".search .made")) == ["Attempt made Mar 14, 2027, 3:30 AM"]
    expect office.dossier(mary).attempts.map(it => it.made_at()) == [moment("03-14T07:30")]
  })
}

// On Wednesday, staff log a call and a visit as they make them, and then an earlier letter.
fn letter_written_up(made: Str) -> Office {
  office = awaiting_mary()
  wait_until("03-03T10:00")
  office.miss(mary, :phone)
  wait_until("03-03T11:00")
  office.miss(mary, :visit)
  wait_until("03-03T12:00")
  office.miss(mary, :letter, made: made)
  office
}

test "an earlier letter completes the search, and is listed first everywhere but the history"
    with scenarios, test_tabs {
  play(() => {
    office = letter_written_up("03-01T11:00")
    expect progress_in(office) == "Search complete." and office.statuses() == [:awaiting]
    expect office.history()[..3].reversed() == [
      "Couldn't reach Mary Hale by phone. “No reply”",
      "Couldn't reach Mary Hale by a visit. “No reply”",
      "Couldn't reach Mary Hale by letter. “No reply”",
    ]

    attempts: List<Text> = [
      "Not reached by letter No reply Attempt made Mar 1, 2027, 11:00 AM Recorded by ann · Mar 3, 2027, 12:00 PM",
      "Not reached by phone No reply Recorded by ann · Mar 3, 2027, 10:00 AM",
      "Not reached by a visit No reply Recorded by ann · Mar 3, 2027, 11:00 AM",
    ]

    tab = office.directors_tab()
    tab.click("3 failed attempts")
    expect tab.texts(css(".search .event")) == attempts
    tab.click("Pass over Mary Hale")
    expect tab.texts(css("dialog .attempts .event")) == attempts
    tab.type("Reason", "Moved abroad")
    tab.click("Pass them over")
    tab.close()
    expect office.statuses() == [:ready] and office.count() == "2 of 3"
    kill()
    start([])
    expect passed_over_on_each_screen(office, "Cremation") == [
      "Mary Hale · Spouse or partner Passed over after a complete search Moved abroad Decided by Director · Mar 3, 2027, 12:00 PM {attempts.join(" ")}",
    ]
  })
}

test "made a minute later, it wouldn't" with scenarios, test_tabs {
  play(() => {
    office = letter_written_up("03-01T11:01")
    expect progress_in(office) == "Search lacks an attempt from Mar 3, 2027, 11:01 AM on."
    expect office.pass_over(mary) fails e and e.message == too_soon
  })
}

// Staff log a call on Monday at 9:00:40, giving no time.
fn called_on_monday() -> Office {
  office = awaiting_mary()
  wait(moment("03-01T09:00") + 40s - Clock.now())
  office.miss(mary, :phone)
  office
}

test "an attempt in the minute that the screen asks for is late enough" with scenarios, test_tabs {
  play(() => {
    office = called_on_monday()
    wait_until("03-03T10:00")
    office.miss(mary, :visit, made: "03-02T09:00")
    office.miss(mary, :letter, made: "03-03T09:00")
    expect progress_in(office) == "Search complete."
    office.pass_over(mary)
    expect office.statuses() == [:ready]
  })
}

test "one in the minute before isn't, even in its last second" with scenarios, test_tabs {
  play(() => {
    (office, gives_time) = (called_on_monday(), each(true, false))
    wait(moment("03-03T09:00") - 1s - Clock.now())
    if not gives_time { office.miss(mary, :letter) }
    wait_until("03-03T10:00")
    office.miss(mary, :visit, made: "03-02T09:00")
    if gives_time { office.miss(mary, :letter, made: "03-03T08:59") }
    expect progress_in(office) == "Search lacks an attempt from Mar 3, 2027, 9:00 AM on."
    expect office.pass_over(mary) fails e and e.message == too_soon
  })
}

test "writing up late adds no hours, and ties are listed as they were logged"
    with scenarios, test_tabs {
  play(() => {
    office = awaiting_mary()
    office.miss(mary, :phone)
    wait_until("03-04T09:00")
    office.miss(mary, :visit, made: "03-01T10:00")
    office.miss(mary, :letter, made: "03-01T10:00")
    expect office.tried(mary) == [:phone, :visit, :letter]
    expect progress_in(office) == "Search lacks an attempt from Mar 3, 2027, 9:00 AM on."
    expect office.pass_over(mary) fails e and e.message == too_soon
  })
}

test "reaching her ends the passing over, even if that was before some of the search"
    with scenarios, test_tabs {
  play(() => {
    office = letter_written_up("03-01T11:00")
    office.pass_over(mary)
    wait_until("03-04T09:00")
    (made, shown) =
      each(("03-03T20:00", "Mar 3, 2027, 8:00 PM"), ("03-01T10:00", "Mar 1, 2027, 10:00 AM"))
    office.reach(mary, made: made)
    expect office.statuses() == [:suspended] and office.deciding() == [mary]
    expect office.search(mary) is none
    both: List<Text> = ["Attempt made {shown}", "Recorded by ann · Mar 4, 2027, 9:00 AM"]
    tab = office.anns_tab()
    expect tab.texts(css(".suspension small")) == both
    tab.click("History")
    expect tab.texts(css(".history li:first-child small")) == both
  })
}
