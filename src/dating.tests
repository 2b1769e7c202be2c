import test_tabs { css }
import server/scenarios
import ./main { play }
import ./office { awaiting_mary, day, deceased, mary, moment, wait_until }

const in_future = "An attempt can't have been made in the future."
const too_old = "An attempt can't be logged more than 168 hours after it was made."
const before_death = "An attempt can't have been made on a day before the death."

// Why it's refused, or "" if it isn't.
fn objection_to(given_time: Moment?, now: Moment, utc_offset: Duration = 0s) -> Text {
  check(
    Timing { given_time, minutes_ahead_of_utc: utc_offset / 1m },
    now,
    day("2027-02-26"),
  ) catch e {
    return e.message
  }

  ""
}

test "it can be dated from exactly 168 hours ago up to now, to the minute" {
  made_at = moment("03-01T09:00")
  expect objection_to(made_at, made_at + each(0s, 168h)) == ""
  expect objection_to(made_at, made_at - 1us) == in_future
  expect objection_to(made_at, made_at + 168h + 1us) == too_old
  expect objection_to(made_at + 1s, made_at + 1h) == "Give the time to the minute."
}

test "the day of the death begins at the sender's midnight, whether or not a time is given" {
  offset = each(-12h, -5h, 0s, 5h + 45m, 14h)
  midnight = moment("02-26T00:00") - offset
  for (made_at, reason) in [(midnight, ""), (midnight - 1m, before_death)] {
    expect objection_to(made_at, moment("03-01T09:00"), utc_offset: offset) == reason
    expect objection_to(none, made_at, utc_offset: offset) == reason
  }
}

test "a made-up time zone doesn't move the day" {
  offset = each(-12h - 1m, 14h + 1m, 72h)
  expect objection_to(moment("02-24T12:00"), moment("03-01T09:00"), utc_offset: offset)
    == "There's no such time zone."
  expect check_death(day("2027-02-26"), moment("03-01T09:00"), offset / 1m) fails e
    and e.message == "There's no such time zone."
}

test "a refusal gives the reason, and adds nothing to the search or the history" with scenarios {
  play(() => {
    (office, was_reached) = (awaiting_mary(), each(false, true))
    office.miss(mary)
    for (now, made, reason) in [
      ("03-01T09:00", "03-01T09:01", in_future),
      ("03-01T09:00", "02-24T12:00", before_death),
      ("03-08T09:00", "03-01T08:59", too_old),
    ] {
      call = office.logging(mary, :visit, was_reached: was_reached, made: made)
      before = (office.file(), office.history())
      wait_until(now)
      expect office.ann.send(call) fails e and e.message == reason
      expect (office.file(), office.history()) == before
    }
  })
}

test "the day of the death is accepted, and so is exactly 168 hours ago" with scenarios {
  play(() => {
    office = awaiting_mary()
    office.miss(mary, made: "02-26T12:00")
    call = office.logging(mary, :letter, made: "03-01T09:00")
    wait_until("03-08T09:00")
    scenarios.main_host().set_clock_speed(0)  // Otherwise the call may arrive a millisecond late.
    office.ann.send(call)
    expect office.dossier(mary).attempts.map(it => it.made_at())
      == [moment("02-26T12:00"), moment("03-01T09:00")]
    expect office.dossier(mary).attempts[1].stamp.at == moment("03-08T09:00")
  })
}

test "a later date of death leaves earlier plans and attempts alone, but refuses new ones"
    with scenarios, test_tabs {
  play(() => {
    office = awaiting_mary()
    office.arrange("Viewing", day("2027-02-27"))
    office.miss(mary, :phone, made: "02-26T12:00")
    _ = office.director.send(office.correcting_file(deceased("Walter Hale", "2027-02-28")))
    expect office.anns_tab().has_text(css("[aria-label='Viewing']"), "Feb 27, 2027 (passed)")
    expect office.miss(mary, :letter, made: "02-27T12:00") fails e and e.message == before_death
    expect office.dossier(mary).attempts.map(it => (it.means, it.made_at()))
      == [(:phone, moment("02-26T12:00"))]
  })
}
