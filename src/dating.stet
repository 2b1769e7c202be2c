// When an attempt may be said to have been made, and someone to have died.
import calls
import time

// What the form sends. No time means now. The minutes are by the sender's clocks at that time, and
// decide what day it was.
pub data Timing { given_time: Moment?, minutes_ahead_of_utc: Int }

pub fn check(timing: Timing, now: Moment, died_on: time.Date) {
  made_at = timing.given_time else now
  if made_at > now {
    fail refusal("An attempt can't have been made in the future.")
  }

  if now - made_at > 168h {
    fail refusal("An attempt can't be logged more than 168 hours after it was made.")
  }

  if timing.given_time is some(given) and given.round_down(1m) != given {
    fail refusal("Give the time to the minute.")
  }

  day = local_date(made_at, timing.minutes_ahead_of_utc) else fail refusal(no_such_zone)
  if day < died_on {
    fail refusal("An attempt can't have been made on a day before the death.")
  }
}

fn refusal(reason: Str) -> calls.CallError { calls.invalid(reason, field: "given_time") }

pub fn check_death(died_on: time.Date, now: Moment, minutes_ahead_of_utc: Int) {
  claim succeeds
    == (-12 * 60 <= minutes_ahead_of_utc <= 14 * 60
      and died_on <= time.date(now + 1m * minutes_ahead_of_utc))

  today = local_date(now, minutes_ahead_of_utc) else fail calls.invalid(no_such_zone)
  if died_on > today {
    fail calls.invalid("The date of death can't be in the future.")
  }
}

const no_such_zone = "There's no such time zone."

// It's none if no clocks are that far from UTC.
fn local_date(at: Moment, minutes_ahead_of_utc: Int) -> time.Date? {
  offset = 1m * minutes_ahead_of_utc
  if -12h <= offset <= 14h { time.date(at + offset) } else { none }
}
