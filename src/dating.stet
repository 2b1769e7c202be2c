// When an attempt may be said to have been made.
import calls
import time

// What the form sends. No time means now. The minutes are by the sender's clocks at that time, and
// decide what day it was.
pub data Timing { given_time: Moment?, minutes_ahead_of_utc: Int }

pub fn check(timing: Timing, now: Moment, died_on: time.Date) {
  made_at = timing.given_time else now
  if made_at > now {
    fail refusal("An attempt can't have been made in the future.")
  }

  if now - made_at > 168h {
    fail refusal("An attempt can't be logged more than 168 hours after it was made.")
  }

  if timing.given_time is some(given) and given.round_down(1m) != given {
    fail refusal("Give the time to the minute.")
  }

  offset = 1m * timing.minutes_ahead_of_utc
  if not -12h <= offset <= 14h { fail refusal("There's no such time zone.") }
  if time.date(made_at + offset) < died_on {
    fail refusal("An attempt can't have been made on a day before the death.")
  }
}

fn refusal(reason: Str) -> calls.CallError { calls.invalid(reason, field: "given_time") }
