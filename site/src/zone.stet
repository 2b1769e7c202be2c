// The time zone that this screen shows, which the server needs to tell what day it is here.
import locale

pub fn minutes_ahead_of_utc(at: Moment) -> Int {
  (locale.utc_offset(at) else panic("a browser knows its own zone")) / 1m
}
