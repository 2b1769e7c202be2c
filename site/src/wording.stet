// Phrases that several screens use.
import locale
import ../../share/consent { Stamp, Tally }
import ../../src/shortfall { Shortfall }

pub fn signed(stamp: Stamp) -> Text { "{stamp.name} · {locale.date_time(stamp.at)}" }

pub fn count(tally: Tally) -> Text { "{tally.consenting().size} of {tally.entitled.size}" }

// Says what a search still lacks, or that it's complete.
pub fn progress(shortfall: Shortfall?) -> Text {
  lacking = shortfall else return "Search complete."
  var parts = List<Text>()
  if lacking.attempts > 0 {
    parts.push(lacking.attempts.with_noun("attempt", "attempts"))
  }

  if lacking.means > 0 { parts.push("{lacking.means} means") }
  if lacking.from is some(due) { parts.push("an attempt from {locale.date_time(due)} on") }
  last = parts.pop() else panic("a shortfall lacks something")
  if parts.is_empty() {
    "Search lacks {last}."
  } else {
    "Search lacks {parts.join(", ")} and {last}."
  }
}
