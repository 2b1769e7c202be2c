// Phrases that several screens use.
import locale
import ../../share/consent { Stamp, Tally }

pub fn signed(stamp: Stamp) -> Text { "{stamp.name} · {locale.date_time(stamp.at)}" }

pub fn count(tally: Tally) -> Text { "{tally.consenting().size} of {tally.entitled.size}" }
