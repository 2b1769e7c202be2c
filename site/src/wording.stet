// Sentences that several screens use.
import locale
import ../../share/consent { Stamp, Tally, Voice }

pub fn signed(stamp: Stamp) -> Text { "{stamp.name} · {locale.date_time(stamp.at)}" }

// Gives "Cal", "Cal and Dee" or "Cal, Dee and Eli".
pub fn names(voices: [Voice]) -> Text {
  last = voices.last() else return "nobody"
  others = voices[..voices.size - 1].map(voice => voice.name)
  if others.is_empty() { last.name } else { "{others.join(", ")} and {last.name}" }
}

pub fn count(tally: Tally) -> Text { "{tally.consenting().size} of {tally.entitled.size}" }

// Says who has authorized an open arrangement, or whose agreement is still missing.
pub fn outlook(tally: Tally) -> Text {
  match tally.verdict() {
    :authorized => "Authorized by {names(tally.consenting())}."
    :awaiting => still_needed(tally)
    :opposed =>
      "There can be no majority over the objection of {names(tally.with_stance(:objects))}."
    :nobody_entitled if tally.passed_over.is_empty() => "List the relatives to see who decides."
    :nobody_entitled => "Every relative who is listed has stepped aside or can't be reached."
  }
}

fn still_needed(tally: Tally) -> Text {
  missing = tally.needed() - tally.consenting().size
  undecided = tally.with_stance(:undecided)
  if missing == undecided.size { return "Still needs the consent of {names(undecided)}." }
  "Still needs {missing.with_noun("consent", "consents")} from among {names(undecided)}."
}
