// What relatives say about an arrangement, and what that adds up to.
import json { Json }
import server/store

// Someone who `keeps_place` is available and willing to decide, whichever way. `unreachable` is how
// someone counts while they're passed over. Only earlier releases saved it as an answer.
pub table Stance | label: Str         | keeps_place: Bool {
  consents       | "Consents"         | true
  objects        | "Objects"          | true
  steps_aside    | "Steps aside"      | false
  unreachable    | "Can't be reached" | false
  undecided      | "No answer yet"    | true
}

// Who did something, by the name that they had then, and when.
pub data Stamp { name: Text, at: Moment }

// The stamp is that of whoever recorded it.
pub data Answer { stance: Stance, note: Text, stamp: Stamp }

// One relative's part in one arrangement. A lower rank is closer.
pub data Voice { key id: Text, name: Text, relationship: Text, rank: Size, answer: Answer? }

pub fn Voice.stance(self) -> Stance { @answer?.stance else :undecided }

pub fn Voice.consents(self) -> Bool { @stance() is :consents }

// A family's relatives, sorted by their say in one arrangement.
// - `entitled` are those who decide.
// - `unavailable` are at least as close, but have stepped aside or count as unreachable.
// - `in_line` are further away.
pub data Tally { entitled: List<Voice>, unavailable: List<Voice>, in_line: List<Voice> }

// Saved records and the calls have that field under its first name.
pub Tally is store.Row, Json { unavailable as "passed_over" }

pub fn Tally.consenting(self) -> List<Voice> { @entitled.filter(voice => voice.consents()) }

pub fn Tally.with_stance(self, stance: Stance) -> List<Voice> {
  @entitled.filter(voice => voice.stance() == stance)
}

// The fewest consents that make a majority.
pub fn Tally.needed(self) -> Int { @entitled.size / 2 + 1 }

// It's `opposed` if there can be no majority unless an objector changes their answer.
pub type Verdict = authorized | awaiting | opposed | nobody_entitled

pub fn Tally.verdict(self) -> Verdict {
  claim (result is :authorized)
    == (2 * @entitled.count(voice => voice.answer?.stance == :consents) > @entitled.size)

  if @entitled.is_empty() { return :nobody_entitled }
  if @consenting().size >= @needed() { return :authorized }
  if @entitled.size - @with_stance(:objects).size < @needed() { :opposed } else { :awaiting }
}

// Says who has authorized an open arrangement, or whose agreement is still missing.
pub fn Tally.outlook(self) -> Text {
  match @verdict() {
    :authorized => "Authorized by {names(@consenting())}."
    :awaiting => @still_needed()
    :opposed => "There can be no majority over the objection of {names(@with_stance(:objects))}."
    :nobody_entitled if @unavailable.is_empty() => "List the relatives to see who decides."
    :nobody_entitled => "Every relative who is listed has stepped aside or can't be reached."
  }
}

fn Tally.still_needed(self) -> Text {
  missing = @needed() - @consenting().size
  undecided = @with_stance(:undecided)
  if missing == undecided.size { return "Still needs the consent of {names(undecided)}." }
  "Still needs {missing.with_noun("consent", "consents")} from among {names(undecided)}."
}

// Gives "Cal", "Cal and Dee" or "Cal, Dee and Eli".
pub fn names(voices: [Voice]) -> Text {
  last = voices.last() else return "nobody"
  others = voices[..voices.size - 1].map(voice => voice.name)
  if others.is_empty() { last.name } else { "{others.join(", ")} and {last.name}" }
}
