// What the book holds about each family. A form shows the message that follows each `where`.
import json { Json }
import time
import unicode
import ../share/consent { Answer, Stamp, Tally }
import ../share/means { Means }

pub type Name = Text
  where not unicode.trim(it).is_empty() and it.char_count() <= 100,
    "Enter a name of up to 100 characters."

pub type Note = Text where it.char_count() <= 1_000, "Keep this to 1,000 characters."

pub type Reason = Text
  where not it.is_blank() and it.char_count() <= 1_000, "Give a reason, in up to 1,000 characters."

pub data Deceased { name: Name, died_on: time.Date, notes: Note = "" }

// The part of a file that says whom the relatives are being asked about.
pub data Death { name: Text, died_on: time.Date }

pub fn Deceased.death(self) -> Death { Death { name: @name, died_on: @died_on } }

// The kinships are ids from the ranking. Someone can have two, as when a niece is also the agent.
pub data Person { name: Name, kinship: Text, other_kinship: Text? = none, contact: Note = "" }

pub fn Person.is_related_as(self, kinship_id: Str) -> Bool {
  @kinship == kinship_id or @other_kinship == kinship_id
}

pub data Relative { key id: Text, person: Person }

// Someone whom a director has removed, as they were last listed. `open_numbers` are the
// arrangements that were open then, since two stamps can't always tell which came first.
pub data Removal {
  relative_id: Text,
  name: Text,
  relationship: Text,
  remark: Remark,
  open_numbers: List<Int>,
}

pub data Family { deceased: Deceased, relatives: List<Relative> = [], removals: List<Removal> = [] }

// By the relative's id, so nobody can have two.
pub type Answers = Map<Text, Answer>

pub data Plan { title: Name, details: Note = "", planned_for: time.Date? = none }

// Relatives agree to what is done, and not to its date.
pub fn Plan.asks_the_same_as(self, other: Plan) -> Bool {
  @title == other.title and @details == other.details
}

// `attempt` is set if this tells of one, unless an earlier release wrote it.
pub data Remark { text: Text, stamp: Stamp, attempt: LoggedAttempt? = none }

// What the history keeps of each attempt, beside the words. It outlasts the search.
pub data LoggedAttempt { relative_id: Text, was_reached: Bool, given_time: Moment? }

// An objection, and the answer of another kind that took its place.
pub data Replacement { relative_id: Text, objection: Answer, answer: Answer }

// What first ended an objection.
pub type Ending = replaced(Answer) | removed(Remark) | withdrawn(Remark)

// An objection that no longer stands, as it's shown. `title` is what it was made to.
pub data EarlierObjection {
  relative_id: Text,
  name: Text,
  relationship: Text,
  title: Text,
  objection: Answer,
  ending: Ending,
}

// One of a relative's objections, to anything in their family. It has no ending while it stands.
pub data Objection { title: Text, answer: Answer, ending: Ending? }

pub type AttemptNote = Text
  where not unicode.trim(it).is_empty() and it.char_count() <= 1_000,
    "Say what happened, in up to 1,000 characters."

// An attempt to reach a relative that failed. The stamp is that of whoever logged it, and
// `given_time` is when they said that it was made, if they did.
pub data Attempt { means: Means, note: Text, stamp: Stamp, given_time: Moment? = none }

// A time is only given and shown to the minute, so seconds break no tie and add no hours.
pub fn Attempt.made_at(self) -> Moment { (@given_time else @stamp.at).round_down(1m) }

// What has been tried since a relative was last reached, in the order that it was logged. The
// history has the rest. A director's reasons for passing them over are here too, so that those end
// with the search.
pub data Search {
  attempts: List<Attempt> = [],
  in_full: Remark? = none,
  early: Map<Int, Remark> = Map(),  // by the arrangement's number
}

// Its attempts in the order that they were made, and ties as they were logged.
pub fn Search.timeline(self) -> List<Attempt> {
  claim is_permutation(result, @attempts)
  claim result.sorted(is_made_earlier) and keeps_ties(result, @attempts, is_made_earlier)

  @attempts.sorted_by(attempt => attempt.made_at())
}

spec fn is_made_earlier(one: Attempt, other: Attempt) -> Bool {
  (one.given_time else one.stamp.at).round_down(1m)
    < (other.given_time else other.stamp.at).round_down(1m)
}

pub fn Search.has_ended(self) -> Bool {
  @attempts.is_empty() and @in_full is none and @early.is_empty()
}

// Why they're passed over for this arrangement. It's none if they aren't.
pub fn Search.passing_for(self, number: Int) -> Remark? {
  if @in_full is some(reason) { reason } else { @early.get(number) }
}

// A family's searches. A relative is here from their first attempt on, even if that reached them.
pub data Searches { by_relative: Map<Text, Search> = Map() }

pub fn Searches.of(self, relative_id: Str) -> Search {
  @by_relative.get(relative_id) else Search {}
}

// This stays so after that relative is reached or removed.
pub fn Searches.had_any_attempt(self) -> Bool { not @by_relative.is_empty() }

pub type AttemptCount = Int where 1 <= it <= 10, "Enter 1 to 10 attempts."
pub type MeansCount = Int where 1 <= it <= 4, "Enter 1 to 4 means."
pub type Hours = Int where 0 <= it <= 720, "Enter 0 to 720 hours."

// The least that a complete search has. The hours are from its earliest attempt to its latest.
pub data Standard { attempts: AttemptCount = 3, means: MeansCount = 2, hours: Hours = 48 }

// The page gets all of it.
pub Standard is Json

// The store's own test of a search. It mustn't call shortfall.stet, as the mutation does, or one
// slip there would get past both.
pub fn Standard.is_met_by(self, search: [Attempt]) -> Bool {
  earliest = search.map(attempt => attempt.made_at()).min() else return false
  search.size >= @attempts
    and Means.all.filter(means => search.any(attempt => attempt.means == means)).size >= @means
    and search.any(attempt => attempt.made_at() - earliest >= 1h * @hours)
}

// The grounds on which a relative is passed over for one arrangement, as they're shown.
pub data PassingOver {
  attempts: List<Attempt>,
  objections: List<Objection>,
  reason: Remark,
  was_early: Bool,
}

// Someone who counts as unreachable. If an earlier release saved that as their answer, there may be
// no passing over.
pub data Absence { relative_id: Text, passing: PassingOver? }

// A copy of how things stood when an arrangement was carried out.
pub data Record {
  deceased: Deceased,
  tally: Tally,
  earlier_objections: List<EarlierObjection> = [],
  absences: List<Absence> = [],
  remark: Remark,
}

pub type Stage = open | withdrawn(Remark) | carried_out(Record)

// How far an arrangement has come. A suspension says what change took its majority away.
pub type Progress = never_authorized | authorized | suspended(Remark)

pub data Arrangement {
  plan: Plan,
  answers: Answers = Map(),
  replacements: List<Replacement> = [],
  progress: Progress = :never_authorized,
  stage: Stage = :open,
  had_early_passing: Bool = false,  // This stays set after that relative is reached.
}

pub fn Arrangement.may_reword(self) -> Bool { @answers.is_empty() and not @had_early_passing }

// One line of a family's history.
pub data Entry { remark: Remark, user_id: Text }
