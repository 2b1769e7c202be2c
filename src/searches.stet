// The search for a relative: logging each attempt, ending it once they're reached, and saving it.
// Each `id` here is the family's.
import calls { Seen }
import time
import server/backend { Tx, User }
import ../share/consent { Stamp }
import ../share/means { Means }
import ./access
import ./answers
import ./book { Attempt, AttemptNote, LoggedAttempt, Name, Relative, Search, Searches }
import ./contact
import ./dating { Timing }
import ./history
import ./relatives
import ./state { State }
import ./suspensions

// Staff can rename someone until their first attempt, so this takes the name that was shown.
export mutation log(
  user: User,
  edit db: State,
  edit tx: Tx,
  id: Text,
  relative_id: Text,
  seen_name: Seen<Name>,
  means: Means,
  was_reached: Bool,
  note: AttemptNote,
  timing: Timing,
) {
  // The history has who logged it and when they really did, beside any time that they gave.
  spec signed = history.stamp(old db, old tx)
  claim if succeeds {
    db.has_just_written(old db, id, signed, LoggedAttempt {
      relative_id,
      was_reached,
      given_time: timing.given_time,
    })
  }

  // It wasn't made on a day before the death, by the sender's clocks.
  claim if succeeds {
    (old db).family_at(id) is some(saved)
      and time.date((timing.given_time else signed.at) + 1m * timing.minutes_ahead_of_utc)
        >= saved.deceased.died_on
  }

  // Reaching someone gives them back their say, about everything that's still open.
  claim if succeeds and was_reached { db.is_in_touch(id, relative_id) }
  claim if succeeds and was_reached { answers.has_just_found(old db, db, id, relative_id, signed) }

  // A failed attempt joins their search, unless they've been reached since it was made. It takes
  // nobody's place away.
  claim if succeeds and not was_reached {
    (was, now) = ((old db).searches_at(id).of(relative_id), db.searches_at(id).of(relative_id))
    made = Attempt { means, note, stamp: signed, given_time: timing.given_time }
    is_overtaken = timing.given_time is some(given)
      and contact.was_in_touch(old db, id, relative_id, seen_name.value, given)
    expected = if is_overtaken { was.attempts } else { was.attempts + [made] }
    now.attempts == expected
      and now.in_full == was.in_full
      and identical(now.early, was.early)
      and db.keeps_answers(old db)
  }

  claim if succeeds {
    db.keeps_other_searches(old db, id, relative_id)
      and db.searches_at(id).by_relative.has(relative_id)
  }

  // The proofs of `State.rules` rest on this.
  claim if succeeds {
    db.is_only_reviewed(old db)
      and (old db).family_at(id) is some(saved)
      and any listed in saved.relatives { listed.id == relative_id }
  }

  family = access.family(db, user, id)
  relative = family.relatives[relatives.position(family, relative_id)]
  seen_name.check_unchanged(relative.person.name)
  dating.check(timing, tx.now, family.deceased.died_on)

  attempt = Attempt { means, note, stamp: history.stamp(db, tx), given_time: timing.given_time }
  outcome = outcome_of(db, user, id, relative, was_reached, timing.given_time)
  take_note(edit db, user, id, relative_id, attempt, outcome)
  line = describe(relative.person.name, attempt, outcome)
  logged = LoggedAttempt { relative_id, was_reached, given_time: timing.given_time }
  if was_reached {
    ending = count_as_reached(edit db, user, id, relative_id, attempt.stamp)
    suspensions.review_and_write(edit db, edit tx, user, id, line + ending, attempt: logged)
  } else {
    history.write(edit db, edit tx, id, line, attempt: logged)
  }
}

// A failed attempt is `overtaken` if they've been reached since it was made.
type Outcome = reached | missed | overtaken

fn outcome_of(
  db: State,
  user: User,
  id: Str,
  relative: Relative,
  was_reached: Bool,
  given_time: Moment?,
) -> Outcome {
  if was_reached { return :reached }
  made_at = given_time else return :missed
  if contact.was_reached_since(db, user, id, relative, made_at) { :overtaken } else { :missed }
}

// Only a miss joins the search, but any attempt leaves a search on record, if only an empty one.
fn take_note(
  edit db: State,
  user: User,
  id: Str,
  relative_id: Str,
  attempt: Attempt,
  outcome: Outcome,
) {
  searches = access.searches(db, user, id)
  var search = searches.of(relative_id)
  if outcome is :missed { search.attempts.push(attempt) }
  save(edit db, id, searches, relative_id, search)
}

fn describe(name: Str, attempt: Attempt, outcome: Outcome) -> Text {
  verb = if outcome is :reached { "Reached" } else { "Couldn't reach" }
  line = history.with_note("{verb} {name} {attempt.means.phrase}.", attempt.note)
  if outcome is not :overtaken { return line }
  "{line}\nThey've been reached since, so this isn't part of their search."
}

// Ends a relative's search, and gives them back their say. Returns any lines that this adds to the
// history.
pub fn count_as_reached(
  edit db: State,
  user: User,
  id: Str,
  relative_id: Str,
  stamp: Stamp,
) -> Text {
  claim if succeeds { db.searches_at(id).of(relative_id).has_ended() }
  claim if succeeds {
    db.keeps_other_searches(old db, id, relative_id)
      and db.searches_at(id).by_relative.has(relative_id)
        == (old db).searches_at(id).by_relative.has(relative_id)
  }

  claim if succeeds { db.keeps_plans_and_stages(old db, id) }
  claim if succeeds { answers.has_just_found(old db, db, id, relative_id, stamp) }

  searches = access.searches(db, user, id)
  var lines = ""
  if searches.by_relative.get(relative_id) is some(search) {
    if search.in_full is not none or not search.early.is_empty() {
      lines += "\nThey're no longer passed over."
    }

    save(edit db, id, searches, relative_id, Search {})
  }

  missed = answers.wait_for_again(edit db, user, id, relative_id, stamp)
  if not missed.is_empty() {
    lines += "\nNow that they've been reached, they have yet to decide on {missed}."
  }

  lines
}

// The only way to change a search, as main.stet claims. `searches` are the family's, as they're
// saved.
pub fn save(
  edit db: State,
  id: Str,
  take searches: Searches,
  relative_id: Str,
  take search: Search,
) {
  proved require identical(searches, db.searches_at(id))

  claim db.keeps_other_searches(old db, id, relative_id)
  claim identical(db.searches_at(id).by_relative.get(relative_id), some(old search))

  searches.by_relative[relative_id] = search
  db.put_searches(id, searches)
}
