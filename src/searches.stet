// Logging the attempts to reach a relative. Each `id` here is the family's.
import calls { Seen }
import time
import server/backend { Tx, User }
import ../share/means { Means }
import ./access
import ./answers
import ./book { Attempt, AttemptNote, LoggedAttempt, Name }
import ./contact
import ./dating { Timing }
import ./history
import ./relatives
import ./state { State }
import ./suspensions

// Staff can rename someone until their first attempt, so this takes the name that was shown.
export mutation log(
  user: User,
  edit db: State,
  edit tx: Tx,
  id: Text,
  relative_id: Text,
  seen_name: Seen<Name>,
  means: Means,
  was_reached: Bool,
  note: AttemptNote,
  timing: Timing,
) {
  // The history has who logged it and when they really did, beside any time that they gave.
  spec signed = history.stamp(old db, old tx)
  claim if succeeds {
    db.has_just_written(old db, id, signed, LoggedAttempt {
      relative_id,
      was_reached,
      given_time: timing.given_time,
    })
  }

  // It wasn't made on a day before the death, by the sender's clocks.
  claim if succeeds {
    (old db).family_at(id) is some(saved)
      and time.date((timing.given_time else signed.at) + 1m * timing.minutes_ahead_of_utc)
        >= saved.deceased.died_on
  }

  // Reaching someone gives them back their say, about everything that's still open.
  claim if succeeds and was_reached { db.is_in_touch(id, relative_id) }
  claim if succeeds and was_reached { answers.has_just_found(old db, db, id, relative_id, signed) }

  // A failed attempt joins their search, unless they've been reached since it was made. It takes
  // nobody's place away.
  claim if succeeds and not was_reached {
    (was, now) = ((old db).searches_at(id).of(relative_id), db.searches_at(id).of(relative_id))
    made = Attempt { means, note, stamp: signed, given_time: timing.given_time }
    is_overtaken = timing.given_time is some(given)
      and contact.was_in_touch(old db, id, relative_id, seen_name.value, given)
    expected = if is_overtaken { was.attempts } else { was.attempts + [made] }
    now.attempts == expected
      and now.in_full == was.in_full
      and identical(now.early, was.early)
      and db.keeps_answers(old db)
  }

  claim if succeeds {
    db.keeps_other_searches(old db, id, relative_id)
      and db.searches_at(id).by_relative.has(relative_id)
  }

  family = access.family(db, user, id)
  relative = family.relatives[relatives.position(family, relative_id)]
  name = relative.person.name
  seen_name.check_unchanged(name)
  dating.check(timing, tx.now, family.deceased.died_on)
  (stamp, given_time) = (history.stamp(db, tx), timing.given_time)
  logged = LoggedAttempt { relative_id, was_reached, given_time }
  joins_search = not was_reached
    and not (given_time is some(made_at)
      and contact.was_reached_since(db, user, id, relative, made_at))
  var searches = access.searches(db, user, id)
  var search = searches.of(relative_id)
  if joins_search {
    search.attempts.push(Attempt { means, note, stamp, given_time })
  }

  searches.by_relative[relative_id] = search
  db.put_searches(id, searches)
  prove db.keeps_other_searches(old db, id, relative_id)
  if not was_reached {
    var line = history.with_note("Couldn't reach {name} {means.phrase}.", note)
    if not joins_search {
      line += "\nThey've been reached since, so this isn't part of their search."
    }

    history.write(edit db, edit tx, id, line, attempt: logged)
    return
  }

  outcome = answers.count_as_reached(edit db, user, id, relative_id, stamp)
  line = history.with_note("Reached {name} {means.phrase}.", note) + outcome
  suspensions.review_and_write(edit db, edit tx, user, id, line, attempt: logged)
}
