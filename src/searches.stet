// Logging the attempts to reach a relative. Each `id` here is the family's.
import calls { Seen }
import server/backend { Tx, User }
import ../share/means { Means }
import ./access
import ./answers
import ./book { Attempt, AttemptNote, LoggedAttempt, Name }
import ./contact
import ./dating { Timing }
import ./history
import ./relatives
import ./state { State }
import ./suspensions

// Staff can rename someone until their first attempt, so this takes the name that was shown.
export mutation log(
  user: User,
  edit db: State,
  edit tx: Tx,
  id: Text,
  relative_id: Text,
  seen_name: Seen<Name>,
  means: Means,
  was_reached: Bool,
  note: AttemptNote,
  timing: Timing,
) {
  // Reaching someone gives them back their say, about everything that's still open.
  claim if succeeds and was_reached { db.is_in_touch(id, relative_id) }
  claim if succeeds and was_reached {
    answers.has_just_found(old db, db, id, relative_id, history.stamp(old db, old tx))
  }

  // A failed attempt may join their search, and takes nobody's place away.
  claim if succeeds and not was_reached {
    (was, now) = ((old db).searches_at(id).of(relative_id), db.searches_at(id).of(relative_id))
    signed = history.stamp(old db, old tx)
    made = Attempt { means, note, stamp: signed, given_time: timing.given_time }
    (now.attempts == was.attempts + [made]
        or (timing.given_time is not none and now.attempts == was.attempts))
      and now.in_full == was.in_full
      and identical(now.early, was.early)
      and db.keeps_answers(old db)
  }

  claim if succeeds {
    db.keeps_other_searches(old db, id, relative_id)
      and db.searches_at(id).by_relative.has(relative_id)
  }

  family = access.family(db, user, id)
  relative = family.relatives[relatives.position(family, relative_id)]
  name = relative.person.name
  seen_name.check_unchanged(name)
  dating.check(timing, tx.now, family.deceased.died_on)
  (stamp, given_time) = (history.stamp(db, tx), timing.given_time)
  logged = LoggedAttempt { relative_id, was_reached, given_time }
  joins_search = not was_reached
    and not (given_time is some(made_at)
      and contact.was_reached_since(db, user, id, relative, made_at))
  var searches = access.searches(db, user, id)
  var search = searches.of(relative_id)
  if joins_search {
    search.attempts.push(Attempt { means, note, stamp, given_time })
  }

  searches.by_relative[relative_id] = search
  db.put_searches(id, searches)
  if not was_reached {
    var line = history.with_note("Couldn't reach {name} {means.phrase}.", note)
    if not joins_search {
      line += "\nThey've been reached since, so this isn't part of their search."
    }

    history.write(edit db, edit tx, id, line, attempt: logged)
    return
  }

  outcome = answers.count_as_reached(edit db, user, id, relative_id, stamp)
  line = history.with_note("Reached {name} {means.phrase}.", note) + outcome
  suspensions.review_and_write(edit db, edit tx, user, id, line, attempt: logged)
}
