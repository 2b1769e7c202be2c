// Logging the attempts to reach a relative. Each `id` here is the family's.
import calls { Seen }
import server/backend { Tx, User }
import ../share/means { Means }
import ./access
import ./answers
import ./book { Attempt, AttemptNote, Name }
import ./history
import ./relatives
import ./state { State }
import ./suspensions

// Staff can rename someone until their first attempt, so this takes the name that was shown.
export mutation log(
  user: User,
  edit db: State,
  edit tx: Tx,
  id: Text,
  relative_id: Text,
  seen_name: Seen<Name>,
  means: Means,
  was_reached: Bool,
  note: AttemptNote,
) {
  family = access.family(db, user, id)
  name = family.relatives[relatives.position(family, relative_id)].person.name
  seen_name.check_unchanged(name)
  stamp = history.stamp(db, tx)
  var searches = access.searches(db, user, id)
  var search = searches.of(relative_id)
  if not was_reached { search.attempts.push(Attempt { means, note, stamp }) }
  searches.by_relative[relative_id] = search
  db.put_searches(id, searches)
  if not was_reached {
    line = history.with_note("Couldn't reach {name} {means.phrase}.", note)
    history.write(edit db, edit tx, id, line)
    return
  }

  outcome = answers.count_as_reached(edit db, user, id, relative_id, stamp)
  line = history.with_note("Reached {name} {means.phrase}.", note) + outcome
  suspensions.review_and_write(edit db, edit tx, user, id, line)
}
