// Notes when an arrangement gains or loses its majority, so that people can see why something that
// was ready no longer is. Whether it may be carried out never depends on these notes.
import server/backend { Tx, User }
import ./access
import ./book { Progress, Remark }
import ./entitlement
import ./history
import ./state { State }

// Writes the line of history for a change that may affect who decides, or what they've said. The
// line ends with whatever the change has authorized or suspended.
pub fn review_and_write(edit db: State, edit tx: Tx, user: User, family_id: Str, change: Str) {
  claim if succeeds { db.line_count(family_id) > (old db).line_count(family_id) }
  claim if succeeds {
    db.is_only_reviewed(old db) and db.has_no_fewer_lines(old db)
  }

  claim if succeeds { db.only_adds_lines_by(old db, tx.user_id) }
  claim if succeeds { db.keeps_answers(old db) }

  cause = history.remark(db, tx, change)
  var sentences: List<Text> = [change]
  spec before = db
  for (number, progress) in news(db, user, family_id, cause) {
    invariant db.keeps_plans_and_stages(before, family_id) and db.keeps_answers(before)

    var arrangement = access.open_arrangement(db, user, family_id, number)
    sentences.push(describe(arrangement.plan.title, progress))
    arrangement.progress = progress
    db.put_arrangement(family_id, number, arrangement)
  }

  history.write(edit db, edit tx, family_id, sentences.join("\n"))
}

// Gives the number of each arrangement that has gained or lost its majority, and its new progress.
fn news(db: State, user: User, family_id: Str, cause: Remark) -> List<(Int, Progress)> {
  family = access.family(db, user, family_id)
  var found = List<(Int, Progress)>()
  for number in access.open_numbers(db, user, family_id) {
    arrangement = access.arrangement(db, user, family_id, number)
    tally = entitlement.tally(db.ranking, family.relatives, arrangement.answers)
    match (arrangement.progress is :authorized, tally.verdict() is :authorized) {
      (false, true) => found.push((number, :authorized))
      (true, false) => found.push((number, :suspended(cause)))
      else => {}
    }
  }

  found
}

fn describe(title: Str, progress: Progress) -> Text {
  if progress is :authorized { "{title} is authorized." } else { "{title} is suspended." }
}
