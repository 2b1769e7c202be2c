// Notes when an arrangement gains or loses its majority, so that people can see why something that
// was ready no longer is. Whether it may be carried out never depends on these notes.
import server/backend { Tx, User }
import ./access
import ./book { LoggedAttempt, Progress, Remark }
import ./history
import ./standing
import ./state { State }

// Writes the line of history for a change that may affect who decides, or what they've said. The
// line ends with whatever the change has authorized or suspended.
pub fn review_and_write(
  edit db: State,
  edit tx: Tx,
  user: User,
  family_id: Str,
  change: Str,
  attempt: LoggedAttempt? = none,
) {
  proved require state.is_timely(attempt?.given_time, tx.now)

  claim if succeeds { db.line_count(family_id) > (old db).line_count(family_id) }
  claim if succeeds {
    db.is_only_reviewed(old db) and db.has_no_fewer_lines(old db)
  }

  claim if succeeds { db.only_adds_lines_by(old db, tx.user_id, tx.now) }
  claim if succeeds { db.keeps_answers(old db) }
  claim if succeeds {
    db.has_just_written(old db, family_id, history.stamp(old db, old tx), attempt)
  }

  // Each of the family's open arrangements is noted as authorized or suspended, if that's due.
  claim if succeeds {
    is_noted(old db, db, family_id, history.remark(old db, old tx, change, attempt: attempt))
  }

  cause = history.remark(db, tx, change, attempt: attempt)
  var sentences: List<Text> = [change]
  spec before = db
  updates = news(db, user, family_id, cause)
  for done, (number, progress) in updates {
    invariant db.keeps_plans_and_stages(before, family_id) and db.keeps_answers(before)
    invariant every other: Int {
      if before.is_open(family_id, other) {
        db.progress_at(family_id, other) == due(before, family_id, other, cause)
          or any i in done..updates.size { updates[i].0 == other }
      }
    }

    sentences.push(note(edit db, user, family_id, number, progress))
  }

  history.write(edit db, edit tx, family_id, sentences.join("\n"), attempt: attempt)
}

// Saves an arrangement's progress, and returns a sentence for the history.
fn note(edit db: State, user: User, family_id: Str, number: Int, progress: Progress) -> Text {
  claim if succeeds { db.progress_at(family_id, number) == progress }
  claim if succeeds {
    db.arrangements.differs_only_at((old db).arrangements, (family_id, number))
  }

  claim if succeeds {
    db.keeps_plans_and_stages(old db, family_id) and db.keeps_answers(old db)
  }

  var arrangement = access.open_arrangement(db, user, family_id, number)
  sentence = describe(arrangement.plan.title, progress)
  arrangement.progress = progress
  db.put_arrangement(family_id, number, arrangement)
  sentence
}

// Gives the number of each arrangement that has gained or lost its majority, and its new progress.
fn news(db: State, user: User, family_id: Str, cause: Remark) -> List<(Int, Progress)> {
  claim if succeeds {
    every update in result { due(db, family_id, update.0, cause) == update.1 }
  }

  claim if succeeds {
    every number: Int {
      if db.is_open(family_id, number) {
        db.progress_at(family_id, number) == due(db, family_id, number, cause)
          or any update in result { update.0 == number }
      }
    }
  }

  family = access.family(db, user, family_id)
  searches = access.searches(db, user, family_id)
  numbers = access.open_numbers(db, user, family_id)
  var found = List<(Int, Progress)>()
  for done, number in numbers {
    invariant every update in found { due(db, family_id, update.0, cause) == update.1 }
    invariant every earlier in numbers[..done] {
      db.progress_at(family_id, earlier) == due(db, family_id, earlier, cause)
        or any update in found { update.0 == earlier }
    }

    arrangement = access.arrangement(db, user, family_id, number)
    tally = standing.tally_of(db.ranking, family, searches, number, arrangement)
    match (arrangement.progress is :authorized, tally.verdict() is :authorized) {
      (false, true) => found.push((number, :authorized))
      (true, false) => found.push((number, :suspended(cause)))
      else => {}
    }
  }

  found
}

fn describe(title: Str, progress: Progress) -> Text {
  if progress is :authorized { "{title} is authorized." } else { "{title} is suspended." }
}

// ## The rule in NOTES.md

// The progress that an arrangement should have, after the change that `cause` describes.
spec fn due(db: State, family_id: Str, number: Int, cause: Remark) -> Progress? {
  noted = try db.progress_at(family_id, number)
  if db.has_majority(family_id, number) { return :authorized }
  if noted is :authorized { :suspended(cause) } else { noted }
}

spec fn is_noted(before: State, after: State, family_id: Str, cause: Remark) -> Bool {
  every number: Int {
    if before.is_open(family_id, number) {
      after.progress_at(family_id, number) == due(before, family_id, number, cause)
    }
  }
}
