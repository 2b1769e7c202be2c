// When a relative was last reached. A search is what has failed since, so an attempt that's written
// up late can't stretch it back over a time when they were in touch.
import server/backend { User }
import ../share/consent { Answer }
import ../share/means { Means }
import ./access
import ./book { Relative, Remark }
import ./state { State }

// Whether an attempt that reached them was made then or later, or an answer of theirs was recorded.
pub fn was_reached_since(
  db: State,
  user: User,
  id: Str,
  relative: Relative,
  since: Moment,
) -> Bool {
  claim if succeeds {
    result == was_in_touch(db, id, relative.id, relative.person.name, since)
  }

  access.arrangements(db, user, id).any(((_, asked)) => {
    asked.answers.get(relative.id) is some(answer) and is_heard_since(answer, since)
  }) or access.history(db, user, id).any(entry => is_reached_since(entry.remark, relative, since))
}

fn is_heard_since(answer: Answer, since: Moment) -> Bool {
  answer.stance is not :unreachable and answer.stamp.at >= since
}

fn is_reached_since(line: Remark, relative: Relative, since: Moment) -> Bool {
  if line.attempt is some(attempt) {
    return attempt.was_reached
      and attempt.relative_id == relative.id
      and (attempt.given_time else line.stamp.at) >= since
  }

  line.stamp.at >= since and reads_as_reached(line.text, relative.person.name)
}

// An earlier release kept only these words for an attempt that reached someone.
fn reads_as_reached(text: Str, name: Str) -> Bool {
  Means.all.any(means => text.starts_with("Reached {name} {means.phrase}."))
}

// ## The rule in NOTES.md

pub spec fn was_in_touch(db: State, id: Str, relative_id: Str, name: Str, since: Moment) -> Bool {
  (any number: Int {
    db.answer_at(id, number, relative_id) is some(answer)
      and answer.stance != :unreachable
      and since <= answer.stamp.at
  })
    or any key: Text {
      db.line_at(id, key) is some(line)
        and since <= (line.attempt?.given_time else line.stamp.at)
        and if line.attempt is some(attempt) {
          attempt.was_reached and attempt.relative_id == relative_id
        } else {
          reads_as_reached(line.text, name)
        }
    }
}
