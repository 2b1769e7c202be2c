// When a relative was last reached. A search is what has failed since, so an attempt that's written
// up late can't stretch it back over a time when they were in touch.
import server/backend { User }
import ../share/consent { Answer }
import ../share/means { Means }
import ./access
import ./book { Relative, Remark }
import ./state { State }

// Whether an attempt that reached them was made then or later, or an answer of theirs was recorded.
pub fn was_reached_since(
  db: State,
  user: User,
  id: Str,
  relative: Relative,
  since: Moment,
) -> Bool {
  access.arrangements(db, user, id).any(((_, asked)) => {
    asked.answers.get(relative.id) is some(answer) and is_heard_since(answer, since)
  }) or access.history(db, user, id).any(entry => is_reached_since(entry.remark, relative, since))
}

fn is_heard_since(answer: Answer, since: Moment) -> Bool {
  answer.stance is not :unreachable and answer.stamp.at >= since
}

fn is_reached_since(line: Remark, relative: Relative, since: Moment) -> Bool {
  if line.attempt is some(attempt) {
    return attempt.was_reached
      and attempt.relative_id == relative.id
      and (attempt.given_time else line.stamp.at) >= since
  }

  // An earlier release kept only these words for an attempt that reached someone.
  line.stamp.at >= since
    and Means.all.any(
      means => line.text.starts_with("Reached {relative.person.name} {means.phrase}.")
    )
}
