// When a relative was last reached. A search is what has failed since, so an attempt that's written
// up late can't stretch it back over a time when they were in touch.
import server/backend { User }
import ../share/consent { Answer }
import ../share/means { Means }
import ./access
import ./book { Entry, Relative, Remark }
import ./naming
import ./state { State }

// Whether an attempt that reached them was made then or later, or staff recorded an answer of
// theirs.
pub fn was_reached_since(
  db: State,
  user: User,
  id: Str,
  relative: Relative,
  since: Moment,
) -> Bool {
  claim if succeeds {
    result == was_in_touch(db, id, relative.id, relative.person.name, since)
  }

  // A line from before they were listed may have their name, but it isn't about this listing.
  entries = access.history(db, user, id, since_id: relative.id)
  access.arrangements(db, user, id).any(((_, asked)) => {
    asked.answers.get(relative.id) is some(answer)
      and is_heard_since(answer, entries, relative.person.name, since)
  }) or entries.any(entry => is_reached_since(entry.remark, relative, since))
}

// Two kinds of saved answer aren't their word: "Can't be reached", and what an attempt that reached
// them put in its place. Any answer that those were saved over is in the history alone.
fn is_heard_since(saved: Answer, entries: [Entry], name: Str, since: Moment) -> Bool {
  if saved.stamp.at < since { return false }
  is_from_attempt =
    entries.any(entry => entry.remark.attempt is not none and entry.remark.stamp == saved.stamp)
  if saved.stance is not :unreachable and not is_from_attempt { return true }
  entries.any(entry => {
    since <= entry.remark.stamp.at <= saved.stamp.at and reads_as_answer(entry.remark.text, name)
  })
}

fn is_reached_since(line: Remark, relative: Relative, since: Moment) -> Bool {
  if line.attempt is some(attempt) {
    return attempt.was_reached
      and attempt.relative_id == relative.id
      and (attempt.given_time else line.stamp.at) >= since
  }

  line.stamp.at >= since and reads_as_reached(line.text, relative.person.name)
}

// ## The words that earlier releases wrote, which stay as they are if today's change

const answering: List<Text> = [
  "consents to",
  "objects to",
  "steps aside from",
  "has yet to decide on",
]

fn reads_as_answer(text: Str, name: Str) -> Bool {
  answering.any(verb => begins_with_name(text, name, " {verb} "))
}

fn reads_as_reached(text: Str, name: Str) -> Bool {
  rest = text.strip_prefix("Reached ") else return false
  Means.all.any(means => begins_with_name(rest, name, " {means.phrase}."))
}

fn begins_with_name(text: Str, name: Str, followed_by: Str) -> Bool {
  (named, rest) = text.cut_text(followed_by)
  rest is not none and naming.key(named) == naming.key(name)
}

// ## The rule in NOTES.md

pub spec fn was_in_touch(db: State, id: Str, relative_id: Str, name: Str, since: Moment) -> Bool {
  (any number: Int {
    db.answer_at(id, number, relative_id) is some(answer)
      and ((since <= answer.stamp.at and is_their_word(db, id, relative_id, answer))
        or any key: Text {
          line_since_listed(db, id, relative_id, key) is some(line)
            and since <= line.stamp.at <= answer.stamp.at
            and reads_as_answer(line.text, name)
        })
  })
    or any key: Text {
      line_since_listed(db, id, relative_id, key) is some(line)
        and since <= (line.attempt?.given_time else line.stamp.at)
        and if line.attempt is some(attempt) {
          attempt.was_reached and attempt.relative_id == relative_id
        } else {
          reads_as_reached(line.text, name)
        }
    }
}

// It isn't "Can't be reached", and wasn't saved by logging an attempt.
spec fn is_their_word(db: State, id: Str, relative_id: Str, answer: Answer) -> Bool {
  answer.stance != :unreachable and every key: Text {
    if line_since_listed(db, id, relative_id, key) is some(line) {
      line.attempt is none or line.stamp != answer.stamp
    }
  }
}

spec fn line_since_listed(db: State, id: Str, relative_id: Str, key: Str) -> Remark? {
  if key >= relative_id { db.line_at(id, key) } else { none }
}
