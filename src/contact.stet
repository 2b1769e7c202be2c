// When a relative was last reached. A search is what has failed since, so an attempt that's written
// up late can't stretch it back over a time when they were in touch.
import server/backend { User }
import ../share/consent { Answer }
import ../share/means { Means }
import ./access
import ./book { Arrangement, Entry, Relative, Remark }
import ./naming
import ./state { State }

// Whether an attempt that reached them was made then or later, or staff recorded an answer of
// theirs.
pub fn was_reached_since(
  db: State,
  user: User,
  id: Str,
  relative: Relative,
  since: Moment,
) -> Bool {
  claim if succeeds {
    result == was_in_touch(db, id, relative.id, relative.person.name, since)
  }

  // A line from before they were listed may have their name, but it isn't about this listing.
  entries = access.history(db, user, id, since_id: relative.id)
  arrangements = access.arrangements(db, user, id)
  arrangements.any(((_, asked)) => is_heard_since(asked, entries, relative.id, since))
    or entries.any(entry => is_reached_since(entry.remark, relative.id, since))
    or is_told_in_words(arrangements, entries, relative, since)
}

fn is_heard_since(asked: Arrangement, entries: [Entry], relative_id: Str, since: Moment) -> Bool {
  saved = asked.answers.get(relative_id) else return false
  saved.stamp.at >= since and not is_stand_in(saved, entries)
}

fn is_reached_since(line: Remark, relative_id: Str, since: Moment) -> Bool {
  attempt = line.attempt else return false
  attempt.was_reached
    and attempt.relative_id == relative_id
    and (attempt.given_time else line.stamp.at) >= since
}

// ## What only an older book needs

// Two kinds of saved answer aren't their word: "Can't be reached", and the "No answer yet" that an
// attempt which reached them put in its place. Staff may type the latter's very note, so it's known
// by its stamp. A change gives one stamp to all that it saves, so an answer that has the stamp of
// an attempt's line was saved by logging that attempt. If someone's two changes tie, to the
// millisecond, a real answer is taken for a stand-in, and is then found by its words.
fn is_stand_in(saved: Answer, entries: [Entry]) -> Bool {
  saved.stance is :unreachable
    or entries.any(entry => entry.remark.attempt is not none and entry.remark.stamp == saved.stamp)
}

// Earlier releases left two things in the history's words alone: an answer that a stand-in was
// saved over, and an attempt that reached them.
fn is_told_in_words(
  arrangements: [(Int, Arrangement)],
  entries: [Entry],
  relative: Relative,
  since: Moment,
) -> Bool {
  name = relative.person.name
  was_saved_over = arrangements.any(((_, asked)) => {
    asked.answers.get(relative.id) is some(saved)
      and has_answer_between(entries, name, since, saved.stamp.at)
  })

  was_saved_over or entries.any(entry => {
    line = entry.remark
    line.attempt is none and line.stamp.at >= since and reads_as_reached(line.text, name)
  })
}

fn has_answer_between(entries: [Entry], name: Str, from: Moment, to: Moment) -> Bool {
  from <= to and entries.any(entry => {
    from <= entry.remark.stamp.at <= to and reads_as_answer(entry.remark.text, name)
  })
}

// ## The words that earlier releases wrote, which stay as they are if today's change

const answering: List<Text> = [
  "consents to",
  "objects to",
  "steps aside from",
  "has yet to decide on",
]

fn reads_as_answer(text: Str, name: Str) -> Bool {
  answering.any(verb => begins_with_name(text, name, " {verb} "))
}

fn reads_as_reached(text: Str, name: Str) -> Bool {
  rest = text.strip_prefix("Reached ") else return false
  Means.all.any(means => begins_with_name(rest, name, " {means.phrase}."))
}

fn begins_with_name(text: Str, name: Str, followed_by: Str) -> Bool {
  (named, rest) = text.cut_text(followed_by)
  rest is not none and naming.key(named) == naming.key(name)
}

// ## The rule in NOTES.md

pub spec fn was_in_touch(db: State, id: Str, relative_id: Str, name: Str, since: Moment) -> Bool {
  (any number: Int {
    db.answer_at(id, number, relative_id) is some(answer)
      and ((since <= answer.stamp.at and is_their_word(db, id, relative_id, answer))
        or any key: Text {
          line_since_listed(db, id, relative_id, key) is some(line)
            and since <= line.stamp.at <= answer.stamp.at
            and reads_as_answer(line.text, name)
        })
  })
    or any key: Text {
      line_since_listed(db, id, relative_id, key) is some(line)
        and since <= (line.attempt?.given_time else line.stamp.at)
        and if line.attempt is some(attempt) {
          attempt.was_reached and attempt.relative_id == relative_id
        } else {
          reads_as_reached(line.text, name)
        }
    }
}

// It isn't "Can't be reached", and wasn't saved by logging an attempt.
spec fn is_their_word(db: State, id: Str, relative_id: Str, answer: Answer) -> Bool {
  answer.stance != :unreachable and every key: Text {
    if line_since_listed(db, id, relative_id, key) is some(line) {
      line.attempt is none or line.stamp != answer.stamp
    }
  }
}

spec fn line_since_listed(db: State, id: Str, relative_id: Str, key: Str) -> Remark? {
  if key >= relative_id { db.line_at(id, key) } else { none }
}
