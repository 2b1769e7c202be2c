// Each family's history. Every change to a file has to write a line that says what was done.
import server/backend { Tx, User }
import server/private_rows { Private }
import ../share/consent { Stamp }
import ./access
import ./account
import ./book { Entry, LoggedAttempt, Remark }
import ./state { funeral_home, State }

// Gives the newest line first.
export query of_family(user: User, db: State, id: Text) -> List<Remark> {
  access.history(db, user, id).reversed().map(entry => entry.remark)
}

// Says who is making this change, and when.
pub fn stamp(db: State, tx: Tx) -> Stamp {
  Stamp { name: account.name_of(db, tx.user_id), at: tx.now }
}

pub fn remark(db: State, tx: Tx, text: Str, attempt: LoggedAttempt? = none) -> Remark {
  Remark { text, stamp: stamp(db, tx), attempt }
}

pub fn write(
  edit db: State,
  edit tx: Tx,
  family_id: Str,
  what_was_done: Str,
  attempt: LoggedAttempt? = none,
) {
  proved require state.is_timely(attempt?.given_time, tx.now)

  claim db.only_adds_lines_by(old db, tx.user_id, tx.now)
  claim db.has_just_written(old db, family_id, stamp(old db, old tx), attempt)

  entry = Entry { remark: remark(db, tx, what_was_done, attempt: attempt), user_id: tx.user_id }
  db.history.insert((family_id, tx.new_id()), Private(funeral_home, entry))
}

pub fn with_note(sentence: Str, note: Str) -> Text {
  if note.is_blank() { sentence } else { "{sentence} “{note.trim()}”" }
}
