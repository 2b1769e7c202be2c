// Each family's history. A file is only ever saved together with a line that says what was done.
import server/backend { Tx, User }
import server/private_rows { Private }
import ../share/consent { Stamp }
import ./access
import ./account
import ./book { Entry, Family }
import ./state { funeral_home, State }

pub data Line { text: Text, stamp: Stamp }

// Gives the newest line first.
export query of_family(user: User, db: State, id: Text) -> List<Line> {
  access.history(db, user, id)
    .reversed()
    .map(entry => Line { text: entry.text, stamp: entry.stamp })
}

// Says who is making this change, and when.
pub fn stamp(db: State, tx: Tx) -> Stamp {
  Stamp { name: account.name_of(db, tx.user_id), at: tx.now }
}

pub fn save(edit db: State, edit tx: Tx, id: Str, take family: Family, what_was_done: Str) {
  db.families.put(id, Private(funeral_home, family))
  entry = Entry { text: what_was_done, user_id: tx.user_id, stamp: stamp(db, tx) }
  db.history.insert((id, tx.new_id()), Private(funeral_home, entry))
}

pub fn with_note(sentence: Str, note: Str) -> Text {
  if note.is_blank() { sentence } else { "{sentence} “{note.trim()}”" }
}
