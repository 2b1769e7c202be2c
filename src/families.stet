// The families' files.
import calls { Edit }
import fields
import text_search
import time
import extra/data_table { Query, ServerPage }
import extra/text_order
import server/backend { Tx, User }
import ./access
import ./book { Deceased, Family }
import ./dating
import ./history
import ./naming
import ./state { State }

pub data FamilyRow { id: Text, name: Text, died_on: time.Date, relative_count: Int }

pub FamilyRow is fields.Fields

fn FamilyRow.new(id: Str, family: Family) -> FamilyRow {
  FamilyRow {
    id,
    name: family.deceased.name,
    died_on: family.deceased.died_on,
    relative_count: family.relatives.size,
  }
}

// Files are kept for good, so the page gets them a page at a time.
export query list(user: User, db: State, query: Query) -> ServerPage<FamilyRow> {
  words = query.search_words()
  var rows = access.families(db, user)
    .filter(((_, family)) => words.all(word => mentions(family, word)))
    .map(((id, family)) => FamilyRow(id, family))

  order = query.order("-died_on")
  match order.field {
    "name" => text_order.sort_by(edit rows, row => row.name)
    else => rows.sort_by(row => row.died_on)
  }

  if order.is_descending { rows.reverse() }
  query.page_of(rows)
}

fn mentions(family: Family, word: Str) -> Bool {
  text_search.contains(family.deceased.name, word)
    or family.relatives.any(relative => text_search.contains(relative.person.name, word))
}

// Returns the new file's id. The minutes are by the sender's clocks, and decide what day it is.
export mutation open(
  user: User,
  edit db: State,
  edit tx: Tx,
  minutes_ahead_of_utc: Int,
  deceased: Deceased,
) -> Text {
  // It saves just this file, with a legible name and a date that isn't after the sender's today.
  claim if succeeds {
    (old db).family_at(result) is none
      and db.families.differs_only_at((old db).families, result)
      and identical(db.family_at(result), some(Family { deceased }))
  }

  claim if succeeds { naming.is_legible(deceased.name) }
  claim if succeeds {
    deceased.died_on <= time.date((old tx).now + 1m * minutes_ahead_of_utc)
  }

  id = tx.new_id()
  if db.families.has(id) { panic("a new id is never in use") }
  access.permit(user.role, :keep_book)
  naming.check(deceased.name)
  check_has_no_other_file(db, user, id, deceased)
  dating.check_death(deceased.died_on, tx.now, minutes_ahead_of_utc)
  db.put_family(id, Family { deceased })
  history.write(edit db, edit tx, id, "Opened the file of {describe(deceased)}")
  id
}

export mutation correct(
  user: User,
  edit db: State,
  edit tx: Tx,
  id: Text,
  minutes_ahead_of_utc: Int,
  change: Edit<Deceased>,
) -> Deceased {
  // The date that's saved is the one that was there, or isn't after the sender's today.
  claim if succeeds {
    (old db).family_at(id) is some(was)
      and db.family_at(id) is some(saved)
      and (saved.deceased.died_on == was.deceased.died_on
        or saved.deceased.died_on <= time.date((old tx).now + 1m * minutes_ahead_of_utc))
  }

  // Only the deceased changes, and only as `State.rules` allows.
  claim if succeeds { db.families.differs_only_at((old db).families, id) }
  claim if succeeds {
    (old db).family_at(id) is some(was)
      and db.family_at(id) is some(saved)
      and identical(saved, Family { ..was, deceased: saved.deceased })
      and (saved.deceased.name == was.deceased.name or naming.is_legible(saved.deceased.name))
      and (saved.deceased.death() == was.deceased.death()
        or access.may(user.role, :change_deceased)
        or not ((old db).is_answered(id) or (old db).searches_at(id).had_any_attempt()))
  }

  var family = access.family(db, user, id)
  deceased = change.over(family.deceased)
  if deceased == family.deceased { return deceased }
  naming.check(deceased.name, saved: family.deceased.name)

  // Another name or date could turn a consent or a search about one death into one about another.
  if deceased.death() != family.deceased.death() {
    if is_answered(db, user, id) { access.permit(user.role, :change_deceased) }
    if access.searches(db, user, id).had_any_attempt() {
      access.permit(user.role, :change_searched)
    }

    check_has_no_other_file(db, user, id, deceased)
  }

  // A colleague further east may have given a date that's still tomorrow here.
  if deceased.died_on != family.deceased.died_on {
    dating.check_death(deceased.died_on, tx.now, minutes_ahead_of_utc)
  }

  prove identical((old db).family_at(id), some(family))
  prove deceased.died_on == family.deceased.died_on
    or deceased.died_on <= time.date(tx.now + 1m * minutes_ahead_of_utc)
  family.deceased = deceased
  spec corrected = family
  db.put_family(id, family)
  prove identical(db.family_at(id), some(corrected))
  history.write(edit db, edit tx, id, "Changed the file to {describe(deceased)}")
  deceased
}

fn is_answered(db: State, user: User, id: Str) -> Bool {
  claim if succeeds and db.is_answered(id) { result }

  access.arrangements(db, user, id).any(((_, arrangement)) => not arrangement.answers.is_empty())
}

// With two files for one death, a closer relative could be listed in one and missed in the other.
fn check_has_no_other_file(db: State, user: User, id: Str, deceased: Deceased) {
  for (other_id, other) in access.families(db, user) {
    if other_id != id
        and other.deceased.died_on == deceased.died_on
        and naming.key(other.deceased.name) == naming.key(deceased.name) {
      fail calls.invalid("There's already a file for {other.deceased.name}, who died that day.")
    }
  }
}

fn describe(deceased: Deceased) -> Text {
  history.with_note("{deceased.name}, who died on {deceased.died_on}.", deceased.notes)
}
