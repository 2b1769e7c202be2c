// The families' files.
import calls { Edit }
import fields
import text_search
import time
import extra/data_table { Query, ServerPage }
import extra/text_order
import server/backend { Tx, User }
import ./access
import ./book { Deceased, Family }
import ./history
import ./naming
import ./state { State }

pub data FamilyRow { id: Text, name: Text, died_on: time.Date, relative_count: Int }

pub FamilyRow is fields.Fields

fn FamilyRow.new(id: Str, family: Family) -> FamilyRow {
  FamilyRow {
    id,
    name: family.deceased.name,
    died_on: family.deceased.died_on,
    relative_count: family.relatives.size,
  }
}

// Files are kept for good, so the page gets them a page at a time.
export query list(user: User, db: State, query: Query) -> ServerPage<FamilyRow> {
  words = query.search_words()
  var rows = access.families(db, user)
    .filter(((_, family)) => words.all(word => mentions(family, word)))
    .map(((id, family)) => FamilyRow(id, family))

  order = query.order("-died_on")
  match order.field {
    "name" => text_order.sort_by(edit rows, row => row.name)
    else => rows.sort_by(row => row.died_on)
  }

  if order.is_descending { rows.reverse() }
  query.page_of(rows)
}

fn mentions(family: Family, word: Str) -> Bool {
  text_search.contains(family.deceased.name, word)
    or family.relatives.any(relative => text_search.contains(relative.person.name, word))
}

// Returns the new file's id.
export mutation open(user: User, edit db: State, edit tx: Tx, deceased: Deceased) -> Text {
  id = tx.new_id()
  if db.families.has(id) { panic("a new id is never in use") }
  access.permit(user.role, :keep_book)
  naming.check(deceased.name)
  check_has_no_other_file(db, user, id, deceased)
  check_date(deceased.died_on, tx.now)
  db.put_family(id, Family { deceased })
  history.write(edit db, edit tx, id, "Opened the file of {describe(deceased)}")
  id
}

export mutation correct(
  user: User,
  edit db: State,
  edit tx: Tx,
  id: Text,
  change: Edit<Deceased>,
) -> Deceased {
  var family = access.family(db, user, id)
  deceased = change.over(family.deceased)
  if deceased == family.deceased { return deceased }
  naming.check(deceased.name, saved: family.deceased.name)

  // Another name or date could turn a consent or a search about one death into one about another.
  if deceased.death() != family.deceased.death() {
    if is_answered(db, user, id) { access.permit(user.role, :change_deceased) }
    if access.searches(db, user, id).had_any_attempt() {
      access.permit(user.role, :change_searched)
    }

    check_has_no_other_file(db, user, id, deceased)
  }

  check_date(deceased.died_on, tx.now)
  family.deceased = deceased
  db.put_family(id, family)
  history.write(edit db, edit tx, id, "Changed the file to {describe(deceased)}")
  deceased
}

fn is_answered(db: State, user: User, id: Str) -> Bool {
  claim if succeeds and db.is_answered(id) { result }

  access.arrangements(db, user, id).any(((_, arrangement)) => not arrangement.answers.is_empty())
}

// With two files for one death, a closer relative could be listed in one and missed in the other.
fn check_has_no_other_file(db: State, user: User, id: Str, deceased: Deceased) {
  for (other_id, other) in access.families(db, user) {
    if other_id != id
        and other.deceased.died_on == deceased.died_on
        and book.name_key(other.deceased.name) == book.name_key(deceased.name) {
      fail calls.invalid("There's already a file for {other.deceased.name}, who died that day.")
    }
  }
}

// No time zone is more than 14 hours ahead of UTC.
fn check_date(died_on: time.Date, now: Moment) {
  if died_on > time.date(now + 14h) {
    fail calls.invalid("The date of death can't be in the future.")
  }
}

fn describe(deceased: Deceased) -> Text {
  history.with_note("{deceased.name}, who died on {deceased.died_on}.", deceased.notes)
}
