// The families' files.
import fields
import text_search
import time
import extra/data_table { Query, ServerPage }
import extra/text_order
import server/backend { User }
import ./access
import ./book { Family }
import ./state { State }

pub data FamilyRow { id: Text, name: Text, died_on: time.Date }

pub FamilyRow is fields.Fields

fn FamilyRow.new(id: Str, family: Family) -> FamilyRow {
  FamilyRow { id, name: family.deceased.name, died_on: family.deceased.died_on }
}

// Files are kept for good, so the page gets them a page at a time.
export query list(user: User, db: State, query: Query) -> ServerPage<FamilyRow> {
  words = query.search_words()
  var rows = access.families(db, user)
    .filter(((_, family)) => words.all(word => mentions(family, word)))
    .map(((id, family)) => FamilyRow(id, family))

  order = query.order("-died_on")
  match order.field {
    "name" => text_order.sort_by(edit rows, row => row.name)
    else => rows.sort_by(row => row.died_on)
  }

  if order.is_descending { rows.reverse() }
  query.page_of(rows)
}

fn mentions(family: Family, word: Str) -> Bool { text_search.contains(family.deceased.name, word) }
