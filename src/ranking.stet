// The director's ranking of the kinds of relationship, which applies to every family.
import calls { Edit, Seen }
import server/backend { Tx, User }
import ./access
import ./book { Name }
import ./kinship { Kinship }
import ./state { State }

export query list(user: User, db: State) -> List<Kinship> {
  access.permit(user.role, :keep_book)
  db.ranking
}

// A new kind goes last, where it displaces nobody.
export mutation add(user: User, edit db: State, edit tx: Tx, name: Name) {
  access.permit(user.role, :rank)
  kinship = Kinship { id: tx.new_id(), name }
  check_name_is_free(db.ranking, kinship)
  db.ranking.push(kinship)
}

export mutation rename(user: User, edit db: State, id: Text, change: Edit<Name>) -> Name {
  access.permit(user.role, :rank)
  at = position(db.ranking, id)
  name = change.over(db.ranking[at].name)
  check_name_is_free(db.ranking, Kinship { id, name })
  db.ranking[at].name = name
  name
}

export mutation remove(user: User, edit db: State, id: Text, seen_name: Seen<Name>) {
  access.permit(user.role, :rank)
  at = position(db.ranking, id)
  seen_name.check_unchanged(db.ranking[at].name)
  for (_, family) in access.families(db, user) {
    if family.relatives.first_where(relative => relative.person.is_related_as(id)) is some(listed) {
      fail calls.invalid(
        "That can't be removed, since {listed.person.name} is listed under it in the file of {family.deceased.name}."
      )
    }
  }

  _ = db.ranking.remove(at)
}

// `was` is the order that the director began from, and `order` is the one that they want.
export mutation reorder(user: User, edit db: State, was: List<Text>, order: List<Text>) {
  access.permit(user.role, :rank)
  if was != db.ranking.map(kinship => kinship.id) {
    fail calls.invalid("Someone else has changed the ranking. Discard your changes to see theirs.")
  }

  db.ranking = arranged(db.ranking, order)
    else fail calls.invalid("Rank each kind of relationship exactly once.")
}

// Returns none unless `order` has the id of each kind exactly once.
fn arranged(ranking: [Kinship], order: [Text]) -> List<Kinship>? {
  if order.sorted() != ranking.map(kinship => kinship.id).sorted() { return none }
  ranking.sorted_by(kinship => order.find(kinship.id) else never)
}

fn position(ranking: [Kinship], id: Str) -> Size {
  ranking.find_where(kinship => kinship.id == id)
    else fail calls.not_found("That kind of relationship has been removed.")
}

fn check_name_is_free(ranking: [Kinship], kinship: Kinship) {
  key = book.name_key(kinship.name)
  if ranking.any(other => other.id != kinship.id and book.name_key(other.name) == key) {
    fail calls.invalid("That kind of relationship is already ranked.")
  }
}
