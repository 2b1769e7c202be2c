// The director's ranking of the kinds of relationship, which applies to every family.
import calls { Edit, Seen }
import server/backend { Tx, User }
import ../share/consent
import ./access
import ./book { Name }
import ./kinship { Kinship }
import ./naming
import ./standing
import ./state { State }
import ./suspensions

export query list(user: User, db: State) -> List<Kinship> {
  access.permit(user.role, :keep_book)
  db.ranking
}

// A new kind goes last, where it displaces nobody.
export mutation add(user: User, edit db: State, edit tx: Tx, name: Name) {
  access.permit(user.role, :rank)
  naming.check(name)
  kinship = Kinship { id: tx.new_id(), name }
  check_name_is_free(db.ranking, kinship)
  db.ranking.push(kinship)
}

export mutation rename(user: User, edit db: State, id: Text, change: Edit<Name>) -> Name {
  access.permit(user.role, :rank)
  at = position(db.ranking, id)
  name = change.over(db.ranking[at].name)
  naming.check(name, saved: db.ranking[at].name)
  if name != db.ranking[at].name { check_name_is_free(db.ranking, Kinship { id, name }) }
  db.ranking[at].name = name
  name
}

export mutation remove(user: User, edit db: State, id: Text, seen_name: Seen<Name>) {
  access.permit(user.role, :rank)
  at = position(db.ranking, id)
  seen_name.check_unchanged(db.ranking[at].name)
  for (_, family) in access.families(db, user) {
    if family.relatives.first_where(relative => relative.person.is_related_as(id)) is some(listed) {
      fail calls.invalid(
        "That can't be removed, since {listed.person.name} is listed under it in the file of {family.deceased.name}."
      )
    }
  }

  _ = db.ranking.remove(at)
}

// An open arrangement that a new order would hand from some relatives to others.
pub data Handover { family_id: Text, deceased: Text, title: Text, from: Text, to: Text }

// Says what `reorder` would do, so that the director can see before they save.
export query preview(user: User, db: State, order: List<Text>) -> List<Handover> {
  access.permit(user.role, :rank)
  handovers(db, user, arranged(db.ranking, order))
}

// `was` is the order that the director began from, and `order` is the one that they want.
export mutation reorder(
  user: User,
  edit db: State,
  edit tx: Tx,
  was: List<Text>,
  order: List<Text>,
) {
  access.permit(user.role, :rank)
  if was != db.ranking.map(kinship => kinship.id) {
    fail calls.invalid("Someone else has changed the ranking. Discard your changes to see theirs.")
  }

  if order.sorted() != was.sorted() {
    fail calls.invalid("Rank each kind of relationship exactly once.")
  }

  ranking = arranged(db.ranking, order)
  affected = Set.of(handovers(db, user, ranking).map(handover => handover.family_id))
  db.ranking = ranking
  spec before = db
  for id in affected {
    invariant db.is_only_reviewed(before) and db.has_no_fewer_lines(before)
    invariant db.only_adds_lines_by(before, tx.user_id, tx.now) and db.keeps_answers(before)

    suspensions.review_and_write(
      edit db,
      edit tx,
      user,
      id,
      "Changed the ranking, which changes who decides.",
    )
  }
}

// Any kind that `order` leaves out goes last.
fn arranged(ranking: [Kinship], order: [Text]) -> List<Kinship> {
  ranking.sorted_by(kinship => order.find(kinship.id) else order.size)
}

fn handovers(db: State, user: User, new_ranking: [Kinship]) -> List<Handover> {
  var found = List<Handover>()
  for family_id in access.active_families(db, user) {
    family = access.family(db, user, family_id)
    searches = access.searches(db, user, family_id)
    for number in access.open_numbers(db, user, family_id) {
      arrangement = access.arrangement(db, user, family_id, number)
      from = standing.tally_of(db.ranking, family, searches, number, arrangement).entitled
      to = standing.tally_of(new_ranking, family, searches, number, arrangement).entitled
      if from.map(voice => voice.id) == to.map(voice => voice.id) { continue }
      found.push(Handover {
        family_id,
        deceased: family.deceased.name,
        title: arrangement.plan.title,
        from: consent.names(from),
        to: consent.names(to),
      })
    }
  }

  found
}

fn position(ranking: [Kinship], id: Str) -> Size {
  ranking.find_where(kinship => kinship.id == id)
    else fail calls.not_found("That kind of relationship has been removed.")
}

fn check_name_is_free(ranking: [Kinship], kinship: Kinship) {
  key = naming.key(kinship.name)
  if ranking.any(other => other.id != kinship.id and naming.key(other.name) == key) {
    fail calls.invalid("That kind of relationship is already ranked.")
  }
}
