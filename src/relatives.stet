// Listing a family's members. Each `id` here is the family's.
import calls { Edit, Seen }
import server/backend { Tx, User }
import ./absences
import ./access
import ./book { Family, Person, Reason, Relative, Remark, Removal }
import ./entitlement
import ./history
import ./kinship { Kinship, rank_of, relationship }
import ./naming
import ./state { State }
import ./suspensions

export mutation add(user: User, edit db: State, edit tx: Tx, id: Text, person: Person) {
  // Wherever the newcomer is closer than those who were deciding, there's no longer a majority.
  claim if succeeds {
    every number: Int {
      if outranks_those_entitled(old db, id, number, person) { not db.has_majority(id, number) }
    }
  }

  // Each of those that was authorized, and is still open, is noted as suspended.
  claim if succeeds {
    every number: Int {
      was_authorized =
        (old db).is_open(id, number) and (old db).progress_at(id, number) == :authorized
      if was_authorized and outranks_those_entitled(old db, id, number, person) {
        db.progress_at(id, number) is some(:suspended(_))
      }
    }
  }

  // The deceased and the other relatives stay as they were, and the new name is legible, as
  // `State.rules` needs.
  claim if succeeds { db.families.differs_only_at((old db).families, id) }
  claim if succeeds {
    (old db).family_at(id) is some(was)
      and db.family_at(id) is some(now)
      and identical(now.deceased, was.deceased)
      and identical(now.removals, was.removals)
      and (old db).still_lists(id, was.relatives, now.relatives)
      and state.keeps_sought_names((old db).searches_at(id), was.relatives, now.relatives)
      and state.adds_only_legible(was.relatives, now.relatives)
  }

  var family = access.family(db, user, id)
  naming.check(person.name)
  relative = Relative { id: tx.new_id(), person }
  is_sought = access.searches(db, user, id).by_relative.has(relative.id)
  if is_sought or has_answered(db, user, id, relative.id) { panic("a new id is never in use") }
  check_is_ranked(db.ranking, person)
  check_name_is_free(family, relative)
  spec listed = family.relatives
  spec newcomer = relative
  family.relatives.push(relative)
  prove every i, earlier in listed { identical(family.relatives[i], earlier) }
  prove db.still_lists(id, listed, family.relatives)
  prove state.adds_only_legible(listed, family.relatives)
  db.put_family(id, family)
  suspensions.review_and_write(edit db, edit tx, user, id, "Added {describe(db.ranking, person)}.")
  proof newcomer_suspends_each(old db, db, id, newcomer)
}

export mutation correct(
  user: User,
  edit db: State,
  edit tx: Tx,
  id: Text,
  relative_id: Text,
  change: Edit<Person>,
) -> Person {
  var family = access.family(db, user, id)
  at = position(family, relative_id)
  was = copy family.relatives[at].person
  person = change.over(was)
  if person == was { return person }
  naming.check(person.name, saved: was.name)

  // A new name could turn one person's consent into another's.
  if person.name != was.name and has_answered(db, user, id, relative_id) {
    access.permit(user.role, :rename_relative)
  }

  // Or the search for one person into a search for another.
  if person.name != was.name and access.searches(db, user, id).by_relative.has(relative_id) {
    access.permit(user.role, :rename_sought)
  }

  check_is_ranked(db.ranking, person)
  if person.name != was.name {
    check_name_is_free(family, Relative { id: relative_id, person })
  }

  // Moving someone down can hand the decision to others, just as removing them can.
  if rank_of(db.ranking, person) > rank_of(db.ranking, was) {
    access.permit(user.role, :demote_relative)
  }

  spec listed = family.relatives
  family.relatives[at].person = person

  // These two steps are for the store's rule about who may remove, move or rename a relative.
  prove every i, earlier in listed {
    family.relatives[i].id == earlier.id
      and (i == at or identical(family.relatives[i].person, earlier.person))
  }

  prove access.may(user.role, :rename_relative) or db.still_lists(id, listed, family.relatives)
  db.put_family(id, family)
  suspensions.review_and_write(edit db, edit tx, user, id, describe_change(db.ranking, was, person))
  person
}

// This is for someone who was listed by mistake. It can hand the decision to others, so it takes a
// director.
export mutation remove(
  user: User,
  edit db: State,
  edit tx: Tx,
  id: Text,
  seen: Seen<Relative>,
  reason: Reason,
) {
  // They're remembered, and no name changes, as `State.rules` needs.
  claim if succeeds { db.families.differs_only_at((old db).families, id) }
  claim if succeeds {
    (old db).family_at(id) is some(was)
      and db.family_at(id) is some(now)
      and identical(now.deceased, was.deceased)
      and state.remembers_everyone(was, now)
      and state.adds_only_legible(was.relatives, now.relatives)
  }

  var family = access.family(db, user, id)
  access.permit(user.role, :remove_relative)
  at = position(family, seen.value.id)
  seen.check_unchanged(family.relatives[at])
  line = history.with_note("Removed {describe(db.ranking, family.relatives[at].person)}.", reason)
  (remark, open_numbers) = (history.remark(db, tx, reason), access.open_numbers(db, user, id))
  strike_off(edit family, db.ranking, at, remark, open_numbers)
  db.put_family(id, family)
  suspensions.review_and_write(edit db, edit tx, user, id, line)
}

fn strike_off(
  edit family: Family,
  ranking: [Kinship],
  at: Size,
  remark: Remark,
  open_numbers: List<Int>,
) {
  require at < family.relatives.size
  claim identical(family.deceased, old family.deceased)
  claim state.remembers_everyone(old family, family)
  claim state.adds_only_legible(old family.relatives, family.relatives)

  spec listed = family.relatives
  removed = family.relatives.remove(at)
  family.removals.push(Removal {
    relative_id: removed.id,
    name: removed.person.name,
    relationship: relationship(ranking, removed.person),
    remark,
    open_numbers,
  })

  prove every i, earlier in listed {
    i == at or family.relatives[if i < at { i } else { i - 1 }].id == earlier.id
  }

  prove every i, later in family.relatives {
    identical(later, listed[if i < at { i } else { i + 1 }])
  }

  prove family.removals.any(
    it => it.relative_id == listed[at].id and it.name == listed[at].person.name
  )
}

pub fn position(family: Family, relative_id: Str) -> Size {
  family.relatives.find_where(relative => relative.id == relative_id)
    else fail calls.not_found("That relative is no longer listed in this family.")
}

fn has_answered(db: State, user: User, id: Str, relative_id: Str) -> Bool {
  claim if succeeds and db.has_answered(id, relative_id) { result }

  access.arrangements(db, user, id).any(((_, arrangement)) => arrangement.answers.has(relative_id))
}

fn check_is_ranked(ranking: [Kinship], person: Person) {
  if not kinship.is_ranked(ranking, person) {
    fail calls.invalid("That kind of relationship isn't in the ranking. Choose another.")
  }
}

fn check_name_is_free(family: Family, relative: Relative) {
  key = naming.key(relative.person.name)
  for other in family.relatives {
    if other.id != relative.id and naming.key(other.person.name) == key {
      fail calls.invalid(
        "{other.person.name} is already listed, and each person counts once. If this is someone else, add a middle name or “Jr.”"
      )
    }
  }
}

fn describe(ranking: [Kinship], person: Person) -> Text {
  "{person.name} ({relationship(ranking, person)})"
}

fn describe_change(ranking: [Kinship], was: Person, now: Person) -> Text {
  (before, after) = (describe(ranking, was), describe(ranking, now))
  if before == after {
    "Changed the details of {now.name}."
  } else {
    "Changed {before} to {after}."
  }
}

// ## For the proof of `add`

spec fn outranks_those_entitled(db: State, id: Str, number: Int, person: Person) -> Bool {
  db.family_at(id) is some(family)
    and db.arrangement_at(id, number) is some(asked)
    and entitlement.would_take_over(
      db.ranking,
      family.relatives,
      absences.counted(db.searches_at(id), number, asked.answers),
      person,
    )
}

proof fn newcomer_suspends_each(before: State, after: State, id: Str, newcomer: Relative) {
  require identical(after.ranking, before.ranking) and after.keeps_answers(before)
  require identical(after.searches_at(id), before.searches_at(id))
  require not before.has_answered(id, newcomer.id)
  require not before.searches_at(id).by_relative.has(newcomer.id)
  require before.family_at(id) is some(was)
    and after.family_at(id) is some(now)
    and now.relatives == was.relatives + [newcomer]

  claim every number: Int {
    if outranks_those_entitled(before, id, number, newcomer.person) {
      not after.has_majority(id, number)
    }
  }

  prove after.family_at(id) is some(now) and now.relatives.last() == newcomer
}
