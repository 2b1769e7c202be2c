// The objections that no longer stand, which a director has to know of before carrying out. They
// have no part in who decides.
import ../share/consent { Answer }
import ./book { Arrangement, EarlierObjection, Ending, Family, Objection, Relative, Removal }
import ./disclosure { tells_of, tells_of_all, tells_of_own }
import ./kinship { Kinship }
import ./naming

// Gives the earlier objections of the open arrangement that has this number, oldest first. Those
// that were recorded together are in the order of `arrangements`, which are all of the family's.
pub fn earlier(
  ranking: [Kinship],
  family: Family,
  arrangements: [(Int, Arrangement)],
  number: Int,
) -> List<EarlierObjection> {
  claim every item in arrangements {
    if item.0 == number { tells_of_own(result, family, item.1) }
  }

  claim every item in arrangements {
    if item.1.stage is :withdrawn(_) { tells_of_all(result, item.1) }
  }

  var found = List<EarlierObjection>()
  for (other_number, other) in arrangements {
    if other_number == number or other.stage is :withdrawn(_) {
      found.append(ended(ranking, family, other_number, other))
    }
  }

  found.sort_by(it => it.objection.stamp.at)
  found
}

// Gives every objection that a relative has made to any of `arrangements`, standing or earlier,
// oldest first. Someone who was removed under the same name is taken to be them.
pub fn made_by(
  family: Family,
  arrangements: [(Int, Arrangement)],
  relative: Relative,
) -> List<Objection> {
  claim every item in arrangements { has_all_by(result, item.1, relative.id) }

  key = naming.key(relative.person.name)
  var ids = family.removals.filter(it => naming.key(it.name) == key).map(it => it.relative_id)
  ids.push(relative.id)
  var found = List<Objection>()
  for (number, asked) in arrangements { found.append(made_to(family, number, asked, ids)) }
  found.sort_by(it => it.answer.stamp.at)
  found
}

fn made_to(family: Family, number: Int, asked: Arrangement, ids: [Text]) -> List<Objection> {
  claim every relative_id in ids { has_all_by(result, asked, relative_id) }

  title = asked.plan.title
  var found = asked.replacements
    .filter(it => ids.has(it.relative_id))
    .map(it => Objection { title, answer: it.objection, ending: :replaced(it.answer) })

  for relative_id in ids {
    if asked.answers.get(relative_id) is some(answer) and answer.stance is :objects {
      found.push(Objection {
        title,
        answer,
        ending: first_ending(family, number, asked, relative_id),
      })
    }
  }

  found
}

// Each objection that the relative has made to this arrangement is in `told`, standing or replaced.
pub spec fn has_all_by(told: [Objection], asked: Arrangement, relative_id: Str) -> Bool {
  (every it in asked.replacements {
    if it.relative_id == relative_id { has(told, asked, it.objection) }
  })
    and if asked.answers.get(relative_id) is some(said) and said.stance is :objects {
      has(told, asked, said)
    }
}

spec fn has(told: [Objection], asked: Arrangement, objection: Answer) -> Bool {
  any it in told { it.title == asked.plan.title and it.answer == objection }
}

// The objections to this one arrangement that have ended.
fn ended(
  ranking: [Kinship],
  family: Family,
  number: Int,
  asked: Arrangement,
) -> List<EarlierObjection> {
  claim tells_of_own(result, family, asked)
  claim if asked.stage is :withdrawn(_) { tells_of_all(result, asked) }

  title = asked.plan.title
  var found = asked.replacements.map(
    it => describe(ranking, family, title, it.relative_id, it.objection, :replaced(it.answer))
  )

  for relative_id, answer in asked.answers {
    invariant every it in asked.replacements {
      tells_of(found, asked, it.relative_id, it.objection)
    }

    invariant every whose, said in asked.answers {
      has_ended = asked.stage is :withdrawn(_) or family.removals.any(it => it.relative_id == whose)
      if said.stance is :objects and has_ended and not _rest.has(whose) {
        tells_of(found, asked, whose, said)
      }
    }

    if answer.stance is :objects
        and first_ending(family, number, asked, relative_id) is some(ending) {
      found.push(describe(ranking, family, title, relative_id, answer, ending))
    }
  }

  found
}

// What ended an objection that no answer has replaced. It's none if that still stands.
fn first_ending(family: Family, number: Int, asked: Arrangement, relative_id: Str) -> Ending? {
  removal = removal_of(family, relative_id)
  :withdrawn(reason) = asked.stage else return :removed((try removal).remark)
  if removal is some(noted) and noted.open_numbers.has(number) {
    :removed(noted.remark)
  } else {
    :withdrawn(reason)
  }
}

fn describe(
  ranking: [Kinship],
  family: Family,
  title: Str,
  relative_id: Str,
  objection: Answer,
  ending: Ending,
) -> EarlierObjection {
  (name, relationship) = name_and_relationship(ranking, family, relative_id)
  EarlierObjection { relative_id, name, relationship, title, objection, ending }
}

fn name_and_relationship(ranking: [Kinship], family: Family, relative_id: Str) -> (Text, Text) {
  if family.relatives.first_where(relative => relative.id == relative_id) is some(listed) {
    return (listed.person.name, kinship.relationship(ranking, listed.person))
  }

  // Earlier releases noted a removal only in the history.
  removal = removal_of(family, relative_id)
    else return ("A relative who has been removed", "Named in the history")
  (removal.name, removal.relationship)
}

fn removal_of(family: Family, relative_id: Str) -> Removal? {
  family.removals.first_where(removal => removal.relative_id == relative_id)
}
