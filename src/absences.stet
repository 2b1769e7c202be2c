// Who counts as unreachable. A passing over is laid over an arrangement's answers whenever they're
// counted, and is never saved among them, so it replaces none and ends everywhere at once.
import ../share/consent { Answer }
import ./book { Absence, Answers, Arrangement, Family, PassingOver, Relative, Search, Searches }
import ./objections

// The answers to the arrangement that has this number, as they count toward who decides it.
pub fn counted(searches: Searches, number: Int, answers: Answers) -> Answers {
  claim every relative_id: Text {
    result.get(relative_id) == counts_as(searches.of(relative_id), number, answers.get(relative_id))
  }

  // The harm: a consent, an objection or a stepping aside is set aside, or one is made up.
  claim every relative_id: Text {
    (said, counts) = (answers.get(relative_id), result.get(relative_id))
    if said?.stance is some(:consents | :objects | :steps_aside) or counts?.stance != :unreachable {
      counts == said
    }
  }

  var all = answers
  for relative_id, search in searches.by_relative {
    invariant every whose: Text {
      said = answers.get(whose)
      all.get(whose)
        == if _rest.has(whose) { said } else { counts_as(searches.of(whose), number, said) }
    }

    if search.passing_for(number) is some(reason) and not stands(answers.get(relative_id)) {
      all[relative_id] = Answer { stance: :unreachable, note: reason.text, stamp: reason.stamp }
    }
  }

  all
}

// Whether it's an answer that holds even if its maker is passed over.
pub fn stands(answer: Answer?) -> Bool {
  answer?.stance is some(:consents | :objects | :steps_aside)
}

// Says why each relative who counts as unreachable about this arrangement does. `answers` are as
// they're counted, and `arrangements` are all of the family's.
pub fn explain(
  family: Family,
  searches: Searches,
  arrangements: [(Int, Arrangement)],
  number: Int,
  answers: Answers,
) -> List<Absence> {
  claim are_explained(result, family.relatives, searches, number, answers)

  var found = List<Absence>()
  for done, relative in family.relatives {
    invariant are_explained(found, family.relatives[..done], searches, number, answers)

    if answers.get(relative.id)?.stance == :unreachable {
      passing = grounds(family, arrangements, number, relative, searches.of(relative.id))
      found.push(Absence { relative_id: relative.id, passing })
    }
  }

  found
}

fn grounds(
  family: Family,
  arrangements: [(Int, Arrangement)],
  number: Int,
  relative: Relative,
  search: Search,
) -> PassingOver? {
  reason = try search.passing_for(number)
  PassingOver {
    attempts: search.attempts,
    objections: objections.made_by(family, arrangements, relative),
    reason,
    was_early: search.in_full is none,
  }
}

// Each of `relatives` who counts as unreachable is in `told`, with any passing over that covers
// this arrangement and its search.
pub fn are_explained(
  told: [Absence],
  relatives: [Relative],
  searches: Searches,
  number: Int,
  answers: Answers,
) -> Bool {
  relatives.all(relative => {
    answers.get(relative.id)?.stance != :unreachable
      or told.any(
        it => it.relative_id == relative.id
          and is_true_to(it.passing, searches.of(relative.id), number)
      )
  })
}

fn is_true_to(passing: PassingOver?, search: Search, number: Int) -> Bool {
  told = passing else return search.in_full is none and not search.early.has(number)
  decided = if told.was_early { search.early.get(number) } else { search.in_full }
  told.attempts == search.attempts and decided == told.reason
}

// ## The rule in NOTES.md

pub spec fn counts_as(search: Search, number: Int, said: Answer?) -> Answer? {
  reason = if search.in_full is not none { search.in_full } else { search.early.get(number) }
  if reason is some(given) and said?.stance is none | some(:undecided | :unreachable) {
    Answer { stance: :unreachable, note: given.text, stamp: given.stamp }
  } else {
    said
  }
}
