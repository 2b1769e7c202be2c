// Who counts as unreachable. A passing over is laid over an arrangement's answers whenever they're
// counted, and is never saved among them, so it replaces none and ends everywhere at once.
import ../share/consent { Answer }
import ./book { Absence, Answers, Arrangement, Family, PassingOver, Relative, Search, Searches }
import ./objections

// The answers to the arrangement that has this number, as they count toward who decides it.
pub fn counted(searches: Searches, number: Int, answers: Answers) -> Answers {
  var all = answers
  for relative_id, search in searches.by_relative {
    if search.passing_for(number) is some(reason) and not stands(answers.get(relative_id)) {
      all[relative_id] = Answer { stance: :unreachable, note: reason.text, stamp: reason.stamp }
    }
  }

  all
}

// Whether it's an answer that holds even if its maker is passed over.
pub fn stands(answer: Answer?) -> Bool {
  answer?.stance is some(:consents | :objects | :steps_aside)
}

// Says why each relative who counts as unreachable about this arrangement does. `arrangements` are
// all of the family's.
pub fn explain(
  family: Family,
  searches: Searches,
  arrangements: [(Int, Arrangement)],
  number: Int,
  answers: Answers,
) -> List<Absence> {
  as_counted = counted(searches, number, answers)
  var found = List<Absence>()
  for relative in family.relatives {
    if as_counted.get(relative.id)?.stance == :unreachable {
      passing = grounds(family, arrangements, number, relative, searches.of(relative.id))
      found.push(Absence { relative_id: relative.id, passing })
    }
  }

  found
}

fn grounds(
  family: Family,
  arrangements: [(Int, Arrangement)],
  number: Int,
  relative: Relative,
  search: Search,
) -> PassingOver? {
  reason = try search.passing_for(number)
  PassingOver {
    attempts: search.attempts,
    objections: objections.made_by(family, arrangements, relative),
    reason,
    was_early: search.in_full is none,
  }
}
