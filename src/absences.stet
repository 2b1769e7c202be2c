// Who counts as unreachable. A passing over is laid over an arrangement's answers whenever they're
// counted, and is never saved among them, so it replaces none and ends everywhere at once.
import ../share/consent { Answer }
import ./book { Absence, Answers, Arrangement, Family, PassingOver, Relative, Search, Searches }
import ./objections

// The answers to the arrangement that has this number, as they count toward who decides it.
pub data Counted { searches: read Searches, number: Int, saved: read Answers }

pub fn counted(searches: Searches, number: Int, saved: Answers) -> Counted {
  Counted { searches, number, saved }
}

pub fn Counted.get(self, relative_id: Str) -> Answer? {
  spec said = @saved.get(relative_id)
  claim result == counts_as(@searches.of(relative_id), @number, said)

  // The harm: a consent, an objection or a stepping aside is set aside, or one is made up.
  claim if said?.stance is some(:consents | :objects | :steps_aside)
      or result?.stance != :unreachable {
    result == said
  }

  answer = @saved.get(relative_id)
  if not stands(answer)
      and @searches.by_relative.get(relative_id)?.passing_for(@number) is some(reason) {
    return Answer { stance: :unreachable, note: reason.text, stamp: reason.stamp }
  }

  answer
}

// Whether it's an answer that holds even if its maker is passed over.
pub fn stands(answer: Answer?) -> Bool {
  answer?.stance is some(:consents | :objects | :steps_aside)
}

// Says why each relative who counts as unreachable about this arrangement does. `arrangements` are
// all of the family's.
pub fn explain(
  family: Family,
  arrangements: [(Int, Arrangement)],
  answers: Counted,
) -> List<Absence> {
  claim are_explained(result, family.relatives, answers)
  claim every item in arrangements { have_all_objections(result, item.1) }

  var found = List<Absence>()
  for done, relative in family.relatives {
    invariant are_explained(found, family.relatives[..done], answers)
    invariant every item in arrangements { have_all_objections(found, item.1) }

    if answers.get(relative.id)?.stance == :unreachable {
      search = answers.searches.of(relative.id)
      passing = grounds(family, arrangements, answers.number, relative, search)
      found.push(Absence { relative_id: relative.id, passing })
    }
  }

  found
}

fn grounds(
  family: Family,
  arrangements: [(Int, Arrangement)],
  number: Int,
  relative: Relative,
  search: Search,
) -> PassingOver? {
  reason = try search.passing_for(number)
  PassingOver {
    attempts: search.timeline(),
    objections: objections.made_by(family, arrangements, relative),
    reason,
    was_early: search.in_full is none,
  }
}

// Each of `relatives` who counts as unreachable is in `told`, with any passing over that covers
// this arrangement and its search.
pub fn are_explained(told: [Absence], relatives: [Relative], answers: Counted) -> Bool {
  relatives.all(relative => {
    answers.get(relative.id)?.stance != :unreachable
      or told.any(
        it => it.relative_id == relative.id
          and is_true_to(it.passing, answers.searches.of(relative.id), answers.number)
      )
  })
}

fn is_true_to(passing: PassingOver?, search: Search, number: Int) -> Bool {
  told = passing else return search.in_full is none and not search.early.has(number)
  decided = if told.was_early { search.early.get(number) } else { search.in_full }
  told.attempts == search.timeline() and decided == told.reason
}

// ## The rules in NOTES.md

// Each passing over in `told` has every objection that its relative has made to this arrangement.
pub spec fn have_all_objections(told: [Absence], asked: Arrangement) -> Bool {
  every it in told {
    if it.passing is some(passing) {
      objections.has_all_by(passing.objections, asked, it.relative_id)
    }
  }
}

pub spec fn counts_as(search: Search, number: Int, said: Answer?) -> Answer? {
  reason = if search.in_full is not none { search.in_full } else { search.early.get(number) }
  if reason is some(given) and said?.stance is none | some(:undecided | :unreachable) {
    Answer { stance: :unreachable, note: given.text, stamp: given.stamp }
  } else {
    said
  }
}
