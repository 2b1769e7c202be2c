// Works out who is entitled to decide an arrangement.
import ../share/consent { Tally, Voice }
import ./absences { Counted }
import ./book { Person, Relative }
import ./kinship { Kinship, rank_of }

pub fn tally(ranking: [Kinship], relatives: [Relative], answers: Counted) -> Tally {
  // Those entitled are exactly the closest of the available relatives, each of them once.
  claim result.entitled
    == relatives
      .filter(relative => is_entitled(ranking, relatives, answers, relative))
      .map(relative => voice_of(ranking, answers, relative))

  claim (result.verdict() is :authorized) == has_majority(ranking, relatives, answers)

  // Each has their own name, rank and answer.
  claim every voice in result.entitled {
    any relative in relatives {
      is_entitled(ranking, relatives, answers, relative)
        and speaks_for(voice, ranking, answers, relative)
    }
  }

  // Nobody decides while someone closer is available and willing.
  claim every voice in result.entitled {
    every other in relatives {
      if is_available(answers, other) { voice.rank <= rank_of(ranking, other.person) }
    }
  }

  // Those further in line are exactly the relatives who have someone closer available.
  claim is_permutation(
    result.in_line,
    relatives
      .filter(relative => is_outranked(ranking, relatives, answers, relative))
      .map(relative => voice_of(ranking, answers, relative)),
  )

  // Those unavailable are exactly the relatives who would decide if they were available.
  claim is_permutation(
    result.unavailable,
    relatives
      .filter(relative => is_skipped(ranking, relatives, answers, relative))
      .map(relative => voice_of(ranking, answers, relative)),
  )

  // Everyone who is listed is in one of the three groups.
  claim result.entitled.size + result.unavailable.size + result.in_line.size == relatives.size

  closest = closest_available_rank(ranking, relatives, answers)
  var counted = Tally { entitled: [], unavailable: [], in_line: [] }
  for at, relative in relatives {
    invariant counted.entitled
      == relatives[..at]
        .filter(earlier => is_entitled(ranking, relatives, answers, earlier))
        .map(earlier => voice_of(ranking, answers, earlier))
    invariant counted.in_line
      == relatives[..at]
        .filter(earlier => is_outranked(ranking, relatives, answers, earlier))
        .map(earlier => voice_of(ranking, answers, earlier))
    invariant counted.unavailable
      == relatives[..at]
        .filter(earlier => is_skipped(ranking, relatives, answers, earlier))
        .map(earlier => voice_of(ranking, answers, earlier))
    invariant counted.entitled.size + counted.unavailable.size + counted.in_line.size == at

    voice = voice_of(ranking, answers, relative)
    if voice.rank > closest {
      counted.in_line.push(voice)
    } else if voice.stance().keeps_place {
      counted.entitled.push(voice)
    } else {
      counted.unavailable.push(voice)
    }
  }

  spec deciding = those_entitled(ranking, relatives, answers)
  prove counted.entitled == deciding.map(relative => voice_of(ranking, answers, relative))
  prove counted.entitled.size == deciding.size
  prove every i, voice in counted.entitled { voice.answer == answers.get(deciding[i].id) }
  prove counted.entitled.count(voice => voice.answer?.stance == :consents)
    == deciding.count(relative => answers.get(relative.id)?.stance == :consents)

  counted.unavailable.sort_by(voice => voice.rank)
  counted.in_line.sort_by(voice => voice.rank)
  counted
}

fn voice_of(ranking: [Kinship], answers: Counted, relative: Relative) -> Voice {
  claim speaks_for(result, ranking, answers, relative)

  Voice {
    id: relative.id,
    name: relative.person.name,
    relationship: kinship.relationship(ranking, relative.person),
    rank: rank_of(ranking, relative.person),
    answer: answers.get(relative.id),
  }
}

// If nobody is available, this is past the last place, so that nobody is further in line.
fn closest_available_rank(ranking: [Kinship], relatives: [Relative], answers: Counted) -> Size {
  claim every relative in relatives {
    if is_available(answers, relative) { result <= rank_of(ranking, relative.person) }
  }

  claim result == ranking.size or any relative in relatives {
    is_available(answers, relative) and result == rank_of(ranking, relative.person)
  }

  available = relatives.filter(relative => answers.get(relative.id)?.stance.keeps_place else true)
  available.map(relative => rank_of(ranking, relative.person)).min() else ranking.size
}

// ## The brief's rules, in its own terms

spec fn is_available(answers: Counted, relative: Relative) -> Bool {
  answers.get(relative.id)?.stance is not some(:steps_aside | :unreachable)
}

spec fn is_entitled(
  ranking: [Kinship],
  relatives: [Relative],
  answers: Counted,
  relative: Relative,
) -> Bool {
  is_available(answers, relative) and every other in relatives {
    if is_available(answers, other) {
      rank_of(ranking, relative.person) <= rank_of(ranking, other.person)
    }
  }
}

spec fn is_outranked(
  ranking: [Kinship],
  relatives: [Relative],
  answers: Counted,
  relative: Relative,
) -> Bool {
  any other in relatives {
    is_available(answers, other)
      and rank_of(ranking, other.person) < rank_of(ranking, relative.person)
  }
}

spec fn is_skipped(
  ranking: [Kinship],
  relatives: [Relative],
  answers: Counted,
  relative: Relative,
) -> Bool {
  not is_available(answers, relative) and not is_outranked(ranking, relatives, answers, relative)
}

spec fn those_entitled(ranking: [Kinship], relatives: [Relative], answers: Counted) -> [Relative] {
  relatives.filter(relative => is_entitled(ranking, relatives, answers, relative))
}

pub spec fn has_majority(ranking: [Kinship], relatives: [Relative], answers: Counted) -> Bool {
  deciding = those_entitled(ranking, relatives, answers)
  2 * deciding.count(relative => answers.get(relative.id)?.stance == :consents) > deciding.size
}

// This person is closer than everyone who is available, and so than those who are entitled.
pub spec fn would_take_over(
  ranking: [Kinship],
  relatives: [Relative],
  answers: Counted,
  person: Person,
) -> Bool {
  every other in relatives {
    if is_available(answers, other) { rank_of(ranking, person) < rank_of(ranking, other.person) }
  }
}

spec fn speaks_for(voice: Voice, ranking: [Kinship], answers: Counted, relative: Relative) -> Bool {
  voice.id == relative.id
    and voice.name == relative.person.name
    and voice.rank == rank_of(ranking, relative.person)
    and voice.answer == answers.get(relative.id)
}

// The harm that must never happen: something is authorized over the head of the one closest
// relative, while they object or haven't been asked.
pub proof fn closest_relative_is_never_overruled(
  ranking: [Kinship],
  relatives: [Relative],
  answers: Counted,
  closest: Relative,
) {
  require relatives.has(closest) and is_available(answers, closest)
  require every other in relatives {
    other == closest or rank_of(ranking, closest.person) < rank_of(ranking, other.person)
  }

  claim (tally(ranking, relatives, answers).verdict() is :authorized)
    == (answers.get(closest.id)?.stance == :consents)

  entitled = tally(ranking, relatives, answers).entitled
  prove is_entitled(ranking, relatives, answers, closest)
  prove entitled.size > 0
  prove every voice in entitled { voice.answer == answers.get(closest.id) }
}
