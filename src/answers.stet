// Recording what relatives say.
import calls { Seen }
import server/backend { Tx, User }
import ../share/consent { Answer, Stamp, Stance }
import ./access
import ./book { Arrangement, Death, Deceased, Note, Relative }
import ./history
import ./relatives
import ./searches
import ./state { State }
import ./suspensions

// All that one relative can be asked, and what they've said so far. The page passes this back, so
// that an answer can't land on another death or a reworded arrangement, or replace one that wasn't
// seen.
pub data Interview { death: Death, relative_id: Text, name: Text, questions: List<Question> }

pub data Question { key number: Int, title: Text, details: Text, answer: Answer? }

pub fn Interview.new(
  deceased: Deceased,
  relative: Relative,
  arrangements: [(Int, Arrangement)],
) -> Interview {
  questions = arrangements
    .filter(((_, asked)) => asked.stage is :open)
    .map(((number, asked)) => Question {
      number,
      title: asked.plan.title,
      details: asked.plan.details,
      answer: asked.answers.get(relative.id),
    })

  Interview {
    death: deceased.death(),
    relative_id: relative.id,
    name: relative.person.name,
    questions,
  }
}

// Records one relative's answer to each of the family's arrangements that's in `numbers`.
export mutation record(
  user: User,
  edit db: State,
  edit tx: Tx,
  id: Text,
  seen: Seen<Interview>,
  numbers: List<Int>,
  stance: Stance,
  note: Note,
) {
  // The answer lands on the relative and the arrangements that were named. The only other change is
  // that someone who has been found is waited for again.
  spec given = Answer { stance, note, stamp: history.stamp(old db, old tx) }
  claim if succeeds {
    has_just_heard(old db, db, id, numbers, seen.value.relative_id, given)
  }

  // Nobody who has just been heard from is left as unreachable, about anything that's still open.
  claim if succeeds { db.is_in_touch(id, seen.value.relative_id) }
  claim if succeeds {
    every number: Int { not db.is_out_of_reach(id, number, seen.value.relative_id) }
  }

  claim if succeeds { db.keeps_other_searches(old db, id, seen.value.relative_id) }

  // It's for the death, the name and the wording that were on the screen, and replaces no answer
  // that wasn't.
  claim if succeeds {
    (old db).family_at(id) is some(saved)
      and saved.deceased.name == seen.value.death.name
      and saved.deceased.died_on == seen.value.death.died_on
  }

  claim if succeeds {
    (old db).family_at(id) is some(saved) and any listed in saved.relatives {
      listed.id == seen.value.relative_id and listed.person.name == seen.value.name
    }
  }

  claim if succeeds {
    every number in numbers { seen.value.shows(old db, id, number) }
  }

  // The proofs of `State.rules` rest on these.
  claim if succeeds {
    access.may(user.role, :keep_book) and db.is_only_reviewed(old db)
  }

  claim if succeeds { db.only_adds_lines_by(old db, tx.user_id, tx.now) }

  family = access.family(db, user, id)
  relative = family.relatives[relatives.position(family, seen.value.relative_id)]
  check_is_complete(numbers, stance)

  // If one has been closed meanwhile, this says so, and not just that something has changed.
  titles = titles_of(db, user, id, numbers)
  seen.check_unchanged(Interview(family.deceased, relative, access.arrangements(db, user, id)))

  answer = Answer { stance, note, stamp: history.stamp(db, tx) }
  save_for_each(edit db, user, id, numbers, relative.id, answer)
  var line = history.with_note("{relative.person.name} {verb(stance)} {titles}.", note)

  // Whatever they were reached about, they're now available to decide the rest too.
  line += searches.count_as_reached(edit db, user, id, relative.id, answer.stamp)
  suspensions.review_and_write(edit db, edit tx, user, id, line)
}

fn titles_of(db: State, user: User, id: Str, numbers: [Int]) -> Text {
  claim if succeeds {
    every number in numbers { db.is_open(id, number) }
  }

  var titles = List<Text>()
  for done, number in numbers {
    invariant every earlier in numbers[..done] { db.is_open(id, earlier) }

    titles.push(access.open_arrangement(db, user, id, number).plan.title)
  }

  titles.join(", ")
}

// Gives a relative back their place wherever they were down as unreachable, and returns the titles.
pub fn wait_for_again(edit db: State, user: User, id: Str, relative_id: Str, stamp: Stamp) -> Text {
  claim if succeeds { db.keeps_plans_and_stages(old db, id) }
  claim if succeeds { has_just_found(old db, db, id, relative_id, stamp) }

  numbers = out_of_reach_for(db, user, id, relative_id)
  save_for_each(edit db, user, id, numbers, relative_id, found(stamp))
  titles_of(db, user, id, numbers)
}

fn found(stamp: Stamp) -> Answer {
  Answer { stance: :undecided, note: "Has since been reached.", stamp }
}

fn out_of_reach_for(db: State, user: User, id: Str, relative_id: Str) -> List<Int> {
  claim if succeeds {
    every number: Int {
      result.has(number) == db.is_out_of_reach(id, number, relative_id)
    }
  }

  numbers = access.open_numbers(db, user, id)
  var missed = List<Int>()
  for done, number in numbers {
    invariant every other in missed { db.is_out_of_reach(id, other, relative_id) }
    invariant every other in numbers[..done] {
      if db.is_out_of_reach(id, other, relative_id) { missed.has(other) }
    }

    asked = access.open_arrangement(db, user, id, number)
    if asked.answers.get(relative_id)?.stance == :unreachable { missed.push(number) }
  }

  missed
}

fn save_for_each(
  edit db: State,
  user: User,
  id: Str,
  numbers: [Int],
  relative_id: Str,
  answer: Answer,
) {
  proved require answer.stance is not :unreachable

  claim if succeeds { db.keeps_plans_and_stages(old db, id) }
  claim if succeeds {
    db.has_just_recorded(old db, id, numbers, relative_id, answer)
  }

  for done, number in numbers {
    invariant db.keeps_plans_and_stages(old db, id)
    invariant db.has_just_recorded(old db, id, numbers[..done], relative_id, answer)

    asked = access.open_arrangement(db, user, id, number)
    db.put_answer(id, number, asked, relative_id, answer)
    prove every other: Int {
      numbers[..done + 1].has(other) == (numbers[..done].has(other) or other == number)
    }
  }
}

// Each saved "Can't be reached" of theirs that was open is now "No answer yet". No other answer has
// changed.
pub spec fn has_just_found(
  before: State,
  after: State,
  family_id: Str,
  relative_id: Str,
  stamp: Stamp,
) -> Bool {
  every key: (Text, Int) {
    every whose: Text {
      was_missed = key.0 == family_id
        and whose == relative_id
        and before.is_out_of_reach(family_id, key.1, whose)
      after.answer_at(key.0, key.1, whose)
        == if was_missed { some(found(stamp)) } else { before.answer_at(key.0, key.1, whose) }
    }
  }
}

spec fn has_just_heard(
  before: State,
  after: State,
  family_id: Str,
  numbers: [Int],
  relative_id: Str,
  given: Answer,
) -> Bool {
  every key: (Text, Int) {
    every whose: Text {
      is_theirs = key.0 == family_id and whose == relative_id
      is_found = before.is_out_of_reach(key.0, key.1, whose)
      now = after.answer_at(key.0, key.1, whose)
      if is_theirs and numbers.has(key.1) {
        now == given
      } else if is_theirs and is_found {
        now is some(answer) and answer.stance is :undecided and answer.stamp == given.stamp
      } else {
        now == before.answer_at(key.0, key.1, whose)
      }
    }
  }
}

spec fn Interview.shows(self, db: State, family_id: Str, number: Int) -> Bool {
  db.arrangement_at(family_id, number) is some(asked) and any question in @questions {
    question.number == number
      and question.title == asked.plan.title
      and question.details == asked.plan.details
      and question.answer == asked.answers.get(@relative_id)
  }
}

fn check_is_complete(numbers: [Int], stance: Stance) {
  if numbers.is_empty() { fail calls.invalid("Tick what the answer is about.") }
  if Set.of(numbers).size < numbers.size { fail calls.invalid("Name each arrangement only once.") }

  // This takes away someone's say without their knowing, so it needs a search and a director.
  if stance is :unreachable {
    fail calls.invalid("“Can't be reached” isn't an answer. Log an attempt to reach them instead.")
  }
}

table verb(stance: Stance) -> Str {
  :consents    => "consents to"
  :objects     => "objects to"
  :steps_aside => "steps aside from"
  :unreachable => "can't be reached about"
  :undecided   => "has yet to decide on"
}
