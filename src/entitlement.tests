import ../share/consent { Answer, Stamp, Stance }
import ./absences
import ./book { Answers, Person, Searches }
import ./kinship { usual_ranking }

// Tallies relatives who are each given by a kinship and a stance, and are named "0", "1" and so on.
fn tally_of(people: [(Str, Stance?)]) -> Tally {
  var relatives = List<Relative>(), answers: Answers = Map()
  for i, (kinship_id, said) in people {
    relatives.push(Relative { id: "{i}", person: Person { name: "{i}", kinship: kinship_id } })
    if said is some(stance) {
      answers["{i}"] = Answer { stance, note: "", stamp: Stamp { name: "Ann", at: Moment.epoch() } }
    }
  }

  tally(usual_ranking, relatives, absences.counted(Searches {}, 0, answers))
}

fn names(voices: [Voice]) -> Text { voices.map(voice => voice.name).join(" ") }

test "a spouse who objects or hasn't answered isn't outvoted by the children" {
  spouse: Stance? = each(none, some(:undecided), some(:objects))
  counted = tally_of([("child", :consents), ("child", :consents), ("spouse", spouse)])
  expect names(counted.entitled) == "2" and names(counted.in_line) == "0 1"
  expect counted.verdict() == if spouse == :objects { :opposed } else { :awaiting }
}

test "the decision passes down once everyone closer is out of it" {
  counted = tally_of([
    ("sibling", :objects), ("child", :unreachable), ("parent", :consents), ("spouse", :steps_aside),
  ])
  expect names(counted.entitled) == "2" and names(counted.unavailable) == "3 1"
  expect counted.verdict() is :authorized
}

test "half isn't a majority" {
  expect tally_of([("child", :consents), ("child", none)]).verdict() is :awaiting
  expect tally_of([("child", :consents), ("child", :objects)]).verdict() is :opposed
  expect tally_of([("child", :consents), ("child", :objects), ("child", none)]).verdict()
    is :awaiting
  expect tally_of([("child", :consents), ("child", :objects), ("child", :consents)]).verdict()
    is :authorized
}

test "nothing is authorized if there's nobody to decide" {
  expect tally_of([]).verdict() is :nobody_entitled
  counted = tally_of([("niece", :unreachable), ("agent", :steps_aside)])
  expect counted.verdict() is :nobody_entitled and names(counted.unavailable) == "1 0"
}

type Tier = spouse | child | sibling

test "it agrees with asking one rank at a time" (people: List<(Tier, Stance?)>) {
  counted = tally_of(people.map(((tier, said)) => (tier.name[..], said)))
  for tier in Tier.all {
    asked = people.filter(
      person => person.0 == tier and person.1 != :steps_aside and person.1 != :unreachable
    )
    if asked.is_empty() { continue }
    in_favor = asked.count(person => person.1 == :consents)
    expect counted.entitled.size == asked.size
    expect (counted.verdict() is :authorized) == (in_favor > asked.size - in_favor)
    return
  }

  expect counted.verdict() is :nobody_entitled
}

test "someone who is related in two ways counts once, at the closer" {
  both = Person { name: "Cal", kinship: "grandchild", other_kinship: "child" }
  relatives = [
    Relative { id: "0", person: both },
    Relative { id: "1", person: Person { name: "Dee", kinship: "child" } },
  ]
  counted = tally(usual_ranking, relatives, absences.counted(Searches {}, 0, Map()))
  expect names(counted.entitled) == "Cal Dee" and counted.in_line.is_empty()
}
