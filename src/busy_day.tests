// Makes a long run of random calls about two families. After each, the server has to agree with
// the plain model, both on whether it was accepted and on how every arrangement stands.
import calls { Seen }
import random { Rng }
import server/scenarios { kill, start, TestClient, wait }
import ../share/consent { Stance, Voice }
import ../share/means { Means }
import ./arrangements
import ./book { Absence, EarlierObjection, Person, Plan, Standard }
import ./carrying_out
import ./chance { pick, time_at }
import ./desk
import ./kinship { usual_ranking }
import ./main { play }
import ./office { day, Office, usual_order }
import ./plain_book { Item, Outcome, PlainFile, PlainStandard }
import ./ranking
import ./relatives
import ./standing { Standing }

const names: List<Text> = ["Al", "Bea", "Cal", "Dee", "Eli", "Flo"]
const kinds: List<Text> = ["spouse", "child", "child", "sibling"]

const stances: List<Stance> = [
  :consents, :consents, :consents, :consents, :objects, :objects, :steps_aside, :unreachable,
  :undecided,
]

// A run's calls take under a minute in all, so each is in the model's minute. Those on the hour tie
// with the times at which others were logged, but for the seconds.
const minutes_ago: List<Int> = [
  -30,
  0,
  0,
  30,
  30,
  30,
  30,
  60,
  60,
  90,
  90,
  150,
  84 * 60 + 30,
  168 * 60 + 30,
]

// `screen` is how the arrangements stood when the director last looked.
data Case { office: Office, model: PlainFile = PlainFile {}, screen: List<Standing> = [] }

test "the server agrees with a plain book" with scenarios {
  set_time_limit(5m)
  seed = each(0..32)
  play(() => {
    hales = Office()
    mosses = hales.another_file()
    var cases = [Case { office: hales }, Case { office: mosses }]
    var dice = random.new(seed), order = usual_order(), now = 0
    var standard = change_the_standard(edit dice, hales)
    for _ in 0..240 {
      (at, is_director) = (dice.below(2), dice.below(3) > 0)
      match dice.below(32) {
        0 => {
          was = copy order
          dice.shuffle(edit order)
          hales.director.send(Server.ranking.reorder(was, order))
        }
        1..=5 => cases[at].change_a_relative(edit dice, order, is_director)
        6..=8 => cases[at].change_an_arrangement(edit dice)
        9..=11 => cases[at].carry_out(edit dice, order, is_director)
        12..=17 => cases[at].log_an_attempt(edit dice, now)
        18..=21 => cases[at].pass_over(edit dice, standard, is_director)
        22 => standard = change_the_standard(edit dice, hales)
        23 => {
          wait(1h)
          now += 60
        }
        else => cases[at].answer(edit dice, now)
      }

      for edit case in cases { case.compare(order, standard) }
    }

    kill()
    start([])
    for edit case in cases { case.compare(order, standard) }
  })
}

// A refusal has to be the mutation's own. If a rule of the store stopped it, that's a bug.
fn is_accepted<T>(call: fn() -> T fails calls.CallError) -> Bool {
  _ = call() catch e {
    expect e.kind is :invalid | :forbidden or e.code == "changed_elsewhere"
    return false
  }

  true
}

// It's low enough that searches often meet it.
fn change_the_standard(edit dice: Rng, office: Office) -> PlainStandard {
  (attempts, means, hours) = (1 + dice.below(3), 1 + dice.below(2), dice.below(2))
  office.set_standard(Standard { attempts, means, hours })
  PlainStandard { attempts, means, hours }
}

fn Case.caller(self, is_director: Bool) -> TestClient {
  if is_director { @office.director } else { @office.ann }
}

fn Case.change_a_relative(edit self, edit dice: Rng, order: [Text], is_director: Bool) {
  (id, caller) = (copy @office.id, @caller(is_director))
  (name, kinship) = (pick(edit dice, names), pick(edit dice, kinds))
  if not @model.kinships.has(name) or dice.below(5) == 0 {
    adding = Server.relatives.add(id, Person { name, kinship })
    expect is_accepted(() => caller.send(adding)) == @model.add(name, kinship)
    return
  }

  if dice.below(3) == 0 {
    removing = Server.relatives.remove(id, Seen.of(@office.relative(name)), "A mistake")
    expect is_accepted(() => caller.send(removing)) == @model.remove(name, is_director)
    return
  }

  new_name = if dice.below(2) == 0 { name } else { pick(edit dice, names) }
  correcting = @office.correcting(name, it => { it = Person { name: new_name, kinship } })
  expect is_accepted(() => caller.send(correcting))
    == @model.correct(order, name, new_name, kinship, is_director)
}

// One of the last three arrangements, which may have been closed.
fn Case.recent_number(self, edit dice: Rng) -> Int? {
  count = @model.items.size
  if count == 0 { none } else { count - 1 - dice.below(min(count, 3)) }
}

fn Case.change_an_arrangement(edit self, edit dice: Rng) {
  if @model.items.count(item => item.closed is none) < 2 or dice.below(3) == 0 {
    @office.arrange("Service {@model.items.size}")
    @model.items.push(Item {})
    return
  }

  number = @recent_number(edit dice) else return
  plan = copy @office.file().arrangements[number].plan
  if dice.below(2) == 0 {
    withdrawing = Server.arrangements.withdraw(@office.id, number, Seen.of(plan), "Not wanted")
    expect is_accepted(() => @office.ann.send(withdrawing)) == @model.withdraw(number)
  } else {
    moved = Plan { ..plan, planned_for: day("2027-03-1{dice.below(10)}") }
    moving = @office.replanning(number, moved)
    expect is_accepted(() => @office.ann.send(moving)) == @model.is_open(number)
  }
}

fn Case.answer(edit self, edit dice: Rng, now: Int) {
  first = @recent_number(edit dice) else return
  second = @recent_number(edit dice) else return
  if @model.kinships.is_empty() { return }
  numbers: List<Int> = if first == second { [first] } else { [first, second] }
  (name, stance) = (pick(edit dice, @model.kinships.keys()), pick(edit dice, stances))
  note: Text = "Note {dice.below(1_000)}"
  expect is_accepted(() => @office.ann.send(@office.answering(name, stance, numbers, note)))
    == @model.answer(name, stance, numbers, note, now)
}

fn Case.log_an_attempt(edit self, edit dice: Rng, now: Int) {
  if @model.kinships.is_empty() { return }
  (name, means) = (pick(edit dice, @model.kinships.keys()), pick(edit dice, Means.all))
  was_reached = dice.below(8) == 0
  given: Int? = if dice.below(2) == 0 { none } else { now - pick(edit dice, minutes_ago) }
  made = given.map(minute => time_at(minute)) else ""
  logging = @office.logging(name, means, was_reached: was_reached, made: made)
  expect is_accepted(() => @office.ann.send(logging))
    == @model.log(name, means, was_reached, given, now)
}

fn Case.pass_over(edit self, edit dice: Rng, standard: PlainStandard, is_director: Bool) {
  if @model.kinships.is_empty() { return }
  (name, caller) = (pick(edit dice, @model.kinships.keys()), @caller(is_director))
  if dice.below(2) == 0 {
    expect is_accepted(() => caller.send(@office.passing_over(name)))
      == @model.pass_over(name, standard, is_director)
    return
  }

  number = @recent_number(edit dice) else return
  expect is_accepted(() => caller.send(@office.passing_over_early(name, number)))
    == @model.pass_over_early(name, number, is_director)
}

fn Case.carry_out(edit self, edit dice: Rng, order: [Text], is_director: Bool) {
  number = @recent_number(edit dice) else return
  current = @office.file().arrangements
  if number >= @screen.size or dice.below(2) == 0 { @screen = current }
  is_up_to_date = @screen[number] == current[number]
  marking = Server.carrying_out.mark(@office.id, Seen.of(@screen[number]), "")
  expect is_accepted(() => @caller(is_director).send(marking))
    == (is_up_to_date and @model.carry_out(order, number, is_director))
}

fn Case.compare(edit self, order: [Text], standard: PlainStandard) {
  @model.remember_what_is_ready(order)
  file = @office.file()
  listed = Map.of(
    file.members,
    member => ("{member.relative.person.name}", member.relative.person.kinship),
  )
  expect listed == @model.kinships
  for member in file.members {
    expect member.search.map(search => search.shortfall is none)
      == @model.is_complete(member.relative.person.name, standard)
    expect (member.search.map(search => search.dossier.attempts.map(it => it.means)) else [])
      == @model.tried(member.relative.person.name)
  }

  expect file.arrangements.map(outcome_of)
    == List.filled_by(@model.items.size, number => @model.outcome(order, number))

  on_desk = @office.ann.send(Server.desk.list()).filter(row => row.family_id == @office.id)
  still_open = file.arrangements.filter(item => @model.is_open(item.number))
  expect on_desk.map(row => (row.number, row.status))
    == still_open.map(item => (item.number, item.status))
}

fn outcome_of(item: Standing) -> Outcome {
  if item.status is :withdrawn { return Outcome { status: :withdrawn } }
  parts = parts_of(item.tally.entitled, "decides")
    + parts_of(item.tally.unavailable, "is unavailable")
    + parts_of(item.tally.in_line, "waits")
  Outcome {
    status: item.status,
    parts: parts.sorted(),
    earlier: item.earlier_objections.map(line_of),
    absences: item.absences.map(absence => line_on(absence, item)).sorted(),
  }
}

fn line_on(absence: Absence, item: Standing) -> Text {
  voices = item.tally.unavailable + item.tally.in_line
  voice = voices.first_where(it => it.id == absence.relative_id) else panic("still entitled")
  passing = absence.passing else panic("no search on record")
  how = if passing.was_early { "early" } else { "in full" }
  tried = passing.attempts.map(attempt => attempt.means.name).join(" ")
  "{voice.name}, {how}, {tried}, {passing.objections.map(it => it.answer.note).join(" ")}"
}

fn line_of(earlier: EarlierObjection) -> Text {
  kind = usual_ranking.first_where(it => it.name == earlier.relationship) else panic("not a kind")
  ending: Text = match earlier.ending {
    :replaced(answer) => "{answer.stance.name}, {answer.note}"
    :removed(_) => "removed"
    :withdrawn(_) => "withdrawn"
  }

  "{earlier.name}, {kind.id}, {earlier.title}, {earlier.objection.note}: {ending}"
}

fn parts_of(voices: [Voice], part: Str) -> List<Text> {
  voices.map(voice => "{voice.name} {part}: {voice.stance().name}")
}
