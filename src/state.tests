// These tests break each rule in `State.rules` on purpose. The mutations never do, so nothing else
// would notice if a rule were weakened or removed.
import time
import ../share/consent { Tally }
import ../share/means { Means }
import ./book {
  Absence, Attempt, Deceased, LoggedAttempt, PassingOver, Person, Plan, Record, Remark, Removal,
}

fn hales() -> Family {
  Family { deceased: Deceased { name: "Walter Hale", died_on: time.date(Moment.epoch()) } }
}

fn relative(name: Str, kinship_id: Str) -> Relative {
  Relative { id: name, person: Person { name, kinship: kinship_id } }
}

fn anns_stamp() -> Stamp { Stamp { name: "Ann", at: Moment.epoch() } }

fn remark() -> Remark { Remark { text: "Something happened.", stamp: anns_stamp() } }

// Sam has consented to it.
fn cremation() -> Arrangement {
  var arrangement = Arrangement { plan: Plan { title: "Cremation" } }
  arrangement.answers["Sam"] = Answer { stance: :consents, note: "", stamp: anns_stamp() }
  arrangement
}

fn entry_by(user_id: Str) -> Private<Entry> {
  Private(funeral_home, Entry { remark: remark(), user_id })
}

fn book_of(family: Family, arrangement: Arrangement) -> State {
  var db = State {}
  db.names.put("ann", "Ann")
  db.put_family("hale", family)
  db.arrangements.put(("hale", 0), Private(funeral_home, arrangement))
  db.history.insert(("hale", "1"), entry_by("bo"))
  db
}

fn sample() -> State { book_of(hales(), cremation()) }

// Returns the name of the rule that Ann breaks by making this edit in this role, or "" if none.
fn broken_rule(role: Role, before: State, make_edit: fn(edit State)) -> Text {
  var after = copy before, tx = saved_state.fake_tx("ann", Moment.epoch(), role.rank())
  make_edit(edit after)
  saved_state.run_rules(before, after, edit tx)
  if tx.broken_rule is some(rule) { "{rule.text()}" } else { "" }
}

// The same for an edit that replaces the family, and writes a line of history.
fn broken_by_saving(role: Role, before: State, family: Family) -> Text {
  broken_rule(role, before, db => {
    db.put_family("hale", family)
    db.history.insert(("hale", "2"), entry_by("ann"))
  })
}

// The same for the arrangement.
fn broken_by_arranging(role: Role, before: State, arrangement: Arrangement) -> Text {
  broken_rule(role, before, db => {
    db.arrangements.put(("hale", 0), Private(funeral_home, arrangement))
    db.history.insert(("hale", "2"), entry_by("ann"))
  })
}

test "only a director can set someone else's name" {
  expect broken_rule(:waiting, sample(), db => db.names.put("ann", "Annie")) == ""
  expect broken_rule(:director, sample(), db => db.names.put("bo", "Bo")) == ""
  expect broken_rule(:staff, sample(), db => db.names.put("bo", "Bo"))
    == "only a director can set someone else's name"
}

test "only staff can change a family's file" {
  var noted = hales()
  noted.deceased.notes = "A veteran"
  expect broken_by_saving(:staff, sample(), noted) == ""
  expect broken_by_saving(:waiting, sample(), noted) == "only staff can change a family's file"
}

test "the history is complete, signed and never changed" {
  var renamed = hales()
  renamed.deceased.name = "Walt Hale"
  expect broken_rule(:director, sample(), db => db.put_family("hale", renamed))
    == "every change to a file is written in its history"
  expect broken_rule(:director, sample(), db => db.history.put(("hale", "2"), entry_by("bo")))
    == "nobody writes history in someone else's name"
  expect broken_rule(:director, sample(), db => db.history.put(("hale", "1"), entry_by("ann")))
    == "the history is never changed"
  expect broken_rule(:director, sample(), db => db.history.remove(("hale", "1")))
    == "the history is never changed"
}

test "a line of history shows its writer's own name, and the time" {
  stamp =
    each(Stamp { ..anns_stamp(), name: "Bo" }, Stamp { ..anns_stamp(), at: Moment.epoch() + 1h })
  forged = Private(funeral_home, Entry { remark: Remark { ..remark(), stamp }, user_id: "ann" })
  expect broken_rule(:director, sample(), db => db.history.put(("hale", "2"), forged))
    == "nobody writes history in someone else's name"
}

test "only a director can change the ranking" {
  expect broken_rule(:director, sample(), db => db.ranking.reverse()) == ""
  expect broken_rule(:staff, sample(), db => db.ranking.reverse())
    == "only a director can change the ranking"
}

test "only a director can change the standard" {
  expect broken_rule(:director, sample(), db => { db.standard.hours = 0 }) == ""
  expect broken_rule(:staff, sample(), db => { db.standard.hours = 0 })
    == "only a director can change the standard"
}

test "nobody is listed twice in a family" {
  var family = hales()
  twin = each(relative("CAL", "agent"), relative("(Cal)", "agent"), Relative {
    ..relative("Dee", "child"),
    id: "Cal",
  })

  family.relatives = [relative("Cal", "child"), twin]
  expect broken_by_saving(:staff, sample(), family) == "nobody is listed twice in a family"
}

test "twins that the first release let in don't lock their file" {
  var family = family_of([relative("Cal", "child"), relative("(Cal)", "child")])
  before = book_of(family, cremation())
  (name, rule) = each(("Dee", ""), ("[Cal]", "nobody is listed twice in a family"))
  family.relatives.push(relative(name, "child"))
  expect broken_by_saving(:staff, before, family) == rule
}

test "a new or changed name has a visible letter or digit, and a saved one may stay" {
  blank: Text = "\u{3164}"
  var family = family_of([relative("Sam", "sibling")])
  var asked = Arrangement { plan: Plan { title: "Cremation" } }
  before = book_of(family, asked)
  var kinds = usual_ranking, user_name: Text = "Bo"
  match each(0..7) {
    0 => family.deceased.name = blank
    1 => family.relatives[0].person.name = blank
    2 => family.relatives.push(relative(blank, "child"))
    3 => asked.plan.title = blank
    4 => kinds[0].name = blank
    5 => kinds.push(Kinship { id: "cousin", name: blank })
    else => user_name = blank
  }

  var named = book_of(family, asked)
  named.ranking = kinds
  named.names.put("bo", user_name)
  expect broken_rule(:director, each(before, State {}), db => { db = copy named })
    == "a new or changed name has a visible letter or digit"

  family.deceased.notes = "A veteran"
  family.relatives[0].person.contact = "555 0100"
  asked.plan.details = "Abroad"
  expect broken_by_saving(:staff, named, family) == ""
  expect broken_by_arranging(:staff, named, asked) == ""
  expect broken_rule(:director, named, db => db.ranking.reverse()) == ""
}

test "every relative has a place in the ranking" {
  rule = "every relative has a place in the ranking"
  with_friend = Family { ..hales(), relatives: [relative("Flo", "friend")] }
  expect broken_by_saving(:staff, sample(), with_friend) == rule
  with_agent = Family { ..hales(), relatives: [relative("Al", "agent")] }
  expect broken_rule(
    :director,
    book_of(with_agent, cremation()),
    db => db.ranking.retain(kind => kind.id != "agent"),
  ) == rule
}

test "only staff change an arrangement, and it's written in the history" {
  unanswered = Arrangement { plan: cremation().plan }
  expect broken_by_arranging(:waiting, sample(), unanswered)
    == "only staff can change a family's file"
  expect broken_rule(:staff, sample(), db => db.put_arrangement("hale", 1, unanswered))
    == "every change to a file is written in its history"
}

test "what's been withdrawn isn't reopened" {
  withdrawn = Arrangement { ..cremation(), stage: :withdrawn(remark()) }
  expect broken_by_arranging(:staff, sample(), withdrawn) == ""
  expect broken_by_arranging(:director, book_of(hales(), withdrawn), cremation())
    == "what's been carried out or withdrawn never changes"
}

test "no arrangement is removed, or reworded once it's answered" {
  rule = "no arrangement is removed, or reworded once its wording is fixed"
  plan = each(Plan { title: "Burial" }, Plan { title: "Cremation", details: "Abroad" })
  expect broken_by_arranging(:director, sample(), Arrangement { ..cremation(), plan }) == rule
  expect broken_rule(:director, sample(), db => db.arrangements.remove(("hale", 0))) == rule
}

fn family_of(relatives: List<Relative>) -> Family { Family { ..hales(), relatives } }

fn tally_in(family: Family, asked: Arrangement, searches: Searches = Searches {}) -> Tally {
  entitlement.tally(usual_ranking, family.relatives, absences.counted(searches, 0, asked.answers))
}

// The cremation, with the record that it would get in this family.
fn carried_out_in(family: Family) -> Arrangement {
  tally = tally_in(family, cremation())
  Arrangement {
    ..cremation(),
    stage: :carried_out(Record { deceased: family.deceased, tally, remark: remark() }),
  }
}

test "only a director marks something as carried out, and then it never changes" {
  family = family_of([relative("Sam", "sibling")])
  (before, done) = (book_of(family, cremation()), carried_out_in(family))
  expect broken_by_arranging(:director, before, done) == ""
  expect broken_by_arranging(:staff, before, done)
    == "only a director marks something as carried out"
  expect broken_by_arranging(:director, book_of(family, done), cremation())
    == "what's been carried out or withdrawn never changes"
}

test "nothing is carried out on a tie, or over a closer relative" {
  sam = relative("Sam", "sibling")
  family = family_of([sam, relative("Cal", each("child", "sibling"))])
  done = carried_out_in(each(family, family_of([sam])))
  expect broken_by_arranging(:director, book_of(family, cremation()), done)
    == "nothing is carried out without a true record of a majority"
}

test "nothing is carried out while someone whom the first release let in twice counts twice" {
  (name, is_twin) = each(("(Sam)", true), ("Sam Jr.", false))
  family = family_of([relative("Sam", "child"), relative(name, "child"), relative("Dee", "child")])
  var asked = cremation()
  asked.answers[name] = Answer { stance: :consents, note: "", stamp: anns_stamp() }
  tally = tally_in(family, asked)
  record = Record { deceased: family.deceased, tally, remark: remark() }
  (before, done) = (book_of(family, asked), Arrangement { ..asked, stage: :carried_out(record) })
  refusal = "Someone is listed twice in this family, and each person counts once. Remove or rename one of them first."
  expect broken_by_arranging(:director, before, done) == if is_twin { refusal } else { "" }
  expect broken_by_arranging(:staff, before, Arrangement { ..asked, stage: :withdrawn(remark()) })
    == ""
}

test "a record names the right deceased and director, and leaves nobody out" {
  family =
    family_of([relative("Eve", "spouse"), relative("Sam", "sibling"), relative("Nia", "niece")])
  var asked = cremation()
  asked.answers["Eve"] = Answer { stance: :steps_aside, note: "", stamp: anns_stamp() }
  asked.answers["Nia"] = Answer { stance: :objects, note: "", stamp: anns_stamp() }
  tally = tally_in(family, asked)
  var record = Record { deceased: family.deceased, tally, remark: remark() }
  before = book_of(family, asked)
  expect broken_by_arranging(:director, before, Arrangement {
    ..asked,
    stage: :carried_out(record),
  }) == ""

  match each(0..7) {
    0 => record.deceased.name = "Ida Moss"
    1 => record.deceased.died_on = time.date(Moment.epoch() + 24h)
    2 => record.tally.unavailable.clear()
    3 => record.tally.in_line.clear()
    4 => record.tally.in_line[0].answer = none
    5 => record.remark.stamp.name = "Bo"
    else => record.remark.stamp.at += 1h
  }

  expect broken_by_arranging(:director, before, Arrangement {
    ..asked,
    stage: :carried_out(record),
  }) == "nothing is carried out without a true record of a majority"
}

test "no record leaves out an objection" {
  objection = Answer { stance: :objects, note: "He wanted burial", stamp: anns_stamp() }
  replacement = Replacement { relative_id: "Eve", objection, answer: cremation().answers["Sam"] }
  var family = family_of([relative("Sam", "sibling")]), asked = cremation()
  var withdrawn = Arrangement { plan: asked.plan, stage: :withdrawn(remark()) }
  match each(0..4) {
    0 => asked.replacements.push(replacement)
    1 => {
      asked.answers["Eve"] = objection
      family.removals.push(removal_of("Eve"))
    }
    2 => withdrawn.replacements.push(replacement)
    else => withdrawn.answers["Eve"] = objection
  }

  var before = book_of(family, asked)
  before.arrangements.put(("hale", 1), Private(funeral_home, withdrawn))
  eves = EarlierObjection {
    relative_id: "Eve",
    name: "Eve",
    relationship: "Spouse",
    title: "Cremation",
    objection,
    ending: :withdrawn(remark()),
  }

  tally = tally_in(family, asked)
  var record = Record {
    deceased: family.deceased,
    tally,
    earlier_objections: [eves],
    remark: remark(),
  }

  expect broken_by_arranging(:director, before, Arrangement {
    ..asked,
    stage: :carried_out(record),
  }) == ""

  match each(0..4) {
    0 => record.earlier_objections.clear()
    1 => record.earlier_objections[0].relative_id = "Sam"
    2 => record.earlier_objections[0].title = "Flowers"
    else => record.earlier_objections[0].objection.note = ""
  }

  expect broken_by_arranging(:director, before, Arrangement {
    ..asked,
    stage: :carried_out(record),
  }) == "no record leaves out an objection"
}

fn removal_of(name: Str) -> Removal {
  Removal { relative_id: name, name, relationship: "Spouse", remark: remark(), open_numbers: [0] }
}

test "whoever is removed is remembered by name" {
  before = book_of(
    Family { ..family_of([relative("Sam", "sibling")]), removals: [removal_of("Eve")] },
    cremation(),
  )
  var family = Family { ..hales(), removals: [removal_of("Eve"), removal_of("Sam")] }
  expect broken_by_saving(:director, before, family) == ""

  match each(0..4) {
    0 => family.removals.truncate(1)
    1 => family.removals[1].name = "Flo"
    2 => _ = family.removals.remove(0)
    else => family.removals[0].remark.text = "Something else happened."
  }

  expect broken_by_saving(:director, before, family) == "whoever is removed is remembered by name"
}

test "no file is removed" {
  expect broken_rule(:director, sample(), db => db.families.remove("hale")) == "no file is removed"
}

test "only a director removes a relative, moves one down, or renames one who has answered" {
  (sam, nia) = (relative("Sam", "sibling"), relative("Nia", "niece"))
  asked = Arrangement { ..cremation(), stage: each(:open, :withdrawn(remark())) }
  before = book_of(family_of([sam, nia]), asked)
  flo = relative("Flo", "sibling")
  moved_down = relative("Sam", "grandchild")
  for relatives in [
    [sam, flo],
    [flo, nia],
    [Relative { ..flo, id: sam.id }, nia],
    [moved_down, nia],
  ] {
    gone = [sam, nia].filter(earlier => not relatives.any(later => later.id == earlier.id))
    family = Family { ..family_of(relatives), removals: gone.map(it => removal_of(it.id)) }
    expect broken_by_saving(:director, before, family) == ""
    expect broken_by_saving(:staff, before, family)
      == "only a director removes a relative, moves one down, or renames one who has answered"
  }

  corrected = family_of([relative("Sam", "child"), Relative { ..flo, id: nia.id }])
  expect broken_by_saving(:staff, before, corrected) == ""
}

test "only a director changes who has died, once there's an answer or an attempt" {
  var family = hales()
  if each(true, false) {
    family.deceased.name = "Ida Moss"
  } else {
    family.deceased.died_on = time.date(Moment.epoch() + 24h)
  }

  answered =
    book_of(hales(), Arrangement { ..cremation(), stage: each(:open, :withdrawn(remark())) })
  unanswered = book_of(hales(), Arrangement { plan: cremation().plan })
  var searched = copy unanswered
  searched.put_searches("hale", for_eve(each(full_search(), Search {})))
  for locked in [answered, searched] {
    expect broken_by_saving(:director, locked, family) == ""
    expect broken_by_saving(:staff, locked, family)
      == "only a director changes who has died, once there's an answer or an attempt"
  }

  expect broken_by_saving(:staff, unanswered, family) == ""
}

const rule_for_answers = "no answer is dropped, and a new one is signed and from a listed relative"

test "no answer is dropped, and a new one is signed and from a listed relative" {
  before = book_of(family_of([relative("Sam", "sibling"), relative("Nia", "niece")]), cremation())
  objection = Answer { stance: :objects, note: "", stamp: anns_stamp() }
  whose = each("Sam", "Nia")
  var asked = cremation()
  asked.answers[whose] = objection
  expect broken_by_arranging(:staff, before, asked) == ""

  match each(0..4) {
    0 => asked.answers.retain((id, _) => id != "Sam")
    1 => asked.answers["Stranger"] = objection
    2 => asked.answers[whose].stamp.name = "Bo"
    else => asked.answers[whose].stamp.at += 1h
  }

  expect broken_by_arranging(:director, before, asked) == rule_for_answers
}

test "a new arrangement can't come with answers" {
  before = book_of(family_of([relative("Sam", "sibling")]), cremation())
  copied = Private(funeral_home, cremation())
  expect broken_rule(:director, before, db => db.arrangements.put(("hale", 1), copied))
    == rule_for_answers
}

fn attempt(means: Means, age: Duration) -> Attempt {
  Attempt { means, note: "No reply", stamp: Stamp { name: "Ann", at: Moment.epoch() - age } }
}

// This just meets the starting standard.
fn full_search() -> Search {
  Search { attempts: [attempt(:phone, 48h), attempt(:letter, 47h), attempt(:phone, 0s)] }
}

fn for_eve(search: Search) -> Searches {
  var searches = Searches {}
  searches.by_relative["Eve"] = search
  searches
}

fn eve_and_sam() -> Family {
  family_of([relative("Eve", "spouse"), relative("Sam", "sibling")])
}

fn searching_for_eve(search: Search, asked: Arrangement) -> State {
  var db = book_of(eve_and_sam(), asked)
  db.put_searches("hale", for_eve(search))
  db
}

// As `broken_rule`, for an edit that replaces the searches and writes a line of history.
fn broken_by_searching(role: Role, before: State, searches: Searches) -> Text {
  broken_rule(role, before, db => {
    db.put_searches("hale", searches)
    db.history.insert(("hale", "2"), entry_by("ann"))
  })
}

test "only staff change a search, and it's written in the history" {
  before = searching_for_eve(full_search(), cremation())
  expect broken_by_searching(:waiting, before, for_eve(Search {}))
    == "only staff can change a family's file"
  expect broken_rule(:staff, before, db => db.put_searches("hale", for_eve(Search {})))
    == "every change to a file is written in its history"
}

test "a search gains one signed attempt at a time, or ends whole" {
  rule = "a search gains one signed attempt at a time, or ends whole"
  var search = Search { ..full_search(), in_full: remark() }
  search.early[0] = remark()
  before = searching_for_eve(search, cremation())
  search.attempts.push(attempt(:visit, 0s))
  expect broken_by_searching(:staff, before, for_eve(search)) == ""
  expect broken_by_searching(:staff, before, for_eve(Search {})) == ""
  expect broken_by_searching(:director, before, Searches {}) == rule
  expect broken_rule(:director, before, db => db.searches.remove("hale")) == rule

  match each(0..8) {
    0 => search.attempts[0].note = "Rang twice"
    1 => search.attempts[3].stamp.name = "Bo"
    2 => search.attempts[3].stamp.at += 48h
    3 => search.attempts.push(attempt(:message, 0s))
    4 => search.attempts.clear()
    5 => search.in_full = Remark { ..remark(), text: "Another reason" }
    6 => search.attempts[2].given_time = Moment.epoch() - 1h
    else => search.early.clear()
  }

  expect broken_by_searching(:director, before, for_eve(search)) == rule
}

test "an attempt is dated within the 168 hours before it's logged" {
  (age, is_due) = each((0s, true), (168h, true), (-1us, false), (168h + 1us, false))
  given_time = Moment.epoch() - age
  search = Search { attempts: [Attempt { ..attempt(:phone, 0s), given_time }] }
  expect broken_by_searching(:director, sample(), for_eve(search))
    == if is_due { "" } else { "a search gains one signed attempt at a time, or ends whole" }

  logged = LoggedAttempt { relative_id: "Eve", was_reached: each(false, true), given_time }
  line =
    Private(funeral_home, Entry { remark: Remark { ..remark(), attempt: logged }, user_id: "ann" })
  expect broken_rule(:director, sample(), db => db.history.put(("hale", "2"), line))
    == if is_due {
      ""
    } else {
      "an attempt is dated within the 168 hours before it's logged"
    }
}

const rule_for_passing =
  "only a director passes someone over, on a complete search or early for one arrangement"

test "only a director passes someone over in full, on a search that meets the standard" {
  var before = searching_for_eve(full_search(), cremation())
  var reason = remark(), role = Role.director
  expect broken_by_searching(role, before, for_eve(Search { ..full_search(), in_full: reason }))
    == ""

  match each(0..5) {
    0 => role = :staff
    1 => reason.stamp.name = "Bo"
    2 => before.standard.attempts = 4
    3 => before.standard.means = 3
    else => before.standard.hours = 49
  }

  expect broken_by_searching(role, before, for_eve(Search { ..full_search(), in_full: reason }))
    == rule_for_passing
}

test "only a director passes someone over early, after an attempt, for something open and fixed" {
  var search = Search { attempts: [attempt(:phone, 0s)] }, reason = remark(), role = Role.director
  var asked = Arrangement { ..cremation(), had_early_passing: true }, number = 0
  slip = each(0..7)
  match slip {
    0 => {}
    1 => role = :staff
    2 => reason.stamp.name = "Bo"
    3 => search.attempts.clear()
    4 => asked.had_early_passing = false
    5 => asked.stage = :withdrawn(remark())
    else => number = 1
  }

  before = searching_for_eve(search, asked)
  search.early[number] = reason
  expect broken_by_searching(role, before, for_eve(search))
    == if slip == 0 { "" } else { rule_for_passing }
}

test "passing someone over early fixes the wording for good" {
  fixed = Arrangement { plan: cremation().plan, had_early_passing: true }
  edited =
    each(Arrangement { ..fixed, plan: Plan { title: "Burial" } }, Arrangement { plan: fixed.plan })
  expect broken_by_arranging(:director, book_of(hales(), fixed), edited)
    == "no arrangement is removed, or reworded once its wording is fixed"
}

test "only a director renames someone with an attempt logged" {
  before = searching_for_eve(each(full_search(), Search {}), cremation())
  var family = eve_and_sam()
  family.relatives[0].person.name = "Ava"
  expect broken_by_saving(:director, before, family) == ""
  expect broken_by_saving(:staff, before, family)
    == "only a director renames someone with an attempt logged"
}

test "a record gives the true grounds for each passing over" {
  search = Search { ..full_search(), in_full: remark() }
  (before, family) = (searching_for_eve(search, cremation()), eve_and_sam())
  tally = tally_in(family, cremation(), for_eve(search))
  var passing = PassingOver {
    attempts: search.attempts,
    objections: [],
    reason: remark(),
    was_early: false,
  }

  var relative_id: Text = "Eve"
  slip = each(0..6)
  match slip {
    1 => passing.attempts.truncate(2)
    2 => passing.reason.text = "Another reason"
    3 => passing.was_early = true
    4 => relative_id = "Sam"
    else => {}
  }

  absence = Absence { relative_id, passing: if slip == 5 { none } else { passing } }
  record = Record { deceased: family.deceased, tally, absences: [absence], remark: remark() }
  expect broken_by_arranging(:director, before, Arrangement {
    ..cremation(),
    stage: :carried_out(record),
  }) == if slip == 0 { "" } else { "nothing is carried out without a true record of a majority" }
}
