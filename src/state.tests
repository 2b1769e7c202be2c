// These tests break each rule in `State.rules` on purpose. The mutations never do, so nothing else
// would notice if a rule were weakened or removed.
import time
import ../share/consent { Stamp }
import ./book { Deceased, Person }

fn hales() -> Family {
  Family { deceased: Deceased { name: "Walter Hale", died_on: time.date(Moment.epoch()) } }
}

fn relative(name: Str, kinship_id: Str) -> Relative {
  Relative { id: name, person: Person { name, kinship: kinship_id } }
}

fn stamp() -> Stamp { Stamp { name: "Ann", at: Moment.epoch() } }

fn entry_by(user_id: Str) -> Private<Entry> {
  Private(funeral_home, Entry { text: "Did something.", user_id, stamp: stamp() })
}

// Returns the name of the rule that Ann breaks by making this edit in this role, or "" if none.
fn broken_rule(role: Role, family: Family, make_edit: fn(edit State)) -> Text {
  var before = State {}
  before.families.insert("hale", Private(funeral_home, family))
  before.history.insert(("hale", "1"), entry_by("bo"))
  var after = copy before, tx = saved_state.fake_tx("ann", Moment.epoch(), role.rank())
  make_edit(edit after)
  saved_state.run_rules(before, after, edit tx)
  if tx.broken_rule is some(rule) { "{rule.text()}" } else { "" }
}

// The same for an edit that replaces one version of a family with another.
fn broken_by_saving(role: Role, was: Family, now: Family) -> Text {
  broken_rule(role, was, db => {
    db.families.put("hale", Private(funeral_home, now))
    db.history.insert(("hale", "2"), entry_by("ann"))
  })
}

test "only a director can set someone else's name" {
  expect broken_rule(:waiting, hales(), db => db.names.put("ann", "Ann")) == ""
  expect broken_rule(:director, hales(), db => db.names.put("bo", "Bo")) == ""
  expect broken_rule(:staff, hales(), db => db.names.put("bo", "Bo"))
    == "only a director can set someone else's name"
}

test "only staff can change a family's file" {
  var renamed = hales()
  renamed.deceased.name = "Walt Hale"
  expect broken_by_saving(:staff, hales(), renamed) == ""
  expect broken_by_saving(:waiting, hales(), renamed) == "only staff can change a family's file"
}

test "the history is complete, signed and never changed" {
  var renamed = hales()
  renamed.deceased.name = "Walt Hale"
  expect broken_rule(
    :director,
    hales(),
    db => db.families.put("hale", Private(funeral_home, renamed)),
  ) == "every change to a file is written in its history"
  expect broken_rule(:director, hales(), db => db.history.put(("hale", "2"), entry_by("bo")))
    == "nobody writes history in someone else's name"
  expect broken_rule(:director, hales(), db => db.history.put(("hale", "1"), entry_by("ann")))
    == "the history is never changed"
  expect broken_rule(:director, hales(), db => db.history.remove(("hale", "1")))
    == "the history is never changed"
}

test "only a director can change the ranking" {
  expect broken_rule(:director, hales(), db => db.ranking.reverse()) == ""
  expect broken_rule(:staff, hales(), db => db.ranking.reverse())
    == "only a director can change the ranking"
}

test "nobody is listed twice in a family" {
  var family = hales()
  twin = each(relative("CAL", "agent"), Relative { ..relative("Dee", "child"), id: "Cal" })
  family.relatives = [relative("Cal", "child"), twin]
  expect broken_by_saving(:staff, hales(), family) == "nobody is listed twice in a family"
}

test "every relative has a place in the ranking" {
  rule = "every relative has a place in the ranking"
  with_friend = Family { ..hales(), relatives: [relative("Flo", "friend")] }
  expect broken_by_saving(:staff, hales(), with_friend) == rule
  with_agent = Family { ..hales(), relatives: [relative("Al", "agent")] }
  expect broken_rule(:director, with_agent, db => db.ranking.retain(kind => kind.id != "agent"))
    == rule
}
