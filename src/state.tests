// These tests break each rule in `State.rules` on purpose. The mutations never do, so nothing else
// would notice if a rule were weakened or removed.
import time
import ./book { Deceased }

fn hales() -> Family {
  Family { deceased: Deceased { name: "Walter Hale", died_on: time.date(Moment.epoch()) } }
}

// Returns the name of the rule that Ann breaks by making this edit in this role, or "" if none.
fn broken_rule(role: Role, family: Family, make_edit: fn(edit State)) -> Text {
  var before = State {}
  before.families.insert("hale", Private(funeral_home, family))
  var after = copy before, tx = saved_state.fake_tx("ann", Moment.epoch(), role.rank())
  make_edit(edit after)
  saved_state.run_rules(before, after, edit tx)
  if tx.broken_rule is some(rule) { "{rule.text()}" } else { "" }
}

// The same for an edit that replaces one version of a family with another.
fn broken_by_saving(role: Role, was: Family, now: Family) -> Text {
  broken_rule(role, was, db => { db.families.put("hale", Private(funeral_home, now)) })
}

test "only a director can set someone else's name" {
  expect broken_rule(:waiting, hales(), db => db.names.put("ann", "Ann")) == ""
  expect broken_rule(:director, hales(), db => db.names.put("bo", "Bo")) == ""
  expect broken_rule(:staff, hales(), db => db.names.put("bo", "Bo"))
    == "only a director can set someone else's name"
}

test "only staff can change a family's file" {
  var renamed = hales()
  renamed.deceased.name = "Walt Hale"
  expect broken_by_saving(:staff, hales(), renamed) == ""
  expect broken_by_saving(:waiting, hales(), renamed) == "only staff can change a family's file"
}
