// Planning what a family has to authorize. Each `id` here is the family's.
import calls { Edit, Seen }
import server/backend { Tx, User }
import ./access
import ./book { Arrangement, Plan, Reason }
import ./history
import ./naming
import ./state { State }

export mutation add(user: User, edit db: State, edit tx: Tx, id: Text, plan: Plan) {
  access.permit(user.role, :keep_book)
  naming.check(plan.title, field: "title")
  number = db.arrangements.count_under(id)
  check_date(db, user, id, plan)
  check_title_is_free(db, user, id, number, plan.title)
  if db.arrangements.has((id, number)) {
    panic("a family's arrangements are numbered with no gaps")
  }

  db.put_arrangement(id, number, Arrangement { plan })
  history.write(edit db, edit tx, id, "Added the arrangement {describe(plan)}")
}

export mutation change(
  user: User,
  edit db: State,
  edit tx: Tx,
  id: Text,
  number: Int,
  edited: Edit<Plan>,
) -> Plan {
  was = access.open_arrangement(db, user, id, number)
  plan = edited.over(was.plan)
  if plan == was.plan { return plan }
  if not was.may_reword() and not plan.asks_the_same_as(was.plan) {
    fail calls.invalid(why_fixed(was))
  }

  naming.check(plan.title, saved: was.plan.title, field: "title")
  check_date(db, user, id, plan)
  if plan.title != was.plan.title { check_title_is_free(db, user, id, number, plan.title) }
  db.put_arrangement(id, number, Arrangement { ..was, plan })
  history.write(edit db, edit tx, id, "Changed {was.plan.title} to {describe(plan)}")
  plan
}

export mutation withdraw(
  user: User,
  edit db: State,
  edit tx: Tx,
  id: Text,
  number: Int,
  seen: Seen<Plan>,
  reason: Reason,
) {
  claim if succeeds { db.keeps_answers(old db) }

  was = access.open_arrangement(db, user, id, number)
  seen.check_unchanged(was.plan)
  withdrawn = Arrangement { ..was, stage: :withdrawn(history.remark(db, tx, reason)) }
  db.put_arrangement(id, number, withdrawn)
  history.write(edit db, edit tx, id, history.with_note("Withdrew {was.plan.title}.", reason))
}

fn why_fixed(asked: Arrangement) -> Text {
  cause = if asked.answers.is_empty() { "was passed over early for" } else { "has answered" }
  "A relative {cause} this as it's worded. To ask something else, withdraw it and add another."
}

fn check_date(db: State, user: User, id: Str, plan: Plan) {
  family = access.family(db, user, id)
  if plan.planned_for is some(day) and day < family.deceased.died_on {
    fail calls.invalid("It can't be planned for before the date of death.")
  }
}

// With two of one name, an objection could be recorded on one while the other went ahead.
fn check_title_is_free(db: State, user: User, id: Str, number: Int, title: Str) {
  for (other_number, other) in access.arrangements(db, user, id) {
    if other_number != number
        and other.stage is :open
        and naming.key(other.plan.title) == naming.key(title) {
      fail calls.invalid("This family is already being asked about {other.plan.title}.")
    }
  }
}

fn describe(plan: Plan) -> Text {
  when: Text = if plan.planned_for is some(day) { "planned for {day}" } else { "with no date" }
  history.with_note("{plan.title}, {when}.", plan.details)
}
