// A director's decision to go ahead without a relative who can't be found. Each `id` here is the
// family's.
import calls { Seen }
import server/backend { Tx, User }
import ../share/consent { Stamp }
import ./absences
import ./access
import ./book { Arrangement, Reason }
import ./dossier { Dossier }
import ./history
import ./objections
import ./relatives
import ./searches
import ./shortfall
import ./state { State }
import ./suspensions

// Passes them over for every open arrangement in the family, and for those that are added later.
export mutation in_full(
  user: User,
  edit db: State,
  edit tx: Tx,
  id: Text,
  seen: Seen<Dossier>,
  reason: Reason,
) {
  spec whose = seen.value.relative_id
  claim if succeeds { is_true(seen.value, old db, id) }

  // It's saved for that relative alone, and changes no answer.
  claim if succeeds {
    db.searches_at(id).of(whose).in_full == history.remark(old db, old tx, reason)
      and db.keeps_other_searches(old db, id, whose)
      and db.keeps_answers(old db)
  }

  claim if succeeds { is_permitted(old db, db, id, history.stamp(old db, old tx)) }

  now = dossier_of(db, user, id, seen.value.relative_id)
  seen.check_unchanged(now)
  all_searches = access.searches(db, user, id)
  var search = all_searches.of(now.relative_id)
  if search.in_full is not none {
    fail calls.invalid("{now.name} has already been passed over.")
  }

  if shortfall.of(db.standard, search.attempts) is not none {
    fail calls.invalid("The search for {now.name} doesn't meet the standard yet.")
  }

  search.in_full = history.remark(db, tx, reason)
  searches.save(edit db, id, all_searches, now.relative_id, search)
  line = history.with_note("Passed over {now.name}, after {effort(now)}.", reason)
  suspensions.review_and_write(edit db, edit tx, user, id, line)

  proof one_passing_is_permitted(old db, db, id, whose, history.stamp(db, tx))
}

// The director is shown the wording too, since staff may be able to change it until this is saved.
pub data EarlyCase { dossier: Dossier, number: Int, title: Text, details: Text }

// Passes them over for one arrangement that can't wait for the search to be complete.
export mutation early(
  user: User,
  edit db: State,
  edit tx: Tx,
  id: Text,
  seen: Seen<EarlyCase>,
  reason: Reason,
) {
  spec whose = seen.value.dossier.relative_id
  claim if succeeds { is_true(seen.value.dossier, old db, id) }
  claim if succeeds {
    (old db).arrangement_at(id, seen.value.number) is some(saved)
      and saved.plan.title == seen.value.title
      and saved.plan.details == seen.value.details
  }

  // It's saved for that relative and that arrangement alone.
  claim if succeeds {
    (was, search_now) = ((old db).searches_at(id).of(whose), db.searches_at(id).of(whose))
    db.keeps_other_searches(old db, id, whose)
      and search_now.in_full == was.in_full
      and every other: Int {
        search_now.early.get(other)
          == if other == seen.value.number {
            some(history.remark(old db, old tx, reason))
          } else {
            was.early.get(other)
          }
      }
  }

  claim if succeeds { is_permitted(old db, db, id, history.stamp(old db, old tx)) }

  now = dossier_of(db, user, id, seen.value.dossier.relative_id)
  number = seen.value.number
  asked = access.open_arrangement(db, user, id, number)
  title = copy asked.plan.title
  seen.check_unchanged(EarlyCase { dossier: now, number, title, details: asked.plan.details })
  all_searches = access.searches(db, user, id)
  var search = all_searches.of(now.relative_id)
  if search.attempts.is_empty() {
    fail calls.invalid("Log at least one failed attempt to reach {now.name} first.")
  }

  if absences.stands(asked.answers.get(now.relative_id)) {
    fail calls.invalid("{now.name} has answered about {title}, and that answer stands.")
  }

  if search.passing_for(number) is not none {
    fail calls.invalid("{now.name} has already been passed over for {title}.")
  }

  search.early[number] = history.remark(db, tx, reason)
  fix_wording(edit db, user, id, number)
  searches.save(edit db, id, all_searches, now.relative_id, search)
  sentence: Text = "Passed over {now.name} early for {title}, after {effort(now)}."
  suspensions.review_and_write(edit db, edit tx, user, id, history.with_note(sentence, reason))

  prove db.is_fixed_by_early_passing(id, number)
  prove db.is_only_reviewed(old db)
  proof one_passing_is_permitted(old db, db, id, whose, history.stamp(db, tx))
}

fn fix_wording(edit db: State, user: User, id: Str, number: Int) {
  claim if succeeds { db.is_fixed_by_early_passing(id, number) }
  claim if succeeds {
    db.keeps_plans_and_stages(old db, id) and db.keeps_answers(old db)
  }

  asked = access.open_arrangement(db, user, id, number)
  db.put_arrangement(id, number, Arrangement { ..asked, had_early_passing: true })
}

// Refuses anyone who may not pass a relative over.
fn dossier_of(db: State, user: User, id: Str, relative_id: Str) -> Dossier {
  claim if succeeds {
    access.may(user.role, :pass_over)
      and result.relative_id == relative_id
      and is_true(result, db, id)
  }

  family = access.family(db, user, id)
  access.permit(user.role, :pass_over)
  relative = family.relatives[relatives.position(family, relative_id)]
  search = access.searches(db, user, id).of(relative_id)
  Dossier(family, access.arrangements(db, user, id), relative, search)
}

fn effort(shown: Dossier) -> Text {
  shown.attempts.size.with_noun("failed attempt", "failed attempts")
}

// It has the relative's name, their whole search, and each objection that they've made in this
// family.
spec fn is_true(shown: Dossier, db: State, id: Str) -> Bool {
  db.family_at(id) is some(family)
    and (any listed in family.relatives {
      listed.id == shown.relative_id and listed.person.name == shown.name
    })
    and shown.attempts == db.searches_at(id).of(shown.relative_id).timeline()
    and every number: Int {
      if db.arrangement_at(id, number) is some(asked) {
        objections.has_all_by(shown.objections, asked, shown.relative_id)
      }
    }
}

// The proofs of `State.rules` rest on this.
spec fn is_permitted(before: State, after: State, id: Str, stamp: Stamp) -> Bool {
  state.keeps_searches(before.searches_at(id), after.searches_at(id), stamp)
    and after.permits_passings(id, before.searches_at(id), after.searches_at(id), stamp)
    and after.is_only_reviewed(before)
    and after.keeps_answers(before)
}

// The store's rules on a family's searches hold if they do for the one search that has changed.
proof fn one_passing_is_permitted(before: State, after: State, id: Str, whose: Str, stamp: Stamp) {
  spec (was, now) = (before.searches_at(id), after.searches_at(id))

  require after.keeps_other_searches(before, id, whose) and now.by_relative.has(whose)
  require state.goes_on(was.of(whose), now.of(whose), stamp)
  require after.permits_passing(id, was.of(whose), now.of(whose), stamp)

  claim state.keeps_searches(was, now, stamp) and after.permits_passings(id, was, now, stamp)
}
