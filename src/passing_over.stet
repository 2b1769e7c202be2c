// A director's decision to go ahead without a relative who can't be found. Each `id` here is the
// family's.
import calls { Seen }
import server/backend { Tx, User }
import ./absences
import ./access
import ./book { Arrangement, Reason, Search }
import ./dossier { Dossier }
import ./history
import ./relatives
import ./shortfall
import ./state { State }
import ./suspensions

// Passes them over for every open arrangement in the family, and for those that are added later.
export mutation in_full(
  user: User,
  edit db: State,
  edit tx: Tx,
  id: Text,
  seen: Seen<Dossier>,
  reason: Reason,
) {
  now = dossier_of(db, user, id, seen.value.relative_id)
  seen.check_unchanged(now)
  var searches = access.searches(db, user, id)
  search = searches.of(now.relative_id)
  if search.in_full is not none {
    fail calls.invalid("{now.name} has already been passed over.")
  }

  if shortfall.of(db.standard, search.attempts) is not none {
    fail calls.invalid("The search for {now.name} doesn't meet the standard yet.")
  }

  searches.by_relative[now.relative_id] = Search {
    ..search,
    in_full: history.remark(db, tx, reason),
  }

  db.put_searches(id, searches)
  line = history.with_note("Passed over {now.name}, after {effort(now)}.", reason)
  suspensions.review_and_write(edit db, edit tx, user, id, line)
}

// The director is shown the wording too, since staff may be able to change it until this is saved.
pub data EarlyCase { dossier: Dossier, number: Int, title: Text, details: Text }

// Passes them over for one arrangement that can't wait for the search to be complete.
export mutation early(
  user: User,
  edit db: State,
  edit tx: Tx,
  id: Text,
  seen: Seen<EarlyCase>,
  reason: Reason,
) {
  now = dossier_of(db, user, id, seen.value.dossier.relative_id)
  number = seen.value.number
  asked = access.open_arrangement(db, user, id, number)
  title = copy asked.plan.title
  seen.check_unchanged(EarlyCase { dossier: now, number, title, details: asked.plan.details })
  var searches = access.searches(db, user, id)
  var search = searches.of(now.relative_id)
  if search.attempts.is_empty() {
    fail calls.invalid("Log at least one failed attempt to reach {now.name} first.")
  }

  if absences.stands(asked.answers.get(now.relative_id)) {
    fail calls.invalid("{now.name} has answered about {title}, and that answer stands.")
  }

  if search.passing_for(number) is not none {
    fail calls.invalid("{now.name} has already been passed over for {title}.")
  }

  search.early[number] = history.remark(db, tx, reason)
  searches.by_relative[now.relative_id] = search
  db.put_searches(id, searches)
  db.put_arrangement(id, number, Arrangement { ..asked, had_early_passing: true })
  sentence: Text = "Passed over {now.name} early for {title}, after {effort(now)}."
  suspensions.review_and_write(edit db, edit tx, user, id, history.with_note(sentence, reason))
}

// Refuses anyone who may not pass a relative over.
fn dossier_of(db: State, user: User, id: Str, relative_id: Str) -> Dossier {
  family = access.family(db, user, id)
  access.permit(user.role, :pass_over)
  relative = family.relatives[relatives.position(family, relative_id)]
  search = access.searches(db, user, id).of(relative_id)
  Dossier(family, access.arrangements(db, user, id), relative, search)
}

fn effort(shown: Dossier) -> Text {
  shown.attempts.size.with_noun("failed attempt", "failed attempts")
}
