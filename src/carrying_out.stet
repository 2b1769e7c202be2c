// The director's last step, which fixes the names that were relied on.
import calls { Seen }
import server/backend { Tx, User }
import ../share/consent { Tally }
import ./absences
import ./access
import ./book { Arrangement, Note, Record }
import ./disclosure
import ./history
import ./roles { Role }
import ./standing { Standing }
import ./state { State }

// `seen` is only compared. What's recorded comes from the book as it is at this moment.
export mutation mark(
  user: User,
  edit db: State,
  edit tx: Tx,
  id: Text,
  seen: Seen<Standing>,
  note: Note,
) {
  spec shown = seen.value

  // Whatever the screen shows, it takes a majority in the book as it is now.
  claim if succeeds { (old db).has_majority(id, shown.number) }

  // What's fixed is just what the director was shown: the same people, with the same answers,
  // earlier objections and grounds for passing anyone over.
  claim if succeeds {
    db.arrangement_at(id, shown.number) is some(done)
      and done.plan == shown.plan
      and done.stage is :carried_out(fixed)
      and fixed.deceased == shown.deceased
      and fixed.tally == shown.tally
      and fixed.earlier_objections == shown.earlier_objections
      and fixed.absences == shown.absences
  }

  // Whoever is passed over has each objection that they've made in this family on the record.
  claim if succeeds {
    every other: Int {
      if (old db).arrangement_at(id, other) is some(asked) {
        absences.have_all_objections(shown.absences, asked)
      }
    }
  }

  // That's also how the book stands, as `State.rules` needs.
  claim if succeeds {
    db.arrangement_at(id, shown.number) is some(done)
      and db.has_true_record(id, shown.number, done, history.stamp(old db, old tx))
      and (old db).hides_no_objection(id, done)
  }

  claim if succeeds {
    (old db).arrangement_at(id, shown.number) is some(saved)
      and db.arrangement_at(id, shown.number) is some(done)
      and done.plan == saved.plan
      and done.had_early_passing == saved.had_early_passing
  }

  // No answer changes, and nothing else is carried out along with it.
  claim if succeeds { db.keeps_answers(old db) }
  claim if succeeds {
    db.arrangements.differs_only_at((old db).arrangements, (id, shown.number))
  }

  // A director whose screen is up to date, and shows it as ready, isn't refused.
  claim if user.role >= Role.director.rank()
      and shown.status is :ready
      and (old db).family_at(id) is some(saved_family)
      and access.arrangements(old db, user, id) returns all_saved
      and all_saved.find_where(item => item.0 == shown.number) is some(position)
      and Standing(
        (old db).ranking,
        saved_family,
        (old db).searches_at(id),
        all_saved,
        position,
      ) returns current
      and shown == current {
    succeeds
  }

  family = access.family(db, user, id)
  access.permit(user.role, :carry_out)
  number = seen.value.number
  was = access.open_arrangement(db, user, id, number)
  searches = access.searches(db, user, id)
  tally = standing.tally_of(db.ranking, family, searches, number, was)
  if tally.verdict() is not :authorized { fail calls.invalid(why_not(was, tally)) }
  arrangements = access.arrangements(db, user, id)
  at = arrangements.find_where(item => item.0 == number) else never
  now = Standing(db.ranking, family, searches, arrangements, at)
  seen.check_unchanged(now)
  prove was.plan == shown.plan and family.deceased == shown.deceased and tally == shown.tally
  prove disclosure.tells_of_own(now.earlier_objections, family, was)
  prove db.has_told_of_withdrawn(now.earlier_objections, id)

  spec said = was.answers
  record = Record {
    deceased: family.deceased,
    tally,
    earlier_objections: now.earlier_objections,
    absences: now.absences,
    remark: history.remark(db, tx, note),
  }

  db.put_arrangement(id, number, Arrangement { ..was, stage: :carried_out(record) })
  prove identical((old db).arrangement_at(id, number)?.answers, some(said))
  prove identical(db.arrangement_at(id, number)?.answers, some(said))
  prove db.keeps_answers(old db)
  names = consent.names(tally.consenting())
  sentence: Text = "Marked {was.plan.title} as carried out, relying on {names}."
  history.write(edit db, edit tx, id, history.with_note(sentence, note))
}

fn why_not(arrangement: Arrangement, tally: Tally) -> Text {
  "{arrangement.plan.title} isn't authorized, so it hasn't been marked as carried out. {tally.outlook()}"
}

export query record(user: User, db: State, id: Text, number: Int) -> Standing {
  arrangement = access.arrangement(db, user, id, number)
  :carried_out(fixed) = arrangement.stage else fail calls.not_found(
    "{arrangement.plan.title} hasn't been carried out, so it has no record."
  )
  standing.as_recorded(number, arrangement, fixed)
}
