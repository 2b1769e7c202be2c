// The director's last step, which fixes the names that were relied on.
import calls { Seen }
import server/backend { Tx, User }
import ../share/consent { Tally }
import ./access
import ./book { Arrangement, Note, Record }
import ./entitlement
import ./history
import ./standing { Standing }
import ./state { State }

// `seen` is only compared. What's recorded comes from the book as it is at this moment.
export mutation mark(
  user: User,
  edit db: State,
  edit tx: Tx,
  id: Text,
  seen: Seen<Standing>,
  note: Note,
) {
  family = access.family(db, user, id)
  access.permit(user.role, :carry_out)
  number = seen.value.number
  was = access.open_arrangement(db, user, id, number)
  tally = entitlement.tally(db.ranking, family.relatives, was.answers)
  if tally.verdict() is not :authorized { fail calls.invalid(why_not(was, tally)) }
  seen.check_unchanged(Standing(db.ranking, family, number, was))

  record = Record { deceased: family.deceased, tally, remark: history.remark(db, tx, note) }
  db.put_arrangement(id, number, Arrangement { ..was, stage: :carried_out(record) })
  names = consent.names(tally.consenting())
  sentence: Text = "Marked {was.plan.title} as carried out, relying on {names}."
  history.write(edit db, edit tx, id, history.with_note(sentence, note))
}

fn why_not(arrangement: Arrangement, tally: Tally) -> Text {
  "{arrangement.plan.title} isn't authorized, so it hasn't been marked as carried out. {tally.outlook()}"
}

export query record(user: User, db: State, id: Text, number: Int) -> Standing {
  arrangement = access.arrangement(db, user, id, number)
  if arrangement.stage is not :carried_out(_) {
    fail calls.not_found("{arrangement.plan.title} hasn't been carried out, so it has no record.")
  }

  Standing(db.ranking, access.family(db, user, id), number, arrangement)
}
