// The store's rules on carrying something out, and on the record that this fixes.
part of state

fn rules_on_records(before: State, after: State, edit tx: saved_state.Tx, stamp: Stamp) {
  State { families, arrangements, .. } = after

  // Earlier releases let some twins in. Their file still works, up to the step that can't be
  // undone.
  counts_each_once = arrangements.all_changes(before.arrangements, (key, _, now) => {
    (some(later), some(family)) = (now, families.get(key.0)) else return true
    peek(later).stage is not :carried_out(_) or twins.adds_none([], peek(family).relatives)
  })

  tx.guard_rule(
    "nothing is carried out while someone is listed twice",
    counts_each_once,
    message: "Someone is listed twice in this family, and each person counts once. Remove or rename one of them first.",
  )

  by_director = arrangements.all_new_values(
    before.arrangements,
    row => peek(row).stage is :carried_out(_),
    is_carried_out => not is_carried_out or is_by_director(tx),
  )
  kept_by_director = tx.keeps_rule("only a director marks something as carried out", by_director)
  proved require kept_by_director

  was_authorized = arrangements.all_changes(before.arrangements, (key, _, now) => {
    later = now else return true
    after.has_true_record(key.0, key.1, peek(later), stamp)
  })

  kept_authorized =
    tx.keeps_rule("nothing is carried out without a true record of a majority", was_authorized)
  proved require kept_authorized

  objections_are_told = arrangements.all_changes(before.arrangements, (key, _, now) => {
    later = now else return true
    before.hides_no_objection(key.0, peek(later))
  })

  kept_objections = tx.keeps_rule("no record leaves out an objection", objections_are_told)
  proved require kept_objections
}

// If it's carried out, its record has to show the whole family as it is now, with a majority of
// those entitled and the grounds for each passing over, and say who is marking it and when.
pub fn State.has_true_record(
  self,
  family_id: Str,
  number: Int,
  arrangement: Arrangement,
  stamp: Stamp,
) -> Bool {
  :carried_out(record) = arrangement.stage else return true
  family = @families.get(family_id) else return false
  searches = @searches_of(family_id)
  answers = absences.counted(searches, number, arrangement.answers)
  tally = entitlement.tally(@ranking, peek(family).relatives, answers)
  record.deceased == peek(family).deceased
    and record.tally == tally
    and record.tally.verdict() is :authorized
    and record.remark.stamp == stamp
    and absences.are_explained(record.absences, peek(family).relatives, answers)
}

// If it's carried out, its record tells of each objection that the tally doesn't show, whether to
// it or to something withdrawn.
pub fn State.hides_no_objection(self, family_id: Str, arrangement: Arrangement) -> Bool {
  :carried_out(record) = arrangement.stage else return true
  family = @families.get(family_id) else return false
  told = record.earlier_objections
  tells_of_own(told, peek(family), arrangement) and @tells_of_withdrawn(told, family_id)
}

fn State.tells_of_withdrawn(self, told: [EarlierObjection], family_id: Str) -> Bool {
  claim result == @has_told_of_withdrawn(told, family_id)

  for row in @arrangements.all().under(family_id) {
    invariant every number: Int {
      if @arrangement_at(family_id, number) is some(asked) and asked.stage is :withdrawn(_) {
        _rest.rows_left().has((family_id, number)) or tells_of_all(told, asked)
      }
    }

    sealed = row.value()
    if peek(sealed).stage is :withdrawn(_) and not tells_of_all(told, peek(sealed)) {
      prove identical(@arrangement_at(family_id, row.key().1), some(peek(sealed)))
      return false
    }
  }

  true
}
