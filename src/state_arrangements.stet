// The store's rules on an arrangement's wording and its answers.
part of state

fn rules_on_arrangements(before: State, after: State, edit tx: saved_state.Tx, stamp: Stamp) {
  State { arrangements, .. } = after

  only_open = arrangements.all_old_rows(before.arrangements, row => peek(row).stage is :open)
  kept_closed = tx.keeps_rule("what's been carried out or withdrawn never changes", only_open)
  proved require kept_closed

  wording_is_fixed = arrangements.all_changes(before.arrangements, (_, was, now) => {
    earlier = was else return true
    now is some(later) and keeps_wording(peek(earlier), peek(later))
  })

  kept_wording = tx.keeps_rule(
    "no arrangement is removed, or reworded once its wording is fixed",
    wording_is_fixed,
  )
  proved require kept_wording

  answers_are_true = arrangements.all_changes(before.arrangements, (key, was, now) => {
    later = now else return true
    earlier = was else return peek(later).answers.is_empty()
    if peek(earlier).answers == peek(later).answers { return true }
    before.permits_answers(key.0, peek(earlier).answers, peek(later).answers, stamp)
  })

  kept_answers = tx.keeps_rule(
    "no answer is dropped, and a new one is signed and from a listed relative",
    answers_are_true,
  )
  proved require kept_answers
}

fn keeps_wording(was: Arrangement, now: Arrangement) -> Bool {
  is_same = now.plan.title == was.plan.title and now.plan.details == was.plan.details
  if was.had_early_passing {
    is_same and now.had_early_passing
  } else {
    is_same or was.answers.is_empty()
  }
}

fn State.permits_answers(self, family_id: Str, was: Answers, now: Answers, stamp: Stamp) -> Bool {
  was.all((relative_id, _) => now.has(relative_id)) and now.all((relative_id, answer) => {
    was.get(relative_id) == answer or (answer.stamp == stamp and @lists(family_id, relative_id))
  })
}

fn State.lists(self, family_id: Str, relative_id: Str) -> Bool {
  family = @families.get(family_id) else return false
  peek(family).relatives.any(relative => relative.id == relative_id)
}
