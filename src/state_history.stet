// The store's rules on each family's history.
part of state

fn rules_on_history(before: State, after: State, edit tx: saved_state.Tx, stamp: Stamp) {
  State { families, arrangements, searches, history, .. } = after

  is_written = families.all_changes(before.families, (id, _, _) => after.has_news_of(id, before))
    and arrangements.all_changes(
      before.arrangements,
      (key, _, _) => after.has_news_of(key.0, before),
    )
    and searches.all_changes(before.searches, (id, _, _) => after.has_news_of(id, before))
  kept_written = tx.keeps_rule("every change to a file is written in its history", is_written)
  proved require kept_written

  is_signed = history.all_changes(before.history, (_, _, now) => {
    line = now else return true
    peek(line).user_id == tx.user_id and peek(line).remark.stamp == stamp
  })

  kept_signed = tx.keeps_rule("nobody writes history in someone else's name", is_signed)
  proved require kept_signed

  history_is_fixed = history.all_old_rows(before.history, _ => false)
  kept_history = tx.keeps_rule("the history is never changed", history_is_fixed)
  proved require kept_history
}

fn State.has_news_of(self, family_id: Str, before: State) -> Bool {
  @history.count_under(family_id) > before.history.count_under(family_id)
}
