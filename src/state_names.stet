// The store's rules on names: who sets one, that it can be read, and that nobody is listed twice.
part of state

fn rules_on_names(before: State, after: State, edit tx: saved_state.Tx) {
  State { names, ranking, families, arrangements, .. } = after

  only_own_name = names.all_changes(before.names, (member_id, _, _) => member_id == tx.user_id)
  tx.guard_rule("only a director can set someone else's name", only_own_name or is_by_director(tx))

  has_no_new_twin = all_saved_relatives(before, after, twins.adds_none)
  tx.guard_rule("nobody is listed twice in a family", has_no_new_twin)

  are_legible = names.all_new_values(before.names, name => name, name => is_legible(name))
    and ranking.all(kind => before.ranking.has(kind) or is_legible(kind.name))
    and families.all_new_values(
      before.families,
      row => peek(row).deceased.name,
      name => is_legible(name),
    )
    and all_saved_relatives(before, after, adds_only_legible)
    and arrangements.all_new_values(
      before.arrangements,
      row => peek(row).plan.title,
      title => is_legible(title),
    )

  kept_legible = tx.keeps_rule("a new or changed name has a visible letter or digit", are_legible)
  proved require kept_legible
}

fn invariant_on_names(before: State, after: State, edit checks: saved_state.Checks) {
  listed_once = after.families.all_new_values(
    before.families,
    row => peek(row).relatives,
    relatives => twins.are_distinct(relatives),
  )
  checks.guard_rule("nobody is listed twice in a family", listed_once)
}

// Tests each new or edited family, given its relatives before and after. A new one had none.
fn all_saved_relatives(
  before: State,
  after: State,
  holds: fn([Relative], [Relative]) -> Bool,
) -> Bool {
  after.families.all_changes(before.families, (_, was, now) => {
    later = now else return true
    earlier = was else return holds([], peek(later).relatives)
    holds(peek(earlier).relatives, peek(later).relatives)
  })
}

pub fn adds_only_legible(was: [Relative], now: [Relative]) -> Bool {
  now.all(later => {
    is_legible(later.person.name)
      or was.any(earlier => earlier.id == later.id and earlier.person.name == later.person.name)
  })
}
