// The store's rules on a family's deceased and its relatives.
part of state

fn rules_on_families(before: State, after: State, edit tx: saved_state.Tx) {
  files_stay = after.families.all_changes(before.families, (_, _, now) => now is not none)
  kept_files = tx.keeps_rule("no file is removed", files_stay)
  proved require kept_files

  is_director = is_by_director(tx)
  relatives_stay = all_edited_families(before, after, (id, was, now) => {
    was.relatives == now.relatives or is_director or before.keeps_relatives(id, was, now)
  })

  kept_relatives = tx.keeps_rule(
    "only a director removes a relative, moves one down, or renames one who has answered",
    relatives_stay,
  )
  proved require kept_relatives

  sought_names_stay = all_edited_families(before, after, (id, was, now) => {
    was.relatives == now.relatives
      or is_director
      or keeps_sought_names(before.searches_of(id), was.relatives, now.relatives)
  })

  kept_sought_names =
    tx.keeps_rule("only a director renames someone with an attempt logged", sought_names_stay)
  proved require kept_sought_names

  removals_are_noted =
    all_edited_families(before, after, (_, was, now) => remembers_everyone(was, now))
  kept_removals = tx.keeps_rule("whoever is removed is remembered by name", removals_are_noted)
  proved require kept_removals

  death_stays = all_edited_families(before, after, (id, was, now) => {
    (was.deceased.name == now.deceased.name and was.deceased.died_on == now.deceased.died_on)
      or is_director
      or (not before.holds_any_answer(id) and before.searches_of(id).by_relative.is_empty())
  })

  kept_death = tx.keeps_rule(
    "only a director changes who has died, once there's an answer or an attempt",
    death_stays,
  )
  proved require kept_death
}

fn invariant_on_families(before: State, after: State, edit checks: saved_state.Checks) {
  State { ranking, families, .. } = after
  all_ranked = if ranking == before.ranking {
    families.all_new_values(
      before.families,
      row => peek(row).relatives,
      relatives => are_ranked(ranking, relatives),
    )
  } else {
    families.all().values().all(row => are_ranked(ranking, peek(row).relatives))
  }

  checks.guard_rule("every relative has a place in the ranking", all_ranked)
}

// Tests each family that was edited, given its id and how it was before and after.
fn all_edited_families(
  before: State,
  after: State,
  holds: fn(Str, Family, Family) -> Bool,
) -> Bool {
  after.families.all_changes(before.families, (id, was, now) => {
    (some(earlier), some(later)) = (was, now) else return true
    holds(id, peek(earlier), peek(later))
  })
}

// Everyone is still listed, no further down, and under the same name if they've answered anything.
fn State.keeps_relatives(self, family_id: Str, was: Family, now: Family) -> Bool {
  claim result == @still_lists(family_id, was.relatives, now.relatives)

  for earlier in was.relatives {
    if now.relatives.any(
      later => @is_no_further_down(earlier, later) and later.person.name == earlier.person.name
    ) {
      continue
    }

    is_renamed = now.relatives.any(later => @is_no_further_down(earlier, later))
    if not is_renamed or @holds_answer_from(family_id, earlier.id) { return false }
  }

  true
}

fn State.is_no_further_down(self, earlier: Relative, later: Relative) -> Bool {
  later.id == earlier.id and rank_of(@ranking, later.person) <= rank_of(@ranking, earlier.person)
}

fn State.holds_answer_from(self, family_id: Str, relative_id: Str) -> Bool {
  claim result == @has_answered(family_id, relative_id)

  for row in @arrangements.all().under(family_id) {
    invariant every number: Int {
      _rest.rows_left().has((family_id, number))
        or @answer_at(family_id, number, relative_id) is none
    }

    if peek(row.value()).answers.has(relative_id) {
      prove @arrangement_at(family_id, row.key().1) is some(asked)
        and asked.answers.has(relative_id)
      return true
    }
  }

  false
}

// Everyone who has had an attempt logged has the name that they had.
pub fn keeps_sought_names(searches: Searches, was: [Relative], now: [Relative]) -> Bool {
  was.all(earlier => {
    not searches.by_relative.has(earlier.id)
      or now.any(later => later.id == earlier.id and later.person.name == earlier.person.name)
  })
}

// Everyone who was listed still is, or has a removal under the name that they had. No removal is
// dropped or altered.
pub fn remembers_everyone(was: Family, now: Family) -> Bool {
  was.removals.all(removal => now.removals.has(removal)) and was.relatives.all(earlier => {
    now.relatives.any(later => later.id == earlier.id)
      or now.removals.any(it => it.relative_id == earlier.id and it.name == earlier.person.name)
  })
}

fn State.holds_any_answer(self, family_id: Str) -> Bool {
  claim result == @is_answered(family_id)

  for row in @arrangements.all().under(family_id) {
    invariant every number: Int {
      if @arrangement_at(family_id, number) is some(asked) {
        _rest.rows_left().has((family_id, number)) or asked.answers.is_empty()
      }
    }

    if not peek(row.value()).answers.is_empty() {
      prove @arrangement_at(family_id, row.key().1) is some(asked) and not asked.answers.is_empty()
      return true
    }
  }

  false
}

fn are_ranked(ranking: [Kinship], relatives: [Relative]) -> Bool {
  relatives.all(relative => kinship.is_ranked(ranking, relative.person))
}
