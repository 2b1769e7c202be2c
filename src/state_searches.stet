// The store's rules on searches, the times of attempts, and passing someone over.
part of state

fn rules_on_searches(before: State, after: State, edit tx: saved_state.Tx, stamp: Stamp) {
  State { searches, history, .. } = after

  searches_are_true = searches.all_changes(before.searches, (id, _, now) => {
    now is some(later) and keeps_searches(before.searches_of(id), peek(later), stamp)
  })

  kept_searches =
    tx.keeps_rule("a search gains one signed attempt at a time, or ends whole", searches_are_true)
  proved require kept_searches

  // This covers the attempts that are in no search, too.
  attempts_are_timely = history.all_changes(before.history, (_, _, now) => {
    line = now else return true
    is_timely(peek(line).remark.attempt?.given_time, tx.now)
  })

  kept_timely = tx.keeps_rule(
    "an attempt is dated within the 168 hours before it's logged",
    attempts_are_timely,
  )
  proved require kept_timely

  director: Stamp? = if is_by_director(tx) { stamp } else { none }
  passings_are_due = searches.all_changes(before.searches, (id, _, now) => {
    later = now else return true
    after.permits_passings(id, before.searches_of(id), peek(later), director)
  })

  kept_passings = tx.keeps_rule(
    "only a director passes someone over, on a complete search or early for one arrangement",
    passings_are_due,
  )
  proved require kept_passings
}

fn State.searches_of(self, family_id: Str) -> Searches {
  claim identical(result, @searches_at(family_id))

  sealed = @searches.get(family_id) else return Searches {}
  peek(sealed)
}

// Nobody's first attempt is forgotten, and each search either goes on or ends whole.
pub fn keeps_searches(was: Searches, now: Searches, stamp: Stamp) -> Bool {
  was.by_relative.all((relative_id, _) => now.by_relative.has(relative_id))
    and now.by_relative.all((relative_id, search) => {
      search.has_ended() or goes_on(was.of(relative_id), search, stamp)
    })
}

// Its attempts and passings over are all still there, and it has at most one new attempt, which is
// signed and written up in time.
pub fn goes_on(was: Search, now: Search, stamp: Stamp) -> Bool {
  count = was.attempts.size
  has_one_more = now.attempts.size == count + 1
    and now.attempts[..count] == was.attempts
    and now.attempts[count].stamp == stamp
    and is_timely(now.attempts[count].given_time, stamp.at)
  (now.attempts == was.attempts or has_one_more)
    and (was.in_full is none or now.in_full == was.in_full)
    and was.early.all((number, reason) => now.early.get(number) == reason)
}

// This mustn't call dating.stet, as the mutation does, or one slip there would get past both.
pub fn is_timely(given_time: Moment?, logged_at: Moment) -> Bool {
  made_at = given_time else return true
  0s <= logged_at - made_at <= 168h
}

// Each new passing over is signed by a director, on a search that allows it. `director` is the
// stamp of whoever is making the change, if they're one.
pub fn State.permits_passings(
  self,
  family_id: Str,
  was: Searches,
  now: Searches,
  director: Stamp?,
) -> Bool {
  now.by_relative.all(
    (relative_id, search) => @permits_passing(family_id, was.of(relative_id), search, director)
  )
}

// The same for one relative's search.
pub fn State.permits_passing(
  self,
  family_id: Str,
  was: Search,
  now: Search,
  director: Stamp?,
) -> Bool {
  in_full_is_due = now.in_full is none
    or now.in_full == was.in_full
    or (now.in_full?.stamp == director and @standard.is_met_by(now.attempts))
  in_full_is_due and now.early.all((number, reason) => {
    was.early.get(number) == reason
      or (director == reason.stamp
        and not now.attempts.is_empty()
        and @is_fixed_by_early_passing(family_id, number))
  })
}

// It's open, and an early passing over has fixed its wording.
pub fn State.is_fixed_by_early_passing(self, family_id: Str, number: Int) -> Bool {
  sealed = @arrangements.get((family_id, number)) else return false
  peek(sealed).stage is :open and peek(sealed).had_early_passing
}
