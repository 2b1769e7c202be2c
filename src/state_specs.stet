// The words in which claims describe the saved rows.
part of state

pub spec fn State.family_at(self, id: Str) -> Family? { peek(try @families.row(id)) }

pub spec fn State.arrangement_at(self, family_id: Str, number: Int) -> Arrangement? {
  peek(try @arrangements.row((family_id, number)))
}

pub spec fn State.searches_at(self, family_id: Str) -> Searches {
  if @searches.row(family_id) is some(sealed) { peek(sealed) } else { Searches {} }
}

pub spec fn State.answer_at(self, family_id: Str, number: Int, relative_id: Str) -> Answer? {
  (try @arrangement_at(family_id, number)).answers.get(relative_id)
}

pub spec fn State.line_at(self, family_id: Str, key: Str) -> Remark? {
  peek(try @history.row((family_id, key))).remark
}

pub spec fn State.replacements_at(self, family_id: Str, number: Int) -> [Replacement] {
  if @arrangement_at(family_id, number) is some(asked) { asked.replacements } else { [] }
}

pub spec fn State.progress_at(self, family_id: Str, number: Int) -> Progress? {
  @arrangement_at(family_id, number)?.progress
}

pub spec fn State.is_open(self, family_id: Str, number: Int) -> Bool {
  @arrangement_at(family_id, number) is some(asked) and asked.stage is :open
}

// The arrangement is open, and has "Can't be reached" saved as this relative's answer.
pub spec fn State.is_out_of_reach(self, family_id: Str, number: Int, relative_id: Str) -> Bool {
  @is_open(family_id, number) and @answer_at(family_id, number, relative_id)?.stance == :unreachable
}

// A relative's answer as it counts, which it may do as "Can't be reached" if they're passed over.
pub spec fn State.counted_at(self, family_id: Str, number: Int, relative_id: Str) -> Answer? {
  asked = try @arrangement_at(family_id, number)
  absences.counted(@searches_at(family_id), number, asked.answers).get(relative_id)
}

// They have no search, aren't passed over, and count as unreachable about nothing that's open.
pub spec fn State.is_in_touch(self, family_id: Str, relative_id: Str) -> Bool {
  @searches_at(family_id).of(relative_id).has_ended() and every number: Int {
    if @is_open(family_id, number) {
      @counted_at(family_id, number, relative_id)?.stance != :unreachable
    }
  }
}

// No search has changed but this relative's.
pub spec fn State.keeps_other_searches(
  self,
  before: State,
  family_id: Str,
  relative_id: Str,
) -> Bool {
  @searches.differs_only_at(before.searches, family_id) and every other: Text {
    other == relative_id
      or identical(
        @searches_at(family_id).by_relative.get(other),
        before.searches_at(family_id).by_relative.get(other),
      )
  }
}

pub spec fn State.has_majority(self, family_id: Str, number: Int) -> Bool {
  @family_at(family_id) is some(family)
    and @arrangement_at(family_id, number) is some(asked)
    and entitlement.has_majority(
      @ranking,
      family.relatives,
      absences.counted(@searches_at(family_id), number, asked.answers),
    )
}

// This includes an answer to something that's been withdrawn or carried out.
pub spec fn State.has_answered(self, family_id: Str, relative_id: Str) -> Bool {
  any number: Int {
    @arrangement_at(family_id, number) is some(asked) and asked.answers.has(relative_id)
  }
}

// The same for anyone in the family.
pub spec fn State.is_answered(self, family_id: Str) -> Bool {
  any number: Int {
    @arrangement_at(family_id, number) is some(asked) and not asked.answers.is_empty()
  }
}

pub spec fn State.has_told_of_withdrawn(self, told: [EarlierObjection], family_id: Str) -> Bool {
  every number: Int {
    if @arrangement_at(family_id, number) is some(asked) and asked.stage is :withdrawn(_) {
      tells_of_all(told, asked)
    }
  }
}

pub spec fn State.still_lists(self, family_id: Str, was: [Relative], now: [Relative]) -> Bool {
  every earlier in was {
    any later in now {
      later.id == earlier.id
        and rank_of(@ranking, later.person) <= rank_of(@ranking, earlier.person)
        and (later.person.name == earlier.person.name or not @has_answered(family_id, earlier.id))
    }
  }
}

// ## What the loops that edit several rows leave alone

// Only this family's open arrangements have been edited, and not their plans or their stages.
pub spec fn State.keeps_plans_and_stages(self, before: State, family_id: Str) -> Bool {
  every key: (Text, Int) {
    identical(@arrangements.row(key), before.arrangements.row(key))
      or (key.0 == family_id and @is_still_open(before, key))
  }
}

// The same for any number of families, each of which has a new line of history.
pub spec fn State.is_only_reviewed(self, before: State) -> Bool {
  every key: (Text, Int) {
    identical(@arrangements.row(key), before.arrangements.row(key))
      or (@line_count(key.0) > before.line_count(key.0) and @is_still_open(before, key))
  }
}

pub spec fn State.keeps_answers(self, before: State) -> Bool {
  every key: (Text, Int) {
    identical(@arrangement_at(key.0, key.1)?.answers, before.arrangement_at(key.0, key.1)?.answers)
  }
}

// The relative's answer to each of those arrangements is now this, and no other has changed.
pub spec fn State.has_just_recorded(
  self,
  before: State,
  family_id: Str,
  numbers: [Int],
  relative_id: Str,
  answer: Answer,
) -> Bool {
  every key: (Text, Int) {
    every whose: Text {
      is_named = key.0 == family_id and numbers.has(key.1) and whose == relative_id
      @answer_at(key.0, key.1, whose)
        == if is_named { some(answer) } else { before.answer_at(key.0, key.1, whose) }
    }
  }
}

pub spec fn State.only_adds_lines_by(self, before: State, user_id: Str, now: Moment) -> Bool {
  every key: (Text, Text) {
    identical(@history.row(key), before.history.row(key))
      or (before.history.row(key) is none
        and @history.row(key) is some(line)
        and peek(line).user_id == user_id
        and peek(line).remark.stamp == Stamp { name: before.names.row(user_id) else "", at: now }
        and is_timely(peek(line).remark.attempt?.given_time, now))
  }
}

// The family's history has a new line, with this stamp, that keeps this of an attempt.
pub spec fn State.has_just_written(
  self,
  before: State,
  family_id: Str,
  stamp: Stamp,
  attempt: LoggedAttempt?,
) -> Bool {
  any key: Text {
    before.line_at(family_id, key) is none
      and @line_at(family_id, key) is some(line)
      and line.stamp == stamp
      and line.attempt == attempt
  }
}

pub spec fn State.has_no_fewer_lines(self, before: State) -> Bool {
  every id: Text { @line_count(id) >= before.line_count(id) }
}

spec fn State.is_still_open(self, before: State, key: (Text, Int)) -> Bool {
  before.arrangements.row(key) is some(was)
    and @arrangements.row(key) is some(now)
    and peek(was).stage is :open
    and peek(now).stage is :open
    and identical(peek(now).plan, peek(was).plan)
    and (peek(now).had_early_passing or not peek(was).had_early_passing)
}

pub spec fn State.line_count(self, family_id: Str) -> Int { @history.count_in(:under(family_id)) }
