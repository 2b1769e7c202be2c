// What the server saves, and the rules that it follows. Rows are held in memory, and each change is
// synced to a log on disk before the reply is sent.
part state_searches
part state_specs

import server/members
import server/private_rows { Private }
import server/saved_state
import server/store
import ../share/consent { Answer, Stamp }
import ./absences
import ./book {
  Answers, Arrangement, EarlierObjection, Entry, Family, LoggedAttempt, Progress, Relative, Remark,
  Replacement, Search, Searches, Standard,
}
import ./disclosure { tells_of_all, tells_of_own }
import ./entitlement
import ./kinship { Kinship, rank_of, usual_ranking }
import ./naming { is_legible }
import ./roles { Role }
import ./twins

// An account's name as it's saved. A new one comes in as a `book.Name`, which allows a little less.
pub type UserName = Text
  where not it.is_blank() and it.char_count() <= 100, "Enter a name of up to 100 characters."

// The owner of every private row. The staff share one book.
pub const funeral_home = "funeral home"

pub type State {
  // By user id. Show these to others, and not email addresses.
  pub names: store.Table<Text, UserName> = store.Table(),
  pub ranking: List<Kinship> = usual_ranking,
  pub standard: Standard = Standard {},
  pub families: store.Table<Text, Private<Family>> = store.Table(),  // by id

  // Other modules edit these through `put_arrangement` and `put_answer`.
  pub readonly arrangements: Arrangements = store.Table(),

  // By the family's id. A family has no row until its first attempt is logged.
  pub searches: store.Table<Text, Private<Searches>> = store.Table(),

  // By the family's id, and then in the order that they were written.
  pub history: store.Table<(Text, Text), Private<Entry>> = store.Table(),
}

pub State is store.Tables

// By the family's id and a number, which counts from 0 in each family.
pub type Arrangements =
  store.Table<(Text, Int), Private<Arrangement>, store.InMemory, ArrangementIndexes>

// Finds the open arrangements by their family's id, without reading years of closed ones.
pub data ArrangementIndexes { open: store.Index<Text> }

pub ArrangementIndexes is store.Indexes<(Text, Int), Private<Arrangement>> {
  fn add_keys(edit self, key: (Text, Int), row: Private<Arrangement>) {
    if row.read_for_index(@open).stage is :open { @open.add(key.0) }
  }
}

pub fn State.put_family(edit self, id: Str, take family: Family) {
  @families.put(id, Private(funeral_home, family))
}

pub fn State.put_searches(edit self, family_id: Str, take searches: Searches) {
  @searches.put(family_id, Private(funeral_home, searches))
}

// Every caller has to prove that it leaves the answers and the replaced objections alone, so a new
// arrangement has none.
pub fn State.put_arrangement(
  edit self,
  family_id: Str,
  number: Int,
  take arrangement: Arrangement,
) {
  proved require every relative_id: Text {
    arrangement.answers.get(relative_id) == @answer_at(family_id, number, relative_id)
  }

  proved require arrangement.replacements == @replacements_at(family_id, number)

  @arrangements.put((family_id, number), Private(funeral_home, arrangement))
}

// The only way to change an answer. `asked` is the arrangement as it's saved.
pub fn State.put_answer(
  edit self,
  family_id: Str,
  number: Int,
  take asked: Arrangement,
  relative_id: Str,
  answer: Answer,
) {
  proved require identical(@arrangement_at(family_id, number), some(asked))

  // An answer leaves the relative their say, unless they give it up themselves.
  proved require answer.stance.keeps_place or answer.stance is :steps_aside

  // An objection is kept if another kind of answer replaces it, and so are those kept before.
  claim if (old self).answer_at(family_id, number, relative_id) is some(objection)
      and objection.stance is :objects
      and answer.stance is not :objects {
    @replacements_at(family_id, number)
      == (old self).replacements_at(family_id, number)
        + [Replacement { relative_id, objection, answer }]
  } else {
    @replacements_at(family_id, number) == (old self).replacements_at(family_id, number)
  }

  if asked.answers.get(relative_id) is some(earlier)
      and earlier.stance is :objects
      and answer.stance is not :objects {
    asked.replacements.push(Replacement { relative_id, objection: earlier, answer })
  }

  asked.answers[relative_id] = answer
  @arrangements.put((family_id, number), Private(funeral_home, asked))
}

pub const database = saved_state.Database<State>.new()

// Users sign in with an email address that they've shown is theirs. Their session is in a cookie.
pub const store_options: saved_state.Options = saved_state.Options {
  members: members.Options {
    token_transport: :cookie,
    names: :confirmed_emails,
    // So that a director who leaves can be removed by another.
    top_role: Role.director.rank(),
  },
}

pub State is saved_state.Stored {
  keeps_members = true
  keeps_jobs = true
  staff_role = Role.staff.rank()  // The lowest rank for an export that takes `Staff`.

  // This runs after every change, whichever mutation, job or sign-up made it. If a rule is broken,
  // nothing is saved. Each `proved require` shows that no mutation can break its rule.
  fn rules(before: State, after: State, edit tx: saved_state.Tx) {
    // A new table won't compile until it's listed here. Give it a rule, or write `name: _`.
    State { names, ranking, standard, families, arrangements, searches, history } = after

    only_own_name = names.all_changes(before.names, (member_id, _, _) => member_id == tx.user_id)
    tx.guard_rule(
      "only a director can set someone else's name",
      only_own_name or tx.role >= Role.director.rank(),
    )

    has_no_new_twin = families.all_changes(before.families, (_, was, now) => {
      later = now else return true
      earlier = was else return twins.adds_none([], peek(later).relatives)
      twins.adds_none(peek(earlier).relatives, peek(later).relatives)
    })

    tx.guard_rule("nobody is listed twice in a family", has_no_new_twin)

    // Earlier releases let some twins in. Their file still works, up to the step that can't be
    // undone.
    counts_each_once = arrangements.all_changes(before.arrangements, (key, _, now) => {
      (some(later), some(family)) = (now, families.get(key.0)) else return true
      peek(later).stage is not :carried_out(_) or twins.adds_none([], peek(family).relatives)
    })

    tx.guard_rule(
      "nothing is carried out while someone is listed twice",
      counts_each_once,
      message: "Someone is listed twice in this family, and each person counts once. Remove or rename one of them first.",
    )

    are_legible = names.all_new_values(before.names, name => name, name => is_legible(name))
      and ranking.all(kind => before.ranking.has(kind) or is_legible(kind.name))
      and families.all_new_values(
        before.families,
        row => peek(row).deceased.name,
        name => is_legible(name),
      )
      and families.all_changes(before.families, (_, was, now) => {
        later = now else return true
        earlier = was else return adds_only_legible([], peek(later).relatives)
        adds_only_legible(peek(earlier).relatives, peek(later).relatives)
      })
      and arrangements.all_new_values(
        before.arrangements,
        row => peek(row).plan.title,
        title => is_legible(title),
      )

    kept_legible = tx.keeps_rule("a new or changed name has a visible letter or digit", are_legible)
    proved require kept_legible

    may_rank = ranking == before.ranking or tx.role >= Role.director.rank()
    kept_ranking = tx.keeps_rule("only a director can change the ranking", may_rank)
    proved require kept_ranking

    may_set_standard = standard == before.standard or tx.role >= Role.director.rank()
    kept_standard = tx.keeps_rule("only a director can change the standard", may_set_standard)
    proved require kept_standard

    is_staff = tx.role >= Role.staff.rank()
    by_staff = families.all_changes(before.families, (_, _, _) => is_staff)
      and arrangements.all_changes(before.arrangements, (_, _, _) => is_staff)
      and searches.all_changes(before.searches, (_, _, _) => is_staff)
    kept_by_staff = tx.keeps_rule("only staff can change a family's file", by_staff)
    proved require kept_by_staff

    files_stay = families.all_changes(before.families, (_, _, now) => now is not none)
    kept_files = tx.keeps_rule("no file is removed", files_stay)
    proved require kept_files

    relatives_stay = families.all_changes(before.families, (id, was, now) => {
      (some(earlier), some(later)) = (was, now) else return true
      if peek(earlier).relatives == peek(later).relatives { return true }
      tx.role >= Role.director.rank() or before.keeps_relatives(id, peek(earlier), peek(later))
    })

    kept_relatives = tx.keeps_rule(
      "only a director removes a relative, moves one down, or renames one who has answered",
      relatives_stay,
    )
    proved require kept_relatives

    sought_names_stay = families.all_changes(before.families, (id, was, now) => {
      (some(earlier), some(later)) = (was, now) else return true
      if peek(earlier).relatives == peek(later).relatives { return true }
      tx.role >= Role.director.rank()
        or keeps_sought_names(
          before.searches_of(id),
          peek(earlier).relatives,
          peek(later).relatives,
        )
    })

    kept_sought_names =
      tx.keeps_rule("only a director renames someone with an attempt logged", sought_names_stay)
    proved require kept_sought_names

    removals_are_noted = families.all_changes(before.families, (_, was, now) => {
      (some(earlier), some(later)) = (was, now) else return true
      remembers_everyone(peek(earlier), peek(later))
    })

    kept_removals = tx.keeps_rule("whoever is removed is remembered by name", removals_are_noted)
    proved require kept_removals

    death_stays = families.all_changes(before.families, (id, was, now) => {
      (some(earlier), some(later)) = (was, now) else return true
      (asked_about, deceased) = (peek(earlier).deceased, peek(later).deceased)
      if asked_about.name == deceased.name and asked_about.died_on == deceased.died_on {
        return true
      }

      tx.role >= Role.director.rank()
        or (not before.holds_any_answer(id) and before.searches_of(id).by_relative.is_empty())
    })

    kept_death = tx.keeps_rule(
      "only a director changes who has died, once there's an answer or an attempt",
      death_stays,
    )
    proved require kept_death

    by_director = arrangements.all_new_values(
      before.arrangements,
      row => peek(row).stage is :carried_out(_),
      is_carried_out => not is_carried_out or tx.role >= Role.director.rank(),
    )
    kept_by_director = tx.keeps_rule("only a director marks something as carried out", by_director)
    proved require kept_by_director

    stamp = Stamp { name: before.names.get(tx.user_id) else "", at: tx.now }
    was_authorized = arrangements.all_changes(before.arrangements, (key, _, now) => {
      later = now else return true
      after.has_true_record(key.0, key.1, peek(later), stamp)
    })

    kept_authorized =
      tx.keeps_rule("nothing is carried out without a true record of a majority", was_authorized)
    proved require kept_authorized

    objections_are_told = arrangements.all_changes(before.arrangements, (key, _, now) => {
      later = now else return true
      before.hides_no_objection(key.0, peek(later))
    })

    kept_objections = tx.keeps_rule("no record leaves out an objection", objections_are_told)
    proved require kept_objections

    only_open = arrangements.all_old_rows(before.arrangements, row => peek(row).stage is :open)
    kept_closed = tx.keeps_rule("what's been carried out or withdrawn never changes", only_open)
    proved require kept_closed

    wording_is_fixed = arrangements.all_changes(before.arrangements, (_, was, now) => {
      earlier = was else return true
      now is some(later) and keeps_wording(peek(earlier), peek(later))
    })

    kept_wording = tx.keeps_rule(
      "no arrangement is removed, or reworded once its wording is fixed",
      wording_is_fixed,
    )
    proved require kept_wording

    answers_are_true = arrangements.all_changes(before.arrangements, (key, was, now) => {
      later = now else return true
      earlier = was else return peek(later).answers.is_empty()
      if peek(earlier).answers == peek(later).answers { return true }
      before.permits_answers(key.0, peek(earlier).answers, peek(later).answers, stamp)
    })

    kept_answers = tx.keeps_rule(
      "no answer is dropped, and a new one is signed and from a listed relative",
      answers_are_true,
    )
    proved require kept_answers

    searches_are_true = searches.all_changes(before.searches, (id, _, now) => {
      now is some(later) and keeps_searches(before.searches_of(id), peek(later), stamp)
    })

    kept_searches =
      tx.keeps_rule("a search gains one signed attempt at a time, or ends whole", searches_are_true)
    proved require kept_searches

    director: Stamp? = if tx.role >= Role.director.rank() { stamp } else { none }
    passings_are_due = searches.all_changes(before.searches, (id, _, now) => {
      later = now else return true
      after.permits_passings(id, before.searches_of(id), peek(later), director)
    })

    kept_passings = tx.keeps_rule(
      "only a director passes someone over, on a complete search or early for one arrangement",
      passings_are_due,
    )
    proved require kept_passings

    is_written = families.all_changes(before.families, (id, _, _) => after.has_news_of(id, before))
      and arrangements.all_changes(
        before.arrangements,
        (key, _, _) => after.has_news_of(key.0, before),
      )
      and searches.all_changes(before.searches, (id, _, _) => after.has_news_of(id, before))
    kept_written = tx.keeps_rule("every change to a file is written in its history", is_written)
    proved require kept_written

    is_signed = history.all_changes(before.history, (_, _, now) => {
      line = now else return true
      peek(line).user_id == tx.user_id and peek(line).remark.stamp == stamp
    })

    kept_signed = tx.keeps_rule("nobody writes history in someone else's name", is_signed)
    proved require kept_signed

    // This covers the attempts that are in no search, too.
    attempts_are_timely = history.all_changes(before.history, (_, _, now) => {
      line = now else return true
      is_timely(peek(line).remark.attempt?.given_time, tx.now)
    })

    kept_timely = tx.keeps_rule(
      "an attempt is dated within the 168 hours before it's logged",
      attempts_are_timely,
    )
    proved require kept_timely

    history_is_fixed = history.all_old_rows(before.history, _ => false)
    kept_history = tx.keeps_rule("the history is never changed", history_is_fixed)
    proved require kept_history
  }

  // These are checked after every change, and on all the saved rows when a new release starts.
  fn invariants(before: State, after: State, edit checks: saved_state.Checks) {
    State { ranking, families, .. } = after
    listed_once = families.all_new_values(
      before.families,
      row => peek(row).relatives,
      relatives => twins.are_distinct(relatives),
    )
    checks.guard_rule("nobody is listed twice in a family", listed_once)

    all_ranked = if ranking == before.ranking {
      families.all_new_values(
        before.families,
        row => peek(row).relatives,
        relatives => are_ranked(ranking, relatives),
      )
    } else {
      families.all().values().all(row => are_ranked(ranking, peek(row).relatives))
    }

    checks.guard_rule("every relative has a place in the ranking", all_ranked)
  }
}

// Lets the rules look inside a private row. They can't send what they see to anyone.
fn peek<T>(sealed: Private<T>) -> read T {
  from sealed

  sealed.read(private_rows.read_as(sealed.owner)) else never
}

// If it's carried out, its record has to show the whole family as it is now, with a majority of
// those entitled and the grounds for each passing over, and say who is marking it and when.
pub fn State.has_true_record(
  self,
  family_id: Str,
  number: Int,
  arrangement: Arrangement,
  stamp: Stamp,
) -> Bool {
  :carried_out(record) = arrangement.stage else return true
  family = @families.get(family_id) else return false
  searches = @searches_of(family_id)
  answers = absences.counted(searches, number, arrangement.answers)
  tally = entitlement.tally(@ranking, peek(family).relatives, answers)
  record.deceased == peek(family).deceased
    and record.tally == tally
    and record.tally.verdict() is :authorized
    and record.remark.stamp == stamp
    and absences.are_explained(record.absences, peek(family).relatives, answers)
}

// If it's carried out, its record tells of each objection that the tally doesn't show, whether to
// it or to something withdrawn.
pub fn State.hides_no_objection(self, family_id: Str, arrangement: Arrangement) -> Bool {
  :carried_out(record) = arrangement.stage else return true
  family = @families.get(family_id) else return false
  told = record.earlier_objections
  tells_of_own(told, peek(family), arrangement) and @tells_of_withdrawn(told, family_id)
}

fn State.tells_of_withdrawn(self, told: [EarlierObjection], family_id: Str) -> Bool {
  claim result == @has_told_of_withdrawn(told, family_id)

  for row in @arrangements.all().under(family_id) {
    invariant every number: Int {
      if @arrangement_at(family_id, number) is some(asked) and asked.stage is :withdrawn(_) {
        _rest.rows_left().has((family_id, number)) or tells_of_all(told, asked)
      }
    }

    sealed = row.value()
    if peek(sealed).stage is :withdrawn(_) and not tells_of_all(told, peek(sealed)) {
      prove identical(@arrangement_at(family_id, row.key().1), some(peek(sealed)))
      return false
    }
  }

  true
}

// Everyone who was listed still is, or has a removal under the name that they had. No removal is
// dropped or altered.
pub fn remembers_everyone(was: Family, now: Family) -> Bool {
  was.removals.all(removal => now.removals.has(removal)) and was.relatives.all(earlier => {
    now.relatives.any(later => later.id == earlier.id)
      or now.removals.any(it => it.relative_id == earlier.id and it.name == earlier.person.name)
  })
}

// Everyone is still listed, no further down, and under the same name if they've answered anything.
fn State.keeps_relatives(self, family_id: Str, was: Family, now: Family) -> Bool {
  claim result == @still_lists(family_id, was.relatives, now.relatives)

  for earlier in was.relatives {
    if now.relatives.any(
      later => @is_no_further_down(earlier, later) and later.person.name == earlier.person.name
    ) {
      continue
    }

    is_renamed = now.relatives.any(later => @is_no_further_down(earlier, later))
    if not is_renamed or @holds_answer_from(family_id, earlier.id) { return false }
  }

  true
}

fn State.is_no_further_down(self, earlier: Relative, later: Relative) -> Bool {
  later.id == earlier.id and rank_of(@ranking, later.person) <= rank_of(@ranking, earlier.person)
}

fn State.holds_answer_from(self, family_id: Str, relative_id: Str) -> Bool {
  claim result == @has_answered(family_id, relative_id)

  for row in @arrangements.all().under(family_id) {
    invariant every number: Int {
      _rest.rows_left().has((family_id, number))
        or @answer_at(family_id, number, relative_id) is none
    }

    if peek(row.value()).answers.has(relative_id) {
      prove @arrangement_at(family_id, row.key().1) is some(asked)
        and asked.answers.has(relative_id)
      return true
    }
  }

  false
}

fn State.holds_any_answer(self, family_id: Str) -> Bool {
  claim result == @is_answered(family_id)

  for row in @arrangements.all().under(family_id) {
    invariant every number: Int {
      if @arrangement_at(family_id, number) is some(asked) {
        _rest.rows_left().has((family_id, number)) or asked.answers.is_empty()
      }
    }

    if not peek(row.value()).answers.is_empty() {
      prove @arrangement_at(family_id, row.key().1) is some(asked) and not asked.answers.is_empty()
      return true
    }
  }

  false
}

fn State.permits_answers(self, family_id: Str, was: Answers, now: Answers, stamp: Stamp) -> Bool {
  was.all((relative_id, _) => now.has(relative_id)) and now.all((relative_id, answer) => {
    was.get(relative_id) == answer or (answer.stamp == stamp and @lists(family_id, relative_id))
  })
}

fn State.lists(self, family_id: Str, relative_id: Str) -> Bool {
  family = @families.get(family_id) else return false
  peek(family).relatives.any(relative => relative.id == relative_id)
}

pub fn adds_only_legible(was: [Relative], now: [Relative]) -> Bool {
  now.all(later => {
    is_legible(later.person.name)
      or was.any(earlier => earlier.id == later.id and earlier.person.name == later.person.name)
  })
}

fn keeps_wording(was: Arrangement, now: Arrangement) -> Bool {
  is_same = now.plan.title == was.plan.title and now.plan.details == was.plan.details
  if was.had_early_passing {
    is_same and now.had_early_passing
  } else {
    is_same or was.answers.is_empty()
  }
}

fn State.has_news_of(self, family_id: Str, before: State) -> Bool {
  @history.count_under(family_id) > before.history.count_under(family_id)
}

fn are_ranked(ranking: [Kinship], relatives: [Relative]) -> Bool {
  relatives.all(relative => kinship.is_ranked(ranking, relative.person))
}
