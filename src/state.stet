// What the server saves. Rows are held in memory, and each change is synced to a log on disk before
// the reply is sent. Each part but the last has the rules on one subject, with their helpers.
part state_names
part state_families
part state_arrangements
part state_searches
part state_records
part state_history
part state_specs

import server/members
import server/private_rows { Private }
import server/saved_state
import server/store
import ../share/consent { Answer, Stamp }
import ./absences
import ./book {
  Answers, Arrangement, EarlierObjection, Entry, Family, LoggedAttempt, Progress, Relative, Remark,
  Replacement, Search, Searches, Standard,
}
import ./disclosure { tells_of_all, tells_of_own }
import ./entitlement
import ./kinship { Kinship, rank_of, usual_ranking }
import ./naming { is_legible }
import ./roles { Role }
import ./twins

// An account's name as it's saved. A new one comes in as a `book.Name`, which allows a little less.
pub type UserName = Text
  where not it.is_blank() and it.char_count() <= 100, "Enter a name of up to 100 characters."

// The owner of every private row. The staff share one book.
pub const funeral_home = "funeral home"

pub type State {
  // By user id. Show these to others, and not email addresses.
  pub names: store.Table<Text, UserName> = store.Table(),
  pub ranking: List<Kinship> = usual_ranking,
  pub standard: Standard = Standard {},
  pub families: store.Table<Text, Private<Family>> = store.Table(),  // by id

  // Other modules edit these through `put_arrangement` and `put_answer`.
  pub readonly arrangements: Arrangements = store.Table(),

  // By the family's id. A family has no row until its first attempt is logged. Other modules edit
  // these through `searches.save`.
  pub readonly searches: store.Table<Text, Private<Searches>> = store.Table(),

  // By the family's id, and then in the order that they were written.
  pub history: store.Table<(Text, Text), Private<Entry>> = store.Table(),
}

pub State is store.Tables

// By the family's id and a number, which counts from 0 in each family.
pub type Arrangements =
  store.Table<(Text, Int), Private<Arrangement>, store.InMemory, ArrangementIndexes>

// Finds the open arrangements by their family's id, without reading years of closed ones.
pub data ArrangementIndexes { open: store.Index<Text> }

pub ArrangementIndexes is store.Indexes<(Text, Int), Private<Arrangement>> {
  fn add_keys(edit self, key: (Text, Int), row: Private<Arrangement>) {
    if row.read_for_index(@open).stage is :open { @open.add(key.0) }
  }
}

pub fn State.put_family(edit self, id: Str, take family: Family) {
  @families.put(id, Private(funeral_home, family))
}

pub fn State.put_searches(edit self, family_id: Str, take searches: Searches) {
  @searches.put(family_id, Private(funeral_home, searches))
}

// Every caller has to prove that it leaves the answers and the replaced objections alone, so a new
// arrangement has none.
pub fn State.put_arrangement(
  edit self,
  family_id: Str,
  number: Int,
  take arrangement: Arrangement,
) {
  proved require every relative_id: Text {
    arrangement.answers.get(relative_id) == @answer_at(family_id, number, relative_id)
  }

  proved require arrangement.replacements == @replacements_at(family_id, number)

  @arrangements.put((family_id, number), Private(funeral_home, arrangement))
}

// The only way to change an answer. `asked` is the arrangement as it's saved.
pub fn State.put_answer(
  edit self,
  family_id: Str,
  number: Int,
  take asked: Arrangement,
  relative_id: Str,
  answer: Answer,
) {
  proved require identical(@arrangement_at(family_id, number), some(asked))

  // An answer leaves the relative their say, unless they give it up themselves.
  proved require answer.stance.keeps_place or answer.stance is :steps_aside

  // An objection is kept if another kind of answer replaces it, and so are those kept before.
  claim if (old self).answer_at(family_id, number, relative_id) is some(objection)
      and objection.stance is :objects
      and answer.stance is not :objects {
    @replacements_at(family_id, number)
      == (old self).replacements_at(family_id, number)
        + [Replacement { relative_id, objection, answer }]
  } else {
    @replacements_at(family_id, number) == (old self).replacements_at(family_id, number)
  }

  if asked.answers.get(relative_id) is some(earlier)
      and earlier.stance is :objects
      and answer.stance is not :objects {
    asked.replacements.push(Replacement { relative_id, objection: earlier, answer })
  }

  asked.answers[relative_id] = answer
  @arrangements.put((family_id, number), Private(funeral_home, asked))
}

pub const database = saved_state.Database<State>.new()

// Users sign in with an email address that they've shown is theirs. Their session is in a cookie.
pub const store_options: saved_state.Options = saved_state.Options {
  members: members.Options {
    token_transport: :cookie,
    names: :confirmed_emails,
    // So that a director who leaves can be removed by another.
    top_role: Role.director.rank(),
  },
}

pub State is saved_state.Stored {
  keeps_members = true
  keeps_jobs = true
  staff_role = Role.staff.rank()  // The lowest rank for an export that takes `Staff`.

  // This runs after every change, whichever mutation, job or sign-up made it. If a rule is broken,
  // nothing is saved. Each `proved require` shows that no mutation can break its rule.
  fn rules(before: State, after: State, edit tx: saved_state.Tx) {
    // A new table won't compile until it's listed here. Give it a rule, here or in a part.
    State { names: _, ranking, standard, families, arrangements, searches, history: _ } = after

    // These say who may change a table at all. Leave at least one here, or the prover won't pass
    // the parts' rules on to the mutations.
    may_rank = ranking == before.ranking or is_by_director(tx)
    kept_ranking = tx.keeps_rule("only a director can change the ranking", may_rank)
    proved require kept_ranking

    may_set_standard = standard == before.standard or is_by_director(tx)
    kept_standard = tx.keeps_rule("only a director can change the standard", may_set_standard)
    proved require kept_standard

    is_staff = tx.role >= Role.staff.rank()
    by_staff = families.all_changes(before.families, (_, _, _) => is_staff)
      and arrangements.all_changes(before.arrangements, (_, _, _) => is_staff)
      and searches.all_changes(before.searches, (_, _, _) => is_staff)
    kept_by_staff = tx.keeps_rule("only staff can change a family's file", by_staff)
    proved require kept_by_staff

    // Whatever this change signs has to bear this stamp.
    stamp = Stamp { name: before.names.get(tx.user_id) else "", at: tx.now }
    rules_on_names(before, after, edit tx)
    rules_on_families(before, after, edit tx)
    rules_on_arrangements(before, after, edit tx, stamp)
    rules_on_searches(before, after, edit tx, stamp)
    rules_on_records(before, after, edit tx, stamp)
    rules_on_history(before, after, edit tx, stamp)
  }

  // These are checked after every change, and on all the saved rows when a new release starts.
  fn invariants(before: State, after: State, edit checks: saved_state.Checks) {
    invariant_on_names(before, after, edit checks)
    invariant_on_families(before, after, edit checks)
  }
}

fn is_by_director(tx: saved_state.Tx) -> Bool { tx.role >= Role.director.rank() }

// Lets the rules look inside a private row. They can't send what they see to anyone.
fn peek<T>(sealed: Private<T>) -> read T {
  from sealed

  sealed.read(private_rows.read_as(sealed.owner)) else never
}
