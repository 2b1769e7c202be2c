// Proves that someone who hasn't been let in learns nothing of the book, even from a refusal.
// Nothing calls this code.
import calls { Edit, Seen }
import error
import extra/data_table { Query }
import server/backend { Tx, User }
import ../share/consent { Stance }
import ../share/means { Means }
import ./access { Action }
import ./answers { Interview }
import ./arrangements
import ./book { AttemptNote, Deceased, Name, Note, Person, Plan, Reason, Relative, Standard }
import ./carrying_out
import ./dating { Timing }
import ./desk
import ./dossier { Dossier }
import ./families
import ./file
import ./history
import ./passing_over { EarlyCase }
import ./ranking
import ./relatives
import ./roles { Role }
import ./searches
import ./standard
import ./standing { Standing }
import ./state { State }

// Each query gives the same refusal, whatever the book holds. Add a line for each new one.
pub fn queries_tell_nothing(
  user: User,
  db: State,
  id: Text,
  number: Int,
  query: Query,
  order: List<Text>,
) -> Bool fails nothing {
  claim result

  if user.role >= Role.staff.rank() { return true }
  is_refused(:keep_book, () => carrying_out.record(user, db, id, number))
    and is_refused(:keep_book, () => desk.list(user, db))
    and is_refused(:keep_book, () => families.list(user, db, query))
    and is_refused(:keep_book, () => file.show(user, db, id))
    and is_refused(:keep_book, () => history.of_family(user, db, id))
    and is_refused(:keep_book, () => ranking.list(user, db))
    and is_refused(:rank, () => ranking.preview(user, db, order))
    and is_refused(:keep_book, () => standard.show(user, db))
}

// Every mutation of the book, with its arguments. Add a case for each new one.
pub type Change =
  | open_file(Int, Deceased)
  | correct_file(Int, Edit<Deceased>)
  | add_relative(Person)
  | correct_relative(Text, Edit<Person>)
  | remove_relative(Seen<Relative>, Reason)
  | add_arrangement(Plan)
  | change_arrangement(Int, Edit<Plan>)
  | withdraw(Int, Seen<Plan>, Reason)
  | answer(Seen<Interview>, List<Int>, Stance, Note)
  | log_attempt(Text, Seen<Name>, Means, Bool, AttemptNote, Timing)
  | pass_over(Seen<Dossier>, Reason)
  | pass_over_early(Seen<EarlyCase>, Reason)
  | carry_out(Seen<Standing>, Note)
  | add_kinship(Name)
  | rename_kinship(Edit<Name>)
  | remove_kinship(Seen<Name>)
  | reorder(List<Text>, List<Text>)
  | set_standard(Edit<Standard>)

// So does each mutation.
pub fn mutations_tell_nothing(
  user: User,
  edit db: State,
  edit tx: Tx,
  id: Text,
  change: Change,
) -> Bool fails nothing {
  claim result

  if user.role >= Role.staff.rank() { return true }
  action: Action = match change {
    :add_kinship(_) | :rename_kinship(_) | :remove_kinship(_) | :reorder(_, _) => :rank
    :set_standard(_) => :set_standard
    else => :keep_book
  }

  is_refused(action, () => make(user, edit db, edit tx, id, change))
}

fn make(user: User, edit db: State, edit tx: Tx, id: Text, change: Change) {
  match change {
    :open_file(minutes, deceased) => _ = families.open(user, edit db, edit tx, minutes, deceased)
    :correct_file(minutes, edited) =>
      _ = families.correct(user, edit db, edit tx, id, minutes, edited)
    :add_relative(person) => relatives.add(user, edit db, edit tx, id, person)
    :correct_relative(whose, edited) =>
      _ = relatives.correct(user, edit db, edit tx, id, whose, edited)
    :remove_relative(seen, reason) => relatives.remove(user, edit db, edit tx, id, seen, reason)
    :add_arrangement(plan) => arrangements.add(user, edit db, edit tx, id, plan)
    :change_arrangement(number, edited) =>
      _ = arrangements.change(user, edit db, edit tx, id, number, edited)
    :withdraw(number, seen, reason) =>
      arrangements.withdraw(user, edit db, edit tx, id, number, seen, reason)
    :answer(seen, numbers, stance, note) =>
      answers.record(user, edit db, edit tx, id, seen, numbers, stance, note)
    :log_attempt(whose, seen, means, was_reached, note, timing) =>
      searches.log(user, edit db, edit tx, id, whose, seen, means, was_reached, note, timing)
    :pass_over(seen, reason) => passing_over.in_full(user, edit db, edit tx, id, seen, reason)
    :pass_over_early(seen, reason) => passing_over.early(user, edit db, edit tx, id, seen, reason)
    :carry_out(seen, note) => carrying_out.mark(user, edit db, edit tx, id, seen, note)
    :add_kinship(name) => ranking.add(user, edit db, edit tx, name)
    :rename_kinship(edited) => _ = ranking.rename(user, edit db, id, edited)
    :remove_kinship(seen) => ranking.remove(user, edit db, id, seen)
    :reorder(was, order) => ranking.reorder(user, edit db, edit tx, was, order)
    :set_standard(edited) => _ = standard.change(user, edit db, edited)
  }
}

fn is_refused<T>(action: Action, call: fn() -> T fails calls.CallError | error.Error) -> Bool {
  _ = call() catch e {
    return e is calls.CallError(refusal) and refusal == calls.forbidden(action.refusal)
  }

  false
}
