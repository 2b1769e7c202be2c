// Who may see and do what. Queries and mutations get their rows from these functions, and don't
// test the user themselves.
import calls
import server/backend { User }
import server/private_rows { Private }
import ./book { Arrangement, Entry, Family, Searches }
import ./roles { Role }
import ./state { State }

pub table Action  | least_role: Role | refusal: Str {
  keep_book       | :staff           | "A director has to let you in before you can use the book."
  rank            | :director        | "Only a director can change the ranking."
  set_standard    | :director        | "Only a director can change the standard for a search."
  remove_relative | :director        | "Only a director can remove a relative."
  demote_relative | :director        | "Only a director can move a relative further down the ranking."
  rename_relative | :director        | "Only a director can rename someone whose answer is on record."
  rename_sought   | :director        | "Only a director can rename someone once an attempt to reach them is logged."
  change_deceased | :director        | "Only a director can change who has died, once an answer is on record."
  change_searched | :director        | "Only a director can change who has died, once an attempt to reach a relative is logged."
  pass_over       | :director        | "Only a director can pass a relative over."
  carry_out       | :director        | "Only a director can mark an arrangement as carried out."
  manage_accounts | :director        | "Only a director can manage accounts."
}

pub fn may(role: Int, action: Action) -> Bool { role >= action.least_role.rank() }

pub fn permit(role: Int, action: Action) {
  if not may(role, action) { fail calls.forbidden(action.refusal) }
}

// This is the only way for an export to look inside a private row, as main.stet claims.
pub fn unseal<T: Copy + Owned>(user: User, sealed: Private<T>) -> T {
  claim succeeds == (user.role >= Role.staff.rank())

  permit(user.role, :keep_book)
  sealed.read(private_rows.read_as(sealed.owner)) else never
}

// Every family, with its id.
pub fn families(db: State, user: User) -> List<(Text, Family)> {
  permit(user.role, :keep_book)
  var found = List<(Text, Family)>()
  for row in db.families.all() { found.push((row.key(), unseal(user, row.value()))) }
  found
}

pub fn family(db: State, user: User, id: Str) -> Family {
  // This comes first, so that an outsider can't tell which ids exist.
  permit(user.role, :keep_book)
  unseal(user, db.families.get(id) else fail calls.not_found("There's no such file."))
}

// A family's arrangements, each with its number.
pub fn arrangements(db: State, user: User, family_id: Str) -> List<(Int, Arrangement)> {
  claim if succeeds {
    every number: Int {
      if db.arrangement_at(family_id, number) is some(saved) {
        any item in result { item.0 == number and identical(item.1, saved) }
      }
    }
  }

  claim if succeeds {
    every item in result {
      identical(db.arrangement_at(family_id, item.0), some(item.1))
    }
  }

  permit(user.role, :keep_book)
  var found = List<(Int, Arrangement)>()
  for row in db.arrangements.all().under(family_id) {
    invariant every item in found {
      identical(db.arrangement_at(family_id, item.0), some(item.1))
    }

    invariant every number: Int {
      if db.arrangement_at(family_id, number) is some(saved) {
        _rest.rows_left().has((family_id, number))
          or any item in found { item.0 == number and identical(item.1, saved) }
      }
    }

    found.push((row.key().1, unseal(user, row.value())))
  }

  found
}

pub fn open_numbers(db: State, user: User, family_id: Str) -> List<Int> {
  claim if succeeds {
    every number: Int {
      if db.is_open(family_id, number) { result.has(number) }
    }
  }

  permit(user.role, :keep_book)
  db.arrangements.all_with_key(it => it.open, family_id).keys().map(key => key.1)
}

// The ids of the families that have an open arrangement.
pub fn active_families(db: State, user: User) -> Set<Text> {
  permit(user.role, :keep_book)
  Set.of(db.arrangements.all_by(it => it.open).keys().map(key => key.0))
}

pub fn arrangement(db: State, user: User, family_id: Str, number: Int) -> Arrangement {
  permit(user.role, :keep_book)
  sealed = db.arrangements.get((family_id, number))
    else fail calls.not_found("There's no such arrangement.")
  unseal(user, sealed)
}

// Returns an arrangement to change, or says why nobody can any more.
pub fn open_arrangement(db: State, user: User, family_id: Str, number: Int) -> Arrangement {
  found = arrangement(db, user, family_id, number)
  match found.stage {
    :open => found
    :withdrawn(_) => fail calls.invalid("{found.plan.title} has been withdrawn.")
    :carried_out(_) => fail calls.invalid("{found.plan.title} has already been carried out.")
  }
}

pub fn searches(db: State, user: User, family_id: Str) -> Searches {
  claim succeeds == may(user.role, :keep_book)
  claim if succeeds { identical(result, db.searches_at(family_id)) }

  permit(user.role, :keep_book)
  unseal(user, db.searches.get(family_id) else return Searches {})
}

// Gives the oldest entry first. Ids sort in the order that they were made, so `since_id` leaves out
// what was written before that one.
pub fn history(db: State, user: User, family_id: Str, since_id: Str = "") -> List<Entry> {
  claim if succeeds {
    every key: Text {
      if key >= since_id and db.line_at(family_id, key) is some(line) {
        any entry in result { entry.remark == line }
      }
    }
  }

  claim if succeeds {
    every entry in result {
      any key: Text {
        key >= since_id and db.line_at(family_id, key) == entry.remark
      }
    }
  }

  permit(user.role, :keep_book)
  var entries = List<Entry>()
  for row in db.history.all().under(family_id) {
    invariant every entry in entries {
      any key: Text {
        key >= since_id and db.line_at(family_id, key) == entry.remark
      }
    }

    invariant every key: Text {
      if key >= since_id and db.line_at(family_id, key) is some(line) {
        _rest.rows_left().has((family_id, key)) or any entry in entries { entry.remark == line }
      }
    }

    if row.key().1 >= since_id { entries.push(unseal(user, row.value())) }
  }

  entries
}
