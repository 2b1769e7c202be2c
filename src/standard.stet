// The home's standard for a search, which applies to every family.
import calls { Edit }
import server/backend { User }
import ./access
import ./book { Standard }
import ./state { State }

export query show(user: User, db: State) -> Standard {
  access.permit(user.role, :keep_book)
  db.standard
}

// Whoever has been passed over stays so, and no arrangement needs another look.
// allow(mass-assignment): A director sets all of it.
export mutation change(user: User, edit db: State, edited: Edit<Standard>) -> Standard {
  access.permit(user.role, :set_standard)
  db.standard = edited.over(db.standard)
  db.standard
}
