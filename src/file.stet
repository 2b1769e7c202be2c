// One family's file, as its screen shows it.
import server/backend { User }
import ./access
import ./book { Deceased }
import ./state { State }

pub data File { id: Text, deceased: Deceased }

export query show(user: User, db: State, id: Text) -> File {
  family = access.family(db, user, id)
  File { id, deceased: family.deceased }
}
