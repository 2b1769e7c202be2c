// One family's file, as its screen shows it.
import server/backend { User }
import ./access
import ./answers { Interview }
import ./book { Arrangement, Deceased, Relative }
import ./kinship { Kinship }
import ./standing { Standing }
import ./state { State }

// The members are in order of rank.
pub data File {
  id: Text,
  deceased: Deceased,
  ranking: List<Kinship>,
  members: List<Member>,
  arrangements: List<Standing>,
}

pub data Member { relative: Relative, relationship: Text, rank: Size, interview: Interview }

export query show(user: User, db: State, id: Text) -> File {
  family = access.family(db, user, id)
  arrangements = access.arrangements(db, user, id)
  var members =
    family.relatives.map(relative => Member(db.ranking, family.deceased, relative, arrangements))
  members.sort_by(member => member.rank)
  File {
    id,
    deceased: family.deceased,
    ranking: db.ranking,
    members,
    arrangements: arrangements.map(
      ((number, saved)) => Standing(db.ranking, family, number, saved, arrangements)
    ),
  }
}

fn Member.new(
  ranking: [Kinship],
  deceased: Deceased,
  relative: Relative,
  arrangements: [(Int, Arrangement)],
) -> Member {
  Member {
    relative,
    relationship: kinship.relationship(ranking, relative.person),
    rank: kinship.rank_of(ranking, relative.person),
    interview: Interview(deceased, relative, arrangements),
  }
}
