// One family's file, as its screen shows it.
import server/backend { User }
import ./access
import ./answers { Interview }
import ./book { Arrangement, Deceased, Family, Relative, Search, Standard }
import ./dossier { Dossier }
import ./kinship { Kinship }
import ./shortfall { Shortfall }
import ./standing { Standing }
import ./state { State }

// The members are in order of rank.
pub data File {
  id: Text,
  deceased: Deceased,
  ranking: List<Kinship>,
  members: List<Member>,
  arrangements: List<Standing>,
}

pub data Member {
  relative: Relative,
  relationship: Text,
  rank: Size,
  interview: Interview,
  search: SearchReport?,
}

// A search of at least one attempt. It's complete if it has no shortfall.
pub data SearchReport { dossier: Dossier, shortfall: Shortfall?, is_passed_over_in_full: Bool }

export query show(user: User, db: State, id: Text) -> File {
  family = access.family(db, user, id)
  arrangements = access.arrangements(db, user, id)
  searches = access.searches(db, user, id)
  var members = family.relatives.map(relative => {
    report = report_on(db.standard, family, arrangements, relative, searches.of(relative.id))
    Member(db.ranking, family.deceased, relative, arrangements, report)
  })

  members.sort_by(member => member.rank)
  File {
    id,
    deceased: family.deceased,
    ranking: db.ranking,
    members,
    arrangements: List.filled_by(
      arrangements.size,
      at => Standing(db.ranking, family, searches, arrangements, at),
    ),
  }
}

fn Member.new(
  ranking: [Kinship],
  deceased: Deceased,
  relative: Relative,
  arrangements: [(Int, Arrangement)],
  take search: SearchReport?,
) -> Member {
  Member {
    relative,
    relationship: kinship.relationship(ranking, relative.person),
    rank: kinship.rank_of(ranking, relative.person),
    interview: Interview(deceased, relative, arrangements),
    search,
  }
}

fn report_on(
  standard: Standard,
  family: Family,
  arrangements: [(Int, Arrangement)],
  relative: Relative,
  search: Search,
) -> SearchReport? {
  if search.attempts.is_empty() { return none }
  SearchReport {
    dossier: Dossier(family, arrangements, relative, search),
    shortfall: shortfall.of(standard, search.attempts),
    is_passed_over_in_full: search.in_full is not none,
  }
}
