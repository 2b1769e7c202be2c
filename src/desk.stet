// Every family's open arrangements, for the first screen.
import fields
import time
import server/backend { User }
import ../share/consent { Stance, Voice }
import ../share/status { Status }
import ./access
import ./book { Arrangement, Family, Searches, Standard }
import ./kinship { Kinship }
import ./shortfall { Shortfall }
import ./standing
import ./state { State }

// `stances` and `searches` are those of the relatives who are entitled, and `missing` names any who
// don't consent.
pub data DeskRow {
  family_id: Text,
  number: Int,
  deceased: Text,
  title: Text,
  planned_for: time.Date?,
  status: Status,
  stances: List<Stance>,
  missing: Text,
  searches: List<Sought>,
}

// The search for them is complete if it has no shortfall.
pub data Sought { name: Text, shortfall: Shortfall? }

pub DeskRow is fields.Fields

export query list(user: User, db: State) -> List<DeskRow> {
  var rows = List<DeskRow>()
  for id in access.active_families(db, user) {
    family = access.family(db, user, id)
    searches = access.searches(db, user, id)
    for number in access.open_numbers(db, user, id) {
      arrangement = access.arrangement(db, user, id, number)
      rows.push(DeskRow(db.ranking, db.standard, id, family, searches, number, arrangement))
    }
  }

  rows
}

fn DeskRow.new(
  ranking: [Kinship],
  standard: Standard,
  family_id: Str,
  family: Family,
  searches: Searches,
  number: Int,
  asked: Arrangement,
) -> DeskRow {
  tally = standing.tally_of(ranking, family, searches, number, asked)
  entitled = tally.entitled
  DeskRow {
    family_id,
    number,
    deceased: family.deceased.name,
    title: asked.plan.title,
    planned_for: asked.plan.planned_for,
    status: standing.status_while_open(asked.progress, tally),
    stances: entitled.map(voice => voice.stance()),
    missing: entitled.filter(voice => not voice.consents()).map(describe).join(", "),
    searches: entitled.filter_map(voice => sought(standard, searches, voice)),
  }
}

fn sought(standard: Standard, searches: Searches, voice: Voice) -> Sought? {
  attempts = searches.of(voice.id).attempts
  if attempts.is_empty() { return none }
  Sought { name: voice.name, shortfall: shortfall.of(standard, attempts) }
}

fn describe(voice: Voice) -> Text {
  if voice.stance() is :objects { "{voice.name} (objects)" } else { voice.name }
}
