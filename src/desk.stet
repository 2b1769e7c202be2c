// Every family's open arrangements, for the first screen.
import fields
import time
import server/backend { User }
import ../share/consent { Stance, Voice }
import ../share/status { Status }
import ./access
import ./standing { Standing }
import ./state { State }

// `stances` are those of the relatives who are entitled, and `missing` names any who don't consent.
pub data DeskRow {
  family_id: Text,
  number: Int,
  deceased: Text,
  title: Text,
  planned_for: time.Date?,
  status: Status,
  stances: List<Stance>,
  missing: Text,
}

pub DeskRow is fields.Fields

export query list(user: User, db: State) -> List<DeskRow> {
  var rows = List<DeskRow>()
  for id in access.active_families(db, user) {
    family = access.family(db, user, id)
    for number in access.open_numbers(db, user, id) {
      arrangement = access.arrangement(db, user, id, number)
      rows.push(DeskRow(id, Standing(db.ranking, family, number, arrangement)))
    }
  }

  rows
}

fn DeskRow.new(family_id: Str, item: Standing) -> DeskRow {
  entitled = item.tally.entitled
  DeskRow {
    family_id,
    number: item.number,
    deceased: item.deceased.name,
    title: item.plan.title,
    planned_for: item.plan.planned_for,
    status: item.status,
    stances: entitled.map(voice => voice.stance()),
    missing: entitled.filter(voice => not voice.consents()).map(describe).join(", "),
  }
}

fn describe(voice: Voice) -> Text {
  if voice.stance() is :objects { "{voice.name} (objects)" } else { voice.name }
}
