// Where an arrangement stands, as the page shows it. Whether an open one is ready is never saved,
// but worked out afresh each time, so it can't be out of date.
import ../share/consent { Tally }
import ../share/status { Status }
import ./book { Arrangement, Family, Plan, Remark }
import ./entitlement
import ./kinship { Kinship }

// The remark says why it was withdrawn.
pub data Standing {
  key number: Int,
  plan: Plan,
  status: Status,
  tally: Tally,
  remark: Remark?,
  may_reword: Bool,
}

pub fn of_each(
  ranking: [Kinship],
  family: Family,
  arrangements: [(Int, Arrangement)],
) -> List<Standing> {
  var standings = List<Standing>()
  for (number, arrangement) in arrangements {
    tally = entitlement.tally(ranking, family.relatives, arrangement.answers)
    standings.push(Standing {
      number,
      plan: arrangement.plan,
      status: status_of(arrangement, tally),
      tally,
      remark: if arrangement.stage is :withdrawn(reason) { reason } else { none },
      may_reword: arrangement.answers.is_empty(),
    })
  }

  standings
}

fn status_of(arrangement: Arrangement, tally: Tally) -> Status {
  claim (result is :ready) == (arrangement.stage is :open and tally.verdict() is :authorized)

  if arrangement.stage is :withdrawn(_) { return :withdrawn }
  match tally.verdict() {
    :authorized => :ready
    :opposed => :opposed
    :nobody_entitled => :nobody_entitled
    :awaiting => :awaiting
  }
}
