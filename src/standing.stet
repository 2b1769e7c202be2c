// Where an arrangement stands, as the page shows it. Whether an open one is ready is worked out
// afresh each time, so it can't be out of date.
import ../share/consent { Tally }
import ../share/status { Status }
import ./absences
import ./book { Absence, Arrangement, Deceased, EarlierObjection, Family, Plan, Remark, Searches }
import ./disclosure { tells_of_all, tells_of_own }
import ./entitlement
import ./kinship { Kinship }
import ./objections

// The remark is from when it was suspended, withdrawn or carried out.
pub data Standing {
  key number: Int,
  deceased: Deceased,
  plan: Plan,
  status: Status,
  tally: Tally,
  earlier_objections: List<EarlierObjection>,
  absences: List<Absence>,
  remark: Remark?,
  may_reword: Bool,
}

// `arrangements` are all of the family's.
pub fn Standing.new(
  ranking: [Kinship],
  family: Family,
  searches: Searches,
  number: Int,
  arrangement: Arrangement,
  arrangements: [(Int, Arrangement)],
) -> Standing {
  // What's been carried out shows the names that were fixed, whatever has happened since.
  claim if arrangement.stage is :carried_out(fixed) { identical(result.tally, fixed.tally) }
  claim if arrangement.stage is :carried_out(fixed) { result.deceased == fixed.deceased }
  claim if arrangement.stage is :carried_out(fixed) {
    result.earlier_objections == fixed.earlier_objections and result.absences == fixed.absences
  }

  claim result.number == number and result.plan == arrangement.plan
  claim if arrangement.stage is :open {
    result.deceased == family.deceased
      and result.tally == entitlement.tally(
        ranking,
        family.relatives,
        absences.counted(searches, number, arrangement.answers),
      )
  }

  // An open one gives the grounds for each passing over.
  claim if arrangement.stage is :open {
    absences.are_explained(
      result.absences,
      family.relatives,
      absences.counted(searches, number, arrangement.answers),
    )
  }

  claim if arrangement.stage is :open {
    every item in arrangements { absences.have_all_objections(result.absences, item.1) }
  }

  // An open one shows each objection to it that has ended, and each to something withdrawn.
  claim if arrangement.stage is :open {
    every item in arrangements {
      (item.0 != number or tells_of_own(result.earlier_objections, family, item.1))
        and (item.1.stage is not :withdrawn(_) or tells_of_all(result.earlier_objections, item.1))
    }
  }

  claim (result.status is :ready)
    == (arrangement.stage is :open
      and entitlement.has_majority(
        ranking,
        family.relatives,
        absences.counted(searches, number, arrangement.answers),
      ))

  answers = absences.counted(searches, number, arrangement.answers)
  (deceased, tally) = match arrangement.stage {
    :carried_out(record) => (record.deceased, record.tally)
    else => (family.deceased, entitlement.tally(ranking, family.relatives, answers))
  }

  earlier_objections: List<EarlierObjection> = match arrangement.stage {
    :open => objections.earlier(ranking, family, arrangements, number)
    :withdrawn(_) => []
    :carried_out(record) => record.earlier_objections
  }

  absent: List<Absence> = match arrangement.stage {
    :open => absences.explain(family, arrangements, answers)
    :withdrawn(_) => []
    :carried_out(record) => record.absences
  }

  Standing {
    number,
    deceased,
    plan: arrangement.plan,
    status: status_of(arrangement, tally),
    tally,
    earlier_objections,
    absences: absent,
    remark: remark_on(arrangement),
    may_reword: arrangement.may_reword(),
  }
}

pub fn status_of(arrangement: Arrangement, tally: Tally) -> Status {
  claim (result is :ready) == (arrangement.stage is :open and tally.verdict() is :authorized)

  match (arrangement.stage, tally.verdict()) {
    (:withdrawn(_), _) => :withdrawn
    (:carried_out(_), _) => :carried_out
    (:open, :authorized) => :ready
    (:open, :opposed) => :opposed
    (:open, :nobody_entitled) => :nobody_entitled
    (:open, :awaiting) => if arrangement.progress is :suspended(_) { :suspended } else { :awaiting }
  }
}

fn remark_on(arrangement: Arrangement) -> Remark? {
  match arrangement.stage {
    :open => if arrangement.progress is :suspended(cause) { cause } else { none }
    :withdrawn(reason) => reason
    :carried_out(record) => record.remark
  }
}
