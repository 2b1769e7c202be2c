// Where an arrangement stands, as the page shows it. Whether an open one is ready is worked out
// afresh each time, so it can't be out of date.
import ../share/consent { Tally }
import ../share/status { Status }
import ./absences
import ./book {
  Absence, Arrangement, Deceased, EarlierObjection, Family, Plan, Progress, Record, Remark,
  Searches,
}
import ./disclosure { tells_of_all, tells_of_own }
import ./entitlement
import ./kinship { Kinship }
import ./objections

// The remark is from when it was suspended, withdrawn or carried out.
pub data Standing {
  key number: Int,
  deceased: Deceased,
  plan: Plan,
  status: Status,
  tally: Tally,
  earlier_objections: List<EarlierObjection>,
  absences: List<Absence>,
  remark: Remark?,
  may_reword: Bool,
}

// Who has a say in an arrangement under this ranking, once any passing over is counted.
pub fn tally_of(
  ranking: [Kinship],
  family: Family,
  searches: Searches,
  number: Int,
  asked: Arrangement,
) -> Tally {
  entitlement.tally(ranking, family.relatives, absences.counted(searches, number, asked.answers))
}

// `arrangements` are all of the family's, and this is for the one at position `at`.
pub fn Standing.new(
  ranking: [Kinship],
  family: Family,
  searches: Searches,
  arrangements: [(Int, Arrangement)],
  at: Size,
) -> Standing {
  proved require at < arrangements.size
  spec number = arrangements[at].0
  spec arrangement = arrangements[at].1

  // What's been carried out shows the names that were fixed, whatever has happened since.
  claim if arrangement.stage is :carried_out(fixed) { identical(result.tally, fixed.tally) }
  claim if arrangement.stage is :carried_out(fixed) { result.deceased == fixed.deceased }
  claim if arrangement.stage is :carried_out(fixed) {
    result.earlier_objections == fixed.earlier_objections and result.absences == fixed.absences
  }

  claim result.number == number and result.plan == arrangement.plan
  claim if arrangement.stage is :open {
    result.deceased == family.deceased
      and result.tally == entitlement.tally(
        ranking,
        family.relatives,
        absences.counted(searches, number, arrangement.answers),
      )
  }

  // An open one gives the grounds for each passing over.
  claim if arrangement.stage is :open {
    absences.are_explained(
      result.absences,
      family.relatives,
      absences.counted(searches, number, arrangement.answers),
    )
  }

  claim if arrangement.stage is :open {
    every item in arrangements { absences.have_all_objections(result.absences, item.1) }
  }

  // An open one shows each objection to it that has ended, and each to something withdrawn.
  claim if arrangement.stage is :open {
    every item in arrangements {
      (item.0 != number or tells_of_own(result.earlier_objections, family, item.1))
        and (item.1.stage is not :withdrawn(_) or tells_of_all(result.earlier_objections, item.1))
    }
  }

  claim (result.status is :ready)
    == (arrangement.stage is :open
      and entitlement.has_majority(
        ranking,
        family.relatives,
        absences.counted(searches, number, arrangement.answers),
      ))

  (its_number, saved) = arrangements[at]
  match saved.stage {
    :open => {
      tally = tally_of(ranking, family, searches, its_number, saved)
      Standing {
        number: its_number,
        deceased: family.deceased,
        plan: saved.plan,
        status: status_while_open(saved.progress, tally),
        tally,
        earlier_objections: objections.earlier(ranking, family, arrangements, its_number),
        absences: absences.explain(
          family,
          arrangements,
          absences.counted(searches, its_number, saved.answers),
        ),
        remark: if saved.progress is :suspended(cause) { cause } else { none },
        may_reword: saved.may_reword(),
      }
    }
    :withdrawn(reason) => Standing {
      number: its_number,
      deceased: family.deceased,
      plan: saved.plan,
      status: :withdrawn,
      tally: tally_of(ranking, family, searches, its_number, saved),
      earlier_objections: [],
      absences: [],
      remark: reason,
      may_reword: saved.may_reword(),
    }
    :carried_out(record) => as_recorded(its_number, saved, record)
  }
}

// What's been carried out needs nothing from the family as it is now.
pub fn as_recorded(number: Int, done: Arrangement, record: Record) -> Standing {
  Standing {
    number,
    deceased: record.deceased,
    plan: done.plan,
    status: :carried_out,
    tally: record.tally,
    earlier_objections: record.earlier_objections,
    absences: record.absences,
    remark: record.remark,
    may_reword: done.may_reword(),
  }
}

pub fn status_while_open(progress: Progress, tally: Tally) -> Status {
  claim (result is :ready) == (tally.verdict() is :authorized)

  match tally.verdict() {
    :authorized => :ready
    :opposed => :opposed
    :nobody_entitled => :nobody_entitled
    :awaiting => if progress is :suspended(_) { :suspended } else { :awaiting }
  }
}
