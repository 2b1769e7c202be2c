// How the store and the claims check that a list of earlier objections leaves none out. It mustn't
// call objections.stet, which makes that list, or one slip there would get past both.
import ../share/consent { Answer }
import ./book { Arrangement, EarlierObjection, Family }

// Each objection to the arrangement that was replaced, or whose maker was removed, is in `told`.
pub fn tells_of_own(told: [EarlierObjection], family: Family, asked: Arrangement) -> Bool {
  asked.replacements.all(it => tells_of(told, asked, it.relative_id, it.objection))
    and asked.answers.all((relative_id, answer) => {
      answer.stance is not :objects
        or not family.removals.any(removal => removal.relative_id == relative_id)
        or tells_of(told, asked, relative_id, answer)
    })
}

// Each objection to the arrangement is in `told`, whether or not it was left standing.
pub fn tells_of_all(told: [EarlierObjection], asked: Arrangement) -> Bool {
  asked.replacements.all(it => tells_of(told, asked, it.relative_id, it.objection))
    and asked.answers.all((relative_id, answer) => {
      answer.stance is not :objects or tells_of(told, asked, relative_id, answer)
    })
}

pub fn tells_of(
  told: [EarlierObjection],
  asked: Arrangement,
  whose: Str,
  objection: Answer,
) -> Bool {
  told.any(
    it => it.relative_id == whose and it.objection == objection and it.title == asked.plan.title
  )
}
