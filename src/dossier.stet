// What a director is shown of a relative before passing them over.
import ./book { Arrangement, Attempt, Family, Objection, Relative, Search }
import ./objections

pub data Dossier {
  relative_id: Text,
  name: Text,
  attempts: List<Attempt>,
  objections: List<Objection>,
}

// `arrangements` are all of the family's.
pub fn Dossier.new(
  family: Family,
  arrangements: [(Int, Arrangement)],
  relative: Relative,
  search: Search,
) -> Dossier {
  Dossier {
    relative_id: relative.id,
    name: relative.person.name,
    attempts: search.timeline(),
    objections: objections.made_by(family, arrangements, relative),
  }
}
