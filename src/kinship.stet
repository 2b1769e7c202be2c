// The kinds of relationship. A ranking is a list of them, with the closest first.
import json { Json }
import ./book { Name, Person }

pub data Kinship { key id: Text, name: Name }

// The page gets all of it.
pub Kinship is Json

// A new book starts with an order that many laws share. The director adjusts it to their own.
pub const usual_ranking: List<Kinship> = [
  Kinship { id: "agent", name: "Appointed agent" },
  Kinship { id: "spouse", name: "Spouse or partner" },
  Kinship { id: "child", name: "Adult child" },
  Kinship { id: "parent", name: "Parent" },
  Kinship { id: "sibling", name: "Sibling" },
  Kinship { id: "grandchild", name: "Adult grandchild" },
  Kinship { id: "grandparent", name: "Grandparent" },
  Kinship { id: "niece", name: "Niece or nephew" },
]

// Gives the place of a person's closest relationship, counting from 0.
pub fn rank_of(ranking: [Kinship], person: Person) -> Size {
  claim result <= ranking.size
  claim if ranking.get(result) is some(found) {
    person.kinship == found.id or person.other_kinship == found.id
  }

  claim every closer in ranking[..result] {
    person.kinship != closer.id and person.other_kinship != closer.id
  }

  ranking.find_where(kinship => person.is_related_as(kinship.id)) else ranking.size
}

pub fn is_ranked(ranking: [Kinship], person: Person) -> Bool {
  spec ids = ranking.map(kinship => kinship.id)
  claim if result { ids.has(person.kinship) }
  claim if result and person.other_kinship is some(other) { ids.has(other) }

  ranking.any(kinship => kinship.id == person.kinship)
    and (person.other_kinship is none or ranking.any(kinship => person.other_kinship == kinship.id))
}

// Names a person's relationships, with the closer one first.
pub fn relationship(ranking: [Kinship], person: Person) -> Text {
  ranking
    .filter(kinship => person.is_related_as(kinship.id))
    .map(kinship => kinship.name)
    .join(", ")
}
