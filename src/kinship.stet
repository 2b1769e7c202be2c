// The kinds of relationship. A ranking is a list of them, with the closest first.
import json { Json }
import ./book { Name }

pub data Kinship { key id: Text, name: Name }

// The page gets all of it.
pub Kinship is Json

// A new book starts with an order that many laws share. The director adjusts it to their own.
pub const usual_ranking: List<Kinship> = [
  Kinship { id: "agent", name: "Appointed agent" },
  Kinship { id: "spouse", name: "Spouse or partner" },
  Kinship { id: "child", name: "Adult child" },
  Kinship { id: "parent", name: "Parent" },
  Kinship { id: "sibling", name: "Sibling" },
  Kinship { id: "grandchild", name: "Adult grandchild" },
  Kinship { id: "grandparent", name: "Grandparent" },
  Kinship { id: "niece", name: "Niece or nephew" },
]
