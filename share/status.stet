// Where an arrangement stands. `tone` is the class that colors its badge.
pub table Status  | label: Str         | tone: Literal {
  suspended       | "Suspended"        | "warning"
  opposed         | "Opposed"          | "danger"
  nobody_entitled | "Nobody to decide" | "warning"
  awaiting        | "Awaiting consent" | "primary"
  ready           | "Ready"            | "success"
  carried_out     | "Carried out"      | "neutral"
  withdrawn       | "Withdrawn"        | "neutral"
}

pub fn Status.is_open(self) -> Bool { self is not :carried_out | :withdrawn }
