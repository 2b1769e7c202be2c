// What the scenes that take random steps share.
import random { Rng }
import ../share/consent { Stance }
import ./office { moment }

pub fn pick<T: Copy>(edit dice: Rng, choices: [T]) -> T { choices[dice.below(choices.size)] }

// One of those that staff can record.
pub fn any_answer(edit dice: Rng) -> Stance {
  pick(edit dice, [Stance.consents, :objects, :steps_aside, :undecided])
}

// Writes one of the plain model's times as `Office.logging` takes it.
pub fn time_at(minute: Int) -> Text {
  in_full: Text = "{moment("03-01T09:00") + 1m * minute}"
  in_full[5..16]
}
