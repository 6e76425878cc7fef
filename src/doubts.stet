// Why directions go to a pharmacist.
import json { Json }

pub type Reason =
  | unknown_word
  | ambiguous       // They have two possible meanings, or contradict themselves.
  | incomplete      // They lack a dose, a frequency, a duration, a unit or a side.
  | not_understood  // The words are known, but not in this order.
  | unsuitable      // The product can't be used that way.
  | too_large

// `detail` may quote the directions, so it mustn't be logged.
pub data Doubt { reason: Reason, detail: Text }
pub Doubt is Json

pub fn Doubt.new(reason: Reason, take detail: Text) -> Doubt { Doubt { reason, detail } }

pub fn about_number(number: Str) -> Doubt {
  Doubt(:ambiguous, "'{number}' has no unit, and may be a time, an interval or a line's number")
}

pub fn about_strength() -> Doubt {
  Doubt(:unsuitable, "this product has no strength, so a dose can't be a weight")
}
