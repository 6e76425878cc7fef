// What a number of units on hand was counted in, so that it's never counted as something else.
import ./products { Strength, Unit }

// A product as it is at one time. `strength_changes` is how often its strength has been replaced or
// removed so far.
pub data Basis { unit: Unit, strength: Strength?, strength_changes: Int }

// Whether stock that was counted on this basis is the same thing now. If it had no strength, it has
// the first that the product was given afterward.
pub fn Basis.still_holds(self, now: Basis) -> Bool {
  @unit == now.unit
    and if @strength is some(strength) {
      is_same_strength(strength, now.strength)
    } else {
      @strength_changes == now.strength_changes
    }
}

// Giving a strength to a product that had none doesn't change it.
pub fn changes_strength(earlier: Strength?, later: Strength?) -> Bool {
  earlier is some(strength) and not is_same_strength(strength, later)
}

// "125 mg" per 5 is the same as "25 mg" per 1.
fn is_same_strength(first: Strength, other: Strength?) -> Bool {
  second = other else return false
  i128(first.weight.nanograms()) * second.per == i128(second.weight.nanograms()) * first.per
}
