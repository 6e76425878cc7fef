// The rules for what a patient already has: how much of it counts, and whether it still does when
// a referral is clarified.
import error
import ./amounts { Amount }
import ./products { OnHand, Product, Strength, Unit }

// Nobody says when the patient's own stock was opened. So if the product expires once it's open,
// any of that may be out of date, and none is counted.
pub fn usable(on_hand: OnHand, product: Product) -> Amount {
  if product.days_after_opening is none { amounts.whole(on_hand) } else { 0 }
}

// What stock is counted in, which is a product as it is at one time. Each submission saves its own.
//
// `strength_changes` is how often the product's strength has been replaced or removed so far. The
// saved strength isn't enough when there was none: a product that has 5 mg now may have been given
// that at once, which isn't a change, or have been given 1 mg first, which is. The count outlives
// its product, or deleting the 1 mg tablets and saving the 5 mg ones would hide the change.
pub data Basis { unit: Unit, strength: Strength?, strength_changes: Int }

// Returns a technician's stock for a clarification to use, or fails if it may have been counted in
// something else. `counted` is none if an earlier build saved it. `now` looks the product up, which
// is only needed if there's any stock.
pub inline fn carry_over(
  on_hand: OnHand?,
  counted: Basis?,
  now: fn() -> Basis fails error.Error,
) -> OnHand? {
  if (on_hand else 0) == 0 { return on_hand }
  current = now()
  if counted is some(basis) and basis.still_holds(current) { return on_hand }
  fail error.new(
    422,
    "the product's unit or strength may have changed since the stock was counted, so send on_hand again, or send null",
    code: "product_changed",
  )
}

// Whether stock that was counted on this basis is the same thing now. If it had no strength, it has
// the first that the product was given afterward.
fn Basis.still_holds(self, now: Basis) -> Bool {
  @unit == now.unit
    and if @strength is some(strength) {
      is_same_strength(strength, now.strength)
    } else {
      @strength_changes == now.strength_changes
    }
}

// Giving a strength to a product that had none doesn't change it.
pub fn changes_strength(earlier: Strength?, later: Strength?) -> Bool {
  earlier is some(strength) and not is_same_strength(strength, later)
}

// "125 mg" per 5 is the same as "25 mg" per 1.
fn is_same_strength(first: Strength, other: Strength?) -> Bool {
  second = other else return false
  i128(first.weight.nanograms()) * second.per == i128(second.weight.nanograms()) * first.per
}
