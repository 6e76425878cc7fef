// How much a dose is, as it was written, and what that comes to in a product's own unit.
import ./amounts { Amount, parts_per_unit }
import ./doubts { Doubt }
import ./products { Product, Unit }
import ./weights { Weight }

pub type Measure =
  | counted(amount: Amount, unit: Unit?)                   // "2" or "2 tablets"
  | weighed(Weight)                                        // "10 mg"
  | both_ways(amount: Amount, unit: Unit, weight: Weight)  // "2 tablets (10 mg)"

pub fn Measure.weight(self) -> Weight? {
  match self {
    :counted(_, _) => none
    :weighed(weight) | :both_ways(_, _, weight) => weight
  }
}

spec fn is_share(share: Weight, total: Weight, count: Int) -> Bool {
  share.unit == total.unit and share.thousandths * count == total.thousandths
}

// One of `count` equal shares, in the same unit. Returns none if that wouldn't be exact.
pub fn Measure.share(self, count: Int) -> Measure? {
  claim if result is some(share) {
    match (self, share) {
      (:counted(total, named), :counted(amount, kept)) => amount * count == total and kept == named
      (:weighed(total), :weighed(weight)) => is_share(weight, total, count)
      (:both_ways(total, named, total_weight), :both_ways(amount, kept, weight)) =>
        amount * count == total and kept == named and is_share(weight, total_weight, count)
      else => false
    }
  }

  match self {
    :counted(amount, named) => :counted(try amounts.share(amount, count), named)
    :weighed(weight) => :weighed(try weight.share(count))
    :both_ways(amount, named, weight) =>
      :both_ways(try amounts.share(amount, count), named, try weight.share(count))
  }
}

// By the product's own strength, that amount of it has exactly this weight.
pub spec fn weighs(amount: Int, weight: Weight, product: Product) -> Bool {
  product.strength is some(strength)
    and amount * strength.weight.thousandths_of_mcg()
      == weight.thousandths_of_mcg() * strength.per * parts_per_unit
}

spec fn is_plausible(amount: Int, product: Product) -> Bool {
  amount <= 20 * parts_per_unit or (product.unit is :ml and amount <= 100 * parts_per_unit)
}

// Returns the amount, and its unit unless it's a bare number. Fails with a Doubt if a weight can't
// be turned into an amount.
pub fn Measure.amount_of(self, product: Product) -> (Amount, Unit?) {
  claim if succeeds and @weight() is some(weight) { weighs(result.0, weight, product) }

  // Mistaking mcg for mg never gives a dose that's out of all proportion.
  claim if succeeds and self is :weighed(_) { is_plausible(result.0, product) }
  claim if self is :weighed(weight) {
    every amount: Int {
      if weighs(amount, weight, product) and is_plausible(amount, product) { succeeds }
    }
  }

  match self {
    :counted(amount, named) => (amount, named)
    :weighed(weight) => {
      parts = parts_in(weight, product)
      most = if product.unit is :ml { 100 } else { 20 }
      if parts > amounts.whole(most) {
        fail Doubt(
          :too_large,
          "{weight} is over {most} {product.unit.plural}, so mg and mcg may have been confused",
        )
      }

      (Int(parts), product.unit)
    }
    :both_ways(amount, named, weight) => {
      if parts_in(weight, product) != amount {
        fail Doubt(:ambiguous, "{weight} isn't the weight of the dose that it's paired with")
      }

      (amount, named)
    }
  }
}

// The parts of the product's unit that have this weight. The most grams of the weakest product are
// too many for an Int.
fn parts_in(weight: Weight, product: Product) -> i128 {
  strength = product.strength else fail doubts.about_strength()
  scaled = i128(weight.nanograms()) * strength.per * parts_per_unit
  if scaled % strength.weight.nanograms() != 0 {
    fail Doubt(:unsuitable, "this product can't be given in a dose of exactly {weight}")
  }

  scaled / strength.weight.nanograms()
}
