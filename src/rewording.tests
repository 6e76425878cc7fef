// Helpers for tests that write directions in two ways that a prescriber could mean alike. The
// looser one may be referred, but it must never be read as anything other than the plainer one.
import ./outcomes { Saved, outcome_of }
import ./products { Product }
import ./samples

pub const tablets = samples.tablets([1_000], :quarters)

// Shorthand that a pharmacist might well add.
const added: List<Saved> = [
  ("am", :directions("in the morning")),
  ("pm", :directions("in the evening")),
  ("midnight", :directions("at night")),
  ("wkly", :directions("weekly")),
  ("monthly", :directions("every 28 days")),
  ("cc", :advice("with meals")),
  ("acb", :advice("30 minutes before Breakfast")),
]

// The reading and the quantity, or none for a referral.
pub fn read_as(text: Str, product: Product = tablets) -> (Text, Int)? {
  :calculated(supply) = outcome_of(text, product, saved: added) else return none
  (supply.reading, supply.quantity)
}

pub fn expect_same_or_referred(loose: Str, plain: Str, product: Product = tablets) {
  given = read_as(loose, product)
  expect given is none or given == read_as(plain, product)
}
