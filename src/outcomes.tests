// How the tests of several subjects run a whole calculation.
import ./abbreviations { Abbreviation, Glossary, Meaning }
import ./calculator { Outcome, Supply }
import ./doubts { Doubt }
import ./products { Days, OnHand, Product }
import ./reading
import ./samples
import ./starter_glossary

// Shorthand, and its one meaning.
pub type Saved = (Text, Meaning)

// A new server's abbreviations. `saved` is added to them, even if it would be refused today.
pub fn starting_glossary(saved: [Saved] = []) -> Glossary {
  var glossary = Glossary()
  starter_glossary.add_to(edit glossary)
  for (shorthand, meaning) in saved {
    glossary.put(abbreviations.key_for(shorthand), Abbreviation { meanings: [meaning] })
  }

  glossary
}

pub fn outcome_of(
  text: Str,
  product: Product,
  supply_days: Days? = none,
  on_hand: OnHand? = none,
  saved: [Saved] = [],
) -> Outcome {
  calculator.calculate(text, product, supply_days, on_hand, starting_glossary(saved))
}

pub fn supply_of(
  text: Str,
  product: Product,
  supply_days: Days? = none,
  on_hand: OnHand? = none,
) -> Supply {
  :calculated(supply) =
    outcome_of(text, product, supply_days, on_hand) else panic("it was referred")
  supply
}

// The quantity, the sizes of the packs and the days covered, or else the reasons for a referral.
pub fn summary(text: Str, product: Product, supply_days: Days? = none) -> Text {
  match outcome_of(text, product, supply_days) {
    :calculated(supply) => {
      sizes = supply.openings.map(opening => Int(opening.pack.holds)).sorted()
      "{reading.number(supply.quantity, product.unit)} from {sizes} for {supply.days_covered}"
    }
    :referred(doubts) => doubts.map(doubt => doubt.reason.name).join(" ")
  }
}

pub fn of_tablets(text: Str) -> Text { summary(text, samples.tablets([28, 50], :quarters)) }

pub fn of_insulin(text: Str) -> Text { summary(text, samples.product(:unit, [300])) }

const tablets_of_5_mg = samples.with_strength(samples.tablets([28]), "5 mg")

pub fn of_5_mg(text: Str) -> Text { summary(text, tablets_of_5_mg) }

// The detail of the one doubt that the directions get, which has to be about two meanings.
pub fn ambiguity_in(text: Str) -> Text {
  :referred([Doubt { reason: :ambiguous, detail }]) =
    outcome_of(text, tablets_of_5_mg) else panic("it doesn't get just that doubt")
  detail
}
