// The whole calculation, from directions as they were typed to the packs to dispense.
import ./abbreviations { Expansion, Glossary }
import ./amounts { Amount, parts_per_unit }
import ./brackets
import ./coverage
import ./demand { Demand }
import ./directions
import ./doubts { Doubt }
import ./packs { Opening }
import ./phrases
import ./products { Days, Product, max_packs, max_units }
import ./reading
import ./schedule { Schedule }
import ./words

// This has its own copy of the product, so a later change to that doesn't alter an answer.
pub data Supply {
  product: Product,
  reading: Text,
  schedule: Schedule,
  quantity: Amount,
  openings: List<Opening>,
  days_covered: Int,
}

// A referral has no place for a quantity.
pub type Outcome = calculated(Supply) | referred(List<Doubt>)

// The quantity is the sum of the schedule's days, and no other packs cover those with less waste.
pub spec fn is_right(supply: Supply, product: Product, demand: Demand) -> Bool {
  supply.product == product
    and schedule.are_measurable(supply.schedule.steps, product)
    and supply.schedule.is_complete()
    and supply.quantity == demand.total()
    and packs.covers(supply.openings, demand, product)
    and every other: List<Opening> {
      if packs.covers(other, demand, product) {
        packs.units_in(supply.openings) <= packs.units_in(other)
      }
    }
}

// Each day that's said to be covered after the schedule gets its doses from the last pack, before
// that expires.
pub spec fn are_days_right(supply: Supply) -> Bool {
  supply.openings.last() is some(last_pack)
    and last_pack.day <= supply.schedule.days + 1
    and coverage.is_covered(
      supply.days_covered,
      supply.schedule,
      last_pack.pack.holds * parts_per_unit - (last_pack.to - last_pack.from),
      if supply.product.days_after_opening is some(life) { last_pack.day + life - 1 } else { none },
    )
}

pub fn calculate(text: Str, product: Product, supply_days: Days?, glossary: Glossary) -> Outcome {
  claim if result is :calculated(_) {
    every part in brackets.cut(text, glossary) { part.is_understood(glossary) }
  }

  // If a product has no strength, a weight can't be turned into a number of its units.
  claim if result is :calculated(_) and product.strength is none {
    every word in words.split(text) { not words.names_weight(word) }
  }

  claim if result is :calculated(supply) { directions.are_weighed(supply.schedule.steps, product) }

  claim if result is :calculated(supply) { supply.quantity == supply.schedule.needs().sum() }
  claim if result is :calculated(supply) {
    is_right(supply, product, Demand(supply.schedule.needs()))
  }

  claim if result is :calculated(supply) { are_days_right(supply) }
  claim if result is :calculated(supply) and not supply.schedule.has_end() {
    supply.schedule.days == (supply_days else product.usual_supply_days)
  }

  expansion = brackets.expand(text, glossary)
  if not expansion.doubts.is_empty() { return :referred(expansion.doubts) }
  if product.strength is none and words.split(text).any(word => words.names_weight(word)) {
    return :referred([doubts.about_strength()])
  }

  supply = supply_for(expansion, product, supply_days) catch doubt { return :referred([doubt]) }

  :calculated(supply)
}

fn supply_for(expansion: Expansion, product: Product, supply_days: Days?) -> Supply {
  claim if succeeds { result.quantity == result.schedule.needs().sum() }
  claim if succeeds { is_right(result, product, Demand(result.schedule.needs())) }
  claim if succeeds { are_days_right(result) }
  claim if succeeds { directions.are_weighed(result.schedule.steps, product) }
  claim if succeeds and not result.schedule.has_end() {
    result.schedule.days == (supply_days else product.usual_supply_days)
  }

  steps = directions.parse(phrases.group(expansion.tokens, expansion.dots), product)
  planned = schedule.plan(steps, product, supply_days)
  demand = Demand(planned.needs())
  if demand.total() > amounts.whole(max_units) {
    fail Doubt(:too_large, "the quantity is over {max_units} {product.unit.plural}")
  }

  openings = packs.choose(demand, product)
    else fail Doubt(:too_large, "there are too many ways to combine the packs")
  if openings.size > max_packs { fail Doubt(:too_large, "it takes over {max_packs} packs") }

  // Only the last pack has anything left to use, since the others are empty or out of date.
  last_pack = openings.last() else panic("day 1 always has a dose")
  days_covered =
    coverage.days_covered(planned, last_pack.left_over(), last_pack.use_by_day(product))
  Supply {
    product,
    reading: reading.of_steps(planned.steps, product.unit),
    schedule: planned,
    quantity: demand.total(),
    openings,
    days_covered,
  }
}
