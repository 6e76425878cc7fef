// The whole calculation, from directions as they were typed to the packs to dispense.
import ./abbreviations { Glossary }
import ./amounts { Amount, parts_per_unit }
import ./brackets
import ./coverage
import ./demand { Demand }
import ./directions
import ./doubts { Doubt }
import ./expansions { Expansion }
import ./packs { Opening }
import ./phrases
import ./products { Days, OnHand, Product, max_packs, max_units }
import ./reading
import ./schedule { Schedule }
import ./stock
import ./words

// This has its own copy of the product, so a later change to that doesn't alter an answer.
pub data Supply {
  product: Product,
  reading: Text,
  schedule: Schedule,
  quantity: Amount,
  openings: List<Opening>,  // The new packs, which supply the rest of the quantity.
  days_covered: Int,
  from_on_hand: Amount? = none,  // This is none unless `on_hand` was sent.
}

// A referral has no place for a quantity.
pub type Outcome = calculated(Supply) | referred(List<Doubt>)

// `rest` is what the schedule needs after the stock on hand. The packs cover that, and no others do
// with less waste.
pub spec fn is_right(supply: Supply, product: Product, rest: Demand) -> Bool {
  supply.product == product
    and schedule.are_measurable(supply.schedule.steps, product)
    and supply.schedule.is_complete()
    and supply.quantity == (supply.from_on_hand else 0) + rest.total()
    and packs.covers(supply.openings, rest, product)
    and every other: List<Opening> {
      if packs.covers(other, rest, product) {
        packs.units_in(supply.openings) <= packs.units_in(other)
      }
    }
}

// Each day that's said to be covered after the schedule gets its doses from the last pack, before
// that expires. With no pack, it gets them from spare stock on hand, which has to be one that
// keeps.
pub spec fn are_days_right(supply: Supply, on_hand: OnHand?) -> Bool {
  Supply { product, schedule: planned, days_covered: days, .. } = supply
  if supply.openings.last() is some(last_pack) {
    last_pack.day <= planned.days + 1
      and coverage.is_covered(
        days,
        planned,
        last_pack.pack.holds * parts_per_unit - (last_pack.to - last_pack.from),
        if product.days_after_opening is some(life) { last_pack.day + life - 1 } else { none },
      )
  } else {
    product.days_after_opening is none
      and coverage.is_covered(
        days,
        planned,
        (on_hand else 0) * parts_per_unit - supply.quantity,
        none,
      )
  }
}

// The patient's own stock goes first, as far as it reaches. None of it is counted if it may have
// expired, and none is shown if it wasn't sent.
pub spec fn is_stock_right(supply: Supply, on_hand: OnHand?) -> Bool {
  units = on_hand else return supply.from_on_hand is none
  supply.from_on_hand is some(own)
    and if supply.product.days_after_opening is none {
      own == min(units * parts_per_unit, supply.quantity)
    } else {
      own == 0
    }
}

pub fn calculate(
  text: Str,
  product: Product,
  supply_days: Days?,
  on_hand: OnHand?,
  glossary: Glossary,
) -> Outcome {
  claim if result is :calculated(_) {
    every part in brackets.cut(text, glossary) { part.is_understood(glossary) }
  }

  // If a product has no strength, a weight can't be turned into a number of its units.
  claim if result is :calculated(_) and product.strength is none {
    every word in words.split(text) { not words.names_weight(word) }
  }

  claim if result is :calculated(supply) { directions.are_weighed(supply.schedule.steps, product) }

  claim if result is :calculated(supply) { supply.quantity == supply.schedule.needs().sum() }
  claim if result is :calculated(supply) {
    is_right(supply, product, Demand(supply.schedule.needs()).after(supply.from_on_hand else 0))
  }

  claim if result is :calculated(supply) { is_stock_right(supply, on_hand) }

  // The same stock is never counted twice.
  claim if result is :calculated(supply) {
    (supply.from_on_hand else 0) + packs.used_from(supply.openings) == supply.quantity
  }

  // The patient never goes home with too little, nor with a pack when they needed none.
  claim if result is :calculated(supply) {
    ((on_hand else 0) + packs.units_in(supply.openings)) * parts_per_unit >= supply.quantity
  }

  claim if result is :calculated(supply) and supply.from_on_hand == supply.quantity {
    supply.openings.is_empty()
  }

  claim if result is :calculated(supply) { are_days_right(supply, on_hand) }
  claim if result is :calculated(supply) and not supply.schedule.has_end() {
    supply.schedule.days == (supply_days else product.usual_supply_days)
  }

  expansion = brackets.expand(text, glossary)
  if not expansion.doubts.is_empty() { return :referred(expansion.doubts) }
  if product.strength is none and words.split(text).any(word => words.names_weight(word)) {
    return :referred([doubts.about_strength()])
  }

  supply = supply_for(expansion, product, supply_days, on_hand) catch doubt {
    return :referred([doubt])
  }

  spec rest = Demand(supply.schedule.needs()).after(supply.from_on_hand else 0)
  proof packs.give_exactly_the_demand(supply.openings, rest, product)
  prove if rest.total() == 0 { packs.covers([], rest, product) }
  :calculated(supply)
}

fn supply_for(
  expansion: Expansion,
  product: Product,
  supply_days: Days?,
  on_hand: OnHand?,
) -> Supply {
  claim if succeeds { result.quantity == result.schedule.needs().sum() }
  claim if succeeds {
    is_right(result, product, Demand(result.schedule.needs()).after(result.from_on_hand else 0))
  }

  claim if succeeds { is_stock_right(result, on_hand) }
  claim if succeeds { are_days_right(result, on_hand) }
  claim if succeeds { directions.are_weighed(result.schedule.steps, product) }
  claim if succeeds and not result.schedule.has_end() {
    result.schedule.days == (supply_days else product.usual_supply_days)
  }

  steps = directions.parse(phrases.group(expansion), product)
  planned = schedule.plan(steps, product, supply_days)
  demand = Demand(planned.needs())
  if demand.total() == 0 { panic("day 1 always has a dose") }
  if demand.total() > amounts.whole(max_units) {
    fail Doubt(:too_large, "the quantity is over {max_units} {product.unit.plural}")
  }

  usable = stock.usable(on_hand else 0, product)
  from_on_hand = min(usable, demand.total())
  openings = packs.choose(demand.after(from_on_hand), product)
    else fail Doubt(:too_large, "there are too many ways to combine the packs")
  if openings.size > max_packs { fail Doubt(:too_large, "it takes over {max_packs} packs") }

  // A pack is only opened once the stock and the packs before it are used up or out of date.
  days_covered = if openings.last() is some(last_pack) {
    coverage.days_covered(planned, last_pack.left_over(), last_pack.use_by_day(product))
  } else {
    coverage.days_covered(planned, usable - from_on_hand, none)
  }

  Supply {
    product,
    reading: reading.of_steps(planned.steps, product.unit),
    schedule: planned,
    quantity: demand.total(),
    openings,
    days_covered,
    from_on_hand: on_hand.map(_ => from_on_hand),
  }
}
