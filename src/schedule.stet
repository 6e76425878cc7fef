// Checks that steps suit a product, and lays them out over the days to supply.
import ./amounts { Amount, parts_per_unit }
import ./directions { Dose, Step }
import ./doubts { Doubt }
import ./phrases { Place }
import ./products { Days, Product, max_days }

// Day 1 is the first day of the first step. If the last step has no end, it goes on after `days`.
pub data Schedule { steps: List<Step>, days: Days }

// No dose needs a smaller piece of a tablet than the pharmacist allows.
pub spec fn are_measurable(steps: [Step], product: Product) -> Bool {
  every step in steps {
    every dose in step.doses {
      dose.amount * product.pieces_per_unit() % parts_per_unit == 0
    }
  }
}

// `supply_days` is how long to supply for, if the directions don't end.
pub fn plan(steps: [Step], product: Product, supply_days: Days?) -> Schedule {
  claim if succeeds { are_measurable(result.steps, product) }

  for step in steps {
    for dose in step.doses { check_dose(dose, product) }
  }

  prove are_measurable(steps, product)
  Schedule { steps: with_places(steps, product), days: length(steps, product, supply_days) }
}

fn check_dose(dose: Dose, product: Product) {
  units = product.unit.plural
  if dose.unit is some(named) and named != product.unit {
    fail Doubt(:unsuitable, "a dose is in {named.plural}, but the product is in {units}")
  }

  // "Take one" of a liquid may mean a ml or a spoonful.
  if dose.unit is none and product.unit.is_measured {
    fail Doubt(:incomplete, "each dose has to say that it's in {units}")
  }

  if dose.amount == 0 or dose.amount * product.pieces_per_unit() % parts_per_unit != 0 {
    fail Doubt(
      :unsuitable,
      "this product can't be given in a dose of {amounts.as_fraction(dose.amount)}",
    )
  }

  if dose.place is some(place) and product.site != place.site {
    fail Doubt(:unsuitable, "this product isn't for the {place.site}")
  }
}

// One eye or both makes a twofold difference, so every dose of such a product needs its side. A
// dose that names none has that of the doses before it, if they all agree.
fn with_places(steps: [Step], product: Product) -> List<Step> {
  claim if succeeds and are_measurable(steps, product) { are_measurable(result, product) }

  site = product.site else return steps
  var placed = copy steps, named = List<Place>()
  for edit step in placed {
    for edit dose in step.doses {
      if dose.place is some(place) {
        named.push_unique(place)
      } else {
        [place] = named else fail Doubt(:incomplete, "a dose doesn't say which {site}")
        dose.place = place
      }
    }
  }

  placed
}

fn length(steps: [Step], product: Product, supply_days: Days?) -> Days {
  fixed = steps.sum(step => step.days else 0)
  if fixed > max_days or steps.any(step => step.every_days > max_days) {
    fail Doubt(:too_large, "the directions run for more than {max_days} days")
  }

  if steps.all(step => step.days is not none) {
    if supply_days is some(asked) and asked != fixed {
      fail Doubt(:ambiguous, "the directions last {fixed} days, but {asked} were asked for")
    }

    return fixed
  }

  days = supply_days else product.usual_supply_days
  if days <= fixed {
    fail Doubt(:incomplete, "the last step has no end, and begins after the {days} days to supply")
  }

  days
}

pub fn Schedule.doses_on(self, day: Days) -> [Dose] {
  var elapsed = day - 1  // since the first day of `step`
  for step in @steps {
    if step.days is some(days) and elapsed >= days {
      elapsed -= days
    } else {
      return if elapsed % step.every_days == 0 { step.doses } else { [] }
    }
  }

  []
}

// How much of the product each day uses, from day 1.
pub fn Schedule.needs(self) -> List<Amount> {
  claim result.size == @days
  claim every day in 1..=@days { result[day - 1] == @doses_on(day).sum(dose => dose.used()) }

  List.filled_by(@days, at => @doses_on(at + 1).sum(dose => dose.used()))
}
