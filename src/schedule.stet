// Checks that steps suit a product, and lays them out over the days to supply.
import ./amounts { Amount, parts_per_unit }
import ./directions { Dose, Step, is_course }
import ./doubts { Doubt }
import ./phrases { Place }
import ./products { Days, Product, max_days }

// Day 1 is the first day of the first step. If the last step has no end, it goes on after `days`.
pub data Schedule { steps: List<Step>, days: Days }

// No dose needs a smaller piece of a tablet than the pharmacist allows.
pub spec fn are_measurable(steps: [Step], product: Product) -> Bool {
  every step in steps {
    every dose in step.doses {
      dose.amount * product.pieces_per_unit() % parts_per_unit == 0
    }
  }
}

// What a patient who follows the steps uses on a day, even one that's past the days to supply.
pub spec fn need_on(steps: [Step], day: Int) -> Int {
  step = steps.first() else return 0
  if step.days is some(days) and day > days { return need_on(steps[1..], day - days) }
  if (day - 1) % step.every_days == 0 { directions.total_of(step.doses) } else { 0 }
}

pub spec fn fixed_days(steps: [Step]) -> Int { steps.sum(step => step.days else 0) }

pub spec fn Schedule.has_end(self) -> Bool { @steps.last()?.days is not none }

// No step is cut short: a course that ends is supplied in full, and one that doesn't is supplied
// into its last step.
pub spec fn Schedule.is_complete(self) -> Bool {
  is_course(@steps)
    and if @has_end() { @days == fixed_days(@steps) } else { @days > fixed_days(@steps) }
}

// The steps are as they were read, except that a dose that named no side may have gained one.
pub spec fn only_add_sides(planned: [Step], read: [Step]) -> Bool {
  planned.size == read.size and every at in 0..read.size {
    planned[at].days == read[at].days
      and planned[at].every_days == read[at].every_days
      and planned[at].doses.size == read[at].doses.size
      and every nth in 0..read[at].doses.size {
        dose = read[at].doses[nth]
        planned[at].doses[nth]
          == Dose { ..dose, place: dose.place else planned[at].doses[nth].place }
      }
  }
}

// A dose only gains a side if no other side has been named by the end of its step.
pub spec fn guess_no_side(planned: [Step], read: [Step]) -> Bool {
  only_add_sides(planned, read) and every at in 0..read.size {
    every nth in 0..read[at].doses.size {
      if read[at].doses[nth].place is none and planned[at].doses[nth].place is some(gained) {
        every earlier in 0..=at {
          every other in read[earlier].doses { other.place is none or other.place == gained }
        }
      }
    }
  }
}

// `supply_days` is how long to supply for, if the directions don't end.
pub fn plan(steps: [Step], product: Product, supply_days: Days?) -> Schedule {
  proved require is_course(steps)
  claim if succeeds {
    are_measurable(result.steps, product) and result.is_complete()
  }

  claim if succeeds { only_add_sides(result.steps, steps) }
  claim if succeeds { guess_no_side(result.steps, steps) }
  claim if succeeds and supply_days is some(asked) { result.days == asked }
  claim if succeeds and supply_days is none and not result.has_end() {
    result.days == product.usual_supply_days
  }

  for step in steps {
    for dose in step.doses { check_dose(dose, product) }
  }

  prove are_measurable(steps, product)
  Schedule { steps: with_places(steps, product), days: length(steps, product, supply_days) }
}

fn check_dose(dose: Dose, product: Product) {
  units = product.unit.plural
  if dose.unit is some(named) and named != product.unit {
    fail Doubt(:unsuitable, "a dose is in {named.plural}, but the product is in {units}")
  }

  // "Take one" of a liquid may mean a ml or a spoonful.
  if dose.unit is none and product.unit.is_measured {
    fail Doubt(:incomplete, "each dose has to say that it's in {units}")
  }

  if dose.amount == 0 or dose.amount * product.pieces_per_unit() % parts_per_unit != 0 {
    fail Doubt(
      :unsuitable,
      "this product can't be given in a dose of {amounts.as_fraction(dose.amount)}",
    )
  }

  if dose.place is some(place) and product.site != place.site {
    fail Doubt(:unsuitable, "this product isn't for the {place.site}")
  }
}

// One eye or both makes a twofold difference, so every dose of such a product needs its side. A
// dose that names none has that of the doses before it, if they and the rest of its step agree.
fn with_places(steps: [Step], product: Product) -> List<Step> {
  claim if succeeds and are_measurable(steps, product) { are_measurable(result, product) }
  claim if succeeds { only_add_sides(result, steps) }
  claim if succeeds { guess_no_side(result, steps) }

  site = product.site else return steps
  var placed = copy steps, latest: Place? = none
  for at, edit step in placed {
    for edit dose in step.doses {
      if dose.place is some(place) {
        latest = place
      } else if latest is some(place) and name_no_other(steps[..at + 1], place) {
        dose.place = place
      } else {
        fail Doubt(:incomplete, "a dose doesn't say which {site}")
      }
    }
  }

  placed
}

fn name_no_other(steps: [Step], place: Place) -> Bool {
  steps.all(step => step.doses.all(dose => (dose.place else place) == place))
}

fn length(steps: [Step], product: Product, supply_days: Days?) -> Days {
  fixed = steps.sum(step => step.days else 0)
  if fixed > max_days or steps.any(step => step.every_days > max_days) {
    fail Doubt(:too_large, "the directions run for more than {max_days} days")
  }

  if steps.all(step => step.days is not none) {
    if supply_days is some(asked) and asked != fixed {
      fail Doubt(:ambiguous, "the directions last {fixed} days, but {asked} were asked for")
    }

    return fixed
  }

  days = supply_days else product.usual_supply_days
  if days <= fixed {
    fail Doubt(:incomplete, "the last step has no end, and begins after the {days} days to supply")
  }

  days
}

pub fn Schedule.doses_on(self, day: Days) -> [Dose] {
  claim directions.total_of(result) == need_on(@steps, day)

  var elapsed = day - 1  // since the first day of `step`
  for at, step in @steps {
    invariant elapsed >= 0 and need_on(@steps[at..], elapsed + 1) == need_on(@steps, day)

    if step.days is some(days) and elapsed >= days {
      elapsed -= days
    } else {
      return if elapsed % step.every_days == 0 { step.doses } else { [] }
    }
  }

  []
}

// How much of the product each day uses, from day 1.
pub fn Schedule.needs(self) -> List<Amount> {
  claim result.size == @days
  claim every day in 1..=@days { result[day - 1] == directions.total_of(@doses_on(day)) }
  claim every day in 1..=@days { result[day - 1] == need_on(@steps, day) }

  List.filled_by(@days, at => directions.used_by(@doses_on(at + 1)))
}
