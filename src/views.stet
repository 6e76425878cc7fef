// What callers are sent about a calculation. Amounts are text, such as "7 1/2" or "2.5", because a
// JSON number can't hold a third.
import json { Json }
import ./amounts
import ./calculations { Calculation, Clarified, Review, Stamp }
import ./calculator { Supply }
import ./doubts { Doubt }
import ./phrases { Place, TimeOfDay }
import ./products { Unit }
import ./reading

pub type Status = calculated | referred | clarified | declined

pub data CalculationView {
  id: Text,
  status: Status,
  product: Text,
  directions: Text,
  supply_days: Int?,
  submitted: Stamp,
  doubts: List<Doubt>? = none,
  review: ReviewView? = none,
  supply: SupplyView? = none,
}

pub CalculationView is Json

pub data ReviewView {
  by: Text,
  at: Moment,
  directions: Text? = none,
  supply_days: Int? = none,
  note: Text? = none,
}

pub data SupplyView {
  product_name: Text,
  reading: Text,
  unit: Unit,
  quantity: Text,
  dispensed: Text,
  waste: Text,
  days_covered: Int,
  packs: List<PackView>,
  openings: List<OpeningView>,
  schedule: List<DayView>,
}

pub data PackView { name: Text, holds: Int, count: Int }
pub data OpeningView { pack: Text, open_on_day: Int, use_by_day: Int?, used: Text }
pub data DayView { day: Int, total: Text, doses: List<DoseView> }
pub data DoseView { amount: Text, time: TimeOfDay?, place: Place? }

pub fn of_calculation(id: Str, calculation: Calculation) -> CalculationView {
  submission = CalculationView {
    id,
    status: :referred,
    product: calculation.product_code,
    directions: calculation.directions,
    supply_days: calculation.supply_days,
    submitted: calculation.submitted,
  }

  match calculation.outcome {
    :calculated(supply) => CalculationView {
      ..submission,
      status: :calculated,
      supply: of_supply(supply),
    }
    :referred(doubts) => {
      referral = CalculationView { ..submission, doubts }
      if calculation.review is some(review) { with_review(referral, review) } else { referral }
    }
  }
}

fn with_review(referral: CalculationView, review: Review) -> CalculationView {
  Stamp { by, at } = review.stamp
  match review.decision {
    :clarified(Clarified { directions, supply_days, supply }) => CalculationView {
      ..referral,
      status: :clarified,
      review: ReviewView { by, at, directions, supply_days },
      supply: of_supply(supply),
    }
    :declined(note) => CalculationView {
      ..referral,
      status: :declined,
      review: ReviewView { by, at, note },
    }
  }
}

fn of_supply(supply: Supply) -> SupplyView {
  unit = supply.product.unit
  dispensed = supply.openings.sum(opening => amounts.whole(opening.pack.holds))
  SupplyView {
    product_name: supply.product.name,
    reading: supply.reading,
    unit,
    quantity: reading.number(supply.quantity, unit),
    dispensed: reading.number(dispensed, unit),
    waste: reading.number(dispensed - supply.quantity, unit),
    days_covered: supply.days_covered,
    packs: packs_of(supply),
    openings: supply.openings.map(opening => OpeningView {
      pack: opening.pack.name,
      open_on_day: opening.day,
      use_by_day: opening.use_by_day(supply.product),
      used: reading.number(opening.to - opening.from, unit),
    }),
    schedule: days_of(supply),
  }
}

// How many of each pack to dispense, from the largest.
fn packs_of(supply: Supply) -> List<PackView> {
  var counts = Map<(Text, Int), Int>()
  for opening in supply.openings { counts.increment((opening.pack.name, opening.pack.holds)) }
  counts
    .map(((name, holds), count) => PackView { name, holds, count })
    .sorted_by(pack => -pack.holds)
}

fn days_of(supply: Supply) -> List<DayView> {
  unit = supply.product.unit
  var days = List<DayView>()
  for at, need in supply.schedule.needs() {
    doses = supply.schedule.doses_on(at + 1).map(dose => {
      DoseView { amount: reading.number(dose.amount, unit), time: dose.time, place: dose.place }
    })

    days.push(DayView { day: at + 1, total: reading.number(need, unit), doses })
  }

  days
}
