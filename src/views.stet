// What callers are sent about a calculation. Amounts are text, such as "7 1/2" or "2.5", because a
// JSON number can't hold a third.
import json { Json }
import ./amounts { Amount, parts_per_unit }
import ./calculations { Calculation, Clarified, Review, Stamp }
import ./calculator { Supply }
import ./doubts { Doubt }
import ./packs { Opening, units_in }
import ./phrases { Place, TimeOfDay }
import ./products { Pack, Product, Strength, Unit }
import ./reading
import ./schedule { Schedule, need_on }

pub type Status = calculated | referred | clarified | declined

pub data CalculationView {
  id: Text,
  status: Status,
  product: Text,
  directions: Text,
  supply_days: Int?,
  on_hand: Int?,
  submitted: Stamp,
  doubts: List<Doubt>? = none,
  review: ReviewView? = none,
  supply: SupplyView? = none,
}

pub CalculationView is Json

pub data ReviewView {
  by: Text,
  at: Moment,
  directions: Text? = none,
  supply_days: Int? = none,
  on_hand: Int? = none,
  note: Text? = none,
}

pub data SupplyView {
  product_name: Text,
  strength: Strength?,
  reading: Text,
  unit: Unit,
  quantity: Text,
  from_on_hand: Text?,
  dispensed: Text,
  waste: Text,
  days_covered: Int,
  packs: List<PackView>,
  openings: List<OpeningView>,
  schedule: List<DayView>,
}

pub data PackView { name: Text, holds: Int, count: Int }
pub data OpeningView { pack: Text, open_on_day: Int, use_by_day: Int?, used: Text }
pub data DayView { day: Int, total: Text, doses: List<DoseView> }
pub data DoseView { amount: Text, time: TimeOfDay?, place: Place? }

// The view has the supply's own numbers, and lists exactly the packs that were chosen.
pub spec fn shows(view: SupplyView, supply: Supply) -> Bool {
  unit = supply.product.unit
  dispensed = units_in(supply.openings) * parts_per_unit
  view.unit == unit
    and view.strength == supply.product.strength
    and view.days_covered == supply.days_covered
    and spells(view.quantity, supply.quantity, unit)
    and (if supply.from_on_hand is some(own) {
      view.from_on_hand is some(text) and spells(text, own, unit)
    } else {
      view.from_on_hand is none
    })
    and spells(view.dispensed, dispensed, unit)
    and spells(view.waste, dispensed + (supply.from_on_hand else 0) - supply.quantity, unit)
    and lists(view.packs, supply.openings)
    and shows_days(view.schedule, supply.schedule, unit)
    and view.openings.size == supply.openings.size
    and every at in 0..view.openings.size {
      shows_opening(view.openings[at], supply.openings[at], supply.product)
    }
}

pub spec fn spells(text: Text, amount: Int, unit: Unit) -> Bool {
  0 <= amount <= Int.max_value() and text == reading.number(amount, unit)
}

// Each pack that's opened has a line, which says how many of it there are, and the lines add up.
pub spec fn lists(lines: [PackView], openings: [Opening]) -> Bool {
  lines.sum(line => line.count * line.holds) == units_in(openings)
    and (every opening in openings {
      any line in lines {
        line.name == opening.pack.name and line.holds == opening.pack.holds
      }
    })
    and every line in lines {
      line.count == openings.count(it => it.pack.name == line.name and it.pack.holds == line.holds)
    }
}

pub spec fn shows_opening(view: OpeningView, opening: Opening, product: Product) -> Bool {
  view.pack == opening.pack.name
    and view.open_on_day == opening.day
    and spells(view.used, opening.to - opening.from, product.unit)
    and if product.days_after_opening is some(life) {
      view.use_by_day is some(last) and last - opening.day + 1 == life
    } else {
      view.use_by_day is none
    }
}

// Each day is listed, with what the patient uses on it.
pub spec fn shows_days(days: [DayView], planned: Schedule, unit: Unit) -> Bool {
  days.size == planned.days and every at in 0..days.size {
    days[at].day == at + 1 and spells(days[at].total, need_on(planned.steps, at + 1), unit)
  }
}

pub fn of_calculation(id: Str, calculation: Calculation) -> CalculationView {
  // A referral shows no quantity unless a pharmacist has clarified it.
  claim match (calculation.outcome, calculation.review?.decision) {
    (:calculated(supply), _) | (_, some(:clarified(Clarified { supply, .. }))) =>
      result.supply is some(view) and shows(view, supply)
    else => result.supply is none
  }

  // The technician's stock is still shown once a pharmacist has used another.
  claim result.on_hand == calculation.on_hand
  claim if calculation.outcome is :referred(_)
      and calculation.review?.decision is some(:clarified(clarified)) {
    result.review is some(review) and review.on_hand == clarified.on_hand
  }

  submission = CalculationView {
    id,
    status: :referred,
    product: calculation.product_code,
    directions: calculation.directions,
    supply_days: calculation.supply_days,
    on_hand: calculation.on_hand,
    submitted: calculation.submitted,
  }

  match calculation.outcome {
    :calculated(supply) => CalculationView {
      ..submission,
      status: :calculated,
      supply: of_supply(supply),
    }
    :referred(doubts) => {
      referral = CalculationView { ..submission, doubts }
      if calculation.review is some(review) { with_review(referral, review) } else { referral }
    }
  }
}

fn with_review(referral: CalculationView, review: Review) -> CalculationView {
  Stamp { by, at } = review.stamp
  match review.decision {
    :clarified(Clarified { directions, supply_days, on_hand, supply }) => CalculationView {
      ..referral,
      status: :clarified,
      review: ReviewView { by, at, directions, supply_days, on_hand },
      supply: of_supply(supply),
    }
    :declined(note) => CalculationView {
      ..referral,
      status: :declined,
      review: ReviewView { by, at, note },
    }
  }
}

fn of_supply(supply: Supply) -> SupplyView {
  claim shows(result, supply)

  unit = supply.product.unit
  dispensed = supply.openings.sum(opening => amounts.whole(opening.pack.holds))
  from_packs = supply.quantity - (supply.from_on_hand else 0)
  SupplyView {
    product_name: supply.product.name,
    strength: supply.product.strength,
    reading: supply.reading,
    unit,
    quantity: reading.number(supply.quantity, unit),
    from_on_hand: supply.from_on_hand.map(own => reading.number(own, unit)),
    dispensed: reading.number(dispensed, unit),
    waste: reading.number(dispensed - from_packs, unit),
    days_covered: supply.days_covered,
    packs: packs_of(supply.openings),
    openings: supply.openings.map(opening => OpeningView {
      pack: opening.pack.name,
      open_on_day: opening.day,
      use_by_day: opening.use_by_day(supply.product),
      used: reading.number(opening.to - opening.from, unit),
    }),
    schedule: days_of(supply),
  }
}

// How many of each pack to dispense, from the largest.
fn packs_of(openings: [Opening]) -> List<PackView> {
  claim lists(result, openings)

  var lines = List<PackView>()
  for done, opening in openings {
    invariant lists(lines, openings[..done])
    invariant every i in 0..lines.size {
      every j in 0..i {
        lines[i].name != lines[j].name or lines[i].holds != lines[j].holds
      }
    }

    Pack { name, holds } = opening.pack
    if lines.find_where(line => line.name == name and line.holds == holds) is some(at) {
      lines[at].count += 1
    } else {
      lines.push(PackView { name, holds, count: 1 })
    }
  }

  lines.sorted_by(line => -line.holds)
}

fn days_of(supply: Supply) -> List<DayView> {
  claim shows_days(result, supply.schedule, supply.product.unit)

  unit = supply.product.unit
  var days = List<DayView>()
  for at, need in supply.schedule.needs() {
    doses = supply.schedule.doses_on(at + 1).map(dose => {
      DoseView { amount: reading.number(dose.amount, unit), time: dose.time, place: dose.place }
    })

    days.push(DayView { day: at + 1, total: reading.number(need, unit), doses })
  }

  days
}
