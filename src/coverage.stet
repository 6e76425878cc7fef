// Works out how many days the dispensed packs last.
import ./amounts { Amount }
import ./directions { Interval }
import ./packs { Opening }
import ./products { Product }
import ./schedule { Schedule }

// A course that ends covers just its own days. One that doesn't goes on with what's left in the
// last pack, since the others are empty or out of date by then.
pub fn days_covered(schedule: Schedule, last_pack: Opening, product: Product) -> Int {
  step = schedule.steps[schedule.steps.size - 1]
  if step.days is not none { return schedule.days }
  earlier_days = schedule.steps.sum(earlier => earlier.days else 0)
  next_dosing_day = earlier_days + (schedule.days - earlier_days).round_up(step.every_days) + 1
  further = further_dosing_days(
    last_pack.left_over(),
    directions.used_by(step.doses),
    next_dosing_day,
    step.every_days,
    last_pack.use_by_day(product),
  )

  next_dosing_day + further * step.every_days - 1
}

// How many dosing days in a row, from `first_day` on, get all of their doses from what's left.
fn further_dosing_days(
  left: Amount,
  daily: Amount,
  first_day: Int,
  every_days: Interval,
  use_by_day: Int?,
) -> Int {
  require daily > 0
  claim result >= 0 and result * daily <= left

  // No dose is counted after the pack's last day.
  claim if result > 0 and use_by_day is some(last) { first_day + (result - 1) * every_days <= last }

  // One more day would run short, or be out of date.
  claim (result + 1) * daily > left
    or (use_by_day is some(last) and first_day + result * every_days > last)

  in_pack = left / daily
  last_day = use_by_day else return in_pack
  if last_day < first_day { 0 } else { min(in_pack, (last_day - first_day) / every_days + 1) }
}
