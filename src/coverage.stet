// Works out how many days a supply lasts.
part proofs/coverage

import ./amounts { Amount }
import ./directions { Interval, Step, is_course, total_of }
import ./schedule { Schedule, fixed_days, need_on }

// What the patient uses after one day, up to the end of another.
pub spec fn need_between(steps: [Step], after: Int, last_day: Int) -> Int {
  range_list(after + 1, last_day + 1).sum(day => need_on(steps, day))
}

// From the end of the schedule to the end of `last_day`, there's enough left for every dose, and
// it's in date on every day that has one.
pub spec fn lasts_until(last_day: Int, schedule: Schedule, left: Int, use_by_day: Int?) -> Bool {
  need_between(schedule.steps, schedule.days, last_day) <= left
    and every day in schedule.days + 1..=last_day {
      if need_on(schedule.steps, day) > 0 and use_by_day is some(last) { day <= last }
    }
}

// What's left lasts for these days. If the course has no end, it wouldn't last for one more.
pub spec fn is_covered(days: Int, schedule: Schedule, left: Int, use_by_day: Int?) -> Bool {
  days >= schedule.days
    and lasts_until(days, schedule, left, use_by_day)
    and if schedule.has_end() {
      days == schedule.days
    } else {
      not lasts_until(days + 1, schedule, left, use_by_day)
    }
}

// A course that ends covers just its own days. One that doesn't goes on with what's left at the end
// of the schedule, until that runs out or is past `use_by_day`.
pub fn days_covered(schedule: Schedule, left: Amount, use_by_day: Int?) -> Int {
  proved require schedule.is_complete()
  claim is_covered(result, schedule, left, use_by_day)

  step = schedule.steps[schedule.steps.size - 1]
  if step.days is not none { return schedule.days }
  earlier_days = schedule.steps.sum(earlier => earlier.days else 0)
  next_dosing_day = earlier_days + (schedule.days - earlier_days).round_up(step.every_days) + 1
  further = further_dosing_days(
    left,
    directions.used_by(step.doses),
    next_dosing_day,
    step.every_days,
    use_by_day,
  )

  covered = next_dosing_day + further * step.every_days - 1

  // The days up to `covered` use `further` days' doses, and the next day needs one more lot.
  spec steps = schedule.steps
  prove earlier_days == fixed_days(steps)
  prove next_dosing_day == earlier_days + dosing_days_by(steps, schedule.days) * step.every_days + 1
  prove dosing_days_by(steps, covered) == dosing_days_by(steps, schedule.days) + further
  prove dosing_days_by(steps, covered + 1) == dosing_days_by(steps, schedule.days) + further + 1
  proof adds_up(steps, schedule.days, covered)
  proof adds_up(steps, schedule.days, covered + 1)  // This is why one more day isn't covered.
  proof last_step_repeats(steps, covered + 1)
  prove need_on(steps, covered + 1) > 0

  // The last of those doses is an interval before that day, and so is in date.
  prove every day in schedule.days + 1..=covered {
    if need_on(steps, day) > 0 { further > 0 and day <= covered + 1 - step.every_days }
  } by {
    last_step_repeats(steps, day)
  }

  covered
}

// How many dosing days in a row, from `first_day` on, get all of their doses from what's left.
fn further_dosing_days(
  left: Amount,
  daily: Amount,
  first_day: Int,
  every_days: Interval,
  use_by_day: Int?,
) -> Int {
  require daily > 0
  claim result >= 0 and result * daily <= left

  // No dose is counted after the stock's last day.
  claim if result > 0 and use_by_day is some(last) { first_day + (result - 1) * every_days <= last }

  // One more day would run short, or be out of date.
  claim (result + 1) * daily > left
    or (use_by_day is some(last) and first_day + result * every_days > last)

  in_stock = left / daily
  last_day = use_by_day else return in_stock
  if last_day < first_day { 0 } else { min(in_stock, (last_day - first_day) / every_days + 1) }
}
