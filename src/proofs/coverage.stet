// Why the count of days in coverage.stet is right.
part of coverage

// Once the other steps are over, the last one has a dosing day at each interval.
proof fn last_step_repeats(steps: [Step], day: Int) {
  require is_course(steps) and steps[steps.size - 1].days is none and day > fixed_days(steps)

  spec last = steps[steps.size - 1]
  claim need_on(steps, day)
    == if (day - fixed_days(steps) - 1) % last.every_days == 0 { total_of(last.doses) } else { 0 }

  decreases steps.size

  if steps.size > 1 { last_step_repeats(steps[1..], day - (steps[0].days else 0)) }
}

// How many of the last step's dosing days there have been by the end of a day.
spec fn dosing_days_by(steps: [Step], day: Int) -> Int {
  require steps.size >= 1

  (day - fixed_days(steps)).ceil_div(steps[steps.size - 1].every_days)
}

proof fn adds_up(steps: [Step], after: Int, last_day: Int) {
  require is_course(steps) and steps[steps.size - 1].days is none
  require fixed_days(steps) <= after <= last_day
  claim need_between(steps, after, last_day)
    == total_of(steps[steps.size - 1].doses)
      * (dosing_days_by(steps, last_day) - dosing_days_by(steps, after))
  decreases last_day - after

  if last_day > after {
    adds_up(steps, after, last_day - 1)
    last_step_repeats(steps, last_day)
    counts_one_more(last_day - 1 - fixed_days(steps), steps[steps.size - 1].every_days)
  }
}

proof fn counts_one_more(elapsed: Int, interval: Int) {
  require elapsed >= 0 and interval >= 1
  claim (elapsed + 1).ceil_div(interval)
    == elapsed.ceil_div(interval) + if elapsed % interval == 0 { 1 } else { 0 }
}
