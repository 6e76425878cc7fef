// Puts phrases together into the steps of a course. Wherever two readers could differ about what's
// meant, this fails with a Doubt and doesn't guess. Only the first doubt is shown, so the order of
// the checks is part of the answer.
import ./amounts { Amount }
import ./doubts { Doubt }
import ./measures { Measure }
import ./phrases { Frequency, Phrase, Place, TimeOfDay }
import ./products { Product, Unit }
import ./punctuation
import ./weights { Weight }
import ./words

// One dose on a dosing day. `amount` goes on each side that `place` names.
pub data Dose {
  amount: Amount,
  unit: Unit?,
  place: Place? = none,
  time: TimeOfDay? = none,
  advice: List<Text> = [],
  weight: Weight? = none,  // That of `amount`, if the directions gave one.
}

pub type Interval = Int where it >= 1

// A step's first day is a dosing day. Only the last step can have no `days`, and so no end.
pub data Step { doses: List<Dose>, every_days: Interval, hours_apart: Int?, days: Interval? }
  where not doses.is_empty()

const max_doses_per_day = 24

// There's at least one step, and only the last can go on without end.
pub spec fn is_course(steps: [Step]) -> Bool {
  steps.size >= 1 and every at in 0..steps.size - 1 { steps[at].days is not none }
}

// Each dose that has a weight is exactly the amount of the product that has that weight.
pub spec fn are_weighed(steps: [Step], product: Product) -> Bool {
  every step in steps {
    every dose in step.doses { is_weighed(dose, product) }
  }
}

pub spec fn is_weighed(dose: Dose, product: Product) -> Bool {
  if dose.weight is some(weight) { measures.weighs(dose.amount, weight, product) }
}

// The product is only needed to turn a weight into an amount.
pub fn parse(punctuated: [Phrase], product: Product) -> List<Step> {
  claim if succeeds { is_course(result) }
  claim if succeeds { are_weighed(result, product) }

  punctuation.check(punctuated)
  phrases = punctuation.drop(punctuated)
  if phrases.any(it => it is :dose(measure) and measure.weight() is not none)
      and phrases.any(it => it is :dose(:counted(_, none))) {
    fail Doubt(:ambiguous, "one dose is a weight, so another that has no unit may be one too")
  }

  stops = phrases.last_items(2) == [:then, :stop]
  var steps = List<Step>()
  for part in phrases[..phrases.size - if stops { 2 } else { 0 }].split_where(it => it is :then) {
    steps.push(draft_of(part).step(product))
  }

  if steps.is_empty() { fail Doubt(:incomplete, "there's no dose") }
  for at, step in steps {
    if step.days is none and (stops or at < steps.size - 1) {
      fail Doubt(:incomplete, "step {at + 1} doesn't say how long it lasts")
    }

    // After "weekly for 10 days", the next dose may be on day 11 or on day 15.
    if at < steps.size - 1 and step.days is some(days) and days % step.every_days != 0 {
      fail Doubt(
        :ambiguous,
        "step {at + 1} ends between doses, so it's unclear when the next one begins",
      )
    }
  }

  steps
}

// A dose as it was written, with the times of day that followed it.
data Written {
  measure: Measure,
  place: Place? = none,
  advice: List<Text> = [],
  times: List<TimeOfDay> = [],
  is_list_closed: Bool = true,
}

fn Written.divide(edit self, count: Int) {
  @measure = @measure.share(count) else fail Doubt(
    :unsuitable,
    "the day's total has no {count} equal shares that can be written exactly",
  )
}

fn Written.dose(self, product: Product, time: TimeOfDay? = none) -> Dose {
  claim if succeeds {
    is_weighed(result, product) and result.weight == @measure.weight()
  }

  (amount, unit) = @measure.amount_of(product)
  Dose { amount, unit, place: @place, time, advice: @advice, weight: @measure.weight() }
}

// What one step's phrases have said so far.
type Draft {
  written: List<Written> = [],
  frequency: Frequency? = none,
  days: Int? = none,
  has_daily_time: Bool = false,
  is_length_first: Bool = false,  // The length came before any frequency.
}

fn draft_of(phrases: [Phrase]) -> Draft {
  if phrases.first() is not some(:dose(_)) {
    fail Doubt(:incomplete, "each step has to begin with its dose")
  }

  var draft = Draft {}
  for at, phrase in phrases {
    match phrase {
      :dose(measure) => draft.add_dose(measure)
      :time(time, is_daily) => draft.add_time(time, is_daily, phrases[..at])
      :frequency(frequency) => {
        set_once(edit draft.frequency, frequency, "how often")
        if frequency is :divided(count) { draft.latest().divide(count) }
      }
      :duration(days) => {
        set_once(edit draft.days, days, "how long")
        draft.is_length_first = draft.frequency is none
      }
      :place(place) => set_once(edit draft.latest().place, place, "which side")
      :advice(advice) => draft.latest().advice.push_unique(advice)
      :as_needed => draft.latest().advice.push_unique("as needed")
      :also => if phrases.get(at + 1) is not some(:dose(_) | :time(_, _)) {
        fail Doubt(:not_understood, "'and' can only join doses or times of day")
      }
      :then | :stop => fail Doubt(:not_understood, "'then stop' can only end the directions")
      :mark(_) => panic("`parse` has dropped these")
    }

    draft.check_days_total(phrase)
    draft.check_meals(phrases, at)
  }

  draft
}

fn set_once<T: Plain>(edit slot: T?, value: T, what: Str) {
  if slot is not none { fail Doubt(:ambiguous, "a step says {what} more than once") }
  slot = value
}

fn Draft.latest(self) -> edit Written { @written[@written.size - 1] }

// The step's only dose, if that has no time of day.
fn Draft.untimed_dose(self) -> read Written? {
  if @written is [only] and only.times.is_empty() { only } else { none }
}

fn Draft.add_dose(edit self, measure: Measure) {
  if @frequency is not none or @days is not none {
    fail Doubt(:ambiguous, "a second dose may come after the first or beside it: it needs 'then'")
  }

  @written.push(Written { measure })
}

// Several times make several doses only as a list, in order and with "and" before the last.
// Otherwise they may describe one dose, as "every evening at bedtime" does.
fn Draft.add_time(edit self, time: TimeOfDay, is_daily: Bool, earlier: [Phrase]) {
  if is_daily { @has_daily_time = true }
  follows_and = earlier.last() is some(:also)
  follows_time = earlier.last_where(phrase => phrase is not :also) is some(:time(_, _))
  edit written = @latest()

  // "Before food and at night" adds a dose to some that have no time of day.
  if (follows_and or not written.times.is_empty()) and not follows_time {
    fail Doubt(:ambiguous, "the dose {time.words} may be apart from what comes before it")
  }

  if written.times.last() is some(previous) {
    if Int(time) <= Int(previous) {
      fail Doubt(:ambiguous, "times of day are repeated or out of order")
    }

    written.is_list_closed = follows_and
  }

  written.times.push(time)
}

// A dose with several times of day may be their total, if any frequency in days comes before the
// last time ("2 daily, morning and night") or "per day" comes after it ("2 morning and night per
// day"). `added` is the phrase that the draft has just taken in.
fn Draft.check_days_total(self, added: Phrase) {
  some(:every_days(_, is_per_day)) = @frequency else return
  if @latest().times.size > 1 and (added is :time(_, _) or is_per_day) {
    fail Doubt(:ambiguous, "the dose may be for each time, or for the whole day")
  }
}

// Advice that names a meal may mean a dose at each one, if it comes ahead of the dose's timing.
// The draft has just taken in `phrases[at]`.
fn Draft.check_meals(self, phrases: [Phrase], at: Size) {
  written = @latest()

  // "Ac qhs" is before meals and at bedtime, even with no "and". No meal comes before the morning.
  if phrases[at] is :time(time, _) and time is not :morning and written.times.size == 1 {
    has_count = @frequency is some(:times(_, _) | :every_hours(_))
    if not has_count and written.first_meal() is not none {
      fail Doubt(:ambiguous, "the dose {time.words} may be apart from one at each meal")
    }
  }

  // A time of day would settle "ac daily", so that waits for the step's last phrase.
  if at == phrases.size - 1 and @untimed_dose() is some(only) {
    daily = phrases.find_where(it => it is :frequency(:every_days(1, _))) else return
    if only.first_meal() is some(meal) and phrases[..daily].has(:advice(meal)) {
      fail Doubt(:ambiguous, "the dose may be once a day, or at each meal")
    }
  }
}

fn Written.first_meal(self) -> read Text? {
  @advice.first_where(advice => words.names_meal(advice))
}

// How many days apart the dosing days are, and how many doses each has if the frequency says.
data Rhythm { every_days: Int, count: Int? = none }

fn rhythm_of(frequency: Frequency) -> Rhythm {
  match frequency {
    :every_days(days, _) | :whole_week(days) => Rhythm { every_days: days }
    :times(count, days) if count > 1 and days > 1 =>
      fail Doubt(:ambiguous, "{count} doses in {days} days may fall on different days")
    :times(count, _) | :divided(count) if count > max_doses_per_day =>
      fail Doubt(:too_large, "there are more than {max_doses_per_day} doses a day")
    :times(count, days) => Rhythm { every_days: days, count }
    :divided(count) => Rhythm { every_days: 1, count }
    :every_hours(hours) if hours % 24 == 0 => Rhythm { every_days: hours / 24, count: 1 }
    :every_hours(hours) if 24 % hours == 0 => Rhythm { every_days: 1, count: 24 / hours }
    :every_hours(hours) =>
      fail Doubt(:ambiguous, "every {hours} hours isn't the same number of doses each day")
  }
}

fn Draft.step(self, product: Product) -> Step {
  claim if succeeds {
    every dose in result.doses { is_weighed(dose, product) }
  }

  rhythm = if @frequency is some(often) { rhythm_of(often) } else { Rhythm { every_days: 1 } }
  @check_rhythm(rhythm)
  if @untimed_dose() is some(only) {
    @untimed_step(only, rhythm, product)
  } else {
    @timed_step(rhythm, product)
  }
}

// Refers a step whose frequency doesn't fit the rest of what it says.
fn Draft.check_rhythm(self, rhythm: Rhythm) {
  Rhythm { every_days, count } = rhythm
  if @has_daily_time and every_days > 1 {
    fail Doubt(:ambiguous, "a step is both daily and every {every_days} days")
  }

  if @may_be_cycle(every_days) {
    fail Doubt(
      :ambiguous,
      "a step may be one dose, or a course that repeats every {every_days} days",
    )
  }

  if @written.size > 1 and (count is not none or every_days > 1) {
    fail Doubt(:ambiguous, "the frequency may be for the last dose, or for all of them")
  }
}

// "For 7 days a week" and "every 4 weeks for 5 days" say how many days in each period have doses.
// Taken as the length of the step, they'd come to a single dose.
fn Draft.may_be_cycle(self, every_days: Int) -> Bool {
  days = @days else return false
  every_days > 1 and (days < every_days or (days == every_days and @is_length_first))
}

// A step such as "1 twice daily", whose one dose is repeated as often as the frequency says.
fn Draft.untimed_step(self, only: Written, rhythm: Rhythm, product: Product) -> Step {
  claim if succeeds {
    every dose in result.doses { is_weighed(dose, product) }
  }

  frequency = @frequency else fail Doubt(:incomplete, "a step doesn't say how often")
  hours_apart: Int? = if frequency is :every_hours(hours) { hours } else { none }
  doses = List.filled(rhythm.count else 1, only.dose(product))
  Step { doses, every_days: rhythm.every_days, hours_apart, days: @days }
}

// A step such as "1 in the morning and 2 at night", whose frequency has to agree with its times.
fn Draft.timed_step(self, rhythm: Rhythm, product: Product) -> Step {
  claim if succeeds {
    every dose in result.doses { is_weighed(dose, product) }
  }

  @check_frequency_allows_times()
  doses = timed_doses(@written, product)
  if rhythm.count is some(stated) and stated != doses.size {
    fail Doubt(:ambiguous, "the frequency doesn't match the times of day")
  }

  Step { doses, every_days: rhythm.every_days, hours_apart: none, days: @days }
}

fn Draft.check_frequency_allows_times(self) {
  if @frequency is some(:whole_week(_)) {
    fail Doubt(:ambiguous, "the doses may be for one day of that week, or for all seven")
  }

  if @frequency is some(:divided(_)) {
    fail Doubt(:ambiguous, "divided doses can't also have a time of day")
  }
}

// Returns a dose for each time of day, in the day's order.
fn timed_doses(all: [Written], product: Product) -> List<Dose> {
  claim if succeeds {
    every dose in result { is_weighed(dose, product) }
  }

  var doses = List<Dose>()
  for written in all {
    if written.times.is_empty() {
      fail Doubt(:ambiguous, "there are several doses, and one has no time of day")
    }

    if not written.is_list_closed {
      fail Doubt(:ambiguous, "two times of day may be one dose or two")
    }

    for time in written.times {
      if doses.any(dose => dose.time == time) {
        fail Doubt(:ambiguous, "there are two doses {time.words}")
      }

      doses.push(written.dose(product, time))
    }
  }

  doses.sorted_by(dose => dose.time.map(time => Int(time)) else 0)
}

// A dose for both sides is given twice.
pub spec fn total_of(doses: [Dose]) -> Int {
  doses.sum(dose => dose.amount * if dose.place?.side is some(:each) { 2 } else { 1 })
}

// How much of the product the doses use.
pub fn used_by(doses: [Dose]) -> Amount {
  claim result == total_of(doses)

  var total: Amount = 0
  for dose in doses {
    total += if dose.place?.side is some(:each) { dose.amount * 2 } else { dose.amount }
  }

  total
}
