import ./doubts { Reason }
import ./outcomes { ambiguity_in }
import ./samples

// Writes each step as its doses, the days between dosing days, and its length.
fn outline(text: Str) -> Text {
  samples.steps(text)
    .map(step => {
      doses = step.doses.map(dose => amounts.as_fraction(dose.amount)).join("+")
      "{doses} /{step.every_days} x{step.days.map(days => "{days}") else "?"}"
    })
    .join(", ")
}

test outline {
  "two tablets twice daily for five days, then one daily" => "2+2 /1 x5, 1 /1 x?"
  "1 every 8 hours for 1 week then stop"                  => "1+1+1 /1 x7"
  "1 every other day for 3 days then stop"                => "1 /2 x3"
  "1 every 72 hours"                                      => "1 /3 x?"
  "1/2 every other day at night x 10 days"                => "1/2 /2 x10"
  "1 for 4 weeks once weekly"                             => "1 /7 x28"
  "1 weekly for 1 week then 2 tablets weekly"             => "1 /7 x7, 2 /7 x?"
  "1 for 1 day twice daily"                               => "1+1 /1 x1"
  "2 at night and 1 in the morning for 3 days"            => "1+2 /1 x3"
  "take 1 every morning, 2 at night. Use for 3 days."     => "1+2 /1 x3"
  "1 morning, noon and night every day"                   => "1+1+1 /1 x?"
  "1 twice daily, morning and night"                      => "1+1 /1 x?"
  "1 every morning and every night as needed"             => "1+1 /1 x?"
}

fn reason_for(text: Str) -> Reason? {
  _ = samples.steps(text) catch doubt { return doubt.reason }
  none
}

test "directions with two possible meanings are doubted" {
  text = each(
    "1 daily twice daily",
    "1 daily for 5 days for 7 days",
    "1 drop left eye right eye daily",
    "2 daily for 5 days, 1 daily for 5 days",
    "1 in the morning for 5 days and 2 at night",
    "1 in the morning and 2 at night every other day",
    "1 in the morning and 2 at night twice daily",
    "2 daily, morning and night",
    "1 every evening at bedtime",
    "1 every night at bedtime",
    "1 at bedtime and every evening",
    "1 in the morning and 2 every morning",
    "1 twice daily at night",
    "1 every morning weekly",
    "1 twice a week",
    "1 weekly for 10 days then 2 tablets weekly",
    "2 every other day for 3 days then 1 every 3 days for 5 days",
    "1 every 5 hours",
    "1 2 daily",
    "one half tablet daily",
    "one 1/2 tablet daily",
    "two 1/2 tablets at night",
  )

  expect reason_for(text) == :ambiguous
}

test "a length that fits between two doses may be a course that repeats" {
  text = each(
    "1 at night for 5 days a week",
    "1 for 7 days a week",
    "1 for 3 weeks every 4 weeks",
    "1 every 4 weeks for 5 days",
    "1 weekly for 6 days",
  )

  expect reason_for(text) == :ambiguous
}

test "a time of day can only be joined to the time just before it" {
  text = each(
    "1 daily and at night",
    "1 once daily and every night",
    "1 as needed and at night",
    "1 twice daily and morning and night",
    "1 every morning for 5 days and at night",
    "1 every morning for 5 days, noon and night",
    "1 in the morning as needed and at night",
    "1 drop in the morning in the left eye and at night",
  )

  expect reason_for(text) == :ambiguous
}

test "directions that leave something out are doubted" {
  text = each(
    "",
    "then stop",
    "twice daily",
    "2 hourly",
    "2 tablets",
    "1 as needed",
    "2 daily then 1 daily for 5 days",
    "2 daily then stop",
    "2 daily for 5 days then",
    "then 2 daily",
    "2 daily for 5 days then then 1 daily",
    "2 twice daily for 5 days then 1 for 5 days",
  )

  expect reason_for(text) == :incomplete
}

test reason_for {
  "1 daily and"                         => :not_understood
  "1 drop left eye and right eye daily" => :not_understood
  "1 daily for 5 days stop"             => :not_understood
  "1 24 times daily"                    => none
  "1 25 times daily"                    => :too_large
}

// Most of these break two rules, so they show which is checked first.
test ambiguity_in {
  "2 per day morning and night"  => "the dose may be for each time, or for the whole day"
  "2 per day night and morning"  => "times of day are repeated or out of order"
  "1 ac per day"                 => "the dose may be once a day, or at each meal"
  "1 ac per day bid"             => "a step says how often more than once"
  "1 ac qhs daily bid"           => "the dose at night may be apart from one at each meal"
  "1 ac and qhs"                 => "the dose at night may be apart from what comes before it"
  "1 qam weekly for 3 days"      => "a step is both daily and every 7 days"
  "1 qam and 1 qhs twice weekly" => "2 doses in 7 days may fall on different days"
}
