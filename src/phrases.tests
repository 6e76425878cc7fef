import ./samples { grouped }

fn only(text: Str) -> Phrase? {
  if grouped(text) is [phrase] { phrase } else { none }
}

test only {
  "two tablets"            => :dose(:counted(600, :tablet))
  "2.5 ml"                 => :dose(:counted(750, :ml))
  "1 1/2"                  => :dose(:counted(450, none))
  "one and a half tablets" => :dose(:counted(450, :tablet))
  "half a tablet"          => :dose(:counted(150, :tablet))
  "a quarter of a tablet"  => :dose(:counted(75, :tablet))
  "daily"                  => :frequency(:every_days(1, false))
  "every other day"        => :frequency(:every_days(2, false))
  "on alternate days"      => :frequency(:every_days(2, false))
  "every 2 weeks"          => :frequency(:every_days(14, false))
  "twice daily"            => :frequency(:times(2, 1))
  "thrice per day"         => :frequency(:times(3, 1))
  "4 x a day"              => :frequency(:times(4, 1))
  "once weekly"            => :frequency(:times(1, 7))
  "every hour"             => :frequency(:every_hours(1))
  "every 8 hours"          => :frequency(:every_hours(8))
  "6 hourly"               => :frequency(:every_hours(6))
  "each morning"           => :time(:morning, true)
  "nightly"                => :time(:night, true)
  "at noon"                => :time(:midday, false)
  "at bedtime"             => :time(:night, false)
  "into the left ear"      => :place(Place { side: :left, site: :ear })
  "both eyes"              => :place(Place { side: :each, site: :eye })
  "for five days"          => :duration(5)
  "x 2 weeks"              => :duration(14)
  "for a week"             => :duration(7)
  "when required"          => :as_needed
  "and then"               => :then
}

test "a number belongs to just one phrase" {
  expect grouped("1 3 times daily") == [:dose(:counted(300, none)), :frequency(:times(3, 1))]
  expect grouped("2 hourly") == [:frequency(:every_hours(2))]
  expect grouped("1/2 a day") == [:dose(:counted(150, none)), :frequency(:every_days(1, true))]
  expect grouped("1, 1/2")
    == [:dose(:counted(300, none)), :mark(:comma), :dose(:counted(150, none))]
}

expect grouped("take two tablets.")
  == [:mark(:verb), :dose(:counted(600, :tablet)), :mark(:full_stop)]

expect grouped("1\ndaily") is [:dose(_), :mark(:possible_stop), :frequency(_)]

test "a word that fits no phrase is never skipped" {
  text = each(
    "daily at 8",
    "1 in 3 days",
    "1 daily x 5",
    "1 tablet hourly",
    "1 tablet tablet",
    "1 in the eye",
  )
  expect grouped(text) fails Doubt { reason: :not_understood, .. }
}

test "a range or a choice is ambiguous" {
  text = each("1-2 daily", "1 or 2 daily", "1 every 4 to 6 hours", "1 daily for 5-7 days")
  expect grouped(text) fails Doubt { reason: :ambiguous, .. }
}
