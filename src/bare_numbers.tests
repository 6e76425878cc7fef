// Numbers with no unit, which may be a time, an interval or the number of a line.
import ./amounts
import ./outcomes { of_tablets }
import ./rewording { expect_same_or_referred, read_as }

test "a number that may be a time, an interval or a line's number isn't taken as a dose" {
  text = each(
    "1 tablet every morning and 12 noon",
    "1 tablet in the morning and 6.00 in the evening",
    "1 weekly for 4 weeks then 2 weekly for 8 weeks",
    "2. Take twice daily",
  )

  expect of_tablets(text) == "ambiguous"
}

test "a time on the clock is never a dose" {
  hour = each(1..=24)
  (clock, time) = each(
    ("{hour}.00", "in the evening"),
    ("{hour}.25", "nocte"),
    ("{hour}.50", "at night"),
    ("{hour}:00", "at night"),
    ("{hour}", "am"),
    ("{hour}", "p.m."),
  )

  first = each("1 tablet in the afternoon and", "take")
  expect_same_or_referred("{first} {clock} {time}", "{first} {time}")
}

test "the twelve of noon or midnight is never a dose" {
  (first, rest) = each(("1 mane and", ""), ("1 morning,", "and night"), ("take", "daily"))
  time = each("noon", "midday", "midnight")
  expect_same_or_referred("{first} {each("12", "twelve")} {time} {rest}", "{first} {time} {rest}")
}

test "the number in an interval is never a dose" {
  first = each("", "apply", "1 weekly for 4 weeks then")
  count = each("2", "3", "12", "four", "ii")
  (adverb, period) =
    each(("hourly", "hours"), ("weekly", "weeks"), ("wkly", "weeks"), ("monthly", "months"))
  expect_same_or_referred("{first} {count} {adverb}", "{first} every {count} {period}")
}

test "the number of a line is never a dose" {
  line = "{each("", "Take ")}{each("twice daily", "at night", "1/2 daily", "2 tabs weekly")}"
  expect_same_or_referred("{each("1", "2", "ii")}{each(". ", ") ")}{line}", line)
}

test "a number with its unit is a dose, whatever follows" {
  (dose, units) = each(("12", 12), ("6.00", 6))
  (rest, doses) = each((" noon", 28), (" pm", 28), (" weekly", 4), (". Take daily", 28))
  expect read_as("{dose} tablets{rest}") is some((_, quantity))
    and quantity == amounts.whole(units * doses)
}
