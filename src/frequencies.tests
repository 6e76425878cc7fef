// Frequencies beside times of day: "per day" may give a day's total, and a week may be all its
// days.
import ./amounts
import ./outcomes { of_5_mg, of_tablets }
import ./rewording { expect_same_or_referred, read_as, tablets }
import ./samples

test of_5_mg {
  "2 morning and night per day"             => "ambiguous"
  "20 mg morning and night a day"           => "ambiguous"
  "2 morning and night daily"               => "112 from [28, 28, 28, 28] for 28"
  "1 in the morning and 2 at night per day" => "84 from [28, 28, 28] for 28"
  "1 at night per day"                      => "28 from [28] for 28"
}

test "a dose that may be the day's total is never given several times a day" {
  first = each("", "2 tabs bid for 2 days then", "1 tab in the morning and")
  dose = each("2", "1 1/2 tablets", "10 mg", "2 tablets (10 mg)")
  times = each("noon and night", "at noon, qpm and qhs")
  between = each(" ", ", ", ". Take ", "\n", " pc ", " prn ", " for 5 days ")
  total = each("per day", "a day", "per d")
  product = samples.with_strength(tablets, "5 mg")
  expect read_as("{first} {dose} {times}{between}{total}", product) is none
}

test "'per day' is 'daily' where it can't be a total for several times" {
  (text, rest) = each(
    ("2", ""),
    ("2", "at night"),
    ("2 at night", "for 5 days"),
    ("1 morning and noon, 2 at night", ""),
    ("1 morning and night twice", ""),
  )

  plain = read_as("{text} daily {rest}")
  expect plain is not none and read_as("{text} {each("per day", "a day")} {rest}") == plain
}

test "'daily' and the like after several times of day are for each of them" {
  daily = each("daily", "every day", "each day")
  expect read_as("2 morning and night {daily}") is some((_, quantity))
    and quantity == amounts.whole(112)
}

test "a week on and a week off isn't counted as one day in fourteen" {
  expect of_tablets("3 tablets morning and evening every other week") == "ambiguous"
}

test "times of day in a week may be for each of its days" {
  (times, daily) =
    each(("at night", "every night"), ("morning and evening", "every morning and every evening"))

  week = each("every other week", "q other wk", "every week", "each week", "a week", "q wk")
  length = each("", "for 12 weeks")
  loose = each("1 {times} {week} {length}", "1 {week}, {times} {length}")
  expect_same_or_referred(loose, "1 {daily} {week} {length}")
}

test "a week that plainly has one dosing day is counted" {
  text = each("1 every other week", "1 at night once every other week", "1 at night every 2 weeks")
  expect read_as(text) is some((_, quantity)) and quantity == amounts.whole(2)
}
