// Commas, full stops and verbs between doses. possible_stops.tests has dots and line breaks.
import ./amounts
import ./outcomes { ambiguity_in, of_insulin, of_tablets }
import ./rewording { expect_same_or_referred, read_as }
import ./samples

test "a short course in a second sentence doesn't end the first" {
  text = "Take 1 tablet every morning. Take 2 tablets at night for 3 days."
  expect of_tablets(text) == "ambiguous"
}

test "two sentences come to what each does alone" {
  first = "{each("1 qam", "take 2 in the morning pc")}{each("", " x 5 days")}"
  second = "{each("2 at night", "1/2 tab at noon and night prn")}{each("", " for 3 days", " qod")}"
  together =
    read_as("{first}{each(". ", "; ", ". Take ", ", take ", " and take ", "; and ")}{second}")
  (_, first_quantity) = read_as(first) else panic("it was referred")
  (_, second_quantity) = read_as(second) else panic("it was referred")
  if together is some((_, quantity)) {
    expect quantity == first_quantity + second_quantity
  } else {
    expect first.ends_with("days") or second.ends_with("days") or second.ends_with("qod")
  }
}

test "words that lead into a dose aren't given to the one before" {
  expect of_tablets("Take 1 every morning. If needed, take 2 at night.") == "ambiguous"
  expect of_tablets(each("1 qam prn, 2 qhs", "1 qam, prn; 2 qhs", "1 qam, prn, and 2 qhs"))
    == "84 from [28, 28, 28] for 28"
  expect of_tablets("2 daily x 5 d{each(" prn, ", ", pc, ", ", prn. ")}then 1 daily")
    == "33 from [50] for 45"
}

test "advice or a side that comes ahead of its dose stays with it" {
  drops = samples.eye_drops([1_000], 28)
  first = "{each("1 os qam", "1 qam os", "1 qam, os")}{each(". ", "; ", ", ", " and ", " use ")}"
  extra = each("if needed", "pc", "in both eyes", "prn, ou")
  plain = "1 os qam and 2 at night {extra}"
  expect read_as(plain, drops) is not none
  expect_same_or_referred("{first}{extra}{each(" ", ", ", ", use ")}2 at night", plain, drops)
}

test "a step that's only taken if needed doesn't make the one before optional" {
  first = each("2 daily for 5 days", "2 for 5 days at night pc")
  loose = "{first}{each(". ", "; ", ", ")}if needed{each(" ", ", ")}then 1 daily"
  expect_same_or_referred(loose, "{first} then 1 daily if needed")
}

test "a regular dose and an extra one aren't read as one optional dose" {
  text = each("1 qd, qhs prn", "1 daily. If needed, at night", "1 q.d. q.h.s. p.r.n.")
  expect of_tablets(text) == "ambiguous"
  expect of_tablets(each("1 daily, at bedtime", "1 daily at bedtime prn")) == "28 from [28] for 28"
}

// Daily frequencies, each with as many times of day as it has doses.
const daily_times: List<(Text, Text)> = [
  ("daily", "at bedtime"),
  ("every day", "in the morning"),
  ("qd", "qhs"),
  ("once a day", "at noon"),
  ("q24h", "nocte"),
  ("bid", "morning and night"),
]

test "a dose that may be an extra one is never merged with the regular dose" {
  (daily, time) = daily_times[each(0..daily_times.size)]
  regular = "{each("", "2 bid x 2 days then")} 1 {daily}{each("", " po", " x 5 days", " p.o.")}"
  extra = each("{time} prn", "{time}, as needed", "if needed {time}", "if needed, take {time}")
  expect read_as("{regular}{each(", ", ". ", "; ")}{extra}") is none
}

test "punctuation after a daily frequency is harmless unless a time and 'as needed' both follow" {
  (daily, time) = daily_times[each(0..daily_times.size)]
  (first, second) = each(
    ("1 {daily}", time),
    ("1 {daily}", "prn"),
    ("1 {daily} {time}", "prn"),
    ("1 {daily} prn", time),
    ("1 tablet", "{daily} {time} prn"),
    ("1 {daily} x 5 days", "then 1 {time} prn"),
  )

  plain = read_as("{first} {second}")
  expect plain is not none and read_as("{first}{each(", ", "; ")}{second}") == plain
}

test "a short course at a later time doesn't end a dose that may go on" {
  text = each(
    "Take 1 every morning, and take at night for 3 days",
    "Take 1 daily. Take at night for 3 days",
    "1 qam; and qhs x 3 d",
    "1 daily; qhs x 3 d",
  )

  expect of_tablets(text) == "ambiguous"
}

test "a sentence with a time and a length never cuts the one before it short" {
  first = "take 1 {each("daily", "qd po", "every morning", "morning, noon", "bid in the morning")}"
  join = "{each(". ", "; ", ". Take ", ", take ", " take ", ". And ", " and take ", "; and ")}"
  second = each("at night", "qhs prn", "evening and night", "every evening, and 2 at night")
  length = "{each(" ", ", ", ". Use ")}{each("for 3 days", "x 1 wk")}"
  given = read_as("{first}{join}{second}{length}")
  expect not (given is some((_, quantity)) and quantity < amounts.whole(28))
}

test "a time of day that may lead into the next dose isn't given to the one before" {
  loose =
    "Inject 10 units every morning{each(",", "")} and every evening inject 20 units at bedtime"
  expect of_insulin(loose) == "ambiguous"
  text = each(
    "Take 1 every morning. And every evening, take 2 at bedtime",
    "1 every morning, and every evening 2 at bedtime",
  )

  expect of_tablets(text) == "ambiguous"
}

test "a time of day that comes ahead of its dose stays with it" {
  first = each("1 qam", "take 1 morning and noon", "2 bid x 2 days then 1 mane")
  lead = each(", and", ". And", "; and", ",", ".", " and take", " and")
  time = "{each("every evening", "in the afternoon and evening")}{each("", " pc", " prn")}"
  link = each("", ",", " take", ", take")
  rest = each("", "at bedtime", "qhs x 5 d")

  // Unless the next dose has a verb, these only carry on the first dose's list of times.
  is_listed = lead == " and" or (lead == "," and time.contains(" and "))
  if is_listed and not link.ends_with("take") { return }
  expect_same_or_referred("{first}{lead} {time}{link} 2 {rest}", "{first} and 2 {time} {rest}")
}

test "a later time that plainly belongs to its dose is counted" {
  expect of_insulin("Inject 10 units every morning and evening, and 20 units at bedtime")
    .starts_with("1120 from")
  (text, quantity) = each(
    ("1 morning and noon, 2 at night", 112),
    ("1 morning, noon and evening, 2 at night", 140),
    ("Take 1 morning and noon. Take 2 at night", 112),
    ("1 morning, noon, and night for 5 days", 15),
    ("1 q.a.m. and q.h.s. x 3 d", 6),
    ("Take 1 daily. Take at night", 28),
    ("Take 1 daily. Take for 3 days", 3),
    ("1 daily, at bedtime, for 3 days", 3),
  )

  expect of_tablets(text).starts_with("{quantity} from")
}

// Most of these break two rules, so they show which is checked first.
test ambiguity_in {
  "1 every morning. If needed, take 2 at night for 3 days" => "the length may be for the last dose, or for all of them"
  "1 every morning. If needed, take 2 at night"            => "the words between two doses may be about either of them"
  "1 qam, prn 2 at noon. Take 3 qhs x 3 d"                 => "the words between two doses may be about either of them"
  "1 qd, qhs x 5 d, prn then 1 daily"                      => "'as needed' may be for step 1, or for the next"
  "1 qd. qhs prn x 3 d"                                    => "the dose that's 'as needed' may be the daily one, or an extra one"
  "1 qam. And qpm 2 qhs x 3 d"                             => "the length may be only for the dose in the evening, or for all of them"
  "1 qam, and qpm 2 qhs x 3 d"                             => "'in the evening' may be for the dose before it, or for the next"
  "1 qam, and noon 2 qpm. And qhs x 3 d"                   => "'at midday' may be for the dose before it, or for the next"
}
