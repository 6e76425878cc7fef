// Each test writes directions in two ways that a prescriber could mean alike. The looser one may be
// referred, but it must never be read as anything other than the plainer one.
import ./abbreviations { Abbreviation, Glossary }
import ./calculator
import ./outcomes { Saved, outcome_of }
import ./products { Product }
import ./samples
import ./amounts

const tablets = samples.tablets([1_000], :quarters)

// Shorthand that a pharmacist might well add.
const added: List<Saved> = [
  ("am", :directions("in the morning")),
  ("pm", :directions("in the evening")),
  ("midnight", :directions("at night")),
  ("wkly", :directions("weekly")),
  ("monthly", :directions("every 28 days")),
  ("cc", :advice("with meals")),
  ("acb", :advice("30 minutes before Breakfast")),
]

// The reading and the quantity, or none for a referral.
fn read_as(text: Str, product: Product = tablets) -> (Text, Int)? {
  :calculated(supply) = outcome_of(text, product, saved: added) else return none
  (supply.reading, supply.quantity)
}

test "two sentences come to what each does alone" {
  first = "{each("1 qam", "take 2 in the morning pc")}{each("", " x 5 days")}"
  second = "{each("2 at night", "1/2 tab at noon and night prn")}{each("", " for 3 days", " qod")}"
  together =
    read_as("{first}{each(". ", "; ", ". Take ", ", take ", " and take ", "; and ")}{second}")
  (_, first_quantity) = read_as(first) else panic("it was referred")
  (_, second_quantity) = read_as(second) else panic("it was referred")
  if together is some((_, quantity)) {
    expect quantity == first_quantity + second_quantity
  } else {
    expect first.ends_with("days") or second.ends_with("days") or second.ends_with("qod")
  }
}

fn expect_same_or_referred(loose: Str, plain: Str, product: Product = tablets) {
  given = read_as(loose, product)
  expect given is none or given == read_as(plain, product)
}

test "advice or a side that comes ahead of its dose stays with it" {
  drops = samples.eye_drops([1_000], 28)
  first = "{each("1 os qam", "1 qam os", "1 qam, os")}{each(". ", "; ", ", ", " and ", " use ")}"
  extra = each("if needed", "pc", "in both eyes", "prn, ou")
  plain = "1 os qam and 2 at night {extra}"
  expect read_as(plain, drops) is not none
  expect_same_or_referred("{first}{extra}{each(" ", ", ", ", use ")}2 at night", plain, drops)
}

test "a time of day that comes ahead of its dose stays with it" {
  first = each("1 qam", "take 1 morning and noon", "2 bid x 2 days then 1 mane")
  lead = each(", and", ". And", "; and", ",", ".", " and take", " and")
  time = "{each("every evening", "in the afternoon and evening")}{each("", " pc", " prn")}"
  link = each("", ",", " take", ", take")
  rest = each("", "at bedtime", "qhs x 5 d")

  // Unless the next dose has a verb, these only carry on the first dose's list of times.
  is_listed = lead == " and" or (lead == "," and time.contains(" and "))
  if is_listed and not link.ends_with("take") { return }
  expect_same_or_referred("{first}{lead} {time}{link} 2 {rest}", "{first} and 2 {time} {rest}")
}

test "a sentence with a time and a length never cuts the one before it short" {
  first = "take 1 {each("daily", "qd po", "every morning", "morning, noon", "bid in the morning")}"
  join = "{each(". ", "; ", ". Take ", ", take ", " take ", ". And ", " and take ", "; and ")}"
  second = each("at night", "qhs prn", "evening and night", "every evening, and 2 at night")
  length = "{each(" ", ", ", ". Use ")}{each("for 3 days", "x 1 wk")}"
  given = read_as("{first}{join}{second}{length}")
  expect not (given is some((_, quantity)) and quantity < amounts.whole(28))
}

test "a step that's only taken if needed doesn't make the one before optional" {
  first = each("2 daily for 5 days", "2 for 5 days at night pc")
  loose = "{first}{each(". ", "; ", ", ")}if needed{each(" ", ", ")}then 1 daily"
  expect_same_or_referred(loose, "{first} then 1 daily if needed")
}

// Daily frequencies, each with as many times of day as it has doses.
const daily_times: List<(Text, Text)> = [
  ("daily", "at bedtime"),
  ("every day", "in the morning"),
  ("qd", "qhs"),
  ("once a day", "at noon"),
  ("q24h", "nocte"),
  ("bid", "morning and night"),
]

test "a dose that may be an extra one is never merged with the regular dose" {
  (daily, time) = daily_times[each(0..daily_times.size)]
  regular = "{each("", "2 bid x 2 days then")} 1 {daily}{each("", " po", " x 5 days", " p.o.")}"
  extra = each("{time} prn", "{time}, as needed", "if needed {time}", "if needed, take {time}")
  expect read_as("{regular}{each(", ", ". ", "; ")}{extra}") is none
}

test "punctuation after a daily frequency is harmless unless a time and 'as needed' both follow" {
  (daily, time) = daily_times[each(0..daily_times.size)]
  (first, second) = each(
    ("1 {daily}", time),
    ("1 {daily}", "prn"),
    ("1 {daily} {time}", "prn"),
    ("1 {daily} prn", time),
    ("1 tablet", "{daily} {time} prn"),
    ("1 {daily} x 5 days", "then 1 {time} prn"),
  )

  plain = read_as("{first} {second}")
  expect plain is not none and read_as("{first}{each(", ", "; ")}{second}") == plain
}

// A semicolon is a full stop that can't be mistaken for an abbreviation's dot.
test "dotted directions are read as they are with no dots, unless a full stop would be referred" {
  clauses = [
    each("1 q.a.m.", "1 q.d. x 5 d.", "1 q.d."),
    each("", "p.r.n.", "p.c.", "if needed"),
    each("", ",", "and", "take", "then", "and then"),
    each("", "p.r.n."),
    each("2 q.h.s.", "q.h.s."),
    each("", "x 3 d.", "p.r.n."),
  ].filter(clause => not clause.is_empty())

  undotted = clauses.map(clause => clause.replace(".", ""))
  var expected = read_as(undotted.join(" "))
  for at in 1..clauses.size {
    may_end = clauses[at - 1].ends_with(".") and clauses[at] is not ("," | "and" | "and then")
    if may_end and read_as("{undotted[..at].join(" ")}; {undotted[at..].join(" ")}") is none {
      expected = none
    }
  }

  expect read_as(clauses.join(" ")) == expected
}

const line_breaks: List<Text> = [
  "\n",
  "\r\n",
  "\r",
  "\u{b}",
  "\u{c}",
  "\u{85}",
  "\u{2028}",
  "\u{2029}",
]

// The lines are read as one, unless a full stop at the end of any one of them would be referred.
fn expect_read_as_sentences(lines: [Text], line_break: Str) {
  product = samples.with_strength(tablets, "5 mg")
  var expected = read_as(lines.join(" "), product)
  for at in 1..lines.size {
    if read_as("{lines[..at].join(" ")}; {lines[at..].join(" ")}", product) is none {
      expected = none
    }
  }

  expect read_as(lines.join(line_break), product) == expected
}

test "directions on several lines are read as on one, unless a full stop would be referred" {
  lines: List<Text> = [
    each("1 qam", "1 daily x 5 d", "1 qd"),
    each("", "prn", "pc"),
    each("", ",", "and", "take", "then", "and then"),
    each("", "if needed"),
    each("2 qhs", "qhs", "qpm 2 qhs"),
    each("", "x 3 d", "prn"),
  ]

  expect_read_as_sentences(lines.filter(line => not line.is_empty()), "\n")
}

test "every kind of line break counts, whatever it touches" {
  first = each("1 every morning", "1 q.a.m.", "1 qam,", "1 tablet (5 mg) qam", "1 qd")
  second =
    each("2 at night", "prn 2 tabs qhs", "10 mg (2 tabs) qhs x 3 d", "and qhs x 3 d", "qhs prn")
  line_break = line_breaks[each(0..line_breaks.size)]
  spaced = each("{line_break}", " {line_break}\t", "{line_break}{line_break}")
  expect_read_as_sentences([first, second], spaced)
}

test "a time on the clock is never a dose" {
  hour = each(1..=24)
  (clock, time) = each(
    ("{hour}.00", "in the evening"),
    ("{hour}.25", "nocte"),
    ("{hour}.50", "at night"),
    ("{hour}:00", "at night"),
    ("{hour}", "am"),
    ("{hour}", "p.m."),
  )

  first = each("1 tablet in the afternoon and", "take")
  expect_same_or_referred("{first} {clock} {time}", "{first} {time}")
}

test "the twelve of noon or midnight is never a dose" {
  (first, rest) = each(("1 mane and", ""), ("1 morning,", "and night"), ("take", "daily"))
  time = each("noon", "midday", "midnight")
  expect_same_or_referred("{first} {each("12", "twelve")} {time} {rest}", "{first} {time} {rest}")
}

test "the number in an interval is never a dose" {
  first = each("", "apply", "1 weekly for 4 weeks then")
  count = each("2", "3", "12", "four", "ii")
  (adverb, period) =
    each(("hourly", "hours"), ("weekly", "weeks"), ("wkly", "weeks"), ("monthly", "months"))
  expect_same_or_referred("{first} {count} {adverb}", "{first} every {count} {period}")
}

test "the number of a line is never a dose" {
  line = "{each("", "Take ")}{each("twice daily", "at night", "1/2 daily", "2 tabs weekly")}"
  expect_same_or_referred("{each("1", "2", "ii")}{each(". ", ") ")}{line}", line)
}

test "a number with its unit is a dose, whatever follows" {
  (dose, units) = each(("12", 12), ("6.00", 6))
  (rest, doses) = each((" noon", 28), (" pm", 28), (" weekly", 4), (". Take daily", 28))
  expect read_as("{dose} tablets{rest}") is some((_, quantity))
    and quantity == amounts.whole(units * doses)
}

test "a meal and a later time are never one dose for want of an 'and'" {
  meal = "{each("ac", "pc", "with food", "cc", "acb")}{each("", " po", " prn", " daily")}"
  time = each("qhs", "at bedtime", "qpm", "at noon and at night")
  expect_same_or_referred("1 {meal}{each(" ", ", ", "; ")}{time}", "1 {meal} and {time}")
}

test "a dose that may be for each meal is never counted once a day" {
  first = each("", "2 bid for 2 days then")
  meal = "{each("ac", "pc", "with food", "cc")}{each("", ",", " po", " prn", " for 5 days")}"
  daily = each("daily", "every day", "each day", "a day", "per day", "q1d")
  plain = "{first} 1 {meal} three times daily"
  expect read_as(plain) is not none
  expect_same_or_referred("{first} 1 {meal} {daily}", plain)
}

// Whether a dose with this advice is referred, since it may be for each meal.
fn is_for_each_meal(advice: Str) -> Bool {
  var glossary = Glossary()
  glossary.put("zz", Abbreviation { meanings: [:advice(advice)] })
  text = "1 zz {each("daily", "at bedtime")}"
  calculator.calculate(text, tablets, none, none, glossary) is :referred(_)
}

type Scrap = Text where it.size <= 80

test "a meal is noticed whatever is written around it" (before: Scrap, after: Scrap) {
  meal = each("meal", "Food", "BREAKFAST", "lunch", "dinner", "supper", " eating ")
  expect is_for_each_meal("{before}{meal}{after}")
}

test "'eating' is a meal beside any symbol" {
  before = each("", "(", "pre-", "drinking/", "1h:", "«", "e.g.", "2")
  after = each("", ")", "/drinking", ":", "’", ".", "30")
  expect is_for_each_meal("{before}{each("eating", "Eating")}{after}")
}

test "other advice isn't taken for a meal" {
  expect not is_for_each_meal(each("if sweating", "for treating pain", "by mouth", "with water"))
}

test "advice that can't be a dose of its own doesn't stop one from being counted" {
  text = each(
    "1 po qhs",
    "1 ac qam",
    "1 at night with food",
    "1 once daily pc in the evening",
    "1 po daily",
    "1 every day with food",
    "1 ac every 24 hours",
    "1 ac daily in the morning",
    "1 at night pc every day",
  )

  expect read_as(text) is some((_, quantity)) and quantity == amounts.whole(28)
}

test "a dose that may be the day's total is never given several times a day" {
  first = each("", "2 tabs bid for 2 days then", "1 tab in the morning and")
  dose = each("2", "1 1/2 tablets", "10 mg", "2 tablets (10 mg)")
  times = each("noon and night", "at noon, qpm and qhs")
  between = each(" ", ", ", ". Take ", "\n", " pc ", " prn ", " for 5 days ")
  total = each("per day", "a day", "per d")
  product = samples.with_strength(tablets, "5 mg")
  expect read_as("{first} {dose} {times}{between}{total}", product) is none
}

test "'per day' is 'daily' where it can't be a total for several times" {
  (text, rest) = each(
    ("2", ""),
    ("2", "at night"),
    ("2 at night", "for 5 days"),
    ("1 morning and noon, 2 at night", ""),
    ("1 morning and night twice", ""),
  )

  plain = read_as("{text} daily {rest}")
  expect plain is not none and read_as("{text} {each("per day", "a day")} {rest}") == plain
}

test "'daily' and the like after several times of day are for each of them" {
  daily = each("daily", "every day", "each day")
  expect read_as("2 morning and night {daily}") is some((_, quantity))
    and quantity == amounts.whole(112)
}

test "times of day in a week may be for each of its days" {
  (times, daily) =
    each(("at night", "every night"), ("morning and evening", "every morning and every evening"))

  week = each("every other week", "q other wk", "every week", "each week", "a week", "q wk")
  length = each("", "for 12 weeks")
  loose = each("1 {times} {week} {length}", "1 {week}, {times} {length}")
  expect_same_or_referred(loose, "1 {daily} {week} {length}")
}

test "a week that plainly has one dosing day is counted" {
  text = each("1 every other week", "1 at night once every other week", "1 at night every 2 weeks")
  expect read_as(text) is some((_, quantity)) and quantity == amounts.whole(2)
}
