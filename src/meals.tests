// Advice that names a meal, which may mean a dose at each one.
import ./abbreviations { Abbreviation, Glossary }
import ./amounts
import ./calculator
import ./outcomes { Saved, of_insulin, outcome_of }
import ./rewording { expect_same_or_referred, read_as, tablets }
import ./samples

test "before meals and at bedtime isn't counted as one dose" {
  expect of_insulin("10 units ac qhs") == "ambiguous"
}

test "a meal and a later time are never one dose for want of an 'and'" {
  meal = "{each("ac", "pc", "with food", "cc", "acb")}{each("", " po", " prn", " daily")}"
  time = each("qhs", "at bedtime", "qpm", "at noon and at night")
  expect_same_or_referred("1 {meal}{each(" ", ", ", "; ")}{time}", "1 {meal} and {time}")
}

test of_insulin {
  "10 units ac daily"             => "ambiguous"
  "10 units pc every day"         => "ambiguous"
  "10 units daily ac"             => "280 from [300] for 30"
  "10 units ac qd"                => "280 from [300] for 30"
  "10 units ac once daily"        => "280 from [300] for 30"
  "10 units ac every morning"     => "280 from [300] for 30"
  "10 units ac three times daily" => "840 from [300, 300, 300] for 30"
}

test "a dose that may be for each meal is never counted once a day" {
  first = each("", "2 bid for 2 days then")
  meal = "{each("ac", "pc", "with food", "cc")}{each("", ",", " po", " prn", " for 5 days")}"
  daily = each("daily", "every day", "each day", "a day", "per day", "q1d")
  plain = "{first} 1 {meal} three times daily"
  expect read_as(plain) is not none
  expect_same_or_referred("{first} 1 {meal} {daily}", plain)
}

test "advice that can't be a dose of its own doesn't stop one from being counted" {
  text = each(
    "1 po qhs",
    "1 ac qam",
    "1 at night with food",
    "1 once daily pc in the evening",
    "1 po daily",
    "1 every day with food",
    "1 ac every 24 hours",
    "1 ac daily in the morning",
    "1 at night pc every day",
  )

  expect read_as(text) is some((_, quantity)) and quantity == amounts.whole(28)
}

test "insulin for each meal isn't counted once a day, however 'ac' has been worded" {
  advice = each(
    "pre-meal",
    "before each mealtime",
    "before meal(s)",
    "with food/milk",
    "(before food)",
    "before meals: 15 minutes",
  )

  saved: List<Saved> = [("ac", :advice(advice))]
  insulin = samples.product(:unit, [300])
  for text in ["10 units ac daily", "10 units ac qhs"] {
    expect outcome_of(text, insulin, saved: saved) is :referred(_)
  }

  expect outcome_of("10 units ac three times daily", insulin, saved: saved) is :calculated(meals)
    and meals.quantity == amounts.whole(840)
  expect outcome_of("1 po daily", samples.tablets([28]), saved: saved) is :calculated(oral)
    and oral.quantity == amounts.whole(28)
}

// Whether a dose with this advice is referred, since it may be for each meal.
fn is_for_each_meal(advice: Str) -> Bool {
  var glossary = Glossary()
  glossary.put("zz", Abbreviation { meanings: [:advice(advice)] })
  text = "1 zz {each("daily", "at bedtime")}"
  calculator.calculate(text, tablets, none, none, glossary) is :referred(_)
}

type Scrap = Text where it.size <= 80

test "a meal is noticed whatever is written around it" (before: Scrap, after: Scrap) {
  meal = each("meal", "Food", "BREAKFAST", "lunch", "dinner", "supper", " eating ")
  expect is_for_each_meal("{before}{meal}{after}")
}

test "'eating' is a meal beside any symbol" {
  before = each("", "(", "pre-", "drinking/", "1h:", "«", "e.g.", "2")
  after = each("", ")", "/drinking", ":", "’", ".", "30")
  expect is_for_each_meal("{before}{each("eating", "Eating")}{after}")
}

test "other advice isn't taken for a meal" {
  expect not is_for_each_meal(each("if sweating", "for treating pain", "by mouth", "with water"))
}
