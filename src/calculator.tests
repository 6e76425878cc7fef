import ./abbreviations { Abbreviation, Meaning }
import ./outcomes { Saved, outcome_of, supply_of }
import ./samples
import ./small_steps { Medium, SmallStep }

// The quantity, the sizes of the packs and the days covered, or else the reasons for a referral.
fn summary(text: Str, product: Product, supply_days: Days? = none) -> Text {
  match outcome_of(text, product, supply_days) {
    :calculated(supply) => {
      sizes = supply.openings.map(opening => Int(opening.pack.holds)).sorted()
      "{reading.number(supply.quantity, product.unit)} from {sizes} for {supply.days_covered}"
    }
    :referred(doubts) => doubts.map(doubt => doubt.reason.name).join(" ")
  }
}

fn of_tablets(text: Str) -> Text { summary(text, samples.tablets([28, 50], :quarters)) }

test of_tablets {
  "two tablets twice daily for five days, then one daily" => "43 from [50] for 35"
  "ii tabs po b.i.d. pc x5d"     => "20 from [28] for 5"
  "1 q6h prn for pain x 2 wks"   => "56 from [28, 28] for 14"
  "½ qam and ¼ nocte for 7 days" => "5 1/4 from [28] for 7"
  "1 qod"                        => "14 from [28] for 56"
  "3 tabs weekly"                => "12 from [28] for 63"
  "1 od"                         => "ambiguous"
  "1 ac and qhs"                 => "ambiguous"
  "1 qd and qhs"                 => "ambiguous"
  "1 q i d"                      => "ambiguous ambiguous"
  "1 tab a. d."                  => "ambiguous"
  "i q8h x a wk"                 => "21 from [28] for 7"
  "1-2 tabs q4-6h"               => "ambiguous"
  "1 daily for 1 month"          => "unknown_word"
  "do not take 1 daily"          => "unknown_word unknown_word"
  "1 qam and 9 pm"               => "unknown_word"
  "1 cap daily"                  => "unsuitable"
}

test "thirds of a tablet add up exactly" {
  expect summary("1/3 tid x 28 d", samples.tablets([28], :thirds)) == "28 from [28] for 28"
}

test "drops that are left in an expired bottle don't count" {
  drops = samples.eye_drops([100], 28)
  expect summary("1 gtt os qhs", drops, 10) == "10 from [100] for 28"
  expect summary("1 gtt os qhs", drops, 29) == "29 from [100, 100] for 56"
  expect summary("1 gtt ou qid", drops, 10) == "80 from [100] for 12"
}

test "a syrup that lasts a week needs a second bottle for a ten-day course" {
  syrup = Product { ..samples.product(:ml, [60, 100]), days_after_opening: 7 }
  expect summary("2.5ml tds x 7 days", syrup) == "52.5 from [60] for 7"
  expect summary("2.5ml tds x 10 days", syrup) == "75 from [60, 60] for 10"
}

test "a supply past the service's limits is referred" {
  expect summary("100000 daily x 1 d", samples.tablets([100_000])) == "100000 from [100000] for 1"
  expect summary("100001 daily x 1 d", samples.tablets([100_000])) == "too_large"
  expect outcome_of("1000 daily x 1 d", samples.tablets([1])) is :calculated(_)
  expect summary("1001 daily x 1 d", samples.tablets([1])) == "too_large"
}

test "a patient who follows the directions first goes without on the day after those covered" (
  first: SmallStep,
  last: SmallStep,
  sizes: [Medium; 2],
  life: Medium?,
) {
  product = Product {
    ..samples.tablets(sizes.map(size => Int(size)), :halves),
    days_after_opening: life.map(lasts => Days(lasts)),
  }

  first_days = first.days()
  days = first_days + last.dosing_days  // The supply may end between the last step's doses.
  text = "{first.text()} x{first_days}d then {last.text()}"
  supply = supply_of(text, product, days)

  var unopened = supply.openings.map(opening => opening.pack.holds * 2).reversed()
  var day = 0, left = 0, opened_on = 0, taken = 0
  loop {
    day += 1
    if life is some(lasts) and day - opened_on >= lasts { left = 0 }
    halves = if day <= first_days { first.halves_on(day) } else { last.halves_on(day - first_days) }
    for _ in 0..halves {
      if left == 0 {
        left = unopened.pop() else {
          expect supply.days_covered == day - 1 and day > days
          expect supply.quantity * 2 == amounts.whole(taken)
          return
        }

        opened_on = day
      }

      left -= 1
      if day <= days { taken += 1 }
    }
  }
}

const loose_words = """
  1 2 24 730 999999 1/2 0.01 0.0 half a and then stop , x for every q h d wk daily weekly times bid
  tabs ml morning night qam prn pc ou os in the od 1-2 other
  """

test "any jumble of known words is calculated or referred" (picks: List<u8>) {
  known = loose_words.words().list()
  text = "1 " + picks.map(pick => known[Int(pick) % known.size]).join(" ")
  product = each(samples.tablets([28], :halves), samples.eye_drops([100], 28))
  match outcome_of(text, product) {
    :calculated(supply) =>
      expect supply.quantity > 0 and supply.days_covered >= supply.schedule.days
    :referred(doubts) => expect not doubts.is_empty()
  }
}

test "a side that ends a step may be for all of its doses" {
  text = "1 drop left eye qid for 7 days then 1 in the morning and 1 at night in both eyes"
  expect summary(text, samples.eye_drops([100], 28)) == "incomplete"
}

test "a short course in a second sentence doesn't end the first" {
  text = "Take 1 tablet every morning. Take 2 tablets at night for 3 days."
  expect of_tablets(text) == "ambiguous"
}

test "words that lead into a dose aren't given to the one before" {
  expect of_tablets("Take 1 every morning. If needed, take 2 at night.") == "ambiguous"
  expect of_tablets(each("1 qam prn, 2 qhs", "1 qam, prn; 2 qhs", "1 qam, prn, and 2 qhs"))
    == "84 from [28, 28, 28] for 28"
  expect of_tablets("2 daily x 5 d{each(" prn, ", ", pc, ", ", prn. ")}then 1 daily")
    == "33 from [50] for 45"
}

test "a number that may be a time, an interval or a line's number isn't taken as a dose" {
  text = each(
    "1 tablet every morning and 12 noon",
    "1 tablet in the morning and 6.00 in the evening",
    "1 weekly for 4 weeks then 2 weekly for 8 weeks",
    "2. Take twice daily",
  )

  expect of_tablets(text) == "ambiguous"
}

test "before meals and at bedtime isn't counted as one dose" {
  expect summary("10 units ac qhs", samples.product(:unit, [300])) == "ambiguous"
}

test "a week on and a week off isn't counted as one day in fourteen" {
  expect of_tablets("3 tablets morning and evening every other week") == "ambiguous"
}

// The claim on `calculate` takes the word of `names_weight`, so this spells the weights out again.
test "no abbreviation for a weight can be saved, and one that already is gives no quantity" {
  name = each(
    "mg",
    "MCG",
    "g",
    "milligram",
    "Microgram",
    "gram",
    "m.g.",
    "ug",
    "µg",
    "μg",
    "ΜG",
    "mgm",
    "gm",
    "Kg",
    "kilogram",
  )

  weight = "{name}{each("", "s")}"
  (shorthand, meaning, text) = each(
    ("{weight}", Meaning.advice("by weight"), "20 {weight} daily"),
    ("{weight}", :directions("tablets"), "20{weight} daily"),
    ("5{weight}", :directions("1 tablet"), "5 {weight} daily"),
    ("½{weight}", :directions("1 tablet"), "½{weight} daily"),
    ("({weight})", :advice("by weight"), "20 ({weight}) daily"),
    ("{weight}/day", :directions("daily"), "20 {weight}/day"),
    ("of {weight} daily", :directions("daily"), "20 of {weight} daily"),
  )

  abbreviation = Abbreviation { meanings: [meaning] }
  var glossary = Glossary()
  glossary.put(abbreviations.key_for(shorthand), abbreviation)
  expect calculate(text, samples.tablets([28]), none, none, glossary) is :referred(_)
  expect abbreviations.refusal(shorthand, abbreviation) is not none
}

fn of_insulin(text: Str) -> Text { summary(text, samples.product(:unit, [300])) }

test of_insulin {
  "10 units ac daily"             => "ambiguous"
  "10 units pc every day"         => "ambiguous"
  "10 units daily ac"             => "280 from [300] for 30"
  "10 units ac qd"                => "280 from [300] for 30"
  "10 units ac once daily"        => "280 from [300] for 30"
  "10 units ac every morning"     => "280 from [300] for 30"
  "10 units ac three times daily" => "840 from [300, 300, 300] for 30"
}

test "a dot after a single letter may end a sentence" {
  text = each(
    "1 q.a.m. If needed, take 2 at night",
    "1 tab q.a.m. 2 tabs q.h.s. x 3 d",
    "1 daily x 5 d. If needed, then 2 daily x 5 d",
  )

  expect of_tablets(text) == "ambiguous"
}

test "dots that leave nothing open don't stop directions from being counted" {
  (text, quantity) = each(
    ("1 tab q.a.m. and 2 tabs q.h.s. x 3 d", 9),
    ("1 tab q.a.m., 2 tabs q.h.s. x 3 d", 9),
    ("1 tab q.a.m. 2 tabs q.h.s.", 84),
    ("1 tab p.o. q. 6 h. p.r.n. x 5 d.", 20),
    ("1 tab p.o. b.i.d. x 5 d. then 1 tab q.d. x 5 d.", 15),
    ("1 q.am 2 q.hs x 3 d", 9),
    ("i. b.i.d.", 56),
    ("i. tab q.a.m. and i. tab q.h.s. x. 3 d.", 6),
  )

  expect of_tablets(text).starts_with("{quantity} from")
}

test "a regular dose and an extra one aren't read as one optional dose" {
  text = each("1 qd, qhs prn", "1 daily. If needed, at night", "1 q.d. q.h.s. p.r.n.")
  expect of_tablets(text) == "ambiguous"
  expect of_tablets(each("1 daily, at bedtime", "1 daily at bedtime prn")) == "28 from [28] for 28"
}

test "a time of day that may lead into the next dose isn't given to the one before" {
  loose =
    "Inject 10 units every morning{each(",", "")} and every evening inject 20 units at bedtime"
  expect of_insulin(loose) == "ambiguous"
  text = each(
    "Take 1 every morning. And every evening, take 2 at bedtime",
    "1 every morning, and every evening 2 at bedtime",
  )

  expect of_tablets(text) == "ambiguous"
}

test "a short course at a later time doesn't end a dose that may go on" {
  text = each(
    "Take 1 every morning, and take at night for 3 days",
    "Take 1 daily. Take at night for 3 days",
    "1 qam; and qhs x 3 d",
    "1 daily; qhs x 3 d",
  )

  expect of_tablets(text) == "ambiguous"
}

test "a later time that plainly belongs to its dose is counted" {
  expect of_insulin("Inject 10 units every morning and evening, and 20 units at bedtime")
    .starts_with("1120 from")
  (text, quantity) = each(
    ("1 morning and noon, 2 at night", 112),
    ("1 morning, noon and evening, 2 at night", 140),
    ("Take 1 morning and noon. Take 2 at night", 112),
    ("1 morning, noon, and night for 5 days", 15),
    ("1 q.a.m. and q.h.s. x 3 d", 6),
    ("Take 1 daily. Take at night", 28),
    ("Take 1 daily. Take for 3 days", 3),
    ("1 daily, at bedtime, for 3 days", 3),
  )

  expect of_tablets(text).starts_with("{quantity} from")
}

test "a line break may end a sentence" {
  text = each(
    "1 every morning\nIf needed, take 2 at night",
    "1 every morning\r\n2 at night for 3 days",
    "1 qd\nqhs prn",
    "1 daily x 5 d\nIf needed, then 2 daily x 5 d",
    "Take 1 daily\nTake at night for 3 days",
    "1 every morning\nAnd 2 at night for 3 days",
  )

  expect of_tablets(text) == "ambiguous"
}

test "a line break that leaves nothing open is a space" {
  (text, quantity) = each(
    ("Take 1 tablet\ntwice daily\nfor 5 days", 10),
    ("1 twice\ndaily", 56),
    ("1 every morning\n2 at night", 84),
    ("2 bd for 5 days\nthen 1 daily for 5 days", 25),
    ("\n1 by\nmouth every morning\nand 2 at\nnight\n", 84),
  )

  expect of_tablets(text).starts_with("{quantity} from")
}

test "insulin for each meal isn't counted once a day, however 'ac' has been worded" {
  advice = each(
    "pre-meal",
    "before each mealtime",
    "before meal(s)",
    "with food/milk",
    "(before food)",
    "before meals: 15 minutes",
  )

  saved: List<Saved> = [("ac", :advice(advice))]
  insulin = samples.product(:unit, [300])
  for text in ["10 units ac daily", "10 units ac qhs"] {
    expect outcome_of(text, insulin, saved: saved) is :referred(_)
  }

  expect outcome_of("10 units ac three times daily", insulin, saved: saved) is :calculated(meals)
    and meals.quantity == amounts.whole(840)
  expect outcome_of("1 po daily", samples.tablets([28]), saved: saved) is :calculated(oral)
    and oral.quantity == amounts.whole(28)
}

fn of_5_mg(text: Str) -> Text {
  summary(text, samples.with_strength(samples.tablets([28]), "5 mg"))
}

test of_5_mg {
  "2 morning and night per day"             => "ambiguous"
  "20 mg morning and night a day"           => "ambiguous"
  "2 morning and night daily"               => "112 from [28, 28, 28, 28] for 28"
  "1 in the morning and 2 at night per day" => "84 from [28, 28, 28] for 28"
  "1 at night per day"                      => "28 from [28] for 28"
}
