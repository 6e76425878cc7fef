// Doses by weight and divided doses, from the directions as they were typed to the supply.
import ./abbreviations { Abbreviation, Glossary, Meaning }
import ./calculator
import ./outcomes { Saved, outcome_of, supply_of }
import ./products { Product }
import ./reading
import ./samples { with_strength }

const prednisolone = with_strength(samples.tablets([28], :halves), "5 mg")
const digoxin = with_strength(samples.tablets([28], :halves), "250 mcg")
const capsules = with_strength(samples.product(:capsule, [15, 21]), "500 mg")

const syrup =
  with_strength(Product { ..samples.product(:ml, [100]), days_after_opening: 7 }, "125 mg", per: 5)

// The quantity and the reading, or else the reasons for a referral.
fn answer(text: Str, product: Product, saved: [Saved] = []) -> Text {
  match outcome_of(text, product, saved: saved) {
    :calculated(supply) => "{reading.number(supply.quantity, product.unit)}: {supply.reading}"
    :referred(doubts) => doubts.map(doubt => doubt.reason.name).join(" ")
  }
}

fn of_prednisolone(text: Str) -> Text { answer(text, prednisolone) }

test of_prednisolone {
  "20 mg in the morning and 10 mg at night" => "168: 20 mg (4 tablets) in the morning and 10 mg (2 tablets) at night every day"
  "Take five milligrams p.o. q8h prn x 2 d" => "6: 5 mg (1 tablet) every 8 hours by mouth as needed for 2 days"
  "0.01 g weekly"                           => "8: 0.01 g (2 tablets) once every 7 days"
  "100 mg daily for 1 day"                  => "20: 100 mg (20 tablets) once a day for 1 day"
  "102.5 mg daily for 1 day"                => "too_large"
  "6 mg daily"                              => "unsuitable"
  "20 mg in the morning and 10 at night"    => "ambiguous"
  "10 daily for 5 days then 5 mg daily"     => "ambiguous"
  "40 mg daily for 5 days then 30 daily"    => "ambiguous"
  "5 mg q.a.m. 10 mg q.h.s. x 3 d"          => "ambiguous"
  "10-20 mg daily"                          => "unknown_word"
  "1 1/2 mg daily"                          => "unknown_word"
  "ii mg daily"                             => "unknown_word"
  "two 5 mg tablets bd"                     => "not_understood"
  "2 x 5 mg bd"                             => "not_understood"
  "5 mg tablet bd"                          => "not_understood"
  "2 tablets 5 mg bd"                       => "ambiguous"
  "1 250 mg daily"                          => "ambiguous"
  "1 tablet daily x 5 mg"                   => "not_understood"
}

fn of_digoxin(text: Str) -> Text { answer(text, digoxin) }

test of_digoxin {
  "0.125 mg daily"       => "14: 0.125 mg (1/2 tablet) once a day"
  "500 micrograms daily" => "56: 500 mcg (2 tablets) once a day"
  "62.5 mcg daily"       => "unsuitable"
  "125 mg daily"         => "too_large"
  "1.250 mg daily"       => "unknown_word unknown_word"
  ".125 mg daily"        => "unknown_word unknown_word"
  "1/2 mg daily"         => "unknown_word"
  "0.000 mg daily"       => "unknown_word unknown_word"
  "250 ug daily"         => "unknown_word"
  "250 mcg/day"          => "unknown_word"
  "0.500 tablets daily"  => "unknown_word"
}

fn of_syrup(text: Str) -> Text { answer(text, syrup) }

test of_syrup {
  "250mg tds for 8 days"    => "240: 250 mg (10 ml) 3 times a day for 8 days"
  "62.5 mg bd for 10 days"  => "50: 62.5 mg (2.5 ml) twice a day for 10 days"
  "2.5 g daily for 1 day"   => "100: 2.5 g (100 ml) once a day for 1 day"
  "0.25 mg daily for 1 day" => "0.01: 0.25 mg (0.01 ml) once a day for 1 day"
  "2.6 g daily for 1 day"   => "too_large"
  "62.6 mg bd"              => "unsuitable"
}

fn opening_days(text: Str) -> List<Int> {
  supply_of(text, syrup).openings.map(opening => opening.day)
}

test opening_days {
  "250mg tds for 8 days"   => [1, 4, 7]
  "62.5 mg bd for 10 days" => [1, 8]
}

test "a weight is for each side, and so is its limit" {
  drops = with_strength(samples.eye_drops([1_000], 28), "1.5 mcg")
  expect answer("30 mcg ou daily x 1 d", drops)
    == "40: 30 mcg (20 drops) in each eye once a day for 1 day"
  expect answer("3 mcg daily", drops) == "incomplete"
}

test "the g of a weight isn't an initial" {
  expect answer("1 g q day", capsules) == "56: 1 g (2 capsules) once a day"
}

test "the largest and smallest weights are referred, and overflow nothing" {
  (least, most) = ("0.001 mcg", "999999.99 g")
  expect answer("{most} daily", with_strength(syrup, least, per: 1_000)) == "too_large"
  expect answer("{least} daily", with_strength(syrup, most)) == "unsuitable"
}

// The model counts in hundredths of a mg, and tries each dose that the product can give.
test "a weight gets the one dose that has it, or is referred if there's none" {
  (product, hundredths_per_unit, pieces, most) = each(
    (with_strength(samples.tablets([1_000]), "0.25 mg"), 25, 1, 20),
    (with_strength(samples.tablets([1_000], :halves), "500 mcg"), 50, 2, 20),
    (with_strength(samples.tablets([1_000], :thirds), "0.3 mg"), 30, 3, 20),
    (with_strength(samples.tablets([1_000], :quarters), "0.001 g"), 100, 4, 20),
    (with_strength(samples.product(:ml, [1_000]), "0.4 mg", per: 5), 8, 100, 100),
  )

  for hundredths in 1..=2_100 {
    weight: Text = if hundredths % 3 == 0 {
      "{hundredths * 10} mcg"
    } else {
      "{hundredths / 100}.{(hundredths % 100).zero_pad(2)} mg"
    }

    var expected: Int? = none
    for count in 1..=most * pieces {
      if count * hundredths_per_unit == hundredths * pieces { expected = count * 300 / pieces }
    }

    outcome = outcome_of("{weight} daily for 1 day", product)
    quantity: Int? = if outcome is :calculated(supply) { supply.quantity } else { none }
    expect quantity == expected
  }
}

// The claim on `calculate` takes the word of `names_weight`, so this spells the weights out again.
test "no abbreviation for a weight can be saved, and one that already is gives no quantity" {
  name = each(
    "mg",
    "MCG",
    "g",
    "milligram",
    "Microgram",
    "gram",
    "m.g.",
    "ug",
    "µg",
    "μg",
    "ΜG",
    "mgm",
    "gm",
    "Kg",
    "kilogram",
  )

  weight = "{name}{each("", "s")}"
  (shorthand, meaning, text) = each(
    ("{weight}", Meaning.advice("by weight"), "20 {weight} daily"),
    ("{weight}", :directions("tablets"), "20{weight} daily"),
    ("5{weight}", :directions("1 tablet"), "5 {weight} daily"),
    ("½{weight}", :directions("1 tablet"), "½{weight} daily"),
    ("({weight})", :advice("by weight"), "20 ({weight}) daily"),
    ("{weight}/day", :directions("daily"), "20 {weight}/day"),
    ("of {weight} daily", :directions("daily"), "20 of {weight} daily"),
  )

  abbreviation = Abbreviation { meanings: [meaning] }
  var glossary = Glossary()
  glossary.put(abbreviations.key_for(shorthand), abbreviation)
  expect calculator.calculate(text, samples.tablets([28]), none, none, glossary) is :referred(_)
  expect abbreviations.refusal(shorthand, abbreviation) is not none
}

test "no abbreviation changes a weight, or takes in its number" {
  shorthand = each("0.125", "mg", "0.125 mg", "take 0.125", "mg daily", "take 0.125 mg daily")
  meaning = each(
    Meaning.advice("by weight"),
    :directions("2"),
    :directions("2 tablets"),
    :directions("1 mg"),
  )
  expect answer("take 0.125 mg daily", digoxin, [(shorthand, meaning)])
    == of_digoxin("0.125 mg daily")
}

test "no abbreviation makes a weight, or mends one that would be referred" {
  (shorthand, meaning, text) = each(
    ("std", Meaning.directions("5 mg"), "std daily"),
    ("m", :directions("mg"), "5 m daily"),
    (".5", :directions("5"), ".5 mg daily"),
    ("5.000", :directions("5"), "5.000 mg daily"),
    ("ug", :advice("micrograms"), "5 ug daily"),
    ("ug", :directions("mg"), "5 ug daily"),
    ("per kg", :advice("by weight"), "10 mg per kg daily"),
    ("mg/kg", :advice("by weight"), "10 mg/kg daily"),
  )

  expect outcome_of(text, prednisolone, saved: [(shorthand, meaning)]) is :referred(_)
}

test "shorthand for a number with three places still works where there's no weight" {
  expect answer("0.500 tabs daily", digoxin, [("0.500", :directions("1/2"))])
    == "14: 1/2 tablet once a day"
}

test "a dose may be given both ways, in either order" {
  dose = each(
    "2 tablets (10 mg)",
    "10 mg (2 tabs)",
    "two tabs(10mg)",
    "10mg(two tablets)",
    "10 mg ( ii tabs )",
    "ii tabs (ten m.g.)",
  )

  expect of_prednisolone("{dose} bd for 5 days") == "20: 10 mg (2 tablets) twice a day for 5 days"
}

fn both_ways(text: Str) -> Text { of_prednisolone(text) }

test both_ways {
  "21 tablets (105 mg) daily for 1 day"                 => "21: 105 mg (21 tablets) once a day for 1 day"
  "2.5 mg (½ tablet) daily"                             => "14: 2.5 mg (1/2 tablet) once a day"
  "1 tab (5 mg) q.a.m. and 10 mg (2 tabs) q.h.s. x 3 d" => "9: 5 mg (1 tablet) in the morning and 10 mg (2 tablets) at night every day for 3 days"
  "1 tab (5 mg) q.a.m. 10 mg (2 tabs) q.h.s. x 3 d"     => "ambiguous"
  "2 tablets (10 mg) daily x 5 d then 1 daily"          => "ambiguous"
  "2 tablets (5 mg) bd"                                 => "ambiguous"
  "5 mg (2 tablets) bd"                                 => "ambiguous"
  "2 (10 mg) bd"                                        => "ambiguous"
  "10 mg (2) bd"                                        => "ambiguous"
  "10 mg (10 mg) bd"                                    => "ambiguous"
  "2 capsules (10 mg) bd"                               => "unsuitable"
  "1/4 tablet (1.25 mg) bd"                             => "unsuitable"
  "2 tablets bd (10 mg)"                                => "not_understood"
  "(10 mg) 2 tablets bd"                                => "not_understood"
  "2 tablets (10 mg) (10 mg) bd"                        => "not_understood"
  "10 mg (1 tablet and 1 tablet) bd"                    => "not_understood"
  "10 mg (2 tablets bd"                                 => "unknown_word"
  "10 mg (2 tablets bd)"                                => "unknown_word unknown_word"
  "10 mg 2 tablets) bd"                                 => "unknown_word"
  "2 tablets [10 mg] bd"                                => "unknown_word unknown_word"
  "2 tablets ((10 mg)) bd"                              => "unknown_word unknown_word"
}

test "a dose that's given both ways still needs a strength" {
  expect answer("2 tablets (10 mg) bd", samples.tablets([28])) == "unsuitable"
}

test "no abbreviation hides a pair that disagrees, or spoils one that agrees" {
  shorthand = each("(", ")", "(2", "tablets)", "(2 tablets)", "tablets (", "(10 mg)", "(5 mg)")
  saved: List<Saved> = [(shorthand, each(Meaning.advice("in all"), :directions("then")))]
  expect answer(each("5 mg (2 tablets) bd", "2 tablets (5 mg) bd"), prednisolone, saved)
    == "ambiguous"
  expect answer(each("10 mg (2 tablets) bd", "2 tablets (10 mg) bd"), prednisolone, saved)
    == of_prednisolone("10 mg bd")
}

fn with_other_brackets(text: Str) -> Text {
  answer(text, prednisolone, [
    ("tablet(s)", :directions("tablets")),
    ("(with food)", :advice("with food")),
  ])
}

test with_other_brackets {
  "2 tablet(s) bd (with food)"         => "112: 2 tablets twice a day with food"
  "10 mg (with food) bd"               => "112: 10 mg (2 tablets) twice a day with food"
  "2 tablet(s) (10 mg) (with food) bd" => "112: 10 mg (2 tablets) twice a day with food"
  "10 mg (2 tablet(s)) bd"             => "112: 10 mg (2 tablets) twice a day"
  "10 mg (prn) bd"                     => "unknown_word"
  "2 (tablets) bd"                     => "unknown_word"
}

test "the reading of a weight, taken as directions, means the same again" {
  (product, dose) =
    each((prednisolone, "7.5 mg"), (digoxin, "0.125 mg"), (syrup, "62.5 mg"), (capsules, "1 g"))
  text = "{dose} {each("tds pc", "qam and {dose} qhs", "qod x 4 d then {dose} weekly")}"
  supply = supply_of(text, product)
  expect outcome_of(supply.reading, product) == :calculated(supply)
}

fn of_capsules(text: Str) -> Text { answer(text, capsules) }

test of_capsules {
  "1.5 g daily in 3 divided doses for 7 days"      => "21: 0.5 g (1 capsule) 3 times a day for 7 days"
  "4 capsules a day in two divided doses x 5 d"    => "20: 2 capsules twice a day for 5 days"
  "4 caps (2 g) per day in ii divided doses x 5 d" => "20: 1 g (2 capsules) twice a day for 5 days"
  "20 g daily in 2 divided doses x 1 d"            => "40: 10 g (20 capsules) twice a day for 1 day"
  "21 g daily in 2 divided doses x 1 d"            => "too_large"
  "1.5 g daily in 2 divided doses"                 => "unsuitable"
  "1 g daily in 3 divided doses"                   => "unsuitable"
  "4 caps (1 g) daily in 2 divided doses"          => "ambiguous"
  "1.5 g daily in divided doses"                   => "not_understood"
  "1 g daily in 1 divided doses"                   => "not_understood"
  "25 daily in 25 divided doses"                   => "too_large"
  "1 g bd in 2 divided doses"                      => "not_understood"
  "1 g once daily in 2 divided doses"              => "not_understood"
  "1 g every day in 2 divided doses"               => "not_understood"
  "1 g daily in 2 divided doses bd"                => "ambiguous"
  "1 g weekly daily in 2 divided doses"            => "ambiguous"
  "1 g at night daily in 2 divided doses"          => "ambiguous"
  "1 g morning and night daily in 2 divided doses" => "ambiguous"
  "1 g daily in 2 divided doses morning and night" => "ambiguous"
  "1 g qam and 1 g daily in 2 divided doses"       => "ambiguous"
  "1 g daily in 2 doses"                           => "unknown_word"
}

test "a week of divided doses fits in one pack" {
  expect outcome_of("1.5 g daily in 3 divided doses for 7 days", capsules) is :calculated(supply)
    and supply.openings.map(opening => Int(opening.pack.holds)) == [21]
}

test "a share has to be one that could be written in the same unit" {
  expect of_syrup("1 g daily in 8 divided doses x 1 d")
    == "40: 0.125 g (5 ml) 8 times a day for 1 day"
  expect of_syrup("4500 mg daily in 4 divided doses x 1 d")
    == "180: 1125 mg (45 ml) 4 times a day for 1 day"
  expect of_syrup("{each("4.5 g daily in 4", "1 g daily in 16", "10 ml daily in 3")} divided doses")
    == "unsuitable"
}

test "divided doses get the answer that their share would" {
  count = each(2..=24)
  drops = with_strength(samples.eye_drops([1_000], 28), "5 mg")
  (product, total, share) = each(
    (prednisolone, "{count * 3}", "3"),
    (prednisolone, "{count * 15} mg ac", "15 mg ac"),
    (prednisolone, "{count * 5} mg ({count} tabs)", "5 mg (1 tab)"),
    (
      samples.tablets([28], :thirds),
      "{count / 3}{["", " 1/3", " 2/3"][count % 3]} tabs".trim_prefix("0 "),
      "1/3 tab",
    ),
    (syrup, "{count / 4}.{count % 4 * 25} ml", "0.25 ml"),
    (drops, "{count * 10} mg ou", "10 mg ou"),
  )

  rest = each("", "prn x 3 d then {share} once daily")
  plain = outcome_of("{share} {count} times daily {rest}", product)
  expect plain is :calculated(_)
  expect outcome_of(
    "{total} {each("daily", "a day", "per day")} in {count} divided doses {rest}",
    product,
  ) == plain
}

test "no abbreviation changes what divided doses are" {
  shorthand = each("divided", "doses", "divided doses", "in divided doses", "in 2 divided doses")
  saved: List<Saved> = [(shorthand, each(Meaning.advice("spread out"), :directions("capsules")))]
  for frequency in ["daily in 2", "daily in", "bd in 2"] {
    text = "1 g {frequency} divided doses"
    expect answer(text, capsules, saved) == of_capsules(text)
  }
}

test "'doses' alone keeps any meaning that a pharmacist has given it" {
  expect answer("2 doses bd x 5 d", capsules, [("doses", :directions("capsules"))])
    == "20: 2 capsules twice a day for 5 days"
}

const loose_words = """
  1 2 1/2 0.125 tabs tablet(s) ( ) (2 tabs) daily bd a day in divided doses qam qhs then x 5 d prn
  """

test "a strength makes no difference to directions that have no weight" (picks: List<u8>) {
  known = loose_words.words().list()
  text = "1 " + picks.map(pick => known[Int(pick) % known.size]).join(" ")
  expect answer(text, prednisolone) == answer(text, Product { ..prednisolone, strength: none })
}

test "a weight gets the answer that its tablets would, however the rest is worded" {
  template =
    "{each("#", "take # po", "# ac")} {each("daily", "q8h", "q.a.m.", "at night", "weekly", "")}"
      + "{each("", " prn", ", prn", " x 7 d.")}{each("", " and # qhs", " # qhs x 3 d", ". Then # bd", " #")}"
  expected = outcome_of(template.replace("#", "2 tablets"), prednisolone)
  dose = each("10 mg", "0.01 gram", "2 tablets (10 mg)", "10 mg (2 tablets)")
  match (outcome_of(template.replace("#", dose), prednisolone), expected) {
    (:calculated(given), :calculated(plain)) =>
      expect given.schedule.needs() == plain.schedule.needs()
    (given, plain) => expect given is :referred(_) and plain is :referred(_)
  }
}
