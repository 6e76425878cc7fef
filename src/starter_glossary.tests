import ./calculator
import ./outcomes { outcome_of, starting_glossary }
import ./products { Product }
import ./samples

test "a pharmacist could have saved each of them" {
  glossary = starting_glossary()
  expect glossary.size() == directions.size + advice.size + ambiguous.size
  for (key, abbreviation) in glossary.all().to_list() {
    expect key == abbreviations.key_for(key) and abbreviations.refusal(key, abbreviation) is none
  }
}

// The reading of the directions, or else the details of their referral.
fn reading_of(text: Str, product: Product) -> Text {
  match outcome_of(text, product) {
    :calculated(supply) => supply.reading
    :referred(doubts) => doubts.map(doubt => doubt.detail).join("; ")
  }
}

// Directions, and how a pharmacist would read them.
const for_tablets: List<(Text, Text)> = [
  ("1 qd", "1 tablet once a day"),
  ("1 bid", "1 tablet twice a day"),
  ("1 bd", "1 tablet twice a day"),
  ("1 tid", "1 tablet 3 times a day"),
  ("1 tds", "1 tablet 3 times a day"),
  ("1 qid", "1 tablet 4 times a day"),
  ("1 qds", "1 tablet 4 times a day"),
  ("1 qod", "1 tablet once every 2 days"),
  ("1 qam", "1 tablet in the morning every day"),
  ("1 mane", "1 tablet in the morning every day"),
  ("1 qpm", "1 tablet in the evening every day"),
  ("1 qhs", "1 tablet at night every day"),
  ("1 nocte", "1 tablet at night every day"),
  ("1 daily prn", "1 tablet once a day as needed"),
  ("1 q 3 days", "1 tablet once every 3 days"),
  ("1 every 6 h", "1 tablet every 6 hours"),
  ("1 every 6 hr", "1 tablet every 6 hours"),
  ("1 every 6 hrs", "1 tablet every 6 hours"),
  ("1 daily for 5 d", "1 tablet once a day for 5 days"),
  ("1 daily for 1 wk", "1 tablet once a day for 7 days"),
  ("1 daily for 2 wks", "1 tablet once a day for 14 days"),
  ("1 tab daily", "1 tablet once a day"),
  ("2 tabs daily", "2 tablets once a day"),
  ("i daily", "1 tablet once a day"),
  ("ii daily", "2 tablets once a day"),
  ("iii daily", "3 tablets once a day"),
  ("1 po daily", "1 tablet once a day by mouth"),
  ("1 by mouth daily", "1 tablet once a day by mouth"),
  ("1 orally daily", "1 tablet once a day by mouth"),
  ("1 per os daily", "1 tablet once a day by mouth"),
  ("1 daily ac", "1 tablet once a day before food"),
  ("1 daily before food", "1 tablet once a day before food"),
  ("1 daily pc", "1 tablet once a day after food"),
  ("1 daily after food", "1 tablet once a day after food"),
  ("1 daily with food", "1 tablet once a day with food"),
  ("1 daily for pain", "1 tablet once a day for pain"),
  ("1 od", "'od' may mean 'once daily' or 'in the right eye'"),
  ("1 hs", "'hs' may mean 'at bedtime' or 'at half strength'"),
  ("1 biweekly", "'biweekly' may mean 'twice a week' or 'every two weeks'"),
]

const for_other_products: List<(Text, Product, Text)> = [
  ("1 cap daily", samples.product(:capsule, [28]), "1 capsule once a day"),
  ("2 caps daily", samples.product(:capsule, [28]), "2 capsules once a day"),
  ("5 mls daily", samples.product(:ml, [100]), "5 ml once a day"),
  ("1 gtt daily", samples.product(:drop, [100]), "1 drop once a day"),
  ("2 gtts daily", samples.product(:drop, [100]), "2 drops once a day"),
  ("1 ou daily", samples.eye_drops([100], 28), "1 drop in each eye once a day"),
  ("1 os daily", samples.eye_drops([100], 28), "1 drop in the left eye once a day"),
]

test "each of them has its usual meaning" {
  for (text, reading) in for_tablets { expect reading_of(text, samples.tablets([28])) == reading }
  for (text, product, reading) in for_other_products { expect reading_of(text, product) == reading }
}

test "none of them is missing from the examples above" {
  glossary = starting_glossary()
  examples = for_tablets.map(row => " {row.0} ") + for_other_products.map(row => " {row.0} ")
  for key in glossary.all().keys() { expect examples.any(text => text.contains(" {key} ")) }
}

test "none of them gets a quantity when its letters are spaced out" {
  glossary = starting_glossary()
  gap = each(" ", ". ")
  (before, after) = each(("", "daily"), ("1", ""), ("1", "daily"), ("1", "x daily"))
  for key in glossary.all().keys().filter(key => key.size > 1) {
    spaced = key.char_list().map(letter => "{letter}").join(gap)
    text = "{before} {spaced} {after}"
    expect calculator.calculate(text, samples.tablets([28]), none, none, glossary) is :referred(_)
  }
}
