// Each test writes directions in two ways that a prescriber could mean alike. The looser one may be
// referred, but it must never be read as anything other than the plainer one.
import ./abbreviations { Glossary }
import ./calculator
import ./products { Product }
import ./samples
import ./starter_glossary

const tablets = samples.tablets([1_000], :quarters)

// The reading and the quantity, or none for a referral.
fn answer(text: Str, product: Product = tablets) -> (Text, Int)? {
  var glossary = Glossary()
  starter_glossary.add_to(edit glossary)
  :calculated(supply) = calculator.calculate(text, product, none, glossary) else return none
  (supply.reading, supply.quantity)
}

test "two sentences come to what each does alone" {
  first = "{each("1 qam", "take 2 in the morning pc")}{each("", " x 5 days")}"
  second = "{each("2 at night", "1/2 tab at noon and night prn")}{each("", " for 3 days", " qod")}"
  together =
    answer("{first}{each(". ", "; ", ". Take ", ", take ", " and take ", "; and ")}{second}")
  (_, first_quantity) = answer(first) else panic("it was referred")
  (_, second_quantity) = answer(second) else panic("it was referred")
  if together is some((_, quantity)) {
    expect quantity == first_quantity + second_quantity
  } else {
    expect first.ends_with("days") or second.ends_with("days") or second.ends_with("qod")
  }
}

fn expect_same_or_referred(loose: Str, plain: Str, product: Product = tablets) {
  given = answer(loose, product)
  expect given is none or given == answer(plain, product)
}

test "advice or a side that comes ahead of its dose stays with it" {
  drops = samples.eye_drops([1_000], 28)
  first = "{each("1 os qam", "1 qam os", "1 qam, os")}{each(". ", "; ", ", ", " and ", " use ")}"
  extra = each("if needed", "pc", "in both eyes", "prn, ou")
  plain = "1 os qam and 2 at night {extra}"
  expect answer(plain, drops) is not none
  expect_same_or_referred("{first}{extra}{each(" ", ", ", ", use ")}2 at night", plain, drops)
}

test "a step that's only taken if needed doesn't make the one before optional" {
  first = each("2 daily for 5 days", "2 for 5 days at night pc")
  loose = "{first}{each(". ", "; ", ", ")}if needed{each(" ", ", ")}then 1 daily"
  expect_same_or_referred(loose, "{first} then 1 daily if needed")
}
