import ./doubts { Reason }
import ./products { Split }
import ./samples

fn needs_of(text: Str, product: Product, supply_days: Days? = none) -> Text {
  needs = plan(samples.steps(text), product, supply_days).needs()
  needs.map(need => amounts.as_fraction(need)).join(", ")
}

fn reason_for(text: Str, product: Product, supply_days: Days? = none) -> Reason? {
  _ = plan(samples.steps(text), product, supply_days) catch doubt { return doubt.reason }
  none
}

const tablets = samples.tablets([28], :quarters)
const drops = samples.eye_drops([100], 28)

test "steps follow one another, and each begins with a dosing day" {
  expect needs_of("2 twice daily for 2 days then 1/4 daily for 1 day", tablets) == "4, 4, 1/4"
  expect needs_of("2 every other day for 4 days then 1 every 3 days for 5 days", tablets)
    == "2, 0, 2, 0, 1, 0, 0, 1, 0"
}

test "a last step with no end runs to the days that are asked for, or the product's usual supply" {
  text = "2 daily for 2 days then 1 daily"
  expect needs_of(text, tablets, 3) == "2, 2, 1"
  expect needs_of(text, Product { ..tablets, usual_supply_days: 4 }) == "2, 2, 1, 1"
  expect reason_for(text, tablets, 2) == :incomplete
}

test "directions that end have to agree with the days that are asked for" {
  expect needs_of("1 daily for 2 days", tablets, 2) == "1, 1"
  expect reason_for("1 daily for 2 days", tablets, each(1, 3)) == :ambiguous
}

test "a tablet is split only as the pharmacist allows" {
  (split, allowed) = each(
    (Split.whole, "1"),
    (Split.halves, "1 1/2 0.5"),
    (Split.thirds, "1 1/3 2/3"),
    (Split.quarters, "1 1/2 0.5 1/4 3/4"),
  )

  dose = each("1", "1/2", "0.5", "1/3", "2/3", "1/4", "3/4", "0.3", "0.33", "0.0")
  expected: Reason? = if allowed.words().has(dose) { none } else { :unsuitable }
  expect reason_for("{dose} daily", samples.tablets([28], split)) == expected
}

test "a liquid's dose needs its unit, and is measured to a hundredth" {
  syrup = samples.product(:ml, [100])
  expect needs_of("0.05 ml twice daily for 1 day", syrup) == "1/10"
  expect reason_for("5 ml daily for 2 days then 1 daily", syrup) == :incomplete
  expect reason_for(each("1/3 ml daily", "1 tablet daily"), syrup) == :unsuitable
}

test "drops in both eyes count twice, and a later step keeps the side" {
  expect needs_of("2 in each eye daily for 1 day then 1 daily for 1 day", drops) == "4, 2"
  expect needs_of("1 in the left eye twice daily for 1 day", drops) == "2"
}

test "drops need a side that's clear, and that suits the product" {
  expect reason_for("1 drop daily", drops) == :incomplete
  expect reason_for("1 left eye morning and 1 both eyes at night for 2 days then 1 daily", drops)
    == :incomplete
  expect reason_for("1 drop in each ear daily", drops) == :unsuitable
  expect reason_for("1 in each eye daily", tablets) == :unsuitable
}

test "a course can last two years and no more" {
  expect reason_for("1 daily for 730 days", tablets) is none
  expect reason_for(each("1 daily for 731 days", "1 every 999999 weeks"), tablets) == :too_large
}
