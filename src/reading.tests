import ./doubts { Doubt }
import ./samples

fn reread(text: Str, unit: Unit) -> Text { of_steps(samples.steps(text), unit) }

test reread {
  "two tablets twice daily for five days, then one daily", :tablet => "2 tablets twice a day for 5 days, then 1 tablet once a day"
  "half weekly x 2 weeks", :tablet                                 => "1/2 tablet once every 7 days for 14 days"
  "1.5 at night and 1 every morning", :tablet                      => "1 tablet in the morning and 1 1/2 tablets at night every day"
  "1 1/2 ml 6 hourly when required x 1 day", :ml                   => "1.5 ml every 6 hours as needed for 1 day"
  "0.5 units every other day at noon", :unit                       => "0.5 units at midday every 2 days"
  "1 both eyes thrice daily", :drop                                => "1 drop in each eye 3 times a day"
  "2 right nostril nightly", :spray                                => "2 sprays in the right nostril at night every day"
}

test "the reading, taken as directions, means the same again" {
  dose = each("1 drop", "2 1/2 drops left eye", "3 drops both ears as needed")
  timing = each(
    "daily",
    "4 x daily",
    "every hour",
    "every 48 hours",
    "every 3 weeks",
    "morning, noon and night",
    "at night every other day",
    "at night and 5 drops in the afternoon",
  )

  ending = each("", "for 1 day", "for 25 days", "x 6 weeks then 1 drop weekly")
  text = "{dose} {timing} {ending}"
  skips_days = timing is "every 48 hours" | "every 3 weeks" | "at night every other day"
  if skips_days and ending == "for 1 day" {
    expect samples.steps(text) fails Doubt { reason: :ambiguous, .. }  // It may be a cycle.
    return
  }

  steps = samples.steps(text)
  expect samples.steps(of_steps(steps, :drop)) == steps
}

// The numerator and denominator of a number such as "3", "2/3", "7 1/2" or "7.25".
fn value_of(text: Str) -> (Int, Int)? {
  if text.cut('.') is (units, some(places)) {
    return (try "{units}{places}".to_int(), Int(10).pow(places.size))
  }

  (before, some(below)) = text.cut('/') else return (try text.to_int(), 1)
  denominator = try below.to_int()
  (units, some(above)) = before.cut(' ') else return (try before.to_int(), denominator)
  ((try units.to_int()) * denominator + try above.to_int(), denominator)
}

test "every part of a unit is written exactly" {
  unit = each(Unit.tablet, Unit.ml)
  units = each(0, 1, 10, 100_000)
  for amount in amounts.whole(units)..amounts.whole(units + 1) {
    expect value_of(number(amount, unit)) is some((numerator, denominator))
      and numerator * amounts.parts_per_unit == amount * denominator
  }
}
