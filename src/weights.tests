fn written_back(text: Str) -> Text? { Weight.read(text).map(weight => "{weight}") }

test written_back {
  "125 mg"          => "125 mg"
  "250MCG"          => "250 mcg"
  "2.50 Milligrams" => "2.5 mg"
  "500 micrograms"  => "500 mcg"
  "two grams"       => "2 g"
  "10.0 m.g."       => "10 mg"
  "0.125 mgs"       => "0.125 mg"
  "0.500 g"         => "0.5 g"
  "0.001 mcg"       => "0.001 mcg"
  "999999.99 g"     => "999999.99 g"
}

test "a weight needs a number that's over zero and isn't easily misread" {
  number = each(
    "",
    "0",
    "0.0",
    "0.000",
    "-5",
    "05",
    ".125",
    "1.250",
    "00.125",
    "0.0625",
    "0.1.2",
    "1,000",
    "1/2",
    "½",
    "1 1/2",
    "10-20",
    "1000000",
  )

  expect Weight.read("{number} mg") is none
}

test "a weight is in mg, mcg or g, and nothing else" {
  name = each("", "ml", "ug", "µg", "mgm", "gm", "kg", "mgss", "s", "mg/ml", "mg daily", "mg.")
  expect Weight.read("5 {name}") is none
}

test "a weight reads back as it was written, as directions and as saved data" (weight: Weight) {
  expect Weight.read("{weight}") == weight and Weight.read_saved("{weight}") == weight
}
