// Exact amounts of a product. An amount is a whole number of parts of the product's unit, so adding
// doses up never rounds.

// Halves, thirds and quarters of a tablet, and hundredths of a ml, are all whole numbers of parts.
pub const parts_per_unit = 300

pub type Amount = Int where it >= 0

// The largest number that directions can have.
pub const max_count = 999_999
pub type Count = Int where 0 <= it <= max_count

pub fn whole(units: Count) -> Amount { units * parts_per_unit }

// Returns none if the fraction can't be held exactly.
pub fn fraction(numerator: Count, denominator: Count) -> Amount? {
  claim if result is some(amount) { amount * denominator == numerator * parts_per_unit }
  claim (result is none) == (denominator == 0 or numerator * parts_per_unit % denominator != 0)

  parts = numerator * parts_per_unit
  if denominator == 0 or parts % denominator != 0 { return none }
  parts / denominator
}

// One of `count` equal shares, or none if that can't be held exactly.
pub fn share(total: Amount, count: Int) -> Amount? {
  if count < 1 or total % count != 0 { none } else { total / count }
}

// Writes an amount as in "3", "1/2" or "7 2/3".
pub fn as_fraction(amount: Amount) -> Text {
  (units, parts) = (amount / parts_per_unit, amount % parts_per_unit)
  if parts == 0 { return "{units}" }
  common = parts.gcd(parts_per_unit)
  rest = "{parts / common}/{parts_per_unit / common}"
  if units == 0 { rest } else { "{units} {rest}" }
}

// Writes an amount as in "3", "0.5" or "7.25". One that has no exact decimal stays a fraction.
pub fn as_decimal(amount: Amount) -> Text {
  parts_per_hundredth = parts_per_unit / 100
  if amount % parts_per_hundredth != 0 { return as_fraction(amount) }
  (units, hundredths) = (amount / parts_per_unit, amount % parts_per_unit / parts_per_hundredth)
  if hundredths == 0 { return "{units}" }
  "{units}.{hundredths.zero_pad(2).trim_suffix("0")}"
}

// Reads digits such as "14". A leading zero is refused, since "05" may be 0.5 without its point.
pub fn parse_count(text: Str) -> Count? {
  if text.size > 1 and text.starts_with("0") { return none }
  Count.of(try Int.of(try text.to_u64()))
}

// Reads a number such as "2.5". ".5" is refused, as it's easily misread, and so is "1.000", which
// is a thousand in some countries.
pub fn parse_decimal(text: Str) -> Amount? {
  (before, after) = text.cut('.')
  places = try after
  if places.size > 2 { return none }
  digits = try Count.of(try Int.of(try places.to_u64()))
  whole(try parse_count(before)) + try fraction(digits, if places.size == 1 { 10 } else { 100 })
}

// Reads a half, a third or a quarter. Other fractions are more likely to mean something else, as
// "3/12" means three months and "11/2" may be "1 1/2".
pub fn parse_fraction(text: Str) -> Amount? {
  match text {
    "1/2" | "½" => fraction(1, 2)
    "1/3" | "⅓" => fraction(1, 3)
    "2/3" | "⅔" => fraction(2, 3)
    "1/4" | "¼" => fraction(1, 4)
    "3/4" | "¾" => fraction(3, 4)
    else => none
  }
}
