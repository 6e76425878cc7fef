// Exact weights of a medicine, such as "62.5 mg".
import ./amounts { parts_per_unit }
import ./words

pub table WeightUnit | spelled: Str | micrograms: Int {
  mcg                | "microgram"  | 1
  mg                 | "milligram"  | 1_000
  g                  | "gram"       | 1_000_000
}

type Number = Decimal(3)

// A number that a weight can have in directions. It's over zero, and has a third decimal place only
// after "0.", since "1.250" is over a thousand in some countries.
pub type Thousandths = Int
  where 0 < it < (amounts.max_count + 1) * 1_000 and (it < 1_000 or it % 10 == 0)

pub data Weight { thousandths: Thousandths, unit: WeightUnit }

pub Weight is Shown {
  fn text(self) -> Text {
    "{Number.units(@thousandths).text().without_trailing_zeros()} {@unit.name}"
  }
}

pub Weight is FromText {
  misfit = "must be over zero and in mg, mcg or g, as in 125 mg"

  fn read(text: Str) -> Weight? {
    [number, name] = words.split(text) else return none
    parse(number, name)
  }

  // What's saved has to open even if the rules for writing directions change.
  fn read_saved(text: Str) -> Weight? {
    (number, name) = text.cut(' ')
    thousandths = try Thousandths.of((try Number.read(number)).units)
    Weight { thousandths, unit: try WeightUnit.from_name(try name) }
  }
}

// A gram is 1,000 mg, and a mg is 1,000 mcg.
pub spec fn Weight.thousandths_of_mcg(self) -> Int {
  match @unit {
    :mcg => @thousandths
    :mg => @thousandths * 1_000
    :g => @thousandths * 1_000 * 1_000
  }
}

pub fn Weight.nanograms(self) -> Int {
  claim result == @thousandths_of_mcg()

  @thousandths * @unit.micrograms
}

// One of `count` equal shares, or none if that can't be written exactly in the same unit.
pub fn Weight.share(self, count: Int) -> Weight? {
  if count < 1 or @thousandths % count != 0 { return none }
  Weight { thousandths: try Thousandths.of(@thousandths / count), unit: @unit }
}

// Reads two words of directions, such as "0.5" and "grams".
pub fn parse(number: Str, name: Str) -> Weight? {
  unit = try unit_named(name)
  Weight { thousandths: try Thousandths.of(try thousandths_in(number)), unit }
}

pub fn unit_named(word: Str) -> WeightUnit? {
  singular = word.trim_suffix("s")
  WeightUnit.all.first_where(unit => singular == unit.name or singular == unit.spelled)
}

fn thousandths_in(number: Str) -> Int? {
  if words.count(number) is some(count) { return count * 1_000 }
  if number.strip_prefix("0.") is some(places) and places.size == 3 {
    return Int.of(try places.to_u64())
  }

  (try amounts.parse_decimal(number)) * 1_000 / parts_per_unit
}
