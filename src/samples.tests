// Products and directions that several modules' tests share.
import ./abbreviations { Glossary }
import ./brackets
import ./directions { Step }
import ./phrases { Phrase }
import ./products { Pack, Product, Split, Strength, Unit }
import ./weights { Weight }

pub fn product(unit: Unit, sizes: [Int]) -> Product {
  packs = sizes.map(holds => Pack { name: "pack of {holds}", holds })
  Product { name: "Sample", unit, packs }
}

pub fn tablets(sizes: [Int], split: Split = :whole) -> Product {
  Product { ..product(:tablet, sizes), split }
}

pub fn eye_drops(sizes: [Int], days_after_opening: Int) -> Product {
  Product { ..product(:drop, sizes), site: :eye, days_after_opening }
}

pub fn with_strength(plain: Product, weight: Str, per: Int = 1) -> Product {
  Product {
    ..plain,
    strength: Strength { weight: Weight.read(weight) else panic("it isn't a weight"), per },
  }
}

// Groups directions as the service does. They have to be in plain words.
pub fn grouped(text: Str) -> List<Phrase> {
  expansion = brackets.expand(text, Glossary())
  expect expansion.doubts == []
  phrases.group(expansion)
}

pub fn steps(text: Str) -> List<Step> { directions.parse(grouped(text), tablets([28])) }
