// Products that several modules' tests share.
import ./products { Pack, Product, Split, Unit }

pub fn product(unit: Unit, sizes: [Int]) -> Product {
  packs = sizes.map(holds => Pack { name: "pack of {holds}", holds })
  Product { name: "Sample", unit, packs }
}

pub fn tablets(sizes: [Int], split: Split = :whole) -> Product {
  Product { ..product(:tablet, sizes), split }
}
