// What pharmacists record about a product: its unit, its packs and how it may be used.
import json { Json }
import unicode
import ./weights { Weight }

// The most that one supply can be, or one pack can hold. These only bound a request's work, and are
// well past any real prescription.
pub const max_days = 730
pub const max_units = 100_000
pub const max_packs = 1_000
pub const max_pack_sizes = 20

pub type Days = Int where 1 <= it <= max_days

// What a patient already has, in the product's unit.
pub type OnHand = Int where 0 <= it <= max_units
pub type Name = Text where 1 <= it.size <= 200
pub type ProductCode = Text where 1 <= it.size <= 64

// What a dose is given in. A unit that's measured out, and not counted, can have decimal places.
pub table Unit | singular: Str | plural: Str     | is_measured: Bool {
  tablet       | "tablet"      | "tablets"       | false
  capsule      | "capsule"     | "capsules"      | false
  sachet       | "sachet"      | "sachets"       | false
  patch        | "patch"       | "patches"       | false
  suppository  | "suppository" | "suppositories" | false
  drop         | "drop"        | "drops"         | false
  puff         | "puff"        | "puffs"         | false
  spray        | "spray"       | "sprays"        | false
  ml           | "ml"          | "ml"            | true
  unit         | "unit"        | "units"         | true
}

// How a tablet may be split.
pub table Split | pieces: Int {
  whole         | 1
  halves        | 2
  thirds        | 3
  quarters      | 4
}

// A part of the body that comes in pairs, so that a dose may go on one side or on both.
pub type Site = eye | ear | nostril

pub type PackSize = Int where 1 <= it <= max_units

// `holds` is in the product's unit, so for a bottle of drops it's the drops per bottle.
pub data Pack { name: Name, holds: PackSize }
pub type Packs = List<Pack> where 1 <= it.size <= max_pack_sizes

// `per` of the product's unit have this weight of medicine in them, as in 125 mg per 5 ml.
pub data Strength { weight: Weight, per: Per = 1 }
pub type Per = Int where 1 <= it <= 1_000

pub data Product {
  name: Name,
  unit: Unit,
  packs: Packs,
  split: Split = :whole,
  site: Site? = none,
  days_after_opening: Days? = none,  // How long an opened pack lasts, counting the day it's opened.
  usual_supply_days: Days = 28,      // How long to supply for when directions have no end.
  strength: Strength? = none,        // Without one, no dose can be written as a weight.
}
  where unit is :tablet or split is :whole, "only tablets can be split",
    strength is none or unit is not (:patch | :unit), "patches and units can't have a strength",
    unit is :ml or (strength?.per else 1) == 1, "only ml can have a `per` over 1"

pub Product is Json

// An answer says which pack to open by its name alone. This isn't a `where` on Product, because
// older products, and the answers that have a copy of one, still have to be read.
pub fn Product.has_distinct_packs(self) -> Bool {
  Set.of(@packs.map(pack => unicode.name_key(pack.name))).size == @packs.size
}

// A dose has to be a whole number of pieces of this size, such as half tablets or hundredths of a
// ml.
pub fn Product.pieces_per_unit(self) -> Int {
  // What can't be split is never given in pieces.
  claim if @split is :whole and @unit is not (:ml | :unit) { result == 1 }
  claim if @split is :halves { result == 2 }
  claim if @split is :thirds { result == 3 }
  claim if @split is :quarters { result == 4 }

  if @unit.is_measured { 100 } else { @split.pieces }
}
