import ./products { Days }
import ./samples

fn product_of(sizes: [Int], life: Days?) -> Product {
  Product { ..samples.tablets(sizes), days_after_opening: life }
}

fn chosen_sizes(demand: Demand, product: Product) -> List<Int> {
  openings = choose(demand, product) else panic("the search gave up")
  openings.map(opening => Int(opening.pack.holds))
}

// The sizes that are chosen for a steady need, from the smallest.
fn sizes_for(daily: Int, days: Int, sizes: [Int], life: Days?) -> List<Int> {
  demand = Demand(List.filled(days, amounts.whole(daily)))
  chosen_sizes(demand, product_of(sizes, life)).sorted()
}

test sizes_for {
  1, 56, [50, 28], none      => [28, 28]  // Starting with the largest would waste 22.
  1, 57, [28, 30, 100], none => [28, 30]
  1, 56, [14, 28, 56], none  => [56]
  1, 3, [100], none          => [100]
  1, 28, [100], 28           => [100]
  1, 29, [100], 28           => [100, 100]
  2, 84, [60, 200], 28       => [60, 60, 60]
  10, 10, [100, 70, 40], 7   => [40, 70]
}

// A plain model, which follows a patient a quarter of a tablet at a time. A pack is opened when the
// one before is empty or out of date. Returns whether the patient never goes without.
fn lasts(quarters_per_day: [Int], sizes: [Int], life: Days?) -> Bool {
  var opened = 0, left = 0, age = 0
  for quarters in quarters_per_day {
    age += 1
    if life is some(days) and age > days { left = 0 }
    for _ in 0..quarters {
      if left == 0 {
        left = 4 * (sizes.get(opened) else return false)
        opened += 1
        age = 1
      }

      left -= 1
    }
  }

  true
}

// Tries every sequence that begins with `so_far`, and returns the least tablets and then packs.
fn cheapest(quarters_per_day: [Int], sizes: [Int], life: Days?, so_far: [Int]) -> (Int, Int) {
  if lasts(quarters_per_day, so_far, life) { return (so_far.sum(), so_far.size) }
  costs = sizes.map(size => cheapest(quarters_per_day, sizes, life, so_far + [size]))
  costs.min() else panic("there's a size")
}

type Quarters = Int where 0 <= it <= 9
type SmallNeeds = List<Quarters> where it.size <= 7
type SmallSize = Int where 2 <= it <= 9
type ShortLife = Int where 1 <= it <= 5

test "the packs last, and no other sequence is cheaper" (
  needs: SmallNeeds,
  sizes: [SmallSize; 3],
  life: ShortLife?,
) {
  quarters = needs.map(need => Int(need))
  all_sizes = sizes.map(size => Int(size))
  demand = Demand(quarters.map(need => need * parts_per_unit / 4))
  chosen = chosen_sizes(demand, product_of(all_sizes, life))
  expect lasts(quarters, chosen, life)
  expect (chosen.sum(), chosen.size) == cheapest(quarters, all_sizes, life, [])
}
