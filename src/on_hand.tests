// Supplies for a patient who already has some of the product.
import ./amounts
import ./calculator { Supply }
import ./outcomes { outcome_of, supply_of }
import ./products { Days, OnHand, Product }
import ./reading
import ./samples { with_strength }
import ./small_steps { Medium, SmallStep }

const tablets = with_strength(samples.tablets([28], :halves), "5 mg")
const capsules = samples.product(:capsule, [15, 21])

// Where each part of the quantity comes from, and the days covered.
fn sources(text: Str, product: Product, supply_days: Days?, on_hand: OnHand?) -> Text {
  supply = supply_of(text, product, supply_days, on_hand)
  var parts = List<Text>()
  if supply.from_on_hand is some(own) { parts.push("{reading.number(own, product.unit)} own") }
  for opening in supply.openings {
    used = reading.number(opening.to - opening.from, product.unit)
    parts.push("{used} of {opening.pack.holds} on day {opening.day}")
  }

  "{reading.number(supply.quantity, product.unit)} = {parts.join(" + ")}, for {supply.days_covered}"
}

fn tablet_sources(text: Str, supply_days: Days?, on_hand: OnHand?) -> Text {
  sources(text, tablets, supply_days, on_hand)
}

test tablet_sources {
  "1 daily", 30, 10                      => "30 = 10 own + 20 of 28 on day 11, for 38"
  "1 daily", 30, none                    => "30 = 28 of 28 on day 1 + 2 of 28 on day 29, for 56"
  "1 daily", 30, 0                       => "30 = 0 own + 28 of 28 on day 1 + 2 of 28 on day 29, for 56"
  "1 daily", 30, 30                      => "30 = 30 own, for 30"
  "2 daily", none, 75                    => "56 = 56 own, for 37"
  "7.5 mg daily for 5 days", none, 4     => "7 1/2 = 4 own + 3 1/2 of 28 on day 3, for 5"
  "7.5 mg daily for 5 days", none, 8     => "7 1/2 = 7 1/2 own, for 5"
  "1 once a week", none, 2               => "4 = 2 own + 2 of 28 on day 15, for 210"
  "1 once a week", 22, 4                 => "4 = 4 own, for 28"
  "4 daily x 5 d then 1 daily", none, 18 => "43 = 18 own + 25 of 28 on day 5, for 31"
  "1/2 every 730 days", 1, 100_000       => "1/2 = 1/2 own, for 146000000"
}

fn capsule_sources(on_hand: OnHand) -> Text { sources("1 tds for 7 days", capsules, none, on_hand) }

test capsule_sources {
  7  => "21 = 7 own + 14 of 15 on day 3, for 7"
  5  => "21 = 5 own + 16 of 21 on day 2, for 7"
  21 => "21 = 21 own, for 7"
  40 => "21 = 21 own, for 7"
}

test "drops from a bottle that may have expired aren't counted" {
  // The first supply leaves 44 drops in a bottle that's out of date by the next one.
  drops = samples.eye_drops([100], 28)
  expect sources("1 gtt ou qhs", drops, none, none) == "56 = 56 of 100 on day 1, for 28"
  expect sources("1 gtt ou qhs", drops, none, each(1, 44, 100, 100_000))
    == "56 = 0 own + 56 of 100 on day 1, for 28"

  keeping = Product { ..drops, days_after_opening: none }
  expect sources("1 gtt ou qhs", keeping, none, 44) == "56 = 44 own + 12 of 100 on day 23, for 72"
}

test "the limit on packs is for the new ones, and that on the quantity is for the whole course" {
  singles = samples.tablets([1])
  expect supply_of("1001 daily x 1 d", singles, none, 1).openings.size == 1_000
  expect outcome_of("1002 daily x 1 d", singles, none, 1) is :referred(_)
  expect sources("100000 daily x 1 d", singles, none, 100_000) == "100000 = 100000 own, for 1"
  expect outcome_of("100001 daily x 1 d", singles, none, 100_000) is :referred(_)
}

type Stock = Int where 0 <= it <= 40

// The fewest tablets, in packs of these sizes, that hold this many halves.
fn least_tablets(halves: Int, sizes: [Medium; 2]) -> Int {
  var least = Int.max_value()
  for first in 0..=halves {
    for second in 0..=halves {
      held = first * sizes[0] + second * sizes[1]
      if held * 2 >= halves { least = min(least, held) }
    }
  }

  least
}

// A plain model, which follows a patient half a tablet at a time.
test "a patient uses up their own stock, and opens each pack on the day that it's first needed" (
  first: SmallStep,
  last: SmallStep,
  sizes: [Medium; 2],
  on_hand: Stock,
) {
  product = samples.tablets(sizes.map(size => Int(size)), :halves)
  text = "{first.text()} x{first.days()}d then {last.text()}"
  days = first.days() + last.days()
  supply = supply_of(text, product, days, on_hand)

  var day = 0, opened = 0, left = on_hand * 2, from_own = 0, from_packs = 0, has_run_out = false
  while not has_run_out {
    day += 1
    halves = if day <= first.days() {
      first.halves_on(day)
    } else {
      last.halves_on(day - first.days())
    }

    for _ in 0..halves {
      if left == 0 {
        opening = supply.openings.get(opened) else {
          has_run_out = true
          break
        }

        expect opening.day == day and day <= days
        opened += 1
        left = opening.pack.holds * 2
      }

      left -= 1
      if day > days { continue }
      if opened == 0 { from_own += 1 } else { from_packs += 1 }
    }
  }

  half = amounts.whole(1) / 2
  expect supply.days_covered == day - 1 and day > days
  expect supply.quantity == (from_own + from_packs) * half
  expect supply.from_on_hand == from_own * half
  expect supply.openings.sum(opening => opening.to - opening.from) == from_packs * half
  expect supply.openings.sum(opening => Int(opening.pack.holds)) == least_tablets(from_packs, sizes)
}

test "stock on hand never changes the course, nor the packs of a product that expires" (
  step: SmallStep,
  has_end: Bool,
  life: Medium?,
  on_hand: Stock,
) {
  product = Product { ..tablets, days_after_opening: life.map(days => Days(days)) }
  text = if has_end { "{step.text()} x{step.days()}d" } else { step.text() }
  without = supply_of(text, product, none, none)
  given = supply_of(text, product, none, on_hand)
  expect without.from_on_hand is none
  expect (given.reading, given.schedule, given.quantity)
    == (without.reading, without.schedule, without.quantity)
  if life is not none or on_hand == 0 { expect given == Supply { ..without, from_on_hand: 0 } }
}
