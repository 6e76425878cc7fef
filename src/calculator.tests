import ./outcomes { of_tablets, outcome_of, summary, supply_of }
import ./samples
import ./small_steps { Medium, SmallStep }

test of_tablets {
  "two tablets twice daily for five days, then one daily" => "43 from [50] for 35"
  "ii tabs po b.i.d. pc x5d"     => "20 from [28] for 5"
  "1 q6h prn for pain x 2 wks"   => "56 from [28, 28] for 14"
  "½ qam and ¼ nocte for 7 days" => "5 1/4 from [28] for 7"
  "1 qod"                        => "14 from [28] for 56"
  "3 tabs weekly"                => "12 from [28] for 63"
  "1 od"                         => "ambiguous"
  "1 ac and qhs"                 => "ambiguous"
  "1 qd and qhs"                 => "ambiguous"
  "1 q i d"                      => "ambiguous ambiguous"
  "1 tab a. d."                  => "ambiguous"
  "i q8h x a wk"                 => "21 from [28] for 7"
  "1-2 tabs q4-6h"               => "ambiguous"
  "1 daily for 1 month"          => "unknown_word"
  "do not take 1 daily"          => "unknown_word unknown_word"
  "1 qam and 9 pm"               => "unknown_word"
  "1 cap daily"                  => "unsuitable"
}

test "thirds of a tablet add up exactly" {
  expect summary("1/3 tid x 28 d", samples.tablets([28], :thirds)) == "28 from [28] for 28"
}

test "drops that are left in an expired bottle don't count" {
  drops = samples.eye_drops([100], 28)
  expect summary("1 gtt os qhs", drops, 10) == "10 from [100] for 28"
  expect summary("1 gtt os qhs", drops, 29) == "29 from [100, 100] for 56"
  expect summary("1 gtt ou qid", drops, 10) == "80 from [100] for 12"
}

test "a syrup that lasts a week needs a second bottle for a ten-day course" {
  syrup = Product { ..samples.product(:ml, [60, 100]), days_after_opening: 7 }
  expect summary("2.5ml tds x 7 days", syrup) == "52.5 from [60] for 7"
  expect summary("2.5ml tds x 10 days", syrup) == "75 from [60, 60] for 10"
}

test "a supply past the service's limits is referred" {
  expect summary("100000 daily x 1 d", samples.tablets([100_000])) == "100000 from [100000] for 1"
  expect summary("100001 daily x 1 d", samples.tablets([100_000])) == "too_large"
  expect outcome_of("1000 daily x 1 d", samples.tablets([1])) is :calculated(_)
  expect summary("1001 daily x 1 d", samples.tablets([1])) == "too_large"
}

test "a patient who follows the directions first goes without on the day after those covered" (
  first: SmallStep,
  last: SmallStep,
  sizes: [Medium; 2],
  life: Medium?,
) {
  product = Product {
    ..samples.tablets(sizes.map(size => Int(size)), :halves),
    days_after_opening: life.map(lasts => Days(lasts)),
  }

  first_days = first.days()
  days = first_days + last.dosing_days  // The supply may end between the last step's doses.
  text = "{first.text()} x{first_days}d then {last.text()}"
  supply = supply_of(text, product, days)

  var unopened = supply.openings.map(opening => opening.pack.holds * 2).reversed()
  var day = 0, left = 0, opened_on = 0, taken = 0
  loop {
    day += 1
    if life is some(lasts) and day - opened_on >= lasts { left = 0 }
    halves = if day <= first_days { first.halves_on(day) } else { last.halves_on(day - first_days) }
    for _ in 0..halves {
      if left == 0 {
        left = unopened.pop() else {
          expect supply.days_covered == day - 1 and day > days
          expect supply.quantity * 2 == amounts.whole(taken)
          return
        }

        opened_on = day
      }

      left -= 1
      if day <= days { taken += 1 }
    }
  }
}

const loose_words = """
  1 2 24 730 999999 1/2 0.01 0.0 half a and then stop , x for every q h d wk daily weekly times bid
  tabs ml morning night qam prn pc ou os in the od 1-2 other
  """

test "any jumble of known words is calculated or referred" (picks: List<u8>) {
  known = loose_words.words().list()
  text = "1 " + picks.map(pick => known[Int(pick) % known.size]).join(" ")
  product = each(samples.tablets([28], :halves), samples.eye_drops([100], 28))
  match outcome_of(text, product) {
    :calculated(supply) =>
      expect supply.quantity > 0 and supply.days_covered >= supply.schedule.days
    :referred(doubts) => expect not doubts.is_empty()
  }
}

test "a side that ends a step may be for all of its doses" {
  text = "1 drop left eye qid for 7 days then 1 in the morning and 1 at night in both eyes"
  expect summary(text, samples.eye_drops([100], 28)) == "incomplete"
}
