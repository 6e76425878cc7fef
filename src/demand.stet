// What a schedule has used by the end of each day. Packs are used one after another, so a running
// total says both which day a pack is opened on and how far it can go before it expires.
import ./amounts { Amount }
import ./products { Days }

// `totals[day]` is for the days up to and including that one, so it starts with a 0.
pub type Demand { pub readonly totals: List<Amount> }
  claim @totals.size >= 1 and @totals[0] == 0
  claim every i in 0..@totals.size {
    every j in i..@totals.size { @totals[i] <= @totals[j] }
  }

// The running total at the end of any day, even one before or after the schedule.
pub spec fn Demand.due(self, day: Int) -> Int { @totals[max(0, min(day, @totals.size - 1))] }

pub fn Demand.new(needs: [Amount]) -> Demand {
  claim result.totals.size == needs.size + 1
  claim every day in 0..=needs.size { result.totals[day] == needs[..day].sum() }

  var totals: List<Amount> = [0]
  for at, need in needs { totals.push(totals[at] + need) }

  Demand { totals }
}

pub fn Demand.total(self) -> Amount { @totals[@totals.size - 1] }

// What's still needed by the end of each day, if this much is used up first.
pub fn Demand.after(self, supplied: Amount) -> Demand {
  claim result.totals.size == @totals.size
  claim every day in 0..@totals.size { result.totals[day] == max(@totals[day] - supplied, 0) }

  Demand { totals: @totals.map(total => max(total - supplied, 0)) }
}

// The first day that still needs something, once this much has been supplied.
pub fn Demand.next_day(self, supplied: Amount) -> Int {
  claim result >= 1 and @due(result - 1) <= supplied
  claim if supplied < @total() { supplied < @due(result) } else { result == @totals.size }

  @totals.partition_point(total => total <= supplied)
}

// The running total that a pack can't go past, however large it is, if it's opened on this day.
pub fn Demand.limit(self, opened_on: Int, days_after_opening: Days?) -> Amount {
  require opened_on >= 1

  life = days_after_opening else return @total()
  @totals[min(opened_on + life - 1, @totals.size - 1)]
}

test "a pack is opened on the next day that has a dose, and that day counts toward its life" {
  demand = Demand([4, 0, 4, 4])
  expect [0, 3, 4, 7, 8].map(supplied => demand.next_day(supplied)) == [1, 1, 3, 3, 4]
  expect [1, 2, 3, 9].map(life => demand.limit(1, life)) == [4, 4, 8, 12]
  expect demand.limit(1, none) == 12
}

test "what's used up first comes off the earliest days" {
  demand = Demand([4, 0, 4, 4])
  expect demand.after(0) == demand
  expect demand.after(5) == Demand([0, 0, 3, 4])
  expect demand.after(each(12, 13)) == Demand([0, 0, 0, 0])
}
