// Chooses the packs that cover a schedule with the least waste, and then with the fewest packs.
//
// When opened packs expire, their order matters, so this searches over sequences of packs. A
// sequence is only worth going on with if it supplies more than every cheaper one. Those are found
// in order of cost, so the first that supplies everything is the best.
part proofs/packs

import ./amounts { Amount, parts_per_unit }
import ./demand { Demand }
import ./products { Pack, Product }

// One pack, which is opened on `day`, and supplies the demand's running total from `from` to `to`.
pub data Opening { pack: Pack, day: Int, from: Amount, to: Amount }

// The pack is one of the product's, and gives no more than it holds. It gives nothing to a day
// before it's opened, or to one after it has expired.
pub spec fn is_sound(opening: Opening, demand: Demand, product: Product) -> Bool {
  product.packs.has(opening.pack)
    and opening.from <= opening.to <= demand.total()
    and opening.to - opening.from <= opening.pack.holds * parts_per_unit
    and opening.day >= 1
    and demand.due(opening.day - 1) <= opening.from
    and if product.days_after_opening is some(life) {
      opening.to <= demand.due(opening.day + life - 1)
    }
}

// How far the first `count` packs take the running total.
pub spec fn reached(openings: [Opening], count: Int) -> Int {
  if 1 <= count <= openings.size { openings[count - 1].to } else { 0 }
}

// Each pack is sound and takes over where the one before stopped, and the last finishes the
// schedule.
pub spec fn covers(openings: [Opening], demand: Demand, product: Product) -> Bool {
  reached(openings, openings.size) == demand.total() and every i in 0..openings.size {
    is_sound(openings[i], demand, product) and openings[i].from == reached(openings, i)
  }
}

pub spec fn units_in(openings: [Opening]) -> Int { openings.sum(opening => opening.pack.holds) }

pub spec fn used_from(openings: [Opening]) -> Int {
  openings.sum(opening => opening.to - opening.from)
}

// What's used from the packs adds up to exactly what's needed.
pub proof fn give_exactly_the_demand(openings: [Opening], demand: Demand, product: Product) {
  require covers(openings, demand, product)
  claim used_from(openings) == demand.total()

  gives_what_it_reaches(openings, openings.size, demand, product)
}

// The patient never runs out: the packs hold at least the quantity.
pub proof fn holds_enough(openings: [Opening], demand: Demand, product: Product) {
  require covers(openings, demand, product)
  claim units_in(openings) * parts_per_unit >= demand.total()

  holds_what_it_gives(openings, openings.size, demand, product)
}

// Every part of every day's doses comes from a pack that's open, and in date, on that day.
pub proof fn is_never_out_of_date(
  openings: [Opening],
  demand: Demand,
  product: Product,
  day: Int,
  part: Int,
) {
  require covers(openings, demand, product) and demand.due(day - 1) <= part < demand.due(day)
  claim any opening in openings {
    opening.from <= part < opening.to
      and opening.day <= day
      and if product.days_after_opening is some(life) { day - opening.day < life }
  }
}

// Each sequence that's kept supplies a different amount, so this is enough for the largest quantity
// in quarters of a unit. Only over 5,000 ml in finer doses, from packs that expire, can need more.
const max_sequences = 500_000

// Returns the packs in the order that they're to be opened, or none if the search is too large.
pub fn choose(demand: Demand, product: Product) -> List<Opening>? {
  claim if result is some(chosen) { covers(chosen, demand, product) }
  claim if result is some(chosen) {
    every opening in chosen { opening.day <= demand.totals.size }
  }

  claim if result is some(chosen) {
    every other: List<Opening> {
      if covers(other, demand, product) { units_in(chosen) <= units_in(other) }
    }
  }

  sequences = try search(demand, product)
  spec last = sequences.size - 1
  prove every other: List<Opening> {
    if covers(other, demand, product) { sequences[last].units <= units_in(other) }
  } by {
    if covers(other, demand, product) {
      costs_at_least(sequences, last, other, other.size, demand, product)
    }
  }

  openings_of(sequences, demand, product)
}

// The sequence at position `before`, followed by the product's pack at position `pack`. `limit` is
// how far one more pack can take it before that expires.
data Sequence {
  before: Size,
  pack: Size,
  units: Size,
  count: Size,
  supplied: Amount,
  limit: Amount,
}

// How much the sequence supplies with one more pack.
fn Sequence.reach(self, pack: Pack) -> Amount {
  min(@supplied + pack.holds * parts_per_unit, @limit)
}

fn limit_after(supplied: Amount, demand: Demand, product: Product) -> Amount {
  demand.limit(demand.next_day(supplied), product.days_after_opening)
}

// Returns the sequences that are worth going on with, from the empty one to the best.
fn search(demand: Demand, product: Product) -> List<Sequence>? {
  claim if result is some(found) {
    are_linked(found, demand, product)
      and are_cheapest(found, product)
      and found[found.size - 1].supplied == demand.total()
  }

  empty = Sequence {
    before: 0,
    pack: 0,
    units: 0,
    count: 0,
    supplied: 0,
    limit: limit_after(0, demand, product),
  }

  var sequences: List<Sequence> = [empty]

  // For each pack, the cheapest sequence that it may yet take further than any so far.
  var starts = List.filled(product.packs.size, Size(0))
  while sequences[sequences.size - 1].supplied < demand.total() {
    invariant are_linked(sequences, demand, product) and are_cheapest(sequences, product)

    if sequences.size > max_sequences { return none }
    advance(edit starts, sequences, product)
    pack = cheapest_pack(starts, sequences, product)
    start = sequences[starts[pack]]
    supplied = start.reach(product.packs[pack])
    proof stays_cheapest(sequences, starts, pack, demand, product)
    sequences.push(Sequence {
      before: starts[pack],
      pack,
      units: start.units + product.packs[pack].holds,
      count: start.count + 1,
      supplied,
      limit: limit_after(supplied, demand, product),
    })
  }

  sequences
}

// Moves each pack's start on to the cheapest sequence that it takes further than any so far.
fn advance(edit starts: List<Size>, sequences: [Sequence], product: Product) {
  proved require are_spent_before(starts, sequences, product)
  claim are_spent_before(starts, sequences, product)
  claim every p in 0..starts.size {
    sequences[starts[p]].reach(product.packs[p]) > sequences[sequences.size - 1].supplied
  }

  furthest = sequences[sequences.size - 1].supplied
  for at, pack in product.packs {
    invariant are_spent_before(starts, sequences, product)

    var start = starts[at]
    while sequences[start].reach(pack) <= furthest { start += 1 }

    starts[at] = start
  }
}

// Returns the position of the pack that, added to its start, makes the cheapest sequence.
fn cheapest_pack(starts: [Size], sequences: [Sequence], product: Product) -> Size {
  proved require are_spent_before(starts, sequences, product)
  claim result < starts.size
  claim every p in 0..starts.size {
    sequences[starts[result]].units + product.packs[result].holds
      <= sequences[starts[p]].units + product.packs[p].holds
  }

  var best: Size = 0
  for at, pack in product.packs {
    invariant best < starts.size
    invariant every p in 0..at {
      sequences[starts[best]].units + product.packs[best].holds
        <= sequences[starts[p]].units + product.packs[p].holds
    }

    if sequences[starts[at]].cost_with(pack)
        < sequences[starts[best]].cost_with(product.packs[best]) {
      best = at
    }
  }

  best
}

fn Sequence.cost_with(self, pack: Pack) -> (Int, Int) { (@units + pack.holds, @count + 1) }

// Follows the last sequence back to the empty one.
fn openings_of(sequences: [Sequence], demand: Demand, product: Product) -> List<Opening> {
  proved require are_linked(sequences, demand, product)
  proved require sequences[sequences.size - 1].supplied == demand.total()
  claim covers(result, demand, product) and units_in(result) == sequences[sequences.size - 1].units
  claim every opening in result { opening.day <= demand.totals.size }

  var openings = List<Opening>(), at = sequences.size - 1
  while at > 0 {
    invariant units_in(openings) + sequences[at].units == sequences[sequences.size - 1].units
    invariant every i in 0..openings.size { is_sound(openings[i], demand, product) }
    invariant every i in 1..openings.size { openings[i].to == openings[i - 1].from }
    invariant if openings.is_empty() {
      at == sequences.size - 1
    } else {
      openings[0].to == demand.total()
        and openings[openings.size - 1].from == sequences[at].supplied
    }

    sequence = sequences[at]
    from = sequences[sequence.before].supplied
    pack = product.packs[sequence.pack]
    openings.push(Opening { pack, day: demand.next_day(from), from, to: sequence.supplied })
    at = sequence.before
  }

  openings.reversed()
}

// The last day on which the pack may be used, or none if it keeps once it's open.
pub fn Opening.use_by_day(self, product: Product) -> Int? {
  product.days_after_opening.map(life => @day + life - 1)
}

// What's left in the pack when the schedule is done with it.
pub fn Opening.left_over(self) -> Int { @pack.holds * parts_per_unit - (@to - @from) }
