// Chooses the packs that cover a schedule with the least waste, and then with the fewest packs.
//
// When opened packs expire, their order matters, so this searches over sequences of packs. A
// sequence is only worth going on with if it supplies more than every cheaper one. Those are found
// in order of cost, so the first that supplies everything is the best.
import ./amounts { Amount, parts_per_unit }
import ./demand { Demand }
import ./products { Pack, Product }

// One pack, which supplies the schedule's running total from `from` up to `to`.
pub data Opening { pack: Pack, day: Int, from: Amount, to: Amount }

// Each sequence that's kept supplies a different amount, so this is enough for the largest quantity
// in quarters of a unit. Only over 5,000 ml in finer doses, from packs that expire, can need more.
const max_sequences = 500_000

// Returns the packs in the order that they're to be opened, or none if the search is too large.
pub fn choose(demand: Demand, product: Product) -> List<Opening>? {
  sequences = try search(demand, product)
  var openings = List<Opening>(), at = sequences.size - 1
  while at > 0 {
    sequence = sequences[at]
    from = sequences[sequence.before].supplied
    openings.push(Opening {
      pack: product.packs[sequence.pack],
      day: demand.next_day(from),
      from,
      to: sequence.supplied,
    })

    at = sequence.before
  }

  openings.reversed()
}

// The sequence at position `before`, followed by the product's pack at position `pack`.
data Sequence { before: Size, pack: Size, units: Int, count: Int, supplied: Amount }

// Returns the sequences that are worth going on with, from the empty one to the best.
fn search(demand: Demand, product: Product) -> List<Sequence>? {
  var sequences: List<Sequence> = [Sequence { before: 0, pack: 0, units: 0, count: 0, supplied: 0 }]
  var limits = List<Amount>()  // How far one more pack can take each sequence before it expires.

  // For each pack, the cheapest sequence that it may yet take further than any so far.
  var starts = List.filled(product.packs.size, Size(0))
  loop {
    furthest = sequences[sequences.size - 1].supplied
    if furthest == demand.total() { return sequences }
    if sequences.size > max_sequences { return none }
    limits.push(demand.limit(demand.next_day(furthest), product.days_after_opening))

    var best: Sequence? = none
    for at, pack in product.packs {
      holds = pack.holds * parts_per_unit
      while min(sequences[starts[at]].supplied + holds, limits[starts[at]]) <= furthest {
        starts[at] += 1
      }

      start = sequences[starts[at]]
      next = Sequence {
        before: starts[at],
        pack: at,
        units: start.units + pack.holds,
        count: start.count + 1,
        supplied: min(start.supplied + holds, limits[starts[at]]),
      }

      if best is not some(other) or (next.units, next.count) < (other.units, other.count) {
        best = next
      }
    }

    sequences.push(best else panic("a product has a pack"))
  }
}

// The last day on which the pack may be used, or none if it keeps once it's open.
pub fn Opening.use_by_day(self, product: Product) -> Int? {
  product.days_after_opening.map(life => @day + life - 1)
}

// What's left in the pack when the schedule is done with it.
pub fn Opening.left_over(self) -> Int { @pack.holds * parts_per_unit - (@to - @from) }
