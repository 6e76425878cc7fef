// Why the search in packs.stet is right.
part of packs

// The first sequence is empty, and each other one adds a pack to an earlier one.
spec fn are_linked(sequences: [Sequence], demand: Demand, product: Product) -> Bool {
  sequences.size >= 1
    and sequences[0].supplied == 0
    and sequences[0].units == 0
    and (every j in 0..sequences.size {
      sequences[j].supplied <= demand.total()
        and sequences[j].limit == limit_after(sequences[j].supplied, demand, product)
    })
    and every j in 1..sequences.size { adds_a_pack(sequences, j, product) }
}

spec fn adds_a_pack(sequences: [Sequence], j: Int, product: Product) -> Bool {
  require 1 <= j < sequences.size

  sequence = sequences[j]
  sequence.before < j
    and sequence.pack < product.packs.size
    and sequence.supplied == exact_reach(sequences[sequence.before], product.packs[sequence.pack])
    and sequence.units == sequences[sequence.before].units + product.packs[sequence.pack].holds
}

spec fn exact_reach(sequence: Sequence, pack: Pack) -> Int {
  min(sequence.supplied + pack.holds * parts_per_unit, sequence.limit)
}

// The sequences are in order, and no pack takes one past the (j - 1)th for less than the jth costs.
spec fn are_cheapest(sequences: [Sequence], product: Product) -> Bool {
  every j in 1..sequences.size {
    every i in 0..j {
      sequences[i].units <= sequences[j].units
        and sequences[i].supplied < sequences[j].supplied
        and every p in 0..product.packs.size {
          if exact_reach(sequences[i], product.packs[p]) > sequences[j - 1].supplied {
            sequences[j].units <= sequences[i].units + product.packs[p].holds
          }
        }
    }
  }
}

// No pack takes a sequence before its start any further than the last sequence goes.
spec fn are_spent_before(starts: [Size], sequences: [Sequence], product: Product) -> Bool {
  starts.size == product.packs.size and every p in 0..starts.size {
    starts[p] < sequences.size and every i in 0..starts[p] {
      exact_reach(sequences[i], product.packs[p]) <= sequences[sequences.size - 1].supplied
    }
  }
}

// Returns the first of the sequences up to the jth that supplies this much.
spec fn first_supplying(sequences: [Sequence], j: Int, amount: Int) -> Int {
  require 0 <= j < sequences.size and amount <= sequences[j].supplied
  claim 0 <= result <= j and amount <= sequences[result].supplied
  claim result == 0 or sequences[result - 1].supplied < amount

  if j == 0 or sequences[j - 1].supplied < amount {
    j
  } else {
    first_supplying(sequences, j - 1, amount)
  }
}

// Any packs that supply more than the (j - 1)th sequence cost at least as much as the jth.
proof fn costs_at_least(
  sequences: [Sequence],
  j: Int,
  other: [Opening],
  count: Int,
  demand: Demand,
  product: Product,
) {
  require are_linked(sequences, demand, product) and are_cheapest(sequences, product)
  require covers(other, demand, product) and 0 <= count <= other.size and 0 <= j < sequences.size
  claim if j == 0 or reached(other, count) > sequences[j - 1].supplied {
    sequences[j].units <= units_in(other[..count])
  }

  decreases count

  if count == 0 { return }
  last = other[count - 1]
  costs_at_least(sequences, j, other, count - 1, demand, product)
  if j > 0 and last.from <= sequences[j - 1].supplied {
    i = first_supplying(sequences, j - 1, last.from)
    costs_at_least(sequences, i, other, count - 1, demand, product)
    prove last.to <= exact_reach(sequences[i], last.pack)
  }
}

// The cheapest way to go further costs at least as much as any sequence so far, and no more than
// any other way.
proof fn stays_cheapest(
  sequences: [Sequence],
  starts: [Size],
  pack: Int,
  demand: Demand,
  product: Product,
) {
  require are_linked(sequences, demand, product) and are_cheapest(sequences, product)
  require are_spent_before(starts, sequences, product) and 0 <= pack < starts.size
  require exact_reach(sequences[starts[pack]], product.packs[pack])
    > sequences[sequences.size - 1].supplied
  claim every i in 0..sequences.size {
    sequences[i].units <= sequences[starts[pack]].units + product.packs[pack].holds
  }
}

proof fn holds_what_it_gives(openings: [Opening], count: Int, demand: Demand, product: Product) {
  require covers(openings, demand, product) and 0 <= count <= openings.size
  claim units_in(openings[..count]) * parts_per_unit >= reached(openings, count)
  decreases count

  if count > 0 { holds_what_it_gives(openings, count - 1, demand, product) }
}

proof fn gives_what_it_reaches(openings: [Opening], count: Int, demand: Demand, product: Product) {
  require covers(openings, demand, product) and 0 <= count <= openings.size
  claim used_from(openings[..count]) == reached(openings, count)
  decreases count

  if count > 0 { gives_what_it_reaches(openings, count - 1, demand, product) }
}
