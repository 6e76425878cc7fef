// What the claims in expansions.stet mean, and why they hold.
part of expansions

// The words from `start` up to `end` are in the glossary.
pub spec fn is_abbreviation(written: [Text], start: Int, end: Int, glossary: Glossary) -> Bool {
  0 <= start < end <= written.size
    and end - start <= max_words
    and meanings_of(written, start, end, glossary).size > 0
}

// No abbreviation has words on both sides of this position.
pub spec fn is_boundary(written: [Text], at: Int, glossary: Glossary) -> Bool {
  every start in 0..at {
    every end in at + 1..=written.size { not is_abbreviation(written, start, end, glossary) }
  }
}

// The words are an abbreviation with just one meaning, or a plain word or fixed pair that has no
// other. No abbreviation reaches into them from outside.
pub spec fn is_clear(written: [Text], start: Int, end: Int, glossary: Glossary) -> Bool {
  0 <= start < end <= written.size
    and is_boundary(written, start, glossary)
    and is_boundary(written, end, glossary)
    and if is_abbreviation(written, start, end, glossary) {
      meanings_of(written, start, end, glossary).size == 1
    } else {
      (end == start + 1 and words.is_plain(written[start]))
        or (end == start + 2 and pair_at(written, start) is not none)
    }
}

pub spec fn is_understood(written: [Text], at: Int, glossary: Glossary) -> Bool {
  any start in 0..=at {
    any end in at + 1..=written.size { is_clear(written, start, end, glossary) }
  }
}

// Each of the first `count` words is part of something that's clear.
pub spec fn are_understood(written: [Text], count: Int, glossary: Glossary) -> Bool {
  every at in 0..count { is_understood(written, at, glossary) }
}

// An abbreviation with two meanings is never passed over, even if each of its words is known alone.
// It can only be part of a longer one that has a single meaning, as "os" might be of "per os".
pub proof fn two_meanings_are_noticed(written: [Text], start: Int, end: Int, glossary: Glossary) {
  require are_understood(written, written.size, glossary)
  require is_abbreviation(written, start, end, glossary)
  claim any from in 0..=start {
    any to in end..=written.size {
      is_abbreviation(written, from, to, glossary)
        and meanings_of(written, from, to, glossary).size == 1
    }
  }
}

// No abbreviation that starts from `first` up to `last` goes past `limit`.
spec fn stay_inside(
  written: [Text],
  first: Int,
  last: Int,
  limit: Int,
  glossary: Glossary,
) -> Bool {
  every start in first..last {
    every end in limit + 1..=written.size { not is_abbreviation(written, start, end, glossary) }
  }
}

proof fn pair_is_clear(written: [Text], at: Size, glossary: Glossary) {
  require pair_at(written, at) is not none
  claim is_boundary(written, at + 2, glossary)
  claim if is_boundary(written, at, glossary) {
    is_understood(written, at, glossary) and is_understood(written, at + 1, glossary)
  }
}

spec fn weights_among(tokens: [Token]) -> [Weight] {
  tokens.filter_map(token => if token is :weight(weight) { some(weight) } else { none })
}

// The weights whose numbers are among the first `count` words.
spec fn weights_written(written: [Text], count: Int) -> [Weight] {
  if count <= 0 { return [] }
  earlier = weights_written(written, count - 1)
  if count < written.size and weights.parse(written[count - 1], written[count]) is some(weight) {
    earlier + [weight]
  } else {
    earlier
  }
}

proof fn no_pair_no_weight(written: [Text], start: Size, end: Size) {
  require start <= end <= written.size
  require every at in start..end { not is_in_pair(written, at) }
  claim weights_written(written, end) == weights_written(written, start)

  if start < end { no_pair_no_weight(written, start, end - 1) }
}
