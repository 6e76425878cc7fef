// Turns the words of directions into tokens, by replacing each abbreviation with its meaning.
part proofs/expansions

import ./abbreviations { Glossary, Meaning, has_weight, max_words }
import ./amounts
import ./doubts { Doubt }
import ./fixed_pairs { is_in_pair, pair_at }
import ./tokens { Token }
import ./weights { Weight }
import ./words { PossibleStops }

// The tokens are only the whole of the directions if there are no doubts. `possible_stops` has
// positions among the tokens, and leaves out any inside an abbreviation.
pub data Expansion {
  tokens: List<Token> = [],
  possible_stops: PossibleStops = PossibleStops(),
  doubts: List<Doubt> = [],
}

pub fn Expansion.append(edit self, take next: Expansion) {
  claim @tokens == old @tokens + (old next).tokens and @doubts == old @doubts + (old next).doubts

  for at, stop in next.possible_stops { @possible_stops.put(@tokens.size + at, stop) }
  @tokens.append(take next.tokens)
  @doubts.append(take next.doubts)
}

// Replaces each abbreviation with its meaning. Where one begins another, the longer one is used.
pub fn expand(written: [Text], stops: PossibleStops, glossary: Glossary) -> Expansion {
  claim if result.doubts.is_empty() { are_understood(written, written.size, glossary) }
  claim if result.doubts.is_empty() {
    every at in 0..written.size {
      if words.names_weight(written[at]) { is_in_pair(written, at) }
    }
  }

  // Whatever has been saved, the weights are just those that were written, in their order.
  claim weights_among(result.tokens) == weights_written(written, written.size)

  var expansion = Expansion {}, at: Size = 0
  while at < written.size {
    invariant if expansion.doubts.is_empty() {
      are_understood(written, at, glossary) and is_boundary(written, at, glossary)
    }

    invariant if expansion.doubts.is_empty() {
      every done in 0..at {
        if words.names_weight(written[done]) { is_in_pair(written, done) }
      }
    }

    invariant weights_among(expansion.tokens) == weights_written(written, at)

    if stops.get(at) is some(stop) { expansion.possible_stops.put(expansion.tokens.size, stop) }
    if pair_at(written, at) is some(token) {
      proof pair_is_clear(written, at, glossary)
      prove weights_written(written, at + 1)
        == weights_written(written, at) + weights_among([token])
      prove weights_written(written, at + 2) == weights_written(written, at + 1)
      expansion.tokens.push(token)
      at += 2
    } else if longest_match(written, at, glossary) is some(found) {
      expansion.add_match(written, at, found, glossary)
      proof no_pair_no_weight(written, at, found.end)
      at = found.end
    } else {
      prove weights_written(written, at + 1) == weights_written(written, at)
      expansion.add_word(written[at])
      prove if expansion.doubts.is_empty() { is_boundary(written, at + 1, glossary) }
      prove if expansion.doubts.is_empty() { is_clear(written, at, at + 1, glossary) }
      at += 1
    }
  }

  expansion
}

fn Expansion.add_word(edit self, word: Str) {
  claim weights_among(@tokens) == weights_among(old @tokens)

  if words.names_weight(word) {
    @doubts.push(
      Doubt(
        :unknown_word,
        "'{word}' is a weight, but isn't written plainly in mg, mcg or g, as '2.5 mg' is",
      )
    )
  } else if words.is_plain(word) {
    @tokens.push(:word(word))
  } else {
    @doubts.push(Doubt(:unknown_word, "'{word}' isn't a known word, number or abbreviation"))
  }
}

fn Expansion.add_match(edit self, written: [Text], start: Size, found: Match, glossary: Glossary) {
  claim weights_among(@tokens) == weights_among(old @tokens)
  claim if @doubts.is_empty() { (old @doubts).is_empty() and found.meanings.size == 1 }
  claim if @doubts.is_empty() {
    stay_inside(written, start + 1, found.end, found.end, glossary)
  }

  shorthand = written[start..found.end].join(" ")
  for inside in start + 1..found.end {
    // No abbreviation that starts in the words checked so far reaches past this one.
    invariant if @doubts.is_empty() {
      (old @doubts).is_empty() and stay_inside(written, start + 1, inside, found.end, glossary)
    }

    if longest_match(written, inside, glossary) is some(other) and other.end > found.end {
      overlapping = written[inside..other.end].join(" ")
      @doubts.push(Doubt(:ambiguous, "'{shorthand}' and '{overlapping}' share a word"))
    }
  }

  if found.end == start + 1 and may_be_initial(written, start) {
    initials = "{written[start - 1]} {shorthand}"
    @doubts.push(Doubt(:ambiguous, "'{initials}' may be the initials of something else"))
  }

  match found.meanings {
    [:directions(wording)] => @add_directions(shorthand, words.split(wording), written[found.end..])
    [:advice(wording)] => @tokens.push(:advice(wording))
    else => {
      choices = found.meanings.map(meaning => "'{meaning.wording()}'").join(" or ")
      @doubts.push(Doubt(:ambiguous, "'{shorthand}' may mean {choices}"))
    }
  }
}

// Letter by letter, "q i d" would be "every 1 days". But a letter that leads to a number, as the
// second does in "i q8h", belongs with that, and so does the g of "1 g".
fn may_be_initial(written: [Text], at: Size) -> Bool {
  leads_to_number = written.get(at + 1) is some(next) and amounts.parse_count(next) is not none
  follows_letter = at > 0 and is_letter(written[at - 1]) and not is_in_pair(written, at - 1)
  follows_letter and is_letter(written[at]) and not leads_to_number
}

fn is_letter(word: Str) -> Bool { word.size == 1 and word[0].is_letter() }

fn Expansion.add_directions(edit self, shorthand: Str, meant: [Text], rest: [Text]) {
  before: Text = if @tokens.last() is some(:word(word)) { word } else { "" }

  // Once "pm" has become "in the evening", nothing shows that the 6 before it was an hour.
  if words.may_go_together(before, shorthand) { @doubts.push(doubts.about_number(before)) }

  // A mixed number never spans an abbreviation's edge, since "ii 1/2 tabs" may be two half tablets.
  if is_mixed_number(before, meant.first() else "")
      or is_mixed_number(meant.last() else "", rest.first() else "") {
    @doubts.push(Doubt(:ambiguous, "'{shorthand}' and the number beside it may be one or two"))
  }

  for word in meant { @tokens.push(:word(word)) }
}

fn is_mixed_number(first: Str, second: Str) -> Bool {
  words.count(first) is not none and amounts.parse_fraction(second) is not none
}

// An abbreviation that was found, and the position of the word after it.
data Match { end: Size, meanings: List<Meaning> }

fn longest_match(written: [Text], start: Size, glossary: Glossary) -> Match? {
  claim if result is some(found) {
    start < found.end <= written.size
      and found.meanings == meanings_of(written, start, found.end, glossary)
      and is_abbreviation(written, start, found.end, glossary)
  }

  claim every end in (result?.end else start) + 1..=written.size {
    not is_abbreviation(written, start, end, glossary)
  }

  for end in reverse start + 1..=min(start + max_words, written.size) {
    meanings = meanings_of(written, start, end, glossary)
    if not meanings.is_empty() { return Match { end, meanings } }
  }

  none
}

// Older data may have an abbreviation for a weight, which is never used. Nor is one that would take
// in part of a fixed pair, as "0.125" would in "0.125 mg".
fn meanings_of(written: [Text], start: Size, end: Size, glossary: Glossary) -> List<Meaning> {
  claim if not result.is_empty() {
    every at in start..end {
      not is_in_pair(written, at) and not words.names_weight(written[at])
    }
  }

  shorthand = written[start..end]
  abbreviation = glossary.get(shorthand.join(" ")) else return []
  if has_weight(shorthand) or (any at in start..end { is_in_pair(written, at) }) { return [] }

  abbreviation.meanings
}
