// The shorthand that pharmacists maintain, and what they may save. expansions.stet applies it.
import json { Json }
import server/store
import ./fixed_pairs { is_in_pair }
import ./words

pub type Wording = Text where 1 <= it.size <= 200

// `directions` stand in for the abbreviation, and have to be plain words. `advice` is only repeated
// in the reading, and never changes the quantity.
pub type Meaning = directions(Wording) | advice(Wording)
pub type Meanings = List<Meaning> where 1 <= it.size <= 10

pub fn Meaning.wording(self) -> Str {
  match self {
    :directions(wording) | :advice(wording) => wording
  }
}

// One that has several meanings always sends its directions to a pharmacist.
pub data Abbreviation { meanings: Meanings }
pub Abbreviation is Json

// Each key comes from `key_for`.
pub type Glossary = store.Table<Text, Abbreviation>

pub const max_words = 6

// Shorthand is split as directions are, so "B.I.D." and "bid" are the same abbreviation.
pub fn key_for(shorthand: Str) -> Text { words.split(shorthand).join(" ") }

pub type Refusal = already_plain | not_one_phrase | names_weight | meaning_not_plain

// Returns why this abbreviation can't be saved, or none if it can.
pub fn refusal(shorthand: Str, abbreviation: Abbreviation) -> Refusal? {
  written = words.split(shorthand)
  has_punctuation = written.has(words.comma) or written.has(words.full_stop)
  is_one_phrase = 1 <= written.size <= max_words and not has_punctuation
  if not is_one_phrase or Wording.of(shorthand) is none { return :not_one_phrase }

  if written.all(word => words.is_plain(word)) { return :already_plain }
  if has_weight(written) { return :names_weight }
  if any at in 0..written.size { is_in_pair(written, at) } { return :already_plain }
  for meaning in abbreviation.meanings {
    if meaning is :directions(wording) and not is_plain(wording) { return :meaning_not_plain }
  }

  none
}

// An abbreviation is for every product, and what a weight comes to depends on the product.
pub fn has_weight(shorthand: [Text]) -> Bool { shorthand.any(word => words.names_weight(word)) }

fn is_plain(wording: Str) -> Bool {
  meant = words.split(wording)
  not meant.is_empty() and meant.all(word => words.is_plain(word))
}
