// Finds weights, such as "5 mg", and "divided doses". Each is two words that are only understood
// together, and that no abbreviation can change. Alone, a word such as "doses" isn't plain, so a
// pharmacist may have given it a meaning.
import ./tokens { Token }
import ./weights

pub fn pair_at(written: [Text], at: Int) -> Token? {
  // Pairs never overlap.
  claim if result is not none and at + 2 < written.size {
    weights.parse(written[at + 1], written[at + 2]) is none
  }

  (first, second) = (try written.get(at), try written.get(at + 1))
  if first == "divided" and second == "doses" { return :divided_doses }
  :weight(try weights.parse(first, second))
}

pub fn is_in_pair(written: [Text], at: Int) -> Bool {
  pair_at(written, at - 1) is not none or pair_at(written, at) is not none
}
