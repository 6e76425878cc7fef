// Finds the brackets of a dose that's given both ways, as in "2 tablets (10 mg)". Any other bracket
// stays in the word that it touches, where an abbreviation such as "tablet(s)" may need it.
import ./abbreviations { Glossary }
import ./expansions { Expansion }
import ./weights
import ./words

// A stretch of the directions. If it was in such brackets, `text` leaves them out.
pub data Part { text: Str, is_bracketed: Bool = false }

pub spec fn Part.is_understood(self, glossary: Glossary) -> Bool {
  expansions.are_understood(words.split(@text), words.split(@text).size, glossary)
}

// Expands each part by itself, so that no abbreviation reaches across such a bracket.
pub fn expand(text: Str, glossary: Glossary) -> Expansion {
  claim if result.doubts.is_empty() {
    every part in cut(text, glossary) { part.is_understood(glossary) }
  }

  parts = cut(text, glossary)
  var whole = Expansion {}
  for at, part in parts {
    invariant if whole.doubts.is_empty() {
      every done in parts[..at] { done.is_understood(glossary) }
    }

    (written, stops) = words.split_with_stops(part.text)
    if part.is_bracketed { whole.tokens.push(:open) }
    whole.append(expansions.expand(written, stops, glossary))
    if part.is_bracketed { whole.tokens.push(:close) }
  }

  whole
}

spec fn rejoined(parts: [Part]) -> [u8] {
  parts.flat_map(part => if part.is_bracketed {
    ['('] + part.text.bytes + [')']
  } else {
    part.text.bytes
  })
}

// Only the outermost brackets are looked at, as in "10 mg (2 tablet(s))".
pub fn cut(text: Str, glossary: Glossary) -> List<Part> {
  claim rejoined(result) == text.bytes
  from text

  var parts = List<Part>(), start: Size = 0, after_last: Size = 0, open: Size = 0, depth = 0
  for at, byte in text.bytes {
    invariant start <= at and rejoined(parts) == text.bytes[..start]
    invariant if depth > 0 { start <= open < at and text.bytes[open] == '(' }

    if byte == '(' {
      if depth == 0 { open = at }
      depth += 1
    } else if byte == ')' and depth > 0 {
      depth -= 1
      if depth > 0 { continue }
      inside = text[open + 1..at]
      if may_repeat_dose(text[after_last..open], inside, glossary) {
        parts.push(Part { text: text[start..open] })
        parts.push(Part { text: inside, is_bracketed: true })
        start = at + 1
      }

      after_last = at + 1
    }
  }

  parts.push(Part { text: text[start..] })
  parts
}

// The brackets hold a weight, or they follow one and what they hold ends as a dose does. So those
// of "10 mg (with food)" are like any others.
fn may_repeat_dose(before: Str, inside: Str, glossary: Glossary) -> Bool {
  (held, stops) = words.split_with_stops(inside)
  if is_weight(held) { return true }
  if not is_weight(words.split(before).last_items(2)) { return false }
  expansion = expansions.expand(held, stops, glossary)
  expansion.doubts.is_empty()
    and expansion.tokens.last() is some(:word(last))
    and (words.unit(last) is not none or words.is_number(last))
}

fn is_weight(written: [Text]) -> Bool {
  written is [number, name] and weights.parse(number, name) is not none
}
