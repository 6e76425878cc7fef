import ./abbreviations { Abbreviation, Meanings, key_for, refusal }

fn glossary() -> Glossary {
  var glossary = Glossary()
  entries: List<(Text, Meanings)> = [
    ("bid", [:directions("Twice daily")]),
    ("od", [:directions("once daily"), :directions("in the right eye")]),
    ("ii", [:directions("2")]),
    ("halves", [:directions("1/2 tablet")]),
    ("d", [:directions("days")]),
    ("q i d", [:directions("four times daily")]),
    ("food", [:advice("with a meal")]),
    ("with food", [:advice("with food")]),
    ("with food only", [:advice("only with food")]),
    ("food free", [:advice("on an empty stomach")]),
  ]

  for (key, meanings) in entries { glossary.put(key, Abbreviation { meanings }) }
  glossary
}

fn expansion_of(text: Str, saved: Glossary) -> Expansion {
  (written, stops) = words.split_with_stops(text)
  expand(written, stops, saved)
}

fn expanded(text: Str) -> Text {
  expansion = expansion_of(text, glossary())
  if not expansion.doubts.is_empty() {
    return expansion.doubts.map(doubt => doubt.detail).join("; ")
  }

  expansion.tokens
    .map(token => match token {
      :advice(advice) => "[{advice}]"
      else => token.words()
    })
    .join(" ")
}

test expanded {
  "1 B.I.D."             => "1 twice daily"
  "1 bid with food"      => "1 twice daily [with food]"
  "1 bid with food only" => "1 twice daily [only with food]"
  "1 bid with"           => "'with' isn't a known word, number or abbreviation"
  "1 od"                 => "'od' may mean 'once daily' or 'in the right eye'"
}

test "phrases that overlap have two meanings" {
  expect expanded("1 bid with food free").starts_with("'with food' and 'food free' share a word")
}

test "an abbreviation doesn't make a mixed number with its neighbor" {
  expect expanded(each("ii 1/2 bid", "2 halves bid", "ii halves bid"))
    .ends_with("and the number beside it may be one or two")
  expect expanded("ii and 1/2 bid") == "2 and 1/2 twice daily"
}

test "letters side by side are only read if they're defined together" {
  expect expanded("1 a d") == "'a d' may be the initials of something else"
  expect expanded("1 q. i. d.") == "1 four times daily"
}

test "a phrase with two meanings is doubted, though each of its words has one" {
  var changed = glossary()
  changed.put("per bid", Abbreviation { meanings: [:advice("one thing"), :advice("another")] })
  expect expansion_of("1 per bid", changed).doubts.map(doubt => doubt.reason) == [:ambiguous]
}

test "every doubtful word is reported" {
  doubts = expansion_of("1 foo od bar", glossary()).doubts
  expect doubts.map(doubt => doubt.reason) == [:unknown_word, :ambiguous, :unknown_word]
}

// The claims take it for granted that the lookup finds what a pharmacist has saved.
test "shorthand that can be saved is found in directions, however it's written" {
  shorthand = each("zz", "Z.Z.", "z. z.", "Z4H", "5/7", "1 Month", "z z z z z z", "ñ")
  abbreviation = Abbreviation { meanings: [:advice("found")] }
  expect refusal(shorthand, abbreviation) is none
  var only = Glossary()
  only.put(key_for(shorthand), abbreviation)
  found = expansion_of("1 {shorthand.upper_ascii()} daily", only)
  expect found.tokens == [:word("1"), :advice("found"), :word("daily")] and found.doubts == []
}
