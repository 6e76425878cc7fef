const scraps: List<Text> = ["(", ")", "(", ")", "5 mg", "2 tablets", "½", " ", "."]

test "cutting loses nothing, and leaves directions with no weight whole" (picks: List<u8>) {
  text = picks.map(pick => scraps[Int(pick) % scraps.size]).join("")
  parts = cut(text, Glossary())
  rejoined = parts.map(part => if part.is_bracketed { "({part.text})" } else { "{part.text}" })
  expect rejoined.join("") == text
  expect parts.size == 1 or text.contains("5 mg")
}
