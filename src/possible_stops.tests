// Dots after single letters, and line breaks, either of which may be a full stop.
import ./outcomes { of_5_mg, of_tablets }
import ./rewording { read_as, tablets }
import ./samples

test "a dot after a single letter may end a sentence" {
  text = each(
    "1 q.a.m. If needed, take 2 at night",
    "1 tab q.a.m. 2 tabs q.h.s. x 3 d",
    "1 daily x 5 d. If needed, then 2 daily x 5 d",
  )

  expect of_tablets(text) == "ambiguous"
}

test "dots that leave nothing open don't stop directions from being counted" {
  (text, quantity) = each(
    ("1 tab q.a.m. and 2 tabs q.h.s. x 3 d", 9),
    ("1 tab q.a.m., 2 tabs q.h.s. x 3 d", 9),
    ("1 tab q.a.m. 2 tabs q.h.s.", 84),
    ("1 tab p.o. q. 6 h. p.r.n. x 5 d.", 20),
    ("1 tab p.o. b.i.d. x 5 d. then 1 tab q.d. x 5 d.", 15),
    ("1 q.am 2 q.hs x 3 d", 9),
    ("i. b.i.d.", 56),
    ("i. tab q.a.m. and i. tab q.h.s. x. 3 d.", 6),
  )

  expect of_tablets(text).starts_with("{quantity} from")
}

// A semicolon is a full stop that can't be mistaken for an abbreviation's dot.
test "dotted directions are read as they are with no dots, unless a full stop would be referred" {
  clauses = [
    each("1 q.a.m.", "1 q.d. x 5 d.", "1 q.d."),
    each("", "p.r.n.", "p.c.", "if needed"),
    each("", ",", "and", "take", "then", "and then"),
    each("", "p.r.n."),
    each("2 q.h.s.", "q.h.s."),
    each("", "x 3 d.", "p.r.n."),
  ].filter(clause => not clause.is_empty())

  undotted = clauses.map(clause => clause.replace(".", ""))
  var expected = read_as(undotted.join(" "))
  for at in 1..clauses.size {
    may_end = clauses[at - 1].ends_with(".") and clauses[at] is not ("," | "and" | "and then")
    if may_end and read_as("{undotted[..at].join(" ")}; {undotted[at..].join(" ")}") is none {
      expected = none
    }
  }

  expect read_as(clauses.join(" ")) == expected
}

test "a line break may end a sentence" {
  text = each(
    "1 every morning\nIf needed, take 2 at night",
    "1 every morning\r\n2 at night for 3 days",
    "1 qd\nqhs prn",
    "1 daily x 5 d\nIf needed, then 2 daily x 5 d",
    "Take 1 daily\nTake at night for 3 days",
    "1 every morning\nAnd 2 at night for 3 days",
  )

  expect of_tablets(text) == "ambiguous"
}

test "a line break that leaves nothing open is a space" {
  (text, quantity) = each(
    ("Take 1 tablet\ntwice daily\nfor 5 days", 10),
    ("1 twice\ndaily", 56),
    ("1 every morning\n2 at night", 84),
    ("2 bd for 5 days\nthen 1 daily for 5 days", 25),
    ("\n1 by\nmouth every morning\nand 2 at\nnight\n", 84),
  )

  expect of_tablets(text).starts_with("{quantity} from")
}

const line_breaks: List<Text> = [
  "\n",
  "\r\n",
  "\r",
  "\u{b}",
  "\u{c}",
  "\u{85}",
  "\u{2028}",
  "\u{2029}",
]

// The lines are read as one, unless a full stop at the end of any one of them would be referred.
fn expect_read_as_sentences(lines: [Text], line_break: Str) {
  product = samples.with_strength(tablets, "5 mg")
  var expected = read_as(lines.join(" "), product)
  for at in 1..lines.size {
    if read_as("{lines[..at].join(" ")}; {lines[at..].join(" ")}", product) is none {
      expected = none
    }
  }

  expect read_as(lines.join(line_break), product) == expected
}

test "directions on several lines are read as on one, unless a full stop would be referred" {
  lines: List<Text> = [
    each("1 qam", "1 daily x 5 d", "1 qd"),
    each("", "prn", "pc"),
    each("", ",", "and", "take", "then", "and then"),
    each("", "if needed"),
    each("2 qhs", "qhs", "qpm 2 qhs"),
    each("", "x 3 d", "prn"),
  ]

  expect_read_as_sentences(lines.filter(line => not line.is_empty()), "\n")
}

test "every kind of line break counts, whatever it touches" {
  first = each("1 every morning", "1 q.a.m.", "1 qam,", "1 tablet (5 mg) qam", "1 qd")
  second =
    each("2 at night", "prn 2 tabs qhs", "10 mg (2 tabs) qhs x 3 d", "and qhs x 3 d", "qhs prn")
  line_break = line_breaks[each(0..line_breaks.size)]
  spaced = each("{line_break}", " {line_break}\t", "{line_break}{line_break}")
  expect_read_as_sentences([first, second], spaced)
}

test "a line break may be a full stop before a comma, where a dot isn't, but not inside a phrase" {
  expect of_5_mg("1 qam\n, 2 qhs x 3 d") == "ambiguous"
  expect of_5_mg("1 q.a.m. , 2 qhs x 3 d") == "9 from [28] for 3"
  expect of_5_mg("1 q.\n6 h x 2 d") == "8 from [28] for 2"
}

test "a line break can't be relied on to keep a time of day from the next dose" {
  expect of_5_mg("Take 1 morning and noon\nTake 2 at night") == "ambiguous"
}
