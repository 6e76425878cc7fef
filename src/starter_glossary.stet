// The abbreviations that a new server starts with. From then on they belong to the pharmacists.
import ./abbreviations { Abbreviation, Glossary, Meaning }

// Left out on purpose: "am" and "pm", which would read "9 pm" as nine tablets in the evening, and
// "u", which is easily mistaken for a zero.
const directions: List<(Text, Text)> = [
  ("qd", "once daily"),
  ("bid", "twice daily"),
  ("bd", "twice daily"),
  ("tid", "three times daily"),
  ("tds", "three times daily"),
  ("qid", "four times daily"),
  ("qds", "four times daily"),
  ("qod", "every other day"),
  ("qam", "every morning"),
  ("mane", "every morning"),
  ("qpm", "every evening"),
  ("qhs", "every night"),
  ("nocte", "every night"),
  ("prn", "as needed"),
  ("q", "every"),
  ("h", "hours"),
  ("hr", "hours"),
  ("hrs", "hours"),
  ("d", "days"),
  ("wk", "weeks"),
  ("wks", "weeks"),
  ("tab", "tablet"),
  ("tabs", "tablets"),
  ("cap", "capsule"),
  ("caps", "capsules"),
  ("gtt", "drop"),
  ("gtts", "drops"),
  ("mls", "ml"),
  ("ou", "in each eye"),
  ("os", "in the left eye"),
  ("i", "1"),
  ("ii", "2"),
  ("iii", "3"),
]

const advice: List<(Text, Text)> = [
  ("po", "by mouth"),
  ("by mouth", "by mouth"),
  ("orally", "by mouth"),
  ("per os", "by mouth"),
  ("ac", "before food"),
  ("before food", "before food"),
  ("pc", "after food"),
  ("after food", "after food"),
  ("with food", "with food"),
  ("for pain", "for pain"),
]

const ambiguous: List<(Text, Meaning, Meaning)> = [
  ("od", :directions("once daily"), :directions("in the right eye")),
  ("hs", :directions("at bedtime"), :advice("at half strength")),
  ("biweekly", :directions("twice a week"), :directions("every two weeks")),
]

pub fn add_to(edit glossary: Glossary) {
  for (key, phrase) in directions {
    glossary.put(key, Abbreviation { meanings: [:directions(phrase)] })
  }

  for (key, phrase) in advice {
    glossary.put(key, Abbreviation { meanings: [:advice(phrase)] })
  }

  for (key, first, second) in ambiguous {
    glossary.put(key, Abbreviation { meanings: [first, second] })
  }
}
