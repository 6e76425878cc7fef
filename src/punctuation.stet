// Steps are read without their commas, full stops and verbs. This drops those, and fails with a
// Doubt where that could change which dose a phrase is about.
import ./doubts { Doubt }
import ./phrases { Phrase }

pub fn drop(phrases: [Phrase]) -> List<Phrase> {
  for step in phrases.split_where(phrase => phrase is :then) {
    for at, phrase in step {
      if phrase is :dose(_, _)
          and step[..at].find_last_where(it => it is :time(_, _)) is some(time) {
        check_join(step[time + 1..at], step[at..])
      }
    }
  }

  phrases.filter(phrase => not is_break(phrase))
}

fn is_break(phrase: Phrase) -> Bool { phrase is :comma | :full_stop | :verb }

// `join` is what comes between one dose's time of day and the next dose, which begins `rest`.
fn check_join(join: [Phrase], rest: [Phrase]) {
  if join.any(it => it is :full_stop | :verb) and rest.any(it => it is :duration(_)) {
    fail Doubt(:ambiguous, "the length may be for the last dose, or for all of them")
  }
}
