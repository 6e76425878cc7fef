// Steps are read without their commas, dots, full stops and verbs. This drops those, and fails with
// a Doubt where that could change which dose a phrase is about.
import ./doubts { Doubt }
import ./phrases { Phrase, TimeOfDay }

pub fn drop(phrases: [Phrase]) -> List<Phrase> {
  steps = phrases.split_where(phrase => phrase is :then)
  for nth, step in steps {
    for at, phrase in step {
      if phrase is :dose(_) and step[..at].any(earlier => earlier is :time(_, _)) {
        check_join(trailing(step[..at]), step[at..])
      }
    }

    if nth < steps.size - 1 and leading_on(trailing(step)).has(:as_needed) {
      fail Doubt(:ambiguous, "'as needed' may be for step {nth + 1}, or for the next")
    }

    if may_add_dose(step) {
      fail Doubt(:ambiguous, "the dose that's 'as needed' may be the daily one, or an extra one")
    }

    for at, phrase in step {
      :time(time, _) = phrase else continue
      rest = step[at + 1..]

      // Whatever sets off one of a dose's times sets off its last too.
      if rest.first_where(it => it is :dose(_) | :time(_, _)) is some(:time(_, _)) { continue }
      if since_first_timing(step[..at]) is some(since) { check_later_time(time, since, rest) }
    }
  }

  phrases.filter(phrase => not is_break(phrase))
}

fn is_break(phrase: Phrase) -> Bool { phrase is :comma | :possible_stop | :full_stop | :verb }
fn may_begin_sentence(phrase: Phrase) -> Bool { phrase is :possible_stop | :full_stop | :verb }

// `join` is what comes between one dose's time of day and the next dose, which begins `rest`.
fn check_join(join: [Phrase], rest: [Phrase]) {
  if join.any(may_begin_sentence) and rest.any(it => it is :duration(_)) {
    fail Doubt(:ambiguous, "the length may be for the last dose, or for all of them")
  }

  if not leading_on(join).all(is_break) {
    fail Doubt(:ambiguous, "the words between two doses may be about either of them")
  }
}

// The phrases after the latest dose's first time of day or frequency, if it has had one.
fn since_first_timing(phrases: [Phrase]) -> [Phrase]? {
  own = phrases[(try phrases.find_last_where(it => it is :dose(_)))..]
  own[(try own.find_where(it => it is :time(_, _) | :frequency(_))) + 1..]
}

// A further time of day has no number to tie it to its dose. `since` is what comes between that
// dose's first time or frequency and this one, and `rest` is the rest of the step.
fn check_later_time(time: TimeOfDay, since: [Phrase], rest: [Phrase]) {
  is_new_sentence = since.any(may_begin_sentence)
  if is_new_sentence and rest.any(it => it is :duration(_)) {
    fail Doubt(:ambiguous, "the length may be only for the dose {time.words}, or for all of them")
  }

  join = rest[..(rest.find_where(it => it is :dose(_)) else return)]
  if join.any(it => it is :also | :full_stop) { return }

  // The comma of "morning, noon and evening" doesn't set off the evening.
  has_pause = any at in 0..since.size {
    since[at] is :comma and since.get(at + 1) is not some(:time(_, _))
  }

  if is_new_sentence or has_pause or join.has(:verb) {
    fail Doubt(:ambiguous, "'{time.words}' may be for the dose before it, or for the next")
  }
}

// "1 daily, at night as needed" may be a regular dose and an extra one.
fn may_add_dose(step: [Phrase]) -> Bool {
  daily = step.find_where(it => it is :frequency(often) and often.is_daily()) else return false
  pause =
    step[daily..].find_where(it => it is :comma | :possible_stop | :full_stop) else return false
  rest = step[daily + pause..]
  rest.has(:as_needed) and rest.any(it => it is :time(_, _))
}

// The phrases after the last that says how much, when or for how long.
fn trailing(phrases: [Phrase]) -> [Phrase] {
  last = phrases.find_last_where(it => it is :dose(_) | :time(_, _) | :frequency(_) | :duration(_))
  phrases[(last else return phrases) + 1..]
}

// The end of a join, if it's set off from what comes before it. It may then be about what comes
// next, as in "1 every morning. If needed, take 2 at night". A dot can set words off, but can't be
// relied on to close them as a full stop does.
fn leading_on(join: [Phrase]) -> [Phrase] {
  clause = join[(join.find_last_where(it => it is :full_stop | :also) else 0)..]
  clause[(clause.find_where(is_break) else clause.size)..]
}
