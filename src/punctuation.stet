// Steps are read without their marks, which are commas, full stops and verbs. The rules here refer
// directions in which a mark could change which dose or step a phrase is about.
import ./doubts { Doubt }
import ./phrases { Phrase }

// Only the first doubt is shown, so the order of these checks is part of the answer. So is the
// order inside the two that go through a step's doses or times from left to right.
pub fn check(phrases: [Phrase]) {
  steps = phrases.split_where(phrase => phrase is :then)
  for nth, step in steps {
    check_later_doses(step)
    if nth < steps.size - 1 { check_words_before_next_step(step, nth + 1) }
    check_extra_dose(step)
    check_further_times(step)
  }
}

pub fn drop(phrases: [Phrase]) -> List<Phrase> { phrases.filter(phrase => not is_mark(phrase)) }

// Checks what joins each dose to an earlier one that has a time of day.
fn check_later_doses(step: [Phrase]) {
  first_time = step.find_where(it => it is :time(_, _)) else return
  for at in first_time..step.size {
    if step[at] is not :dose(_) { continue }
    join = trailing(step[..at])
    if may_have_own_length(join, step[at..]) {
      fail Doubt(:ambiguous, "the length may be for the last dose, or for all of them")
    }

    // In "1 every morning. If needed, take 2 at night", either dose may be the optional one.
    if not leading_on(join).all(is_mark) {
      fail Doubt(:ambiguous, "the words between two doses may be about either of them")
    }
  }
}

// In "1 daily for 5 days, if needed then 2 daily", either step may be the optional one.
fn check_words_before_next_step(step: [Phrase], number: Int) {
  if leading_on(trailing(step)).has(:as_needed) {
    fail Doubt(:ambiguous, "'as needed' may be for step {number}, or for the next")
  }
}

// "1 daily, at night as needed" may be a regular dose and an extra one.
fn check_extra_dose(step: [Phrase]) {
  daily = step.find_where(it => it is :frequency(often) and often.is_daily()) else return
  pause = step[daily..].find_where(it => it is :mark(mark) and mark.is_pause) else return
  rest = step[daily + pause..]
  if rest.has(:as_needed) and rest.any(it => it is :time(_, _)) {
    fail Doubt(:ambiguous, "the dose that's 'as needed' may be the daily one, or an extra one")
  }
}

// A further time of day is one that comes after its dose's first time or frequency. It has no
// number to tie it to that dose.
fn check_further_times(step: [Phrase]) {
  for at, phrase in step {
    :time(time, _) = phrase else continue
    rest = step[at + 1..]

    // Whatever sets off one of a dose's times sets off its last too.
    if rest.first_where(it => it is :dose(_) | :time(_, _)) is some(:time(_, _)) { continue }
    since = since_first_timing(step[..at]) else continue
    if may_have_own_length(since, rest) {
      fail Doubt(:ambiguous, "the length may be only for the dose {time.words}, or for all of them")
    }

    if may_run_into_next_dose(since, rest) {
      fail Doubt(:ambiguous, "'{time.words}' may be for the dose before it, or for the next")
    }
  }
}

// A length may be only for the sentence that it's in, as in "1 every morning. Take 2 at night for 3
// days". `before` leads up to a later dose or time, and `rest` is the rest of the step.
fn may_have_own_length(before: [Phrase], rest: [Phrase]) -> Bool {
  before.any(may_begin_sentence) and rest.any(it => it is :duration(_))
}

// In "1 every morning, and every evening 2 at bedtime", the evening may be for the 2. `since` leads
// from a dose's first timing up to its further time, and `rest` is the rest of the step.
fn may_run_into_next_dose(since: [Phrase], rest: [Phrase]) -> Bool {
  join = rest[..(rest.find_where(it => it is :dose(_)) else return false)]
  if join.any(it => it is :also | :mark(:full_stop)) { return false }

  // The comma of "morning, noon and evening" doesn't set off the evening.
  has_comma = any at in 0..since.size {
    since[at] is :mark(:comma) and since.get(at + 1) is not some(:time(_, _))
  }

  has_comma or since.any(may_begin_sentence) or join.has(:mark(:verb))
}

fn is_mark(phrase: Phrase) -> Bool { phrase is :mark(_) }
fn may_begin_sentence(phrase: Phrase) -> Bool { phrase is :mark(mark) and mark.may_begin_sentence }

// The phrases after the latest dose's first time of day or frequency, if it has had one.
fn since_first_timing(phrases: [Phrase]) -> [Phrase]? {
  own = phrases[(try phrases.find_last_where(it => it is :dose(_)))..]
  own[(try own.find_where(it => it is :time(_, _) | :frequency(_))) + 1..]
}

// The phrases after the last that says how much, when or for how long.
fn trailing(phrases: [Phrase]) -> [Phrase] {
  last = phrases.find_last_where(it => it is :dose(_) | :time(_, _) | :frequency(_) | :duration(_))
  phrases[(last else return phrases) + 1..]
}

// The end of a join, if a mark sets it off from what comes before it. It may then be about what
// comes next. A possible stop can set words off, but can't be relied on to close them as a full
// stop does.
fn leading_on(join: [Phrase]) -> [Phrase] {
  clause = join[(join.find_last_where(it => it is :mark(:full_stop) | :also) else 0)..]
  clause[(clause.find_where(is_mark) else clause.size)..]
}
