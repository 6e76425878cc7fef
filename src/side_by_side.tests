// Tries every short run of numbers and shorthand against a list of the runs that have one meaning.
// Any other has to be referred, so a change that makes the parser accept more shows up here.
import ./abbreviations { Glossary }
import ./amounts
import ./calculator
import ./outcomes
import ./samples

// What a word is by itself. A number is in `digits`, `spelled` in several letters, or the letter i.
type Word =
  | digits(Int)
  | spelled(Int)
  | i
  | fraction
  | half
  | tablet
  | also
  | x
  | q
  | h
  | d
  | hourly
  | daily
  | advice
  | times_a_day(Int)
  | every_other_day
  | time(hour: Int)

const numbers: List<(Text, Word)> = [
  ("2", :digits(2)),
  ("iii", :spelled(3)),
  ("four", :spelled(4)),
  ("i", :i),
  ("1/2", :fraction),
]

const vocabulary: List<(Text, Word)> = numbers + [
  ("half", :half),
  ("tab", :tablet),
  ("and", :also),
  ("x", :x),
  ("q", :q),
  ("h", :h),
  ("d", :d),
  ("hourly", :hourly),
  ("daily", :daily),
  ("pc", :advice),
  ("qd", :times_a_day(1)),
  ("bid", :times_a_day(2)),
  ("qod", :every_other_day),
  ("qam", :time(8)),
  ("qhs", :time(22)),
]

// Doses are in halves of a tablet.
type Clause =
  | dose(Int)
  | often(times: Int, every_days: Int)
  | daily
  | time(hour: Int)
  | length(Int)
  | also
  | advice

// The clause that these words begin with, and how many words it takes.
fn first_clause(words: [Word]) -> (Clause, Int)? {
  match words {
    [:digits(n) | :spelled(n), :hourly, ..] => (:often(24 / n, 1), 2)
    [:i, :hourly, ..] => (:often(24, 1), 2)
    [:digits(n) | :spelled(n), :x, :daily, ..] => (:often(n, 1), 3)
    [:i, :x, :daily, ..] => (:often(1, 1), 3)
    [:i, :x, :every_other_day, ..] => (:often(1, 2), 3)
    [:q, :digits(n) | :spelled(n), :h, ..] => (:often(24 / n, 1), 3)
    [:q, :digits(n) | :spelled(n), :d, ..] => (:often(1, n), 3)
    [:x, :digits(n) | :spelled(n), :d, ..] => (:length(n), 3)
    [:times_a_day(n), ..] => (:often(n, 1), 1)
    [:every_other_day, ..] => (:often(1, 2), 1)
    [:daily, ..] => (:daily, 1)
    [:time(hour), ..] => (:time(hour), 1)
    [:also, ..] => (:also, 1)
    [:advice, ..] => (:advice, 1)
    else => {
      (halves, size) = try first_amount(words)
      (:dose(halves), if words.get(size) is some(:tablet) { size + 1 } else { size })
    }
  }
}

fn first_amount(words: [Word]) -> (Int, Int)? {
  match words {
    [:digits(n), :fraction, ..] => (2 * n + 1, 2)
    [:digits(n) | :spelled(n), :also, :fraction | :half, ..] => (2 * n + 1, 3)
    [:i, :also, :fraction | :half, ..] => (3, 3)
    [:digits(n) | :spelled(n), ..] => (2 * n, 1)
    [:i, ..] => (2, 1)
    [:fraction | :half, ..] => (1, 1)
    else => none
  }
}

fn clauses_of(words: [Word]) -> List<Clause>? {
  if words.is_empty() { return [] }
  (clause, size) = try first_clause(words)
  [clause] + try clauses_of(words[size..])
}

const supply_days = 28

// The halves of a tablet that the words come to, or none if they aren't listed as clear.
fn halves_for(words: [Word]) -> Int? {
  clauses = try clauses_of(words)
  if clauses.first() is not some(:dose(_)) { return none }

  // Advice can go anywhere but after "and", or between two times of day. This advice names a meal,
  // so it can only come ahead of its dose's bedtime if the number of doses does too, and ahead of
  // "daily" if there's a time of day.
  for at, clause in clauses {
    if clause is not :advice { continue }
    if clauses[at - 1] is :also { return none }
    if clauses[at - 1] is :time(_) and clauses.get(at + 1) is some(:also) { return none }
    rest = clauses[at..]
    if rest.has(:daily) and not clauses.any(it => it is :time(_)) { return none }
    if rest.find_where(it => it is :dose(_) | :time(_)) is some(next) and rest[next] is :time(22) {
      if not clauses[..at + next].any(it => it is :often(_, _)) { return none }
    }
  }

  match clauses.filter(clause => clause is not :advice) {
    [:dose(n), :often(times, every_days)] => n * times * supply_days.ceil_div(every_days)

    [:dose(n), :daily | :time(_)]
      | [:dose(n), :time(_), :daily | :often(1, 1)]
      | [:dose(n), :daily | :often(1, 1), :time(_)] => n * supply_days

    [:dose(n), :daily | :time(_), :length(days)] | [:dose(n), :length(days), :daily | :time(_)] =>
      n * days
    [:dose(n), :often(times, every_days), :length(days)] => n * times * days.ceil_div(every_days)
    [:dose(n), :length(days), :often(times, every_days)] if days > every_days =>
      n * times * days.ceil_div(every_days)

    [:dose(n), :time(8), :also, :time(22)]
      | [:dose(n), :time(8), :also, :time(22), :daily | :often(2, 1)]
      | [:dose(n), :often(2, 1), :time(8), :also, :time(22)] => 2 * n * supply_days

    [:dose(a), :time(first), :dose(b), :time(second)]
        | [:dose(a), :time(first), :also, :dose(b), :time(second)]
        | [:dose(a), :time(first), :dose(b), :time(second), :daily]
        | [:dose(a), :time(first), :dose(b), :daily, :time(second)] if first != second =>
          (a + b) * supply_days

    else => none
  }
}

const tablets = samples.tablets([1_000], :halves)

// Tries the directions, and all that begin with them and have up to `more` further words.
fn misreadings(text: Str, words: [Word], more: Int, glossary: Glossary) -> List<Text> {
  calculated: Int? = match calculator.calculate(text, tablets, none, none, glossary) {
    :calculated(supply) => supply.quantity * 2 / amounts.whole(1)
    :referred(_) => none
  }

  may_be_initials = words is [:i, :i, ..] | [:i, :q, :spelled(_), ..]
  expected = if may_be_initials { none } else { halves_for(words) }
  var found: List<Text> = if calculated == expected { [] } else { [text] }
  if more == 0 { return found }
  for (spelling, word) in vocabulary {
    found += misreadings("{text} {spelling}", words + [word], more - 1, glossary)
  }

  found
}

test "a number and up to four more words get a quantity only if they have one meaning" {
  set_time_limit(120s)
  (spelling, number) = numbers[each(0..numbers.size)]
  expect misreadings(spelling, [number], 4, outcomes.starting_glossary()) == []
}
