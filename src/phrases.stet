// Groups plain words into phrases, such as a dose or a frequency. Every word has to belong to one,
// so none is ever skipped over.
import ./amounts { Amount, Count }
import ./doubts { Doubt }
import ./expansions { Expansion }
import ./measures { Measure }
import ./products { Site }
import ./tokens { Token }
import ./words

pub table TimeOfDay | words: Str {
  morning           | "in the morning"
  midday            | "at midday"
  afternoon         | "in the afternoon"
  evening           | "in the evening"
  night             | "at night"
}

pub type Side = left | right | each
pub data Place { side: Side, site: Site }

// "Per day" and "a day" are "daily" with `is_per_day`, since they may follow a day's total.
pub type Frequency =
  | every_hours(Int)
  | every_days(days: Int, is_per_day: Bool)  // "daily" or "weekly", which don't say how many times
  | whole_week(every_days: Int)  // "every other week", which doesn't say on how many days
  | times(count: Int, every_days: Int)  // "twice daily" or "once a week"
  | divided(count: Int)  // "daily in 3 divided doses", whose dose is the day's total

// Whether every day has a dose.
pub fn Frequency.is_daily(self) -> Bool {
  match self {
    :every_hours(hours) => hours <= 24
    :every_days(days, _) | :whole_week(days) | :times(_, days) => days == 1
    :divided(_) => true
  }
}

// What only shows how the directions are divided up. A comma is a pause inside a sentence, while a
// verb such as "take" may begin a new sentence with no pause. A possible stop is the last dot of an
// abbreviation, or a line break.
pub table Mark  | is_pause: Bool | may_begin_sentence: Bool {
  comma         | true           | false
  full_stop     | true           | true
  possible_stop | true           | true
  verb          | false          | true
}

pub type Phrase =
  | dose(Measure)
  | frequency(Frequency)
  | time(time: TimeOfDay, is_daily: Bool)  // "every morning" is daily, and "at night" needn't be.
  | place(Place)
  | duration(days: Int)
  | advice(Text)
  | as_needed
  | also  // "and"
  | then
  | stop
  | mark(Mark)

// Fails with a Doubt at the first word that fits no phrase.
pub fn group(expansion: Expansion) -> List<Phrase> {
  tokens = expansion.tokens
  var reader = Reader { tokens }, phrases = List<Phrase>()
  while reader.at < tokens.size {
    if expansion.possible_stops.get(reader.at) is some(stop) {
      carries_on = reader.word() == "and" or reader.word() == words.comma
      if stop is :line_break or not carries_on { phrases.push(:mark(:possible_stop)) }
    }

    if tokens[reader.at] is :advice(advice) {
      phrases.push(:advice(advice))
      reader.at += 1
    } else {
      phrases.push(reader.phrase() else fail reader.doubt())
    }
  }

  phrases
}

type Reader { tokens: [Token], at: Size = 0 }

fn Reader.doubt(self) -> Doubt {
  rest = @tokens[@at..].first_items(4).map(token => token.words())
  if rest.any(word => words.is_choice(word)) {
    Doubt(:ambiguous, "'{rest.join(" ")}' offers a range or a choice")
  } else {
    Doubt(:not_understood, "the directions can't be followed from '{rest.join(" ")}'")
  }
}

// The next word, which is empty at any other token and at the end.
fn Reader.word(self) -> Text {
  if @tokens.get(@at) is some(:word(word)) { word } else { "" }
}

// Moves past the first of these spellings that comes next. A spelling may have several words.
fn Reader.accept(edit self, spellings: [Str]) -> Bool {
  start = @at
  for spelling in spellings {
    var matches = true
    for word in spelling.words() {
      if matches and @word() == word { @at += 1 } else { matches = false }
    }

    if matches { return true }
    @at = start
  }

  false
}

fn Reader.accept_token(edit self, token: Token) -> Bool {
  is_next = @tokens.get(@at) is some(next) and next == token
  if is_next { @at += 1 }
  is_next
}

// Moves past the next word if `parse` understands it.
fn Reader.read<T: Plain>(edit self, parse: fn(Str) -> T?) -> T? {
  value = try parse(@word())
  @at += 1
  value
}

// Goes back to where it started if `read` returns none.
fn Reader.attempt<T: Owned>(edit self, read: fn(edit Reader) -> T?) -> T? {
  start = @at
  value = read(edit self)
  if value is none { @at = start }
  value
}

// A dose is tried last, so that the 3 of "3 times daily" is never one.
fn Reader.phrase(edit self) -> Phrase? {
  if @accept([words.comma]) { return :mark(:comma) }
  if @accept([words.full_stop]) { return :mark(:full_stop) }
  if @accept(words.verbs) { return :mark(:verb) }
  if @attempt(reader => reader.duration()) is some(days) { return :duration(days) }
  if @attempt(reader => reader.frequency()) is some(frequency) { return :frequency(frequency) }
  if @attempt(reader => reader.place()) is some(place) { return :place(place) }
  if @accept(["and then", "then"]) { return :then }
  if @accept(["and"]) { return :also }
  if @accept(["stop"]) { return :stop }
  @attempt(reader => reader.as_needed()) else @attempt(reader => reader.time()) else @dose()
}

fn Reader.as_needed(edit self) -> Phrase? {
  if @accept(["as", "when", "if"]) and @accept(["needed", "required"]) { :as_needed } else { none }
}

fn Reader.duration(edit self) -> Int? {
  if not @accept(["for", "x"]) { return none }
  count = if @accept(["a"]) { 1 } else { try @read(words.count) }
  count * try @period_in_days()
}

fn Reader.period_in_days(edit self) -> Int? {
  if @accept(["day", "days"]) { 1 } else if @accept(["week", "weeks"]) { 7 } else { none }
}

fn Reader.frequency(edit self) -> Frequency? {
  if @attempt(reader => reader.hours_apart()) is some(hours) { return :every_hours(hours) }
  if @attempt(reader => reader.weeks_apart()) is some(weeks) { return :whole_week(weeks * 7) }
  if @attempt(reader => reader.shares()) is some(shares) { return :divided(shares) }

  // "Per d" has become "per days".
  if @accept(["per day", "a day", "per days", "a days"]) { return :every_days(1, is_per_day: true) }
  count =
    @attempt(reader => reader.times()) else return :every_days(try @days_apart(), is_per_day: false)
  :times(count, try @days_apart())
}

// "Hourly" needs its number, or "2 hourly" could be read in two ways.
fn Reader.hours_apart(edit self) -> Int? {
  if @accept(["every hour"]) { return 1 }
  endings: List<Text> = if @accept(["every"]) { ["hours", "hour"] } else { ["hourly"] }
  hours = try @read(words.count)
  if @accept(endings) { hours } else { none }
}

fn Reader.weeks_apart(edit self) -> Int? {
  is_alternate = @accept(["every other"])
  if not is_alternate and not @accept(["every", "each", "a"]) { return none }
  if not @accept(["week", "weeks"]) { return none }
  if is_alternate { 2 } else { 1 }
}

fn Reader.shares(edit self) -> Int? {
  if not @accept(["daily in", "a day in", "per day in"]) { return none }
  count = try @read(words.count)
  if count >= 2 and @accept_token(:divided_doses) { count } else { none }
}

fn Reader.times(edit self) -> Int? {
  if @accept(["once"]) { return 1 }
  if @accept(["twice"]) { return 2 }
  if @accept(["thrice"]) { return 3 }
  count = try @read(words.count)
  if @accept(["times", "time", "x"]) { count } else { none }
}

fn Reader.days_apart(edit self) -> Int? {
  if @accept(["daily"]) { return 1 }
  if @accept(["weekly"]) { return 7 }
  if @accept(["on alternate days"]) { return 2 }
  if @accept(["a", "per", "each"]) { return @period_in_days() }
  if not @accept(["every"]) { return none }
  count = if @accept(["other"]) { 2 } else { @read(words.count) else 1 }
  count * try @period_in_days()
}

fn Reader.time(edit self) -> Phrase? {
  if @accept(["nightly"]) { return :time(:night, is_daily: true) }
  is_daily = @accept(["every", "each"])
  if not is_daily { _ = @accept(["in the", "at"]) }
  if @accept(["noon"]) { return :time(:midday, is_daily) }
  if @accept(["bedtime"]) { return :time(:night, is_daily) }
  :time(try @read(word => TimeOfDay.from_name(word)), is_daily)
}

fn Reader.place(edit self) -> Place? {
  _ = @accept(["in the", "into the", "in", "into"])
  side = if @accept(["both"]) { Side.each } else { try @read(word => Side.from_name(word)) }
  Place { side, site: try @read(words.site) }
}

fn Reader.dose(edit self) -> Phrase? {
  first = try @measure()
  if not @accept_token(:open) { return :dose(first) }
  second = try @measure()
  if not @accept_token(:close) { return none }
  match (first, second) {
    (:counted(amount, some(named)), :weighed(weight))
      | (:weighed(weight), :counted(amount, some(named))) =>
        :dose(:both_ways(amount, named, weight))
    else =>
      fail Doubt(:ambiguous, "a dose in brackets has to pair a weight with a number and its unit")
  }
}

fn Reader.measure(edit self) -> Measure? {
  :weight(weight) = try @tokens.get(@at) else return @counted()
  @at += 1
  :weighed(weight)
}

fn Reader.counted(edit self) -> Measure? {
  (start, number) = (@at, @word())
  amount = try @amount()
  unit = @attempt(reader => {
    _ = reader.accept(["of a", "a"])  // as in "half a tablet"
    reader.read(words.unit)
  })

  is_bare = @at == start + 1
  if is_bare and (words.may_be_clock(number) or words.may_go_together(number, @word())) {
    fail doubts.about_number(number)
  }

  :counted(amount, unit)
}

fn Reader.amount(edit self) -> Amount? {
  is_in_digits = amounts.parse_count(@word()) is not none
  if @read(words.count) is some(count) {
    return amounts.whole(count) + (@attempt(reader => reader.added_fraction(is_in_digits)) else 0)
  }

  @read(amounts.parse_decimal) else @fraction()
}

// The end of "1 1/2" or "one and a half". "One half" and "one 1/2" are left out, as each may be
// either 1/2 or 1 1/2.
fn Reader.added_fraction(edit self, follows_digits: Bool) -> Amount? {
  if @accept(["and"]) { return @fraction() }
  if follows_digits { @read(amounts.parse_fraction) } else { none }
}

fn Reader.fraction(edit self) -> Amount? {
  if @accept(["half", "a half"]) { return amounts.fraction(1, 2) }
  if @accept(["quarter", "a quarter"]) { return amounts.fraction(1, 4) }
  @read(amounts.parse_fraction)
}
