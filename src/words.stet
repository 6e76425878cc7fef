// Splits directions into words, and says which words are understood without an abbreviation.
import unicode
import ./amounts { Count }
import ./products { Site, Unit }
import ./weights

// Punctuation becomes words of its own. A semicolon counts as a full stop.
pub const comma = ","
pub const full_stop = "."

type Kind = letter | numeral | punctuation | space | abbreviation_dot

// What may or may not be a full stop: the last dot of "q.a.m.", or a line break.
pub type PossibleStop = after_initial | line_break

// These aren't words, since they also fall inside phrases, as in "q. 6 h.". Each is kept under the
// position of whatever follows it.
pub type PossibleStops = Map<Size, PossibleStop>

// Returns the words in lower case. A number is always a word of its own, so "q8h" has three.
pub fn split(text: Str) -> List<Text> { split_with_stops(text).0 }

pub fn split_with_stops(text: Str) -> (List<Text>, PossibleStops) {
  chars = text.lower_ascii().char_list()
  var words = List<Text>(), stops = PossibleStops(), previous = Kind.space
  for at, char in chars {
    kind = kind_at(chars, at)
    match kind {
      :letter | :numeral => {
        if kind != previous { words.push("") }
        words[words.size - 1].push_char(char)
      }
      :punctuation => words.push(if char == ',' { comma } else { full_stop })
      :space => if is_line_break(char) { stops.put(words.size, :line_break) }
      :abbreviation_dot => {
        if chars.get(at + 1) is some(next) and next.is_space() {
          stops.put(words.size, :after_initial)
        }

        continue
      }
    }

    previous = kind
  }

  (words, stops)
}

fn is_line_break(char: Char) -> Bool {
  char is '\n' | '\r' | '\u{b}' | '\u{c}' | '\u{85}' | '\u{2028}' | '\u{2029}'
}

// A mark that touches digits stays in its number, so that "1,5" and ".5" are never read as 1 or 5.
// Any symbol that isn't listed here is part of a word, which is then unknown.
fn kind_at(chars: [Char], at: Size) -> Kind {
  is_before_digit = chars.get(at + 1) is some('0'..='9')
  is_between_digits = is_before_digit and chars.get(at - 1) is some('0'..='9')
  is_after_initial =
    chars.get(at - 1) is some('a'..='z') and chars.get(at - 2) is not some('a'..='z')
  match chars[at] {
    '0'..='9' => :numeral
    '.' if is_before_digit => :numeral
    ',' | '/' | '-' if is_between_digits => :numeral
    '.' if is_after_initial => :abbreviation_dot  // as in "b.i.d."
    '.' | ',' | ';' => :punctuation
    else => if chars[at].is_space() { :space } else { :letter }
  }
}

const spelled_counts: List<Text> = [
  "one", "two", "three", "four", "five", "six", "seven", "eight", "nine", "ten", "eleven", "twelve",
]

// Reads a whole number from 1 up, such as "14" or "two".
pub fn count(word: Str) -> Count? {
  if spelled_counts.find_where(spelled => spelled == word) is some(at) { return at + 1 }
  number = try amounts.parse_count(word)
  if number == 0 { none } else { number }
}

pub fn is_number(word: Str) -> Bool {
  count(word) is not none
    or amounts.parse_fraction(word) is not none
    or amounts.parse_decimal(word) is not none
}

pub fn unit(word: Str) -> Unit? {
  Unit.all.first_where(unit => word == unit.singular or word == unit.plural)
}

pub fn site(word: Str) -> Site? { Site.from_name(word.trim_suffix("s")) }

// Whether the word offers a choice, as in "1-2 tablets" or "every 4 to 6 hours".
pub fn is_choice(word: Str) -> Bool {
  (low, rest) = word.cut('-')
  is_range = rest is some(high) and count(low) is not none and count(high) is not none
  is_range or word == "to" or word == "or"
}

// Whether the word looks like a time on the clock, as "18.00" does.
pub fn may_be_clock(word: Str) -> Bool {
  (hour, some(minutes)) = word.cut('.') else return false
  count(hour) is some(1..=24) and minutes.size == 2 and minutes < "60"
}

// Whether a number and the next word may make a time ("12 noon"), an interval ("3 weekly") or the
// start of a line in a list ("2.").
pub fn may_go_together(number: Str, next: Str) -> Bool {
  value = count(number) else return false
  match next {
    "am" | "pm" => true
    "noon" | "midday" | "midnight" => value == 12
    "weekly" | "monthly" => value > 1
    else => next == full_stop or verbs.has(next)
  }
}

const meals: List<Str> = ["meal", "food", "breakfast", "lunch", "dinner", "supper"]

// "Eating" has to be a word of its own, as it isn't in "sweating".
pub fn names_meal(advice: Str) -> Bool {
  runs_of_letters(advice.lower_ascii())
    .any(run => run == "eating" or meals.any(meal => run.contains(meal)))
}

fn runs_of_letters(text: Str) -> List<Str> {
  unicode.split_where(text, char => not unicode.is_letter(char))
}

// No dose can be in these. They are easily misread, or are a patient's weight.
const referred_weights: List<Str> = ["ug", "mgm", "gm", "kg", "kilogram"] + with_mu

// "µg" with the micro sign, and with the Greek letter, whose capital `split` leaves as it is.
const with_mu: List<Str> = ["\u{b5}g", "\u{3bc}g", "\u{39c}g"]

// A weight still counts when symbols join it to something else, as in "mg/day" or "½mg".
pub fn names_weight(word: Str) -> Bool {
  runs_of_letters(word).any(letters => {
    weights.unit_named(letters) is not none or referred_weights.has(letters.trim_suffix("s"))
  })
}

pub const verbs: List<Str> = [
  "take", "use", "give", "apply", "inhale", "inject", "insert", "instil", "instill",
]

// The other words that the phrases in phrases.stet are made of. "Month" is left out on purpose,
// since it may be 28, 30 or 31 days.
const phrase_words = """
  a afternoon alternate and as at bedtime both daily day days each evening every for half hour
  hourly hours if in into left midday morning needed night nightly noon of on once other per
  quarter required right stop the then thrice time times twice week weekly weeks when x
  """

const fixed_words =
  Set.of((phrase_words.words().list() + verbs + [comma, full_stop]).map(word => Text(word)))

// Whether the word is understood as it is. Pharmacists can't give such a word another meaning.
pub fn is_plain(word: Str) -> Bool {
  fixed_words.has(word)
    or is_number(word)
    or unit(word) is not none
    or site(word) is not none
    or is_choice(word)
}
