// What directions are made of once their abbreviations have been replaced.
import ./weights { Weight }

// An abbreviation only ever becomes words or advice. The rest come from the directions themselves.
pub type Token =
  | word(Text)
  | advice(Text)
  | weight(Weight)
  | divided_doses
  | open  // the brackets of a dose that's given both ways
  | close

pub fn Token.words(self) -> Text {
  match self {
    :word(text) | :advice(text) => text
    :weight(weight) => "{weight}"
    :divided_doses => "divided doses"
    :open => "("
    :close => ")"
  }
}
