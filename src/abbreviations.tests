fn refusal_of(shorthand: Str, meaning: Meaning) -> Refusal? {
  refusal(shorthand, Abbreviation { meanings: [meaning] })
}

test refusal_of {
  "tid", :directions("three times daily")   => none
  "1 month", :directions("28 days")         => none
  "pc", :advice("after food")               => none
  "twice daily", :directions("daily")       => :already_plain
  "2", :advice("two")                       => :already_plain
  "doses", :directions("puffs")             => none
  "in divided doses", :advice("spread out") => :already_plain
  "max", :advice("no more than 4 g a day")  => none
  "std", :directions("5 mg")                => :meaning_not_plain
  " ", :advice("nothing")                   => :not_one_phrase
  "ac, pc", :advice("around meals")         => :not_one_phrase
  "ac; pc", :advice("around meals")         => :not_one_phrase
  "b c d e f g h", :advice("too long")      => :not_one_phrase
  "bd", :directions("bid")                  => :meaning_not_plain
  "bd", :directions(" ")                    => :meaning_not_plain
}
