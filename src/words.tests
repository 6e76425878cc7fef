fn spaced(text: Str) -> Text { split(text).join(" ") }

test spaced {
  "Take 2 Tabs  BID"      => "take 2 tabs bid"
  "2tabs q8h x5d"         => "2 tabs q 8 h x 5 d"
  "1 p.o. b.i.d., then"   => "1 po bid , then"
  "1 daily. Then 2; stop" => "1 daily . then 2 . stop"
  "2.5ml, 1 1/2, 1½, 1-2" => "2.5 ml , 1 1/2 , 1 ½ , 1-2"
  "1,5 daily.5"           => "1,5 daily .5"
  "1\tdaily\n?"           => "1 daily ?"
  "-1 tablet(s)"          => "- 1 tablet(s)"
  "  "                    => ""
}

test "numbers, units and the words of phrases are plain" {
  expect is_plain(each("14", "twelve", "2.5", "3/4", "½", "patches", "ml", "eyes", "1-2", "daily"))
}

test "shorthand, and numbers that are easily misread, are not" {
  expect not is_plain(
    each("bid", "month", "mg", "0", "05", ".5", "1,5", "1.000", "5/7", "1-1/2", "")
  )
}

test "splitting loses no digit, and makes no empty word" (text: Text) {
  words = split(text)
  expect words.all(word => not word.is_empty())
  expect words.join("").bytes.filter(b => b.is_digit()) == text.bytes.filter(b => b.is_digit())
}

expect not names_weight(each("gtt", "mgr", "program", "s", "ml", "5/7", ""))
