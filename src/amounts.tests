test as_fraction {
  0    => "0"
  75   => "1/4"
  200  => "2/3"
  900  => "3"
  2250 => "7 1/2"
}

test as_decimal {
  0    => "0"
  15   => "0.05"
  150  => "0.5"
  3000 => "10"
  2175 => "7.25"
  400  => "1 1/3"
}

test parse_count {
  "14"                      => 14
  "999999"                  => 999_999
  "1000000"                 => none
  "99999999999999999999999" => none
  "05"                      => none
  "+5"                      => none
  ""                        => none
}

test parse_decimal {
  "2.5"   => 750
  "0.05"  => 15
  "1.0"   => 300
  ".5"    => none
  "5."    => none
  "1.000" => none
  "1.2.3" => none
  "1,5"   => none
}

test "pieces of a tablet add up to exactly one" {
  (first, second) = each(("1/2", "½"), ("1/3", "⅔"), ("⅓", "2/3"), ("1/4", "¾"), ("¼", "3/4"))
  expect parse_fraction(first) is some(a)
    and parse_fraction(second) is some(b)
    and a + b == whole(1)
}

expect parse_fraction("3/12") is none and parse_fraction("11/2") is none

test "a decimal reads back as it was written" (units: Count, hundredths: u8) {
  amount = whole(units) + Int(hundredths % 99 + 1) * 3
  expect parse_decimal(as_decimal(amount)) == amount
}
