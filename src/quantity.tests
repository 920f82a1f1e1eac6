fn fraction_in(line: Str) -> Text {
  var words = Words.of(line) else panic("it has no quotes")
  found = read_fraction(edit words) else return "none"
  "{found}, then {words.remaining().size} words"
}

test fraction_in {
  "half of it"        => "1/2, then 2 words"
  "A third"           => "1/3, then 0 words"
  "two-thirds of"     => "2/3, then 1 words"
  "three quarters of" => "3/4, then 1 words"
  "¾"                 => "3/4, then 0 words"
  "6/16 of"           => "3/8, then 1 words"
  "12.5% of"          => "1/8, then 1 words"
  "33 percent"        => "33/100, then 0 words"
  "10 %"              => "1/10, then 0 words"
  "1/0"               => "none"
  "-1/2"              => "none"
  "1 1/2"             => "none"
  "12,5%"             => "none"
  "two cars"          => "none"
}

fn money_in(line: Str) -> Text {
  var words = Words.of(line) else panic("it has no quotes")
  if read_money(edit words) is some(money) { "{money}" } else { "none" }
}

test money_in {
  "$5000"         => "$5,000"
  "£1,234,567.05" => "£1,234,567.05"
  "€0.50"         => "€0.50"
  "€5.000"        => "none"
  "€12,50"        => "none"
  "$5k"           => "none"
  "$"             => "none"
  "500"           => "none"
}

test "money that isn't a whole number of cents says so" {
  expect "{Money { currency: '$', amount: Fraction.of(2000, 3) }}" == "about $666.67"
  expect "{Money { currency: '$', amount: Fraction.of(1, 1000) }}" == "about $0"
}

test "money reads back as it's shown" (cents: u64) {
  money = Money { currency: '€', amount: Fraction.of(cents, 100) }
  var words = Words.of("{money}") else panic("it has no quotes")
  expect read_money(edit words) == money
}
