// Fractions and sums of money, as people write them.
import big { Nat }
import ./fraction { Fraction }
import ./words { Words }

// Totals show them in this order.
pub const currencies = ['$', '£', '€', '¥', '₹']

pub type Currency = Char where currencies.has(it)

pub data Money { currency: Currency, amount: Fraction }

// Money is shown to the nearest cent, and says so if that isn't exact.
pub Money is Shown {
  fn text(self) -> Text {
    exact_cents = @amount.mul(Fraction.of(100))
    digits = exact_cents.rounded().decimal().pad_start(3, '0')
    point = digits.size - 2
    decimals = if digits.ends_with("00") { "" } else { ".{digits[point..]}" }
    "{about(exact_cents)}{@currency}{with_commas(digits[..point])}{decimals}"
  }
}

// Shows money to the nearest whole dollar, pound and so on, and says so if that isn't exact.
pub fn Money.without_cents(self) -> Text {
  "{about(@amount)}{@currency}{with_commas(@amount.rounded().decimal())}"
}

// Returns what goes before a number once it's rounded.
fn about(exact: Fraction) -> Str {
  if exact.denominator.to_u64() == 1 { "" } else { "about " }
}

fn with_commas(digits: Str) -> Text {
  var grouped = ""
  for at, digit in digits.char_list() {
    if at > 0 and (digits.size - at) % 3 == 0 { grouped.add(",") }
    grouped.push_char(digit)
  }

  grouped
}

// Reads a sum such as $5,000 or €12.50, if one comes next.
pub fn read_money(edit words: Words) -> Money? {
  word = try words.peek()
  currency = try word.text.char_list().first()
  if word.is_quoted or not currencies.has(currency) { return none }

  // "€5.000" is five thousand to some and five to others.
  digits = word.text[currency.utf8_size()..]
  if digits.cut('.').1 is some(decimals) and decimals.size != 2 { return none }
  amount = try parse_decimal(digits)
  words.skip(1)
  Money { currency, amount }
}

// Reads a fraction such as "half", "two thirds", "3/8" or "12.5%", if one comes next.
pub fn read_fraction(edit words: Words) -> Fraction? {
  for size in [2, 1] {
    next = words.remaining().first_items(size)
    if next.size < size or next.any(word => word.is_quoted) { continue }
    found = parse_fraction(next.map(word => word.text.lower_ascii()).join(" ")) else continue
    words.skip(size)
    return found
  }

  none
}

fn parse_fraction(text: Str) -> Fraction? {
  if (text.strip_suffix("%") else text.strip_suffix(" percent")) is some(percent) {
    return (try parse_decimal(percent.trim())).mul(Fraction.of(1, 100))
  }

  if text.cut('/') is (above, some(below)) {
    return Fraction(try Nat.parse_decimal(above), Nat.from_u64(1))
      .div(Fraction(try Nat.parse_decimal(below), Nat.from_u64(1)))
  }

  spelled = spelled_out(text) else text.replace("-", " ")
  (count, some(part)) = spelled.cut(' ') else return none
  Fraction.of(try count_named(count), try part_named(part.trim_suffix("s")))
}

// Parses digits that may have a decimal point, and commas between thousands.
fn parse_decimal(text: Str) -> Fraction? {
  (grouped, after_point) = text.cut('.')
  whole = grouped.replace(",", "")
  if grouped.has(',') and grouped != with_commas(whole) { return none }
  decimals = after_point else ""
  Fraction(try Nat.parse_decimal("{whole}{decimals}"), Nat.from_u64(10).pow(decimals.size))
}

table spelled_out(text: Str) -> Text? {
  "half" or "½" => "one half"
  "⅓"           => "one third"
  "⅔"           => "two thirds"
  "¼"           => "one quarter"
  "¾"           => "three quarters"
  else          => none
}

table count_named(word: Str) -> u64? {
  "a" or "an" or "one" => 1
  "two"                => 2
  "three"              => 3
  "four"               => 4
  "five"               => 5
  "six"                => 6
  "seven"              => 7
  "eight"              => 8
  "nine"               => 9
  "ten"                => 10
  "eleven"             => 11
  else                 => none
}

table part_named(word: Str) -> u64? {
  "half"                => 2
  "third"               => 3
  "quarter" or "fourth" => 4
  "fifth"               => 5
  "sixth"               => 6
  "seventh"             => 7
  "eighth"              => 8
  "ninth"               => 9
  "tenth"               => 10
  "eleventh"            => 11
  "twelfth"             => 12
  else                  => none
}
