import ./fraction

fn shown(shares: Shares<Int>?) -> Text {
  divided = shares else return "too much"
  divided.fractions().map(((holder, share)) => "{holder}: {share}").join(", ")
}

test "an even split" {
  expect shown(all_to(7)) == "7: 1"
  expect shown(evenly([1, 2, 3])) == "1: 1/3, 2: 1/3, 3: 1/3"
}

test "what isn't promised is left over" {
  promises = [(1, Fraction.of(1, 4)), (2, Fraction.of(1, 6))]
  expect shown(apportion(promises, 0)) == "1: 1/4, 2: 1/6, 0: 7/12"
  expect shown(apportion<Int>([], 0)) == "0: 1"
}

test "nobody is listed for getting nothing" {
  expect shown(apportion([(1, Fraction.of(1)), (2, Fraction.of(0))], 0)) == "1: 1"
}

test "promises can't come to more than the whole" {
  expect shown(apportion([(1, Fraction.of(1, 2)), (2, Fraction.of(501, 1000))], 0)) == "too much"
}

test "shares that reach one holder by two routes are added" {
  divided = evenly([1, 2]).subdivide([evenly([2, 3, 4]), all_to(2)])
  expect shown(divided) == "2: 2/3, 3: 1/6, 4: 1/6"
}

test "a whole can be divided in proportion to promises of any size, unless they're nothing" {
  promises = [(1, Fraction.of(0)), (2, Fraction.of(3, 2)), (3, Fraction.of(1)), (2, Fraction.of(1))]
  expect shown(in_proportion(promises)) == "2: 5/7, 3: 2/7"
  expect in_proportion(promises[..each(0, 1)]) is none
}

type Small = u8 where 1 <= it <= 12

test "each holder gets exactly what was promised" (denominators: List<Small>) {
  promises =
    List.filled_by(denominators.size, at => (at, Fraction.of(1, u64(denominators[at]) * 3)))
  leftover = fraction.total(promises.map(promise => promise.1)).complement()
  shares = apportion(promises, -1)
  expect (shares is none) == (leftover is none)
  if shares is some(divided) {
    expect divided.fractions().filter(share => share.0 != -1) == promises
  }
}
