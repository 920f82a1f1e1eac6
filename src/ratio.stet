// Exact fractions for claims to reckon with. None of this is in the built program.

// A number that is 0 or more. It's in its lowest terms, so equal numbers are `==`.
pub spec type Ratio { pub readonly above: Int, pub readonly below: Int }
  claim @above >= 0 and @below > 0 and lowest_terms(@above, @below) == (@above, @below)

// This is Euclid's algorithm, which rebuilds the fraction from its quotients.
spec fn lowest_terms(above: Int, below: Int) -> (Int, Int) {
  opaque

  require above >= 0, below > 0
  decreases below
  claim result.0 >= 0 and result.1 > 0 and result.0 * below == above * result.1
  claim if above > 0 { result.0 > 0 }

  if above % below == 0 { return (above / below, 1) }
  inverse = lowest_terms(below, above % below)
  (above / below * inverse.0 + inverse.1, inverse.0)
}

proof fn lowest_terms_are_unique(a: Int, b: Int, c: Int, d: Int) {
  require a >= 0, b > 0, c >= 0, d > 0, a * d == c * b
  decreases b
  claim lowest_terms(a, b) == lowest_terms(c, d)

  division_is_unique(a * d, b * d, a / b, a % b * d)
  division_is_unique(c * b, b * d, c / d, c % d * b)
  if a % b > 0 { lowest_terms_are_unique(b, a % b, d, c % d) }
}

// Returns `above` over `below`.
pub spec fn ratio(above: Int, below: Int) -> Ratio {
  opaque

  require above >= 0, below > 0
  claim result.above * below == above * result.below

  terms = lowest_terms(above, below)
  proof lowest_terms_are_unique(terms.0, terms.1, above, below)
  Ratio { above: terms.0, below: terms.1 }
}

pub spec fn zero() -> Ratio { ratio(0, 1) }

pub spec fn one() -> Ratio { ratio(1, 1) }

pub spec fn Ratio.plus(self, other: Ratio) -> Ratio {
  opaque
  ratio(@above * other.below + other.above * @below, @below * other.below)
}

pub spec fn Ratio.times(self, other: Ratio) -> Ratio {
  opaque
  ratio(@above * other.above, @below * other.below)
}

pub spec fn Ratio.is_over_one(self) -> Bool { @above > @below }

pub spec fn Ratio.is_at_most(self, other: Ratio) -> Bool {
  opaque
  @above * other.below <= other.above * @below
}

// Returns what this leaves of the whole, which is nothing if it's over one.
pub spec fn Ratio.rest(self) -> Ratio {
  opaque

  claim if @is_over_one() { result == zero() } by { zero_terms(0, @below) }

  ratio(max(@below - @above, 0), @below)
}

// Returns one over this, or zero for zero.
pub spec fn Ratio.inverse(self) -> Ratio {
  opaque
  if @above == 0 { zero() } else { ratio(@below, @above) }
}

pub spec fn total<T: Exact>(items: [T], term: fn(T) -> Ratio) -> Ratio {
  if items.size == 0 { return zero() }
  total(items[..items.size - 1], term).plus(term(items[items.size - 1]))
}

pub spec fn average<T: Exact>(items: [T], term: fn(T) -> Ratio) -> Ratio {
  if items.size == 0 { zero() } else { ratio(1, items.size).times(total(items, term)) }
}

pub proof fn same_ratio(a: Int, b: Int, c: Int, d: Int) {
  require a >= 0, b > 0, c >= 0, d > 0, a * d == c * b
  claim ratio(a, b) == ratio(c, d)

  lowest_terms_are_unique(a, b, c, d)
}

pub proof fn own_terms(x: Ratio) { claim x == ratio(x.above, x.below) }

pub proof fn add_terms(a: Int, b: Int, c: Int, d: Int) {
  require a >= 0, b > 0, c >= 0, d > 0
  claim ratio(a, b).plus(ratio(c, d)) == ratio(a * d + c * b, b * d)

  x = ratio(a, b)
  y = ratio(c, d)
  same_ratio(x.above * y.below + y.above * x.below, x.below * y.below, a * d + c * b, b * d)
}

pub proof fn add_units(a: Int, b: Int, whole: Int) {
  require a >= 0, b >= 0, whole > 0
  claim ratio(a, whole).plus(ratio(b, whole)) == ratio(a + b, whole)

  add_terms(a, whole, b, whole)
  same_ratio(a * whole + b * whole, whole * whole, a + b, whole)
}

pub proof fn multiply_terms(a: Int, b: Int, c: Int, d: Int) {
  require a >= 0, b > 0, c >= 0, d > 0
  claim ratio(a, b).times(ratio(c, d)) == ratio(a * c, b * d)

  x = ratio(a, b)
  y = ratio(c, d)
  same_ratio(x.above * y.above, x.below * y.below, a * c, b * d)
}

pub proof fn rest_terms(a: Int, b: Int) {
  require a >= 0, b > 0
  claim ratio(a, b).is_over_one() == (a > b)
  claim ratio(a, b).rest() == ratio(max(b - a, 0), b)

  x = ratio(a, b)
  same_ratio(max(x.below - x.above, 0), x.below, max(b - a, 0), b)
}

pub proof fn inverse_terms(a: Int, b: Int) {
  require a > 0, b > 0
  claim ratio(a, b).inverse() == ratio(b, a)

  x = ratio(a, b)
  same_ratio(x.below, x.above, b, a)
}

pub proof fn inverse_cancels(x: Ratio) {
  require x != zero()
  claim x.inverse().times(x) == one()

  own_terms(x)
  multiply_terms(x.below, x.above, x.above, x.below)
  same_ratio(x.below * x.above, x.above * x.below, 1, 1)
}

pub proof fn zero_terms(a: Int, b: Int) {
  require a >= 0, b > 0
  claim (ratio(a, b) == zero()) == (a == 0)
}

pub proof fn plus_zero(x: Ratio) {
  claim x.plus(zero()) == x and zero().plus(x) == x

  own_terms(x)
}

pub proof fn times_zero_or_one(x: Ratio) {
  claim x.times(zero()) == zero() and zero().times(x) == zero()
  claim x.times(one()) == x and one().times(x) == x

  own_terms(x)
  multiply_terms(x.above, x.below, 0, 1)
  multiply_terms(x.above, x.below, 1, 1)
  zero_terms(0, x.below)
}

pub proof fn zero_times_anything() {
  claim every x: Ratio { zero().times(x) == zero() and x.times(zero()) == zero() }
}

pub proof fn plus_regrouped(x: Ratio, y: Ratio, z: Ratio) {
  claim x.plus(y).plus(z) == x.plus(y.plus(z))

  own_terms(x)
  add_terms(x.above * y.below + y.above * x.below, x.below * y.below, z.above, z.below)
  add_terms(x.above, x.below, y.above * z.below + z.above * y.below, y.below * z.below)
}

pub proof fn times_regrouped(x: Ratio, y: Ratio, z: Ratio) {
  claim x.times(y).times(z) == x.times(y.times(z))

  own_terms(x)
  multiply_terms(x.above * y.above, x.below * y.below, z.above, z.below)
  multiply_terms(x.above, x.below, y.above * z.above, y.below * z.below)
}

pub proof fn times_a_sum(x: Ratio, y: Ratio, z: Ratio) {
  claim x.times(y.plus(z)) == x.times(y).plus(x.times(z))

  own_terms(x)
  above = y.above * z.below + z.above * y.below
  multiply_terms(x.above, x.below, above, y.below * z.below)
  add_terms(x.above * y.above, x.below * y.below, x.above * z.above, x.below * z.below)
  same_ratio(
    x.above * above,
    x.below * (y.below * z.below),
    x.above * y.above * (x.below * z.below) + x.above * z.above * (x.below * y.below),
    x.below * y.below * (x.below * z.below),
  )
}

proof fn at_most_terms(a: Int, b: Int, c: Int, d: Int) {
  require a >= 0, b > 0, c >= 0, d > 0, a * d <= c * b
  claim ratio(a, b).is_at_most(ratio(c, d))
}

pub proof fn plus_at_most(x: Ratio, y: Ratio, more_x: Ratio, more_y: Ratio) {
  require x.is_at_most(more_x), y.is_at_most(more_y)
  claim x.plus(y).is_at_most(more_x.plus(more_y))

  at_most_terms(
    x.above * y.below + y.above * x.below,
    x.below * y.below,
    more_x.above * more_y.below + more_y.above * more_x.below,
    more_x.below * more_y.below,
  )
}

pub proof fn times_at_most(factor: Ratio, x: Ratio, more: Ratio) {
  require x.is_at_most(more)
  claim factor.times(x).is_at_most(factor.times(more))

  at_most_terms(
    factor.above * x.above,
    factor.below * x.below,
    factor.above * more.above,
    factor.below * more.below,
  )
}

pub proof fn total_at_most<T: Exact>(items: [T], f: fn(T) -> Ratio, more: fn(T) -> Ratio) {
  require every item in items { f(item).is_at_most(more(item)) }
  claim total(items, f).is_at_most(total(items, more))

  if items.size == 0 { return }
  earlier = items[..items.size - 1]
  last = items[items.size - 1]
  total_at_most(earlier, f, more)
  plus_at_most(total(earlier, f), f(last), total(earlier, more), more(last))
}

pub proof fn average_at_most<T: Exact>(items: [T], f: fn(T) -> Ratio, more: fn(T) -> Ratio) {
  require every item in items { f(item).is_at_most(more(item)) }
  claim average(items, f).is_at_most(average(items, more))

  total_at_most(items, f, more)
  if items.size > 0 {
    times_at_most(ratio(1, items.size), total(items, f), total(items, more))
  }
}

pub proof fn one_more_term<T: Exact>(items: [T], item: T, f: fn(T) -> Ratio) {
  claim total(items + [item], f) == total(items, f).plus(f(item))
}

pub proof fn joined_totals<T: Exact>(these: [T], those: [T], f: fn(T) -> Ratio) {
  claim total(these + those, f) == total(these, f).plus(total(those, f))

  plus_zero(total(these, f))
  if those.size == 0 { return }
  earlier = those[..those.size - 1]
  joined_totals(these, earlier, f)
  plus_regrouped(total(these, f), total(earlier, f), f(those[those.size - 1]))
}

pub proof fn same_total<T: Exact>(items: [T], f: fn(T) -> Ratio, g: fn(T) -> Ratio) {
  require every item in items { f(item) == g(item) }
  claim total(items, f) == total(items, g)

  if items.size > 0 { same_total(items[..items.size - 1], f, g) }
}

// Two lists whose terms match, place by place, have the same total.
pub proof fn matching_totals<T: Exact, U: Exact>(
  these: [T],
  f: fn(T) -> Ratio,
  those: [U],
  g: fn(U) -> Ratio,
) {
  require these.size == those.size, every at in 0..these.size { f(these[at]) == g(those[at]) }
  claim total(these, f) == total(those, g)

  if these.size > 0 {
    matching_totals(these[..these.size - 1], f, those[..those.size - 1], g)
  }
}

// This is for terms that are all 0, apart from any at `at`.
pub proof fn lone_term<T: Exact>(items: [T], at: Int, f: fn(T) -> Ratio) {
  require every other in 0..items.size { other == at or f(items[other]) == zero() }
  claim total(items, f) == if 0 <= at < items.size { f(items[at]) } else { zero() }

  if items.size == 0 { return }
  lone_term(items[..items.size - 1], at, f)
  plus_zero(total(items[..items.size - 1], f))
  plus_zero(f(items[items.size - 1]))
}

pub proof fn stays_over_one<T: Exact>(items: [T], count: Int, f: fn(T) -> Ratio) {
  require 0 <= count <= items.size
  claim if total(items[..count], f).is_over_one() { total(items, f).is_over_one() }

  if count == items.size { return }
  earlier = items[..items.size - 1]
  stays_over_one(earlier, count, f)
  sum_is_no_less(total(earlier, f), f(items[items.size - 1]))
}

proof fn sum_is_no_less(x: Ratio, y: Ratio) {
  claim if x.is_over_one() { x.plus(y).is_over_one() }
}

pub proof fn scaled_total<T: Exact>(
  items: [T],
  factor: Ratio,
  f: fn(T) -> Ratio,
  scaled: fn(T) -> Ratio,
) {
  require every item in items { scaled(item) == factor.times(f(item)) }
  claim total(items, scaled) == factor.times(total(items, f))

  if items.size == 0 { return }
  scaled_total(items[..items.size - 1], factor, f, scaled)
  times_a_sum(factor, total(items[..items.size - 1], f), f(items[items.size - 1]))
}

pub proof fn added_totals<T: Exact>(
  items: [T],
  f: fn(T) -> Ratio,
  g: fn(T) -> Ratio,
  both: fn(T) -> Ratio,
) {
  require every item in items { both(item) == f(item).plus(g(item)) }
  claim total(items, both) == total(items, f).plus(total(items, g))

  plus_zero(zero())
  if items.size == 0 { return }
  earlier = items[..items.size - 1]
  last = items[items.size - 1]
  added_totals(earlier, f, g, both)
  middle_swapped(total(earlier, f), total(earlier, g), f(last), g(last))
}

proof fn middle_swapped(a: Ratio, b: Ratio, c: Ratio, d: Ratio) {
  claim a.plus(b).plus(c.plus(d)) == a.plus(c).plus(b.plus(d))

  plus_regrouped(b, c, d)
  plus_regrouped(c, b, d)
}

proof fn by_rows_or_columns<R: Exact, C: Exact>(rows: [R], columns: [C], cell: fn(R, C) -> Ratio) {
  claim total(rows, row => total(columns, column => cell(row, column)))
    == total(columns, column => total(rows, row => cell(row, column)))

  if rows.size == 0 {
    lone_term(columns, -1, column => total(rows, row => cell(row, column)))
    return
  }

  earlier = rows[..rows.size - 1]
  last = rows[rows.size - 1]
  by_rows_or_columns(earlier, columns, cell)
  added_totals(
    columns,
    column => total(earlier, row => cell(row, column)),
    column => cell(last, column),
    column => total(rows, row => cell(row, column)),
  )
}

// The same, where each row has a factor.
pub proof fn product_by_rows_or_columns<R: Exact, C: Exact>(
  rows: [R],
  columns: [C],
  cell: fn(R, C) -> Ratio,
  factor: fn(R) -> Ratio,
) {
  claim total(rows, row => total(columns, column => cell(row, column)).times(factor(row)))
    == total(columns, column => total(rows, row => cell(row, column).times(factor(row))))

  by_rows_or_columns(rows, columns, (row, column) => cell(row, column).times(factor(row)))
  prove every row in rows {
    total(columns, column => cell(row, column)).times(factor(row))
      == total(columns, column => cell(row, column).times(factor(row)))
  } by {
    total_times(columns, column => cell(row, column), factor(row))
  }
}

proof fn total_times<T: Exact>(items: [T], f: fn(T) -> Ratio, factor: Ratio) {
  claim total(items, f).times(factor) == total(items, item => f(item).times(factor))

  scaled_total(items, factor, f, item => f(item).times(factor))
}
