part of shares

// This adds `above` over `below` to a count of units, once each unit is made `finer` times smaller.
proof fn in_finer_units(units: Int, whole: Int, above: Int, below: Int, finer: Int, factor: Int) {
  require units >= 0, whole > 0, above >= 0, below > 0, finer > 0, factor >= 0
  require factor * below == finer * whole
  claim ratio(units, whole).plus(ratio(above, below))
    == ratio(units * finer + above * factor, whole * finer)

  ratio.same_ratio(units, whole, units * finer, whole * finer)
  ratio.same_ratio(above, below, above * factor, whole * finer)
  ratio.add_units(units * finer, above * factor, whole * finer)
}

proof fn one_more_promise<T: Key>(
  promises: [(T, Fraction)],
  at: Int,
  units: Map<T, Nat>,
  whole: Int,
  remaining: Int,
  factors: Fraction,
) {
  require 0 <= at < promises.size, whole > 0, 0 <= remaining <= whole

  spec finer = factors.denominator.value()
  spec added = promises[at].1.numerator.value() * factors.numerator.value()

  require factors.numerator.value() * promises[at].1.denominator.value() == finer * whole
  require promised(promises[..at]) == ratio(whole - remaining, whole)
  require every other: T {
    promised_to(promises[..at], other) == ratio(units_of(units, other), whole)
  }

  claim promised(promises[..at + 1]) == ratio((whole - remaining) * finer + added, whole * finer)
  claim if added > remaining * finer { promised(promises).is_over_one() }
  claim every other: T {
    promised_to(promises[..at + 1], other) == ratio(
      units_of(units, other) * finer + if other == promises[at].0 { added } else { 0 },
      whole * finer,
    )
  }

  above = promises[at].1.numerator.value()
  below = promises[at].1.denominator.value()
  factor = factors.numerator.value()
  in_finer_units(whole - remaining, whole, above, below, finer, factor)
  ratio.rest_terms((whole - remaining) * finer + added, whole * finer)
  ratio.stays_over_one(promises, at + 1, promise => promise.1.value())
  prove every other: T {
    promised_to(promises[..at + 1], other) == ratio(
      units_of(units, other) * finer + if other == promises[at].0 { added } else { 0 },
      whole * finer,
    )
  } by {
    in_finer_units(units_of(units, other), whole, above, below, finer, factor)
    ratio.plus_zero(promised_to(promises[..at], other))
    ratio.same_ratio(units_of(units, other), whole, units_of(units, other) * finer, whole * finer)
  }
}

proof fn with_leftover<T: Key>(units: Map<T, Nat>, whole: Int, remaining: Int) {
  require whole > 0, 0 <= remaining <= whole
  claim not ratio(whole - remaining, whole).is_over_one()
  claim ratio(whole - remaining, whole).rest() == ratio(remaining, whole) by {
    ratio.rest_terms(whole - remaining, whole)
  }

  claim every holder: T {
    held = ratio(units_of(units, holder), whole)
    held.plus(zero()) == held
      and held.plus(ratio(remaining, whole)) == ratio(units_of(units, holder) + remaining, whole)
  } by {
    ratio.plus_zero(ratio(units_of(units, holder), whole))
    ratio.add_units(units_of(units, holder), remaining, whole)
  }
}

proof fn scaled_to_one<T: Key>(promises: [(T, Fraction)], scaled: [(T, Fraction)]) {
  spec factor = promised(promises).inverse()

  require promised(promises) != zero(), scaled.size == promises.size
  require every at, promise in promises {
    scaled[at].0 == promise.0 and scaled[at].1.value() == factor.times(promise.1.value())
  }

  claim not promised(scaled).is_over_one() and promised(scaled).rest() == zero()
  claim every holder: T {
    promised_to(scaled, holder).plus(zero()) == factor.times(promised_to(promises, holder))
  } by {
    ratio.zero_times_anything()
    ratio.plus_zero(promised_to(scaled, holder))
    scaled_terms(
      promises,
      promise => if promise.0 == holder { promise.1.value() } else { zero() },
      factor,
      scaled,
    )
  }

  scaled_terms(promises, promise => promise.1.value(), factor, scaled)
  ratio.inverse_cancels(promised(promises))
}

proof fn scaled_terms<T: Exact>(items: [T], term: fn(T) -> Ratio, factor: Ratio, scaled: [T]) {
  require scaled.size == items.size
  require every at, item in items { term(scaled[at]) == factor.times(term(item)) }
  claim total(scaled, term) == factor.times(total(items, term))

  ratio.matching_totals(scaled, term, items, item => factor.times(term(item)))
  ratio.scaled_total(items, factor, term, item => factor.times(term(item)))
}

// The first `count` holders' shares, each with the way that it's divided.
spec fn paired<T: Key, U: Key>(
  shares: Shares<T>,
  divisions: [Shares<U>],
  count: Int,
) -> [(Ratio, Shares<U>)] {
  require divisions.size == shares.units.size, 0 <= count <= divisions.size
  claim result.size == count
  claim every at in 0..count {
    result[at].0 == shares.share(shares.holders()[at]) and identical(result[at].1, divisions[at])
  }

  if count == 0 { return [] }
  paired(shares, divisions, count - 1)
    + [(shares.share(shares.holders()[count - 1]), divisions[count - 1])]
}

// What those shares come to for an heir.
spec fn mixture<T: Key, U: Key>(
  shares: Shares<T>,
  divisions: [Shares<U>],
  count: Int,
  heir: U,
) -> Ratio {
  require divisions.size == shares.units.size, 0 <= count <= divisions.size

  total(paired(shares, divisions, count), pair => pair.0.times(pair.1.share(heir)))
}

proof fn one_more_division<T: Key, U: Key>(
  shares: Shares<T>,
  divisions: [Shares<U>],
  at: Int,
  units: Map<U, Nat>,
  fineness: Int,
  factors: Fraction,
) {
  require divisions.size == shares.units.size, 0 <= at < divisions.size, fineness > 0

  spec whole = shares.whole.value()
  spec part = shares.units.entry_list()[at].value.value()
  spec finer = factors.denominator.value()
  spec factor = factors.numerator.value()

  require factor * divisions[at].whole.value() == finer * fineness
  require every heir: U {
    mixture(shares, divisions, at, heir) == ratio(units_of(units, heir), whole * fineness)
  }

  claim part * factor > 0
  claim every heir: U {
    mixture(shares, divisions, at + 1, heir) == ratio(
      units_of(units, heir) * finer + units_of(divisions[at].units, heir) * (part * factor),
      whole * (fineness * finer),
    )
  } by {
    added = units_of(divisions[at].units, heir)
    below = divisions[at].whole.value()
    prove shares.share(shares.holders()[at]) == ratio(part, whole)
    prove identical(paired(shares, divisions, at + 1)[..at], paired(shares, divisions, at))
    ratio.multiply_terms(part, whole, added, below)
    multiply_both_sides(factor * below, finer * fineness, whole)
    in_finer_units(
      units_of(units, heir),
      whole * fineness,
      part * added,
      whole * below,
      finer,
      factor,
    )
  }
}

// Someone has a share if it's more than nothing.
pub proof fn listed_if_not_zero<T: Key>(shares: Shares<T>, holder: T) {
  claim shares.has(holder) == (shares.share(holder) != zero())
}

// Each holder is listed once.
proof fn listed_once<T: Key>(shares: Shares<T>, holder: T, term: fn(T) -> Ratio) {
  require every other in shares.holders() { other == holder or term(other) == zero() }
  claim total(shares.holders(), term) == if shares.has(holder) { term(holder) } else { zero() }

  ratio.lone_term(
    shares.holders(),
    shares.holders().find_where(other => other == holder) else -1,
    term,
  )
}

// A mean can be added up from the sources of the shares, in place of their holders.
proof fn mean_by_source<T: Key, S: Exact>(
  shares: Shares<T>,
  sources: [S],
  holder_of: fn(S) -> T,
  size: fn(S) -> Ratio,
  value: fn(T) -> Ratio,
) {
  require every source in sources { shares.has(holder_of(source)) or size(source) == zero() }
  require every holder in shares.holders() {
    shares.share(holder)
      == total(sources, source => if holder_of(source) == holder { size(source) } else { zero() })
  }

  claim shares.mean(value) == total(sources, source => size(source).times(value(holder_of(source))))

  ratio.product_by_rows_or_columns(
    shares.holders(),
    sources,
    (holder, source) => if holder_of(source) == holder { size(source) } else { zero() },
    value,
  )

  prove every source in sources {
    total(
      shares.holders(),
      holder => (if holder_of(source) == holder { size(source) } else { zero() }).times(
        value(holder)
      ),
    ) == size(source).times(value(holder_of(source)))
  } by {
    ratio.zero_times_anything()
    listed_once(
      shares,
      holder_of(source),
      holder => (if holder_of(source) == holder { size(source) } else { zero() }).times(
        value(holder)
      ),
    )
  }

  ratio.same_total(
    shares.holders(),
    holder => shares.share(holder).times(value(holder)),
    holder => total(sources, source => if holder_of(source) == holder {
      size(source)
    } else {
      zero()
    }).times(value(holder)),
  )

  ratio.same_total(
    sources,
    source => total(
      shares.holders(),
      holder => (if holder_of(source) == holder { size(source) } else { zero() }).times(
        value(holder)
      ),
    ),
    source => size(source).times(value(holder_of(source))),
  )
}

pub proof fn mean_of_one<T: Key>(shares: Shares<T>, holder: T, value: fn(T) -> Ratio) {
  require is_all_to(shares, holder)
  claim shares.mean(value) == value(holder)

  ratio.times_zero_or_one(value(holder))
  listed_once(shares, holder, other => shares.share(other).times(value(other)))
}

// Only one holder has a value, which is 1.
pub proof fn mean_for_one<T: Key>(shares: Shares<T>, holder: T, value: fn(T) -> Ratio) {
  require every other in shares.holders() {
    value(other) == if other == holder { one() } else { zero() }
  }

  claim shares.mean(value) == shares.share(holder)

  ratio.zero_times_anything()
  ratio.times_zero_or_one(shares.share(holder))
  listed_if_not_zero(shares, holder)
  listed_once(shares, holder, other => shares.share(other).times(value(other)))
}

// Holders with no share make no difference to a mean.
pub proof fn mean_among<T: Key>(shares: Shares<T>, wider: [T], value: fn(T) -> Ratio) {
  require every holder in shares.holders() { wider.has(holder) }
  require every at in 0..wider.size {
    every earlier in 0..at { wider[earlier] != wider[at] }
  }

  claim shares.mean(value) == total(wider, holder => shares.share(holder).times(value(holder)))

  prove every holder in shares.holders() {
    shares.share(holder)
      == total(wider, other => if other == holder { shares.share(other) } else { zero() })
  } by {
    ratio.lone_term(
      wider,
      wider.find_where(other => other == holder) else -1,
      other => if other == holder { shares.share(other) } else { zero() },
    )
  }

  mean_by_source(shares, wider, holder => holder, holder => shares.share(holder), value)
}

// An heir's share is the mean of what each holder's division gives them.
pub proof fn share_of_subdivided<T: Key, U: Key>(
  divided: Shares<U>,
  shares: Shares<T>,
  divisions: [Shares<U>],
  heir: U,
  expected: fn(T) -> Ratio,
) {
  require is_subdivision(divided, shares, divisions)
  require every at, holder in shares.holders() { divisions[at].share(heir) == expected(holder) }
  claim divided.share(heir) == shares.mean(expected)

  ratio.matching_totals(
    paired(shares, divisions, divisions.size),
    pair => pair.0.times(pair.1.share(heir)),
    shares.holders(),
    holder => shares.share(holder).times(expected(holder)),
  )
}

// If each holder's division has the value that's expected of that holder, so has the whole.
pub proof fn mean_of_subdivided<T: Key, U: Key>(
  divided: Shares<U>,
  shares: Shares<T>,
  divisions: [Shares<U>],
  value: fn(U) -> Ratio,
  expected: fn(T) -> Ratio,
) {
  require is_subdivision(divided, shares, divisions)
  require every at, holder in shares.holders() { divisions[at].mean(value) == expected(holder) }
  claim divided.mean(value) == shares.mean(expected)

  pairs = paired(shares, divisions, divisions.size)
  mean_of_mixed(divided, pairs, value)
  ratio.matching_totals(
    pairs,
    pair => pair.0.times(pair.1.mean(value)),
    shares.holders(),
    holder => shares.share(holder).times(expected(holder)),
  )
}

proof fn mean_of_mixed<T: Key>(
  mixed: Shares<T>,
  pairs: [(Ratio, Shares<T>)],
  value: fn(T) -> Ratio,
) {
  require every pair in pairs {
    every heir: T {
      if pair.1.has(heir) { mixed.has(heir) }
    }
  }

  require every heir: T {
    mixed.share(heir) == total(pairs, pair => pair.0.times(pair.1.share(heir)))
  }

  claim mixed.mean(value) == total(pairs, pair => pair.0.times(pair.1.mean(value)))

  ratio.product_by_rows_or_columns(
    mixed.holders(),
    pairs,
    (heir, pair) => pair.0.times(pair.1.share(heir)),
    value,
  )

  prove every pair in pairs {
    total(mixed.holders(), heir => pair.0.times(pair.1.share(heir)).times(value(heir)))
      == pair.0.times(pair.1.mean(value))
  } by {
    scaled_mean(pair.1, mixed, pair.0, value)
  }

  ratio.same_total(
    mixed.holders(),
    heir => mixed.share(heir).times(value(heir)),
    heir => total(pairs, pair => pair.0.times(pair.1.share(heir))).times(value(heir)),
  )

  ratio.same_total(
    pairs,
    pair => total(mixed.holders(), heir => pair.0.times(pair.1.share(heir)).times(value(heir))),
    pair => pair.0.times(pair.1.mean(value)),
  )
}

proof fn scaled_mean<T: Key>(
  shares: Shares<T>,
  wider: Shares<T>,
  factor: Ratio,
  value: fn(T) -> Ratio,
) {
  require every holder: T {
    if shares.has(holder) { wider.has(holder) }
  }

  claim total(wider.holders(), holder => factor.times(shares.share(holder)).times(value(holder)))
    == factor.times(shares.mean(value))

  mean_among(shares, wider.holders(), value)
  prove every holder in wider.holders() {
    factor.times(shares.share(holder)).times(value(holder))
      == factor.times(shares.share(holder).times(value(holder)))
  } by {
    ratio.times_regrouped(factor, shares.share(holder), value(holder))
  }

  ratio.scaled_total(
    wider.holders(),
    factor,
    holder => shares.share(holder).times(value(holder)),
    holder => factor.times(shares.share(holder)).times(value(holder)),
  )
}

pub proof fn mean_of_even<T: Key>(shares: Shares<T>, holders: [T], value: fn(T) -> Ratio) {
  require is_even(shares, holders)
  claim shares.mean(value) == ratio.average(holders, value)

  part = ratio(1, holders.size)
  prove every holder in shares.holders() {
    shares.share(holder) == total(holders, other => if other == holder { part } else { zero() })
  } by {
    parts_add_up(holders, holder, holders.size, other => if other == holder {
      part
    } else {
      zero()
    })
  }

  mean_by_source(shares, holders, holder => holder, _ => part, value)
  ratio.scaled_total(holders, part, value, holder => part.times(value(holder)))
}

proof fn parts_add_up<T: Key>(holders: [T], holder: T, whole: Int, part: fn(T) -> Ratio) {
  require whole > 0
  require every other in holders {
    part(other) == if other == holder { ratio(1, whole) } else { zero() }
  }

  claim total(holders, part) == ratio(holders.count_of(holder), whole)

  ratio.zero_terms(0, whole)
  if holders.size == 0 { return }
  earlier = holders[..holders.size - 1]
  parts_add_up(earlier, holder, whole, part)
  ratio.add_units(earlier.count_of(holder), 0, whole)
  ratio.add_units(earlier.count_of(holder), 1, whole)
}

// If one holder's share goes to the heir, whole, and no other's does, that's the heir's share.
pub proof fn share_of_renamed<T: Key, U: Key>(
  divided: Shares<U>,
  shares: Shares<T>,
  divisions: [Shares<U>],
  heir: U,
  holder: T,
) {
  require is_subdivision(divided, shares, divisions)
  require every at, other in shares.holders() {
    divisions[at].share(heir) == if other == holder { one() } else { zero() }
  }

  claim divided.share(heir) == shares.share(holder)

  share_of_subdivided(divided, shares, divisions, heir, other => if other == holder {
    one()
  } else {
    zero()
  })

  mean_for_one(shares, holder, other => if other == holder { one() } else { zero() })
}

pub spec fn is_all_to<T: Key>(shares: Shares<T>, holder: T) -> Bool {
  (every other: T { shares.has(other) == (other == holder) }) and every other: T {
    shares.share(other) == if other == holder { one() } else { zero() }
  }
}
