// One whole, divided exactly among holders. All of the program's dividing is done here.
import big { Nat }
import ./fraction { Fraction }
import ./ratio { Ratio, one, ratio, total, zero }

part proofs/shares

// Each holder has `units` out of `whole`.
pub type Shares<T: Key> {
  pub readonly whole: Nat,
  pub readonly units: Map<T, Nat>,
  // Some of these units may belong to another holder.
  pub readonly is_estimate: Bool = false,
}
  // The shares add up to exactly the whole.
  claim @whole.value() > 0 and @units.values().sum(held => held.value()) == @whole.value()
  // Nobody is listed for getting nothing.
  claim every _, held in @units { held.value() > 0 }

// The holder's fraction of the whole.
pub spec fn Shares.share<T: Key>(self, holder: T) -> Ratio {
  ratio(units_of(@units, holder), @whole.value())
}

pub spec fn Shares.holders<T: Key>(self) -> [T] {
  claim result.size == @units.size
  claim every holder: T { result.has(holder) == @units.has(holder) }

  @units.entry_list().map(entry => entry.key)
}

pub spec fn Shares.position<T: Key>(self, holder: T) -> Int {
  claim if @has(holder) { 0 <= result < @units.size and @holders()[result] == holder }

  @holders().find_where(other => other == holder) else -1
}

// The average of some value of each holder's, weighted by their shares.
pub spec fn Shares.mean<T: Key>(self, value: fn(T) -> Ratio) -> Ratio {
  total(@holders(), holder => @share(holder).times(value(holder)))
}

pub fn Shares.has<T: Key>(self, holder: T) -> Bool { @units.has(holder) }

pub fn Shares.list_holders<T: Key + Copy + Owned>(self) -> List<T> {
  claim identical(result, @holders())

  @units.keys()
}

// Returns each holder's fraction of the whole, in the order that they first got something.
pub fn Shares.fractions<T: Key + Copy + Owned>(self) -> List<(T, Fraction)> {
  @units.map((holder, held) => (holder, Fraction(held, @whole)))
}

pub fn Shares.as_estimate<T: Key + Copy + Owned>(take self) -> Shares<T> {
  Shares { ..self, is_estimate: true }
}

pub fn all_to<T: Key + Copy + Owned>(holder: T) -> Shares<T> {
  claim every other: T { result.has(other) == (other == holder) }
  claim every other: T {
    result.share(other) == if other == holder { one() } else { zero() }
  }

  whole = Nat.from_u64(1)
  var units = Map<T, Nat>()
  add_units(edit units, holder, whole)
  Shares { whole, units }
}

pub spec fn is_even<T: Key>(shares: Shares<T>, holders: [T]) -> Bool {
  holders.size > 0
    and (every holder: T { shares.has(holder) == holders.has(holder) })
    and every holder: T {
      shares.share(holder) == ratio(holders.count_of(holder), holders.size)
    }
}

pub fn evenly<T: Key + Copy + Owned>(holders: [T]) -> Shares<T> {
  require not holders.is_empty()
  claim is_even(result, holders)

  var units = Map<T, Nat>()
  for at, holder in holders {
    invariant every other: T { units_of(units, other) == holders[..at].count_of(other) }

    add_units(edit units, holder, Nat.from_u64(1))
  }

  Shares { whole: Nat.from_u64(u64(holders.size)), units }
}

pub spec fn promised<T: Key>(promises: [(T, Fraction)]) -> Ratio {
  total(promises, promise => promise.1.value())
}

pub spec fn promised_to<T: Key>(promises: [(T, Fraction)], holder: T) -> Ratio {
  total(promises, promise => if promise.0 == holder { promise.1.value() } else { zero() })
}

// Gives each holder the fraction that it's promised, and gives `leftover` what remains. Returns
// none if the promises come to more than the whole.
pub fn apportion<T: Key + Copy + Owned>(promises: [(T, Fraction)], leftover: T) -> Shares<T>? {
  claim if result is some(shares) {
    every holder: T {
      if shares.has(holder) {
        holder == leftover or any promise in promises { promise.0 == holder }
      }
    }
  }

  claim (result is none) == promised(promises).is_over_one()
  claim if result is some(shares) {
    every holder: T {
      shares.share(holder) == promised_to(promises, holder)
        .plus(if holder == leftover { promised(promises).rest() } else { zero() })
    }
  }

  var units = Map<T, Nat>(), whole = Nat.from_u64(1), remaining = Nat.from_u64(1)
  for at, (holder, fraction) in promises {
    invariant whole.value() > 0 and unit_count(units) + remaining.value() == whole.value()
    invariant every other: T {
      if units.has(other) {
        any promise in promises[..at] { promise.0 == other }
      }
    }

    // The units are exactly the promises so far, in all and for each holder.
    invariant promised(promises[..at]) == ratio(whole.value() - remaining.value(), whole.value())
      and every other: T {
        promised_to(promises[..at], other) == ratio(units_of(units, other), whole.value())
      }

    // Both factors bring their denominator up to the lowest one in common.
    factors = Fraction(whole, fraction.denominator)
    added = fraction.numerator.mul(factors.numerator)
    proof one_more_promise(promises, at, units, whole.value(), remaining.value(), factors)
    remaining = try remaining.mul(factors.denominator).checked_sub(added)
    whole = whole.mul(factors.denominator)
    scale(edit units, factors.denominator)
    add_units(edit units, holder, added)
  }

  proof with_leftover(units, whole.value(), remaining.value())
  add_units(edit units, leftover, remaining)
  Shares { whole, units }
}

// Divides a whole in proportion to the promises. Returns none if they come to nothing.
pub fn in_proportion<T: Key + Copy + Owned>(promises: [(T, Fraction)]) -> Shares<T>? {
  claim (result is none) == (promised(promises) == zero())
  claim if result is some(shares) {
    every holder: T {
      shares.share(holder) == promised(promises).inverse().times(promised_to(promises, holder))
        and if shares.has(holder) {
          any promise in promises { promise.0 == holder }
        }
    }
  }

  fractions = promises.map(promise => promise.1)
  proof ratio.matching_totals(
    promises,
    promise => promise.1.value(),
    fractions,
    part => part.value(),
  )
  factor = try Fraction.of(1).div(fraction.total(fractions))
  proof ratio.times_zero_or_one(promised(promises).inverse())
  scaled = promises.map(promise => (promise.0, factor.mul(promise.1)))
  proof scaled_to_one(promises, scaled)

  // These come to exactly the whole, so there's nothing left over for the first.
  apportion(scaled, promises[0].0)
}

// `divided` is `shares`, with each holder's divided in the way that's at its position in
// `divisions`.
pub spec fn is_subdivision<T: Key, U: Key>(
  divided: Shares<U>,
  shares: Shares<T>,
  divisions: [Shares<U>],
) -> Bool {
  divisions.size == shares.units.size
    and (every heir: U {
      divided.has(heir) == any division in divisions { division.has(heir) }
    })
    and every heir: U {
      divided.share(heir) == mixture(shares, divisions, divisions.size, heir)
    }
}

// Divides each holder's share. `divisions` says how, for each of `list_holders` in turn.
pub fn Shares.subdivide<T: Key, U: Key + Copy + Owned>(self, divisions: [Shares<U>]) -> Shares<U> {
  require divisions.size == @units.size
  claim is_subdivision(result, self, divisions)

  // Whatever is worked out from an estimate is one too, and nothing else is.
  claim result.is_estimate == (@is_estimate or any division in divisions { division.is_estimate })

  // Each unit of this whole becomes `fineness` of the result's.
  var units = Map<U, Nat>(), fineness = Nat.from_u64(1)
  parts = @units.values()
  for at, part in parts {
    invariant fineness.value() > 0 and lists_no_zero(units)
    invariant unit_count(units) == parts[..at].sum(done => done.value()) * fineness.value()
    invariant every holder: U {
      units.has(holder) == any done in 0..at { divisions[done].has(holder) }
    }

    invariant every holder: U {
      mixture(self, divisions, at, holder)
        == ratio(units_of(units, holder), @whole.value() * fineness.value())
    }

    factors = Fraction(fineness, divisions[at].whole)
    proof one_more_division(self, divisions, at, units, fineness.value(), factors)
    fineness = fineness.mul(factors.denominator)
    scale(edit units, factors.denominator)
    add_scaled(edit units, divisions[at].units, part.mul(factors.numerator))
  }

  is_estimate = @is_estimate or divisions.any(division => division.is_estimate)
  Shares { whole: @whole.mul(fineness), units, is_estimate }
}

spec fn unit_count<T: Key>(units: Map<T, Nat>) -> Int { units.values().sum(held => held.value()) }

spec fn units_of<T: Key>(units: Map<T, Nat>, holder: T) -> Int {
  claim result >= 0

  if units.get(holder) is some(held) { held.value() } else { 0 }
}

spec fn lists_no_zero<T: Key>(units: Map<T, Nat>) -> Bool {
  every _, held in units { held.value() > 0 }
}

fn add_units<T: Key + Copy + Owned>(edit units: Map<T, Nat>, holder: T, added: Nat) {
  claim unit_count(units) == unit_count(old units) + added.value()
  claim every other: T {
    units.has(other) == ((old units).has(other) or other == holder and added.value() > 0)
  }

  claim if lists_no_zero(old units) { lists_no_zero(units) }
  claim every other: T {
    units_of(units, other)
      == units_of(old units, other) + if other == holder { added.value() } else { 0 }
  }

  if added.is_zero() { return }
  units[holder] = if units.get(holder) is some(held) { held.add(added) } else { added }
}

fn add_scaled<T: Key + Copy + Owned>(edit units: Map<T, Nat>, added: Map<T, Nat>, factor: Nat) {
  claim unit_count(units) == unit_count(old units) + unit_count(added) * factor.value()
  claim every holder: T {
    units.has(holder)
      == ((old units).has(holder) or units_of(added, holder) > 0 and factor.value() > 0)
  }

  claim if lists_no_zero(old units) { lists_no_zero(units) }
  claim every holder: T {
    units_of(units, holder)
      == units_of(old units, holder) + units_of(added, holder) * factor.value()
  }

  for holder, held in added { add_units(edit units, holder, held.mul(factor)) }
}

fn scale<T: Key + Copy + Owned>(edit units: Map<T, Nat>, factor: Nat) {
  claim unit_count(units) == unit_count(old units) * factor.value()
  claim every holder: T {
    if units.has(holder) { (old units).has(holder) }
  }

  claim every holder: T {
    if units_of(old units, holder) > 0 and factor.value() > 0 { units.has(holder) }
  }

  claim if lists_no_zero(old units) { lists_no_zero(units) }
  claim every holder: T {
    units_of(units, holder) == units_of(old units, holder) * factor.value()
  }

  if factor.to_u64() == 1 { return }
  unscaled = replace(edit units, Map())
  add_scaled(edit units, unscaled, factor)
}
