// One whole, divided exactly among holders. All of the program's dividing is done here.
import big { Nat }
import ./fraction { Fraction }

// Each holder has `units` out of `whole`.
pub type Shares<T: Key> { pub readonly whole: Nat, pub readonly units: Map<T, Nat> }
  // The shares add up to exactly the whole.
  claim @whole.value() > 0 and @units.values().sum(held => held.value()) == @whole.value()

pub fn Shares.has<T: Key>(self, holder: T) -> Bool { @units.has(holder) }

// Returns each holder's fraction of the whole, in the order that they first got something.
pub fn Shares.fractions<T: Key + Copy + Owned>(self) -> List<(T, Fraction)> {
  @units.map((holder, held) => (holder, Fraction(held, @whole)))
}

pub fn all_to<T: Key + Copy + Owned>(holder: T) -> Shares<T> {
  claim every other: T { result.has(other) == (other == holder) }

  one = Nat.from_u64(1)
  var units = Map<T, Nat>()
  add_units(edit units, holder, one)
  Shares { whole: one, units }
}

pub fn evenly<T: Key + Copy + Owned>(holders: [T]) -> Shares<T> {
  require not holders.is_empty()
  claim every holder: T { result.has(holder) == holders.has(holder) }

  var units = Map<T, Nat>()
  for at, holder in holders {
    invariant every other: T { units.has(other) == holders[..at].has(other) }

    add_units(edit units, holder, Nat.from_u64(1))
  }

  Shares { whole: Nat.from_u64(u64(holders.size)), units }
}

// Gives each holder the fraction that it's promised, and gives `leftover` what remains. Returns
// none if the promises come to more than the whole.
pub fn apportion<T: Key + Copy + Owned>(promises: [(T, Fraction)], leftover: T) -> Shares<T>? {
  claim if result is some(shares) {
    every holder: T {
      if shares.has(holder) {
        holder == leftover or any promise in promises { promise.0 == holder }
      }
    }
  }

  var units = Map<T, Nat>(), whole = Nat.from_u64(1), remaining = Nat.from_u64(1)
  for at, (holder, fraction) in promises {
    invariant whole.value() > 0 and total(units) + remaining.value() == whole.value()
    invariant every other: T {
      if units.has(other) {
        any promise in promises[..at] { promise.0 == other }
      }
    }

    // Both factors bring their denominator up to the lowest one in common.
    factors = Fraction(whole, fraction.denominator)
    promised = fraction.numerator.mul(factors.numerator)
    remaining = try remaining.mul(factors.denominator).checked_sub(promised)
    whole = whole.mul(factors.denominator)
    scale(edit units, factors.denominator)
    add_units(edit units, holder, promised)
  }

  add_units(edit units, leftover, remaining)
  Shares { whole, units }
}

// Divides each holder's share in the way that `divide` says for that holder.
pub inline fn Shares.subdivide<T: Key + Copy + Owned, U: Key + Copy + Owned>(
  self,
  divide: fn(T) -> Shares<U>,
) -> Shares<U> {
  @combine(@units.keys().map(divide))
}

// Divides each holder's share in the way that's at the same position in `divisions`.
fn Shares.combine<T: Key, U: Key + Copy + Owned>(self, divisions: [Shares<U>]) -> Shares<U> {
  require divisions.size == @units.size
  claim every holder: U {
    if result.has(holder) {
      any division in divisions { division.has(holder) }
    }
  }

  // Each unit of this whole becomes `fineness` of the result's.
  var units = Map<U, Nat>(), fineness = Nat.from_u64(1)
  parts = @units.values()
  for at, part in parts {
    invariant fineness.value() > 0
    invariant total(units) == parts[..at].sum(done => done.value()) * fineness.value()
    invariant every holder: U {
      if units.has(holder) {
        any division in divisions { division.has(holder) }
      }
    }

    factors = Fraction(fineness, divisions[at].whole)
    fineness = fineness.mul(factors.denominator)
    scale(edit units, factors.denominator)
    add_scaled(edit units, divisions[at].units, part.mul(factors.numerator))
  }

  Shares { whole: @whole.mul(fineness), units }
}

spec fn total<T: Key>(units: Map<T, Nat>) -> Int { units.values().sum(held => held.value()) }

// Nobody is listed for getting nothing.
fn add_units<T: Key + Copy + Owned>(edit units: Map<T, Nat>, holder: T, added: Nat) {
  claim total(units) == total(old units) + added.value()
  claim every other: T {
    units.has(other) == ((old units).has(other) or other == holder and added.value() > 0)
  }

  if added.is_zero() { return }
  units[holder] = if units.get(holder) is some(held) { held.add(added) } else { added }
}

fn add_scaled<T: Key + Copy + Owned>(edit units: Map<T, Nat>, added: Map<T, Nat>, factor: Nat) {
  claim total(units) == total(old units) + total(added) * factor.value()
  claim every holder: T {
    if units.has(holder) { (old units).has(holder) or added.has(holder) }
  }

  for holder, held in added { add_units(edit units, holder, held.mul(factor)) }
}

fn scale<T: Key + Copy + Owned>(edit units: Map<T, Nat>, factor: Nat) {
  claim total(units) == total(old units) * factor.value()
  claim every holder: T {
    if units.has(holder) { (old units).has(holder) }
  }

  if factor.to_u64() == 1 { return }
  unscaled = replace(edit units, Map())
  add_scaled(edit units, unscaled, factor)
}
