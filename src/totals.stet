// What a row of the list of people comes to in money.
import ./fraction { Fraction }
import ./plan { Plan, Pot }
import ./quantity { Currency, Money, currencies }
import ./ratio { Ratio, zero }

// `sums` are exact, with one for each currency that the row has. `has_unvalued` is true if the row
// also has a share of something with no worth.
pub data Total { sums: List<Money>, has_unvalued: Bool }

pub fn Total.new(plan: Plan, held: [(Pot, Fraction)]) -> Total {
  // Each sum counts each share in its own currency once, and nothing else.
  claim every sum in result.sums { sum.amount.value() == owed_in(plan, held, sum.currency) }

  // Each share that has a worth is in a sum, and no currency has two.
  claim every currency: Currency {
    result.sums.count(sum => sum.currency == currency)
      == if has_share_in(plan, held, currency) { 1 } else { 0 }
  }

  claim result.has_unvalued == any share in held { given_worth(plan, share.0) is none }

  Total {
    sums: currencies.filter_map(currency => sum_in(plan, held, currency)),
    has_unvalued: held.any(((pot, fraction)) => plan.worth_of(pot, fraction) is none),
  }
}

// Returns none if none of the things has a worth in this currency.
fn sum_in(plan: Plan, held: [(Pot, Fraction)], currency: Currency) -> Money? {
  claim (result is not none) == has_share_in(plan, held, currency)
  claim if result is some(sum) {
    sum.currency == currency and sum.amount.value() == owed_in(plan, held, currency)
  }

  var amount = Fraction.of(0), has_share = false
  for _at, (pot, fraction) in held {
    invariant amount.value() == owed_in(plan, held[.._at], currency)
    invariant has_share == has_share_in(plan, held[.._at], currency)

    proof ratio.plus_zero(amount.value())
    if plan.worth_of(pot, fraction) is some(worth) and worth.currency == currency {
      amount = amount.add(worth.amount)
      has_share = true
    }
  }

  if has_share { Money { currency, amount } } else { none }
}

spec fn given_worth(plan: Plan, pot: Pot) -> Money? {
  :property(id) = pot else return none
  plan.properties.get(Int(id))?.worth
}

spec fn has_share_in(plan: Plan, held: [(Pot, Fraction)], currency: Currency) -> Bool {
  any share in held {
    given_worth(plan, share.0) is some(worth) and worth.currency == currency
  }
}

spec fn owed_in(plan: Plan, held: [(Pot, Fraction)], currency: Currency) -> Ratio {
  ratio.total(held, share => match given_worth(plan, share.0) {
    some(worth) if worth.currency == currency => worth.amount.value().times(share.1.value())
    else => zero()
  })
}
