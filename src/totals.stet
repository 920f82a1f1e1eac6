// What a row of the list of people comes to in money.
import ./fraction { Fraction }
import ./plan { Plan, Pot }
import ./quantity { Money, currencies }

// `sums` are exact, with one for each currency that the row has. `has_unvalued` is true if the row
// also has a share of something with no worth.
pub data Total { sums: List<Money>, has_unvalued: Bool }

pub fn Total.new(plan: Plan, held: [(Pot, Fraction)]) -> Total {
  worths = held.filter_map(((pot, fraction)) => plan.worth_of(pot, fraction))
  sums = currencies.filter_map(currency => {
    amounts = worths.filter(worth => worth.currency == currency).map(worth => worth.amount)
    if amounts.is_empty() { none } else { Money { currency, amount: fraction.total(amounts) } }
  })

  Total { sums, has_unvalued: worths.size < held.size }
}
