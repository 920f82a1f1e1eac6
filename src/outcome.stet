// Works out who gets what when certain people are absent.
import ./fraction { Fraction }
import ./plan { Gift, Line, PersonId, Plan, Pot }
import ./shares { Shares, all_to, apportion, evenly }

// Where a share ends up.
pub type Fate = person(PersonId) | gap(Gap)

// `lines` are the responsible sentences, in order.
pub data Gap { cause: Cause, lines: List<Line> }

pub type Cause =
  | not_given            // The gifts of the remainder don't cover all of it.
  | promised_twice(Pot)  // The pot's gifts come to more than all of it.
  | no_substitute(PersonId)

// Returns the division of each of the plan's properties.
pub fn divide(plan: Plan, absent: [PersonId]) -> List<Shares<Fate>> {
  remainder = divide_remainder(plan, absent)
  plan.property_ids().map(id => divide_pot(plan, absent, :property(id), remainder))
}

pub fn divide_remainder(plan: Plan, absent: [PersonId]) -> Shares<Fate> {
  divide_pot(plan, absent, :remainder, none)
}

// `remainder` is how the remainder is divided, or none if that's the pot.
fn divide_pot(plan: Plan, absent: [PersonId], pot: Pot, remainder: Shares<Fate>?) -> Shares<Fate> {
  gifts = plan.gifts_from(pot)
  by_gift = by_sentence(gifts.map(gift => gift.fraction))
    else return gap(:promised_twice(pot), gifts.map(gift => gift.line))

  by_gift.subdivide(position => match position {
    some(at) => follow_gift(absent, gifts[at])
    none => remainder else gap(:not_given, gifts.map(gift => gift.line))
  })
}

// Divides a whole among the positions of these fractions. What they leave goes to none.
fn by_sentence(fractions: [Fraction]) -> Shares<Int?>? {
  apportion<Int?>(List.filled_by(fractions.size, at => (some(at), fractions[at])), none)
}

fn follow_gift(absent: [PersonId], gift: Gift) -> Shares<Fate> {
  evenly(gift.recipients).subdivide(person => {
    if absent.has(person) {
      gap(:no_substitute(person), [gift.line])
    } else {
      all_to(Fate.person(person))
    }
  })
}

fn gap(cause: Cause, lines: [Line]) -> Shares<Fate> {
  all_to(Fate.gap(Gap { cause, lines: sorted_set(lines) }))
}

fn sorted_set<T: Ordered + Equal + Copy + Owned>(items: [T]) -> List<T> {
  var set = items.sorted()
  set.dedup()
  set
}
