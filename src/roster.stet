// All that each person gets, and all that nobody does, when certain people are absent.
import ./fraction { Fraction }
import ./outcome
import ./plan { PersonId, Plan, Pot, PropertyId }
import ./wording

pub data Entry { person: PersonId, is_absent: Bool, gets: Text }

pub data Roster { entries: List<Entry> = [], unassigned: Text? = none, has_estimates: Bool = false }

pub fn Roster.new(plan: Plan, absent: [PersonId]) -> Roster {
  var held = Map<PersonId, List<(Pot, Fraction)>>(), unassigned = List<(Pot, Fraction)>()
  divisions = outcome.divide(plan, absent)
  for at, division in divisions {
    pot = Pot.property(PropertyId.at(plan.properties, at))
    var lost = Fraction.of(0)
    for (fate, fraction) in division.fractions() {
      match fate {
        :person(id) => held.get_or_insert(id, []).push((pot, fraction))
        :gap(_) => lost = lost.add(fraction)
      }
    }

    if not lost.is_zero() { unassigned.push((pot, lost)) }
  }

  entries = plan.person_ids().map(person => Entry {
    person,
    is_absent: absent.has(person),
    gets: wording.portions_with_total(plan, held.get(person) else []),
  })

  Roster {
    entries,
    unassigned: if unassigned.is_empty() {
      none
    } else {
      wording.portions_with_total(plan, unassigned)
    },
    has_estimates: divisions.any(division => division.is_estimate),
  }
}
