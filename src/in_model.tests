// Puts the program's answers in the model's terms, so that the two can be compared.
import big { Nat }
import ./fraction { Fraction }
import ./model
import ./outcome { Fate }
import ./plan { PersonId, Plan }
import ./planner
import ./shares { Shares }

// Returns the plan that the wishes are read as, with none of them refused.
pub fn plan_of(wishes: model.Wishes) -> Plan {
  plan = planner.plan_of(wishes.text())
  expect not plan.remarks.any(((_, remark)) => remark.is_refusal())
  plan
}

pub fn names(plan: Plan, people: [PersonId]) -> List<Text> {
  people.map(id => plan.people[id].text)
}

// Returns this fraction of the model's whole.
pub fn amount(fraction: Fraction) -> i128 {
  whole = Nat.parse_decimal("{model.whole}") else panic("it's a number")
  division = whole.mul(fraction.numerator).div_rem(fraction.denominator) else panic("it isn't 0")
  expect division.remainder.is_zero()
  division.quotient.to_integer().to_i128() else panic("it's no more than the whole")
}

pub fn fate(plan: Plan, found: Fate) -> model.Fate {
  match found {
    :person(id) => :person(plan.people[id].text)
    :gap(gap) => {
      reason: Text = match gap.cause {
        :not_given => "not given"
        :promised_twice(:property(id)) => "{plan.properties[id].name.text} promised twice"
        :promised_twice(:remainder) => "the remainder promised twice"
        :no_substitute(id) => "no substitute for {plan.people[id].text}"
        :no_others => "no others"
        :passed_on_twice(id) => "two substitutes for {plan.people[id].text}"
        :circle => "circle"
      }

      :gap(reason, gap.lines.map(line => Int(line)))
    }
  }
}

pub fn fates(plan: Plan, division: Shares<Fate>) -> Map<model.Fate, i128> {
  Map.of(division.fractions(), ((held_by, fraction)) => (fate(plan, held_by), amount(fraction)))
}
