// Finds the sentences that count, but probably don't do what was meant.
import graph
import ./names { Name }
import ./plan { Gift, Heir, Line, PersonId, Plan, Pot, PropertyId, Remark }
import ./precedence
import ./sentence { Item, Sentence }

part specs/warnings

// Where there's a list of what I own, a thing that's missing from it may be a misspelling or
// wording that we don't know, which would hide a double promise.
pub fn unlisted_things(plan: Plan, sentences: [Sentence]) -> List<(Line, Remark)> {
  claim every remark in result { remark.1 is :not_listed(_) }
  claim every line, said in sentences {
    if said is :gives(items, _) { warns_of(plan, result, line, items) }
  }

  listed = listed_keys(plan)
  if listed.is_empty() { return [] }

  var found = List<(Line, Remark)>()
  for line, said in sentences {
    :gives(items, _) = said else continue
    for item in items {
      if item.subject is :thing(name) and not listed.has(name.key) {
        found.push((line, :not_listed(name.text)))
      }
    }
  }

  found
}

fn listed_keys(plan: Plan) -> Set<Text> {
  claim every key in result { lists(plan, key) }
  claim if has_list(plan) { not result.is_empty() }

  var keys = Set<Text>()
  for property in plan.properties {
    if property.listed_at is not none { keys.add(property.name.key) }
  }

  keys
}

// A substitute for someone who is never given anything is usually a misspelled name.
pub fn idle_substitutes(plan: Plan) -> List<(Line, Remark)> {
  claim every remark in result {
    remark.1 is :has_no_share(..) | :only_last_resort(_) | :has_no_gift(_)
  }

  reached = Map.of(plan.pots(), pot => (pot, possible_heirs(plan, pot)))
  plan.substitutes.filter_map(substitute => {
    if substitute.is_for_anyone()
        and substitute.pot is some(pot)
        and plan.gifts_from(pot).is_empty() {
      return (substitute.line, Remark.has_no_gift(pot))
    }

    idle = substitute.absent.filter(person => {
      not reached.any((pot, heirs) => substitute.covers(pot) and heirs.has(:person(person)))
    })

    if idle.first_where(person => not is_last_resort(plan, person)) is some(person) {
      return (substitute.line, Remark.has_no_share(person, substitute.pot))
    }

    // A last resort's absence may be part of the condition for passing on someone else's share.
    if idle.size < substitute.absent.size { return none }
    (substitute.line, Remark.only_last_resort(try idle.first()))
  })
}

fn is_last_resort(plan: Plan, person: PersonId) -> Bool {
  plan.last_resort is some(last) and last.people.has(person)
}

// Finds the gifts of the rest of a thing, or of the remainder, when there's none.
pub fn empty_gifts(plan: Plan) -> List<(Line, Remark)> {
  claim every remark in result { remark.1 is :nothing_left(_) }
  claim points_out_empty(plan, result)

  var found = List<(Line, Remark)>()
  for at, property in plan.properties {
    pot = Pot.property(PropertyId.at(plan.properties, at))
    for gift in property.gifts {
      if gift.fraction.is_zero() { found.push(nothing_left(gift, pot)) }
    }
  }

  if not has_remainder(plan) {
    for gift in plan.remainder_gifts { found.push(nothing_left(gift, :remainder)) }
  }

  found
}

fn nothing_left(gift: Gift, pot: Pot) -> (Line, Remark) {
  (gift.line, :nothing_left(if gift.is_one_of_several { pot } else { none }))
}

// There's no remainder if all of everything is given, and no substitute sends a share back to it.
fn has_remainder(plan: Plan) -> Bool {
  for id in plan.property_ids() {
    left = plan.left_in(:property(id)) else continue
    if not left.is_zero() or possible_heirs(plan, :property(id)).has(:remainder) { return true }
  }

  false
}

// Returns those whom the pot's gifts name, their substitutes for it, and so on.
fn possible_heirs(plan: Plan, pot: Pot) -> Set<Heir> {
  named = plan.gifts_from(pot).flat_map(gift => gift.recipients.map(id => Heir.person(id)))
  graph.reachable(named, heir => {
    var next = List<Heir>()
    :person(id) = heir else return next
    for substitute in plan.substitutes {
      if substitute.covers(pot) and substitute.absent.has(id) { next.extend(substitute.heirs) }
    }

    // If "anyone" doesn't cover her when she alone is absent, it never does.
    for substitute in precedence.in_force(plan.substitutes, [id], pot, id) {
      if substitute.is_for_anyone() { next.extend(substitute.heirs) }
    }

    next
  })
}
