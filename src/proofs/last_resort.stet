part of due

// Why a last resort does no harm. Each lemma compares a case with the same one, less that sentence.

// A last resort never lessens what anyone is due.
pub proof fn last_resort_lessens_nothing(
  plan: Plan,
  absent: [PersonId],
  id: PropertyId,
  person: PersonId,
) {
  spec without = Plan { ..plan, last_resort: none }
  claim due(without, absent, id, person).is_at_most(due(plan, absent, id, person))

  in_remainder = Claimant { person, of_remainder: zero() }
  pot_is_no_less(Case { plan, absent, pot: :remainder }, in_remainder, in_remainder)
  pot_is_no_less(
    Case { plan, absent, pot: :property(id) },
    Claimant.of(without, absent, :property(id), person),
    Claimant.of(plan, absent, :property(id), person),
  )
}

spec fn Case.bare(self) -> Case { Case { ..self, plan: Plan { ..@plan, last_resort: none } } }

spec fn Claimant.is_at_most(self, other: Claimant) -> Bool {
  @person == other.person
    and @of_remainder.is_at_most(other.of_remainder)
    and @of_others.is_at_most(other.of_others)
}

proof fn pot_is_no_less(case: Case, less: Claimant, more: Claimant) {
  spec bare = case.bare()

  require less.is_at_most(more)

  claim bare.due(less).is_at_most(case.due(more))

  prove every gift in case.gifts() {
    gift.fraction.value()
      .times(bare.due_from_gift(gift, less))
      .is_at_most(gift.fraction.value().times(case.due_from_gift(gift, more)))
  } by {
    gift_is_no_less(case, gift, less, more)
    ratio.times_at_most(
      gift.fraction.value(),
      bare.due_from_gift(gift, less),
      case.due_from_gift(gift, more),
    )
  }

  ratio.total_at_most(
    case.gifts(),
    gift => gift.fraction.value().times(bare.due_from_gift(gift, less)),
    gift => gift.fraction.value().times(case.due_from_gift(gift, more)),
  )
  ratio.plus_at_most(
    total(case.gifts(), gift => gift.fraction.value().times(bare.due_from_gift(gift, less))),
    case.given().rest().times(less.of_remainder),
    total(case.gifts(), gift => gift.fraction.value().times(case.due_from_gift(gift, more))),
    case.given().rest().times(more.of_remainder),
  )
}

proof fn gift_is_no_less(case: Case, gift: Gift, less: Claimant, more: Claimant) {
  spec bare = case.bare()

  require less.is_at_most(more)

  claim bare.due_from_gift(gift, less).is_at_most(case.due_from_gift(gift, more))

  lower = Claimant { ..less, of_others: bare.due_as_other(gift, less.person) }
  higher = Claimant { ..more, of_others: case.due_as_other(gift, more.person) }
  steps = case.absent.size
  prove every recipient in gift.recipients {
    bare.due_from(:person(recipient), [], lower, steps)
      .is_at_most(case.due_from(:person(recipient), [], higher, steps))
  } by {
    share_is_no_less(case, :person(recipient), [], lower, higher, steps)
  }

  ratio.average_at_most(
    gift.recipients,
    recipient => bare.due_from(:person(recipient), [], lower, steps),
    recipient => case.due_from(:person(recipient), [], higher, steps),
  )
}

proof fn share_is_no_less(
  case: Case,
  heir: Heir,
  companions: [PersonId],
  less: Claimant,
  more: Claimant,
  steps: Int,
) {
  spec bare = case.bare()

  require less.is_at_most(more)
  decreases (max(steps, 0), 0, 0)

  claim bare.due_from(heir, companions, less, steps)
    .is_at_most(case.due_from(heir, companions, more, steps))

  :person(holder) = heir else return
  if steps <= 0 { return }
  governing = case.governing(holder)
  sentences_are_no_less(case, governing, companions, less, more, steps - 1)

  left = case.passed_on(holder).rest()
  ratio.times_at_most(left, zero(), case.due_as_last_resort(more.person))
  ratio.plus_at_most(
    bare.due_by(governing, companions, less, steps - 1),
    left.times(zero()),
    case.due_by(governing, companions, more, steps - 1),
    left.times(case.due_as_last_resort(more.person)),
  )
}

proof fn sentences_are_no_less(
  case: Case,
  substitutes: [Substitute],
  companions: [PersonId],
  less: Claimant,
  more: Claimant,
  steps: Int,
) {
  spec bare = case.bare()

  require less.is_at_most(more)
  decreases (max(steps, 0), 1, substitutes.size)

  claim bare.due_by(substitutes, companions, less, steps)
    .is_at_most(case.due_by(substitutes, companions, more, steps))

  last = substitutes.last() else return
  earlier = substitutes[..substitutes.size - 1]
  sentences_are_no_less(case, earlier, companions, less, more, steps)

  after = case.companions_after(last, companions)
  prove every heir in last.heirs {
    bare.due_from(heir, after, less, steps).is_at_most(case.due_from(heir, after, more, steps))
  } by {
    share_is_no_less(case, heir, after, less, more, steps)
  }

  ratio.average_at_most(
    last.heirs,
    heir => bare.due_from(heir, after, less, steps),
    heir => case.due_from(heir, after, more, steps),
  )
  due_from_each_as_total(bare, last.heirs, after, less, steps)
  lower = bare.due_from_heirs(last, companions, less, steps)
  higher = case.due_from_heirs(last, companions, more, steps)
  ratio.times_at_most(last.fraction.value(), lower, higher)
  ratio.plus_at_most(
    bare.due_by(earlier, companions, less, steps),
    last.fraction.value().times(lower),
    case.due_by(earlier, companions, more, steps),
    last.fraction.value().times(higher),
  )
}
