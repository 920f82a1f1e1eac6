part of outcome

// Why the margin agrees with the list of people. Both are sums of what `follow_gift` returns.

// To a proof, this is none if the call doesn't return.
fn Setting.followed(self, gift: Gift) -> Shares<Fate>? { @follow_gift(gift) }

spec fn Setting.by_gift(self, gift: Gift, person: PersonId) -> Ratio {
  if @followed(gift) is some(fates) { fates.share(:person(person)) } else { zero() }
}

spec fn Setting.by_gifts(self, person: PersonId) -> Ratio {
  if @case().given().is_over_one() { return zero() }
  total(@case().gifts(), gift => gift.fraction.value().times(@by_gift(gift, person)))
}

spec fn Setting.is_sum_of_gifts(self, fates: Shares<Fate>) -> Bool {
  every person: PersonId {
    fates.share(:person(person))
      == if @case().given().is_over_one() {
        zero()
      } else {
        @by_gifts(person).plus(@case().given().rest().times(@claimant(person).of_remainder))
      }
  }
}

proof fn pot_is_sum_of_gifts(
  setting: Setting,
  fractions: [Fraction],
  by_gift: Shares<Int?>,
  divisions: [Shares<Fate>],
  divided: Shares<Fate>,
) {
  spec case = setting.case()

  require fractions.size == case.gifts().size <= Int.max_value()
  require every at, gift in case.gifts() { fractions[at] == gift.fraction }
  require not case.given().is_over_one(), is_by_position(by_gift, fractions)
  require is_subdivision(divided, by_gift, divisions)
  require every at, position in by_gift.holders() {
    if position is some(index) {
      0 <= index < fractions.size
        and identical(setting.followed(case.gifts()[index]), some(divisions[at]))
    } else {
      every person: PersonId {
        divisions[at].share(:person(person)) == setting.claimant(person).of_remainder
      }
    }
  }

  claim setting.is_sum_of_gifts(divided)

  gifts_add_up(case, fractions)
  gifts = case.gifts()
  prove every person: PersonId {
    divided.share(:person(person)) == setting.by_gifts(person)
      .plus(case.given().rest().times(setting.claimant(person).of_remainder))
  } by {
    leftover = setting.claimant(person).of_remainder
    shares.share_of_subdivided(divided, by_gift, divisions, :person(person), position => {
      value_at(gifts, gift => setting.by_gift(gift, person), leftover, position)
    })

    mean_by_position(
      by_gift,
      fractions,
      position => value_at(gifts, gift => setting.by_gift(gift, person), leftover, position),
      gifts,
      gift => gift.fraction.value().times(setting.by_gift(gift, person)),
    )
  }
}

proof fn gifts_are_listed(setting: Setting, all: [DividedGift]) {
  spec gifts = setting.case().gifts()

  require all.size == gifts.size, not setting.case().given().is_over_one()
  require every at, divided in all {
    divided.pot == setting.pot
      and divided.gift == gifts[at]
      and identical(setting.followed(gifts[at]), some(divided.shares))
  }

  claim every person: PersonId {
    given_by(all, setting.pot, person) == setting.by_gifts(person)
  } by {
    ratio.matching_totals(
      all,
      divided => part_given(divided, setting.pot, person),
      gifts,
      gift => gift.fraction.value().times(setting.by_gift(gift, person)),
    )
  }
}

spec fn by_gifts_of(
  plan: Plan,
  absent: [PersonId],
  remainder: Shares<Fate>,
  pot: Pot,
  person: PersonId,
) -> Ratio {
  if pot is :remainder {
    Setting { plan, absent, pot, remainder: none }.by_gifts(person)
  } else {
    Setting { plan, absent, pot, remainder }.by_gifts(person)
  }
}

proof fn setting_of_pot(setting: Setting, remainder: Shares<Fate>) {
  require setting.gift is none
  require if setting.pot is :remainder {
    setting.remainder is none
  } else {
    setting.remainder is some(own) and identical(own, remainder)
  }

  claim every person: PersonId {
    by_gifts_of(setting.plan, setting.absent, remainder, setting.pot, person)
      == setting.by_gifts(person)
  }
}

spec fn has_gifts_of(
  all: [DividedGift],
  pots: [Pot],
  plan: Plan,
  absent: [PersonId],
  remainder: Shares<Fate>,
) -> Bool {
  opaque
  every pot: Pot {
    every person: PersonId {
      given_by(all, pot, person)
        == if pots.has(pot) { by_gifts_of(plan, absent, remainder, pot, person) } else { zero() }
    }
  }
}

proof fn one_more_pot(
  all: [DividedGift],
  pots: [Pot],
  plan: Plan,
  absent: [PersonId],
  remainder: Shares<Fate>,
  pot: Pot,
  gifts: [DividedGift],
) {
  require has_gifts_of(all, pots, plan, absent, remainder), not pots.has(pot)
  require every divided in gifts { divided.pot == pot }
  require every person: PersonId {
    given_by(gifts, pot, person) == by_gifts_of(plan, absent, remainder, pot, person)
  }

  claim has_gifts_of(all + gifts, pots + [pot], plan, absent, remainder)

  prove every other: Pot {
    every person: PersonId {
      given_by(all + gifts, other, person)
        == given_by(if other == pot { gifts } else { all }, other, person)
    }
  } by {
    ratio.joined_totals(all, gifts, divided => part_given(divided, other, person))
    if other != pot {
      ratio.lone_term(gifts, -1, divided => part_given(divided, other, person))
    }

    ratio.plus_zero(given_by(all, other, person))
  }
}

proof fn gifts_agree(plan: Plan, absent: [PersonId], remainder: Shares<Fate>, all: [DividedGift]) {
  require Setting { plan, absent, pot: :remainder, remainder: none }.is_sum_of_gifts(remainder)
  require has_gifts_of(all, plan.pots(), plan, absent, remainder)
  claim every at in 0..plan.properties.size {
    every division: Shares<Fate> {
      id = PropertyId.at(plan.properties, at)
      if Setting { plan, absent, pot: :property(id), remainder }.is_sum_of_gifts(division) {
        add_up_to(all, plan, id, division)
      }
    }
  }

  unfold has_gifts_of(all, plan.pots(), plan, absent, remainder)
  ratio.zero_times_anything()
  prove every x: Ratio { x.plus(zero()) == x } by { ratio.plus_zero(x) }
}
