part of outcome

// Why a circle that a share can reach ends up as a gap. At each step, some part of that share is
// stuck: it has been lost to a circle already, or it's with someone whose share goes round. Nothing
// is left waiting at the end, so by then it's the first.

spec fn Setting.remainder_goes_round(self) -> Bool {
  if @remainder is some(remainder) { has_circle(remainder) } else { true }
}

spec fn Setting.goes_round(self, heir: Heir, steps: Int) -> Bool {
  @case().goes_round(heir, @remainder_goes_round(), steps)
}

spec fn Setting.is_stuck(self, stop: Stop, steps: Int) -> Bool {
  match stop {
    :settled(fate) => is_circle(fate)
    :waiting(holder, _) => @goes_round(:person(holder), steps)
  }
}

spec fn Setting.has_stuck(self, stops: Shares<Stop>, steps: Int) -> Bool {
  any stop in stops.holders() { @is_stuck(stop, steps) }
}

spec fn has_settled_circle(stops: Shares<Stop>) -> Bool {
  any stop in stops.holders() { stop is :settled(fate) and is_circle(fate) }
}

proof fn circle_in_part<T: Key>(
  divided: Shares<Fate>,
  whole: Shares<T>,
  divisions: [Shares<Fate>],
  holder: T,
) {
  require is_subdivision(divided, whole, divisions), whole.has(holder)
  claim if has_circle(divisions[whole.position(holder)]) { has_circle(divided) }
}

proof fn stuck_in_part<T: Key>(
  setting: Setting,
  divided: Shares<Stop>,
  whole: Shares<T>,
  divisions: [Shares<Stop>],
  holder: T,
  steps: Int,
) {
  require is_subdivision(divided, whole, divisions), whole.has(holder)
  claim if setting.has_stuck(divisions[whole.position(holder)], steps) {
    setting.has_stuck(divided, steps)
  }

  prove every stop in divisions[whole.position(holder)].holders() { divided.holders().has(stop) }
}

// A pot and its gifts

spec fn Setting.shows_circle_of_pot(self, fates: Shares<Fate>) -> Bool {
  if @case().leads_round(@remainder_goes_round())
      or @remainder is some(remainder)
        and has_circle(remainder)
        and @case().given().rest() != zero() {
    has_circle(fates)
  }
}

proof fn pot_shows_circle(
  setting: Setting,
  fractions: [Fraction],
  by_gift: Shares<Int?>,
  divisions: [Shares<Fate>],
  divided: Shares<Fate>,
) {
  spec case = setting.case()

  require fractions.size == case.gifts().size <= Int.max_value()
  require every at, gift in case.gifts() { fractions[at] == gift.fraction }
  require is_by_position(by_gift, fractions), is_subdivision(divided, by_gift, divisions)
  require every at, position in by_gift.holders() {
    if position is some(index) {
      0 <= index < fractions.size
        and setting.shows_circle_of_gift(divisions[at], case.gifts()[index])
    } else {
      if setting.remainder is some(remainder) and has_circle(remainder) {
        has_circle(divisions[at])
      }
    }
  }

  claim setting.shows_circle_of_pot(divided)

  gifts_add_up(case, fractions)
  positions_have_something(by_gift, fractions)
  if case.given().rest() != zero() { circle_in_part(divided, by_gift, divisions, none) }
  prove every index, gift in case.gifts() {
    if gift.fraction.value() != zero()
        and case.gift_goes_round(gift, setting.remainder_goes_round()) {
      has_circle(divided)
    }
  } by {
    circle_in_part(divided, by_gift, divisions, some(index))
  }
}

spec fn Setting.shows_circle_of_gift(self, fates: Shares<Fate>, gift: Gift) -> Bool {
  if @case().gift_goes_round(gift, @remainder_goes_round()) { has_circle(fates) }
}

proof fn gift_shows_circle(
  setting: Setting,
  gift: Gift,
  by_person: Shares<PersonId>,
  divisions: [Shares<Fate>],
  divided: Shares<Fate>,
) {
  require is_even(by_person, gift.recipients), is_subdivision(divided, by_person, divisions)
  require every at, recipient in by_person.holders() {
    setting.shows_circle_of_share(divisions[at], recipient)
  }

  claim setting.shows_circle_of_gift(divided, gift)

  prove every recipient in gift.recipients {
    setting.shows_circle_of_share(divided, recipient)
  } by {
    circle_in_part(divided, by_person, divisions, recipient)
  }
}

// One recipient's share

spec fn Setting.shows_circle_of_share(self, fates: Shares<Fate>, recipient: PersonId) -> Bool {
  if @goes_round(:person(recipient), @absent.size) { has_circle(fates) }
}

proof fn stuck_stays_stuck(
  setting: Setting,
  stops: Shares<Stop>,
  joined: Shares<Stop>,
  next: Shares<Stop>,
  steps: Int,
) {
  require 0 < steps <= setting.absent.size,
    is_joined(joined, stops),
    setting.keeps_stuck(next, joined)
  claim if setting.has_stuck(stops, steps) { setting.has_stuck(next, steps - 1) }

  if not setting.has_stuck(stops, steps) { return }
  prove every how: Joining {
    if is_joined_by(joined, stops, how) { setting.has_stuck(joined, steps) }
  } by {
    joining_keeps_stuck(setting, joined, stops, how, steps)
  }
}

proof fn joining_keeps_stuck(
  setting: Setting,
  joined: Shares<Stop>,
  stops: Shares<Stop>,
  how: Joining,
  steps: Int,
) {
  require is_joined_by(joined, stops, how), setting.has_stuck(stops, steps)
  claim setting.has_stuck(joined, steps)

  prove every at, stop in stops.holders() {
    if setting.is_stuck(stop, steps) { setting.has_stuck(joined, steps) }
  } by {
    prove how.divisions[at].has(rejoined(stop, how))
    prove joined.holders().has(rejoined(stop, how))
  }
}

proof fn stuck_once_settled(
  setting: Setting,
  stops: Shares<Stop>,
  fates: Shares<Fate>,
  steps: Int,
) {
  require is_settled_as(stops, fates)
  claim if setting.has_stuck(stops, steps) { has_circle(fates) }
}

// One step

spec fn Setting.keeps_stuck(self, next: Shares<Stop>, stops: Shares<Stop>) -> Bool {
  opaque
  every steps in 1..=@absent.size {
    if @has_stuck(stops, steps) { @has_stuck(next, steps - 1) }
  }
}

proof fn step_keeps_stuck(
  setting: Setting,
  stops: Shares<Stop>,
  divisions: [Shares<Stop>],
  next: Shares<Stop>,
) {
  require is_subdivision(next, stops, divisions)
  require every at, stop in stops.holders() {
    if stop is :waiting(holder, _) {
      setting.sticks_after(divisions[at], holder)
    } else {
      divisions[at].has(stop)
    }
  }

  claim setting.keeps_stuck(next, stops)

  unfold setting.keeps_stuck(next, stops)
  prove every steps in 1..=setting.absent.size {
    if setting.has_stuck(stops, steps) { setting.has_stuck(next, steps - 1) }
  } by {
    prove every stop in stops.holders() {
      if setting.is_stuck(stop, steps) { setting.has_stuck(next, steps - 1) }
    } by {
      stuck_in_part(setting, next, stops, divisions, stop, steps - 1)
    }
  }
}

// One absent person's substitutes

spec fn Setting.sticks_after(self, next: Shares<Stop>, holder: PersonId) -> Bool {
  every steps in 1..=@absent.size {
    if @goes_round(:person(holder), steps) { @has_stuck(next, steps - 1) }
  }
}

proof fn substitutes_stick(
  setting: Setting,
  holder: PersonId,
  fractions: [Fraction],
  by_substitute: Shares<Int?>,
  divisions: [Shares<Stop>],
  next: Shares<Stop>,
) {
  spec governing = setting.case().governing(holder)

  require fractions.size == governing.size <= Int.max_value()
  require every at, substitute in governing { fractions[at] == substitute.fraction }
  require is_by_position(by_substitute, fractions), is_subdivision(next, by_substitute, divisions)
  require every at, position in by_substitute.holders() {
    if position is some(index) {
      0 <= index < governing.size and setting.sticks_with_heirs(divisions[at], governing[index])
    }
  }

  claim setting.sticks_after(next, holder)

  positions_have_something(by_substitute, fractions)
  prove every steps in 1..=setting.absent.size {
    if setting.goes_round(:person(holder), steps) { setting.has_stuck(next, steps - 1) }
  } by {
    prove every index, substitute in governing {
      if substitute.fraction.value() != zero() and setting.heirs_go_round(substitute, steps - 1) {
        setting.has_stuck(next, steps - 1)
      }
    } by {
      stuck_in_part(setting, next, by_substitute, divisions, some(index), steps - 1)
    }
  }
}

// One sentence's heirs

spec fn Setting.heirs_go_round(self, substitute: Substitute, steps: Int) -> Bool {
  any heir in substitute.heirs { @goes_round(heir, steps) }
}

spec fn Setting.sticks_with_heirs(self, next: Shares<Stop>, substitute: Substitute) -> Bool {
  every steps in 0..@absent.size {
    if @heirs_go_round(substitute, steps) { @has_stuck(next, steps) }
  }
}

proof fn heirs_stick(
  setting: Setting,
  substitute: Substitute,
  by_heir: Shares<Heir>,
  divisions: [Shares<Stop>],
  next: Shares<Stop>,
) {
  require is_even(by_heir, substitute.heirs), is_subdivision(next, by_heir, divisions)
  require every at, heir in by_heir.holders() { setting.sticks_with(divisions[at], heir) }
  claim setting.sticks_with_heirs(next, substitute)

  prove every steps in 0..setting.absent.size {
    if setting.heirs_go_round(substitute, steps) { setting.has_stuck(next, steps) }
  } by {
    prove every heir in substitute.heirs {
      if setting.goes_round(heir, steps) { setting.has_stuck(next, steps) }
    } by {
      stuck_in_part(setting, next, by_heir, divisions, heir, steps)
    }
  }
}

// One heir

spec fn Setting.sticks_with(self, next: Shares<Stop>, heir: Heir) -> Bool {
  every steps in 0..@absent.size {
    if @goes_round(heir, steps) { @has_stuck(next, steps) }
  }
}

proof fn heir_sticks(setting: Setting, heir: Heir, trail: Trail, next: Shares<Stop>) {
  require match heir {
    :remainder => if setting.remainder_goes_round() { has_settled_circle(next) }
    :others => true
    :person(id) => if setting.absent.has(id) {
      has_settled_circle(next) or next.has(:waiting(id, trail))
    }
  }

  claim setting.sticks_with(next, heir)
}
