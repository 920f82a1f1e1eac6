// What a whole text says: its people, its property and its gifts, with every name looked up.
// planner.stet makes one.
import ./fraction { Fraction }
import ./names { Name }
import ./quantity { Money }
import ./ratio { Ratio }
import ./sentence { Unreadable }

// Lines are counted from 0.
pub type Line = Size
pub type PersonId = index of Plan.people
pub type PropertyId = index of Plan.properties

pub data Plan {
  people: List<Name> = [],
  // The last of these is always "anything else", which stands for all that the text doesn't name.
  properties: List<Property> = [],
  remainder_gifts: List<Gift> = [],
  substitutes: List<Substitute> = [],
  last_resort: LastResort? = none,
  remarks: List<(Line, Remark)> = [],
}

pub data Property {
  name: Name,
  worth: Money? = none,
  listed_at: Line? = none,
  gifts: List<Gift> = [],
}

// Returns the lines that list or give this property, in order.
pub fn Property.lines(self) -> List<Line> {
  var lines = @gifts.map(gift => gift.line)
  if @listed_at is some(line) { lines.push(line) }
  lines.sort()
  lines.dedup()
  lines
}

// What a gift comes out of. The remainder is whatever each property's own gifts leave.
pub type Pot = property(PropertyId) | remainder

// A fraction of a pot, which the recipients share equally. It's 0 only for a gift of the rest of a
// thing, when there's none.
pub data Gift {
  line: Line,
  fraction: Fraction,
  recipients: List<PersonId>,
  is_money: Bool,
  // Its sentence names something else to give too.
  is_one_of_several: Bool,
} where not recipients.is_empty()

// If all of `absent` are, `heirs` equally share this fraction of what any of them would get from
// `pot`, or from any pot if that's none. A sentence about "anyone" has no `absent`.
pub data Substitute {
  line: Line,
  absent: List<PersonId>,
  pot: Pot?,
  fraction: Fraction,
  heirs: List<Heir>,
} where not heirs.is_empty() and not fraction.is_zero()

pub type Heir = person(PersonId) | remainder | others

pub fn Substitute.covers(self, pot: Pot) -> Bool { @pot is none or @pot == pot }

pub fn Substitute.is_for_anyone(self) -> Bool { @absent.is_empty() }

// Those of `people` who are present equally share whatever has no substitute, or no others.
pub data LastResort { line: Line, people: List<PersonId> }

pub type Remark =
  | unreadable(Unreadable)
  | unknown_worth(thing: Text, currency: Char)
  | other_currency(thing: Text, currency: Char)
  | zero_worth(thing: Text, currency: Char)
  | second_worth(thing: Text)
  | unknown_thing(thing: Text)
  | second_last_resort
  | not_listed(thing: Text)
  | has_no_share(PersonId, Pot?)
  | only_last_resort(PersonId)
  | has_no_gift(Pot)
  | nothing_left(Pot?)  // The pot is named if the sentence has several gifts.

// Returns true if the sentence was left out of the plan, and false if this is only a warning.
pub fn Remark.is_refusal(self) -> Bool {
  match self {
    :unreadable(_) | :second_worth(_) | :unknown_thing(_) | :second_last_resort => true
    :unknown_worth(..) | :other_currency(..) | :zero_worth(..) => true
    :not_listed(_) | :has_no_share(..) | :only_last_resort(_) | :has_no_gift(_) => false
    :nothing_left(_) => false
  }
}

pub fn Plan.gifts_from(self, pot: Pot) -> [Gift] {
  match pot {
    :property(id) => @properties[id].gifts
    :remainder => @remainder_gifts
  }
}

// Returns what the pot's gifts come to, as a fraction of it. That's over 1 if it's promised twice.
pub fn Plan.total_given(self, pot: Pot) -> Fraction {
  claim result.value() == sum_of_gifts(@gifts_from(pot))

  gifts = @gifts_from(pot)
  fractions = gifts.map(gift => gift.fraction)
  proof ratio.matching_totals(fractions, part => part.value(), gifts, gift => gift.fraction.value())
  fraction.total(fractions)
}

// Returns what the pot's gifts leave of it, or none if it's promised twice.
pub fn Plan.left_in(self, pot: Pot) -> Fraction? {
  spec given = sum_of_gifts(@gifts_from(pot))
  claim (result is none) == given.is_over_one()
  claim if result is some(left) { left.value() == given.rest() }

  @total_given(pot).complement()
}

pub spec fn sum_of_gifts(gifts: [Gift]) -> Ratio {
  ratio.total(gifts, gift => gift.fraction.value())
}

// Returns what this fraction of the pot comes to, or none if no worth is given.
pub fn Plan.worth_of(self, pot: Pot, fraction: Fraction) -> Money? {
  :property(id) = pot else return none
  worth = try @properties[id].worth
  Money { ..worth, amount: worth.amount.mul(fraction) }
}

pub fn Plan.person_ids(self) -> List<PersonId> {
  List.filled_by(@people.size, at => PersonId.at(@people, at))
}

pub fn Plan.property_ids(self) -> List<PropertyId> {
  List.filled_by(@properties.size, at => PropertyId.at(@properties, at))
}

pub fn Plan.pots(self) -> List<Pot> {
  claim result.size == @properties.size + 1 and result[@properties.size] is :remainder
  claim every at in 0..@properties.size { result[at] == :property(PropertyId.at(@properties, at)) }

  @property_ids().map(id => Pot.property(id)) + [Pot.remainder]
}
