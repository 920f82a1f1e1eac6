// What a whole text says: its people, its property and its gifts, with every name looked up.
import ./fraction { Fraction }
import ./names { Name }
import ./quantity { Money }
import ./sentence { Item, Possession, Sentence, Substitution, Unreadable }

// Lines are counted from 0.
pub type Line = Size
pub type PersonId = index of Plan.people
pub type PropertyId = index of Plan.properties

pub data Plan {
  people: List<Name> = [],
  // The last of these is always "anything else", which stands for all that the text doesn't name.
  properties: List<Property> = [],
  remainder_gifts: List<Gift> = [],
  substitutes: List<Substitute> = [],
  remarks: List<(Line, Remark)> = [],
}

pub data Property {
  name: Name,
  worth: Money? = none,
  listed_at: Line? = none,
  gifts: List<Gift> = [],
}

// Returns the lines that list or give this property, in order.
pub fn Property.lines(self) -> List<Line> {
  var lines = @gifts.map(gift => gift.line)
  if @listed_at is some(line) { lines.push(line) }
  lines.sort()
  lines.dedup()
  lines
}

// What a gift comes out of. The remainder is whatever each property's own gifts leave.
pub type Pot = property(PropertyId) | remainder

// A fraction of a pot, which the recipients share equally.
pub data Gift { line: Line, fraction: Fraction, recipients: List<PersonId> }
  where not recipients.is_empty()

// If all of `absent` are, `heirs` equally share this fraction of what any of them would get from
// `pot`, or from any pot if that's none.
pub data Substitute {
  line: Line,
  absent: List<PersonId>,
  pot: Pot?,
  fraction: Fraction,
  heirs: List<Heir>,
} where not heirs.is_empty()

pub type Heir = person(PersonId) | remainder

pub fn Substitute.covers(self, pot: Pot) -> Bool { @pot is none or @pot == pot }

pub type Remark =
  | unreadable(Unreadable)
  | unknown_worth(thing: Text, currency: Char)
  | second_worth(thing: Text)
  | unknown_thing(thing: Text)
  | not_listed(thing: Text)
  | has_no_share(PersonId, Pot?)

// Returns true if the sentence was left out of the plan, and false if this is only a warning.
pub fn Remark.is_refusal(self) -> Bool {
  match self {
    :unreadable(_) | :unknown_worth(..) | :second_worth(_) | :unknown_thing(_) => true
    :not_listed(_) | :has_no_share(..) => false
  }
}

pub fn Plan.gifts_from(self, pot: Pot) -> [Gift] {
  match pot {
    :property(id) => @properties[id].gifts
    :remainder => @remainder_gifts
  }
}

pub fn Plan.person_ids(self) -> List<PersonId> {
  List.filled_by(@people.size, at => PersonId.at(@people, at))
}

pub fn Plan.property_ids(self) -> List<PropertyId> {
  List.filled_by(@properties.size, at => PropertyId.at(@properties, at))
}

pub fn Plan.pots(self) -> List<Pot> {
  claim result.size == @properties.size + 1 and result[@properties.size] is :remainder
  claim every at in 0..@properties.size { result[at] == :property(PropertyId.at(@properties, at)) }

  @property_ids().map(id => Pot.property(id)) + [Pot.remainder]
}

// The order of the sentences doesn't matter, so all of the property is found before any gift.
pub fn Plan.of(text: Str) -> Plan {
  var plan = Plan {}, sentences = List<(Line, Sentence)>()
  for line, content in text.lines() {
    parsed = sentence.parse(content) catch problem {
      plan.remarks.push((line, :unreadable(problem)))
      continue
    }

    sentences.push((line, parsed))
  }

  for (line, parsed) in sentences {
    if parsed is :owns(possessions) {
      plan.add_possessions(line, possessions) catch remark { plan.remarks.push((line, remark)) }
    }
  }

  for (line, parsed) in sentences {
    if parsed is :gives(items, _) { plan.add_things_given(line, items) }
  }

  // This has no key, so that a thing in quotes is never taken for it.
  plan.properties.push(Property { name: Name { text: "anything else", key: "" } })

  for (line, parsed) in sentences {
    match parsed {
      :gives(items, recipients) => plan.add_gifts(line, items, recipients)
      :substitutes(substitution) => plan.add_substitute(line, substitution)
      :owns(_) | :note => {}
    } catch remark {
      plan.remarks.push((line, remark))
    }
  }

  for edit property in plan.properties { property.fill_in_rest() }
  plan.remarks.append(plan.idle_substitutes())
  plan
}

fn Plan.find_property(self, name: Name) -> PropertyId? {
  PropertyId.at(@properties, try @properties.find_where(property => property.name.key == name.key))
}

fn Plan.property_id(edit self, name: Name) -> PropertyId {
  if @find_property(name) is some(id) { return id }
  @properties.push(Property { name })
  PropertyId.at(@properties, @properties.size - 1)
}

fn Plan.person_id(edit self, name: Name) -> PersonId {
  if @people.find_where(person => person.key == name.key) is some(at) {
    return PersonId.at(@people, at)
  }

  @people.push(name)
  PersonId.at(@people, @people.size - 1)
}

fn Plan.add_possessions(edit self, line: Line, possessions: [Possession]) {
  for at, owned in possessions {
    has_worth = @find_property(owned.name) is some(id) and @properties[id].worth is not none
      or possessions[..at].any(
        other => other.name.key == owned.name.key and other.worth is not none
      )
    if has_worth and owned.worth is not none { fail Remark.second_worth(owned.name.text) }
  }

  for owned in possessions {
    id = @property_id(owned.name)
    edit property = @properties[id]
    property.worth = property.worth else owned.worth
    property.listed_at = property.listed_at else line
  }
}

// A thing needn't be listed before it's given. But where there is a list, a thing that's missing
// from it may be a misspelling or wording that we don't know, which would hide a double promise.
fn Plan.add_things_given(edit self, line: Line, items: [Item]) {
  has_list = @properties.any(property => property.listed_at is not none)
  for item in items {
    :thing(name) = item.subject else continue
    id = @property_id(name)
    if has_list and @properties[id].listed_at is none {
      @remarks.push((line, :not_listed(name.text)))
    }
  }
}

fn Plan.add_gifts(edit self, line: Line, items: [Item], recipient_names: [Name]) {
  // This may fail, so it comes first, and a sentence is never half added.
  parts = items.flat_map(item => @parts_of(item))
  recipients = recipient_names.map(name => @person_id(name))
  for (pot, fraction) in parts {
    gift = Gift { line, fraction, recipients }
    match pot {
      :property(id) => @properties[id].gifts.push(gift)
      :remainder => @remainder_gifts.push(gift)
    }
  }
}

// Returns the fraction of each pot that an item stands for. "The rest" is 0 until `fill_in_rest`,
// and no other gift can be.
fn Plan.parts_of(self, item: Item) -> List<(Pot, Fraction)> {
  pots: List<Pot> = match item.subject {
    :thing(name) => [:property(@find_property(name) else panic("things are added before gifts"))]
    :everything => @property_ids().map(id => Pot.property(id))
    :remainder => [:remainder]
  }

  pots.map(pot => match item.portion {
    :fraction(fraction) => (pot, fraction)
    :money(money) => (pot, @fraction_worth(pot, money))
    :rest => (pot, Fraction.of(0))
  })
}

fn Plan.fraction_worth(self, pot: Pot, money: Money) -> Fraction {
  :property(id) = pot else panic("money is only read from a named thing")
  property = @properties[id]
  if property.worth is some(worth)
      and worth.currency == money.currency
      and money.amount.div(worth.amount) is some(fraction) {
    return fraction
  }

  fail Remark.unknown_worth(property.name.text, money.currency)
}

fn Property.fill_in_rest(edit self) {
  // If the other gifts come to more than the whole, there's no rest.
  rest = fraction.total(@gifts.map(gift => gift.fraction)).complement() else return
  for edit gift in @gifts {
    if gift.fraction.is_zero() { gift.fraction = rest }
  }
}

fn Plan.add_substitute(edit self, line: Line, said: Substitution) {
  pot: Pot? = match said.subject {
    :thing(name) => :property(@find_property(name) else fail Remark.unknown_thing(name.text))
    :remainder => :remainder
    :everything => none
  }

  absent = said.absent.map(name => @person_id(name))
  heirs: List<Heir> = match said.heirs {
    :people(people) => people.map(name => Heir.person(@person_id(name)))
    :remainder => [:remainder]
  }

  @substitutes.push(Substitute { line, absent, pot, fraction: said.fraction, heirs })
}

// A substitute for someone who is never given anything is usually a misspelled name.
fn Plan.idle_substitutes(self) -> List<(Line, Remark)> {
  @substitutes.filter_map(substitute => {
    pots = @pots().filter(pot => substitute.covers(pot))
    person =
      try substitute.absent.first_where(person => not pots.any(pot => @may_receive(person, pot)))
    (substitute.line, Remark.has_no_share(person, substitute.pot))
  })
}

fn Plan.may_receive(self, person: PersonId, pot: Pot) -> Bool {
  @gifts_from(pot).any(gift => gift.recipients.has(person))
    or @substitutes.any(other => other.covers(pot) and other.heirs.has(:person(person)))
}
