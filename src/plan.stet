// What a whole text says: its people, its property and its gifts, with every name looked up.
import ./fraction { Fraction }
import ./names { Name }
import ./quantity { Money }
import ./ratio { Ratio }
import ./sentence { Item, Possession, Sentence, Substitution, Unreadable }
import ./warnings { has_warning, points_out_empty, warns_of }

part proofs/plan

// Lines are counted from 0.
pub type Line = Size
pub type PersonId = index of Plan.people
pub type PropertyId = index of Plan.properties

pub data Plan {
  people: List<Name> = [],
  // The last of these is always "anything else", which stands for all that the text doesn't name.
  properties: List<Property> = [],
  remainder_gifts: List<Gift> = [],
  substitutes: List<Substitute> = [],
  last_resort: LastResort? = none,
  remarks: List<(Line, Remark)> = [],
}

pub data Property {
  name: Name,
  worth: Money? = none,
  listed_at: Line? = none,
  gifts: List<Gift> = [],
}

// Returns the lines that list or give this property, in order.
pub fn Property.lines(self) -> List<Line> {
  var lines = @gifts.map(gift => gift.line)
  if @listed_at is some(line) { lines.push(line) }
  lines.sort()
  lines.dedup()
  lines
}

// What a gift comes out of. The remainder is whatever each property's own gifts leave.
pub type Pot = property(PropertyId) | remainder

// A fraction of a pot, which the recipients share equally.
pub data Gift {
  line: Line,
  fraction: Fraction,
  recipients: List<PersonId>,
  is_money: Bool,
  // Its sentence names something else to give too.
  is_one_of_several: Bool,
} where not recipients.is_empty()

// If all of `absent` are, `heirs` equally share this fraction of what any of them would get from
// `pot`, or from any pot if that's none. A sentence about "anyone" has no `absent`.
pub data Substitute {
  line: Line,
  absent: List<PersonId>,
  pot: Pot?,
  fraction: Fraction,
  heirs: List<Heir>,
} where not heirs.is_empty() and not fraction.is_zero()

pub type Heir = person(PersonId) | remainder | others

pub fn Substitute.covers(self, pot: Pot) -> Bool { @pot is none or @pot == pot }

pub fn Substitute.is_for_anyone(self) -> Bool { @absent.is_empty() }

// Those of `people` who are present equally share whatever has no substitute, or no others.
pub data LastResort { line: Line, people: List<PersonId> }

pub type Remark =
  | unreadable(Unreadable)
  | unknown_worth(thing: Text, currency: Char)
  | other_currency(thing: Text, currency: Char)
  | zero_worth(thing: Text, currency: Char)
  | second_worth(thing: Text)
  | unknown_thing(thing: Text)
  | second_last_resort
  | not_listed(thing: Text)
  | has_no_share(PersonId, Pot?)
  | only_last_resort(PersonId)
  | has_no_gift(Pot)
  | nothing_left(Pot?)  // The pot is named if the sentence has several gifts.

// Returns true if the sentence was left out of the plan, and false if this is only a warning.
pub fn Remark.is_refusal(self) -> Bool {
  match self {
    :unreadable(_) | :second_worth(_) | :unknown_thing(_) | :second_last_resort => true
    :unknown_worth(..) | :other_currency(..) | :zero_worth(..) => true
    :not_listed(_) | :has_no_share(..) | :only_last_resort(_) | :has_no_gift(_) => false
    :nothing_left(_) => false
  }
}

pub fn Plan.gifts_from(self, pot: Pot) -> [Gift] {
  match pot {
    :property(id) => @properties[id].gifts
    :remainder => @remainder_gifts
  }
}

// Returns what the pot's gifts come to, as a fraction of it. That's over 1 if it's promised twice.
pub fn Plan.total_given(self, pot: Pot) -> Fraction {
  claim result.value() == sum_of_gifts(@gifts_from(pot))

  gifts = @gifts_from(pot)
  fractions = gifts.map(gift => gift.fraction)
  proof ratio.matching_totals(fractions, part => part.value(), gifts, gift => gift.fraction.value())
  fraction.total(fractions)
}

// Returns what the pot's gifts leave of it, or none if it's promised twice.
pub fn Plan.left_in(self, pot: Pot) -> Fraction? {
  spec given = sum_of_gifts(@gifts_from(pot))
  claim (result is none) == given.is_over_one()
  claim if result is some(left) { left.value() == given.rest() }

  @total_given(pot).complement()
}

pub spec fn sum_of_gifts(gifts: [Gift]) -> Ratio {
  ratio.total(gifts, gift => gift.fraction.value())
}

// Returns what this fraction of the pot comes to, or none if no worth is given.
pub fn Plan.worth_of(self, pot: Pot, fraction: Fraction) -> Money? {
  :property(id) = pot else return none
  worth = try @properties[id].worth
  Money { ..worth, amount: worth.amount.mul(fraction) }
}

pub fn Plan.person_ids(self) -> List<PersonId> {
  List.filled_by(@people.size, at => PersonId.at(@people, at))
}

pub fn Plan.property_ids(self) -> List<PropertyId> {
  List.filled_by(@properties.size, at => PropertyId.at(@properties, at))
}

pub fn Plan.pots(self) -> List<Pot> {
  claim result.size == @properties.size + 1 and result[@properties.size] is :remainder
  claim every at in 0..@properties.size { result[at] == :property(PropertyId.at(@properties, at)) }

  @property_ids().map(id => Pot.property(id)) + [Pot.remainder]
}

pub fn Plan.of(text: Str) -> Plan {
  spec lines = text.lines()

  // A line that can't be read is pointed out.
  claim every line, content in lines {
    if sentence.parse(content) fails problem { result.remarks.has((line, :unreadable(problem))) }
  }

  claim points_out_unlisted(result.remarks, read_lines(text).0)
  claim points_out_empty(result, result.remarks)

  (sentences, refusals) = read_lines(text)
  Plan.from(sentences, refusals)
}

// Returns each line's sentence. One that can't be read says no more than a note, and has a remark.
fn read_lines(text: Str) -> (List<Sentence>, List<(Line, Remark)>) {
  claim result.0.size == text.lines().size
  claim every line, content in text.lines() {
    (if sentence.parse(content) returns parsed { result.0[line] == parsed })
      and if sentence.parse(content) fails problem {
        result.0[line] is :note and result.1.has((line, :unreadable(problem)))
      }
  }

  claim every remark in result.1 { remark.1 is :unreadable(_) }

  var sentences = List<Sentence>(), refusals = List<(Line, Remark)>()
  for line, content in text.lines() {
    parsed = sentence.parse(content) catch problem {
      refusals.push((line, :unreadable(problem)))
      Sentence.note
    }

    sentences.push(parsed)
  }

  (sentences, refusals)
}

// If any list of possessions is counted, each gift of a thing that's on no such list has a remark.
spec fn points_out_unlisted(remarks: [(Line, Remark)], sentences: [Sentence]) -> Bool {
  if (any line in 0..sentences.size { counted_list(remarks, sentences, line).size > 0 }) {
    every line, said in sentences {
      if said is :gives(items, _) {
        every item in items {
          if item.subject is :thing(name) and not is_listed(remarks, sentences, name) {
            has_warning(remarks, line, name)
          }
        }
      }
    }
  }
}

// What the sentence on this line says that I own, unless it's refused.
spec fn counted_list(remarks: [(Line, Remark)], sentences: [Sentence], line: Int) -> [Possession] {
  if sentences.get(line) is some(:owns(possessions)) and not is_refused_list(remarks, line) {
    possessions
  } else {
    []
  }
}

spec fn is_refused_list(remarks: [(Line, Remark)], line: Int) -> Bool {
  any remark in remarks { remark.0 == line and remark.1 is :second_worth(_) }
}

spec fn is_listed(remarks: [(Line, Remark)], sentences: [Sentence], name: Name) -> Bool {
  any line in 0..sentences.size {
    any owned in counted_list(remarks, sentences, line) { owned.name.key == name.key }
  }
}

// The order of the sentences doesn't matter, so all of the property is found before any gift.
fn Plan.from(sentences: [Sentence], take refusals: List<(Line, Remark)>) -> Plan {
  proved require every remark in refusals { remark.1 is :unreadable(_) }
  claim every remark in refusals { result.remarks.has(remark) }
  claim points_out_unlisted(result.remarks, sentences)
  claim points_out_empty(result, result.remarks)

  var plan = Plan { remarks: refusals }
  plan.add_lists(sentences)
  plan.remarks.append(warnings.unlisted_things(plan, sentences))
  plan.add_things_given(sentences)
  plan.add_instructions(sentences)
  plan.remarks.append(warnings.idle_substitutes(plan))
  plan.remarks.append(warnings.empty_gifts(plan))
  plan
}

fn Plan.add_lists(edit self, sentences: [Sentence]) {
  proved require @properties.is_empty(), every remark in @remarks { remark.1 is :unreadable(_) }
  claim every remark in old @remarks { @remarks.has(remark) }
  claim @has_lists(sentences, sentences.size)

  worths = count_worths(sentences)
  for line, parsed in sentences {
    invariant every remark in @remarks { remark.1 is :unreadable(_) or remark.0 < line }

    if parsed is :owns(possessions) {
      @add_possessions(line, possessions, worths) catch remark { @remarks.push((line, remark)) }
    }
  }
}

// Returns how many times a worth is given, by the key of the thing's name.
fn count_worths(sentences: [Sentence]) -> Map<Text, Int> {
  var counts = Map<Text, Int>()
  for parsed in sentences {
    :owns(possessions) = parsed else continue
    for owned in possessions {
      if owned.worth is not none { counts.increment(owned.name.key) }
    }
  }

  counts
}

// A thing needn't be listed before it's given.
fn Plan.add_things_given(edit self, sentences: [Sentence]) {
  claim identical(@remarks, old @remarks)

  for parsed in sentences {
    :gives(items, _) = parsed else continue
    for item in items {
      if item.subject is :thing(name) { _ = @property_id(name) }
    }
  }
}

fn Plan.add_instructions(edit self, sentences: [Sentence]) {
  claim only_adds(@remarks, old @remarks)

  // This has no key, so that a thing in quotes is never taken for it.
  @properties.push(Property { name: Name { text: "anything else", key: "" } })

  last_resorts = sentences.count(parsed => parsed is :last_resort(_))
  for line, parsed in sentences {
    match parsed {
      :gives(items, recipients) => @add_gifts(line, items, recipients)
      :substitutes(substitution) => @add_substitute(line, substitution)
      :last_resort(_) if last_resorts > 1 => @remarks.push((line, :second_last_resort))
      :last_resort(people) => @set_last_resort(line, people)
      :owns(_) | :note => {}
    } catch remark {
      @remarks.push((line, remark))
    }
  }

  for id in @property_ids() { @fill_in_rest(id) }
}

fn Plan.find_property(self, name: Name) -> PropertyId? {
  PropertyId.at(@properties, try @properties.find_where(property => property.name.key == name.key))
}

fn Plan.property_id(edit self, name: Name) -> PropertyId {
  claim Int(result) < @properties.size and @properties[result].name.key == name.key
  claim identical(@properties, old @properties)
    or identical(@properties, old @properties + [Property { name }])
      and Int(result) == old @properties.size
  claim identical(@remarks, old @remarks)

  if @find_property(name) is some(id) { return id }
  @properties.push(Property { name })
  PropertyId.at(@properties, @properties.size - 1)
}

fn Plan.person_id(edit self, name: Name) -> PersonId {
  if @people.find_where(person => person.key == name.key) is some(at) {
    return PersonId.at(@people, at)
  }

  @people.push(name)
  PersonId.at(@people, @people.size - 1)
}

fn Plan.add_possessions(edit self, line: Line, possessions: [Possession], worths: Map<Text, Int>) {
  claim identical(@remarks, old @remarks)
  claim if fails remark {
    remark is :second_worth(_) and identical(@properties, old @properties)
  }

  claim if succeeds { @has_added(old self, possessions) }

  for owned in possessions {
    if owned.worth is not none and worths[owned.name.key] > 1 {
      fail Remark.second_worth(owned.name.text)
    }
  }

  for owned in possessions {
    id = @property_id(owned.name)
    edit property = @properties[id]
    property.worth = property.worth else owned.worth
    property.listed_at = property.listed_at else line
  }
}

fn Plan.add_gifts(edit self, line: Line, items: [Item], recipient_names: [Name]) {
  claim identical(@remarks, old @remarks)
  claim if fails remark {
    remark is :unknown_worth(..) | :other_currency(..) | :zero_worth(..)
  }

  // This may fail, so it comes first, and a sentence is never half added.
  parts = items.flat_map(item => @parts_of(item).map(part => (part, item.portion is :money(_))))
  recipients = recipient_names.map(name => @person_id(name))
  for ((pot, fraction), is_money) in parts {
    gift = Gift { line, fraction, recipients, is_money, is_one_of_several: items.size > 1 }
    match pot {
      :property(id) => @properties[id].gifts.push(gift)
      :remainder => @remainder_gifts.push(gift)
    }
  }
}

// Returns the fraction of each pot that an item stands for. "The rest" is 0 until `fill_in_rest`,
// and no other gift can be.
fn Plan.parts_of(self, item: Item) -> List<(Pot, Fraction)> {
  pots: List<Pot> = match item.subject {
    :thing(name) => [:property(@find_property(name) else panic("things are added before gifts"))]
    :everything => @property_ids().map(id => Pot.property(id))
    :remainder => [:remainder]
  }

  pots.map(pot => match item.portion {
    :fraction(fraction) => (pot, fraction)
    :money(money) => (pot, @fraction_worth(pot, money))
    :rest => (pot, Fraction.of(0))
  })
}

fn Plan.fraction_worth(self, pot: Pot, money: Money) -> Fraction {
  :property(id) = pot else panic("money is only read from a named thing")
  thing = @properties[id].name.text
  worth = @properties[id].worth else fail Remark.unknown_worth(thing, money.currency)
  if worth.currency != money.currency { fail Remark.other_currency(thing, worth.currency) }
  money.amount.div(worth.amount) else fail Remark.zero_worth(thing, worth.currency)
}

fn Plan.fill_in_rest(edit self, id: PropertyId) {
  // If the other gifts come to more than the whole, there's no rest.
  rest = @left_in(:property(id)) else return
  for edit gift in @properties[id].gifts {
    if gift.fraction.is_zero() { gift.fraction = rest }
  }
}

fn Plan.add_substitute(edit self, line: Line, said: Substitution) {
  claim identical(@remarks, old @remarks)
  claim if fails remark { remark is :unknown_thing(_) }

  pot: Pot? = match said.subject {
    :thing(name) => :property(@find_property(name) else fail Remark.unknown_thing(name.text))
    :remainder => :remainder
    :everything => none
  }

  absent = said.absent.map(name => @person_id(name))
  heirs: List<Heir> = match said.heirs {
    :people(people) => people.map(name => Heir.person(@person_id(name)))
    :remainder => [:remainder]
    :others => [:others]
  }

  @substitutes.push(Substitute { line, absent, pot, fraction: said.fraction, heirs })
}

fn Plan.set_last_resort(edit self, line: Line, names: [Name]) {
  claim identical(@remarks, old @remarks)

  people = names.map(name => @person_id(name))
  @last_resort = LastResort { line, people }
}
