// Makes a plan of a text, with a remark for each sentence that's left out or draws a warning.
import ./fraction { Fraction }
import ./names { Name }
import ./plan {
  Gift, Heir, LastResort, Line, PersonId, Plan, Pot, Property, PropertyId, Remark, Substitute,
}
import ./quantity { Money }
import ./sentence { Item, Possession, Sentence, Substitution }
import ./warnings { has_list, has_warning, lists, points_out_empty }

part specs/planner, proofs/planner

pub fn plan_of(text: Str) -> Plan {
  spec lines = text.lines()

  // A line that can't be read is pointed out.
  claim every line, content in lines {
    if sentence.parse(content) fails problem { result.remarks.has((line, :unreadable(problem))) }
  }

  claim points_out_unlisted(result.remarks, read_lines(text).0)
  claim points_out_empty(result, result.remarks)

  (sentences, refusals) = read_lines(text)
  plan_from(sentences, refusals)
}

// Returns each line's sentence. One that can't be read says no more than a note, and has a remark.
fn read_lines(text: Str) -> (List<Sentence>, List<(Line, Remark)>) {
  claim result.0.size == text.lines().size
  claim every line, content in text.lines() {
    (if sentence.parse(content) returns parsed { result.0[line] == parsed })
      and if sentence.parse(content) fails problem {
        result.0[line] is :note and result.1.has((line, :unreadable(problem)))
      }
  }

  claim every remark in result.1 { remark.1 is :unreadable(_) }

  var sentences = List<Sentence>(), refusals = List<(Line, Remark)>()
  for line, content in text.lines() {
    parsed = sentence.parse(content) catch problem {
      refusals.push((line, :unreadable(problem)))
      Sentence.note
    }

    sentences.push(parsed)
  }

  (sentences, refusals)
}

// A gift of the rest of a thing has no fraction until the thing's other gifts are all known, so it
// waits outside the plan. `position` is how many of those gifts come before it.
data Rest { position: Size, line: Line, recipients: List<PersonId>, is_one_of_several: Bool }

type Rests = Map<Pot, List<Rest>>

// The order of the sentences doesn't matter, so all of the property is found before any gift.
fn plan_from(sentences: [Sentence], take refusals: List<(Line, Remark)>) -> Plan {
  proved require every remark in refusals { remark.1 is :unreadable(_) }
  claim every remark in refusals { result.remarks.has(remark) }
  claim points_out_unlisted(result.remarks, sentences)
  claim points_out_empty(result, result.remarks)

  var plan = Plan { remarks: refusals }
  add_lists(edit plan, sentences)
  plan.remarks.append(warnings.unlisted_things(plan, sentences))
  add_things_given(edit plan, sentences)
  plan.properties.push(anything_else())
  rests = add_instructions(edit plan, sentences)
  for pot, waiting in rests { add_rests(edit plan, pot, waiting) }
  plan.remarks.append(warnings.idle_substitutes(plan))
  plan.remarks.append(warnings.empty_gifts(plan))
  plan
}

fn add_lists(edit plan: Plan, sentences: [Sentence]) {
  proved require plan.properties.is_empty(),
    every remark in plan.remarks { remark.1 is :unreadable(_) }
  claim every remark in old plan.remarks { plan.remarks.has(remark) }
  claim has_lists(plan, sentences, sentences.size)

  worths = count_worths(sentences)
  for line, parsed in sentences {
    invariant every remark in plan.remarks { remark.1 is :unreadable(_) or remark.0 < line }

    if parsed is :owns(possessions) {
      add_possessions(edit plan, line, possessions, worths) catch remark {
        plan.remarks.push((line, remark))
      }
    }
  }
}

// Returns how many times a worth is given, by the key of the thing's name.
fn count_worths(sentences: [Sentence]) -> Map<Text, Int> {
  var counts = Map<Text, Int>()
  for parsed in sentences {
    :owns(possessions) = parsed else continue
    for owned in possessions {
      if owned.worth is not none { counts.increment(owned.name.key) }
    }
  }

  counts
}

fn add_possessions(edit plan: Plan, line: Line, possessions: [Possession], worths: Map<Text, Int>) {
  claim identical(plan.remarks, old plan.remarks)
  claim if fails remark {
    remark is :second_worth(_) and identical(plan.properties, old plan.properties)
  }

  claim if succeeds { has_added(plan, old plan, possessions) }

  for owned in possessions {
    if owned.worth is not none and worths[owned.name.key] > 1 {
      fail Remark.second_worth(owned.name.text)
    }
  }

  for owned in possessions {
    id = property_id(edit plan, owned.name)
    edit property = plan.properties[id]
    property.worth = property.worth else owned.worth
    property.listed_at = property.listed_at else line
  }
}

// A thing needn't be listed before it's given.
fn add_things_given(edit plan: Plan, sentences: [Sentence]) {
  claim identical(plan.remarks, old plan.remarks)

  for parsed in sentences {
    :gives(items, _) = parsed else continue
    for item in items {
      if item.subject is :thing(name) { _ = property_id(edit plan, name) }
    }
  }
}

// Its name has no key, so that a thing in quotes is never taken for it.
fn anything_else() -> Property { Property { name: Name { text: "anything else", key: "" } } }

// Adds the gifts, substitutes and last resort, except for gifts of the rest, which it returns.
fn add_instructions(edit plan: Plan, sentences: [Sentence]) -> Rests {
  claim only_adds(plan.remarks, old plan.remarks)

  var rests: Rests = Map()
  last_resorts = sentences.count(parsed => parsed is :last_resort(_))
  for line, parsed in sentences {
    match parsed {
      :gives(items, recipients) => add_gifts(edit plan, edit rests, line, items, recipients)
      :substitutes(substitution) => add_substitute(edit plan, line, substitution)
      :last_resort(_) if last_resorts > 1 => plan.remarks.push((line, :second_last_resort))
      :last_resort(people) => set_last_resort(edit plan, line, people)
      :owns(_) | :note => {}
    } catch remark {
      plan.remarks.push((line, remark))
    }
  }

  rests
}

fn add_gifts(
  edit plan: Plan,
  edit rests: Rests,
  line: Line,
  items: [Item],
  recipient_names: [Name],
) {
  claim identical(plan.remarks, old plan.remarks)
  claim if fails remark {
    remark is :unknown_worth(..) | :other_currency(..) | :zero_worth(..)
  }

  // This may fail, so it comes first, and a sentence is never half added.
  parts =
    items.flat_map(item => parts_of(plan, item).map(part => (part, item.portion is :money(_))))
  recipients = recipient_names.map(name => person_id(edit plan, name))
  is_one_of_several = items.size > 1
  for ((pot, stated), is_money) in parts {
    fraction = stated else {
      rest = Rest { position: plan.gifts_from(pot).size, line, recipients, is_one_of_several }
      rests.get_or_insert(pot, []).push(rest)
      continue
    }

    gift = Gift { line, fraction, recipients, is_money, is_one_of_several }
    match pot {
      :property(id) => plan.properties[id].gifts.push(gift)
      :remainder => plan.remainder_gifts.push(gift)
    }
  }
}

// Returns each pot that an item stands for, with its fraction, or with none for "the rest".
fn parts_of(plan: Plan, item: Item) -> List<(Pot, Fraction?)> {
  pots: List<Pot> = match item.subject {
    :thing(name) => [
      :property(find_property(plan, name) else panic("things are added before gifts")),
    ]
    :everything => plan.property_ids().map(id => Pot.property(id))
    :remainder => [:remainder]
  }

  pots.map(pot => match item.portion {
    :fraction(fraction) => (pot, some(fraction))
    :money(money) => (pot, some(fraction_worth(plan, pot, money)))
    :rest => (pot, none)
  })
}

fn fraction_worth(plan: Plan, pot: Pot, money: Money) -> Fraction {
  :property(id) = pot else panic("money is only read from a named thing")
  thing = plan.properties[id].name.text
  worth = plan.properties[id].worth else fail Remark.unknown_worth(thing, money.currency)
  if worth.currency != money.currency { fail Remark.other_currency(thing, worth.currency) }
  money.amount.div(worth.amount) else fail Remark.zero_worth(thing, worth.currency)
}

// Puts the gifts of the rest of a thing among its other gifts, in the order of the text.
fn add_rests(edit plan: Plan, pot: Pot, rests: [Rest]) {
  claim identical(plan.remarks, old plan.remarks)

  :property(id) = pot else panic("the rest is only read of a named thing")

  // If the other gifts come to more than the whole, there's no rest.
  fraction = plan.left_in(pot) else Fraction.of(0)
  others = plan.gifts_from(pot)
  var gifts = List<Gift>(), placed = 0
  for Rest { position, line, recipients, is_one_of_several } in rests {
    gifts.extend(others[placed..position])
    gifts.push(Gift { line, fraction, recipients, is_money: false, is_one_of_several })
    placed = position
  }

  gifts.extend(others[placed..])
  plan.properties[id].gifts = gifts
}

fn add_substitute(edit plan: Plan, line: Line, said: Substitution) {
  claim identical(plan.remarks, old plan.remarks)
  claim if fails remark { remark is :unknown_thing(_) }

  pot: Pot? = match said.subject {
    :thing(name) => :property(find_property(plan, name) else fail Remark.unknown_thing(name.text))
    :remainder => :remainder
    :everything => none
  }

  absent = said.absent.map(name => person_id(edit plan, name))
  heirs: List<Heir> = match said.heirs {
    :people(people) => people.map(name => Heir.person(person_id(edit plan, name)))
    :remainder => [:remainder]
    :others => [:others]
  }

  plan.substitutes.push(Substitute { line, absent, pot, fraction: said.fraction, heirs })
}

fn set_last_resort(edit plan: Plan, line: Line, names: [Name]) {
  claim identical(plan.remarks, old plan.remarks)

  people = names.map(name => person_id(edit plan, name))
  plan.last_resort = LastResort { line, people }
}

fn find_property(plan: Plan, name: Name) -> PropertyId? {
  PropertyId.at(
    plan.properties,
    try plan.properties.find_where(property => property.name.key == name.key),
  )
}

fn property_id(edit plan: Plan, name: Name) -> PropertyId {
  claim Int(result) < plan.properties.size and plan.properties[result].name.key == name.key
  claim identical(plan.properties, old plan.properties)
    or identical(plan.properties, old plan.properties + [Property { name }])
      and Int(result) == old plan.properties.size
  claim identical(plan.remarks, old plan.remarks)

  if find_property(plan, name) is some(id) { return id }
  plan.properties.push(Property { name })
  PropertyId.at(plan.properties, plan.properties.size - 1)
}

fn person_id(edit plan: Plan, name: Name) -> PersonId {
  if plan.people.find_where(person => person.key == name.key) is some(at) {
    return PersonId.at(plan.people, at)
  }

  plan.people.push(name)
  PersonId.at(plan.people, plan.people.size - 1)
}
