// Every move that a share of a gift might make, whoever is absent.
import graph
import ./due { Case, reaches_circle }
import ./fraction { Fraction }
import ./outcome
import ./plan { Gift, Heir, Line, PersonId, Plan, Pot, PropertyId, Substitute }
import ./precedence
import ./ratio { zero }

part proofs/routes

// Where a share of a pot is: with a person, or in the remainder.
pub data Place { pot: Pot, holder: Heir }

const in_remainder = Place { pot: :remainder, holder: :remainder }

// The sentence on `line` moves a share. It's a gift if the share is in the remainder, and otherwise
// it names a substitute.
pub data Link { from: Place, to: Place, line: Line }

pub type Routes {
  pub readonly plan: ProofOnly<Plan>,
  // Where the shares are before anyone's absence moves them.
  pub readonly sources: Set<Place>,
  // The sentences that name each person as absent, or are about anyone.
  substitutes: Map<PersonId, List<Substitute>>,
  // These have only the places that the sources lead to.
  outgoing: Map<Place, List<Link>> = Map(),
  incoming: Map<Place, List<Link>> = Map(),
}
  claim every place in @sources { is_source(@plan, place) }
  claim are_by_person(@substitutes, @plan.substitutes)
  claim every place, links in @incoming {
    every link in links { link.to == place and is_link(@plan, link) }
  }

pub fn Routes.new(plan: Plan) -> Routes {
  claim identical(result.plan, plan)

  var routes = Routes {
    plan: proof_only(plan),
    sources: sources(plan),
    substitutes: by_person(plan),
  }

  _ = graph.reachable(routes.sources.keys(), place => {
    invariant identical(routes.plan, plan)

    links = routes.find_links(plan, place)
    for link in links { routes.add_incoming(link) }
    routes.outgoing[place] = links
    links.map(link => link.to)
  })

  routes
}

fn by_person(plan: Plan) -> Map<PersonId, List<Substitute>> {
  claim are_by_person(result, plan.substitutes)

  var grouped = Map<PersonId, List<Substitute>>()
  for person in plan.person_ids() {
    invariant are_by_person(grouped, plan.substitutes)

    grouped[person] =
      plan.substitutes.filter(rule => rule.is_for_anyone() or rule.absent.has(person))
  }

  grouped
}

fn Routes.add_incoming(edit self, link: Link) {
  proved require is_link(@plan, link)
  claim identical(@plan, old @plan)

  @incoming.get_or_insert(link.to, []).push(link)
}

// Things that no substitute sentence singles out all move alike, so the first stands for the
// others.
fn sources(plan: Plan) -> Set<Place> {
  claim every place in result { is_source(plan, place) }

  singled_out = Set.of(plan.substitutes.filter_map(substitute => substitute.pot))
  var found = Set<Place>(), first_ordinary: Pot? = none
  for id in plan.property_ids() {
    invariant every place in found { is_source(plan, place) }
    invariant if first_ordinary is some(first) { is_ordinary(plan, first) }

    var pot = Pot.property(id)
    if not singled_out.has(pot) {
      pot = first_ordinary else pot
      first_ordinary = pot
    }

    gifts = plan.properties[id].gifts
    left = plan.left_in(:property(id)) else continue
    for gift in gifts {
      places = recipients(gift, pot)
      found.extend(places)
    }

    if not left.is_zero() { found.add(in_remainder) }
  }

  found
}

fn recipients(gift: Gift, pot: Pot) -> List<Place> {
  claim every place in result { place.pot == pot and gives(gift, place.holder) }

  if gift.fraction.is_zero() { return [] }
  gift.recipients.map(person => Place { pot, holder: :person(person) })
}

fn Routes.find_links(self, plan: Plan, from: Place) -> List<Link> {
  claim every link in result { is_link(plan, link) }

  if from == in_remainder {
    if plan.left_in(:remainder) is none { return [] }
    return plan.remainder_gifts.flat_map(gift => {
      recipients(gift, :remainder).map(to => Link { from, to, line: gift.line })
    })
  }

  var links = List<Link>()
  for substitute in @substitutes_at(from) {
    for heir in substitute.heirs {
      to = if heir is :remainder { in_remainder } else { Place { pot: from.pot, holder: heir } }
      link = Link { from, to, line: substitute.line }

      // A share that goes any further finds the heir absent too.
      supposed = supposed_by(substitute, from)
      absent = if heir is :person(id) { supposed + [id] } else { supposed }
      if @is_open(link, absent) { links.push(link) }
    }
  }

  links
}

pub fn Routes.places(self) -> List<Place> { @outgoing.keys() }

pub fn Routes.links_from(self, place: Place) -> [Link] { @outgoing.get(place) else [] }

pub fn Routes.links_to(self, place: Place) -> [Link] {
  claim every link in result { link.to == place and is_link(@plan, link) }

  @incoming.get(place) else []
}

pub fn Routes.substitutes_at(self, place: Place) -> [Substitute] {
  :person(person) = place.holder else return []
  @substitutes[person]
}

// Returns who has to be absent for the link's sentence to apply.
pub fn Routes.condition(self, link: Link) -> List<PersonId> {
  substitute = @substitutes_at(link.from).first_where(substitute => substitute.line == link.line)
    else return []
  supposed_by(substitute, link.from)
}

fn supposed_by(substitute: Substitute, from: Place) -> List<PersonId> {
  if substitute.is_for_anyone() and from.holder is :person(holder) { return [holder] }
  substitute.absent
}

// Returns true if the link's sentence applies, and no narrower one takes its place. Once a narrower
// one does, no further absence opens the link again.
pub fn Routes.is_open(self, link: Link, absent: [PersonId]) -> Bool {
  claim if result { is_in_force(@plan, absent, link) }

  link.from == in_remainder
    or @in_force(link.from, absent)
      .any(substitute => substitute.line == link.line and substitute.heirs.has(link.to.holder))
}

// Returns true if the share stops here because its substitutes are given more than all of it.
pub fn Routes.has_overlap(self, place: Place, absent: [PersonId]) -> Bool {
  claim result == overlaps(@plan, absent, place)

  fractions = @in_force(place, absent).map(substitute => substitute.fraction)
  proof if place.holder is :person(person) {
    outcome.substitutes_add_up(Case { plan: @plan, absent, pot: place.pot }, person, fractions)
  }

  fraction.total(fractions).complement() is none
}

fn Routes.in_force(self, place: Place, absent: [PersonId]) -> List<Substitute> {
  claim if place.holder is :person(person) {
    identical(result, Case { plan: @plan, absent, pot: place.pot }.governing(person))
  } else {
    result.size == 0
  }

  :person(person) = place.holder else return []
  proof due.only_own_govern(Case { plan: @plan, absent, pot: place.pot }, person)
  precedence.in_force(@substitutes_at(place), absent, place.pot, person)
}
