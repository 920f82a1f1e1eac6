// Every move that a share of a gift might make, whoever is absent.
import graph
import ./fraction
import ./outcome
import ./plan { Gift, Heir, Line, PersonId, Plan, Pot, Substitute }

// Where a share of a pot is: with a person, or in the remainder.
pub data Place { pot: Pot, holder: Heir }

const in_remainder = Place { pot: :remainder, holder: :remainder }

// The sentence on `line` moves a share. It's a gift if the share is in the remainder, and otherwise
// it names a substitute.
pub data Link { from: Place, to: Place, line: Line }

pub type Routes {
  // Where the shares are before anyone's absence moves them.
  pub readonly sources: Set<Place>,
  // The sentences that suppose each person to be absent.
  substitutes: Map<PersonId, List<Substitute>> = Map(),
  // These have only the places that the sources lead to.
  outgoing: Map<Place, List<Link>> = Map(),
  incoming: Map<Place, List<Link>> = Map(),
}

pub fn Routes.new(plan: Plan) -> Routes {
  var routes = Routes { sources: sources(plan) }
  for substitute in plan.substitutes {
    for person in substitute.absent {
      routes.substitutes.get_or_insert(person, []).push(substitute)
    }
  }

  _ = graph.reachable(routes.sources.keys(), place => {
    links = routes.find_links(plan, place)
    for link in links { routes.incoming.get_or_insert(link.to, []).push(link) }
    routes.outgoing[place] = links
    links.map(link => link.to)
  })

  routes
}

// Things that no substitute sentence singles out all move alike, so the first stands for the
// others.
fn sources(plan: Plan) -> Set<Place> {
  singled_out = Set.of(plan.substitutes.filter_map(substitute => substitute.pot))
  var found = Set<Place>(), first_ordinary: Pot? = none
  for id in plan.property_ids() {
    var pot = Pot.property(id)
    if not singled_out.has(pot) {
      pot = first_ordinary else pot
      first_ordinary = pot
    }

    gifts = plan.properties[id].gifts
    left = fraction.total(gifts.map(gift => gift.fraction)).complement() else continue
    for gift in gifts { found.extend(recipients(gift, pot)) }
    if not left.is_zero() { found.add(in_remainder) }
  }

  found
}

fn recipients(gift: Gift, pot: Pot) -> List<Place> {
  if gift.fraction.is_zero() { return [] }
  gift.recipients.map(person => Place { pot, holder: :person(person) })
}

fn Routes.find_links(self, plan: Plan, from: Place) -> List<Link> {
  if from == in_remainder {
    gifts = plan.remainder_gifts
    if fraction.total(gifts.map(gift => gift.fraction)).complement() is none { return [] }
    return gifts.flat_map(gift => {
      recipients(gift, :remainder).map(to => Link { from, to, line: gift.line })
    })
  }

  var links = List<Link>()
  for substitute in @substitutes_at(from) {
    for heir in substitute.heirs {
      to = if heir is :remainder { in_remainder } else { Place { pot: from.pot, holder: heir } }
      link = Link { from, to, line: substitute.line }

      // A share that goes any further finds the heir absent too.
      absent = if heir is :person(id) { substitute.absent + [id] } else { substitute.absent }
      if @is_open(link, absent) { links.push(link) }
    }
  }

  links
}

pub fn Routes.places(self) -> List<Place> { @outgoing.keys() }

pub fn Routes.links_from(self, place: Place) -> [Link] { @outgoing.get(place) else [] }

pub fn Routes.links_to(self, place: Place) -> [Link] { @incoming.get(place) else [] }

pub fn Routes.substitutes_at(self, place: Place) -> [Substitute] {
  :person(person) = place.holder else return []
  @substitutes.get(person) else []
}

// Returns who has to be absent for the link's sentence to apply.
pub fn Routes.condition(self, link: Link) -> [PersonId] {
  substitute = @substitutes_at(link.from).first_where(substitute => substitute.line == link.line)
    else return []
  substitute.absent
}

// Returns true if the link's sentence applies, and no narrower one takes its place. Once a narrower
// one does, no further absence opens the link again.
pub fn Routes.is_open(self, link: Link, absent: [PersonId]) -> Bool {
  link.from == in_remainder
    or @in_force(link.from, absent).any(substitute => substitute.line == link.line)
}

// Returns true if the share stops here because its substitutes are given more than all of it.
pub fn Routes.has_overlap(self, place: Place, absent: [PersonId]) -> Bool {
  fraction.total(@in_force(place, absent).map(substitute => substitute.fraction)).complement()
    is none
}

fn Routes.in_force(self, place: Place, absent: [PersonId]) -> List<Substitute> {
  :person(person) = place.holder else return []
  outcome.in_force(@substitutes_at(place), absent, place.pot, person)
}
