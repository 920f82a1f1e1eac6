// Searches for the circles of substitutes that a gift can reach, however many absences they take.
//
// It takes the people in turn. From each it works backward, round to the same person and then on to
// a gift, so a circle that's closed off is dropped before any of the ways into it are tried.
import graph
import ./plan { Line, PersonId, Plan }
import ./routes { Link, Place, Routes, has_circle, is_in_force, is_link, leaves }

// A share goes round by the sentences on `lines`, if these people are absent.
pub data Circle { absent: List<PersonId>, lines: List<Line> }

// A narrower sentence can close one route and leave another open, so each has to be tried by
// itself, and there may be exponentially many. README.md gives this limit.
const routes_per_place = 100

pub type Search {
  pub readonly routes: Frozen<Routes>,
  // The people who have had no turn, and aren't in a circle that was found. Of circles that share a
  // person one is enough, so only a circle of these people is still wanted.
  unsettled: Set<PersonId>,
  turn: Turn = Turn {},
  // This is true if the limit on routes may have hidden a circle.
  pub readonly is_partial: Bool = false,
}
  claim every route in @turn.waiting.items() {
    route.is_joined(@routes.plan) and route.is_open(@routes.plan)
  }
  claim every method { identical(@routes, old @routes) }

// The search for one person's circle.
data Turn {
  // Where that person's share could go, which is all that a circle of theirs can pass through.
  downstream: Set<Place> = Set(),
  waiting: Heap<Route> = Heap(),
  // How many routes have come to each place, before and after going round.
  arrivals: Map<(Place, Bool), Int> = Map(),
}

// The links run backward from `start`, and all of them are open when `absent` are.
data Route {
  start: Place,
  circle: List<Link> = [],
  approach: List<Link> = [],
  absent: List<PersonId>,
}

// Each link is a move that a share might make, to the start or to where another link begins.
spec fn Route.is_joined(self, plan: Plan) -> Bool {
  every link in @circle + @approach {
    is_link(plan, link) and (link.to == @start or leaves(@circle + @approach, link.to))
  }
}

spec fn Route.is_open(self, plan: Plan) -> Bool {
  every link in @circle + @approach { is_in_force(plan, @absent, link) }
}

pub fn Search.new(plan: Plan) -> Search {
  claim identical(result.routes.plan, plan)

  Search { routes: Frozen.of(Routes(plan)), unsettled: Set.of(plan.person_ids()) }
}

pub fn Search.is_done(self) -> Bool { @turn.waiting.is_empty() and @unsettled.is_empty() }

// Does a little more of the search, and returns a circle if that finds one. Adds to `effort`
// roughly how many links it looked at.
pub fn Search.step(edit self, edit effort: Int) -> Circle? {
  // With the absences that it names, a share really goes round some circle.
  claim if result is some(circle) { has_circle(@routes.plan, circle.absent) }

  route = @turn.waiting.pop(has_fewer_absences) else {
    @start_turn(edit effort)
    return none
  }

  links = route.circle + route.approach
  effort += links.size
  if links.first_where(link => @routes.has_overlap(link.from, route.absent)) is some(blocked) {
    for wider in @ways_past_overlap(route, blocked.from) { @offer(wider, edit effort) }
  } else if route.has_gone_round() and @routes.sources.has(route.earliest()) {
    @unsettled.retain(person => not route.circle.any(link => link.from.holder == :person(person)))
    @turn = Turn {}
    proof routes.endless_is_circle(
      @routes.plan,
      route.absent,
      route.absent.sorted(),
      links,
      route.earliest(),
    )
    return Circle { absent: route.absent.sorted(), lines: route.circle.map(link => link.line) }
  } else {
    for longer in @extensions(route) { @offer(longer, edit effort) }
  }

  if @turn.waiting.is_empty() and @turn.arrivals.any((_, count) => count > routes_per_place) {
    @is_partial = true
  }

  none
}

fn has_fewer_absences(one: Route, other: Route) -> Bool { one.absent.size < other.absent.size }

fn Search.start_turn(edit self, edit effort: Int) {
  person = @unsettled.keys().min() else return
  places = @routes.places()
  starts = places.filter(place => place.holder == :person(person))
  downstream = graph.reachable(starts, place => {
    links = @routes.links_from(place)
    effort += links.size
    links.map(link => link.to).filter(next => next.pot == place.pot and @is_unsettled(next))
  })

  effort += places.size
  @unsettled.swap_remove(person)
  @turn = Turn {
    downstream,
    waiting: Heap.of(starts.map(start => Route { start, absent: [person] }), has_fewer_absences),
  }
}

fn Search.is_unsettled(self, place: Place) -> Bool {
  place.holder is not :person(person) or @unsettled.has(person)
}

// Returns the routes that begin one link earlier than this one.
fn Search.extensions(self, route: Route) -> List<Route> {
  proved require route.is_joined(@routes.plan)
  claim every longer in result { longer.is_joined(@routes.plan) }

  prove route.earliest() == route.start or leaves(route.circle + route.approach, route.earliest())
  @routes.links_to(route.earliest()).filter_map(link => {
    if route.has_gone_round() {
      if link.from == route.start or passes(route.approach, link.from) { return none }
      Route { ..route.supposing(@routes.condition(link)), approach: route.approach + [link] }
    } else {
      may_be_in_circle = link.from.pot == route.start.pot and @turn.downstream.has(link.from)
      if not may_be_in_circle or passes(route.circle, link.from) { return none }
      Route { ..route.supposing(@routes.condition(link)), circle: route.circle + [link] }
    }
  })
}

// Another absence may bring in a narrower sentence that ends the overlap, and lets the share go on.
fn Search.ways_past_overlap(self, route: Route, place: Place) -> List<Route> {
  proved require route.is_joined(@routes.plan)
  claim every wider in result { wider.is_joined(@routes.plan) }

  @routes.substitutes_at(place)
    .map(substitute => route.supposing(substitute.absent))
    .filter(wider => wider.absent.size > route.absent.size)
}

// Queues the route, unless it's closed off or too many others have come to the same place.
fn Search.offer(edit self, take route: Route, edit effort: Int) {
  proved require route.is_joined(@routes.plan)

  effort += 1
  edit arrivals = @turn.arrivals.get_or_insert((route.earliest(), route.has_gone_round()), 0)
  if arrivals > routes_per_place { return }

  links = route.circle + route.approach
  effort += links.size
  if not links.all(link => @routes.is_open(link, route.absent)) { return }
  arrivals += 1
  if arrivals <= routes_per_place { @turn.waiting.push(route, has_fewer_absences) }
}

fn passes(links: [Link], place: Place) -> Bool { links.any(link => link.from == place) }

fn Route.has_gone_round(self) -> Bool { @circle.last()?.from == @start }

fn Route.earliest(self) -> Place { (@approach.last() else @circle.last())?.from else @start }

fn Route.supposing(self, more: [PersonId]) -> Route {
  Route { ..self, absent: @absent + more.filter(person => not @absent.has(person)) }
}
