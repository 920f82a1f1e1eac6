part of outcome

// The routes that the parts of a share take, how they meet, and the limit on them.

// The absent people and the sentences that a share has passed through. `companions` are the present
// people who were named with its holder, if she has it as a substitute.
data Trail { passed: List<PersonId> = [], lines: List<Line> = [], companions: List<PersonId> = [] }

fn Trail.join(self, other: Trail) -> Trail {
  claim every person in result.passed { @passed.has(person) or other.passed.has(person) }
  claim identical(result.companions, @companions)

  Trail {
    ..self,
    passed: sorted_set(@passed + other.passed),
    lines: sorted_set(@lines + other.lines),
  }
}

// Where a part of a share is: at its end, or with an absent person.
type Stop = settled(Fate) | waiting(PersonId, Trail)

// Who has a part, and whom it has passed through.
type Meeting = (PersonId, List<PersonId>)

// There may be exponentially many meetings, but it takes eight absent people to pass this limit.
// README.md gives it.
const most_meetings = 100

// Past the limit, all of a person's parts meet, so a circle may take one that hasn't gone round.
fn meeting(person: PersonId, trail: Trail, is_crowded: Bool) -> Meeting {
  (person, if is_crowded { [] } else { trail.passed })
}

fn has_too_many_routes(stops: Shares<Stop>) -> Bool {
  var meetings = Set<Meeting>()
  for stop, _ in stops.units {
    if stop is :waiting(person, trail) { meetings.add(meeting(person, trail, false)) }
  }

  meetings.size > most_meetings
}

// Parts that have come to one person through the same people go on together, since they'll fare
// alike, except that each keeps its own companions.
fn join_trails(stops: Shares<Stop>, is_crowded: Bool) -> Shares<Stop> {
  claim is_joined(result, stops)

  var trails = Map<Meeting, Trail>()
  for stop, _ in stops.units {
    invariant every met, trail in trails { is_made_of_trails(trail, met.0, stops) }

    if stop is :waiting(person, trail) {
      met = meeting(person, trail, is_crowded)
      trails[met] = trail.join(trails.get(met) else Trail {})
    }
  }

  divisions = stops.list_holders().map(stop => match stop {
    :settled(_) => all_to(stop)
    :waiting(person, own) => {
      trail = Trail { ..trails[meeting(person, own, is_crowded)], companions: own.companions }
      all_to(Stop.waiting(person, trail))
    }
  })

  divided = stops.subdivide(divisions)
  proof trails_are_joined(stops, trails, is_crowded, divisions, divided)
  divided
}
