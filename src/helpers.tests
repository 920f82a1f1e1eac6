// The sentences, absences and surveys that the tests of several modules need.
import ./findings { Finding }
import ./plan { PersonId, Plan }
import ./survey { Survey }

pub const to_oxfam = "If all else fails, everything goes to Oxfam."

// Ann and Bob are a circle, which takes three absences to reach.
pub const two_behind_sam = """
  I leave everything to Sam.
  If Sam dies first, his share goes to Ann and Bob.
  If Ann dies first, her share goes to Bob.
  If Bob dies first, his share goes to Ann.
  """

pub fn handover(from: Str, to: Str) -> Text { "If {from} dies first, their share goes to {to}." }

// Returns those of the plan's people who have one of these names.
pub fn people_named(plan: Plan, names: [Str]) -> List<PersonId> {
  plan.person_ids().filter(id => names.has(plan.people[id].text))
}

// Returns the people whose bits are set in `marks`. The lowest bit is the first person's.
pub fn marked_by(plan: Plan, marks: Int) -> List<PersonId> {
  plan.person_ids().filter(id => (marks >> Int(id)) % 2 == 1)
}

// Returns each set of people who might be absent.
pub fn absences(plan: Plan) -> List<List<PersonId>> {
  List.filled_by(1 << plan.people.size, marks => marked_by(plan, marks))
}

// Runs a survey to its end, in batches of this many circumstances.
pub fn findings_of(plan: Plan, batch: Size = 3) -> List<Finding> {
  var survey = Survey(plan)
  while not survey.is_done() { survey.advance(batch) }
  survey.findings()
}
