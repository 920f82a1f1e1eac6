import ./helpers { marked_by }
import ./in_model
import ./model
import ./planner

const wishes = """
  I have $900 in savings and my photos.
  I leave $300 from my savings and all of my photos to Ann.
  I leave the remainder to Ann, Bob and Cy.
  """

test "a person's gifts and their share of the remainder are added up" {
  roster = Roster(planner.plan_of(wishes), [])
  expect roster.entries[0].gets
    == "Total $500 + unvalued: 5/9 of savings ($500); photos; 1/3 of anything else"
  expect roster.entries[1].gets
    == "Total $200 + unvalued: 2/9 of savings ($200); 1/3 of anything else"
  expect roster.unassigned is none
}

test "all of a thing's gaps are added up" {
  plan = planner.plan_of(wishes)
  roster = Roster(plan, plan.person_ids()[..2])
  expect roster.entries.map(entry => entry.is_absent) == [true, true, false]
  expect roster.entries[0].gets.is_empty()
  expect roster.unassigned
    == "Total $700 + unvalued: 7/9 of savings ($700); photos; 2/3 of anything else"
}

fn total_in(row: Str) -> Text? {
  (total, some(_)) = row.cut_text(": ") else return none
  total
}

// Returns the total of someone who has just this gift.
fn total_of(owned: Str, gift: Str) -> Text? {
  total_in(Roster(planner.plan_of("I have {owned}.\nI leave {gift} to Ann."), []).entries[0].gets)
}

test "a total is added up first and then rounded, with a half going up" {
  expect total_of("$0.40 in cash and $0.60 in bonds", "cash and bonds") == "Total $1"
  expect total_of("$0.30 in cash and $0.30 in bonds", "cash and bonds") == "Total about $1"
  expect total_of("$0.50 in cash and $0.50 in bonds", "cash and bonds") == "Total $1"
  expect total_of("$5 in cash", "half of cash") == "Total about $3"
  expect total_of("$999.50 in cash", "cash") == "Total about $1,000"
  expect total_of("$0.49 in cash", "cash") == "Total about $0"

  // This is $2.495, which would go up if it were rounded to a cent on the way.
  expect total_of("$4.99 in cash", "half of cash") == "Total about $2"
}

test "each currency has its own figure, in one order" {
  owned = "₹5 in gold, ¥4.25 in art, €0 in cash, £2 in bonds and $1.75 in savings"
  expect total_of(owned, "everything") == "Total about $2 + £2 + €0 + about ¥4 + ₹5 + unvalued"
  expect total_of(owned, "gold and bonds") == "Total £2 + ₹5"
}

test "a total outgrows 64 bits" {
  zeros = ",000".repeat(9)
  expect total_of("$9{zeros} in cash and $8{zeros} in bonds", "cash and bonds")
    == "Total $17{zeros}"
}

test "a worth that isn't counted isn't in a total" {
  owned = "$1 in bonds.\nI have $5 in cash.\nI have $7 in cash"
  expect total_of(owned, "cash and bonds") == "Total $1 + unvalued"
}

test "each row's total is the model's" (seed: u64, marks: u8) {
  for sample in model.samples(seed) + model.fallback_samples(seed) {
    drawn = sample.with_currencies(seed)
    plan = in_model.plan_of(drawn)
    absent = marked_by(plan, marks)
    names = in_model.names(plan, absent)
    roster = Roster(plan, absent)
    for entry in roster.entries {
      expect total_in(entry.gets) == drawn.total(plan.people[entry.person].text, names)
    }

    expect total_in(roster.unassigned else "") == drawn.total("nobody", names)
  }
}
