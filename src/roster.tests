const wishes = """
  I have $900 in savings and my photos.
  I leave $300 from my savings and all of my photos to Ann.
  I leave the remainder to Ann, Bob and Cy.
  """

test "a person's gifts and their share of the remainder are added up" {
  roster = Roster(Plan.of(wishes), [])
  expect roster.entries[0].gets == "5/9 of savings ($500); photos; 1/3 of anything else"
  expect roster.entries[1].gets == "2/9 of savings ($200); 1/3 of anything else"
  expect roster.unassigned is none
}

test "all of a thing's gaps are added up" {
  plan = Plan.of(wishes)
  roster = Roster(plan, plan.person_ids()[..2])
  expect roster.entries.map(entry => entry.is_absent) == [true, true, false]
  expect roster.entries[0].gets.is_empty()
  expect roster.unassigned == "7/9 of savings ($700); photos; 2/3 of anything else"
}
