import ./planner

test "every example is understood" {
  expect planner.plan_of(first_examples.join("\n")).remarks.is_empty()
  expect planner.plan_of(sections.map(section => section.examples.join("\n")).join("\n")).remarks
    .is_empty()
}
