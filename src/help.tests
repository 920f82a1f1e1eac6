import ./plan { Plan }

test "every example is understood" {
  expect Plan.of(first_examples.join("\n")).remarks.is_empty()
  expect Plan.of(sections.map(section => section.examples.join("\n")).join("\n")).remarks.is_empty()
}
