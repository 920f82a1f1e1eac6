part of planner

// Why a gift of something that isn't listed is pointed out.

spec fn has_added(plan: Plan, earlier: Plan, possessions: [Possession]) -> Bool {
  (if has_list(earlier) or possessions.size > 0 { has_list(plan) })
    and every property in plan.properties {
      if property.listed_at is not none {
        lists(earlier, property.name.key)
          or any owned in possessions { owned.name.key == property.name.key }
      }
    }
}

// The plan has a list if one of the first `count` lines is a counted one, and lists only their
// things.
spec fn has_lists(plan: Plan, sentences: [Sentence], count: Int) -> Bool {
  (every line in 0..count {
    if counted_list(plan.remarks, sentences, line).size > 0 { has_list(plan) }
  })
    and every property in plan.properties {
      if property.listed_at is not none {
        is_listed_before(plan.remarks, sentences, count, property.name.key)
      }
    }
}

spec fn is_listed_before(
  remarks: [(Line, Remark)],
  sentences: [Sentence],
  count: Int,
  key: Text,
) -> Bool {
  any line in 0..count {
    any owned in counted_list(remarks, sentences, line) { owned.name.key == key }
  }
}

// No remark is lost, and no more lists are refused.
spec fn only_adds(remarks: [(Line, Remark)], earlier: [(Line, Remark)]) -> Bool {
  (every remark in earlier { remarks.has(remark) })
    and every remark in remarks { remark.1 is not :second_worth(_) or earlier.has(remark) }
}
