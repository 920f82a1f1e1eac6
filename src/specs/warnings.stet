part of warnings

// The terms that the claims in warnings.stet use.

pub spec fn has_list(plan: Plan) -> Bool {
  any property in plan.properties { property.listed_at is not none }
}

pub spec fn lists(plan: Plan, key: Text) -> Bool {
  any property in plan.properties { property.listed_at is not none and property.name.key == key }
}

// If the plan has a list, each of these things that isn't on it has a remark.
pub spec fn warns_of(plan: Plan, remarks: [(Line, Remark)], line: Int, items: [Item]) -> Bool {
  every item in items {
    if has_list(plan) and item.subject is :thing(name) and not lists(plan, name.key) {
      has_warning(remarks, line, name)
    }
  }
}

pub spec fn has_warning(remarks: [(Line, Remark)], line: Int, name: Name) -> Bool {
  any remark in remarks {
    remark.0 == line and remark.1 is :not_listed(thing) and thing == name.text
  }
}

// Each gift of a thing that comes to nothing has a remark.
pub spec fn points_out_empty(plan: Plan, remarks: [(Line, Remark)]) -> Bool {
  every property in plan.properties {
    every gift in property.gifts {
      if gift.fraction.is_zero() {
        any remark in remarks { remark.0 == gift.line and remark.1 is :nothing_left(_) }
      }
    }
  }
}
