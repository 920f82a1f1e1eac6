part of plan

// Why a gift of something that isn't listed is pointed out.

spec fn Plan.has_list(self) -> Bool {
  any property in @properties { property.listed_at is not none }
}

spec fn Plan.lists(self, key: Text) -> Bool {
  any property in @properties { property.listed_at is not none and property.name.key == key }
}

spec fn Plan.has_added(self, earlier: Plan, possessions: [Possession]) -> Bool {
  (if earlier.has_list() or possessions.size > 0 { @has_list() })
    and every property in @properties {
      if property.listed_at is not none {
        earlier.lists(property.name.key)
          or any owned in possessions { owned.name.key == property.name.key }
      }
    }
}

// The plan has a list if one of the first `count` lines is a counted one, and lists only their
// things.
spec fn Plan.has_lists(self, sentences: [Sentence], count: Int) -> Bool {
  (every line in 0..count {
    if counted_list(@remarks, sentences, line).size > 0 { @has_list() }
  })
    and every property in @properties {
      if property.listed_at is not none {
        is_listed_before(@remarks, sentences, count, property.name.key)
      }
    }
}

spec fn is_listed_before(
  remarks: [(Line, Remark)],
  sentences: [Sentence],
  count: Int,
  key: Text,
) -> Bool {
  any line in 0..count {
    any owned in counted_list(remarks, sentences, line) { owned.name.key == key }
  }
}

proof fn one_more_list(sentences: [Sentence], line: Int, earlier: Plan, plan: Plan) {
  require 0 <= line < sentences.size,
    earlier.has_lists(sentences, line),
    not is_refused_list(earlier.remarks, line)
  require every other in 0..line {
    is_refused_list(plan.remarks, other) == is_refused_list(earlier.remarks, other)
  }

  require plan.has_added(earlier, counted_list(plan.remarks, sentences, line))
  claim plan.has_lists(sentences, line + 1)

  prove every other in 0..line {
    identical(
      counted_list(plan.remarks, sentences, other),
      counted_list(earlier.remarks, sentences, other),
    )
  }
}

// Any property that has been added isn't on a list.
spec fn Plan.has_same_list(self, earlier: Plan) -> Bool {
  @properties.size >= earlier.properties.size and every at, property in @properties {
    if earlier.properties.get(at) is some(known) {
      identical(property, known)
    } else {
      property.listed_at is none
    }
  }
}

// No remark is lost, and no more lists are refused.
spec fn only_adds(remarks: [(Line, Remark)], earlier: [(Line, Remark)]) -> Bool {
  (every remark in earlier { remarks.has(remark) })
    and every remark in remarks { remark.1 is not :second_worth(_) or earlier.has(remark) }
}

spec fn Plan.warns_of(self, remarks: [(Line, Remark)], line: Int, items: [Item]) -> Bool {
  every item in items {
    if @has_list() and item.subject is :thing(name) and not @lists(name.key) {
      has_warning(remarks, line, name)
    }
  }
}

proof fn unlisted_is_pointed_out(
  sentences: [Sentence],
  with_lists: Plan,
  with_things: Plan,
  plan: Plan,
) {
  require with_lists.has_lists(sentences, sentences.size)
  require only_adds(with_things.remarks, with_lists.remarks),
    only_adds(plan.remarks, with_things.remarks)
  require every line, said in sentences {
    if said is :gives(items, _) { with_lists.warns_of(with_things.remarks, line, items) }
  }

  claim points_out_unlisted(plan.remarks, sentences)

  prove every line in 0..sentences.size {
    is_refused_list(plan.remarks, line) == is_refused_list(with_lists.remarks, line)
  }

  prove every line in 0..sentences.size {
    identical(
      counted_list(plan.remarks, sentences, line),
      counted_list(with_lists.remarks, sentences, line),
    )
  }
}
