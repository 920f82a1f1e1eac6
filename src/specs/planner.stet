part of planner

// The terms that the claims in planner.stet use.

// If any list of possessions is counted, each gift of a thing that's on no such list has a remark.
spec fn points_out_unlisted(remarks: [(Line, Remark)], sentences: [Sentence]) -> Bool {
  if (any line in 0..sentences.size { counted_list(remarks, sentences, line).size > 0 }) {
    every line, said in sentences {
      if said is :gives(items, _) {
        every item in items {
          if item.subject is :thing(name) and not is_listed(remarks, sentences, name) {
            has_warning(remarks, line, name)
          }
        }
      }
    }
  }
}

// What the sentence on this line says that I own, unless it's refused.
spec fn counted_list(remarks: [(Line, Remark)], sentences: [Sentence], line: Int) -> [Possession] {
  if sentences.get(line) is some(:owns(possessions)) and not is_refused_list(remarks, line) {
    possessions
  } else {
    []
  }
}

spec fn is_refused_list(remarks: [(Line, Remark)], line: Int) -> Bool {
  any remark in remarks { remark.0 == line and remark.1 is :second_worth(_) }
}

spec fn is_listed(remarks: [(Line, Remark)], sentences: [Sentence], name: Name) -> Bool {
  any line in 0..sentences.size {
    any owned in counted_list(remarks, sentences, line) { owned.name.key == name.key }
  }
}
