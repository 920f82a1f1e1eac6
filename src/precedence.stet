// Decides which of the substitute sentences govern an absent person's share.
import ./due
import ./plan { PersonId, Pot, Substitute }

// Returns those of the `substitutes` that apply to this person's share, and have no exception that
// does.
pub fn in_force(
  substitutes: [Substitute],
  absent: [PersonId],
  pot: Pot,
  person: PersonId,
) -> List<Substitute> {
  claim identical(
    result,
    substitutes.filter(rule => due.governs(substitutes, absent, pot, person, rule)),
  )

  applicable = substitutes.filter(rule => applies(rule, absent, pot, person))
  prove identical(applicable, substitutes.filter(rule => due.applies(rule, absent, pot, person)))
  narrowest = applicable.filter(rule => not applicable.any(other => is_exception(other, rule)))
  proof due.narrowest_govern(substitutes, absent, pot, person)
  narrowest
}

// Returns true if the sentence applies to the person's share, though it may have an exception.
fn applies(rule: Substitute, absent: [PersonId], pot: Pot, person: PersonId) -> Bool {
  claim result == due.applies(rule, absent, pot, person)

  if not rule.is_for_anyone() {
    return rule.absent.has(person)
      and rule.absent.all(other => absent.has(other))
      and rule.covers(pot)
  }

  // "Anyone" never sends a share to where it already is.
  absent.has(person)
    and rule.covers(pot)
    and not rule.heirs.has(:person(person))
    and not (pot is :remainder and rule.heirs.has(:remainder))
}

// A sentence is an exception to one that covers all of its cases and more. One that names who is
// absent always is to one about "anyone".
fn is_exception(narrow: Substitute, broad: Substitute) -> Bool {
  claim result == due.is_narrower(narrow, broad)

  if narrow.is_for_anyone() != broad.is_for_anyone() { return broad.is_for_anyone() }
  includes(broad, narrow) and not includes(narrow, broad)
}

fn includes(outer: Substitute, inner: Substitute) -> Bool {
  outer.absent.all(person => inner.absent.has(person))
    and (outer.pot is none or outer.pot == inner.pot)
}
