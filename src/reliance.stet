// The terms in which the claims say that a changed definition lists all that depends on it.
import ./comparison { Comparison, Version }
import ./dependence { Dependent }
import ./draft { Draft }
import ./glossary { Term }

// Whether a definition is new, gone or edited, or has a redirected reference.
pub spec fn is_redefined(compared: Comparison, before: Term?, term: Term) -> Bool {
  was = before else return true
  term.roots.is_empty()
    or (any change in compared.edits {
      change.kind is not :moved_clause(_)
        and ((any clause in was.clauses { change.was.clauses.has(clause) })
          or (any clause in term.clauses { change.now.clauses.has(clause) }))
    })
    or (any pair in compared.redirected {
      compared.returned.draft.owners.get(pair.returned) is some(owner) and term.clauses.has(owner)
    })
}

// The list has each clause that uses the term, and each that relies on a clause in the list.
pub spec fn lists_dependents(
  version: Version,
  terms: [Term],
  index: Int,
  listed: [Dependent],
) -> Bool {
  every user in 0..version.draft.clauses.size {
    is_dependent = uses(version.draft, terms, index, user)
      or any cause in listed { relies_on(version, terms, user, cause.clause) }
    if is_dependent {
      any dependent in listed { dependent.clause == user }
    }
  }
}

pub spec fn relies_on(version: Version, terms: [Term], user: Int, cause: Int) -> Bool {
  (any index, term in terms {
    term.clauses.has(cause) and uses(version.draft, terms, index, user)
  })
    or refers_to(version, user, cause)
    or continues(version.draft, user, cause)
}

pub spec fn uses(draft: Draft, terms: [Term], index: Int, user: Int) -> Bool {
  terms.get(index) is some(term)
    and 0 <= user < draft.clauses.size
    and glossary.uses_term(draft.body(user), terms, index)
    and (term.roots.is_empty() or any root in term.roots { root != user })
}

// A reference to a clause is one to all that's under it.
pub spec fn refers_to(version: Version, user: Int, cause: Int) -> Bool {
  any at, reference in version.references {
    version.draft.owners.get(at) == user
      and any target in reference.relied_on { is_within(version.draft, cause, target) }
  }
}

pub spec fn is_within(draft: Draft, inner: Int, outer: Int) -> Bool {
  decreases max(inner, 0)

  clause = draft.clauses.get(inner) else return false
  inner == outer
    or (clause.parent is some(parent) and 0 <= parent < inner and is_within(draft, parent, outer))
}

pub spec fn continues(draft: Draft, user: Int, lead_in: Int) -> Bool {
  draft.clauses.get(user)?.parent == lead_in
    and draft.is_lead_in(lead_in)
    and not glossary.opens_definition(draft, user)
}
