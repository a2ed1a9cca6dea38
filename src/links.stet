// Links each clause and term to what it affects.
part of dependence

// What affects what, in one draft. There's a node for each clause's own words, then one for each
// clause with all that's under it, and then one for each term.
data Web { clause_count: Int, terms: List<Term>, affects: List<List<Int>> }

fn Web.whole(self, clause: Int) -> Int { @clause_count + clause }
fn Web.term(self, index: Int) -> Int { 2 * @clause_count + index }

fn Web.new(version: Version, take terms: List<Term>) -> Web {
  claim result.terms == old terms and has_every_link(result, version)

  draft = version.draft
  count = draft.clauses.size
  var affects: List<List<Int>> = List.filled(2 * count + terms.size, [])
  link_terms(edit affects, draft, terms)
  link_references(edit affects, version)
  link_outline(edit affects, draft)
  Web { clause_count: count, affects, terms }
}

spec fn has_every_link(web: Web, version: Version) -> Bool {
  web.clause_count == version.draft.clauses.size
    and web.affects.size == 2 * web.clause_count + web.terms.size
    and (every index in 0..web.terms.size {
      links_term(web.affects, version.draft, web.terms, index)
    })
    and (every at, reference in version.references {
      links_reference(web.affects, version.draft, at, reference.relied_on)
    })
    and (every clause in 0..web.clause_count { links_clause(web.affects, version.draft, clause) })
}

spec fn has_link(affects: [List<Int>], from: Int, to: Int) -> Bool {
  0 <= from < affects.size and affects[from].has(to)
}

spec fn keeps_links(before: [List<Int>], after: [List<Int>]) -> Bool {
  before.size == after.size and every from, links in before {
    every to in links { after[from].has(to) }
  }
}

fn add_links(edit affects: List<List<Int>>, from: Int, to: [Int]) {
  claim keeps_links(old affects, affects)
  claim every node in to { has_link(affects, from, node) }

  affects[from].extend(to)
}

spec fn links_term(affects: [List<Int>], draft: Draft, terms: [Term], index: Int) -> Bool {
  node = 2 * draft.clauses.size + index
  terms.get(index) is some(term)
    and (every clause in term.clauses { has_link(affects, clause, node) })
    and (every user in 0..draft.clauses.size {
      if reliance.uses(draft, terms, index, user) { has_link(affects, node, user) }
    })
}

fn link_terms(edit affects: List<List<Int>>, draft: Draft, terms: [Term]) {
  claim keeps_links(old affects, affects)
  claim every index in 0..terms.size { links_term(affects, draft, terms, index) }

  for index, users in glossary.users(draft, terms) {
    invariant every done in 0..index { links_term(affects, draft, terms, done) }

    spec before = affects
    node = 2 * draft.clauses.size + index
    add_causes(edit affects, terms[index].clauses, 0, node)
    add_links(edit affects, node, users.filter(user => not terms[index].is_only_named_by(user)))
    prove keeps_links(before, affects)
  }
}

// Links the node of each clause, which is `first` more than its number, to one node.
fn add_causes(edit affects: List<List<Int>>, clauses: [Int], first: Int, to: Int) {
  claim keeps_links(old affects, affects)
  claim every clause in clauses { has_link(affects, first + clause, to) }

  for clause in clauses { affects[first + clause].push(to) }
}

spec fn links_reference(affects: [List<Int>], draft: Draft, at: Int, targets: [Int]) -> Bool {
  draft.owners.get(at) is some(owner)
    and every target in targets { has_link(affects, draft.clauses.size + target, owner) }
}

fn link_references(edit affects: List<List<Int>>, version: Version) {
  claim keeps_links(old affects, affects)
  claim every at, reference in version.references {
    links_reference(affects, version.draft, at, reference.relied_on)
  }

  for at, reference in version.references {
    add_causes(
      edit affects,
      reference.relied_on,
      version.draft.clauses.size,
      version.draft.owners[at],
    )
  }
}

spec fn links_clause(affects: [List<Int>], draft: Draft, clause: Int) -> Bool {
  count = draft.clauses.size
  has_link(affects, clause, count + clause)
    and if draft.clauses.get(clause)?.parent is some(parent) {
      has_link(affects, count + clause, count + parent)
        and if reliance.continues(draft, clause, parent) { has_link(affects, parent, clause) }
    }
}

fn link_outline(edit affects: List<List<Int>>, draft: Draft) {
  claim keeps_links(old affects, affects)
  claim every clause in 0..draft.clauses.size { links_clause(affects, draft, clause) }

  count = draft.clauses.size
  for at, clause in draft.clauses {
    invariant keeps_links(old affects, affects)
    invariant every done in 0..at { links_clause(affects, draft, done) }

    add_links(edit affects, at, [count + at])
    parent = clause.parent else continue
    add_links(edit affects, count + at, [count + parent])

    // "In this Agreement:" doesn't shape the definitions under it.
    if draft.is_lead_in(parent) and not glossary.opens_definition(draft, at) {
      add_links(edit affects, parent, [at])
    }
  }
}
