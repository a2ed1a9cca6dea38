// Finds the clauses whose meaning may have shifted, because something that they rely on changed.
import ./comparison { Comparison, Edit, Excerpt, Version }
import ./glossary { Term }
import ./reach

// How a clause relies on what changed. The clauses are in the same draft as the one that relies.
pub type Link = uses_term(Text) | refers_to(clause: Int) | continues(lead_in: Int)

pub data Dependent { clause: Int, link: Link }

// `sent` and `returned` are the clauses that define the term, and either may be empty. The
// dependents are in the returned draft.
pub data ChangedTerm {
  name: Text,
  sent: List<Int>,
  returned: List<Int>,
  dependents: List<Dependent>,
}

// A returned clause that has no edit of its own. `link` and `origin`, the clause that changed, are
// in the sent draft if it relied on something that was taken away.
pub data Shifted { clause: Int, link: Link, origin: Int, is_in_sent: Bool }

pub data Effects { terms: List<ChangedTerm>, shifted: List<Shifted> }

pub fn trace_effects(compared: Comparison) -> Effects {
  sent_terms = glossary.terms(compared.sent.draft)
  returned_terms = glossary.terms(compared.returned.draft)
  sent = Web.new(compared.sent, all_terms(sent_terms, returned_terms))
  returned = Web.new(compared.returned, all_terms(returned_terms, sent_terms))
  sent_changes = changes(
    compared.edits,
    change => change.was,
    compared.redirected.map(pair => compared.sent.draft.owners[pair.sent]),
  )
  returned_changes = changes(
    compared.edits,
    change => change.now,
    compared.redirected.map(pair => compared.returned.draft.owners[pair.returned]),
  )

  var terms = List<ChangedTerm>(), changed_stems = Set<List<Text>>()
  for index, term in returned.terms {
    before = sent_terms.get(term.stems)
    is_changed = term.roots.is_empty()
      or returned_changes.touch(term)
      or before is none
      or (before is some(was) and sent_changes.touch(was))
    if not is_changed { continue }
    changed_stems.add(term.stems)
    terms.push(ChangedTerm {
      name: term.name,
      sent: before?.roots else [],
      returned: term.roots,
      dependents: returned.dependents_of_term(index),
    })
  }

  var shifted = Map<Int, Shifted>()
  for found in returned.affected_by(returned_changes, changed_stems, false) {
    shifted[found.clause] = found
  }

  for found in sent.affected_by(sent_changes, changed_stems, true) {
    for clause in compared.groups[compared.sent.group_of[found.clause]].returned {
      if shifted.has(clause) or returned_changes.edited.has(clause) { continue }
      shifted[clause] = Shifted { ..found, clause }
    }
  }

  Effects { terms, shifted: shifted.values().sorted_by(found => found.clause) }
}

// A term that only the other draft defines may still be used in this one.
fn all_terms(own: Map<List<Text>, Term>, other: Map<List<Text>, Term>) -> List<Term> {
  undefined = other.values().filter(term => not own.has(term.stems))
  own.values() + undefined.map(term => Term { ..term, roots: [], clauses: [] })
}

// The clauses of one draft that changed. A redirected reference counts as an edit.
data Changes { edited: Set<Int>, moved: Set<Int> }

fn changes(edits: [Edit], side: fn(Edit) -> Excerpt, redirecting: [Int]) -> Changes {
  var found = Changes { edited: Set.of(redirecting), moved: Set() }
  for change in edits {
    edit clauses = if change.kind == :moved_clause { found.moved } else { found.edited }
    clauses.extend(side(change).clauses)
  }

  found
}

// A definition that moves as a whole still means the same.
fn Changes.touch(self, term: Term) -> Bool {
  term.clauses.any(
    clause => @edited.has(clause) or (@moved.has(clause) and not term.roots.has(clause))
  )
}

// What affects what, in one draft. There's a node for each clause's own words, then one for each
// clause with all that's under it, and then one for each term.
data Web { clause_count: Int, terms: List<Term>, affects: List<List<Int>> }

fn Web.whole(self, clause: Int) -> Int { @clause_count + clause }
fn Web.term(self, index: Int) -> Int { 2 * @clause_count + index }

fn Web.new(version: Version, take terms: List<Term>) -> Web {
  draft = version.draft
  count = draft.clauses.size
  var web = Web { clause_count: count, affects: List.filled(2 * count + terms.size, []), terms }
  for index, users in glossary.users(draft, web.terms) {
    node = web.term(index)
    for clause in web.terms[index].clauses { web.affects[clause].push(node) }
    web.affects[node] = users.filter(user => not web.terms[index].is_only_named_by(user))
  }

  for at, reference in version.references {
    for target in reference.relied_on { web.affects[web.whole(target)].push(draft.owners[at]) }
  }

  for at, clause in draft.clauses {
    web.affects[at].push(web.whole(at))
    parent = clause.parent else continue
    web.affects[web.whole(at)].push(web.whole(parent))

    // "In this Agreement:" doesn't shape the definitions under it.
    if draft.is_lead_in(parent) and not glossary.opens_definition(draft, at) {
      web.affects[parent].push(at)
    }
  }

  web
}

fn Web.link(self, cause: Int) -> Link {
  if cause < @clause_count { return :continues(cause) }
  if cause < 2 * @clause_count {
    :refers_to(cause - @clause_count)
  } else {
    :uses_term(@terms[cause - 2 * @clause_count].name)
  }
}

fn Web.dependents_of_term(self, index: Int) -> List<Dependent> {
  causes = reach.spread(@affects, [@term(index)])
  var found = List<Dependent>()
  for clause in 0..@clause_count {
    if causes[clause] is some(cause) { found.push(Dependent { clause, link: @link(cause) }) }
  }

  found
}

// It doesn't go through the changed terms, which have lists of their own.
fn Web.affected_by(
  self,
  changed: Changes,
  changed_stems: Set<List<Text>>,
  is_in_sent: Bool,
) -> List<Shifted> {
  var affects = copy @affects
  for index, term in @terms {
    if changed_stems.has(term.stems) { affects[@term(index)].clear() }
  }

  causes = reach.spread(
    affects,
    changed.edited.keys() + changed.moved.keys().map(clause => @whole(clause)),
  )
  var found = List<Shifted>()
  for clause in 0..@clause_count {
    cause = causes[clause] else continue
    if cause == clause { continue }
    var origin = cause
    while causes[origin] is some(earlier) and earlier != origin { origin = earlier }
    found.push(Shifted { clause, link: @link(cause), origin: origin % @clause_count, is_in_sent })
  }

  found
}
