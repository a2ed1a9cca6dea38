// Finds the clauses whose meaning may have shifted, because something that they rely on changed.
part links, proofs/dependence

import ./comparison { Comparison, Edit, Excerpt, Version }
import ./draft { Draft }
import ./glossary { Term }
import ./reach
import ./reliance

// How a clause relies on what changed. The clauses are in the same draft as the one that relies.
pub type Link = uses_term(Text) | refers_to(clause: Int) | continues(lead_in: Int)

pub data Dependent { clause: Int, link: Link }

// `sent` and `returned` are the clauses that define the term, and either may be empty. The
// dependents are in the returned draft.
pub data ChangedTerm {
  name: Text,
  sent: List<Int>,
  returned: List<Int>,
  dependents: List<Dependent>,
}

// A returned clause that has no edit of its own. `link` and `origin`, the clause that changed, are
// in the sent draft if it relied on something that was taken away.
pub data Shifted { clause: Int, link: Link, origin: Int, is_in_sent: Bool }

pub data Effects { terms: List<ChangedTerm>, shifted: List<Shifted> }

pub fn trace_effects(compared: Comparison) -> Effects {
  // Each term whose definition changed is listed, with every clause that depends on it.
  spec was_defined = glossary.terms(compared.sent.draft)
  spec known = all_terms(glossary.terms(compared.returned.draft), was_defined)
  claim every index, term in known {
    if reliance.is_redefined(compared, was_defined.get(term.stems), term) {
      is_listed(result.terms, compared.returned, known, index)
    }
  }

  sent_terms = glossary.terms(compared.sent.draft)
  returned_terms = glossary.terms(compared.returned.draft)
  sent = Web.new(compared.sent, all_terms(sent_terms, returned_terms))
  returned = Web.new(compared.returned, all_terms(returned_terms, sent_terms))
  sent_changes = changes(
    compared.edits,
    change => change.was,
    compared.redirected.map(pair => compared.sent.draft.owners[pair.sent]),
  )
  returned_changes = changes(
    compared.edits,
    change => change.now,
    compared.redirected.map(pair => compared.returned.draft.owners[pair.returned]),
  )

  (terms, changed_stems) =
    returned.changed_terms(compared.returned, sent_terms, sent_changes, returned_changes)

  var shifted = Map<Int, Shifted>()
  for found in returned.affected_by(returned_changes, changed_stems, false) {
    shifted[found.clause] = found
  }

  for found in sent.affected_by(sent_changes, changed_stems, true) {
    for clause in compared.groups[compared.sent.group_of[found.clause]].returned {
      if shifted.has(clause) or returned_changes.edited.has(clause) { continue }
      shifted[clause] = Shifted { ..found, clause }
    }
  }

  Effects { terms, shifted: shifted.values().sorted_by(found => found.clause) }
}

spec fn is_listed(changed: [ChangedTerm], version: Version, terms: [Term], index: Int) -> Bool {
  any each in changed {
    terms.get(index)?.name == each.name
      and reliance.lists_dependents(version, terms, index, each.dependents)
  }
}

// Returns the changed terms, and their stems.
fn Web.changed_terms(
  self,
  version: Version,
  sent_terms: Map<List<Text>, Term>,
  sent_changes: Changes,
  returned_changes: Changes,
) -> (List<ChangedTerm>, Set<List<Text>>) {
  proved require has_every_link(self, version)
  claim every index, term in @terms {
    if has_changed(sent_terms.get(term.stems), term, sent_changes, returned_changes) {
      is_listed(result.0, version, @terms, index)
    }
  }

  var terms = List<ChangedTerm>(), changed_stems = Set<List<Text>>()
  for index, term in @terms {
    invariant every done in 0..index {
      if has_changed(
        sent_terms.get(@terms[done].stems),
        @terms[done],
        sent_changes,
        returned_changes,
      ) {
        is_listed(terms, version, @terms, done)
      }
    }

    before = sent_terms.get(term.stems)
    if not has_changed(before, term, sent_changes, returned_changes) { continue }
    changed_stems.add(term.stems)
    terms.push(ChangedTerm {
      name: term.name,
      sent: before?.roots else [],
      returned: term.roots,
      dependents: @dependents_of_term(version, index),
    })
  }

  (terms, changed_stems)
}

fn has_changed(
  before: Term?,
  term: Term,
  sent_changes: Changes,
  returned_changes: Changes,
) -> Bool {
  was = before else return true
  term.roots.is_empty() or returned_changes.touch(term) or sent_changes.touch(was)
}

// A term that only the other draft defines may still be used in this one.
fn all_terms(own: Map<List<Text>, Term>, other: Map<List<Text>, Term>) -> List<Term> {
  claim every _, term in own { result.has(term) }
  claim every _, term in other {
    own.has(term.stems) or any each in result { each.stems == term.stems }
  }

  undefined = other.values().filter(term => not own.has(term.stems))
  own.values() + undefined.map(term => Term { ..term, roots: [], clauses: [] })
}

// The clauses of one draft that changed. A redirected reference counts as an edit.
data Changes { edited: Set<Int>, moved: Set<Int> }

fn changes(edits: [Edit], side: fn(Edit) -> Excerpt, redirecting: [Int]) -> Changes {
  claim every clause in redirecting { result.edited.has(clause) }
  claim every change in edits {
    change.kind is :moved_clause(_)
      or every clause in side(change).clauses { result.edited.has(clause) }
  }

  var found = Changes { edited: Set.of(redirecting), moved: Set() }
  for change in edits {
    edit clauses = if change.kind is :moved_clause(_) { found.moved } else { found.edited }
    clauses.extend(side(change).clauses)
  }

  found
}

// A definition that moves as a whole still means the same.
fn Changes.touch(self, term: Term) -> Bool {
  term.clauses.any(
    clause => @edited.has(clause) or (@moved.has(clause) and not term.roots.has(clause))
  )
}

fn Web.link(self, cause: Int) -> Link {
  if cause < @clause_count { return :continues(cause) }
  if cause < 2 * @clause_count {
    :refers_to(cause - @clause_count)
  } else {
    :uses_term(@terms[cause - 2 * @clause_count].name)
  }
}

fn Web.dependents_of_term(self, version: Version, index: Int) -> List<Dependent> {
  proved require has_every_link(self, version) and 0 <= index < @terms.size
  claim reliance.lists_dependents(version, @terms, index, result)

  causes = reach.spread(@affects, [@term(index)])
  found = @reached_clauses(causes)
  prove every cause in found {
    every user in 0..@clause_count {
      if reliance.relies_on(version, @terms, user, cause.clause) { causes[user] is not none }
    }
  } by {
    reaches_users(self, version, causes, cause.clause)
  }

  found
}

fn Web.reached_clauses(self, causes: [Int?]) -> List<Dependent> {
  claim every clause in 0..@clause_count {
    if causes.get(clause) is some(some(_)) {
      any dependent in result { dependent.clause == clause }
    }
  }

  claim every dependent in result {
    0 <= dependent.clause < @clause_count and causes.get(dependent.clause) is some(some(_))
  }

  var found = List<Dependent>()
  for clause in 0..@clause_count {
    if causes[clause] is some(cause) { found.push(Dependent { clause, link: @link(cause) }) }
  }

  found
}

// It doesn't go through the changed terms, which have lists of their own.
fn Web.affected_by(
  self,
  changed: Changes,
  changed_stems: Set<List<Text>>,
  is_in_sent: Bool,
) -> List<Shifted> {
  var affects = copy @affects
  for index, term in @terms {
    if changed_stems.has(term.stems) { affects[@term(index)].clear() }
  }

  causes = reach.spread(
    affects,
    changed.edited.keys() + changed.moved.keys().map(clause => @whole(clause)),
  )
  var found = List<Shifted>()
  for clause in 0..@clause_count {
    cause = causes[clause] else continue
    if cause == clause { continue }
    var origin = cause
    while causes[origin] is some(earlier) and earlier != origin { origin = earlier }
    found.push(Shifted { clause, link: @link(cause), origin: origin % @clause_count, is_in_sent })
  }

  found
}
